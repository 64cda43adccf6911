// Simulates requests that pass through services with queues, timeouts and retries.

import json
import ./src/engine
import ./src/options { Options }
import ./src/plan { Plan }
import ./src/report { Report }
import ./src/scenario { Scenario }

// Why there's no report.
pub type Refusal = invalid_scenario | invalid_options | too_large

pub data Error { refusal: Refusal, message: Text }

// Runs a scenario until no work is left, and returns its report. All three are JSON. It uses no
// ports, so a report can't depend on the clock, the machine or anything else but the arguments.
export fn simulate(scenario_json: [u8], options_json: [u8]) -> Text fails Error uses nothing {
  options = json.decode_strict<Options>(options_json) catch e {
    fail Error { refusal: :invalid_options, message: "{e}" }
  }

  plan = Plan(json.decode_strict<Scenario>(scenario_json)) catch e {
    fail Error { refusal: :invalid_scenario, message: "{e}" }
  }

  report = preview(plan, options) catch e { fail Error { refusal: :too_large, message: "{e}" } }

  json.encode(report)
}

// Checks each setting of a scenario as `simulate` does, and returns it with its defaults filled in.
// A host's own JSON reader may guess at a setting that's missing or repeated, but can trust this.
export fn read_scenario(scenario_json: [u8]) -> Text fails Error uses nothing {
  scenario = json.decode_strict<Scenario>(scenario_json) catch e {
    fail Error { refusal: :invalid_scenario, message: "{e}" }
  }

  json.encode(scenario)
}

fn preview(plan: Plan, options: Options) -> Report {
  // Every request that a client is to make is reported once, as a success, a failure or a timeout.
  claim if succeeds {
    result.clients.size == plan.scenario.clients.size and every index, client in result.clients {
      ended = client.requests.succeeded + client.requests.failed + client.requests.timed_out
      ended == plan.scenario.clients[index].request_count()
    }
  }

  Report(plan, engine.run(plan, options.max_attempts), options)
}
