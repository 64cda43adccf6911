// Short ways to run a whole scenario in a test.

import ./engine
import ./history { History }
import ./options { Options }
import ./plan { Plan }
import ./report { Report }
import ./scenario { Scenario }

pub fn history_of(scenario: Scenario) -> History {
  engine.run(Plan(scenario), Options {}.max_attempts)
}

pub fn run(scenario: Scenario, options: Options = Options {}) -> (History, Report) {
  plan = Plan(scenario)
  history = engine.run(plan, options.max_attempts)
  report = Report(plan, history, options)
  (history, report)
}

pub fn report_of(scenario: Scenario, options: Options = Options {}) -> Report {
  run(scenario, options).1
}

// When each of a call's attempts was sent. The original requests are the first calls.
pub fn sent_times(history: History, call: Int) -> List<Int> {
  history.attempts.filter(attempt => Int(attempt.call) == call).map(attempt => attempt.sent_ms)
}
