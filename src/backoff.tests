// Checks that a call waits as its backoff settings say, or else is refused.

import ./problems { Problem }
import ./runs { history_of, sent_times }
import ./samples { to, users }
import ./scenario { CallPolicy, Fault, Scenario, Service }

// The first request keeps db busy until 100 ms, and the second finds it so at 10 ms.
fn small_scenario(call: CallPolicy) -> Scenario {
  db = Service { name: "db", workers: 1, queue_limit: 0, work_ms: 100 }
  Scenario { services: [db], clients: [users(2, call)] }
}

test "a backoff of 1 ms grows until it outlasts a busy service" {
  call = CallPolicy { ..to("db", 1000, 10), backoff_ms: 1, max_backoff_ms: 5000 }
  history = history_of(small_scenario(call))
  expect sent_times(history, 1) == [10, 11, 13, 17, 25, 41, 73, 137]
  expect history.calls[1].call.state == :ended(:success)
}

test "with no backoff, a call spends all of its attempts at once" {
  call = CallPolicy { ..to("db", 1000, 10), max_backoff_ms: each(none, 0) }
  history = history_of(small_scenario(call))
  expect sent_times(history, 1) == List.filled(10, 10)
  expect history.calls[1].call.state == :ended(:failure)
}

// The waits before the last attempts of 200 such calls to a db that fails every job at once.
fn last_waits(call: CallPolicy, is_from_service: Bool) -> Set<Int> {
  var scenario = Scenario {
    services: [Service { name: "db", workers: 999 }],
    clients: [users(200, if is_from_service { to("api", 999) } else { call })],
    faults: [Fault { service: "db", until_ms: 99_999, error_percent: 100 }],
  }

  if is_from_service {
    scenario.services.push(Service { name: "api", workers: 999, calls: [call] })
  }

  history = history_of(scenario)
  last_attempts = history.attempts.filter(attempt => attempt.number == call.max_attempts)
  Set.of(last_attempts.map(last => {
    last.sent_ms - sent_times(history, Int(last.call))[call.max_attempts - 2]
  }))
}

test "in any call that's accepted, waits grow to the largest backoff, and jitter varies them" {
  backoff_ms = each(0..3)
  call = CallPolicy {
    ..to("db", 9, 6),
    backoff_ms,
    max_backoff_ms: each(none, backoff_ms, backoff_ms + 1, 9),
    jitter: each(false, true),
  }

  waits = last_waits(call, each(false, true)) catch Problem(_) {
    expect backoff_ms == 0
    return
  }

  expect waits.keys().max() == (call.max_backoff_ms else backoff_ms)
  expect (waits.size > 1) == call.jitter
}
