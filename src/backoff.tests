// Checks that a call waits as its backoff settings say, or else is refused.

import ./engine
import ./history { History }
import ./plan { Plan }
import ./samples { to, users }
import ./scenario { CallPolicy, Scenario, Service }

// The first request keeps db busy until 100 ms, and the second finds it so at 10 ms.
fn small_scenario(call: CallPolicy) -> Scenario {
  db = Service { name: "db", workers: 1, queue_limit: 0, work_ms: 100 }
  Scenario { services: [db], clients: [users(2, call)] }
}

// When each of a call's attempts was sent. The original requests are the first calls.
fn History.sent(self, call: Int) -> List<Int> {
  @attempts.filter(attempt => Int(attempt.call) == call).map(attempt => attempt.sent_ms)
}

test "a backoff of 1 ms grows until it outlasts a busy service" {
  call = CallPolicy { ..to("db", 1000, 10), backoff_ms: 1, max_backoff_ms: 5000 }
  history = engine.run(Plan(small_scenario(call)), 100)
  expect history.sent(1) == [10, 11, 13, 17, 25, 41, 73, 137]
  expect history.calls[1].call.state == :ended(:success)
}

test "with no backoff, a call spends all of its attempts at once" {
  call = CallPolicy { ..to("db", 1000, 10), max_backoff_ms: each(none, 0) }
  history = engine.run(Plan(small_scenario(call)), 100)
  expect history.sent(1) == List.filled(10, 10)
  expect history.calls[1].call.state == :ended(:failure)
}
