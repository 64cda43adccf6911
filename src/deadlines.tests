// Checks deadlines on whole runs whose every number can be worked out by hand.

import random
import ./agreement { any_random_scenario }
import ./budget { Allowance, Count, max_number }
import ./engine
import ./history { History }
import ./options { Options }
import ./plan { Plan }
import ./report { Report, Retries, Work }
import ./samples { to, users }
import ./scenario { CallPolicy, Client, Fault, Scenario, Service }

fn run(scenario: Scenario) -> (History, Report) {
  plan = Plan(scenario)
  history = engine.run(plan, 100_000)
  report = Report(plan, history, Options {})
  (history, report)
}

fn one_request(call: CallPolicy) -> Client {
  Client { name: "users", per_second: 1, until_ms: 1000, call }
}

// How many of the first client's requests succeeded, failed and timed out.
fn outcomes(report: Report) -> (Int, Int, Int) {
  requests = report.clients[0].requests
  (requests.succeeded, requests.failed, requests.timed_out)
}

test "a deadline covers all of a call's attempts and backoffs" {
  (deadline_ms, attempts, ended_ms) = each((300, 3, 300), (241, 3, 241), (240, 2, 220), (50, 1, 50))
  db = Service { name: "db", workers: 10, work_ms: 500 }
  call = CallPolicy { ..to("db", 100, 5), backoff_ms: 20, deadline_ms: Count(deadline_ms) }
  (history, report) = run(Scenario { services: [db], clients: [one_request(call)] })
  expect history.attempts.map(attempt => attempt.sent_ms) == [0, 120, 240].first_items(attempts)
  expect outcomes(report) == (0, 0, 1)
  expect report.clients[0].retries == Retries { sent: attempts - 1, refused: 0, out_of_time: 1 }
  expect report.services[0].wasted == Work { jobs: attempts, work_ms: 500 * attempts }
  expect report.services[0].late_replies == attempts

  // A service that makes the same call is blocked for just as long as it lasts.
  api = Service { name: "api", workers: 1, calls: [call] }
  (_, relayed) = run(Scenario { services: [api, db], clients: [one_request(to("api", 999))] })
  expect relayed.services[0].wasted.blocked_ms == ended_ms
  expect relayed.services[0].retries == report.clients[0].retries
}

test "a reply at the deadline is late, and one just before it isn't" {
  (deadline_ms, expected) = each((30, (0, 0, 1)), (31, (1, 0, 0)))
  db = Service { name: "db", workers: 1, work_ms: 30 }
  call = CallPolicy { ..to("db", 100), deadline_ms: Count(deadline_ms) }
  (_, report) = run(Scenario { services: [db], clients: [one_request(call)] })
  expect outcomes(report) == expected
  expect report.clients[0].retries.out_of_time == 0
}

test "a retry that the deadline stops costs the budget nothing, and isn't refused" {
  call = CallPolicy { ..to("db", 100, 5), backoff_ms: 40, deadline_ms: 100 }
  retry_budget = Allowance { percent: 0, burst: 3 }
  (_, report) = run(Scenario {
    services: [Service { name: "db", workers: 10, work_ms: 10 }],
    clients: [Client { ..one_request(call), until_ms: 4000, retry_budget }],
    faults: [Fault { service: "db", until_ms: 5000, error_percent: 100 }],
  })

  expect outcomes(report) == (0, 4, 0) and report.services[0].attempts == 7
  expect report.clients[0].retries == Retries { sent: 3, refused: 1, out_of_time: 3 }
}

// Of the 100 waits that can be drawn, 25 end before the deadline. The margin is four standard
// deviations.
test "the jitter that was drawn decides whether a retry has time, even if the budget is empty" {
  call = CallPolicy { ..to("db", 1, 2), backoff_ms: 99, jitter: true, deadline_ms: 26 }
  burst = each(0, 4000)
  client = Client { ..users(4000, call), retry_budget: Allowance { percent: 0, burst } }
  db = Service { name: "db", workers: 99, work_ms: 5 }
  (_, report) = run(Scenario { services: [db], clients: [client] })
  retries = report.clients[0].retries
  expect (retries.out_of_time - 3000).abs() <= 110
  expect retries.out_of_time + (if burst == 0 { retries.refused } else { retries.sent }) == 4000
}

test "a deadline that's far off changes no numbers" (seed: Int) {
  var rng = random.new(seed)
  var scenario = any_random_scenario(edit rng, seed)
  (_, usual) = run(scenario)
  for edit client in scenario.clients { client.call.deadline_ms = max_number }
  for edit service in scenario.services {
    for edit call in service.calls { call.deadline_ms = max_number }
  }

  expect run(scenario).1 == usual
}
