// Checks deadlines on whole runs whose every number can be worked out by hand.

import random
import ./budget { Allowance }
import ./generators { any_random_scenario }
import ./numbers { Count, Positive, max_number }
import ./options { Options }
import ./report { Report, Retries, ServiceReport, Work }
import ./runs { history_of, report_of, run }
import ./samples { to, users }
import ./scenario { CallPolicy, Client, Fault, Scenario, Service }
import ./timeline { Sample }

fn one_request(call: CallPolicy) -> Client {
  Client { name: "users", per_second: 1, until_ms: 1000, call }
}

// How many of the first client's requests succeeded, failed and timed out.
fn outcomes(report: Report) -> (Int, Int, Int) {
  requests = report.clients[0].requests
  (requests.succeeded, requests.failed, requests.timed_out)
}

test "a deadline covers all of a call's attempts and backoffs" {
  (deadline_ms, attempts, ended_ms) = each((300, 3, 300), (241, 3, 241), (240, 2, 220), (50, 1, 50))
  db = Service { name: "db", workers: 10, work_ms: 500 }
  call = CallPolicy { ..to("db", 100, 5), backoff_ms: 20, deadline_ms: Count(deadline_ms) }
  (history, report) = run(Scenario { services: [db], clients: [one_request(call)] })
  expect history.attempts.map(attempt => attempt.sent_ms) == [0, 120, 240].first_items(attempts)
  expect outcomes(report) == (0, 0, 1)
  expect report.clients[0].retries == Retries { sent: attempts - 1, refused: 0, out_of_time: 1 }
  expect report.services[0].wasted == Work { jobs: attempts, work_ms: 500 * attempts }
  expect report.services[0].late_replies == attempts

  // A service that makes the same call is blocked for just as long as it lasts.
  api = Service { name: "api", workers: 1, calls: [call] }
  relayed = report_of(Scenario { services: [api, db], clients: [one_request(to("api", 999))] })
  expect relayed.services[0].wasted.blocked_ms == ended_ms
  expect relayed.services[0].retries == report.clients[0].retries
}

test "a reply at the deadline is late, and one just before it isn't" {
  (deadline_ms, expected) = each((30, (0, 0, 1)), (31, (1, 0, 0)))
  db = Service { name: "db", workers: 1, work_ms: 30 }
  call = CallPolicy { ..to("db", 100), deadline_ms: Count(deadline_ms) }
  report = report_of(Scenario { services: [db], clients: [one_request(call)] })
  expect outcomes(report) == expected
  expect report.clients[0].retries.out_of_time == 0
}

test "a retry that the deadline stops costs the budget nothing, and isn't refused" {
  call = CallPolicy { ..to("db", 100, 5), backoff_ms: 40, deadline_ms: 100 }
  retry_budget = Allowance { percent: 0, burst: 3 }
  report = report_of(Scenario {
    services: [Service { name: "db", workers: 10, work_ms: 10 }],
    clients: [Client { ..one_request(call), until_ms: 4000, retry_budget }],
    faults: [Fault { service: "db", until_ms: 5000, error_percent: 100 }],
  })

  expect outcomes(report) == (0, 4, 0) and report.services[0].attempts == 7
  expect report.clients[0].retries == Retries { sent: 3, refused: 1, out_of_time: 3 }
}

// Of the 100 waits that can be drawn, 25 end before the deadline. The margin is four standard
// deviations.
test "the jitter that was drawn decides whether a retry has time, even if the budget is empty" {
  call = CallPolicy { ..to("db", 1, 2), backoff_ms: 99, jitter: true, deadline_ms: 26 }
  burst = each(0, 4000)
  client = Client { ..users(4000, call), retry_budget: Allowance { percent: 0, burst } }
  db = Service { name: "db", workers: 99, work_ms: 5 }
  report = report_of(Scenario { services: [db], clients: [client] })
  retries = report.clients[0].retries
  expect (retries.out_of_time - 3000).abs() <= 110
  expect retries.out_of_time + (if burst == 0 { retries.refused } else { retries.sent }) == 4000
}

test "a deadline that's far off changes no numbers" (seed: Int) {
  var rng = random.new(seed)
  var scenario = any_random_scenario(edit rng, seed)
  usual = report_of(scenario)
  for edit client in scenario.clients { client.call.deadline_ms = max_number }
  for edit service in scenario.services {
    for edit call in service.calls { call.deadline_ms = max_number }
  }

  expect report_of(scenario) == usual
}

// Five requests, 10 ms apart, reach a worker that needs 100 ms for each.
fn crowded(call: CallPolicy, min_time_left_ms: Count = 0, queue_limit: Count? = none) -> Scenario {
  db = Service {
    name: "db",
    workers: 1,
    queue_limit,
    work_ms: 100,
    honor_deadlines: true,
    min_time_left_ms,
  }

  Scenario { services: [db], clients: [users(5, call)] }
}

test "a job is dropped if it has no time left, or less than the minimum" {
  (minimum, ended, useful, wasted, dropped, late_replies) = each(
    (0, (1, 0, 4), 1, 1, 3, 1),
    (60, (1, 2, 2), 1, 1, 3, 1),
    (100, (1, 4, 0), 1, 0, 4, 0),
    (130, (1, 4, 0), 1, 0, 4, 0),
    (131, (0, 5, 0), 0, 0, 5, 0),
  )

  report = report_of(crowded(to("db", 130), Count(minimum)))
  expect outcomes(report) == ended
  expect report.services[0] == ServiceReport {
    name: "db",
    attempts: 5,
    dropped,
    useful: Work { jobs: useful, work_ms: 100 * useful },
    wasted: Work { jobs: wasted, work_ms: 100 * wasted },
    late_replies,
    retries: Retries { sent: 0, refused: 0 },
  }
}

test "a stale job keeps its place in the queue, and counts toward its limit" {
  report = report_of(crowded(to("db", 15), queue_limit: 2))
  db = report.services[0]
  expect outcomes(report) == (0, 2, 3)
  expect (db.wasted.jobs, db.dropped, db.rejected) == (1, 2, 2)
}

test "a job is dropped at the moment when its attempt expires, by its timeout or its deadline" {
  (ms, started_ms) = each((90, [0, 100, 100, 200, 200]), (91, [0, 100, 200, 200, 200]))
  call = each(to("db", Positive(ms)), CallPolicy { ..to("db", 999), deadline_ms: Count(ms) })
  history = history_of(crowded(call))
  expect history.attempts.map(attempt => attempt.started_ms) == started_ms
}

test "a sender that's still waiting may retry a dropped attempt" {
  (history, report) = run(crowded(CallPolicy { ..to("db", 130, 2), backoff_ms: 5 }, 100))
  expect history.attempts.map(attempt => attempt.sent_ms) == [0, 10, 20, 30, 40, 105, 105, 105, 105]
  expect outcomes(report) == (2, 3, 0) and report.services[0].dropped == 7
}

test "paths and the timeline count a dropped attempt, which leaves the queue when it's dropped" {
  var scenario = crowded(to("db", 15))
  scenario.clients.push(Client { name: "idle", per_second: 0, until_ms: 150, call: to("db", 1) })
  report = report_of(scenario, Options { interval_ms: 50 })
  expect report.paths.map(each => (each.attempts, each.wasted_ms)) == [(5, 100)]
  expect report.timeline.map(each => each.services[0])
    == [Sample { attempts: 5, queued: 4 }, Sample { queued: 4 }, Sample {}]
}

test "a job's calls have its deadline, and it makes none once that has come" {
  (honor_deadlines, work_ms, attempts, sent, out_of_time, blocked_ms) = each(
    (true, 30, 2, 1, 1, 70),
    (false, 30, 3, 2, 0, 150),
    (true, 99, 1, 0, 1, 1),
    (true, 100, 0, 0, 0, 0),
  )

  api = Service {
    name: "api",
    workers: 1,
    work_ms: Count(work_ms),
    calls: [to("db", 50, 3)],
    parallel_calls: each(false, true),
    honor_deadlines,
  }

  db = Service { name: "db", workers: 10, work_ms: 200 }
  (history, report) = run(Scenario { services: [api, db], clients: [one_request(to("api", 100))] })
  expect outcomes(report) == (0, 0, 1) and not history.attempts[0].is_ok
  expect report.services[1].attempts == attempts
  expect report.services[0].retries == Retries { sent, refused: 0, out_of_time }
  expect report.services[0].wasted == Work { jobs: 1, work_ms, blocked_ms }
  expect report.services[0].late_replies == 1
}

test "each call, in turn or in parallel, has the job's deadline or its own, whichever is sooner" {
  parallel_calls = each(false, true)
  calls: List<CallPolicy> =
    [30, 0, 500].map(ms => CallPolicy { ..to("db", 999), deadline_ms: Count(ms) })
  api = Service {
    name: "api",
    workers: 1,
    work_ms: 10,
    calls,
    parallel_calls,
    honor_deadlines: true,
  }

  db = Service { name: "db", workers: 9, work_ms: 5 }
  history = history_of(Scenario { services: [api, db], clients: [one_request(to("api", 100))] })
  expect history.calls.filter_map(record => record.call.deadline).sorted() == [40, 100, 100]
}

test "a deadline is passed down only as far as services honor it" {
  (honor_deadlines, ended, ended_ms, dropped) =
    each((true, (0, 1, 0), 60, 1), (false, (1, 0, 0), 70, 0))
  base = Service { name: "api", workers: 1, work_ms: 10, honor_deadlines: true }
  (history, report) = run(Scenario {
    services: [
      Service { ..base, calls: [to("mid", 1000)] },
      Service { ..base, name: "mid", work_ms: 50, calls: [to("db", 1000)], honor_deadlines },
      Service { ..base, name: "db", min_time_left_ms: 50 },
    ],
    clients: [one_request(to("api", 100))],
  })

  expect outcomes(report) == ended and history.attempts[0].replied_ms == ended_ms
  expect report.services.map(service => service.dropped) == [0, 0, dropped]
}
