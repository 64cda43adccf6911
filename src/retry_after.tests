// Checks the waits that services ask for, on whole runs whose every number can be worked out by
// hand.

import ./budget { Allowance }
import ./call { Outcome }
import ./history { History }
import ./numbers { Count, Positive }
import ./report { Retries }
import ./runs { history_of, run, sent_times }
import ./samples { to, users }
import ./scenario { CallPolicy, Client, Fault, Scenario, Service }

// A request at 0 ms keeps it busy until 100 ms, and it rejects all others meanwhile.
fn db_asking(retry_after_ms: Count) -> Service {
  Service { name: "db", workers: 1, queue_limit: 0, work_ms: 100, retry_after_ms }
}

// The same, but it queues them, and drops those that then have less than 100 ms left.
fn db_dropping(retry_after_ms: Count) -> Service {
  Service {
    ..db_asking(retry_after_ms),
    queue_limit: none,
    honor_deadlines: true,
    min_time_left_ms: 100,
  }
}

const three_tries = CallPolicy { ..to("db", 2000, 3), backoff_ms: 20 }

// When the last of a call's attempts was answered.
fn History.answered_ms(self, call: Int) -> Int? {
  @attempts.last_where(attempt => Int(attempt.call) == call)?.replied_ms
}

test "a rejected attempt is retried when the service asked" {
  (asked_ms, sent, outcome, ended_ms, attempts, rejected) = each(
    (0, [10, 30, 50][..], Outcome.failure, 50, 4, 3),
    (89, [10, 99, 188][..], Outcome.success, 288, 4, 2),
    (90, [10, 100][..], Outcome.success, 200, 3, 1),
  )

  db = db_asking(Count(asked_ms))
  (history, report) = run(Scenario { services: [db], clients: [users(2, three_tries)] })
  expect history.calls.map(record => record.call.state) == [:ended(:success), :ended(outcome)]
  expect sent_times(history, 1) == sent and history.answered_ms(1) == ended_ms
  expect (report.services[0].attempts, report.services[0].rejected) == (attempts, rejected)
}

test "a retry waits the longer of what was asked and its own backoff, which doubles as ever" {
  (asked_ms, sent) = each((30, [10, 40, 80, 160, 240]), (200, [10, 210, 410, 610, 810]))
  db = Service { ..db_asking(Count(asked_ms)), work_ms: 1000 }
  call = CallPolicy { ..three_tries, max_attempts: 5, max_backoff_ms: 80 }
  history = history_of(Scenario { services: [db], clients: [users(2, call)] })
  expect sent_times(history, 1) == sent and history.answered_ms(1) == sent[4]
  expect history.calls[1].call.state == :ended(:failure)
}

test "jitter doesn't shorten what was asked" (seed: Int) {
  call = CallPolicy { ..three_tries, backoff_ms: 90, jitter: true }
  history = history_of(Scenario { services: [db_asking(90)], clients: [users(2, call)], seed })
  expect sent_times(history, 1) == [10, 100] and history.calls[1].call.state == :ended(:success)
}

test "a backoff is jittered before it's compared with what was asked" {
  call = CallPolicy { ..to("db", 9999, 2), backoff_ms: 9, jitter: true }
  scenario = Scenario {
    services: [Service { ..db_asking(0), work_ms: 9000 }],
    clients: [users(200, call)],
  }

  usual = history_of(scenario)
  history =
    history_of(Scenario { ..scenario, services: [Service { ..db_asking(5), work_ms: 9000 }] })
  for request in 1..200 {
    expect sent_times(history, request)[1] == max(sent_times(usual, request)[1], 10 * request + 5)
  }
}

test "a drop asks for a wait too, which is counted from its reply" {
  (asked_ms, retried_ms) = each((50, 150), (0, 100))
  db = db_dropping(Count(asked_ms))
  history = history_of(Scenario { services: [db], clients: [users(2, to("db", 130, 2))] })
  expect history.attempts[1].fate is :dropped and history.attempts[1].replied_ms == 100
  expect sent_times(history, 1) == [10, retried_ms] and history.answered_ms(1) == retried_ms + 100
  expect history.calls[1].call.state == :ended(:success)
}

// The second request's first attempt is dropped at 100 ms. That's during its backoff, at its
// expiry, or just before its expiry.
test "a drop that comes too late to end its attempt asks for nothing" {
  (timeout_ms, retried_ms) = each((80, 110), (90, 120), (91, 600))
  db = Service { ..db_dropping(500), min_time_left_ms: 5 }
  call = CallPolicy { ..three_tries, timeout_ms: Positive(timeout_ms), max_attempts: 2 }
  second = Client { ..users(2, call), name: "second", from_ms: 10 }
  history = history_of(Scenario { services: [db], clients: [users(1, three_tries), second] })
  expect history.attempts[1].fate is :dropped and sent_times(history, 1) == [10, retried_ms]
}

test "injected errors and timeouts ask for no wait" {
  db = Service { ..db_asking(500), work_ms: 10 }
  fault = Fault { service: "db", until_ms: 1000, error_percent: 100 }
  failing =
    history_of(Scenario { services: [db], clients: [users(1, three_tries)], faults: [fault] })
  expect sent_times(failing, 0) == [0, 30, 60]

  hasty = CallPolicy { ..three_tries, timeout_ms: 5 }
  timing_out = history_of(Scenario { services: [db], clients: [users(1, hasty)] })
  expect sent_times(timing_out, 0) == [0, 25, 50]
}

test "a wait holds back just one retry of one call" {
  fault = Fault { service: "db", from_ms: 500, until_ms: 1000, error_percent: 100 }
  db = Service { ..db_asking(500), work_ms: 15 }
  history =
    history_of(Scenario { services: [db], clients: [users(3, three_tries)], faults: [fault] })
  expect sent_times(history, 1) == [10, 510, 545] and sent_times(history, 2) == [20]
}

// Two requests reach db by way of api, whose call to it is rejected for the second.
fn relayed(api: Service) -> Scenario {
  call = CallPolicy { ..to("api", 2000, 2), backoff_ms: 20 }
  Scenario { services: [api, db_asking(300)], clients: [users(2, call)] }
}

test "a job keeps its worker while its call waits" {
  (history, report) = run(relayed(Service { name: "api", workers: 2, calls: [to("db", 2000, 2)] }))
  expect sent_times(history, 3) == [10, 310] and history.answered_ms(1) == 410
  expect history.calls[1].call.state == :ended(:success)
  expect report.services[0].useful.blocked_ms == 500 and report.services[0].wasted.blocked_ms == 0
}

test "a job whose call was rejected asks for no wait, even if its own service would" {
  api = Service { name: "api", workers: 2, calls: [to("db", 2000)] }
  history = history_of(relayed(each(api, Service { ..api, queue_limit: 0, retry_after_ms: 700 })))
  expect sent_times(history, 1) == [10, 30] and history.answered_ms(1) == 30
  expect history.calls[1].call.state == :ended(:failure)
}

test "the budget is asked when the attempt fails, before the wait" {
  client = Client { ..users(2, three_tries), retry_budget: Allowance { percent: 0, burst: 1 } }
  (history, report) = run(Scenario { services: [db_asking(89)], clients: [client] })
  expect sent_times(history, 1) == [10, 99] and history.answered_ms(1) == 99
  expect history.calls[1].call.state == :ended(:failure)
  expect report.clients[0].retries == Retries { sent: 1, refused: 1 }
}

test "a wait that reaches the deadline ends the call, and the budget isn't asked" {
  (deadline_ms, burst, retries) = each(
    (200, 1, Retries { sent: 0, refused: 0, out_of_time: 1 }),
    (200, 0, Retries { sent: 0, refused: 0, out_of_time: 1 }),
    (201, 1, Retries { sent: 1, refused: 0 }),
    (201, 0, Retries { sent: 0, refused: 1 }),
  )

  call = CallPolicy {
    ..three_tries,
    max_attempts: 2,
    deadline_ms: Count(deadline_ms),
    jitter: each(false, true),
  }

  client = Client { ..users(2, call), retry_budget: Allowance { percent: 0, burst: Count(burst) } }
  (history, report) = run(Scenario { services: [db_asking(200)], clients: [client] })
  expect sent_times(history, 1) == [10, 210].first_items(1 + retries.sent)
  expect report.clients[0].retries == retries
}

test "a job doesn't wait for a retry that its own deadline rules out" {
  api = Service { name: "api", workers: 2, calls: [to("db", 2000, 2)], honor_deadlines: true }
  (history, report) = run(Scenario { ..relayed(api), clients: [users(2, to("api", 300))] })
  expect sent_times(history, 3) == [10] and history.answered_ms(1) == 10
  expect history.calls[1].call.state == :ended(:failure)
  expect report.services[0].retries == Retries { sent: 0, refused: 0, out_of_time: 1 }
}
