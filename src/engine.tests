import ./budget { Allowance }
import ./call { State }
import ./numbers { Count }
import ./runs { history_of }
import ./samples { to, users }
import ./scenario { CallPolicy, Client, Fault, Scenario, Service }

fn History.outcomes(self) -> List<State> {
  @calls.filter(record => record.parent is none).map(record => record.call.state)
}

// When each attempt was sent, got a worker and replied.
fn History.times(self) -> List<(Int, Int, Int)> {
  @attempts.map(attempt => (attempt.sent_ms, attempt.started_ms, attempt.replied_ms))
}

test "time in the queue counts toward a timeout, and abandoned jobs still run" {
  history = history_of(Scenario {
    services: [Service { name: "db", workers: 1, work_ms: 30 }],
    clients: [users(3, to("db", 50))],
  })

  expect history.times() == [(0, 0, 30), (10, 30, 60), (20, 60, 90)]
  expect history.outcomes() == [:ended(:success), :ended(:timeout), :ended(:timeout)]
}

test "a full queue fails at once, but a worker that's just been freed is used" {
  db = Service { name: "db", workers: 1, queue_limit: 0, work_ms: 20 }
  history = history_of(Scenario { services: [db], clients: [users(3, to("db", 50))] })
  expect history.times() == [(0, 0, 20), (10, 10, 10), (20, 20, 40)]
  expect history.outcomes() == [:ended(:success), :ended(:failure), :ended(:success)]
}

test "a call that takes no time can lose a tie with the next request" {
  (api_ms, cache_ms, rejected) = each((9, 1, 0), (10, 0, 339))
  calls: List<CallPolicy> = [to("cache", 1000)]
  api = Service { name: "api", workers: 1, queue_limit: 0, work_ms: Count(api_ms), calls }
  cache = Service { name: "cache", workers: 100, work_ms: Count(cache_ms) }
  history = history_of(Scenario { services: [api, cache], clients: [users(1000, to("api", 1000))] })
  expect history.attempts.count(attempt => attempt.fate is :rejected) == rejected
}

test "within one request, a direct call wins a tie with one that goes through another service" {
  calls: List<CallPolicy> = [to("proxy", 99), to("db", 99)]
  api = Service { name: "api", workers: 1, calls, parallel_calls: true }
  proxy = Service { name: "proxy", workers: 1, calls: [to("db", 99)] }
  db = Service { name: "db", workers: 1, queue_limit: 0, work_ms: 10 }
  clients = List.filled(1, users(1, to("api", 99)))
  plan = Plan(Scenario { services: [api, proxy, db], clients, seed: each(0..8) })
  history = history_of(plan.scenario)
  rejected = history.attempts.filter(attempt => attempt.fate is :rejected)
  expect rejected.map(attempt => history.link_of(plan, attempt.call).sender) == [1]
}

test "a late reply doesn't answer the retry that's waiting" {
  history = history_of(Scenario {
    services: [Service { name: "db", workers: 9, work_ms: 30 }],
    clients: [users(1, to("db", 20, 2))],
  })

  expect history.times() == [(0, 0, 30), (20, 20, 50)]
  expect history.outcomes() == [:ended(:timeout)]
}

test "retries back off, and stop when the budget is spent" {
  call = CallPolicy { ..to("db", 5, 9), backoff_ms: 10, max_backoff_ms: 25 }
  client = Client { ..users(1, call), retry_budget: Allowance { percent: 0, burst: 3 } }
  history = history_of(Scenario {
    services: [Service { name: "db", workers: 9, work_ms: 30 }],
    clients: [client],
  })

  expect history.attempts.map(attempt => attempt.sent_ms) == [0, 15, 40, 70]
}

test "a job holds its worker through its calls, which it makes in turn" {
  api = Service { name: "api", workers: 1, work_ms: 1, calls: [to("db", 50), to("db", 50)] }
  db = Service { name: "db", workers: 9, work_ms: 10 }
  history = history_of(Scenario { services: [api, db], clients: [users(2, to("api", 99))] })
  expect history.times()
    == [(0, 0, 21), (1, 1, 11), (10, 21, 42), (11, 11, 21), (22, 22, 32), (32, 32, 42)]
}

test "a child's timeout fails its job, which skips its other calls" {
  api = Service { name: "api", workers: 1, calls: [to("db", 5), to("db", 50)] }
  db = Service { name: "db", workers: 9, work_ms: 10 }
  history = history_of(Scenario { services: [api, db], clients: [users(1, to("api", 99))] })
  expect history.times() == [(0, 0, 5), (0, 0, 10)]
  expect history.outcomes() == [:ended(:failure)]
}

test "a job goes on retrying its child after its own requester has given up" {
  api = Service { name: "api", workers: 1, calls: [to("db", 20, 3)] }
  db = Service { name: "db", workers: 9, work_ms: 30 }
  history = history_of(Scenario { services: [api, db], clients: [users(1, to("api", 5))] })
  expect history.times() == [(0, 0, 60), (0, 0, 30), (20, 20, 50), (40, 40, 70)]
  expect history.outcomes() == [:ended(:timeout)]
}

test "a run may use all of max_attempts, and no more" {
  db = Service { name: "db", workers: 9, work_ms: 30 }
  plan = Plan(Scenario { services: [db], clients: [users(2, to("db", 5, 3))] })
  expect run(plan, 6).attempts.size == 6
  expect run(plan, each(1, 5)) fails TooManyAttempts { .. }
}

test "a fault slows the jobs that start during it, and overlapping delays add up" {
  faults: List<Fault> = [
    Fault { service: "db", from_ms: 10, until_ms: 30, delay_ms: 100 },
    Fault { service: "db", from_ms: 20, until_ms: 21, delay_ms: 5 },
  ]
  db = Service { name: "db", workers: 9, work_ms: 1 }
  expect history_of(Scenario { services: [db], clients: [users(4, to("db", 999))], faults }).times()
    == [(0, 0, 1), (10, 10, 111), (20, 20, 126), (30, 30, 31)]
}

test "an injected error comes after the job's own work, and a retry can outlast it" {
  api = Service { name: "api", workers: 1, work_ms: 5, calls: [to("db", 50)] }
  db = Service { name: "db", workers: 1, work_ms: 1 }
  fault = Fault { service: "api", until_ms: 5, error_percent: 100 }
  history = history_of(Scenario {
    services: [api, db],
    clients: [users(1, to("api", 99, 2))],
    faults: [fault],
  })

  expect history.times() == [(0, 0, 5), (5, 5, 11), (10, 10, 11)]
  expect history.outcomes() == [:ended(:success)]
}

test "about the given share of jobs fail" {
  fault = Fault { service: "db", until_ms: 10_000, error_percent: 30 }
  history = history_of(Scenario {
    services: [Service { name: "db", workers: 1 }],
    clients: [users(1000, to("db", 9))],
    faults: [fault],
  })

  expect 250 <= history.outcomes().count(state => state == :ended(:failure)) <= 350
}

test "work and jittered backoffs take every time in their ranges, and no other" {
  db = Service { name: "db", workers: 99, work_ms: 5, work_spread_ms: 2 }
  call = CallPolicy { ..to("db", 1, 2), backoff_ms: 3, jitter: true }
  history = history_of(Scenario { services: [db], clients: [users(200, call)] })
  expect Set.of(history.attempts.map(job => job.worked_ms - job.started_ms)) == Set.of([5, 6, 7])

  // Requests are 10 ms apart, and time out after 1.
  retries = history.attempts.filter(attempt => attempt.number == 2)
  expect Set.of(retries.map(retry => retry.sent_ms % 10 - 1)) == Set.of([0, 1, 2, 3])
}

fn arrivals(seed: Int, call: CallPolicy) -> List<Int> {
  client = Client { ..users(200, call), from_ms: 1000, random_arrivals: true }
  db = Service { name: "db", workers: 1, work_spread_ms: 30 }
  history = history_of(Scenario { services: [db], clients: [client], seed })
  history.calls.map(record => record.opened_ms)
}

test "random arrivals keep to the client's time, and depend on the seed but not on the policy" {
  times = arrivals(1, to("db", 99))
  expect times.size == 100 and times.all(time => 1000 <= time < 2000)
  expect times == arrivals(1, CallPolicy { ..to("db", 2, 5), backoff_ms: 9, jitter: true })
  expect times != arrivals(2, to("db", 99))
}

test "parallel calls go out together, and the job waits for the last even if one has failed" {
  (first_timeout, outcome) = each((50, State.ended(:success)), (5, State.ended(:failure)))
  calls: List<CallPolicy> = [to("db", first_timeout), to("db", 50)]
  api = Service { name: "api", workers: 1, calls, parallel_calls: true }
  db = Service { name: "db", workers: 1, work_ms: 10 }
  var orders = Set<Bool>()
  for seed in 0..8 {
    plan = Plan(Scenario { services: [api, db], clients: [users(1, to("api", 99))], seed })
    history = history_of(plan.scenario)
    is_as_listed = history.calls[1].link == plan.links_from[0][0]
    orders.add(is_as_listed)

    // If the call that times out is the one in the queue, the job doesn't wait for its reply.
    replied_ms = if first_timeout == 5 and not is_as_listed { 10 } else { 20 }
    expect history.times() == [(0, 0, replied_ms), (0, 0, 10), (0, 10, 20)]
    expect history.outcomes() == [outcome]
  }

  expect orders.size == 2
}
