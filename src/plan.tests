import ./numbers { max_number }
import ./runs { history_of }
import ./scenario { Client, Fault, Name, Service }

fn service(name: Name, calls: List<Name>) -> Service {
  Service {
    name,
    workers: 1,
    calls: calls.map(each => CallPolicy { service: each, timeout_ms: 9 }),
  }
}

fn plan_of(services: List<Service>) -> Plan {
  call = CallPolicy { service: "api", timeout_ms: 9 }
  Plan(Scenario { services, clients: [Client { name: "users", per_second: 1, until_ms: 1, call }] })
}

// Its client is switched off, nobody calls idle, and no call can retry.
fn quiet_scenario() -> Scenario {
  call = CallPolicy { service: "api", timeout_ms: 9 }
  Scenario {
    services: [service("api", []), service("idle", ["api", "db"]), service("db", [])],
    clients: [Client { name: "users", per_second: 0, until_ms: 1, call }],
  }
}

test "two ways to reach one service aren't a cycle" {
  plan = plan_of([service("api", ["auth", "db"]), service("auth", ["db"]), service("db", [])])
  expect plan.links.map(link => (link.sender, link.target)) == [(0, 1), (0, 2), (1, 2), (3, 0)]
  expect plan.names[plan.client_node(0)] == "users"
}

test "a cycle is refused, and named" {
  expect plan_of([service("api", ["api"])]) fails :cycle(["api"])
  expect plan_of([service("api", ["a"]), service("a", ["b"]), service("b", ["a"])]) fails :cycle([
    "a", "b",
  ])
}

test "only a service can be called" {
  expect plan_of([]) fails :unknown_service("api")
  expect plan_of([service("api", ["users"])]) fails :unknown_service("users")
}

test "services and clients need names of their own" {
  expect plan_of([service("api", []), service("api", [])]) fails :repeated_name("api")
  expect plan_of([service("api", []), service("users", [])]) fails :repeated_name("users")
}

test "a budget needs a service that makes calls, even if they can't retry" {
  retry_budget = each(Allowance { percent: 10, burst: 10 }, Allowance { percent: 0, burst: 0 })
  (api, db) = (service("api", ["db"]), service("db", []))
  expect plan_of([api, Service { ..db, retry_budget }]) fails :budget_without_calls("db")
  expect plan_of([Service { ..api, retry_budget }, db]).links.size == 2
}

test "a percentage needs a burst, even for a client that's off or a service that nobody calls" {
  retry_budget = Allowance { percent: each(0, 1, 100, max_number), burst: each(0, 1, max_number) }
  owner = each("users", "idle")
  var scenario = quiet_scenario()
  if owner == "users" {
    scenario.clients[0].retry_budget = retry_budget
  } else {
    scenario.services[1].retry_budget = retry_budget
  }

  if retry_budget.percent == 0 or retry_budget.burst >= 1 {
    expect Plan(scenario) succeeds
  } else {
    expect Plan(scenario) fails :percent_without_burst(name) and name == owner
  }
}

test "jitter and a largest backoff need a backoff, even in a call that's never made" {
  (call, setting) = each(
    (CallPolicy { service: "db", timeout_ms: 9, jitter: true }, "jitter"),
    (CallPolicy { service: "db", timeout_ms: 9, jitter: true, max_backoff_ms: 0 }, "jitter"),
    (CallPolicy { service: "db", timeout_ms: 9, max_backoff_ms: 1 }, "max_backoff_ms"),
  )

  caller = each("users", "idle")
  var scenario = quiet_scenario()
  if caller == "users" {
    scenario.clients[0].call = call
  } else {
    scenario.services[1].calls[1] = call
  }

  expect Plan(scenario) fails :missing_backoff(name, "db", named)
    and name == caller
    and named == setting
}

test "a minimum needs a service that honors deadlines" {
  api = Service { ..service("api", []), min_time_left_ms: each(1, 60) }
  expect plan_of([service("db", []), api]) fails :minimum_without_deadlines("api")
  expect plan_of([Service { ..api, honor_deadlines: true }]) succeeds
}

test "a retry_after_ms needs a service that can reject or drop" {
  db = Service { ..service("db", []), retry_after_ms: each(1, 90) }
  api = service("api", ["db"])
  expect plan_of([api, db]) fails :unused_retry_after("db")
  expect plan_of([api, Service { ..db, queue_limit: each(0, max_number) }]) succeeds
  expect plan_of([api, Service { ..db, honor_deadlines: true }]) succeeds
}

test "each problem has a message that a customer can act on" {
  expect "{Problem.repeated_name("db")}" == `the name "db" is used twice`
  expect "{Problem.cycle(["a", "b"])}" == "these services call each other in a cycle: a, b"
  expect "{Problem.long_delays("db")}"
    == `the delays of the faults on "db" add up to over 1000000000 ms`
}

test "a fault needs a service, and delays that can't overflow the clock" {
  services = List.filled(1, service("db", []))
  fault = Fault { service: "db", until_ms: 1, delay_ms: max_number }
  expect Plan(Scenario { services, faults: [fault] }).fault_targets == [0]
  expect Plan(Scenario { services, faults: [fault, fault] }) fails :long_delays("db")
  expect Plan(Scenario { faults: [fault] }) fails :unknown_service("db")
}

test "delays add up for each service by itself, to the millisecond" {
  services: List<Service> = [service("api", []), service("db", [])]
  api = Fault { service: "api", until_ms: 1, delay_ms: max_number }
  db = Fault { ..api, service: "db" }
  one_more = Fault { ..db, delay_ms: 1 }
  expect Plan(Scenario { services, faults: [db, api] }).fault_targets == [1, 0]
  expect Plan(Scenario { services, faults: [db, api, one_more] }) fails :long_delays("db")
}

// A scenario that has the problems from this one on, of ten. They're numbered from 1.
fn with_problems_from(first: Int) -> Scenario {
  call = CallPolicy { service: "e", timeout_ms: 9 }
  var users = Client { name: "users", per_second: 1, until_ms: 1000, call }
  var a = service("a", []), b = service("b", []), c = service("c", [])
  var d = service("d", ["a"]), e = service("e", ["a"])
  var others = List<Client>(), faults = List<Fault>()
  longest = Fault { service: "d", until_ms: 1, delay_ms: max_number }

  if first <= 1 { others.push(Client { ..users, name: "a" }) }
  if first <= 2 { faults.push(Fault { service: "x", until_ms: 1 }) }
  if first <= 3 { users.retry_budget = Allowance { percent: 10, burst: 0 } }
  if first <= 4 { e.calls[0].jitter = true }
  if first <= 5 { d.calls.push(CallPolicy { ..call, service: "y" }) }
  if first <= 6 { d.calls.push(CallPolicy { ..call, service: "d" }) }
  if first <= 7 { faults.extend([longest, longest]) }
  if first <= 8 { c.retry_budget = Allowance { percent: 10, burst: 1 } }
  if first <= 9 { b.min_time_left_ms = 5 }
  if first <= 10 { a.retry_after_ms = 5 }

  Scenario { services: [a, b, c, d, e], clients: [users] + others, faults }
}

test "of several problems, the kind decides which is reported, and not where each is listed" {
  expect Plan(with_problems_from(1)) fails :repeated_name("a")
  expect Plan(with_problems_from(2)) fails :unknown_service("x")
  expect Plan(with_problems_from(3)) fails :percent_without_burst("users")
  expect Plan(with_problems_from(4)) fails :missing_backoff("e", "a", "jitter")
  expect Plan(with_problems_from(5)) fails :unknown_service("y")
  expect Plan(with_problems_from(6)) fails :cycle(["d"])
  expect Plan(with_problems_from(7)) fails :long_delays("d")
  expect Plan(with_problems_from(8)) fails :budget_without_calls("c")
  expect Plan(with_problems_from(9)) fails :minimum_without_deadlines("b")
  expect Plan(with_problems_from(10)) fails :unused_retry_after("a")

  history = history_of(with_problems_from(11))
  expect history.calls[0].call.state == :ended(:success)
}
