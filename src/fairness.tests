// Checks that nobody is favored when attempts compete for too little room or too small a budget.

import random { Rng }
import ./budget { Allowance }
import ./runs { report_of }
import ./samples { to }
import ./scenario { CallPolicy, Client, Fault, Name, Scenario, Service }

test "two clients with the same settings get the same preview, though one is listed first" {
  db = Service { name: "db", workers: 30, queue_limit: 100, work_ms: 8, work_spread_ms: 4 }
  call = CallPolicy { ..to("db", 2000, 3), backoff_ms: 50, jitter: true }
  web = Client { name: "web", per_second: 2000, until_ms: 5000, random_arrivals: true, call }
  report = report_of(Scenario { services: [db], clients: [web, Client { ..web, name: "app" }] })

  // Each makes 10,000 requests, so this is 3 points.
  expect (report.clients[0].requests.succeeded - report.clients[1].requests.succeeded).abs() <= 300
  expect report.paths[0].amplification - report.paths[1].amplification <= 0.05
}

// Adds a client whose requests pass through up to two services of its own, which are never short of
// workers, before they make `direct`'s call. It starts early by as long as those take.
fn Scenario.add_caller(edit self, name: Name, direct: Client, edit rng: Rng) {
  var client = Client { ..direct, name }
  for hop in 0..rng.below(3) {
    work_ms = rng.below(3)
    @services.push(Service { name: "{name}{hop}", workers: 99_999, work_ms, calls: [client.call] })
    client = Client {
      ..client,
      from_ms: client.from_ms - work_ms,
      until_ms: client.until_ms - work_ms,
      call: to("{name}{hop}", 99_999),
    }
  }

  @clients.push(client)
}

// The seeds are fixed, so that a rare run of luck can't fail the test.
test "callers that put the same load on a service fare alike, however they're listed or routed" {
  seed = each(0..100)
  var rng = random.new(seed)
  per_ms = rng.between(1, 4)
  var call = CallPolicy {
    ..to("db", rng.between(8, 20), rng.between(1, 3)),
    backoff_ms: rng.below(4),
  }

  call.jitter = rng.chance(0.5) and call.backoff_ms > 0

  direct = Client {
    name: "direct",
    per_second: 1000 * per_ms,
    from_ms: 4,
    until_ms: 4 + 2400 / per_ms,
    random_arrivals: rng.chance(0.5),
    call,
  }

  // It can serve from a half to three quarters of the requests.
  workers = per_ms * rng.between(4, 6)
  db = Service { name: "db", workers, queue_limit: rng.below(9), work_ms: 3, work_spread_ms: 2 }
  var scenario = Scenario { services: [db], seed }
  scenario.add_caller("a", direct, edit rng)
  scenario.add_caller("b", direct, edit rng)

  // Each makes 2,400 requests, so the margins are at least four standard deviations.
  report = report_of(scenario)
  succeeded = report.clients.map(client => Int(client.requests.succeeded))
  expect succeeded[0] + succeeded[1] <= 4000
  expect (succeeded[0] - succeeded[1]).abs() <= 140

  loads = report.paths.filter(each => each.path.last() == "db").map(each => each.attempts)
  expect loads.size == 2 and (loads[0] - loads[1]).abs() <= 280
}

test "equal parallel calls share a scarce budget evenly, whichever is listed first" {
  (listed, total, fewest, most) = each(
    ("a b", 408, 160, 248),
    ("b a", 408, 160, 248),
    ("a b c", 607, 150, 255),
    ("c b a", 607, 150, 255),
  )

  api = Service {
    name: "api",
    workers: 1000,
    work_ms: 1,
    calls: listed.words().map(name => to(name, 100, 2)),
    parallel_calls: true,
    retry_budget: Allowance { percent: 5, burst: 10 },
  }

  slow = listed.words().list().sorted().map(name => Service { name, workers: 1000, work_ms: 200 })
  report = report_of(Scenario {
    services: [api] + slow,
    clients: [Client { name: "users", per_second: 200, until_ms: 20_000, call: to("api", 1000) }],
    seed: each(1..=5),
  })

  retries = report.paths.filter(each => each.path.size == 3).map(each => each.retries)
  expect report.services[0].retries.sent == total
  expect retries.size == slow.size and retries.all(count => fewest <= count <= most)
}

// One service calls several others in parallel. They're too slow, or they fail, or each of them
// calls a database that has too little room. Either that room or the caller's budget is scarce.
fn any_fan_out(seed: Int) -> Scenario {
  var rng = random.new(seed)
  var api = Service { name: "api", workers: 99_999, work_ms: rng.below(3), parallel_calls: true }
  var callee = Service { ..api, work_ms: rng.below(3) }
  var scenario = Scenario { seed }
  trouble = rng.below(3)
  if trouble == 0 { callee.work_ms += 20 }
  if trouble == 2 {
    callee.calls.push(to("db", 99))
    scenario.services.push(Service {
      name: "db",
      workers: 3,
      queue_limit: rng.below(3),
      work_ms: 3,
    })
  }

  if trouble != 2 or rng.chance(0.5) {
    api.retry_budget = Allowance { percent: rng.between(10, 40), burst: rng.between(1, 10) }
  }

  backoff_ms = rng.below(3)
  for index in 0..rng.between(2, 4) {
    name: Name = "s{index}"
    api.calls.push(CallPolicy { ..to(name, 10, rng.between(2, 3)), backoff_ms })
    scenario.services.push(Service { ..callee, name })
    if trouble == 1 {
      scenario.faults.push(Fault { service: name, until_ms: 99_999, error_percent: 100 })
    }
  }

  scenario.services.insert(0, api)
  scenario.clients.push(Client {
    name: "users",
    per_second: 1000,
    until_ms: 1000,
    random_arrivals: rng.chance(0.5),
    call: to("api", 99_999),
  })

  scenario
}

test "a parallel call fares alike wherever it's listed, whatever it competes for" {
  var scenario = any_fan_out(each(0..60))
  listed = report_of(scenario)
  scenario.services[0].calls.reverse()
  reversed = report_of(scenario)

  // Each is called 1,000 times, so the margin is at least four standard deviations.
  for index, service in listed.services {
    if service.name == "db" { continue }
    other = reversed.services[index]
    expect (service.attempts - other.attempts).abs() <= 150
  }
}
