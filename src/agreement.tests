// Compares whole reports with the model's, on small scenarios that are full of ties.

import random { Rng }
import ./budget { Allowance }
import ./engine
import ./model { Job, Request, World }
import ./options { Options }
import ./outcomes { Outcomes }
import ./plan { Plan }
import ./report { Report, Retries, ServiceReport, Work }
import ./scenario { CallPolicy, Client, Fault, Positive, Scenario, Service }
import ./timeline { Sample }

fn any_policy(edit rng: Rng, service: Int) -> CallPolicy {
  backoff_ms = rng.below(4)

  // With no backoff, a largest one above 0 is refused, and so is jitter.
  growth_ms = if backoff_ms > 0 { rng.below(9) } else { 0 }
  CallPolicy {
    service: "s{service}",
    timeout_ms: rng.between(1, 20),
    max_attempts: rng.between(1, 4),
    backoff_ms,
    max_backoff_ms: if rng.chance(0.5) { backoff_ms + growth_ms } else { none },
  }
}

fn any_budget(edit rng: Rng) -> Allowance? {
  if not rng.chance(0.5) { return none }
  (percent, burst) = (25 * rng.below(6), rng.below(3))

  // A percentage with no burst is refused.
  Allowance { percent: if burst > 0 { percent } else { 0 }, burst }
}

// A service calls only later ones, so there's no cycle.
fn any_scenario(edit rng: Rng) -> Scenario {
  count = rng.between(1, 4)
  var scenario = Scenario {}
  for index in 0..count {
    call_count = if index + 1 < count { rng.below(3) } else { 0 }
    scenario.services.push(Service {
      name: "s{index}",
      workers: rng.between(1, 3),
      queue_limit: if rng.chance(0.5) { rng.below(3) } else { none },
      work_ms: rng.below(5),
      calls: List.filled_by(
        call_count,
        _ => any_policy(edit rng, rng.between(index + 1, count - 1)),
      ),
      parallel_calls: rng.chance(0.5),
      retry_budget: if call_count > 0 { any_budget(edit rng) } else { none },
    })
  }

  for index in 0..rng.between(1, 2) {
    from_ms = rng.below(10)
    entry = if index == 0 { 0 } else { rng.below(count) }
    scenario.clients.push(Client {
      name: "c{index}",
      per_second: 110 * rng.below(11),
      from_ms,
      until_ms: from_ms + rng.between(1, 15),
      call: any_policy(edit rng, entry),
      retry_budget: any_budget(edit rng),
    })
  }

  for _ in 0..rng.below(4) {
    from_ms = rng.below(20)
    scenario.faults.push(Fault {
      service: "s{rng.below(count)}",
      from_ms,
      until_ms: from_ms + rng.between(1, 11),
      delay_ms: rng.below(8),
      error_percent: if rng.chance(0.3) { 100 } else { 0 },
    })
  }

  scenario
}

pub fn any_random_scenario(edit rng: Rng, seed: Int) -> Scenario {
  var scenario = any_scenario(edit rng)
  scenario.seed = seed
  for edit service in scenario.services {
    service.work_spread_ms = rng.below(6)
    for edit call in service.calls { call.jitter = rng.chance(0.5) and call.backoff_ms > 0 }
  }

  for edit client in scenario.clients {
    client.random_arrivals = rng.chance(0.5)
    client.call.jitter = rng.chance(0.5) and client.call.backoff_ms > 0
  }

  for edit fault in scenario.faults { fault.error_percent = rng.below(101) }
  scenario
}

pub fn with_deadlines(take scenario: Scenario, edit rng: Rng) -> Scenario {
  for edit service in scenario.services {
    service.honor_deadlines = rng.chance(0.7)
    if service.honor_deadlines { service.min_time_left_ms = rng.below(2) * rng.below(9) }
    for edit call in service.calls { call.deadline_ms = rng.below(2) * rng.between(1, 20) }
  }

  for edit client in scenario.clients {
    client.call.deadline_ms = rng.below(2) * rng.between(1, 30)
  }

  scenario
}

pub fn with_retry_afters(take scenario: Scenario, edit rng: Rng) -> Scenario {
  for edit service in scenario.services {
    if service.queue_limit is not none or service.honor_deadlines {
      service.retry_after_ms = rng.below(10)
    }
  }

  scenario
}

fn expect_outcomes(got: Outcomes, requests: [Request]) {
  expect got.total == requests.size
  expect got.succeeded == requests.count(request => request.outcome == "success")
  expect got.failed == requests.count(request => request.outcome == "failure")
  expect got.timed_out == requests.count(request => request.outcome == "timeout")
}

fn work_of(jobs: [Job]) -> Work {
  Work {
    jobs: jobs.size,
    work_ms: jobs.sum(job => job.work_ms),
    blocked_ms: jobs.sum(job => job.blocked_ms),
  }
}

fn retries_of(world: World, name: Str) -> Retries {
  wallet = world.wallets[name]
  Retries { sent: wallet.sent, refused: wallet.refused, out_of_time: wallet.out_of_time }
}

fn requests_of(world: World, client: Str) -> List<Request> {
  world.requests.filter(request => request.parent is none and request.path[0] == client)
}

fn expect_totals(report: Report, world: World) {
  for index, client in world.scenario.clients {
    expect report.clients[index].name == client.name
    expect_outcomes(report.clients[index].requests, requests_of(world, client.name))
    expect report.clients[index].retries == retries_of(world, client.name)
  }

  for index, service in world.scenario.services {
    jobs = world.jobs.filter(job => job.service() == service.name)
    expect report.services[index] == ServiceReport {
      name: service.name,
      attempts: jobs.size,
      rejected: jobs.count(job => job.is_rejected),
      dropped: jobs.count(job => job.is_dropped),
      useful: work_of(jobs.filter(job => job.is_useful)),
      wasted: work_of(jobs.filter(job => not (job.is_useful or job.is_rejected or job.is_dropped))),
      late_replies: jobs.count(job => job.is_late and not job.is_dropped),
      retries: retries_of(world, service.name),
    }
  }
}

// Every path that was taken: by most extra attempts, then most attempts, then first attempt.
fn ranked_paths(world: World) -> List<List<Text>> {
  Set.of(world.jobs.map(job => job.path)).keys().sorted_by(path => {
    attempts = world.jobs.count(job => job.path == path)
    first = world.jobs.find_where(job => job.path == path) else panic("a job took it")
    (requests_of(world, path[0]).size - attempts, -attempts, first)
  })
}

fn expect_paths(report: Report, world: World, top_paths: Size) {
  expect report.paths.map(got => got.path) == ranked_paths(world).first_items(top_paths)
  for got in report.paths {
    jobs = world.jobs.filter(job => job.path == got.path)
    expect got.attempts == jobs.size and got.retries == jobs.count(job => job.is_retry)
    expect got.requests == requests_of(world, got.path[0]).size
    expect got.amplification == F64(jobs.size) / F64(got.requests)
    expect got.wasted_ms == work_of(jobs.filter(job => not job.is_useful)).work_ms
  }
}

fn expect_timeline(report: Report, world: World, width: Int) {
  expect report.timeline.sum(each => each.requests.total)
    == world.requests.count(request => request.parent is none)
  for interval in report.timeline {
    (from, until) = (interval.from_ms, interval.from_ms + width)
    began =
      world.requests.filter(request => request.parent is none and from <= request.born < until)
    expect_outcomes(interval.requests, began)
    for index, service in world.scenario.services {
      jobs = world.jobs.filter(job => job.service() == service.name and from <= job.sent < until)
      expect interval.services[index] == Sample {
        attempts: jobs.size,
        useful: jobs.count(job => job.is_useful),
        queued: world.queues[until - 1][index],
      }
    }
  }
}

fn expect_agreement(scenario: Scenario, interval_ms: Positive) {
  options = Options { top_paths: 1000, interval_ms }
  plan = Plan(scenario)
  history = engine.run(plan, options.max_attempts)
  report = Report(plan, history, options)
  world = model.play(scenario, 40)
  expect_totals(report, world)
  expect_timeline(report, world, options.interval_ms)
  expect_paths(report, world, options.top_paths)
  for top_paths in 0..report.paths.size {
    expect_paths(Report(plan, history, Options { top_paths }), world, top_paths)
  }
}

test "the report is the model's" (seed: Int) {
  var rng = random.new(seed)
  expect_agreement(any_scenario(edit rng), rng.between(1, 7))
}

test "the report is the model's with random settings too" (seed: Int) {
  var rng = random.new(seed)
  expect_agreement(any_random_scenario(edit rng, seed), rng.between(1, 7))
}

test "the report is the model's with deadlines too" (seed: Int) {
  var rng = random.new(seed)
  scenario = if rng.chance(0.5) {
    any_scenario(edit rng)
  } else {
    any_random_scenario(edit rng, seed)
  }

  expect_agreement(with_deadlines(scenario, edit rng), rng.between(1, 7))
}

test "the report is the model's when services say when to retry" (seed: Int) {
  var rng = random.new(seed)
  var scenario = any_random_scenario(edit rng, seed)
  if rng.chance(0.7) { scenario = with_deadlines(scenario, edit rng) }
  expect_agreement(with_retry_afters(scenario, edit rng), rng.between(1, 7))
}
