// Compares whole reports with the model's, on small scenarios that are full of ties.

import random
import ./generators { any_random_scenario, any_scenario, with_deadlines, with_retry_afters }
import ./model { Job, Request, World }
import ./numbers { Positive }
import ./options { Options }
import ./outcomes { Outcomes }
import ./plan { Plan }
import ./report { Report, Retries, ServiceReport, Work }
import ./runs { run }
import ./scenario { Scenario }
import ./timeline { Sample }

fn expect_outcomes(got: Outcomes, requests: [Request]) {
  expect got.total == requests.size
  expect got.succeeded == requests.count(request => request.outcome == "success")
  expect got.failed == requests.count(request => request.outcome == "failure")
  expect got.timed_out == requests.count(request => request.outcome == "timeout")
}

fn work_of(jobs: [Job]) -> Work {
  Work {
    jobs: jobs.size,
    work_ms: jobs.sum(job => job.work_ms),
    blocked_ms: jobs.sum(job => job.blocked_ms),
  }
}

fn retries_of(world: World, name: Str) -> Retries {
  wallet = world.wallets[name]
  Retries { sent: wallet.sent, refused: wallet.refused, out_of_time: wallet.out_of_time }
}

fn requests_of(world: World, client: Str) -> List<Request> {
  world.requests.filter(request => request.parent is none and request.path[0] == client)
}

fn expect_totals(report: Report, world: World) {
  for index, client in world.scenario.clients {
    expect report.clients[index].name == client.name
    expect_outcomes(report.clients[index].requests, requests_of(world, client.name))
    expect report.clients[index].retries == retries_of(world, client.name)
  }

  for index, service in world.scenario.services {
    jobs = world.jobs.filter(job => job.service() == service.name)
    expect report.services[index] == ServiceReport {
      name: service.name,
      attempts: jobs.size,
      rejected: jobs.count(job => job.is_rejected),
      dropped: jobs.count(job => job.is_dropped),
      useful: work_of(jobs.filter(job => job.is_useful)),
      wasted: work_of(jobs.filter(job => not (job.is_useful or job.is_rejected or job.is_dropped))),
      late_replies: jobs.count(job => job.is_late and not job.is_dropped),
      retries: retries_of(world, service.name),
    }
  }
}

// Every path that was taken: by most extra attempts, then most attempts, then first attempt.
fn ranked_paths(world: World) -> List<List<Text>> {
  Set.of(world.jobs.map(job => job.path)).keys().sorted_by(path => {
    attempts = world.jobs.count(job => job.path == path)
    first = world.jobs.find_where(job => job.path == path) else panic("a job took it")
    (requests_of(world, path[0]).size - attempts, -attempts, first)
  })
}

fn expect_paths(report: Report, world: World, top_paths: Size) {
  expect report.paths.map(got => got.path) == ranked_paths(world).first_items(top_paths)
  for got in report.paths {
    jobs = world.jobs.filter(job => job.path == got.path)
    expect got.attempts == jobs.size and got.retries == jobs.count(job => job.is_retry)
    expect got.requests == requests_of(world, got.path[0]).size
    expect got.amplification == F64(jobs.size) / F64(got.requests)
    expect got.wasted_ms == work_of(jobs.filter(job => not job.is_useful)).work_ms
  }
}

fn expect_timeline(report: Report, world: World, width: Int) {
  expect report.timeline.sum(each => each.requests.total)
    == world.requests.count(request => request.parent is none)
  for interval in report.timeline {
    (from, until) = (interval.from_ms, interval.from_ms + width)
    began =
      world.requests.filter(request => request.parent is none and from <= request.born < until)
    expect_outcomes(interval.requests, began)
    for index, service in world.scenario.services {
      jobs = world.jobs.filter(job => job.service() == service.name and from <= job.sent < until)
      expect interval.services[index] == Sample {
        attempts: jobs.size,
        useful: jobs.count(job => job.is_useful),
        queued: world.queues[until - 1][index],
      }
    }
  }
}

fn expect_agreement(scenario: Scenario, interval_ms: Positive) {
  options = Options { top_paths: 1000, interval_ms }
  (history, report) = run(scenario, options)
  world = model.play(scenario, 40)
  expect_totals(report, world)
  expect_timeline(report, world, options.interval_ms)
  expect_paths(report, world, options.top_paths)

  plan = Plan(scenario)
  for top_paths in 0..report.paths.size {
    expect_paths(Report(plan, history, Options { top_paths }), world, top_paths)
  }
}

test "the report is the model's" (seed: Int) {
  var rng = random.new(seed)
  expect_agreement(any_scenario(edit rng), rng.between(1, 7))
}

test "the report is the model's with random settings too" (seed: Int) {
  var rng = random.new(seed)
  expect_agreement(any_random_scenario(edit rng, seed), rng.between(1, 7))
}

test "the report is the model's with deadlines too" (seed: Int) {
  var rng = random.new(seed)
  scenario = if rng.chance(0.5) {
    any_scenario(edit rng)
  } else {
    any_random_scenario(edit rng, seed)
  }

  expect_agreement(with_deadlines(scenario, edit rng), rng.between(1, 7))
}

test "the report is the model's when services say when to retry" (seed: Int) {
  var rng = random.new(seed)
  var scenario = any_random_scenario(edit rng, seed)
  if rng.chance(0.7) { scenario = with_deadlines(scenario, edit rng) }
  expect_agreement(with_retry_afters(scenario, edit rng), rng.between(1, 7))
}
