// Draws small scenarios that are full of ties, and that the library accepts.

import random { Rng }
import ./budget { Allowance }
import ./scenario { CallPolicy, Client, Fault, Scenario, Service }

fn any_policy(edit rng: Rng, service: Int) -> CallPolicy {
  backoff_ms = rng.below(4)

  // With no backoff, a largest one above 0 is refused, and so is jitter.
  growth_ms = if backoff_ms > 0 { rng.below(9) } else { 0 }
  CallPolicy {
    service: "s{service}",
    timeout_ms: rng.between(1, 20),
    max_attempts: rng.between(1, 4),
    backoff_ms,
    max_backoff_ms: if rng.chance(0.5) { backoff_ms + growth_ms } else { none },
  }
}

fn any_budget(edit rng: Rng) -> Allowance? {
  if not rng.chance(0.5) { return none }
  (percent, burst) = (25 * rng.below(6), rng.below(3))

  // A percentage with no burst is refused.
  Allowance { percent: if burst > 0 { percent } else { 0 }, burst }
}

// It has no random setting. A service calls only later ones, so there's no cycle.
pub fn any_scenario(edit rng: Rng) -> Scenario {
  count = rng.between(1, 4)
  var scenario = Scenario {}
  for index in 0..count {
    call_count = if index + 1 < count { rng.below(3) } else { 0 }
    scenario.services.push(Service {
      name: "s{index}",
      workers: rng.between(1, 3),
      queue_limit: if rng.chance(0.5) { rng.below(3) } else { none },
      work_ms: rng.below(5),
      calls: List.filled_by(
        call_count,
        _ => any_policy(edit rng, rng.between(index + 1, count - 1)),
      ),
      parallel_calls: rng.chance(0.5),
      retry_budget: if call_count > 0 { any_budget(edit rng) } else { none },
    })
  }

  for index in 0..rng.between(1, 2) {
    from_ms = rng.below(10)
    entry = if index == 0 { 0 } else { rng.below(count) }
    scenario.clients.push(Client {
      name: "c{index}",
      per_second: 110 * rng.below(11),
      from_ms,
      until_ms: from_ms + rng.between(1, 15),
      call: any_policy(edit rng, entry),
      retry_budget: any_budget(edit rng),
    })
  }

  for _ in 0..rng.below(4) {
    from_ms = rng.below(20)
    scenario.faults.push(Fault {
      service: "s{rng.below(count)}",
      from_ms,
      until_ms: from_ms + rng.between(1, 11),
      delay_ms: rng.below(8),
      error_percent: if rng.chance(0.3) { 100 } else { 0 },
    })
  }

  scenario
}

// The same, with spread work, jitter, random arrivals and any percentage of errors.
pub fn any_random_scenario(edit rng: Rng, seed: Int) -> Scenario {
  var scenario = any_scenario(edit rng)
  scenario.seed = seed
  for edit service in scenario.services {
    service.work_spread_ms = rng.below(6)
    for edit call in service.calls { call.jitter = rng.chance(0.5) and call.backoff_ms > 0 }
  }

  for edit client in scenario.clients {
    client.random_arrivals = rng.chance(0.5)
    client.call.jitter = rng.chance(0.5) and client.call.backoff_ms > 0
  }

  for edit fault in scenario.faults { fault.error_percent = rng.below(101) }
  scenario
}

pub fn with_deadlines(take scenario: Scenario, edit rng: Rng) -> Scenario {
  for edit service in scenario.services {
    service.honor_deadlines = rng.chance(0.7)
    if service.honor_deadlines { service.min_time_left_ms = rng.below(2) * rng.below(9) }
    for edit call in service.calls { call.deadline_ms = rng.below(2) * rng.between(1, 20) }
  }

  for edit client in scenario.clients {
    client.call.deadline_ms = rng.below(2) * rng.between(1, 30)
  }

  scenario
}

pub fn with_retry_afters(take scenario: Scenario, edit rng: Rng) -> Scenario {
  for edit service in scenario.services {
    if service.queue_limit is not none or service.honor_deadlines {
      service.retry_after_ms = rng.below(10)
    }
  }

  scenario
}
