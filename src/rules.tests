// Checks the rules in NOTES.md on whole runs, with all of the random settings, and with and without
// deadlines and services that say when to retry.

import random
import ./generators { any_random_scenario, with_deadlines, with_retry_afters }
import ./history { Attempt, History }
import ./plan { Link, Plan }
import ./runs { history_of, report_of, run }

fn any_plan(seed: Int) -> Plan {
  var rng = random.new(seed)
  var scenario = any_random_scenario(edit rng, seed)
  if each(false, true) { scenario = with_deadlines(scenario, edit rng) }
  if each(false, true) { scenario = with_retry_afters(scenario, edit rng) }
  Plan(scenario)
}

// These three don't use the library's own working, or one slip could change both.
fn link_of(plan: Plan, history: History, attempt: Attempt) -> Link {
  plan.links[history.calls[attempt.call].link]
}

// The deadline of an attempt's call, worked out from the scenario and the times of attempts alone.
fn call_deadline(plan: Plan, history: History, attempt: Attempt) -> Int {
  link = link_of(plan, history, attempt)
  first = history.attempts.first_where(other => other.call == attempt.call) else panic("it has one")
  own = if link.policy.deadline_ms > 0 {
    first.sent_ms + link.policy.deadline_ms
  } else {
    Int.max_value()
  }

  parent = history.calls[attempt.call].parent else return own
  if not plan.scenario.services[link.sender].honor_deadlines { return own }
  min(own, expiry_of(plan, history, history.attempts[parent]))
}

fn expiry_of(plan: Plan, history: History, attempt: Attempt) -> Int {
  timeout_ms = link_of(plan, history, attempt).policy.timeout_ms
  min(attempt.sent_ms + timeout_ms, call_deadline(plan, history, attempt))
}

test "every request ends once, and only a good reply before its timeout makes it a success" (
  seed: Int,
) {
  plan = any_plan(seed)
  (history, report) = run(plan.scenario)
  for index, client in report.clients {
    expect client.requests.total == plan.scenario.clients[index].request_count()
  }

  for id, attempts in history.attempts.group_by(attempt => Int(attempt.call)) {
    policy = link_of(plan, history, attempts[0]).policy
    last = attempts[attempts.size - 1]
    state = history.calls[id].call.state
    if last.replied_ms >= expiry_of(plan, history, last) {
      expect state == :ended(:timeout)
    } else {
      expect state == :ended(if last.is_ok { :success } else { :failure })
    }

    // Each retry follows a failure or a timeout, within the limit.
    expect attempts.size <= policy.max_attempts
    for at in 1..attempts.size {
      (earlier, sent_ms) = (attempts[at - 1], attempts[at].sent_ms)
      expiry = expiry_of(plan, history, earlier)
      expect sent_ms >= min(expiry, earlier.replied_ms)
      expect not earlier.is_ok or earlier.replied_ms >= expiry
    }
  }
}

// When a sender's balance changed, and by how many hundredths. A retry is charged when the attempt
// before it fails. The history doesn't give the order within a millisecond, so charges come first,
// which is the order in which the burst cuts off least.
fn balance_changes(plan: Plan, history: History, sender: Int, percent: Int) -> List<(Int, Int)> {
  var changes = List<(Int, Int)>()
  for _, attempts in history.attempts.group_by(attempt => Int(attempt.call)) {
    link = link_of(plan, history, attempts[0])
    if link.sender != sender { continue }
    changes.push((attempts[0].sent_ms, percent))
    for failed in attempts[..attempts.size - 1] {
      changes.push((min(failed.replied_ms, expiry_of(plan, history, failed)), -100))
    }
  }

  changes.sorted()
}

test "at no point has a sender retried more than its budget allows" (seed: Int) {
  plan = any_plan(seed)
  history = history_of(plan.scenario)
  allowances = plan.scenario.services.map(service => service.retry_budget)
    + plan.scenario.clients.map(client => client.retry_budget)

  // No retry is sent before it has been earned.
  var balances = allowances.map(allowance => 100 * (allowance?.burst else 0))
  for attempt in history.attempts {
    sender = link_of(plan, history, attempt).sender
    allowance = allowances[sender] else continue
    balances[sender] += if attempt.number == 1 { allowance.percent } else { -100 }
    expect balances[sender] >= 0
  }

  // Nor is one paid for with earnings that the burst had no room for.
  for sender, allowance in allowances {
    allowed = allowance else continue
    var balance = 100 * allowed.burst
    changes = balance_changes(plan, history, sender, allowed.percent)
    for millisecond in changes.chunks_by(((at_ms, _)) => at_ms) {
      for (_, change) in millisecond { balance = min(balance + change, 100 * allowed.burst) }
      expect balance >= 0
    }
  }
}

test "a service keeps to its workers and its queue, and counts each job's work once" (seed: Int) {
  plan = any_plan(seed)
  (history, report) = run(plan.scenario)
  for node, service in plan.scenario.services {
    jobs = history.attempts.filter(
      job => job.fate is :served and link_of(plan, history, job).target == node
    )
    for job in jobs {
      expect job.work_ms() >= service.work_ms
      busy = jobs.count(other => other.started_ms <= job.started_ms < other.replied_ms)
      queued = jobs.count(other => other.sent_ms <= job.sent_ms < other.started_ms)
      expect busy <= service.workers and queued <= (service.queue_limit else queued)
    }

    (useful, wasted) = (report.services[node].useful, report.services[node].wasted)
    expect useful.jobs + wasted.jobs == jobs.size
    expect useful.work_ms + wasted.work_ms == jobs.sum(job => job.work_ms())
  }
}

test "no attempt is sent at or after its call's deadline" (seed: Int) {
  plan = any_plan(seed)
  history = history_of(plan.scenario)
  for attempt in history.attempts {
    expect attempt.sent_ms < call_deadline(plan, history, attempt)
  }
}

test "a service that honors deadlines starts just the jobs that have time, and waits no longer" (
  seed: Int,
) {
  plan = any_plan(seed)
  history = history_of(plan.scenario)
  for job in history.attempts {
    service = plan.scenario.services[link_of(plan, history, job).target]
    expiry = expiry_of(plan, history, job)
    has_time = expiry - job.started_ms >= max(service.min_time_left_ms, 1)
    if job.fate is not :rejected {
      expect (job.fate is :served) == (has_time or not service.honor_deadlines)
    }

    // Only its own work can keep a worker past the deadline.
    if service.honor_deadlines { expect job.replied_ms <= max(expiry, job.worked_ms) }
  }
}

test "a retry waits as long as a rejection or a drop asked, and no longer unless it backs off" (
  seed: Int,
) {
  plan = any_plan(seed)
  history = history_of(plan.scenario)
  for _, attempts in history.attempts.group_by(attempt => Int(attempt.call)) {
    link = link_of(plan, history, attempts[0])
    longest_backoff = link.policy.max_backoff_ms else link.policy.backoff_ms
    for at in 1..attempts.size {
      earlier = attempts[at - 1]
      expiry = expiry_of(plan, history, earlier)
      is_turned_away = earlier.fate is not :served and earlier.replied_ms < expiry
      asked_ms = if is_turned_away { plan.scenario.services[link.target].retry_after_ms } else { 0 }
      waited_ms = attempts[at].sent_ms - min(earlier.replied_ms, expiry)
      expect asked_ms <= waited_ms <= max(asked_ms, longest_backoff)
    }
  }
}

test "a scenario always gives the same report" (seed: Int) {
  plan = any_plan(seed)
  expect report_of(plan.scenario) == report_of(plan.scenario)
}
