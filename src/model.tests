// A slow, plain simulation to compare the real one with. It visits every millisecond, searches its
// lists for whatever is due, and calls nothing of the library's. It draws the same random numbers
// in the same order, so that the two can be compared exactly. chance.tests checks what they mean.

import random { Rng }
import ./budget { Allowance }
import ./scenario { CallPolicy, Scenario, Service }

pub data Request {
  // The client, and each service down to the one that's called.
  path: List<Text>,
  policy: CallPolicy,
  parent: Int?,
  born: Int,
  send_at: Int?,
  deadline: Int = Int.max_value(),
  tries: Int = 0,
  awaited: Int? = none,
  outcome: Text = "",
}

pub type Phase = queued | working | blocked | replying | done

pub data Job {
  request: Int,
  path: List<Text>,
  is_retry: Bool,
  sent: Int,
  phase: Phase = :queued,
  started: Int = 0,
  work_ms: Int = 0,
  blocked_ms: Int = 0,
  is_ok: Bool = true,
  is_rejected: Bool = false,
  is_dropped: Bool = false,
  is_late: Bool = false,
  is_useful: Bool = false,
  // The jobs whose good replies this one has received, and those behind them.
  built_on: List<Int> = [],
}

pub data Wallet {
  allowance: Allowance?,
  hundredths: Int,
  sent: Int = 0,
  refused: Int = 0,
  out_of_time: Int = 0,
}

pub data World {
  scenario: Scenario,
  now: Int = 0,
  requests: List<Request> = [],
  jobs: List<Job> = [],
  wallets: Map<Text, Wallet> = Map(),
  dice: Map<Text, Rng> = Map(),
  // The length of each service's queue at the end of each millisecond.
  queues: List<List<Int>> = [],
}

pub fn Job.service(self) -> Str { @path[@path.size - 1] }

fn Request.sender(self) -> Str { @path[@path.size - 2] }

// Runs until no work is left, and for at least this long.
pub fn play(scenario: Scenario, until_ms: Int) -> World {
  var world = World { scenario }
  for service in scenario.services { world.add_sender(service.name, service.retry_budget) }
  for client in scenario.clients {
    world.add_sender(client.name, client.retry_budget)
    var made = 0
    while made * 1000 < (client.until_ms - client.from_ms) * client.per_second {
      at = if client.random_arrivals {
        world.dice[client.name].between(client.from_ms, client.until_ms - 1)
      } else {
        client.from_ms + made * 1000 / client.per_second
      }

      world.add_request([client.name], client.call, none, at)
      made += 1
    }
  }

  while world.now < until_ms or not world.is_over() {
    while world.step() {}
    world.queues.push(scenario.services.map(service => world.count(service.name, :queued)))
    world.now += 1
  }

  world
}

fn World.is_over(self) -> Bool {
  @requests.all(request => request.outcome != "") and @jobs.all(job => job.phase is :done)
}

fn World.add_sender(edit self, name: Str, allowance: Allowance?) {
  @wallets[name] = Wallet { allowance, hundredths: 100 * (allowance?.burst else 0) }
  stream = random.stream(@scenario.seed, @dice.size)
  @dice[name] = stream
}

fn World.add_request(edit self, take path: List<Text>, policy: CallPolicy, parent: Int?, at: Int) {
  path.push(policy.service)
  @requests.push(Request { path, policy, parent, born: at, send_at: at })
}

fn World.settings(self, name: Str) -> Service {
  @scenario.services.first_where(service => service.name == name) else panic("no such service")
}

fn World.count(self, name: Str, phase: Phase) -> Int {
  @jobs.count(job => job.phase == phase and job.service() == name)
}

// When the sender of this job's attempt stops waiting for it.
fn World.expiry(self, id: Int) -> Int {
  request = @requests[@jobs[id].request]
  min(@jobs[id].sent + request.policy.timeout_ms, request.deadline)
}

// Does the first thing that's due, if there is one.
fn World.step(edit self) -> Bool {
  expired = @requests.filter_map(request => {
    id = try request.awaited
    if @expiry(id) == @now { id } else { none }
  })

  if expired.min() is some(id) {
    @hear(id, "timeout")
  } else if @jobs.find_where(job => job.phase is :replying) is some(id) {
    @jobs[id].phase = :done
    @jobs[id].is_late = @requests[@jobs[id].request].awaited != id
    if not @jobs[id].is_late {
      @hear(id, if @jobs[id].is_ok { "success" } else { "failure" })
    }
  } else if @jobs.find_where(job => job.phase is :working and job.started + job.work_ms == @now)
      is some(id) {
    @jobs[id].phase = :blocked
    @go_on(id)
  } else if @next_to_send() is some(id) {
    @send(id)
  } else {
    return false
  }

  true
}

fn World.next_to_send(self) -> Int? {
  due = List.filled_by(@requests.size, id => id).filter(id => @requests[id].send_at == @now)
  due.min_by(id => (@turn(id), id))
}

// Each original request draws a new turn in each millisecond, and its child calls go by that.
fn World.turn(self, id: Int) -> u64 {
  if @requests[id].parent is some(job) { return @turn(@jobs[job].request) }
  var seeds = random.stream(@scenario.seed, -(@now + 1))
  var rng = random.stream(seeds.next(), id)
  rng.next()
}

fn World.send(edit self, id: Int) {
  request = @requests[id]
  edit wallet = @wallets[request.sender()]
  if request.tries > 0 {
    wallet.sent += 1
  } else if wallet.allowance is some(allowance) {
    wallet.hundredths = min(wallet.hundredths + allowance.percent, 100 * allowance.burst)
  }

  @requests[id] = Request {
    ..request,
    send_at: none,
    tries: request.tries + 1,
    awaited: @jobs.size,
  }

  if request.tries == 0 and request.policy.deadline_ms != 0 {
    @requests[id].deadline = min(request.deadline, @now + request.policy.deadline_ms)
  }

  @jobs.push(Job { request: id, path: request.path, is_retry: request.tries > 0, sent: @now })
  service = @settings(request.policy.service)
  @fill_workers(service)
  if service.queue_limit is some(limit) and @count(service.name, :queued) > limit {
    last = @jobs.size - 1
    @jobs[last] = Job { ..@jobs[last], phase: :replying, is_ok: false, is_rejected: true }
  }
}

fn World.fill_workers(edit self, service: Service) {
  while @count(service.name, :working) + @count(service.name, :blocked) < service.workers {
    id = @jobs.find_where(job => job.phase is :queued and job.service() == service.name) else return
    left = @expiry(id) - @now
    if service.honor_deadlines and left < max(service.min_time_left_ms, 1) {
      @jobs[id] = Job { ..@jobs[id], phase: :replying, is_ok: false, is_dropped: true }
      continue
    }

    faults = @scenario.faults.filter(
      fault => fault.service == service.name and fault.from_ms <= @now < fault.until_ms
    )
    edit rng = @dice[service.name]
    is_ok = rng.between(1, 100) > faults.sum(fault => Int(fault.error_percent))
    work_ms = rng.between(service.work_ms, service.work_ms + service.work_spread_ms)
      + faults.sum(fault => Int(fault.delay_ms))
    @jobs[id] = Job { ..@jobs[id], phase: :working, started: @now, work_ms, is_ok }
  }
}

// The sender learns how this job's attempt went.
fn World.hear(edit self, id: Int, outcome: Str) {
  at = @jobs[id].request
  @requests[at].awaited = none
  request = @requests[at]
  policy = request.policy
  is_turned_away = outcome == "failure" and (@jobs[id].is_rejected or @jobs[id].is_dropped)
  asked = if is_turned_away { @settings(policy.service).retry_after_ms } else { 0 }
  if outcome != "success" and request.tries < policy.max_attempts {
    edit wallet = @wallets[request.sender()]
    can_pay = wallet.allowance is none or wallet.hundredths >= 100
    doubled = policy.backoff_ms * Int(2).pow(request.tries - 1)
    var wait = min(doubled, policy.max_backoff_ms else policy.backoff_ms)

    // Jitter is drawn only for a retry that may be sent, or a backoff that may reach the deadline.
    may_send = can_pay and @now + asked < request.deadline
    if policy.jitter and (may_send or @now + wait >= request.deadline) {
      wait = @dice[request.sender()].below(wait + 1)
    }

    if wait < asked { wait = asked }
    if @now + wait >= request.deadline {
      wallet.out_of_time += 1
    } else if can_pay {
      wallet.hundredths -= 100
      @requests[at].send_at = @now + wait
      return
    } else {
      wallet.refused += 1
    }
  }

  @requests[at].outcome = outcome
  var used = List<Int>()
  if outcome == "success" { used = @jobs[id].built_on + [id] }
  if request.parent is some(parent) {
    @jobs[parent].built_on.extend(used)
    @go_on(parent)
  } else {
    for job in used { @jobs[job].is_useful = true }
  }
}

fn World.go_on(edit self, id: Int) {
  children = @requests.filter(request => request.parent == id)
  if children.any(child => child.outcome == "") { return }

  job = @jobs[id]
  service = @settings(job.service())
  deadline = if service.honor_deadlines { @expiry(id) } else { Int.max_value() }
  is_ok = job.is_ok
    and children.all(child => child.outcome == "success")
    and (children.size == service.calls.size or @now < deadline)
  if is_ok and children.size < service.calls.size {
    var policies = copy service.calls[children.size..]
    if service.parallel_calls { @dice[service.name].shuffle(edit policies) }
    for policy in policies {
      @add_request(job.path, policy, id, @now)
      @requests[@requests.size - 1].deadline = deadline
      if not service.parallel_calls { break }
    }
  } else {
    @jobs[id] = Job { ..job, phase: :replying, is_ok, blocked_ms: @now - job.started - job.work_ms }
    @fill_workers(service)
  }
}
