// Advances every request and its child calls, one event at a time, until no work is left.

part proofs/deadlines, proofs/ending, proofs/lateness, proofs/waiting

import random
import ./call { Call, Step }
import ./history { Attempt, AttemptId, CallId, CallRecord, Fate, History }
import ./ledger { Ledger }
import ./numbers { Positive }
import ./plan { Link, LinkId, Plan }
import ./pool { Pool }

pub data TooManyAttempts { limit: Int }

pub TooManyAttempts is Shown {
  fn text(self) -> Text {
    "the scenario needs more than max_attempts, which is {@limit}"
  }
}

// Replies are events, and not direct calls, so that a deep graph needs no deep stack.
type Action =
  | begin_fault(Size)
  | end_fault(Size)
  | time_out(AttemptId)
  | reply(AttemptId)
  | end_work(AttemptId)
  | send(CallId)

// Only a `send` has a turn. The other actions have 0, so that they come before it.
data Event { at_ms: Int, action: Action, turn: u64 = 0 }

// The order of actions within a millisecond. Sending comes last, so that a worker that's freed can
// take an attempt that arrives at the same time.
fn Action.rank(self) -> (Int, Int) {
  match self {
    :begin_fault(index) => (0, index)
    :end_fault(index) => (1, index)
    :time_out(id) => (2, Int(id))
    :reply(id) => (3, Int(id))
    :end_work(id) => (4, Int(id))
    :send(id) => (5, Int(id))
  }
}

fn is_sooner(a: Event, b: Event) -> Bool {
  if a.at_ms != b.at_ms { return a.at_ms < b.at_ms }
  if a.turn != b.turn { a.turn < b.turn } else { a.action.rank() < b.action.rank() }
}

// Where an original request's attempts come among those of one millisecond. Workers are freed
// first, so in any fixed order the same callers would always take the room in a full queue. A
// request's calls share its turn, so that a hop that takes no time doesn't lose it its place.
fn turn_of(seed: Int, request: Size, at_ms: Int) -> u64 {
  // The streams from 0 up are the nodes'.
  var millisecond = random.stream(seed, -1 - at_ms)
  var dice = random.stream(millisecond.next(), request)
  dice.next()
}

// A service as it runs, with the totals of the faults that are in force.
type Station { pool: Pool<AttemptId>, delay_ms: Int = 0, error_percent: Int = 0 }

type Engine {
  plan: read Plan,
  max_attempts: Positive,
  history: History,
  stations: List<Station>,
  // A generator for each node, so that a change of policy leaves the original requests as they
  // were.
  dice: List<random.Rng>,
  events: Heap<Event> = Heap(),
  now: Int = 0,
  // Every wait that a service has asked for.
  holds: ProofOnly<List<Hold>> = proof_only([]),
}
  // These hold after every event, and not just when the run is over.
  claim @history.has_true_senders(@plan)
  claim @history.keeps_attempt_limits(@plan)
  claim @history.charges_senders(@plan)
  claim @has_true_expiries()
  // No attempt is sent at or after its call's deadline, and no call ends after it. Nor is a retry
  // sent sooner than a service asked.
  claim every record in @history.calls { @has_true_deadline(record) }
  claim every attempt in @history.attempts {
    @may_send(Int(attempt.call), attempt.number, attempt.sent_ms)
  }
  claim every event in @events.items() { @is_timely(event.at_ms, event.action) }
  claim every method { @now == old @now and @ends_in_time_since(old self) }
  // A wait that was asked for is never forgotten, and no other event can send the retry sooner.
  claim every method except [perform, deliver_reply] { @holds == old @holds }
  claim every hold in @holds {
    @history.calls.get(hold.call) is some(record) and record.call.is_over(hold.number)
  }
  claim every id, record in @history.calls { @sends_of(id) <= Int(record.call.state is :due) }
  // A pool keeps to its own limits, and these are its service's.
  claim @stations.size == @plan.scenario.services.size and every node, station in @stations {
    service = @plan.scenario.services[node]
    station.pool.workers == service.workers and station.pool.queue_limit == service.queue_limit
  }
  // An outcome is final, and an attempt that's over is never awaited again.
  claim every method { @keeps_outcomes_since(old self) }
  claim every method { @revives_nothing_since(old self) }
  // Only a reply makes a call a success, and no original request is added once the run has begun.
  claim every method except [perform, deliver_reply] { @succeeded_only_by(none, old self) }
  claim every method except [open_requests, open_call] { @has_same_requests(old self) }
  // No step loses track of a call, so when the events run out, every call has ended.
  claim every method { @keeps_track_since(old self) }

pub fn run(plan: Plan, max_attempts: Positive) -> History fails TooManyAttempts {
  claim terminates

  // Each client makes just the requests that the scenario says.
  claim if succeeds {
    every index, client in plan.scenario.clients {
      result.requests_by(plan, plan.scenario.services.size + index) == client.request_count()
    }
  }

  // Every original request ends, and so does every child call.
  claim if succeeds {
    every record in result.calls { record.call.state is :ended(_) }
  }

  // A retry needs its policy's attempt limit, and is paid for by the budget of its own sender.
  claim if succeeds {
    result.keeps_attempt_limits(plan)
      and result.has_true_senders(plan)
      and result.charges_senders(plan)
  }

  // However badly things go, nobody adds more load by retrying than the scenario lets them.
  claim if succeeds {
    every node in 0..plan.scenario.node_count() {
      if plan.scenario.allowance_of(node) is some(allowed) {
        100 * result.retries_by(plan, node)
          <= 100 * allowed.burst + allowed.percent * result.first_attempts_by(plan, node)
      }
    }
  }

  // A budget with a percentage never turns retries off: it refuses one only if it paid for another.
  claim if succeeds {
    every node, ledger in result.ledgers {
      if plan.scenario.allowance_of(node) is some(allowed) and allowed.percent > 0 {
        ledger.refusals == 0 or result.retries_by(plan, node) > 0
      }
    }
  }

  var engine = Engine {
    plan,
    max_attempts,
    history: History { ledgers: plan.allowances.map(allowance => Ledger(allowance)) },
    stations: plan.scenario.services.map(service => Station {
      pool: Pool<AttemptId>.new(service.workers, service.queue_limit),
    }),
    dice: List.filled_by(plan.names.size, node => random.stream(plan.scenario.seed, node)),
  }

  for index, fault in plan.scenario.faults {
    invariant engine.history.calls.is_empty()

    engine.schedule(fault.from_ms, :begin_fault(index))
    engine.schedule(fault.until_ms, :end_fault(index))
  }

  engine.open_requests()
  while engine.events.pop(is_sooner) is some(event) {
    invariant every id in 0..engine.history.calls.size { engine.is_tracked(id) }
    invariant engine.has_opened(plan.scenario.clients.size)
    decreases engine.events_left()

    engine.now = event.at_ms
    engine.perform(event.action)
  }

  take engine.history
}

fn Engine.perform(edit self, action: Action) {
  proved require @is_timely(@now, action)
  proved require if action is :send(id) { @sends_of(Int(id)) == 0 }
  claim if succeeds { @events_left() < (old self).events_left() + action.weight() }
  claim if succeeds {
    every id in 0..(old @history.calls.size) {
      if (old self).waits_for(id, action) { @is_tracked(id) }
    }
  }

  // A good reply in time makes its call a success, and nothing else does.
  claim if succeeds { @succeeded_only_by(action, old self) }

  // A timer ends the wait for its attempt.
  claim if action is :time_out(id) { not @is_awaited(Int(id)) }

  // A reply to an attempt that's over, or whose time is up, is noted as late and does nothing else.
  claim if action is :reply(id) and (old self).is_late(Int(id)) {
    succeeds and @only_noted_late(Int(id), old self)
  }

  // Each rejection or drop that ends an attempt asks for its service's wait, and nothing else does.
  claim @holds
    == old @holds + if action is :reply(id) { (old self).holds_from(Int(id)) } else { [] }

  match action {
    :begin_fault(index) => @apply_fault(index, 1)
    :end_fault(index) => @apply_fault(index, -1)
    :time_out(id) => @time_out(id)
    :reply(id) => @deliver_reply(id)
    :end_work(id) => @end_work(id)
    :send(id) => @send(id)
  }
}

fn Engine.schedule(edit self, at_ms: Int, action: Action) {
  proved require @is_timely(at_ms, action) and action is not :send(_)

  @events.push(Event { at_ms, action }, is_sooner)
}

fn Engine.schedule_send(edit self, at_ms: Int, id: CallId) {
  proved require @is_timely(at_ms, :send(id)) and @needs_send(Int(id))

  turn = turn_of(@plan.scenario.seed, @history.calls[id].request, at_ms)
  @events.push(Event { at_ms, action: :send(id), turn }, is_sooner)
}

// The sender's side.

fn Engine.open_requests(edit self) {
  proved require @history.calls.is_empty()
  claim if succeeds { @has_opened(@plan.scenario.clients.size) }

  for index, client in @plan.scenario.clients {
    invariant @has_opened(index)

    node = @plan.client_node(index)
    spec before = self
    for request in 0..client.request_count() {
      invariant every other: Int {
        @history.requests_by(@plan, other)
          == before.history.requests_by(before.plan, other)
            + if other == node { request } else { 0 }
      }

      offset_ms = if client.random_arrivals {
        @dice[node].below(client.until_ms - client.from_ms)
      } else {
        request * 1000 / client.per_second
      }

      @open_call(@plan.links_from[node][0], none, client.from_ms + offset_ms)
    }
  }
}

fn Engine.open_call(edit self, link: LinkId, parent: AttemptId?, opened_ms: Int) {
  proved require @plan.links.get(Int(link)) is some(taken)
    and if parent is some(job) {
      taken.sender == @history.target_of(@plan, Int(job))
    } else {
      taken.sender >= @plan.scenario.services.size
    }

  // A job whose deadline has come makes no call.
  proved require if parent is some(job) and @honors_deadlines(@history.target_of(@plan, Int(job))) {
    opened_ms < @expiry_of(Int(job))
  }

  claim @events_left() <= (old self).events_left()

  // Each call will make at least one attempt, so this only refuses sooner what `send` would.
  if @history.calls.size >= @max_attempts { fail TooManyAttempts { limit: @max_attempts } }

  policy = @plan.links[link].policy
  var deadline: Int? = if parent is some(job) { @job_deadline(job) } else { none }
  if policy.deadline_ms > 0 {
    own = opened_ms + policy.deadline_ms
    deadline = min(own, deadline else own)
  }

  call = Call(policy.max_attempts, deadline)
  request = if parent is some(job) {
    @history.calls[@history.attempts[job].call].request
  } else {
    @history.calls.size
  }

  @history.calls.push(CallRecord { call, link, parent, request, opened_ms })
  @schedule_send(opened_ms, CallId.at(@history.calls, @history.calls.size - 1))
}

fn Engine.send(edit self, id: CallId) {
  proved require @is_timely(@now, :send(id)) and @sends_of(Int(id)) == 0
  claim if succeeds { @is_tracked(Int(id)) }
  claim @events_left() <= (old self).events_left()

  if @history.attempts.size >= @max_attempts { fail TooManyAttempts { limit: @max_attempts } }

  link = @history.link_of(@plan, id)
  expiry = @history.calls[id].call.expiry(@now, link.policy.timeout_ms)
  @history.calls[id].call.send(expiry, edit @history.ledgers[link.sender])
  @history.attempts.push(Attempt {
    call: id,
    number: @history.calls[id].call.sent,
    sent_ms: @now,
    started_ms: @now,
    worked_ms: @now,
    replied_ms: @now,
  })

  attempt = AttemptId.at(@history.attempts, @history.attempts.size - 1)
  @schedule(expiry, :time_out(attempt))
  @admit(attempt, link.target)
}

// The service isn't told, so the attempt's job keeps its worker or its place in the queue.
fn Engine.time_out(edit self, id: AttemptId) {
  proved require @is_timely(@now, :time_out(id))
  claim not @is_awaited(Int(id))
  claim if succeeds { @events_left() <= (old self).events_left() }

  attempt = @history.attempts[id]
  link = @history.link_of(@plan, attempt.call)
  step = @history.calls[attempt.call].call.time_out(
    attempt.number,
    @now,
    link.policy,
    edit @dice[link.sender],
    edit @history.ledgers[link.sender],
  )

  // The other calls are as they were. Without this step, the proof needs a long search.
  prove every other in 0..@history.calls.size {
    if other != Int(attempt.call) and (old self).is_tracked(other) { @is_tracked(other) }
  }

  @follow(attempt.call, step)
}

fn Engine.deliver_reply(edit self, id: AttemptId) {
  claim if (old self).is_late(Int(id)) { succeeds and @only_noted_late(Int(id), old self) }
  claim @succeeded_only_by(:reply(id), old self)
  claim @holds == old @holds + (old self).holds_from(Int(id))
  claim if succeeds { @events_left() <= (old self).events_left() }

  spec new_holds = @holds_from(Int(id))
  attempt = @history.attempts[id]
  link = @history.link_of(@plan, attempt.call)

  // Only a rejection or a drop asks for a wait.
  asked_ms = if attempt.fate is :served {
    0
  } else {
    @plan.scenario.services[link.target].retry_after_ms
  }

  step = @history.calls[attempt.call].call.receive_reply(
    attempt.number,
    attempt.is_ok,
    asked_ms,
    @now,
    link.policy,
    edit @dice[link.sender],
    edit @history.ledgers[link.sender],
  )
  @history.attempts[id].was_in_time = step != :ignore
  @holds = proof_only(@holds + new_holds)
  @follow(attempt.call, step)
}

fn Engine.follow(edit self, id: CallId, step: Step) {
  proved require if step is :retry(at_ms) { @is_timely(at_ms, :send(id)) and @needs_send(Int(id)) }
  claim if step is :retry(_) and (old self).waits_for(Int(id), :send(id)) { @is_tracked(Int(id)) }
  claim if succeeds {
    @events_left() <= (old self).events_left() + Int(step != :ignore)
  }

  record = @history.calls[id]
  match step {
    :ignore => {}
    :retry(at_ms) => @schedule_send(at_ms, id)
    :end(outcome) => if record.parent is some(parent) { @end_child(parent, outcome is :success) }
  }
}

// The service's side.

fn Engine.apply_fault(edit self, index: Size, sign: Int) {
  fault = @plan.scenario.faults[index]
  edit station = @stations[@plan.fault_targets[index]]
  station.delay_ms += sign * fault.delay_ms
  station.error_percent += sign * fault.error_percent
}

fn Engine.admit(edit self, id: AttemptId, service: Size) {
  claim @events_left() <= (old self).events_left() + 2

  match @stations[service].pool.admit(id) {
    :started => @offer_worker(id, service)
    :queued => {}
    :rejected => @turn_away(id, :rejected)
  }
}

// Gives a worker to this job, or if that's dropped, to the first in the queue that isn't.
fn Engine.offer_worker(edit self, first: AttemptId, service: Size) {
  claim @events_left() <= (old self).events_left() + 2

  var id = first
  while @is_stale(id) {
    invariant @events_left() <= (old self).events_left() and @keeps_track_since(old self)
    decreases @stations[service].pool.queue.size

    @turn_away(id, :dropped)
    id = @stations[service].pool.release() else return
  }

  @start_job(id, service)
}

// A job has a deadline only if its service honors them.
fn Engine.job_deadline(self, id: AttemptId) -> Int? {
  attempt = @history.attempts[id]
  link = @history.link_of(@plan, attempt.call)
  if not @plan.scenario.services[link.target].honor_deadlines { return none }
  @history.calls[attempt.call].call.expiry(attempt.sent_ms, link.policy.timeout_ms)
}

fn Engine.is_stale(self, id: AttemptId) -> Bool {
  left_ms = (@job_deadline(id) else return false) - @now
  service = @history.service_of(@plan, id)
  left_ms <= 0 or left_ms < @plan.scenario.services[service].min_time_left_ms
}

// Replies to an attempt with a failure, and does no work for it.
fn Engine.turn_away(edit self, id: AttemptId, fate: Fate) {
  // Only a job that lacks time is dropped.
  proved require if fate is :dropped { @lacks_time(Int(id)) }

  edit attempt = @history.attempts[id]
  attempt = Attempt {
    ..attempt,
    fate,
    is_ok: false,
    started_ms: @now,
    worked_ms: @now,
    replied_ms: @now,
  }

  @schedule(@now, :reply(id))
}

fn Engine.start_job(edit self, id: AttemptId, service: Size) {
  // A service that honors deadlines never starts a job with no time left, or less than its minimum.
  proved require not @lacks_time(Int(id))
  claim @events_left() <= (old self).events_left() + 2

  @history.attempts[id].started_ms = @now
  @history.attempts[id].is_ok = @dice[service].below(100) >= @stations[service].error_percent
  settings = @plan.scenario.services[service]
  work_ms = settings.work_ms + @dice[service].between(0, settings.work_spread_ms)
  @schedule(@now + work_ms + @stations[service].delay_ms, :end_work(id))
}

fn Engine.end_work(edit self, id: AttemptId) {
  @history.attempts[id].worked_ms = @now
  @advance_job(id)
}

fn Engine.end_child(edit self, id: AttemptId, is_ok: Bool) {
  edit job = @history.attempts[id]
  job.calls_ended += 1
  if not is_ok { job.is_ok = false }
  if job.calls_ended == job.calls_made { @advance_job(id) }
}

// Makes a job's next calls, or ends the job if it has failed, or has no calls or no time left.
fn Engine.advance_job(edit self, id: AttemptId) {
  claim if succeeds { @events_left() <= (old self).events_left() + 1 }

  service = @history.service_of(@plan, id)
  made = @history.attempts[id].calls_made
  total = @plan.links_from[service].size
  if made == total or not @history.attempts[id].is_ok { return @end_job(id, service) }

  if @job_deadline(id) is some(deadline) and @now >= deadline {
    @history.attempts[id].is_ok = false
    return @end_job(id, service)
  }

  if @plan.scenario.services[service].parallel_calls {
    // The call that's opened first wins every tie with the others, for a budget or a queue's room.
    var links = copy @plan.links_from[service]
    @dice[service].shuffle(edit links)
    for link in links { @open_call(link, id, @now) }
    @history.attempts[id].calls_made = total
  } else {
    @open_call(@plan.links_from[service][made], id, @now)
    @history.attempts[id].calls_made = made + 1
  }
}

fn Engine.end_job(edit self, id: AttemptId, service: Size) {
  claim @events_left() <= (old self).events_left() + 1

  @history.attempts[id].replied_ms = @now
  @schedule(@now, :reply(id))
  if @stations[service].pool.release() is some(next) { @offer_worker(next, service) }
}
