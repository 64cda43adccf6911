// Advances every request and its child calls, one event at a time, until no work is left.

part engine/sender, engine/service
part proofs/deadlines, proofs/ending, proofs/lateness, proofs/waiting

import random
import ./call { Call, Step }
import ./events { Action, Event, is_sooner, turn_of }
import ./history { Attempt, AttemptId, CallId, CallRecord, Fate, History }
import ./ledger { Ledger }
import ./numbers { Positive }
import ./plan { LinkId, Plan }
import ./pool { Pool }

pub data TooManyAttempts { limit: Int }

pub TooManyAttempts is Shown {
  fn text(self) -> Text {
    "the scenario needs more than max_attempts, which is {@limit}"
  }
}

// A service as it runs, with the totals of the faults that are in force.
type Station { pool: Pool<AttemptId>, delay_ms: Int = 0, error_percent: Int = 0 }

type Engine {
  plan: read Plan,
  max_attempts: Positive,
  history: History,
  stations: List<Station>,
  // A generator for each node, so that a change of policy leaves the original requests as they
  // were.
  dice: List<random.Rng>,
  events: Heap<Event> = Heap(),
  now: Int = 0,
  // Every wait that a service has asked for.
  holds: ProofOnly<List<Hold>> = proof_only([]),
}
  // These hold after every event, and not just when the run is over.
  claim @history.has_true_senders(@plan)
  claim @history.keeps_attempt_limits(@plan)
  claim @history.charges_senders(@plan)
  claim @has_true_expiries()
  // No attempt is sent at or after its call's deadline, and no call ends after it. Nor is a retry
  // sent sooner than a service asked.
  claim every record in @history.calls { @has_true_deadline(record) }
  claim every attempt in @history.attempts {
    @may_send(Int(attempt.call), attempt.number, attempt.sent_ms)
  }
  claim every event in @events.items() { @is_timely(event.at_ms, event.action) }
  claim every method { @now == old @now and @ends_in_time_since(old self) }
  // A wait that was asked for is never forgotten, and no other event can send the retry sooner.
  claim every method except [perform, deliver_reply] { @holds == old @holds }
  claim every hold in @holds {
    @history.calls.get(hold.call) is some(record) and record.call.is_over(hold.number)
  }
  claim every id, record in @history.calls { @sends_of(id) <= Int(record.call.state is :due) }
  // A pool keeps to its own limits, and these are its service's.
  claim @stations.size == @plan.scenario.services.size and every node, station in @stations {
    service = @plan.scenario.services[node]
    station.pool.workers == service.workers and station.pool.queue_limit == service.queue_limit
  }
  // An outcome is final, and an attempt that's over is never awaited again.
  claim every method { @keeps_outcomes_since(old self) }
  claim every method { @revives_nothing_since(old self) }
  // Only a reply makes a call a success, and no original request is added once the run has begun.
  claim every method except [perform, deliver_reply] { @succeeded_only_by(none, old self) }
  claim every method except [open_requests, open_call] { @has_same_requests(old self) }
  // No step loses track of a call, so when the events run out, every call has ended.
  claim every method { @keeps_track_since(old self) }

pub fn run(plan: Plan, max_attempts: Positive) -> History fails TooManyAttempts {
  claim terminates

  // Each client makes just the requests that the scenario says.
  claim if succeeds {
    every index, client in plan.scenario.clients {
      result.requests_by(plan, plan.scenario.services.size + index) == client.request_count()
    }
  }

  // Every original request ends, and so does every child call.
  claim if succeeds {
    every record in result.calls { record.call.state is :ended(_) }
  }

  // A retry needs its policy's attempt limit, and is paid for by the budget of its own sender.
  claim if succeeds {
    result.keeps_attempt_limits(plan)
      and result.has_true_senders(plan)
      and result.charges_senders(plan)
  }

  // However badly things go, nobody adds more load by retrying than the scenario lets them.
  claim if succeeds {
    every node in 0..plan.scenario.node_count() {
      if plan.scenario.allowance_of(node) is some(allowed) {
        100 * result.retries_by(plan, node)
          <= 100 * allowed.burst + allowed.percent * result.first_attempts_by(plan, node)
      }
    }
  }

  // A budget with a percentage never turns retries off: it refuses one only if it paid for another.
  claim if succeeds {
    every node, ledger in result.ledgers {
      if plan.scenario.allowance_of(node) is some(allowed) and allowed.percent > 0 {
        ledger.refusals == 0 or result.retries_by(plan, node) > 0
      }
    }
  }

  var engine = Engine {
    plan,
    max_attempts,
    history: History { ledgers: plan.allowances.map(allowance => Ledger(allowance)) },
    stations: plan.scenario.services.map(service => Station {
      pool: Pool<AttemptId>.new(service.workers, service.queue_limit),
    }),
    dice: List.filled_by(plan.names.size, node => random.stream(plan.scenario.seed, node)),
  }

  for index, fault in plan.scenario.faults {
    engine.schedule(fault.from_ms, :begin_fault(index))
    engine.schedule(fault.until_ms, :end_fault(index))
  }

  engine.open_requests()
  while engine.events.pop(is_sooner) is some(event) {
    invariant every id in 0..engine.history.calls.size { engine.is_tracked(id) }

    // The clients' requests were all opened above, and no event adds one.
    invariant engine.has_opened(plan.scenario.clients.size)
    decreases engine.events_left()

    engine.now = event.at_ms
    engine.perform(event.action)
  }

  take engine.history
}

fn Engine.perform(edit self, action: Action) {
  proved require @is_timely(@now, action)
  proved require if action is :send(id) { @sends_of(Int(id)) == 0 }
  claim if succeeds {
    @events_left() < (old self).events_left() + weight_of(action)
  }

  claim if succeeds {
    every id in 0..(old @history.calls.size) {
      if (old self).waits_for(id, action) { @is_tracked(id) }
    }
  }

  // A good reply in time makes its call a success, and nothing else does.
  claim if succeeds { @succeeded_only_by(action, old self) }

  // A timer ends the wait for its attempt.
  claim if action is :time_out(id) { not @is_awaited(Int(id)) }

  // A reply to an attempt that's over, or whose time is up, is noted as late and does nothing else.
  claim if action is :reply(id) and (old self).is_late(Int(id)) {
    succeeds and @only_noted_late(Int(id), old self)
  }

  // Each rejection or drop that ends an attempt asks for its service's wait, and nothing else does.
  claim @holds
    == old @holds + if action is :reply(id) { (old self).holds_from(Int(id)) } else { [] }

  match action {
    :begin_fault(index) => @apply_fault(index, 1)
    :end_fault(index) => @apply_fault(index, -1)
    :time_out(id) => @time_out(id)
    :reply(id) => @deliver_reply(id)
    :end_work(id) => @end_work(id)
    :send(id) => @send(id)
  }
}

fn Engine.schedule(edit self, at_ms: Int, action: Action) {
  proved require @is_timely(at_ms, action) and action is not :send(_)

  @events.push(Event { at_ms, action }, is_sooner)
}

fn Engine.schedule_send(edit self, at_ms: Int, id: CallId) {
  proved require @is_timely(at_ms, :send(id)) and @needs_send(Int(id))

  turn = turn_of(@plan.scenario.seed, @history.calls[id].request, at_ms)
  @events.push(Event { at_ms, action: :send(id), turn }, is_sooner)
}
