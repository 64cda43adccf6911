// The record of a run. The engine writes it, and the report is worked out from it.

import ./call { Call }
import ./ledger { Ledger }
import ./plan { Link, LinkId, Plan }

pub type CallId = index of History.calls
pub type AttemptId = index of History.attempts

// Both lists are in the order that things began, so a parent comes before its children.
pub data History {
  calls: List<CallRecord> = [],
  attempts: List<Attempt> = [],
  // One for each of the plan's nodes.
  ledgers: List<Ledger>,
}

pub data CallRecord {
  call: Call,
  link: LinkId,
  // The attempt whose job made this call, or none for an original request.
  parent: AttemptId?,
  // The original request that it serves, as a position in the list of calls.
  request: Size,
  opened_ms: Int,
}

// An attempt is served, unless it's rejected by a full queue or dropped for lack of time.
pub type Fate = served | rejected | dropped

// One attempt of a call, and the job that it became at the service.
pub data Attempt {
  call: CallId,
  number: Size,
  sent_ms: Int,
  // When it got a worker, finished its own work, and replied. For one that isn't served, all are
  // when it was turned away.
  started_ms: Int,
  worked_ms: Int,
  replied_ms: Int,
  calls_made: Size = 0,
  calls_ended: Size = 0,
  fate: Fate = :served,
  is_ok: Bool = true,
  // Whether its sender was still waiting for the reply.
  was_in_time: Bool = false,
}

pub fn Attempt.work_ms(self) -> Int { @worked_ms - @started_ms }

// The link along which a call was made.
pub fn History.link_of(self, plan: Plan, id: CallId) -> read Link {
  from plan  // So the engine can go on writing the history while it holds the link.

  plan.links[@calls[id].link]
}

// The node that an attempt went to.
pub fn History.service_of(self, plan: Plan, id: AttemptId) -> Size {
  @link_of(plan, @attempts[id].call).target
}

// The rest is the terms in which claims speak of a run.

// The node that makes a call, or -1 for a link that the plan doesn't have.
pub spec fn CallRecord.sender(self, plan: Plan) -> Int {
  if plan.links.get(Int(@link)) is some(link) { link.sender } else { -1 }
}

pub spec fn CallRecord.is_request_by(self, plan: Plan, node: Int) -> Bool {
  @parent is none and @sender(plan) == node
}

// The node that an attempt went to, or -1 if it isn't on record.
pub spec fn Attempt.target(self, plan: Plan, calls: [CallRecord]) -> Int {
  record = calls.get(Int(@call)) else return -1
  if plan.links.get(Int(record.link)) is some(link) { link.target } else { -1 }
}

pub spec fn History.target_of(self, plan: Plan, id: Int) -> Int {
  if @attempts.get(id) is some(attempt) { attempt.target(plan, @calls) } else { -1 }
}

// A child call's sender is the service that runs the job which made it, and that of an original
// request is a client.
pub spec fn History.has_true_senders(self, plan: Plan) -> Bool {
  every record in @calls {
    record.sender(plan) >= 0
      and if record.parent is some(parent) {
        record.sender(plan) == @target_of(plan, Int(parent))
      } else {
        record.sender(plan) >= plan.scenario.services.size
      }
  }
}

// Each call has counted all of its attempts, and they're within the limit of its policy.
pub spec fn History.keeps_attempt_limits(self, plan: Plan) -> Bool {
  (every attempt in @attempts { Int(attempt.call) < @calls.size }) and every id, record in @calls {
    @attempts.count(attempt => Int(attempt.call) == id) == record.call.sent
      and plan.links.get(Int(record.link)) is some(link)
      and record.call.limit == link.policy.max_attempts
  }
}

pub spec fn History.requests_by(self, plan: Plan, node: Int) -> Int {
  @calls.count(record => record.is_request_by(plan, node))
}

pub spec fn History.first_attempts_by(self, plan: Plan, node: Int) -> Int {
  @calls.count(record => record.sender(plan) == node and record.call.sent > 0)
}

pub spec fn History.retries_by(self, plan: Plan, node: Int) -> Int {
  @calls.sum(record => if record.sender(plan) == node { record.call.retries() } else { 0 })
}

// Each node's budget has that node's allowance. It has earned from just that node's first attempts,
// and has paid for just its retries.
pub spec fn History.charges_senders(self, plan: Plan) -> Bool {
  @ledgers.size == plan.scenario.node_count() and every node, ledger in @ledgers {
    ledger.budget.allowance == plan.scenario.allowance_of(node)
      and ledger.first_attempts == @first_attempts_by(plan, node)
      and ledger.retries == @retries_by(plan, node)
  }
}
