// The terms in which the engine claims that calls and jobs keep to their deadlines.

part of engine

// Whether a call's deadline is the sooner of its policy's and the one that was passed down to it.
// Only a service that honors deadlines passes one down, which is when its job's attempt expires.
spec fn Engine.has_true_deadline(self, record: CallRecord) -> Bool {
  link = @plan.links.get(Int(record.link)) else return false
  has_own = link.policy.deadline_ms != 0
  own = record.opened_ms + link.policy.deadline_ms
  if record.parent is some(job) and @honors_deadlines(link.sender) {
    passed = @expiry_of(Int(job))
    record.call.deadline is some(at_ms) and at_ms == if has_own { min(own, passed) } else { passed }
  } else if record.call.deadline is some(at_ms) {
    has_own and at_ms == own
  } else {
    not has_own
  }
}

spec fn Engine.honors_deadlines(self, node: Int) -> Bool {
  @plan.scenario.services.get(node) is some(service) and service.honor_deadlines
}

// Whether an attempt with this number may be sent at this time. A call's own deadline counts from
// when it was opened, so that's when its first attempt has to go.
spec fn Engine.may_send(self, call: Int, number: Int, at_ms: Int) -> Bool {
  @history.calls.get(call) is some(record)
    and record.call.is_before_deadline(at_ms)
    and (number > 1 or at_ms == record.opened_ms)
    and @has_waited(call, number, at_ms)
}

// Whether this is a right time for an action. A timer fires just when its attempt expires.
spec fn Engine.is_timely(self, at_ms: Int, action: Action) -> Bool {
  match action {
    :send(id) => @history.calls.get(Int(id)) is some(record)
      and @may_send(Int(id), record.call.sent + 1, at_ms)
    :time_out(id) => Int(id) < @history.attempts.size and at_ms == @expiry_of(Int(id))
    else => true
  }
}

// Whether no call that has ended since has a deadline that's already past.
spec fn Engine.ends_in_time_since(self, was: Engine) -> Bool {
  every id, record in @history.calls {
    if record.call.state is :ended(_) and record.call.deadline is some(deadline) {
      @now <= deadline
        or (was.history.calls.get(id) is some(before) and before.call.state is :ended(_))
    }
  }
}

// Whether a job's service honors deadlines, and it has no time left or less than the minimum.
spec fn Engine.lacks_time(self, id: Int) -> Bool {
  left_ms = @expiry_of(id) - @now
  @plan.scenario.services.get(@history.target_of(@plan, id)) is some(service)
    and service.honor_deadlines
    and left_ms < max(service.min_time_left_ms, 1)
}
