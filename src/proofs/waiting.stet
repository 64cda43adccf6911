// The terms in which the engine claims that a retry waits as long as the service asked.

part of engine

// A service asked that the retry of this attempt of this call not be sent until this time.
spec data Hold { call: Int, number: Int, until_ms: Int }

// What the reply to an attempt asks for, if it's a rejection or a drop that ends the attempt now.
spec fn Engine.holds_from(self, id: Int) -> [Hold] {
  attempt = @history.attempts.get(id) else return []
  service = @plan.scenario.services.get(@history.target_of(@plan, id)) else return []
  if attempt.fate is :served or @is_late(id) { return [] }
  [
    Hold {
      call: Int(attempt.call),
      number: attempt.number,
      until_ms: @now + service.retry_after_ms,
    },
  ]
}

// Whether the attempt with this number would be sent no sooner than was asked.
spec fn Engine.has_waited(self, call: Int, number: Int, at_ms: Int) -> Bool {
  every hold in @holds {
    if hold.call == call and hold.number + 1 == number { at_ms >= hold.until_ms }
  }
}

// How many events would send an attempt of this call.
spec fn Engine.sends_of(self, call: Int) -> Int {
  @events.items().count(event => event.action is :send(id) and Int(id) == call)
}

// Whether an attempt of this call is due, and no event would send it.
spec fn Engine.needs_send(self, call: Int) -> Bool {
  @history.calls.get(call) is some(record) and record.call.state is :due and @sends_of(call) == 0
}
