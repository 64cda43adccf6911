// The terms in which the engine claims that outcomes are final, and that late replies do nothing.

part of engine

// Whether the sender is still waiting for this attempt's reply.
spec fn Engine.is_awaited(self, id: Int) -> Bool {
  @history.attempts.get(id) is some(attempt)
    and @history.calls.get(Int(attempt.call)) is some(record)
    and not record.call.is_over(attempt.number)
}

// When an attempt's time is up, by the timeout in its policy or its call's deadline.
spec fn Engine.expiry_of(self, id: Int) -> Int {
  attempt = @history.attempts.get(id) else return 0
  record = @history.calls.get(Int(attempt.call)) else return 0
  link = @plan.links.get(Int(record.link)) else return 0
  timeout = attempt.sent_ms + link.policy.timeout_ms
  min(timeout, record.call.deadline else timeout)
}

spec fn Engine.is_late(self, id: Int) -> Bool { not @is_awaited(id) or @now >= @expiry_of(id) }

// Whether this attempt's reply has been marked as late, and all else is as it was.
spec fn Engine.only_noted_late(self, id: Int, was: Engine) -> Bool {
  was.history.attempts.get(id) is some(attempt)
    and @history.attempts
      == was.history.attempts.with_item_at(id, Attempt { ..attempt, was_in_time: false })
    and identical(@history, History { ..was.history, attempts: @history.attempts })
    and identical(self, Engine { ..was, history: @history })
}

// Each attempt has been sent by its call, which waits for the latest until just that one's
// expiry.
spec fn Engine.has_true_expiries(self) -> Bool {
  every id, attempt in @history.attempts {
    @history.calls.get(Int(attempt.call)) is some(record)
      and attempt.number <= record.call.sent
      and if attempt.number == record.call.sent and record.call.state is :waiting(expiry) {
        expiry == @expiry_of(id)
      }
  }
}

spec fn Engine.keeps_outcomes_since(self, was: Engine) -> Bool {
  every id, record in was.history.calls {
    if record.call.state is :ended(_) { @history.calls.get(id) == record }
  }
}

spec fn Engine.revives_nothing_since(self, was: Engine) -> Bool {
  every id in 0..was.history.attempts.size { was.is_awaited(id) or not @is_awaited(id) }
}

// Whether this action brings a call a good reply in time.
spec fn Engine.answers(self, call: Int, action: Action) -> Bool {
  action is :reply(id)
    and @history.attempts.get(Int(id)) is some(attempt)
    and Int(attempt.call) == call
    and attempt.is_ok
    and not @is_late(Int(id))
}

spec fn Engine.has_succeeded(self, call: Int) -> Bool {
  @history.calls.get(call) is some(record) and record.call.state == :ended(:success)
}

// Whether the calls that have succeeded since are just those that this action answered.
spec fn Engine.succeeded_only_by(self, action: Action?, was: Engine) -> Bool {
  every id in 0..@history.calls.size {
    @has_succeeded(id)
      == (was.has_succeeded(id) or (action is some(done) and was.answers(id, done)))
  }
}
