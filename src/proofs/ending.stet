// The terms in which the engine claims that every call ends.

part of engine

// Whether this is the action that will move a call on, even if no reply ever comes.
spec fn Engine.waits_for(self, id: Int, action: Action) -> Bool {
  0 <= id < @history.calls.size and match action {
    :send(call) => Int(call) == id and @history.calls[id].call.state is :due
    :time_out(timed) => @history.attempts.get(Int(timed)) is some(attempt)
      and Int(attempt.call) == id
      and attempt.number == @history.calls[id].call.sent
      and @history.calls[id].call.state is :waiting(_)
    else => false
  }
}

spec fn Engine.is_tracked(self, id: Int) -> Bool {
  0 <= id < @history.calls.size
    and (@history.calls[id].call.state is :ended(_)
      or any event in @events.items() { @waits_for(id, event.action) })
}

spec fn Engine.keeps_track_since(self, was: Engine) -> Bool {
  was.history.calls.size <= @history.calls.size and every id in 0..@history.calls.size {
    if id >= was.history.calls.size or was.is_tracked(id) { @is_tracked(id) }
  }
}
