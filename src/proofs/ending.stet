// The terms in which the engine claims that every call ends.

part of engine

// Whether this is the action that will move a call on, even if no reply ever comes.
spec fn Engine.waits_for(self, id: Int, action: Action) -> Bool {
  0 <= id < @history.calls.size and match action {
    :send(call) => Int(call) == id and @history.calls[id].call.state is :due
    :time_out(timed) => @history.attempts.get(Int(timed)) is some(attempt)
      and Int(attempt.call) == id
      and attempt.number == @history.calls[id].call.sent
      and @history.calls[id].call.state is :waiting(_)
    else => false
  }
}

spec fn Engine.is_tracked(self, id: Int) -> Bool {
  0 <= id < @history.calls.size
    and (@history.calls[id].call.state is :ended(_)
      or any event in @events.items() { @waits_for(id, event.action) })
}

spec fn Engine.keeps_track_since(self, was: Engine) -> Bool {
  was.history.calls.size <= @history.calls.size and every id in 0..@history.calls.size {
    if id >= was.history.calls.size or was.is_tracked(id) { @is_tracked(id) }
  }
}

// The events that an action can lead to, counting itself, before they run into one of the limits
// that `events_left` counts. The end of a job's work can lead to its reply.
spec fn weight_of(action: Action) -> Int {
  if action is :end_work(_) { 2 } else { 1 }
}

// The most events that can still happen. A call that's opened adds its `send`, and an attempt adds
// its timer, the end of its work, its reply, and the retry or the parent's reply that follows.
spec fn Engine.events_left(self) -> Int {
  claim result >= 0

  @events.items().sum(event => weight_of(event.action))
    + 2 * @stations.sum(station => station.pool.queue.size)
    + @history.calls.count(record => record.call.state is :waiting(_))
    + max(@max_attempts - @history.calls.size, 0)
    + 4 * max(@max_attempts - @history.attempts.size, 0)
}

spec fn Engine.has_same_requests(self, was: Engine) -> Bool {
  every node: Int {
    @history.requests_by(@plan, node) == was.history.requests_by(was.plan, node)
  }
}

// Whether each of the first few clients has made all of its requests, and the others none.
spec fn Engine.has_opened(self, client_count: Int) -> Bool {
  every index, client in @plan.scenario.clients {
    @history.requests_by(@plan, @plan.scenario.services.size + index)
      == if index < client_count { client.request_count() } else { 0 }
  }
}
