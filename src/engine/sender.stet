// The sender's side of a run: it opens calls, sends their attempts, and hears how each one ended.

part of engine

fn Engine.open_requests(edit self) {
  proved require @history.calls.is_empty()
  claim if succeeds { @has_opened(@plan.scenario.clients.size) }

  for index, client in @plan.scenario.clients {
    invariant @has_opened(index)

    node = @plan.client_node(index)
    spec before = self
    for request in 0..client.request_count() {
      invariant every other: Int {
        @history.requests_by(@plan, other)
          == before.history.requests_by(before.plan, other)
            + if other == node { request } else { 0 }
      }

      offset_ms = if client.random_arrivals {
        @dice[node].below(client.until_ms - client.from_ms)
      } else {
        request * 1000 / client.per_second
      }

      @open_call(@plan.links_from[node][0], none, client.from_ms + offset_ms)
    }
  }
}

fn Engine.open_call(edit self, link: LinkId, parent: AttemptId?, opened_ms: Int) {
  proved require @plan.links.get(Int(link)) is some(taken)
    and if parent is some(job) {
      taken.sender == @history.target_of(@plan, Int(job))
    } else {
      taken.sender >= @plan.scenario.services.size
    }

  // A job whose deadline has come makes no call.
  proved require if parent is some(job) and @honors_deadlines(@history.target_of(@plan, Int(job))) {
    opened_ms < @expiry_of(Int(job))
  }

  claim @events_left() <= (old self).events_left()

  // Each call will make at least one attempt, so this only refuses sooner what `send` would.
  if @history.calls.size >= @max_attempts { fail TooManyAttempts { limit: @max_attempts } }

  policy = @plan.links[link].policy
  var deadline: Int? = if parent is some(job) { @job_deadline(job) } else { none }
  if policy.deadline_ms > 0 {
    own = opened_ms + policy.deadline_ms
    deadline = min(own, deadline else own)
  }

  call = Call(policy.max_attempts, deadline)
  request = if parent is some(job) {
    @history.calls[@history.attempts[job].call].request
  } else {
    @history.calls.size
  }

  @history.calls.push(CallRecord { call, link, parent, request, opened_ms })
  @schedule_send(opened_ms, CallId.at(@history.calls, @history.calls.size - 1))
}

fn Engine.send(edit self, id: CallId) {
  proved require @is_timely(@now, :send(id)) and @sends_of(Int(id)) == 0
  claim if succeeds { @is_tracked(Int(id)) }
  claim @events_left() <= (old self).events_left()

  if @history.attempts.size >= @max_attempts { fail TooManyAttempts { limit: @max_attempts } }

  link = @history.link_of(@plan, id)
  expiry = @history.calls[id].call.expiry(@now, link.policy.timeout_ms)
  @history.calls[id].call.send(expiry, edit @history.ledgers[link.sender])
  @history.attempts.push(Attempt {
    call: id,
    number: @history.calls[id].call.sent,
    sent_ms: @now,
    started_ms: @now,
    worked_ms: @now,
    replied_ms: @now,
  })

  attempt = AttemptId.at(@history.attempts, @history.attempts.size - 1)
  @schedule(expiry, :time_out(attempt))
  @admit(attempt, link.target)
}

// The service isn't told, so the attempt's job keeps its worker or its place in the queue.
fn Engine.time_out(edit self, id: AttemptId) {
  proved require @is_timely(@now, :time_out(id))
  claim not @is_awaited(Int(id))
  claim if succeeds { @events_left() <= (old self).events_left() }

  attempt = @history.attempts[id]
  link = @history.link_of(@plan, attempt.call)
  step = @history.calls[attempt.call].call.time_out(
    attempt.number,
    @now,
    link.policy,
    edit @dice[link.sender],
    edit @history.ledgers[link.sender],
  )

  // The other calls are as they were. Without this step, the proof needs a long search.
  prove every other in 0..@history.calls.size {
    if other != Int(attempt.call) and (old self).is_tracked(other) { @is_tracked(other) }
  }

  @follow(attempt.call, step)
}

fn Engine.deliver_reply(edit self, id: AttemptId) {
  claim if (old self).is_late(Int(id)) { succeeds and @only_noted_late(Int(id), old self) }
  claim @succeeded_only_by(:reply(id), old self)
  claim @holds == old @holds + (old self).holds_from(Int(id))
  claim if succeeds { @events_left() <= (old self).events_left() }

  spec new_holds = @holds_from(Int(id))
  attempt = @history.attempts[id]
  link = @history.link_of(@plan, attempt.call)

  // Only a rejection or a drop asks for a wait.
  asked_ms = if attempt.fate is :served {
    0
  } else {
    @plan.scenario.services[link.target].retry_after_ms
  }

  step = @history.calls[attempt.call].call.receive_reply(
    attempt.number,
    attempt.is_ok,
    asked_ms,
    @now,
    link.policy,
    edit @dice[link.sender],
    edit @history.ledgers[link.sender],
  )
  @history.attempts[id].was_in_time = step != :ignore
  @holds = proof_only(@holds + new_holds)
  @follow(attempt.call, step)
}

fn Engine.follow(edit self, id: CallId, step: Step) {
  proved require if step is :retry(at_ms) { @is_timely(at_ms, :send(id)) and @needs_send(Int(id)) }
  claim if step is :retry(_) and (old self).waits_for(Int(id), :send(id)) { @is_tracked(Int(id)) }
  claim if succeeds {
    @events_left() <= (old self).events_left() + Int(step != :ignore)
  }

  record = @history.calls[id]
  match step {
    :ignore => {}
    :retry(at_ms) => @schedule_send(at_ms, id)
    :end(outcome) => if record.parent is some(parent) { @end_child(parent, outcome is :success) }
  }
}
