// The service's side of a run: it admits attempts, gives their jobs workers, and replies.

part of engine

fn Engine.apply_fault(edit self, index: Size, sign: Int) {
  fault = @plan.scenario.faults[index]
  edit station = @stations[@plan.fault_targets[index]]
  station.delay_ms += sign * fault.delay_ms
  station.error_percent += sign * fault.error_percent
}

fn Engine.admit(edit self, id: AttemptId, service: Size) {
  claim @events_left() <= (old self).events_left() + 2

  match @stations[service].pool.admit(id) {
    :started => @offer_worker(id, service)
    :queued => {}
    :rejected => @turn_away(id, :rejected)
  }
}

// Gives a worker to this job, or if that's dropped, to the first in the queue that isn't.
fn Engine.offer_worker(edit self, first: AttemptId, service: Size) {
  claim @events_left() <= (old self).events_left() + 2

  var id = first
  while @is_stale(id) {
    invariant @events_left() <= (old self).events_left() and @keeps_track_since(old self)
    decreases @stations[service].pool.queue.size

    @turn_away(id, :dropped)
    id = @stations[service].pool.release() else return
  }

  @start_job(id, service)
}

// A job has a deadline only if its service honors them.
fn Engine.job_deadline(self, id: AttemptId) -> Int? {
  attempt = @history.attempts[id]
  link = @history.link_of(@plan, attempt.call)
  if not @plan.scenario.services[link.target].honor_deadlines { return none }
  @history.calls[attempt.call].call.expiry(attempt.sent_ms, link.policy.timeout_ms)
}

fn Engine.is_stale(self, id: AttemptId) -> Bool {
  left_ms = (@job_deadline(id) else return false) - @now
  service = @history.service_of(@plan, id)
  left_ms <= 0 or left_ms < @plan.scenario.services[service].min_time_left_ms
}

// Replies to an attempt with a failure, and does no work for it.
fn Engine.turn_away(edit self, id: AttemptId, fate: Fate) {
  // Only a job that lacks time is dropped.
  proved require if fate is :dropped { @lacks_time(Int(id)) }

  edit attempt = @history.attempts[id]
  attempt = Attempt {
    ..attempt,
    fate,
    is_ok: false,
    started_ms: @now,
    worked_ms: @now,
    replied_ms: @now,
  }

  @schedule(@now, :reply(id))
}

fn Engine.start_job(edit self, id: AttemptId, service: Size) {
  // A service that honors deadlines never starts a job with no time left, or less than its minimum.
  proved require not @lacks_time(Int(id))
  claim @events_left() <= (old self).events_left() + 2

  @history.attempts[id].started_ms = @now
  @history.attempts[id].is_ok = @dice[service].below(100) >= @stations[service].error_percent
  settings = @plan.scenario.services[service]
  work_ms = settings.work_ms + @dice[service].between(0, settings.work_spread_ms)
  @schedule(@now + work_ms + @stations[service].delay_ms, :end_work(id))
}

fn Engine.end_work(edit self, id: AttemptId) {
  @history.attempts[id].worked_ms = @now
  @advance_job(id)
}

fn Engine.end_child(edit self, id: AttemptId, is_ok: Bool) {
  edit job = @history.attempts[id]
  job.calls_ended += 1
  if not is_ok { job.is_ok = false }
  if job.calls_ended == job.calls_made { @advance_job(id) }
}

// Makes a job's next calls, or ends the job if it has failed, or has no calls or no time left.
fn Engine.advance_job(edit self, id: AttemptId) {
  claim if succeeds { @events_left() <= (old self).events_left() + 1 }

  service = @history.service_of(@plan, id)
  made = @history.attempts[id].calls_made
  total = @plan.links_from[service].size
  if made == total or not @history.attempts[id].is_ok { return @end_job(id, service) }

  if @job_deadline(id) is some(deadline) and @now >= deadline {
    @history.attempts[id].is_ok = false
    return @end_job(id, service)
  }

  if @plan.scenario.services[service].parallel_calls {
    // The call that's opened first wins every tie with the others, for a budget or a queue's room.
    var links = copy @plan.links_from[service]
    @dice[service].shuffle(edit links)
    for link in links { @open_call(link, id, @now) }
    @history.attempts[id].calls_made = total
  } else {
    @open_call(@plan.links_from[service][made], id, @now)
    @history.attempts[id].calls_made = made + 1
  }
}

fn Engine.end_job(edit self, id: AttemptId, service: Size) {
  claim @events_left() <= (old self).events_left() + 1

  @history.attempts[id].replied_ms = @now
  @schedule(@now, :reply(id))
  if @stations[service].pool.release() is some(next) { @offer_worker(next, service) }
}
