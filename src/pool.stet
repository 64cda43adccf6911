// A service's workers, and the first-in, first-out queue of jobs that wait for one.

pub type Admission = started | queued | rejected

pub type Pool<Job: Plain> {
  pub readonly workers: Size,
  pub readonly queue_limit: Size?,
  pub readonly busy: Size = 0,
  pub readonly queue: Deque<Job> = Deque(),
}
  claim @busy <= @workers
  claim if @queue_limit is some(limit) { @queue.size <= limit }
  // No job waits while a worker is idle.
  claim @queue.is_empty() or @busy == @workers
  claim every method {
    @workers == old @workers and @queue_limit == old @queue_limit
  }

pub fn Pool.new(workers: Size, queue_limit: Size?) -> Pool<Job> {
  claim result.workers == workers and result.queue_limit == queue_limit
  claim result.busy == 0 and result.queue.is_empty()

  Pool { workers, queue_limit }
}

pub fn Pool.admit(edit self, job: Job) -> Admission {
  claim (result is :rejected) == (old @busy == @workers and @queue_limit == old @queue.size)
  claim (result is :started) == (old @busy < @workers)
  claim @busy == old @busy + Int(result is :started)

  // A job that has to wait goes to the back, and the others keep their places.
  claim identical(@queue.items(), old @queue.items() + if result is :queued { [job] } else { [] })

  if @busy < @workers {
    @busy += 1
    return :started
  }

  if @queue_limit is some(limit) and @queue.size >= limit { return :rejected }
  @queue.push_back(job)
  :queued
}

// Frees a worker, and returns the job that it takes up next.
pub fn Pool.release(edit self) -> Job? {
  require @busy > 0
  claim @busy == old @busy - Int(result is none)

  // That's the one at the front, and the others keep their places.
  claim identical(result, (old @queue).first())
  claim identical(@queue.items(), (old @queue.items())[Int(result is not none)..])

  if @queue.is_empty() { @busy -= 1 }
  @queue.pop_front()
}
