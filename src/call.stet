// The life of one call, as its sender sees it: attempts, one at a time, and then an outcome. An
// original request is a call too.

import ./budget { Budget, max_number }

pub type AttemptLimit = Int where 1 <= it <= max_number

pub type Outcome = success | failure | timeout

// A call is `due` while its next attempt is allowed but not sent, and `waiting` until it expires
// once it has been.
pub type State = due | waiting(Int) | ended(Outcome)

// What the sender has to do about a reply or a timeout.
pub type Step = ignore | retry | end(Outcome)

// Attempts are numbered from 1, so `sent` is also the number of the latest.
pub type Call {
  pub readonly limit: AttemptLimit,
  pub readonly sent: Size,
  pub readonly state: State,
}
  claim @sent <= @limit and (@sent < @limit or @state is not :due)
  claim every method { @limit == old @limit }
  // An outcome is final.
  claim every method {
    if old @state is :ended(_) { self == old self }
  }
  // An attempt that's over, by a timeout or any other way, is never awaited again.
  claim every method {
    every attempt: Int {
      if (old self).is_over(attempt) { @is_over(attempt) }
    }
  }
  // Only a reply or a timeout, which have to ask the budget, can lead to another attempt.
  claim every method except [receive_reply, time_out, close_attempt] {
    if @state is :due { self == old self }
  }

pub spec fn Call.is_over(self, attempt: Int) -> Bool {
  attempt < @sent or (attempt == @sent and @state is not :waiting(_))
}

// The retries that have been allowed, of which the last may still be due.
pub spec fn Call.retries(self) -> Int { max(@sent + Int(@state is :due) - 1, 0) }

// The step that has to follow when the awaited attempt has this outcome.
spec fn Call.step_after(self, outcome: Outcome, budget: Budget) -> Step {
  if outcome != :success and @sent < @limit and budget.allows_retry() {
    :retry
  } else {
    :end(outcome)
  }
}

// Whether a call and its sender's budget changed just as `step` says.
spec fn follows(step: Step, was: Call, now: Call, budget_was: Budget, budget: Budget) -> Bool {
  now.sent == was.sent and budget.first_attempts == budget_was.first_attempts and match step {
    :ignore => now == was and budget == budget_was
    :retry => now.state is :due and budget.retries == budget_was.retries + 1
    :end(outcome) => now.state == :ended(outcome) and budget.retries == budget_was.retries
  }
}

pub fn Call.new(limit: AttemptLimit) -> Call {
  claim result.limit == limit and result.sent == 0 and result.state is :due

  Call { limit, sent: 0, state: :due }
}

// Sends the attempt that's due. A retry was paid for when it was allowed.
pub fn Call.send(edit self, expiry: Int, edit budget: Budget) {
  require @state is :due
  claim @sent == old @sent + 1 and @state == :waiting(expiry)

  // Retries earn nothing, or a storm would pay for itself.
  claim if @sent > 1 { budget == old budget }
  claim if @sent == 1 { budget.first_attempts == old budget.first_attempts + 1 }

  if @sent == 0 { budget.note_first_attempt() }
  @sent += 1
  @state = :waiting(expiry)
}

// Handles the reply to an attempt. It's late from its expiry on, even if the timer hasn't fired.
pub fn Call.receive_reply(
  edit self,
  attempt: Int,
  is_ok: Bool,
  now: Int,
  edit budget: Budget,
) -> Step {
  spec is_in_time = attempt == old @sent and old @state is :waiting(limit) and now < limit
  spec outcome = if is_ok { Outcome.success } else { Outcome.failure }

  claim result == if is_in_time { (old self).step_after(outcome, old budget) } else { :ignore }
  claim follows(result, old self, self, old budget, budget)
  claim if (old self).is_over(attempt) { self == old self and budget == old budget }

  :waiting(expiry) = @state else return :ignore
  if attempt != @sent or now >= expiry { return :ignore }
  @close_attempt(if is_ok { :success } else { :failure }, edit budget)
}

// Handles an attempt's timer, which means nothing if the reply came first.
pub fn Call.time_out(edit self, attempt: Int, edit budget: Budget) -> Step {
  spec is_awaited = attempt == old @sent and old @state is :waiting(_)

  claim result == if is_awaited { (old self).step_after(:timeout, old budget) } else { :ignore }
  claim follows(result, old self, self, old budget, budget)
  claim if attempt <= @sent { @is_over(attempt) }

  if attempt != @sent or @state is not :waiting(_) { return :ignore }
  @close_attempt(:timeout, edit budget)
}

fn Call.close_attempt(edit self, outcome: Outcome, edit budget: Budget) -> Step {
  proved require @state is :waiting(_)

  // The budget comes last, so that it isn't charged for a retry that the limit rules out.
  if outcome != :success and @sent < @limit and budget.pay_for_retry() {
    @state = :due
    return :retry
  }

  @state = :ended(outcome)
  :end(outcome)
}
