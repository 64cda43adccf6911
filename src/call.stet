// The life of one call, as its sender sees it: attempts, one at a time, and then an outcome. An
// original request is a call too.

import random { Rng }
import ./ledger { Ledger }
import ./numbers { Count, Positive }
import ./scenario { CallPolicy }

pub type Outcome = success | failure | timeout

// A call is `due` while its next attempt is allowed but not sent, and `waiting` until it expires
// once it has been.
pub type State = due | waiting(Int) | ended(Outcome)

// What the sender has to do about a reply or a timeout. A retry has the time at which to send it.
pub type Step = ignore | retry(Int) | end(Outcome)

// Attempts are numbered from 1, so `sent` is also the number of the latest.
pub type Call {
  pub readonly limit: Positive,
  pub readonly deadline: Int?,
  pub readonly sent: Size,
  pub readonly state: State,
}
  claim @sent <= @limit and (@sent < @limit or @state is not :due)
  claim @sent > 0 or @state is :due
  claim every method { @limit == old @limit and @deadline == old @deadline }
  // An outcome is final.
  claim every method {
    if old @state is :ended(_) { self == old self }
  }
  // An attempt that's over, by a timeout or any other way, is never awaited again.
  claim every method {
    every attempt: Int {
      if (old self).is_over(attempt) { @is_over(attempt) }
    }
  }
  // Only a reply or a timeout, which have to ask the budget, can lead to another attempt.
  claim every method except [receive_reply, time_out, close_attempt] {
    if @state is :due { self == old self }
  }

pub spec fn Call.is_over(self, attempt: Int) -> Bool {
  attempt < @sent or (attempt == @sent and @state is not :waiting(_))
}

// The retries that have been allowed, of which the last may still be due.
pub spec fn Call.retries(self) -> Int { max(@sent + Int(@state is :due) - 1, 0) }

pub spec fn Call.is_before_deadline(self, at_ms: Int) -> Bool {
  if @deadline is some(deadline) { at_ms < deadline }
}

// When a retry would be sent, if the awaited attempt failed now and the service asked for this
// wait.
spec fn Call.retry_time(self, now: Int, asked_ms: Int, policy: CallPolicy, dice: Rng) -> Int {
  var rolled = dice
  wait_ms = policy.draw_wait(policy.backoff(@sent), edit rolled)
  now + max(wait_ms, asked_ms)
}

// The step that has to follow when the awaited attempt has this outcome.
spec fn Call.step_after(self, outcome: Outcome, retry_ms: Int, ledger: Ledger) -> Step {
  if outcome != :success
      and @sent < @limit
      and @is_before_deadline(retry_ms)
      and ledger.budget.allows_retry() {
    :retry(retry_ms)
  } else {
    :end(outcome)
  }
}

// Whether the ledger counted a retry as out of time just if the limit allowed it and the deadline
// didn't, and then the budget neither paid for it nor refused it.
spec fn Call.notes_out_of_time(
  self,
  outcome: Outcome,
  retry_ms: Int,
  ledger_was: Ledger,
  ledger: Ledger,
) -> Bool {
  is_stopped = outcome != :success and @sent < @limit and not @is_before_deadline(retry_ms)
  ledger.out_of_time == ledger_was.out_of_time + Int(is_stopped)
    and if is_stopped {
      ledger.budget.hundredths == ledger_was.budget.hundredths
        and ledger.refusals == ledger_was.refusals
    }
}

// Whether a call and its sender's ledger changed just as `step` says.
spec fn follows(step: Step, was: Call, call: Call, ledger_was: Ledger, ledger: Ledger) -> Bool {
  call.sent == was.sent and ledger.first_attempts == ledger_was.first_attempts and match step {
    :ignore => call == was and ledger == ledger_was
    :retry(_) => call.state is :due and ledger.retries == ledger_was.retries + 1
    :end(outcome) => call.state == :ended(outcome) and ledger.retries == ledger_was.retries
  }
}

pub fn Call.new(limit: Positive, deadline: Int? = none) -> Call {
  claim result.limit == limit and result.deadline == deadline
  claim result.sent == 0 and result.state is :due

  Call { limit, deadline, sent: 0, state: :due }
}

// When an attempt that's sent at this time expires.
pub fn Call.expiry(self, sent_ms: Int, timeout_ms: Positive) -> Int {
  if @deadline is some(deadline) {
    min(sent_ms + timeout_ms, deadline)
  } else {
    sent_ms + timeout_ms
  }
}

fn Call.is_too_late(self, at_ms: Int) -> Bool { @deadline is some(deadline) and at_ms >= deadline }

// Sends the attempt that's due. A retry was paid for when it was allowed.
pub fn Call.send(edit self, expiry: Int, edit ledger: Ledger) {
  require @state is :due
  claim @sent == old @sent + 1 and @state == :waiting(expiry)

  // Retries earn nothing, or a storm would pay for itself.
  claim if @sent > 1 { ledger == old ledger }
  claim if @sent == 1 { ledger.first_attempts == old ledger.first_attempts + 1 }

  if @sent == 0 { ledger.note_first_attempt() }
  @sent += 1
  @state = :waiting(expiry)
}

// Handles the reply to an attempt, which may ask for a wait before any retry. It's late from its
// expiry on, even if the timer hasn't fired.
pub fn Call.receive_reply(
  edit self,
  attempt: Int,
  is_ok: Bool,
  asked_ms: Count,
  now: Int,
  policy: CallPolicy,
  edit dice: Rng,
  edit ledger: Ledger,
) -> Step {
  spec is_in_time = attempt == old @sent and old @state is :waiting(expiry) and now < expiry
  spec outcome = if is_ok { Outcome.success } else { Outcome.failure }
  spec retry_ms = (old self).retry_time(now, asked_ms, policy, old dice)

  claim result
    == if is_in_time { (old self).step_after(outcome, retry_ms, old ledger) } else { :ignore }
  claim follows(result, old self, self, old ledger, ledger)
  claim if is_in_time {
    (old self).notes_out_of_time(outcome, retry_ms, old ledger, ledger)
  }

  claim if (old self).is_over(attempt) { self == old self and ledger == old ledger }

  :waiting(expiry) = @state else return :ignore
  if attempt != @sent or now >= expiry { return :ignore }
  @close_attempt(
    if is_ok { :success } else { :failure },
    asked_ms,
    now,
    policy,
    edit dice,
    edit ledger,
  )
}

// Handles an attempt's timer, which means nothing if the reply came first.
pub fn Call.time_out(
  edit self,
  attempt: Int,
  now: Int,
  policy: CallPolicy,
  edit dice: Rng,
  edit ledger: Ledger,
) -> Step {
  spec is_awaited = attempt == old @sent and old @state is :waiting(_)
  spec retry_ms = (old self).retry_time(now, 0, policy, old dice)

  claim result
    == if is_awaited { (old self).step_after(:timeout, retry_ms, old ledger) } else { :ignore }
  claim follows(result, old self, self, old ledger, ledger)
  claim if is_awaited {
    (old self).notes_out_of_time(:timeout, retry_ms, old ledger, ledger)
  }

  claim if attempt <= @sent { @is_over(attempt) }

  if attempt != @sent or @state is not :waiting(_) { return :ignore }
  @close_attempt(:timeout, 0, now, policy, edit dice, edit ledger)
}

fn Call.close_attempt(
  edit self,
  outcome: Outcome,
  asked_ms: Count,
  now: Int,
  policy: CallPolicy,
  edit dice: Rng,
  edit ledger: Ledger,
) -> Step {
  proved require @state is :waiting(_)

  if outcome != :success
      and @decide_retry(asked_ms, now, policy, edit dice, edit ledger) is some(retry_ms) {
    @state = :due
    return :retry(retry_ms)
  }

  @state = :ended(outcome)
  :end(outcome)
}

// Returns when to retry, if the attempt limit, the deadline and the budget all allow it. The budget
// comes last, so that it isn't charged for a retry that's ruled out anyway.
fn Call.decide_retry(
  self,
  asked_ms: Count,
  now: Int,
  policy: CallPolicy,
  edit dice: Rng,
  edit ledger: Ledger,
) -> Int? {
  if @sent >= @limit { return none }

  // Saved previews rely on which draws use up a random number: only one whose full backoff would
  // reach the deadline, and one whose retry is sent. So the wait is drawn from a copy of the dice.
  var rolled = dice
  backoff = policy.backoff(@sent)
  retry_ms = now + max(policy.draw_wait(backoff, edit rolled), asked_ms)
  if @is_too_late(now + backoff) { dice = rolled }

  if @is_too_late(retry_ms) {
    ledger.note_out_of_time()
    return none
  }

  if not ledger.pay_for_retry() { return none }

  dice = rolled
  retry_ms
}
