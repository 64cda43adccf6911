import random
import ./budget { Allowance }
import ./samples { to }

// These are for a call with no backoff, which is retried at once.
fn Call.expire(edit self, attempt: Int, now: Int, edit ledger: Ledger) -> Step {
  var dice = random.new(0)
  @time_out(attempt, now, to("db", 100), edit dice, edit ledger)
}

fn Call.reply(edit self, attempt: Int, is_ok: Bool, now: Int, edit ledger: Ledger) -> Step {
  var dice = random.new(0)
  @receive_reply(attempt, is_ok, 0, now, to("db", 100), edit dice, edit ledger)
}

test "a late reply revives neither the attempt that timed out nor the next one" {
  var call = Call(2), ledger = Ledger(none)
  call.send(100, edit ledger)
  expect call.expire(1, 100, edit ledger) == :retry(100)
  expect call.reply(1, true, 110, edit ledger) == :ignore
  call.send(220, edit ledger)
  expect call.reply(1, true, 130, edit ledger) == :ignore
  expect call.expire(2, 220, edit ledger) == :end(:timeout)
  expect call.reply(2, true, 230, edit ledger) == :ignore
  expect call.state == :ended(:timeout)
}

test "a reply at the expiry is late, and one just before it stops the timer" {
  var call = Call(3), ledger = Ledger(none)
  call.send(100, edit ledger)
  expect call.reply(1, true, 100, edit ledger) == :ignore
  expect call.reply(1, true, 99, edit ledger) == :end(:success)
  expect call.expire(1, 100, edit ledger) == :ignore
}

test "a retry needs both the attempt limit and the budget" {
  limit = each(1, 2)
  burst = each(0, 1)
  var call = Call(limit), ledger = Ledger(Allowance { percent: 0, burst })
  call.send(100, edit ledger)
  step = call.reply(1, false, 5, edit ledger)
  if limit == 2 and burst == 1 {
    expect step == :retry(5) and ledger.budget.hundredths == 0
  } else {
    expect step == :end(:failure) and ledger.budget.hundredths == 100 * burst
  }
}

test "the last attempt decides the outcome" {
  var call = Call(2), ledger = Ledger(none)
  call.send(100, edit ledger)
  expect call.expire(1, 100, edit ledger) == :retry(100)
  call.send(200, edit ledger)
  expect call.reply(2, false, 150, edit ledger) == :end(:failure)
}

test "the attempt limit is checked first, then the deadline, and then the budget" {
  (limit, deadline, burst, refusals, out_of_time) =
    each((1, 100, 0, 0, 0), (2, 100, 0, 0, 1), (2, 100, 1, 0, 1), (2, 101, 0, 1, 0))

  var call = Call(limit, deadline), ledger = Ledger(Allowance { percent: 0, burst })
  call.send(100, edit ledger)
  expect call.expire(1, 100, edit ledger) == :end(:timeout)
  expect (ledger.refusals, ledger.out_of_time, ledger.budget.hundredths)
    == (refusals, out_of_time, 100 * burst)
}
