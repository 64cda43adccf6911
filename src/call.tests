import ./budget { Allowance }

test "a late reply revives neither the attempt that timed out nor the next one" {
  var call = Call(2), budget = Budget(none)
  call.send(100, edit budget)
  expect call.time_out(1, edit budget) == :retry
  expect call.receive_reply(1, true, 110, edit budget) == :ignore
  call.send(220, edit budget)
  expect call.receive_reply(1, true, 130, edit budget) == :ignore
  expect call.time_out(2, edit budget) == :end(:timeout)
  expect call.receive_reply(2, true, 230, edit budget) == :ignore
  expect call.state == :ended(:timeout)
}

test "a reply at the expiry is late, and one just before it stops the timer" {
  var call = Call(3), budget = Budget(none)
  call.send(100, edit budget)
  expect call.receive_reply(1, true, 100, edit budget) == :ignore
  expect call.receive_reply(1, true, 99, edit budget) == :end(:success)
  expect call.time_out(1, edit budget) == :ignore
}

test "a retry needs both the attempt limit and the budget" {
  limit = each(1, 2)
  burst = each(0, 1)
  var call = Call(limit), budget = Budget(Allowance { percent: 0, burst })
  call.send(100, edit budget)
  step = call.receive_reply(1, false, 5, edit budget)
  if limit == 2 and burst == 1 {
    expect step == :retry and budget.hundredths == 0
  } else {
    expect step == :end(:failure) and budget.hundredths == 100 * burst
  }
}

test "the last attempt decides the outcome" {
  var call = Call(2), budget = Budget(none)
  call.send(100, edit budget)
  expect call.time_out(1, edit budget) == :retry
  call.send(200, edit budget)
  expect call.receive_reply(2, false, 150, edit budget) == :end(:failure)
}
