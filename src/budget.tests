test "the burst is there at the start, and ten first attempts at 10% earn another retry" {
  var budget = Budget(Allowance { percent: 10, burst: 2 })
  expect budget.pay_for_retry() and budget.pay_for_retry()
  for _ in 0..9 { budget.note_first_attempt() }
  expect not budget.pay_for_retry()
  budget.note_first_attempt()
  expect budget.pay_for_retry()
  expect (budget.first_attempts, budget.retries, budget.refusals) == (10, 3, 1)
}

test "a long calm saves up no more than the burst" {
  var budget = Budget(Allowance { percent: 50, burst: 1 })
  for _ in 0..1000 { budget.note_first_attempt() }
  expect budget.pay_for_retry()
  expect not budget.pay_for_retry()
}

test "a burst of 0 allows no retries" {
  var budget = Budget(Allowance { percent: 100, burst: 0 })
  budget.note_first_attempt()
  expect not budget.pay_for_retry()
}

test "with no allowance, nothing is refused" {
  var budget = Budget(none)
  for _ in 0..1000 { expect budget.pay_for_retry() }
}
