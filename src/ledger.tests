test "the burst is there at the start, and ten first attempts at 10% earn another retry" {
  var ledger = Ledger(Allowance { percent: 10, burst: 2 })
  expect ledger.pay_for_retry() and ledger.pay_for_retry()
  for _ in 0..9 { ledger.note_first_attempt() }
  expect not ledger.pay_for_retry()
  ledger.note_first_attempt()
  expect ledger.pay_for_retry()
  expect (ledger.first_attempts, ledger.retries, ledger.refusals) == (10, 3, 1)
}

test "a long calm saves up no more than the burst" {
  var ledger = Ledger(Allowance { percent: 50, burst: 1 })
  for _ in 0..1000 { ledger.note_first_attempt() }
  expect ledger.pay_for_retry()
  expect not ledger.pay_for_retry()
}

test "a burst of 0 allows no retries" {
  var ledger = Ledger(Allowance { percent: 100, burst: 0 })
  ledger.note_first_attempt()
  expect not ledger.pay_for_retry()
}

test "with no allowance, nothing is refused" {
  var ledger = Ledger(none)
  for _ in 0..1000 { expect ledger.pay_for_retry() }
}
