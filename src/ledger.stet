// One sender's tally of its first attempts and retries, which is kept in step with its budget.

import ./budget { Allowance, Budget }

pub type Ledger {
  pub readonly budget: Budget,
  pub readonly first_attempts: Size = 0,
  // The retries that the budget paid for, and those that it refused.
  pub readonly retries: Size = 0,
  pub readonly refusals: Size = 0,
  // The retries that a deadline stopped before the budget was asked.
  pub readonly out_of_time: Size = 0,
}
  // However badly things go, retries add no more than the burst and the agreed share of the load.
  claim if @budget.allowance is some(allowed) {
    100 * @retries + @budget.hundredths <= 100 * allowed.burst + allowed.percent * @first_attempts
  }
  // Until a budget has paid for a retry it's full, and so refuses none unless it can't hold one.
  claim if @budget.allowance is some(allowed) and @retries == 0 {
    @budget.hundredths == 100 * allowed.burst and (@refusals == 0 or allowed.burst == 0)
  }
  claim every method { @budget.allowance == old @budget.allowance }

pub fn Ledger.new(allowance: Allowance?) -> Ledger {
  claim result.budget.allowance == allowance and result.first_attempts == 0 and result.retries == 0

  Ledger { budget: Budget(allowance) }
}

pub fn Ledger.note_first_attempt(edit self) {
  claim @first_attempts == old @first_attempts + 1 and @retries == old @retries
  claim if @budget.allowance is some(allowed) {
    @budget.hundredths == min(old @budget.hundredths + allowed.percent, 100 * allowed.burst)
  }

  @first_attempts += 1
  @budget.earn()
}

pub fn Ledger.note_out_of_time(edit self) { @out_of_time += 1 }

// Has the budget pay for one retry, or returns false if it refuses.
pub fn Ledger.pay_for_retry(edit self) -> Bool {
  claim result == (old @budget).allows_retry()
  claim @retries == old @retries + Int(result) and @first_attempts == old @first_attempts
  claim @budget.hundredths
    == old @budget.hundredths - if result and @budget.allowance is not none { 100 } else { 0 }

  is_paid = @budget.pay()
  if is_paid { @retries += 1 } else { @refusals += 1 }
  is_paid
}
