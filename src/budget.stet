// A retry budget: a token bucket that first attempts fill and retries drain.

import json { Json }
import ./numbers { Count }

// Each first attempt earns `percent` hundredths of a retry. At most `burst` retries can be saved
// up, and that's how many there are at the start.
pub data Allowance is Json { percent: Count, burst: Count }

// What one service or client has sent, and may still send. With no allowance, it refuses nothing.
pub type Budget {
  pub readonly allowance: Allowance?,
  pub readonly hundredths: Size,
  pub readonly first_attempts: Size = 0,
  pub readonly retries: Size = 0,
  pub readonly refusals: Size = 0,
  // The retries that a deadline stopped before the budget was asked.
  pub readonly out_of_time: Size = 0,
}
  // However badly things go, retries add no more than the burst and the agreed share of the load.
  claim if @allowance is some(allowed) {
    100 * @retries + @hundredths <= 100 * allowed.burst + allowed.percent * @first_attempts
  }
  // A long calm can't save up for a larger storm.
  claim if @allowance is some(allowed) { @hundredths <= 100 * allowed.burst }
  // Until it has paid for a retry it's full, and so refuses none unless it can't hold one.
  claim if @allowance is some(allowed) and @retries == 0 {
    @hundredths == 100 * allowed.burst and (@refusals == 0 or allowed.burst == 0)
  }
  claim every method { @allowance == old @allowance }

pub fn Budget.new(allowance: Allowance?) -> Budget {
  claim result.allowance == allowance and result.first_attempts == 0 and result.retries == 0
  claim if allowance is some(allowed) { result.hundredths == 100 * allowed.burst }

  Budget { allowance, hundredths: 100 * (allowance?.burst else 0) }
}

pub spec fn Budget.allows_retry(self) -> Bool { @allowance is none or @hundredths >= 100 }

pub fn Budget.note_first_attempt(edit self) {
  claim @first_attempts == old @first_attempts + 1 and @retries == old @retries
  claim if @allowance is some(allowed) {
    @hundredths == min(old @hundredths + allowed.percent, 100 * allowed.burst)
  }

  @first_attempts += 1
  if @allowance is some(allowed) {
    @hundredths = min(@hundredths + allowed.percent, 100 * allowed.burst)
  }
}

pub fn Budget.note_out_of_time(edit self) { @out_of_time += 1 }

// Pays for one retry, or returns false if it can't.
pub fn Budget.pay_for_retry(edit self) -> Bool {
  claim result == (old self).allows_retry()
  claim @retries == old @retries + Int(result) and @first_attempts == old @first_attempts
  claim @hundredths == old @hundredths - if result and @allowance is not none { 100 } else { 0 }

  if @allowance is not none {
    if @hundredths < 100 {
      @refusals += 1
      return false
    }

    @hundredths -= 100
  }

  @retries += 1
  true
}
