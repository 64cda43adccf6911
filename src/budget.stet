// A retry budget: a token bucket that first attempts fill and retries drain.

import json { Json }
import ./numbers { Count }

// Each first attempt earns `percent` hundredths of a retry. At most `burst` retries can be saved
// up, and that's how many there are at the start.
pub data Allowance is Json { percent: Count, burst: Count }

// With no allowance, it refuses nothing.
pub type Budget { pub readonly allowance: Allowance?, pub readonly hundredths: Size }
  // A long calm can't save up for a larger storm.
  claim if @allowance is some(allowed) { @hundredths <= 100 * allowed.burst }
  claim every method { @allowance == old @allowance }

pub fn Budget.new(allowance: Allowance?) -> Budget {
  claim result.allowance == allowance
  claim if allowance is some(allowed) { result.hundredths == 100 * allowed.burst }

  Budget { allowance, hundredths: 100 * (allowance?.burst else 0) }
}

pub spec fn Budget.allows_retry(self) -> Bool { @allowance is none or @hundredths >= 100 }

// Adds what one first attempt earns.
pub fn Budget.earn(edit self) {
  claim if @allowance is some(allowed) {
    @hundredths == min(old @hundredths + allowed.percent, 100 * allowed.burst)
  }

  if @allowance is some(allowed) {
    @hundredths = min(@hundredths + allowed.percent, 100 * allowed.burst)
  }
}

// Pays for one retry, or returns false if it can't.
pub fn Budget.pay(edit self) -> Bool {
  claim result == (old self).allows_retry()
  claim @hundredths == old @hundredths - if result and @allowance is not none { 100 } else { 0 }

  if @allowance is none { return true }
  if @hundredths < 100 { return false }
  @hundredths -= 100
  true
}
