// Counts how original requests ended.

import json { Json }
import ./call { Call }

pub type Outcomes {
  pub readonly total: Size = 0,
  pub readonly succeeded: Size = 0,
  pub readonly failed: Size = 0,
  pub readonly timed_out: Size = 0,
}
  claim @total == @succeeded + @failed + @timed_out

pub Outcomes is Json
pub Outcomes is Equal

pub fn Outcomes.new() -> Outcomes { Outcomes {} }

pub fn Outcomes.add(edit self, request: Call) {
  claim @total == old @total + 1
  claim @succeeded == old @succeeded + Int(request.state == :ended(:success))
  claim @failed == old @failed + Int(request.state == :ended(:failure))
  claim @timed_out == old @timed_out + Int(request.state == :ended(:timeout))

  :ended(outcome) = request.state else panic("a run ends only after all of its requests have")
  @total += 1
  match outcome {
    :success => @succeeded += 1
    :failure => @failed += 1
    :timeout => @timed_out += 1
  }
}
