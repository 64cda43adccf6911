// What can happen in a run, and the order in which it does.

import random
import ./history { AttemptId, CallId }

// Replies are events, and not direct calls, so that a deep graph needs no deep stack.
pub type Action =
  | begin_fault(Size)
  | end_fault(Size)
  | time_out(AttemptId)
  | reply(AttemptId)
  | end_work(AttemptId)
  | send(CallId)

// Only a `send` has a turn. The other actions have 0, so that they come before it.
pub data Event { at_ms: Int, action: Action, turn: u64 = 0 }

// The order of actions within a millisecond. Sending comes last, so that a worker that's freed can
// take an attempt that arrives at the same time.
fn Action.rank(self) -> (Int, Int) {
  match self {
    :begin_fault(index) => (0, index)
    :end_fault(index) => (1, index)
    :time_out(id) => (2, Int(id))
    :reply(id) => (3, Int(id))
    :end_work(id) => (4, Int(id))
    :send(id) => (5, Int(id))
  }
}

pub fn is_sooner(a: Event, b: Event) -> Bool {
  if a.at_ms != b.at_ms { return a.at_ms < b.at_ms }
  if a.turn != b.turn { a.turn < b.turn } else { a.action.rank() < b.action.rank() }
}

// Where an original request's attempts come among those of one millisecond. Workers are freed
// first, so in any fixed order the same callers would always take the room in a full queue. A
// request's calls share its turn, so that a hop that takes no time doesn't lose it its place.
pub fn turn_of(seed: Int, request: Size, at_ms: Int) -> u64 {
  // The streams from 0 up are the nodes'.
  var millisecond = random.stream(seed, -1 - at_ms)
  var dice = random.stream(millisecond.next(), request)
  dice.next()
}
