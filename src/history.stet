// The record of a run. The engine writes it, and the report is worked out from it.

import ./budget { Budget }
import ./call { Call }
import ./plan { LinkId }

pub type CallId = index of History.calls
pub type AttemptId = index of History.attempts

// Both lists are in the order that things began, so a parent comes before its children.
pub data History {
  calls: List<CallRecord> = [],
  attempts: List<Attempt> = [],
  // One for each of the plan's nodes.
  budgets: List<Budget>,
}

pub data CallRecord {
  call: Call,
  link: LinkId,
  // The attempt whose job made this call, or none for an original request.
  parent: AttemptId?,
  opened_ms: Int,
}

// One attempt of a call, and the job that it became at the service.
pub data Attempt {
  call: CallId,
  number: Size,
  sent_ms: Int,
  // When it got a worker, finished its own work, and replied. For a rejected one, all are sent_ms.
  started_ms: Int,
  worked_ms: Int,
  replied_ms: Int,
  calls_made: Size = 0,
  calls_ended: Size = 0,
  is_rejected: Bool = false,
  is_ok: Bool = true,
  // Whether its sender was still waiting for the reply.
  was_in_time: Bool = false,
}

pub fn Attempt.work_ms(self) -> Int { @worked_ms - @started_ms }
