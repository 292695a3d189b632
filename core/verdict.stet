// Works out what became of a notification that was held.

import ./codes { ReasonCode, StatusCode }
import ./policy { Span, Time }

// A decision, as a lane holds it.
pub data Verdict { status: StatusCode, reason: ReasonCode, at: Time }

// The next thing that happens to all of a user's waiting notifications, with the status that it
// gives them. That's `digested` for a digest and `expired` for a visit. If the batch has neither,
// it's the batch's end, and they're still `waiting`.
pub data Ending { status: StatusCode, at: Time }

// Takes the verdict that a notification got when it arrived, and returns the one that it has after
// the ending. `start` is when the batch began, which only matters if the lifetime was cut then.
pub inline fn Verdict.after(self, ending: Ending, lifetime: Span, start: Time) -> Verdict {
  expires_at = max(@at + lifetime, start)
  if @status == codes.sent {
    self
  } else if expires_at <= ending.at {
    Verdict { status: codes.expired, reason: codes.too_old, at: expires_at }
  } else if ending.status == codes.waiting {
    self
  } else {
    reason = if ending.status == codes.expired { codes.seen_in_app } else { @reason }
    Verdict { status: ending.status, reason, at: ending.at }
  }
}

// A request that drops a notification, with the reason that it gives.
pub data Drop { reason: ReasonCode, at: Time }

// Like `after`, for a notification that was held, and is dropped before it has an ending.
pub fn Verdict.after_drop(self, drop: Drop, lifetime: Span, start: Time) -> Verdict {
  expires_at = max(@at + lifetime, start)
  if expires_at <= drop.at {
    Verdict { status: codes.expired, reason: codes.too_old, at: expires_at }
  } else {
    Verdict { status: codes.expired, reason: drop.reason, at: drop.at }
  }
}
