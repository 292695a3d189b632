// What's kept for one user between batches.

import ./batch { NotificationId, UserId }
import ./codes { Reason }
import ./limits { Limits, not_ever }
import ./meter { Meter }
import ./policy { Span, Time }
import ./policy_table { PolicyIndex }
import ./report { Report }
import ./verdict { Ending, Verdict }

// A queue that's longer than this gives its memory back when it's emptied, so that a user doesn't
// keep the room that one popular post took.
const long_queue = 1024

// A notification that was still waiting at the end of a batch.
pub data Held { id: NotificationId, at: Time, is_reply: Bool, reason: Reason }

// `waiting` is oldest first, which is also the order in which its notifications expire.
pub data User { policy: PolicyIndex, meter: Meter = Meter {}, waiting: Deque<Held> = Deque() }

// Makes the meter agree with `waiting` and the policy's lifetime.
pub fn User.recount_waiting(edit self, limits: Limits) {
  @meter.waiting_until = 0
  @meter.reply_waiting_until = 0
  for held in @waiting { @meter.hold(limits, held.is_reply, held.at) }
}

// Reports those of the earlier batches' notifications that have stopped waiting.
pub fn User.end_waits(
  edit self,
  id: UserId,
  ending: Ending,
  lifetime: Span,
  start: Time,
  edit report: Report,
) {
  was_long = @waiting.size > long_queue
  while @waiting.first() is some(held) {
    before = Verdict { status: codes.waiting, reason: held.reason.code(), at: held.at }
    verdict = before.after(ending, lifetime, start)
    if verdict.status == codes.waiting { return }
    report.add(id, held.id, verdict)
    @waiting.pop_front()
  }

  if was_long { @waiting.shrink_to_fit() }
}

// When the next digest or expiry is due, or `not_ever`.
pub fn User.wake_time(self, digest_due: u32, lifetime: Span) -> u32 {
  oldest = @waiting.first() else return not_ever
  min(digest_due, oldest.at + lifetime)
}

pub fn User.wake_time_from(self, limits: Limits, now: Time) -> u32 {
  @wake_time(@meter.digest_due(limits, now), limits.lifetime)
}
