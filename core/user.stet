// What's kept for one user between batches.

import ./batch { UserId }
import ./codes
import ./draft { Draft }
import ./limits { Limits, not_ever }
import ./meter { Meter }
import ./policy { Span, Time }
import ./policy_table { PolicyIndex }
import ./pool { Pool }
import ./queue { Queue }
import ./verdict { Ending }

// This takes 64 bytes, which is the size of a cache line.
pub data User { policy: PolicyIndex, meter: Meter = Meter {}, waiting: Queue = Queue() }

// Makes the meter agree with `waiting` and the policy's lifetime.
pub fn User.recount_waiting(edit self, pool: Pool, limits: Limits) {
  var meter = Meter { ..@meter, waiting_until: 0, reply_waiting_until: 0 }
  @waiting.each(pool, (_, item) => meter.hold(limits, item.is_reply(), item.at))
  @meter = meter
}

// Reports those of the earlier batches' notifications that have stopped waiting. `place` is that of
// the user's first entry in the draft. `start` is when the batch began, which only matters if the
// lifetime was cut then.
pub fn User.end_waits(
  edit self,
  edit pool: Pool,
  user: UserId,
  ending: Ending,
  lifetime: Span,
  start: Time,
  place: Size,
  edit draft: Draft,
) {
  @waiting.remove_until(edit pool, Int(ending.at) - lifetime, (_, item) => {
    draft.add_too_old(place, user, item.id, max(item.at + lifetime, start))
  })

  if ending.status == codes.waiting or @waiting.is_empty() { return }
  draft.add_queue(place, user, @waiting, pool, ending.status == codes.digested, ending.at)
  @waiting.clear(edit pool)
}

// When the next digest or expiry is due, or `not_ever`.
pub inline fn User.wake_time(self, digest_due: u32, lifetime: Span) -> u32 {
  if @waiting.is_empty() { not_ever } else { min(digest_due, @waiting.oldest_at + lifetime) }
}

pub fn User.wake_time_from(self, limits: Limits, now: Time) -> u32 {
  @wake_time(@meter.digest_due(limits, now), limits.lifetime)
}
