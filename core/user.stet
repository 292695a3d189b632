// What's kept for one user between batches.

part proofs/user

import ./codes { Outcome, outcome_of }
import ./draft { Draft, ended_by }
import ./entry { Entry }
import ./intake { UserId }
import ./limits { Limits, not_ever }
import ./meter { Meter }
import ./policy { Span, Time }
import ./policy_table { PolicyIndex }
import ./pool { Pool }
import ./queue { Item, Queue, count_until, describe }
import ./report { Decision }
import ./shares { Share }
import ./turn { Bundle, Turn, ending_is_in_range, expiry_moves, has_counted, is_counted_at }
import ./verdict { Ending }

// This takes 64 bytes, which is the size of a cache line.
pub data User { policy: PolicyIndex, meter: Meter = Meter {}, waiting: Queue = Queue() }

// Makes the meter agree with `waiting` and the policy's lifetime.
pub fn User.recount_waiting(edit self, pool: Pool, limits: Limits) {
  proved require pool.is_sound(), @waiting.is_in(pool)
  claim @policy == old @policy, @waiting == old @waiting, @meter.has_spent_as(old @meter)
  claim has_counted(@meter, @waiting.items(pool), limits.lifetime)

  spec items = @waiting.items(pool)
  var meter = Meter { ..@meter, waiting_until: 0, reply_waiting_until: 0 }
  @waiting.each(pool, (index, item) => {
    invariant 0 <= index <= items.size,
      meter.has_spent_as(@meter),
      has_counted(meter, items[..index], limits.lifetime)

    meter.hold(limits, item.is_reply(), item.at)
  })

  @meter = meter
}

// The same when the policy changes. The meter's deadlines only have to be moved from one lifetime
// to the other, so this doesn't read the queue.
pub fn User.change_lifetime(edit self, pool: Pool, from: Span, to: Limits, now: ProofOnly<Time>) {
  spec items = (old @waiting).items(pool)

  proved require pool.is_sound(), @waiting.is_in(pool), is_counted_at(@meter, items, from, now)
  claim @policy == old @policy, @waiting == old @waiting, @meter.has_spent_as(old @meter)
  claim has_counted(@meter, items, to.lifetime)

  // A deadline of 0 means that there's none, unless the oldest item's is 0 too.
  earliest = @waiting.oldest_at + from
  if @waiting.is_empty() or earliest == 0 { return @recount_waiting(pool, to) }

  // A deadline that's really an item's is no earlier than the oldest's.
  proof expiry_moves(items, from, to.lifetime, false, now)
  proof expiry_moves(items, from, to.lifetime, true, now)
  Meter { waiting_until, reply_waiting_until, .. } = @meter
  @meter.waiting_until = waiting_until - from + to.lifetime
  @meter.reply_waiting_until = if reply_waiting_until < earliest {
    0
  } else {
    reply_waiting_until - from + to.lifetime
  }
}

// Reports those of the earlier batches' notifications that have stopped waiting. `place` is that of
// the user's first entry in the draft. `start` is when the batch began, which only matters if the
// lifetime was cut then. None of them may be dropped.
pub fn User.end_waits(
  edit self,
  edit pool: Pool,
  user: UserId,
  ending: Ending,
  lifetime: Span,
  start: Time,
  place: Size,
  edit draft: Draft,
  turn: ProofOnly<Turn>,
) {
  spec is_first = (old self).is_unreported(old pool, old draft, turn) and ending == turn.ending(0)
  proved require pool.is_sound(), @waiting.is_in(pool), draft.is_sound(), turn.is_valid()
  proved require turn.spares(turn.waiting)
  proved require user == turn.user, lifetime == turn.limits.lifetime, start == turn.start
  proved require @waiting.is_empty()
    or (@is_unreported(pool, draft, turn) and ending == turn.ending(0))
  claim @waiting.follows(pool, old @waiting, old pool), draft.follows(old draft, user, place)
  claim if is_first { @is_reported(pool, draft, turn, 0) }
  claim if (old @waiting).is_empty() { identical(draft, old draft) }
  claim if (old @waiting).is_empty() or ending.status != codes.waiting { @waiting.is_empty() }

  spec all = @waiting.items(pool)
  proof describe(@waiting, pool)
  @waiting.remove_until(edit pool, Int(ending.at) - lifetime, (index, item) => {
    invariant 0 <= index <= all.size, draft.follows(old draft, user, place)
    invariant if index == 0 { identical(draft, old draft) } else { draft.can_expire(user) }
    invariant draft.late(user) == (old draft).late(user) + too_old(turn, all[..index])
    invariant draft.digests_of(user) == (old draft).digests_of(user)

    at = max(item.at + lifetime, start)
    draft.add_late(place, user, item.notification(), at, outcome_of(codes.expired, codes.too_old))
  })

  proof describe(@waiting, pool)
  proof if is_first { old_items_end(turn, all.size) }
  if ending.status == codes.waiting or @waiting.is_empty() { return }
  draft.add_queue(place, user, @waiting, pool, ending.status == codes.digested, ending.at)
  @waiting.clear(edit pool)
}

// When the next digest or expiry is due, or `not_ever`.
pub inline fn User.wake_time(self, digest_due: u32, lifetime: Span) -> u32 {
  if @waiting.is_empty() { not_ever } else { min(digest_due, @waiting.oldest_at + lifetime) }
}

pub fn User.wake_time_from(self, limits: Limits, now: Time) -> u32 {
  @wake_time(@meter.digest_due(limits, now), limits.lifetime)
}
