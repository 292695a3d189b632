// What's kept for one user between batches.

part proofs/user

import ./codes { Outcome, outcome_of }
import ./draft { Draft, ended_by }
import ./entry { Entry }
import ./intake { UserId }
import ./limits { Limits, not_ever }
import ./meter { Meter }
import ./policy { Span, Time }
import ./policy_table { PolicyIndex }
import ./pool { Pool }
import ./queue { Item, Queue, count_until, describe }
import ./report { Decision }
import ./shares { Share }
import ./turn { Bundle, Turn, ending_is_in_range }
import ./verdict { Ending }

// This takes 64 bytes, which is the size of a cache line.
pub data User {
  policy: PolicyIndex,
  meter: Meter = Meter {},

  // What they have waiting, unless it's in a backlog. `Queues` answers for both forms.
  packed: Queue = Queue(),
}

// Reports those of the earlier batches' notifications that have stopped waiting. `place` is that of
// the user's first entry in the draft. `start` is when the batch began, which only matters if the
// lifetime was cut then. None of them may be dropped.
pub fn User.end_waits(
  edit self,
  edit pool: Pool,
  user: UserId,
  ending: Ending,
  lifetime: Span,
  start: Time,
  place: Size,
  edit draft: Draft,
  turn: ProofOnly<Turn>,
) {
  spec is_first = (old self).is_unreported(old pool, old draft, turn) and ending == turn.ending(0)
  proved require pool.is_sound(), @packed.is_in(pool), draft.is_sound(), turn.is_valid()
  proved require turn.spares(turn.waiting)
  proved require user == turn.user, lifetime == turn.limits.lifetime, start == turn.start
  proved require @packed.is_empty()
    or (@is_unreported(pool, draft, turn) and ending == turn.ending(0))
  claim @packed.follows(pool, old @packed, old pool), draft.follows(old draft, user, place)
  claim if is_first { @is_reported(pool, draft, turn, 0) }
  claim if (old @packed).is_empty() { identical(draft, old draft) }
  claim if (old @packed).is_empty() or ending.status != codes.waiting { @packed.is_empty() }

  spec all = @packed.items(pool)
  proof describe(@packed, pool)
  @packed.remove_until(edit pool, Int(ending.at) - lifetime, (index, item) => {
    invariant 0 <= index <= all.size, draft.follows(old draft, user, place)
    invariant if index == 0 { identical(draft, old draft) } else { draft.can_expire(user) }
    invariant draft.late(user) == (old draft).late(user) + too_old(turn, all[..index])
    invariant draft.digests_of(user) == (old draft).digests_of(user)

    at = max(item.at + lifetime, start)
    draft.add_late(place, user, item.notification(), at, outcome_of(codes.expired, codes.too_old))
  })

  proof describe(@packed, pool)
  proof if is_first { old_items_end(turn, all.size) }
  if ending.status == codes.waiting or @packed.is_empty() { return }
  draft.add_queue(place, user, @packed, pool, ending.status == codes.digested, ending.at)
  @packed.clear(edit pool)
}

// When the next digest or expiry is due, or `not_ever`.
pub inline fn User.wake_time(self, digest_due: u32, lifetime: Span) -> u32 {
  if @packed.is_empty() { not_ever } else { min(digest_due, @packed.oldest_at + lifetime) }
}

pub fn User.wake_time_from(self, limits: Limits, now: Time) -> u32 {
  @wake_time(@meter.digest_due(limits, now), limits.lifetime)
}
