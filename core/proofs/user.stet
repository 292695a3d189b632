// How much of a user's turn is in their queue and the draft, and how users share a pool.

part of user

pub spec fn User.is_unreported(self, pool: Pool, draft: Draft, turn: Turn) -> Bool {
  @packed.items(pool) == turn.waiting
    and draft.late(turn.user) == []
    and draft.digests_of(turn.user) == []
}

// Whether what was waiting, and the first `count` steps, have been noted or queued.
pub spec fn User.is_reported(self, pool: Pool, draft: Draft, turn: Turn, count: Int) -> Bool {
  @packed.items(pool) == turn.waiting_before(count)
    and is_noted(draft, turn, count)
    and draft.can_add(turn.user)
}

pub spec fn is_noted(draft: Draft, turn: Turn, count: Int) -> Bool {
  draft.late(turn.user) == turn.late_decisions(turn.waiting)
    and draft.digests_of(turn.user) == turn.digests_before(count)
}

// Whether the entry at `place` is still this step's, and now has its verdict.
pub spec fn is_decided(
  entries: [Entry],
  outcomes: [Outcome],
  place: Int,
  turn: Turn,
  step: Int,
) -> Bool {
  0 <= place < entries.size == outcomes.size
    and 0 <= step < turn.entries.size
    and entries[place].is_like(turn.entries[step])
    and (not turn.entries[step].is_notification()
      or (entries[place].at == turn.verdict(step).at
        and outcomes[place] == outcome_of(turn.verdict(step).status, turn.verdict(step).reason)))
}

pub spec fn are_decided(entries: [Entry], outcomes: [Outcome], share: Share, turn: Turn) -> Bool {
  every place in share.first..share.end() {
    is_decided(entries, outcomes, place, turn, place - share.first)
  }
}

// Whether the user has had the whole of their turn.
pub spec fn User.has_had(self, turn: Turn, pool: Pool, draft: Draft, share: Share) -> Bool {
  @meter == turn.last_meter()
    and @packed.items(pool) == turn.last_waiting()
    and is_noted(draft, turn, turn.entries.size)
    and are_decided(draft.entries, draft.outcomes, share, turn)
}

pub spec fn skipped_count(entries: [Entry]) -> Int {
  entries.count(entry => not entry.is_notification())
}

spec fn too_old(turn: Turn, items: [Item]) -> [Decision] {
  items.map(item => {
    at = min(max(item.at + turn.limits.lifetime, turn.start), policy.last_time)
    Decision { id: item.id, user: turn.user, at: u32(at), status: :expired, reason: :too_old }
  })
}

// The oldest items get too old, and the rest share the turn's first ending.
proof fn old_items_end(turn: Turn, count: Int) {
  require turn.is_valid(), turn.spares(turn.waiting), 0 <= count <= turn.waiting.size

  spec ending = turn.ending(0)
  spec cut = min(count_until(turn.waiting, ending.at - turn.limits.lifetime), count)
  spec rest = turn.waiting[cut..count]
  spec is_digest = ending.status == codes.digested
  spec late = turn.late_decisions(turn.waiting[..count])

  claim late
    == too_old(turn, turn.waiting[..cut])
      + if ending.status == codes.waiting {
        []
      } else {
        rest.map(item => ended_by(item, turn.user, is_digest, ending.at))
      }

  claim turn.kept(turn.waiting[..count]) == if ending.status == codes.waiting { rest } else { [] }
  claim turn.late_digests(turn.waiting[..count])
    == if is_digest and cut < count {
      [Bundle { at: ending.at, notifications: rest.map(item => item.notification()) }]
    } else {
      []
    }

  ending_is_in_range(turn, 0)
  if count > 0 { old_items_end(turn, count - 1) }
}

// Whether each user's queue is in the pool, and shares no bytes with another's.
pub spec fn are_apart(users: [User], pool: Pool) -> Bool {
  pool.is_sound()
    and pool.used_size == users.sum(user => user.packed.extent.size())
    and pool.extent_count == users.count(user => not user.packed.is_empty())
    and (every user in users { user.packed.is_in(pool) })
    and every seat, user in users {
      every other_seat, other in users {
        seat == other_seat or user.packed.extent.is_apart_from(other.packed.extent)
      }
    }
}

pub spec fn changes_one_queue(
  users: [User],
  pool: Pool,
  before: [User],
  earlier: Pool,
  changed: Int,
) -> Bool {
  are_apart(users, pool) and users.size == before.size and every seat, user in users {
    user.policy == before[seat].policy
      and (seat == changed
        or (user == before[seat] and user.packed.items(pool) == user.packed.items(earlier)))
  }
}

pub proof fn queue_replaced(before: [User], earlier: Pool, users: [User], pool: Pool, seat: Int) {
  require are_apart(before, earlier),
    0 <= seat < users.size == before.size,
    users == before.with_item_at(seat, users[seat])
  require users[seat].packed.follows(pool, before[seat].packed, earlier),
    users[seat].policy == before[seat].policy
  claim changes_one_queue(users, pool, before, earlier, seat)
}

pub proof fn one_more_user(users: [User], before: Pool, pool: Pool, user: User) {
  require are_apart(users, before), user.packed.follows(pool, Queue(), before)
  claim are_apart(users + [user], pool)
  claim every each in users { each.packed.items(pool) == each.packed.items(before) }
}
