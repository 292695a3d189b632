// How far a group of lanes has got through its users' turns.

part of lane_group

// Whether the users who aren't in the group are as they were.
pub spec fn keeps_queues(
  users: [User],
  pool: Pool,
  before: [User],
  earlier: Pool,
  group: [Share],
) -> Bool {
  users.size == before.size and every seat, user in users {
    user.policy == before[seat].policy
      and (has_share(group, seat)
        or (user == before[seat] and user.packed.items(pool) == user.packed.items(earlier)))
  }
}

spec fn keeps_notes(draft: Draft, before: Draft, group: [Share]) -> Bool {
  draft.shard == before.shard and every user: UserId {
    (shard_of(user) == draft.shard and has_share(group, seat_of(user)))
      or (draft.late(user) == before.late(user)
        and draft.digests_of(user) == before.digests_of(user))
  }
}

// Whether only the entries in this range have changed, and only by being decided.
spec fn only_decides(
  entries: [Entry],
  outcomes: [Outcome],
  before: [Entry],
  earlier: [Outcome],
  first: Int,
  end: Int,
) -> Bool {
  entries.size == before.size == outcomes.size == earlier.size and every place, entry in entries {
    entry.is_like(before[place])
      and (first <= place < end or (entry == before[place] and outcomes[place] == earlier[place]))
  }
}

// Whether the draft would be ready to write, if it had no entries from `limit` on.
pub spec fn is_drafted(draft: Draft, limit: Int) -> Bool {
  draft.is_sound()
    and 0 <= limit <= draft.entries.size == draft.outcomes.size
    and draft.is_placed(draft.entries, limit)
    and draft.skipped_count == skipped_count(draft.entries[..limit])
}

// Whether this is the draft `before`, once the group's part of it is done.
pub spec fn has_drafted(draft: Draft, before: Draft, group: [Share]) -> Bool {
  not group.is_empty()
    and is_drafted(draft, end_of(group))
    and keeps_notes(draft, before, group)
    and only_decides(
      draft.entries,
      draft.outcomes,
      before.entries,
      before.outcomes,
      group[0].first,
      end_of(group),
    )
}

pub spec fn keeps_wake_times(times: [u32], before: [u32], group: [Share]) -> Bool {
  times.size == before.size
    and every seat, time in times { has_share(group, seat) or time == before[seat] }
}

pub spec fn last_wake_time(turn: Turn) -> Int {
  wake_time_of(turn.last_meter(), turn.last_waiting(), turn.limits, turn.until)
}

proof fn same_skips(entries: [Entry], others: [Entry]) {
  require entries.size == others.size,
    every place, entry in entries { entry.is_like(others[place]) }
  claim skipped_count(entries) == skipped_count(others)
}

proof fn stays_drafted(before: Draft, draft: Draft, limit: Int) {
  require is_drafted(before, limit),
    draft.follows(before, 0, 0),
    draft.skipped_count == before.skipped_count
  require draft.is_placed(before.entries, limit)
  require only_decides(
    draft.entries,
    draft.outcomes,
    before.entries,
    before.outcomes,
    0,
    before.entries.size,
  )
  claim is_drafted(draft, limit)
}

pub proof fn one_more_drafted(before: Draft, draft: Draft, share: Share, turn: Turn) {
  require is_drafted(before, share.first), draft.follows(before, turn.user, share.first)
  require only_decides(
    draft.entries,
    draft.outcomes,
    before.entries,
    before.outcomes,
    0,
    before.entries.size,
  )
  require is_before_own(before.shard, before.entries, share.first, turn.user)
  require share.count == turn.entries.size, are_decided(draft.entries, draft.outcomes, share, turn)
  require draft.skipped_count == before.skipped_count + skipped_count(turn.entries)
  claim is_drafted(draft, share.end())

  same_skips(draft.entries[..share.first], before.entries[..share.first])
}

pub spec fn is_consecutive(group: [Share]) -> Bool {
  not group.is_empty() and every lane, share in group {
    (lane == 0 or share.first == group[lane - 1].end())
      and every earlier in 0..lane { group[earlier].end() <= share.first }
  }
}

// Where the entries of the first `count` lanes end.
pub spec fn boundary(group: [Share], count: Int) -> Int {
  if 0 <= count < group.size { group[count].first } else { end_of(group) }
}

pub spec fn is_group(group: [Share], turns: [Turn], seat_count: Int, draft: Draft) -> Bool {
  turns.size == group.size
    and is_consecutive(group)
    and is_distinct(group)
    and every lane, share in group {
      share.seat < seat_count
        and turns[lane].is_valid()
        and turns[lane].user == user_at(draft.shard, share.seat)
        and share.count == turns[lane].entries.size
        and is_before_own(draft.shard, draft.entries, share.first, turns[lane].user)
    }
}

pub spec fn are_plain(turns: [Turn]) -> Bool {
  every turn in turns { turn.is_plain() }
}

pub spec fn has_entries(entries: [Entry], share: Share, turn: Turn) -> Bool {
  share.end() <= entries.size and entries[share.first..share.end()] == turn.entries
}

pub spec fn starts_turn(user: User, all_limits: [Limits], turn: Turn) -> Bool {
  user.policy < all_limits.size
    and all_limits[user.policy] == turn.limits
    and user.meter == turn.meter
}

// Whether `rest` has the lanes of `mask` from `first` on.
spec fn is_rest_of(rest: u64, mask: u64, first: Int) -> Bool {
  every lane in 0..64 {
    has_bit(rest, lane) == (has_bit(mask, lane) and lane >= first)
  }
}

spec fn is_clear(row: Row<lane_count>, at: Time) -> Bool {
  every lane in 0..lane_count { row.kind[lane] == codes.tick and row.at[lane] == at }
}

spec fn has_loaded(
  row: Row<lane_count>,
  before: Row<lane_count>,
  step: Int,
  lane: Int,
  turns: [Turn],
  is_done: Bool,
) -> Bool {
  require 0 <= lane < lane_count

  if is_done and lane < turns.size and step < turns[lane].entries.size {
    has_event(row, lane, turns[lane], step)
  } else {
    row.kind[lane] == before.kind[lane] and row.at[lane] == before.at[lane]
  }
}

spec fn has_verdicts(row: Row<lane_count>, step: Int, turns: [Turn]) -> Bool {
  turns.size <= lane_count
    and (every lane, turn in turns {
      has_verdict(row, lane, turn, step) and row.kind[lane] == turn.kind(step)
    })
    and every lane in 0..64 {
      has_bit(row.waiting_lanes, lane) == (lane < turns.size and turns[lane].is_held(step))
    }
}

spec fn is_stored(user: User, wake_time: u32, lanes: Lanes<lane_count>, lane: Int) -> Bool {
  0 <= lane < lane_count
    and user.meter == lanes.meter(lane)
    and wake_time == user.wake_time(lanes.due[lane], lanes.lifetime_in(lane))
}

// Whether the user has no digest or visit, and nothing from an earlier batch gets too old.
spec fn is_uneventful(turn: Turn) -> Bool {
  turn.ending(0).status == codes.waiting
    and (turn.waiting.is_empty() or turn.waiting[0].at + turn.limits.lifetime > turn.until)
}

// Whether the waits of the first `count` lanes have been ended.
pub spec fn has_ended(
  users: [User],
  pool: Pool,
  draft: Draft,
  group: [Share],
  turns: [Turn],
  count: Int,
) -> Bool {
  turns.size == group.size
    and are_apart(users, pool)
    and is_drafted(draft, boundary(group, count))
    and every lane, turn in turns {
      seat = group[lane].seat
      seat < users.size
        and if lane < count {
          users[seat].packed.items(pool) == turn.waiting_before(0)
            and is_noted(draft, turn, turn.entries.size)
        } else {
          users[seat].is_unreported(pool, draft, turn)
        }
    }
}

proof fn uneventful_steps(turn: Turn, count: Int) {
  require turn.is_plain(), turn.ending(0).status == codes.waiting, 0 <= count <= turn.entries.size
  claim turn.ending(count).status == codes.waiting
  claim turn.digests_before(count) == turn.digests_before(0),
    skipped_count(turn.entries[..count]) == 0

  if count > 0 { uneventful_steps(turn, count - 1) }
}

proof fn skip_uneventful(
  users: [User],
  pool: Pool,
  draft: Draft,
  group: [Share],
  turns: [Turn],
  from: Int,
  to: Int,
) {
  require is_group(group, turns, users.size, draft),
    0 <= from <= to <= group.size,
    has_ended(users, pool, draft, group, turns, from),
    are_plain(turns)
  require every lane in from..to {
    is_uneventful(turns[lane])
      and are_decided(draft.entries, draft.outcomes, group[lane], turns[lane])
  }

  claim has_ended(users, pool, draft, group, turns, to)
  decreases to - from

  if from < to {
    turn = turns[to - 1]
    skip_uneventful(users, pool, draft, group, turns, from, to - 1)
    all_are_kept(turn, turn.waiting)
    uneventful_steps(turn, turn.entries.size)
    one_more_drafted(draft, draft, group[to - 1], turn)
  }
}

proof fn one_more_ended(
  before: [User],
  earlier_pool: Pool,
  earlier: Draft,
  users: [User],
  pool: Pool,
  draft: Draft,
  group: [Share],
  turns: [Turn],
  lane: Int,
) {
  require is_group(group, turns, before.size, earlier), 0 <= lane < group.size

  spec share = group[lane]
  spec turn = turns[lane]

  require has_ended(before, earlier_pool, earlier, group, turns, lane)
  require draft.entries == earlier.entries,
    draft.outcomes == earlier.outcomes,
    are_decided(draft.entries, draft.outcomes, share, turn)
  require is_noted(draft, turn, share.count), draft.follows(earlier, turn.user, share.first)
  require draft.skipped_count == earlier.skipped_count + skipped_count(turn.entries)
  require changes_one_queue(users, pool, before, earlier_pool, share.seat)
  require users[share.seat].packed.items(pool) == turn.waiting_before(0)

  claim has_ended(users, pool, draft, group, turns, lane + 1)
  claim keeps_queues(users, pool, before, earlier_pool, group), keeps_notes(draft, earlier, group)

  one_more_drafted(earlier, draft, share, turn)
}

// Whether the queues have what's left waiting before this step, and by the first `count` lanes in
// it.
spec fn has_queued(
  users: [User],
  pool: Pool,
  group: [Share],
  turns: [Turn],
  step: Int,
  count: Int,
) -> Bool {
  turns.size == group.size and are_apart(users, pool) and every lane, turn in turns {
    seat = group[lane].seat
    seat < users.size
      and users[seat].packed.items(pool)
        == turn.waiting_before(min(step + Int(lane < count), turn.entries.size))
  }
}

proof fn skip_unheld(
  users: [User],
  pool: Pool,
  group: [Share],
  turns: [Turn],
  step: Int,
  from: Int,
  to: Int,
) {
  require 0 <= step,
    0 <= from <= to <= turns.size,
    has_queued(users, pool, group, turns, step, from)
  require every lane in from..to { not turns[lane].is_held(step) }
  claim has_queued(users, pool, group, turns, step, to)
}
