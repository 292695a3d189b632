// Takes a group of users through the lanes, one in each. It loads their state and entries, and then
// stores what the lanes have decided in the draft and the queues.

part proofs/lane_group

import masks
import ./batch { Batch }
import ./codes { Outcome, outcome_of, status_in }
import ./draft { Draft, is_before_own }
import ./entry { Entry }
import ./intake { UserId }
import ./lanes { Lanes, Row, has_event, has_run, has_verdict }
import ./limits { Limits }
import ./policy { Span, Time }
import ./pool { Pool }
import ./queue { Item, describe }
import ./seating { seat_of, shard_of, user_at }
import ./shares { Share, end_of, has_share, is_distinct }
import ./turn { Turn, all_are_kept, item_can_follow, last_due, one_more_step, wake_time_of }
import ./user {
  User, are_apart, are_decided, changes_one_queue, is_noted, queue_replaced, skipped_count,
}
import ./verdict { Ending }

// These are two AVX-512 vectors, so that one's step can go ahead while the other's waits.
pub const lane_count = 32

// The group's busiest user has to be first, and all their queues have to be packed. `lanes` and
// `rows` are scratch space.
pub fn run(
  group: [Share],
  edit users: [User],
  edit pool: Pool,
  edit wake_times: [u32],
  all_limits: [Limits],
  batch: Batch,
  edit lanes: Lanes<lane_count>,
  edit rows: List<Row<lane_count>>,
  edit draft: Draft,
  turns: ProofOnly<List<Turn>>,
) {
  require 1 <= group.size <= lane_count, wake_times.size == users.size
  proved require is_group(group, turns, users.size, draft), are_plain(turns)
  proved require has_ended(users, pool, draft, group, turns, 0)
  proved require every lane, share in group {
    group[group.size - 1].count <= share.count <= group[0].count
      and turns[lane].start == batch.start
      and turns[lane].until == batch.until
      and turns[lane].limits.has_whole_buzzes()
      and starts_turn(users[share.seat], all_limits, turns[lane])
      and has_entries(draft.entries, share, turns[lane])
  }

  claim are_apart(users, pool), keeps_queues(users, pool, old users, old pool, group)
  claim has_drafted(draft, old draft, group), keeps_wake_times(wake_times, old wake_times, group)
  claim every lane, share in group {
    users[share.seat].has_had(turns[lane], pool, draft, share)
      and wake_times[share.seat] == last_wake_time(turns[lane])
  }

  if rows.size < group[0].count { rows.grow_to(group[0].count, Row<lane_count>.ticks(0)) }
  edit steps = rows[..group[0].count]
  if group.size < lane_count or group[lane_count - 1].count < steps.size {
    for index, edit row in steps {
      invariant every earlier in 0..index { is_clear(steps[earlier], batch.until) }

      row.clear(batch.until)
    }
  }

  outdated = load_users(group, users, pool, all_limits, batch.until, edit lanes, turns)
  load_entries(group, draft.entries, edit steps, turns)
  lanes.run(edit steps, batch.start, batch.until, turns)
  prove every lane, turn in turns {
    has_run(lanes, steps, lane, turn) and lanes.lifetime_in(lane) == turn.limits.lifetime
  }

  prove every index, row in steps { has_verdicts(row, index, turns) }

  // Most users have no digest, visit or expiry.
  ending_lanes = (outdated | lanes.ending_lanes) & ((u64(1) << group.size) - 1)
  prove every lane in 0..64 {
    has_bit(ending_lanes, lane)
      == (lane < group.size and (has_bit(outdated, lane) or has_bit(lanes.ending_lanes, lane)))
  }

  prove every lane, turn in turns { has_bit(ending_lanes, lane) or is_uneventful(turn) } by {
    describe(users[group[lane].seat].packed, pool)
  }

  prefetch_queues(group, ending_lanes, users, pool)
  store_verdicts(group, steps, edit draft.entries, edit draft.outcomes, turns)
  proof stays_drafted(old draft, draft, group[0].first)
  end_lanes(group, ending_lanes, lanes, batch.start, edit users, edit pool, edit draft, turns)

  spec ended = (copy users, pool)
  for index, row in steps {
    invariant has_queued(users, pool, group, turns, index, 0),
      keeps_queues(users, pool, ended.0, ended.1, group)

    enqueue(group, row, draft.entries[index..], edit users, edit pool, turns, proof_only(index))
  }

  store_users(group, lanes, edit users, edit wake_times)
  prove every lane, share in group {
    users[share.seat].has_had(turns[lane], pool, draft, share)
      and wake_times[share.seat] == last_wake_time(turns[lane])
  } by {
    last_due(turns[lane])
    describe(users[share.seat].packed, pool)
  }
}

// Ends the waits of the users in `ending_lanes`. The others have nothing to end.
inline fn end_lanes(
  group: [Share],
  ending_lanes: u64,
  lanes: Lanes<lane_count>,
  start: Time,
  edit users: [User],
  edit pool: Pool,
  edit draft: Draft,
  turns: ProofOnly<List<Turn>>,
) {
  proved require group.size <= lane_count,
    is_group(group, turns, users.size, draft),
    are_plain(turns)
  proved require every lane, turn in turns {
    turn.start == start
      and lanes.ending(lane) == turn.ending(0)
      and lanes.lifetime_in(lane) == turn.limits.lifetime
      and (has_bit(ending_lanes, lane) or is_uneventful(turn))
      and are_decided(draft.entries, draft.outcomes, group[lane], turn)
  }

  proved require every lane in group.size..64 { not has_bit(ending_lanes, lane) }
  proved require has_ended(users, pool, draft, group, turns, 0)
  claim has_ended(users, pool, draft, group, turns, group.size)
  claim keeps_queues(users, pool, old users, old pool, group), keeps_notes(draft, old draft, group)

  spec var done = 0
  var rest = ending_lanes
  while rest != 0 {
    invariant 0 <= done <= group.size, is_rest_of(rest, ending_lanes, done)
    invariant has_ended(users, pool, draft, group, turns, done)

    lane = masks.first_set_bit(rest)
    prove done <= lane < group.size, has_bit(ending_lanes, lane)
    prove every skipped in done..lane {
      not has_bit(rest, skipped) and not has_bit(ending_lanes, skipped)
    }

    rest = masks.clear_first_set_bit(rest)
    proof skip_uneventful(users, pool, draft, group, turns, done, lane)
    spec before = (copy users, pool, draft)
    end_waits(
      group[lane],
      lanes.ending(lane),
      lanes.lifetime_in(lane),
      start,
      edit users,
      edit pool,
      edit draft,
      proof_only(turns[lane]),
    )
    proof one_more_ended(before.0, before.1, before.2, users, pool, draft, group, turns, lane)
    spec done = lane + 1
  }

  prove every skipped in done..group.size {
    not has_bit(rest, skipped) and not has_bit(ending_lanes, skipped)
  }

  proof skip_uneventful(users, pool, draft, group, turns, done, group.size)
}

// Returns a bit for each lane whose oldest notification would be too old by `until`.
fn load_users(
  group: [Share],
  users: [User],
  pool: Pool,
  all_limits: [Limits],
  until: Time,
  edit lanes: Lanes<lane_count>,
  turns: ProofOnly<List<Turn>>,
) -> u64 {
  require group.size <= lane_count
  proved require turns.size == group.size,
    every user in users { user.packed.extent.list < pool.lists.size }
  proved require every lane, share in group {
    share.seat < users.size and starts_turn(users[share.seat], all_limits, turns[lane])
  }

  claim every lane, turn in turns { lanes.is_for(lane, turn) }
  claim every lane, share in group {
    has_bit(result, lane)
      == users[share.seat].packed.has_any_until(until - turns[lane].limits.lifetime)
  }

  var outdated: u64 = 0
  for lane, share in reverse group {
    invariant every each in lane..group.size {
      has_bit(outdated, each - lane)
        == users[group[each].seat].packed.has_any_until(until - turns[each].limits.lifetime)
    }

    user = users[share.seat]
    limits = all_limits[user.policy]
    lanes.set_limits(lane, limits)
    lanes.set_meter(lane, user.meter)
    user.packed.prefetch_end(pool)
    outdated = (outdated <<% 1) | u64(Int(user.packed.has_any_until(Int(until) - limits.lifetime)))
  }

  outdated
}

fn store_users(
  group: [Share],
  lanes: Lanes<lane_count>,
  edit users: [User],
  edit wake_times: [u32],
) {
  require group.size <= lane_count, wake_times.size == users.size
  proved require is_distinct(group), every share in group { share.seat < users.size }
  claim every seat, user in users {
    user == User { ..(old users)[seat], meter: user.meter }
      and (has_share(group, seat)
        or (user == (old users)[seat] and wake_times[seat] == (old wake_times)[seat]))
  }

  claim every lane, share in group {
    is_stored(users[share.seat], wake_times[share.seat], lanes, lane)
  }

  for lane, share in group {
    edit user = users[share.seat]
    user.meter = lanes.meter(lane)
    wake_times[share.seat] = user.wake_time(lanes.due[lane], lanes.lifetime_in(lane))
  }
}

// Adds what a row left waiting to the queues. A lane's entry is at its share's `first`.
fn enqueue(
  group: [Share],
  row: Row<lane_count>,
  entries: [Entry],
  edit users: [User],
  edit pool: Pool,
  turns: ProofOnly<List<Turn>>,
  step: ProofOnly<Int>,
) {
  proved require 0 <= step,
    is_distinct(group),
    has_queued(users, pool, group, turns, step, 0),
    has_verdicts(row, step, turns)
  proved require every lane, turn in turns {
    turn.is_plain()
      and (step >= turn.entries.size
        or (entries.get(group[lane].first) is some(entry) and entry.is_like(turn.entries[step])))
  }

  claim has_queued(users, pool, group, turns, step + 1, 0),
    keeps_queues(users, pool, old users, old pool, group)

  spec var done = 0
  var rest = row.waiting_lanes
  while rest != 0 {
    invariant 0 <= done <= group.size, is_rest_of(rest, row.waiting_lanes, done)

    lane = masks.first_set_bit(rest)
    prove done <= lane < group.size, has_bit(row.waiting_lanes, lane)

    rest = masks.clear_first_set_bit(rest)
    proof skip_unheld(users, pool, group, turns, step, done, lane)
    share = group[lane]
    tag = queue.tag_of(row.reason[lane], row.kind[lane] == codes.reply)
    entry = entries[share.first]
    item = Item { id: entry.id(), post: entry.post, at: row.at[lane], tag }
    prove item == turns[lane].item(step)
    proof item_can_follow(turns[lane], step)
    spec before = (copy users, pool)
    users[share.seat].packed.push(edit pool, item)
    proof queue_replaced(before.0, before.1, users, pool, share.seat)
    spec done = lane + 1
  }

  proof skip_unheld(users, pool, group, turns, step, done, group.size)
}

inline fn prefetch_queues(group: [Share], mask: u64, users: [User], pool: Pool) {
  proved require every lane in 0..64 { lane < group.size or not has_bit(mask, lane) }
  proved require are_apart(users, pool), every share in group { share.seat < users.size }

  var rest = mask
  while rest != 0 {
    users[group[masks.first_set_bit(rest)].seat].packed.prefetch_start(pool)
    rest = masks.clear_first_set_bit(rest)
  }
}

fn load_entries(
  group: [Share],
  entries: [Entry],
  edit rows: [Row<lane_count>],
  turns: ProofOnly<List<Turn>>,
) {
  require group.size <= lane_count
  proved require turns.size == group.size, are_plain(turns)
  proved require every lane, share in group {
    share.count <= rows.size and has_entries(entries, share, turns[lane])
  }

  claim every index, row in rows {
    every lane in 0..lane_count { has_loaded(row, (old rows)[index], index, lane, turns, true) }
  }

  for lane, share in group {
    for index, entry in entries[share.first..share.end()] {
      rows[index].kind[lane] = entry.kind()
      rows[index].at[lane] = entry.at
    }
  }
}

fn store_verdicts(
  group: [Share],
  rows: [Row<lane_count>],
  edit entries: [Entry],
  edit outcomes: [Outcome],
  turns: ProofOnly<List<Turn>>,
) {
  require group.size <= lane_count
  proved require turns.size == group.size, is_consecutive(group), outcomes.size == entries.size
  proved require every lane, share in group {
    share.count <= rows.size and has_entries(entries, share, turns[lane])
  }

  proved require every index, row in rows { has_verdicts(row, index, turns) }
  claim every lane, share in group { are_decided(entries, outcomes, share, turns[lane]) }
  claim only_decides(entries, outcomes, old entries, old outcomes, group[0].first, end_of(group))

  for lane, share in group {
    for index, row in rows[..share.count] {
      entries[share.first + index].at = row.at[lane]
      outcomes[share.first + index] = outcome_of(row.status[lane], row.reason[lane])
    }
  }
}

// Reports what has stopped waiting, and the visits and digests among the user's entries.
fn end_waits(
  share: Share,
  ending: Ending,
  lifetime: Span,
  start: Time,
  edit users: [User],
  edit pool: Pool,
  edit draft: Draft,
  turn: ProofOnly<Turn>,
) {
  proved require turn.is_plain(),
    turn.user == user_at(draft.shard, share.seat),
    share.count == turn.entries.size
  proved require ending == turn.ending(0), lifetime == turn.limits.lifetime, start == turn.start
  proved require are_apart(users, pool),
    draft.is_sound(),
    are_decided(draft.entries, draft.outcomes, share, turn)
  proved require share.seat < users.size, users[share.seat].is_unreported(pool, draft, turn)
  claim is_noted(draft, turn, share.count), draft.follows(old draft, turn.user, share.first)
  claim draft.skipped_count == (old draft).skipped_count + skipped_count(turn.entries)
  claim changes_one_queue(users, pool, old users, old pool, share.seat)
  claim users[share.seat].packed.items(pool) == turn.waiting_before(0)

  id = user_at(draft.shard, share.seat)
  users[share.seat].end_waits(edit pool, id, ending, lifetime, start, share.first, edit draft, turn)
  proof queue_replaced(old users, old pool, users, pool, share.seat)
  for place in share.first..share.end() {
    invariant is_noted(draft, turn, place - share.first),
      draft.can_add(id),
      draft.follows(old draft, id, share.first)
    invariant draft.skipped_count
      == (old draft).skipped_count + skipped_count(turn.entries[..place - share.first])

    proof one_more_step(turn, place - share.first)
    entry = draft.entries[place]
    if entry.kind() == codes.visit {
      draft.count_skipped()
    } else if status_in(draft.outcomes[place]) is :digested {
      draft.add_to_digest(id, entry.at, place, place + 1)
    }
  }
}
