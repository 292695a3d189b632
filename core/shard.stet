// Keeps some of the users between batches, and takes their part of a batch through the lanes.

import masks
import ./batch { Batch, Entry, Seat, ShardNumber, UserId, own, seat_of, shard_of, user_at }
import ./codes { Outcome, outcome_of, status_in }
import ./draft { Draft }
import ./lanes { Lanes, Row }
import ./limits { Limits, not_ever }
import ./policy { Span, Time }
import ./policy_table { PolicyIndex }
import ./pool { Pool }
import ./queue { Item }
import ./shares { Share, Sorter, max_lane_events }
import ./solo
import ./turn { Turn }
import ./user { User }
import ./verdict { Ending }

// These are two AVX-512 vectors, so that one's step can go ahead while the other's waits.
const lane_count = 32

// A shard's users, and the pool that their queues are in.
pub data Contents { users: List<User> = [], pool: Pool = Pool() }

pub type Shard {
  number: ShardNumber,
  pub readonly users: List<User>,
  pub readonly pool: Pool,

  // When each user's next digest or expiry is due, or `not_ever`. A batch that ends earlier, and
  // has no events for that user, reads nothing else of theirs. If their lifetime has been cut, this
  // may be before the last batch's end.
  wake_times: List<u32>,

  // The earliest of those, unless a policy has changed since it was worked out.
  earliest: u32?,

  // These are empty between batches.
  sorter: Sorter = Sorter(),
  pub draft: Draft,
} where wake_times.size == users.size

// `all_limits` has those of each policy in the table, here and below.
pub fn Shard.new(
  number: ShardNumber,
  take contents: Contents,
  all_limits: [Limits],
  now: Time,
) -> Shard {
  Contents { users, pool } = take contents
  wake_times = users.map(user => user.wake_time_from(all_limits[user.policy], now))
  Shard { number, users, pool, earliest: earliest_of(wake_times), wake_times, draft: Draft(number) }
}

fn earliest_of(wake_times: [u32]) -> u32 { wake_times.min() else not_ever }

pub fn Shard.wake_time(self) -> u32 { @earliest else earliest_of(@wake_times) }

pub fn Shard.add(edit self, policy: PolicyIndex) {
  @users.push(User { policy })
  @wake_times.push(not_ever)
}

pub fn Shard.set_policy(
  edit self,
  seat: Seat,
  policy: PolicyIndex,
  before: Limits,
  limits: Limits,
  now: Time,
) {
  edit user = @users[seat]
  user.policy = policy
  user.meter.carry_over(before, limits, now)
  user.recount_waiting(@pool, limits)
  @wake_times[seat] = user.wake_time_from(limits, now)
  @earliest = none
}

// Leaves what's to be reported in `draft`.
pub fn Shard.run(edit self, batch: Batch, all_limits: [Limits]) {
  if batch.size_for(@number) == 0 and @earliest is some(time) and time > batch.until { return }

  var draft = replace(edit @draft, Draft(@number)), sorter = replace(edit @sorter, Sorter())
  sorter.sort(batch, @number, @wake_times, edit draft.entries)
  draft.outcomes.grow_by(draft.entries.size, 0)

  active = sorter.shares[..]
  var lanes = Lanes<lane_count>.new()
  var rows = List<Row<lane_count>>(), done = 0
  while done < active.size {
    group = active[done..].first_items(lane_count)
    if suits_the_lanes(group) {
      for next in active[done + group.size..].first_items(lane_count) { @users.prefetch(next.seat) }
      @run_group(group, batch, all_limits, edit lanes, edit rows, edit draft)
      done += group.size
    } else {
      if active.get(done + 2) is some(later) { @users.prefetch(later.seat) }
      if active.get(done + 1) is some(next) { @users[next.seat].waiting.prefetch_end(@pool) }
      seat = group[0].seat
      edit user = @users[seat]
      id = user_at(@number, seat)
      limits = all_limits[user.policy]
      @wake_times[seat] = solo.run(
        edit user,
        edit @pool,
        id,
        limits,
        group[0],
        batch,
        edit draft,
        proof_only(turn_for(id, user, @pool, limits, batch)),
      )
      done += 1
    }
  }

  @earliest = earliest_of(@wake_times)
  sorter.clear()
  @sorter = sorter
  @draft = draft
}

// Whether a quarter of the lanes' steps would be real ones, and no user is too busy for a lane. If
// not, the first user runs alone.
fn suits_the_lanes(group: [Share]) -> Bool {
  group[0].count <= max_lane_events
    and 4 * group.sum(share => share.count + 1) >= lane_count * (group[0].count + 1)
}

// The group's busiest user has to be first. `lanes` and `rows` are scratch space.
fn Shard.run_group(
  edit self,
  group: [Share],
  batch: Batch,
  all_limits: [Limits],
  edit lanes: Lanes<lane_count>,
  edit rows: List<Row<lane_count>>,
  edit draft: Draft,
) {
  require 1 <= group.size <= lane_count

  turns: ProofOnly<List<Turn>> = proof_only(
    group.map(
      share => turn_for(
        user_at(@number, share.seat),
        @users[share.seat],
        @pool,
        all_limits[@users[share.seat].policy],
        batch,
      )
    )
  )
  if rows.size < group[0].count { rows.grow_to(group[0].count, Row<lane_count>.ticks(0)) }
  edit steps = rows[..group[0].count]
  if group.size < lane_count or group[lane_count - 1].count < steps.size {
    for edit row in steps { row.clear(batch.until) }
  }

  outdated = load_users(group, @users, @pool, all_limits, batch.until, edit lanes)
  load_entries(group, draft.entries, edit steps)
  lanes.run(edit steps, batch.start, batch.until)

  // Most users have no digest, visit or expiry.
  ending_lanes = (outdated | lanes.ending_lanes) & ((u64(1) << group.size) - 1)
  each_lane(ending_lanes, lane => @users[group[lane].seat].waiting.prefetch_start(@pool))
  store_verdicts(group, steps, edit draft.entries, edit draft.outcomes)
  each_lane(ending_lanes, lane => {
    @end_waits(
      group[lane],
      lanes.ending(lane),
      lanes.lifetime_in(lane),
      batch.start,
      edit draft,
      turn_in(turns, lane),
    )
  })

  for index, row in steps {
    enqueue(group, row, draft.entries[index..], edit @users, edit @pool)
  }

  store_users(group, lanes, edit @users, edit @wake_times)
}

// Returns a bit for each lane whose oldest notification would be too old by `until`.
fn load_users(
  group: [Share],
  users: [User],
  pool: Pool,
  all_limits: [Limits],
  until: Time,
  edit lanes: Lanes<lane_count>,
) -> u64 {
  require group.size <= lane_count

  var outdated: u64 = 0
  for lane, share in reverse group {
    user = users[share.seat]
    limits = all_limits[user.policy]
    lanes.set_limits(lane, limits)
    lanes.set_meter(lane, user.meter)
    user.waiting.prefetch_end(pool)
    outdated = (outdated <<% 1) | u64(Int(user.waiting.has_any_until(Int(until) - limits.lifetime)))
  }

  outdated
}

fn store_users(
  group: [Share],
  lanes: Lanes<lane_count>,
  edit users: [User],
  edit wake_times: [u32],
) {
  require group.size <= lane_count, wake_times.size == users.size

  for lane, share in group {
    edit user = users[share.seat]
    user.meter = lanes.meter(lane)
    wake_times[share.seat] = user.wake_time(lanes.due[lane], lanes.lifetime_in(lane))
  }
}

// Adds what a row left waiting to the queues. A lane's entry is at its share's `first`.
fn enqueue(
  group: [Share],
  row: Row<lane_count>,
  entries: [Entry],
  edit users: [User],
  edit pool: Pool,
) {
  each_lane(row.waiting_lanes, lane => {
    share = group[lane]
    tag = queue.tag_of(row.reason[lane], row.kind[lane] == codes.reply)
    item = Item { id: entries[share.first].id, at: row.at[lane], tag }
    users[share.seat].waiting.push(edit pool, item)
  })
}

inline fn each_lane(mask: u64, visit: fn(Int)) {
  var rest = mask
  while rest != 0 {
    visit(masks.first_set_bit(rest))
    rest = masks.clear_first_set_bit(rest)
  }
}

fn load_entries(group: [Share], entries: [Entry], edit rows: [Row<lane_count>]) {
  require group.size <= lane_count

  for lane, share in group {
    for index, entry in entries[share.first..share.end()] {
      rows[index].kind[lane] = entry.kind()
      rows[index].at[lane] = entry.at
    }
  }
}

fn store_verdicts(
  group: [Share],
  rows: [Row<lane_count>],
  edit entries: [Entry],
  edit outcomes: [Outcome],
) {
  require group.size <= lane_count

  for lane, share in group {
    for index, row in rows[..share.count] {
      entries[share.first + index].at = row.at[lane]
      outcomes[share.first + index] = outcome_of(row.status[lane], row.reason[lane])
    }
  }
}

// Reports what has stopped waiting, and the visits and digests among the user's entries.
fn Shard.end_waits(
  edit self,
  share: Share,
  ending: Ending,
  lifetime: Span,
  start: Time,
  edit draft: Draft,
  turn: ProofOnly<Turn>,
) {
  id = user_at(@number, share.seat)
  @users[share.seat].end_waits(
    edit @pool,
    id,
    ending,
    lifetime,
    start,
    share.first,
    edit draft,
    turn,
  )
  for place in share.first..share.end() {
    entry = draft.entries[place]
    if entry.kind() == codes.visit {
      draft.count_visit()
    } else if status_in(draft.outcomes[place]) is :digested {
      draft.add_to_digest(id, entry.at, place, place + 1)
    }
  }
}

// What a batch has to do for a user who's in this state.
pub spec fn turn_for(id: UserId, user: User, pool: Pool, limits: Limits, batch: Batch) -> Turn {
  Turn {
    user: id,
    limits,
    meter: user.meter,
    waiting: user.waiting.items(pool),
    entries: own(batch.entries_for(shard_of(id)), seat_of(id)),
    start: batch.start,
    until: batch.until,
  }
}

inline fn turn_in(turns: ProofOnly<List<Turn>>, lane: Int) -> ProofOnly<Turn> {
  proved require 0 <= lane < turns.size

  proof_only(turns[lane])
}
