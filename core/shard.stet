// Keeps some of the users between batches, and takes their part of a batch through the lanes.

import ./batch { Batch, Seat, ShardNumber, user_at }
import ./codes
import ./lanes { Lanes, Row }
import ./limits { Limits, not_ever }
import ./policy { Time }
import ./policy_table { PolicyIndex }
import ./pool { Pool }
import ./queue { Item }
import ./report { Draft }
import ./shares { Share, Shares, max_lane_events }
import ./solo
import ./user { User }

// Sixteen 32-bit lanes are one AVX-512 vector, or two of AVX2's.
const lane_count = 16

// A shard's users, and the pool that their queues are in.
pub data Contents { users: List<User> = [], pool: Pool = Pool() }

pub type Shard {
  number: ShardNumber,
  pub readonly users: List<User>,
  pub readonly pool: Pool,

  // When each user's next digest or expiry is due, or `not_ever`. A batch that ends earlier, and
  // has no events for that user, reads nothing else of theirs. If their lifetime has been cut, this
  // may be before the last batch's end.
  wake_times: List<u32>,

  // The earliest of those, unless a policy has changed since it was worked out.
  earliest: u32?,
}

// `all_limits` has those of each policy in the table, here and below.
pub fn Shard.new(
  number: ShardNumber,
  take contents: Contents,
  all_limits: [Limits],
  now: Time,
) -> Shard {
  Contents { users, pool } = take contents
  wake_times = users.map(user => user.wake_time_from(all_limits[user.policy], now))
  Shard { number, users, pool, earliest: earliest_of(wake_times), wake_times }
}

fn earliest_of(wake_times: [u32]) -> u32 { wake_times.min() else not_ever }

pub fn Shard.wake_time(self) -> u32 { @earliest else earliest_of(@wake_times) }

pub fn Shard.add(edit self, policy: PolicyIndex) {
  @users.push(User { policy })
  @wake_times.push(not_ever)
}

pub fn Shard.set_policy(
  edit self,
  seat: Seat,
  policy: PolicyIndex,
  before: Limits,
  limits: Limits,
  now: Time,
) {
  edit user = @users[seat]
  user.policy = policy
  user.meter.carry_over(before, limits, now)
  user.recount_waiting(@pool, limits)
  @wake_times[seat] = user.wake_time_from(limits, now)
  @earliest = none
}

pub fn Shard.run(edit self, batch: Batch, all_limits: [Limits], edit draft: Draft) {
  if batch.size_for(@number) == 0 and @earliest is some(time) and time > batch.until { return }

  shares = Shares(batch, @number, @wake_times)
  var rows = List<Row<lane_count>>(), done = 0
  while done < shares.all.size {
    group = shares.all[done..].first_items(lane_count)
    if suits_the_lanes(group) {
      for next in shares.all[done + group.size..].first_items(lane_count) {
        @users.prefetch(next.seat)
      }

      @run_group(group, shares, batch, all_limits, edit rows, edit draft)
      done += group.size
    } else {
      seat = group[0].seat
      edit user = @users[seat]
      @wake_times[seat] = solo.run(
        edit user,
        edit @pool,
        user_at(@number, seat),
        all_limits[user.policy],
        shares.entries_in(group[0]),
        batch.start,
        batch.until,
        edit draft,
      )
      done += 1
    }
  }

  @earliest = earliest_of(@wake_times)
}

// Whether a quarter of the lanes' steps would be real ones, and no user is too busy for a lane. If
// not, the first user runs alone.
fn suits_the_lanes(group: [Share]) -> Bool {
  group[0].count <= max_lane_events
    and 4 * group.sum(share => share.count + 1) >= lane_count * (group[0].count + 1)
}

// The group's busiest user has to be first. `rows` is scratch space.
fn Shard.run_group<n>(
  edit self,
  group: [Share],
  shares: Shares,
  batch: Batch,
  all_limits: [Limits],
  edit rows: List<Row<n>>,
  edit draft: Draft,
) {
  require 1 <= group.size <= n

  rows.clear()
  rows.grow_by(group[0].count + 1, Row<n>.ticks(batch.until))

  var lanes = Lanes<n>.new()
  for lane, share in group {
    lanes.set_limits(lane, all_limits[@users[share.seat].policy])
    lanes.set_meter(lane, @users[share.seat].meter)
    for index, entry in shares.entries_in(share) {
      rows[index].kind[lane] = entry.kind()
      rows[index].at[lane] = entry.at
    }
  }

  lanes.run(edit rows, batch.start, batch.until)

  for lane, share in group {
    id = user_at(@number, share.seat)
    edit user = @users[share.seat]
    user.meter = lanes.meter(lane)
    lifetime = all_limits[user.policy].lifetime

    // Most batches end no wait, and reading the oldest notification would miss the cache.
    ending = lanes.ending(lane)
    if ending.status != codes.waiting or @wake_times[share.seat] <= batch.until {
      user.end_waits(edit @pool, id, ending, lifetime, batch.start, edit draft)
    }

    for index, entry in shares.entries_in(share) {
      if entry.kind() == codes.visit { continue }
      verdict = rows[index].verdict(lane)
      draft.add(id, entry.id, verdict)
      if verdict.status == codes.waiting {
        tag = queue.tag_of(verdict.reason, entry.kind() == codes.reply)
        user.waiting.push(edit @pool, Item { id: entry.id, at: entry.at, tag })
      }
    }

    @wake_times[share.seat] = user.wake_time(rows[rows.size - 1].due[lane], lifetime)
  }
}
