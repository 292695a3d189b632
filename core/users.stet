// Keeps every user's state between batches, and takes a batch through the lanes.

import ./batch { Batch, Share, UserId }
import ./codes
import ./lanes { Lanes, Row }
import ./limits { not_ever }
import ./policy { Policy, Time }
import ./policy_table { PolicyTable }
import ./queue { Item }
import ./report { Report }
import ./solo
import ./user { User }

// Sixteen 32-bit lanes are one AVX-512 vector, or two of AVX2's.
const lane_count = 16

// A user with more events than this in a batch is faster alone.
const max_lane_events = 31

pub type Users {
  pub readonly table: PolicyTable,
  pub readonly users: List<User>,

  // When each user's next digest or expiry is due, or `not_ever`. A batch that ends earlier, and
  // has no events for that user, reads nothing else of theirs. If their lifetime has been cut, this
  // may be before the last batch's end.
  wake_times: List<u32>,
}

pub fn Users.new(take table: PolicyTable, take users: List<User>, now: Time) -> Users {
  wake_times = users.map(user => user.wake_time_from(table.limits[user.policy], now))
  Users { table, users, wake_times }
}

pub fn Users.size(self) -> Size { @users.size }

pub fn Users.add(edit self, policy: Policy) -> UserId {
  id = u32.of(@users.size) else panic("there are no user ids left")
  @users.push(User { policy: @table.acquire(policy) })
  @wake_times.push(not_ever)
  id
}

pub fn Users.policy(self, id: UserId) -> Policy { @table.policies[@users[id].policy] }

pub fn Users.set_policy(edit self, id: UserId, policy: Policy, now: Time) {
  edit user = @users[id]
  before = @table.limits[user.policy]
  @table.release(user.policy)
  user.policy = @table.acquire(policy)

  limits = @table.limits[user.policy]
  user.meter.carry_over(before, limits, now)
  user.recount_waiting(limits)
  @wake_times[id] = user.wake_time_from(limits, now)
}

pub fn Users.next_wake_time(self) -> Time? { Time.of(try @wake_times.min()) }

pub fn Users.run(edit self, batch: Batch, edit report: Report) {
  // A group takes as many steps as its busiest user needs, so users of like size go together.
  var active = batch.shares + @woken_by(batch)
  active.sort_by_int(share => -share.count)

  var rows = List<Row<lane_count>>(), done = 0
  while done < active.size {
    group = active[done..].first_items(lane_count)
    if suits_the_lanes(group) {
      for next in active[done + group.size..].first_items(lane_count) { @users.prefetch(next.user) }
      @run_group(group, batch, edit rows, edit report)
      done += group.size
    } else {
      @run_alone(group[0], batch, edit report)
      done += 1
    }
  }
}

// Whether a quarter of the lanes' steps would be real ones, and no user is too busy for a lane. If
// not, the first user runs alone.
fn suits_the_lanes(group: [Share]) -> Bool {
  group[0].count <= max_lane_events
    and 4 * group.sum(share => share.count + 1) >= lane_count * (group[0].count + 1)
}

fn Users.run_alone(edit self, share: Share, batch: Batch, edit report: Report) {
  edit user = @users[share.user]
  limits = @table.limits[user.policy]
  entries = batch.entries_in(share)
  @wake_times[share.user] =
    solo.run(edit user, share.user, limits, entries, batch.start, batch.until, edit report)
}

// Empty shares for the users who have no events, but have something due.
simd fn Users.woken_by(self, batch: Batch) -> List<Share> {
  var woken = List<Share>(), from = 0
  while @wake_times[from..].find_where(time => time <= batch.until) is some(offset) {
    user = u32(from + offset)
    if not batch.has_events_for(user) { woken.push(Share { user }) }
    from += offset + 1
  }

  woken
}

// The group's busiest user has to be first. `rows` is scratch space.
fn Users.run_group<n>(
  edit self,
  group: [Share],
  batch: Batch,
  edit rows: List<Row<n>>,
  edit report: Report,
) {
  require 1 <= group.size <= n

  rows.clear()
  rows.grow_by(group[0].count + 1, Row<n>.ticks(batch.until))

  var lanes = Lanes<n>.new()
  for lane, share in group {
    lanes.set_limits(lane, @table.limits[@users[share.user].policy])
    lanes.set_meter(lane, @users[share.user].meter)
    for index, entry in batch.entries_in(share) {
      rows[index].kind[lane] = entry.kind
      rows[index].at[lane] = entry.at
    }
  }

  lanes.run(edit rows, batch.start, batch.until)

  for lane, share in group {
    id = share.user
    edit user = @users[id]
    user.meter = lanes.meter(lane)
    lifetime = @table.limits[user.policy].lifetime

    // Most batches end no wait, and reading the oldest notification would miss the cache.
    ending = lanes.ending(lane)
    if ending.status != codes.waiting or @wake_times[id] <= batch.until {
      user.end_waits(id, ending, lifetime, batch.start, edit report)
    }

    for index, entry in batch.entries_in(share) {
      if entry.kind == codes.visit { continue }
      verdict = rows[index].verdict(lane)
      report.add(id, entry.id, verdict)
      if verdict.status == codes.waiting {
        tag = queue.tag_of(verdict.reason, entry.kind == codes.reply)
        user.waiting.push(Item { id: entry.id, at: entry.at, tag })
      }
    }

    @wake_times[id] = user.wake_time(rows[rows.size - 1].due[lane], lifetime)
  }
}
