// Keeps every user's state between batches, and takes a batch through the lanes.

import ./batch { Batch, UserId }
import ./codes
import ./lanes { Lanes, Row }
import ./limits { Limits, not_ever }
import ./policy { Policy, Time }
import ./report { Report }
import ./user { Held, User }

// Sixteen 32-bit lanes are one AVX-512 vector, or two of AVX2's.
const lane_count = 16

pub type Users {
  pub readonly users: List<User>,

  // When each user's next digest or expiry is due, or `not_ever`. A batch that ends earlier, and
  // has no events for that user, reads nothing else of theirs.
  wake_times: List<u32>,
}

pub fn Users.new(take users: List<User>, now: Time) -> Users {
  wake_times = users.map(user => user.wake_time_from(now))
  Users { users, wake_times }
}

pub fn Users.size(self) -> Size { @users.size }

pub fn Users.add(edit self, policy: Policy) -> UserId {
  id = u32.of(@users.size) else panic("there are no user ids left")
  @users.push(User { policy })
  @wake_times.push(not_ever)
  id
}

pub fn Users.policy(self, id: UserId) -> Policy { @users[id].policy }

pub fn Users.set_policy(edit self, id: UserId, policy: Policy, now: Time) {
  @users[id].set_policy(policy, now)
  @wake_times[id] = @users[id].wake_time_from(now)
}

pub fn Users.next_due(self) -> Time? { Time.of(try @wake_times.min()) }

pub fn Users.run(edit self, batch: Batch, edit report: Report) {
  // A group takes as many steps as its busiest user needs, so users of like size go together.
  var active = @active_users(batch)
  active.sort_by_int(user => -batch.count(user))

  var wide_rows = List<Row<lane_count>>(), narrow_rows = List<Row<1>>(), done = 0
  while done < active.size {
    group = active[done..].first_items(lane_count)
    if fills_the_lanes(group, batch) {
      @run_group(group, batch, edit wide_rows, edit report)
      done += group.size
    } else {
      @run_group(group[..1], batch, edit narrow_rows, edit report)
      done += 1
    }
  }
}

// Whether a quarter of the lanes' steps would be real ones. If not, the first user runs alone, or
// one popular post would take sixteen lanes' worth of memory.
fn fills_the_lanes(group: [UserId], batch: Batch) -> Bool {
  4 * group.sum(user => batch.count(user) + 1) >= lane_count * (batch.count(group[0]) + 1)
}

fn Users.active_users(self, batch: Batch) -> List<UserId> {
  var active = List<UserId>()
  for index, wake_time in @wake_times {
    user = u32(index)
    if batch.count(user) > 0 or wake_time <= batch.until { active.push(user) }
  }

  active
}

// The group's busiest user has to be first. `rows` is scratch space.
fn Users.run_group<n>(
  edit self,
  group: [UserId],
  batch: Batch,
  edit rows: List<Row<n>>,
  edit report: Report,
) {
  require 1 <= group.size <= n

  rows.clear()
  rows.grow_by(batch.count(group[0]) + 1, Row<n>.ticks(batch.until))

  var lanes = Lanes<n>.new()
  for lane, id in group {
    lanes.set_limits(lane, Limits(@users[id].policy))
    lanes.set_meter(lane, @users[id].meter)
    for index, entry in batch.entries_of(id) {
      rows[index].kind[lane] = entry.kind
      rows[index].at[lane] = entry.at
    }
  }

  lanes.run(edit rows, batch.start, batch.until)

  for lane, id in group {
    edit user = @users[id]
    user.meter = lanes.meter(lane)
    user.end_waits(id, lanes.ending(lane), batch.start, edit report)
    for index, entry in batch.entries_of(id) {
      if entry.kind == codes.visit { continue }
      verdict = rows[index].verdict(lane)
      report.add(id, entry.id, verdict)
      if verdict.status == codes.waiting {
        user.waiting.push_back(Held {
          id: entry.id,
          at: entry.at,
          is_reply: entry.kind == codes.reply,
          reason: verdict.reason.reason(),
        })
      }
    }

    @wake_times[id] = user.wake_time(rows[rows.size - 1].due[lane])
  }
}
