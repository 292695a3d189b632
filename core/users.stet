// Keeps every user's state between batches, in shards that have nothing in common but the policies.

import ./batch { Batch, UserId, seat_of, shard_count, shard_of }
import ./limits { not_ever }
import ./policy { Policy, Time }
import ./policy_table { PolicyTable }
import ./report { Report }
import ./shard { Contents, Shard }

// A batch with less work than this many events isn't worth sharing among the cores. Looking for
// what's due among this many users is about as much work as one event.
const min_shared_work = 2000
const users_per_event = 100

pub type Users { pub readonly table: PolicyTable, pub readonly shards: List<Shard> }
  where shards.size == shard_count

pub fn Users.empty() -> Users {
  Users(PolicyTable(), List.filled(shard_count, Contents {}), 0)
}

pub fn Users.new(take table: PolicyTable, take dealt: List<Contents>, now: Time) -> Users {
  require dealt.size == shard_count

  shards = List.filled_by(
    shard_count,
    number => Shard(number, replace(edit dealt[number], Contents {}), table.limits, now),
  )
  Users { table, shards }
}

pub fn Users.size(self) -> Size {
  var size = 0
  for number in 0..shard_count { size += @shards[number].users.size }
  size
}

pub fn Users.add(edit self, policy: Policy) -> UserId {
  id = u32.of(@size()) else panic("there are no user ids left")
  @shards[shard_of(id)].add(@table.acquire(policy))
  id
}

pub fn Users.policy(self, id: UserId) -> Policy {
  @table.policies[@shards[shard_of(id)].users[seat_of(id)].policy]
}

pub fn Users.set_policy(edit self, id: UserId, policy: Policy, now: Time) {
  edit shard = @shards[shard_of(id)]
  previous = shard.users[seat_of(id)].policy
  before = @table.limits[previous]
  @table.release(previous)
  index = @table.acquire(policy)
  shard.set_policy(seat_of(id), index, before, @table.limits[index], now)
}

pub fn Users.next_wake_time(self) -> Time? {
  var earliest: u32 = not_ever
  for shard in @shards { earliest = min(earliest, shard.wake_time()) }
  Time.of(earliest)
}

pub fn Users.run(edit self, batch: Batch) -> Report {
  all_limits = @table.limits[..]
  if batch.size + @size() / users_per_event < min_shared_work {
    for edit shard in @shards { shard.run(batch, all_limits) }
  } else {
    @shards.parallel_each((_, edit shard) => shard.run(batch, all_limits))
  }

  report.write(edit @shards)
}
