// Keeps every user's state between batches, in shards that have nothing in common but the policies.

import ./batch { Batch, UserId, seat_of, shard_count, shard_of }
import ./policy { Policy, Time }
import ./policy_table { PolicyTable }
import ./report { Report }
import ./shard { Shard }
import ./user { User }

pub type Users { pub readonly table: PolicyTable, pub readonly shards: List<Shard> }

pub fn Users.empty() -> Users {
  Users(PolicyTable(), List.filled(shard_count, List<User>()), 0)
}

// `dealt` has a list for each shard.
pub fn Users.new(take table: PolicyTable, take dealt: List<List<User>>, now: Time) -> Users {
  shards =
    List.filled_by(shard_count, number => Shard(number, dealt[number].take(), table.limits, now))
  Users { table, shards }
}

pub fn Users.size(self) -> Size { @shards.sum(shard => shard.users.size) }

pub fn Users.add(edit self, policy: Policy) -> UserId {
  id = u32.of(@size()) else panic("there are no user ids left")
  @shards[shard_of(id)].add(@table.acquire(policy))
  id
}

pub fn Users.policy(self, id: UserId) -> Policy {
  @table.policies[@shards[shard_of(id)].users[seat_of(id)].policy]
}

pub fn Users.set_policy(edit self, id: UserId, policy: Policy, now: Time) {
  edit shard = @shards[shard_of(id)]
  previous = shard.users[seat_of(id)].policy
  before = @table.limits[previous]
  @table.release(previous)
  index = @table.acquire(policy)
  shard.set_policy(seat_of(id), index, before, @table.limits[index], now)
}

pub fn Users.next_wake_time(self) -> Time? {
  Time.of(try @shards.map(shard => shard.wake_time()).min())
}

pub fn Users.run(edit self, batch: Batch, edit report: Report) {
  for edit shard in @shards { shard.run(batch, @table.limits, edit report) }
}
