// Keeps every user's state between batches, in shards that have nothing in common but the policies.

part proofs/users

import ./batch { Batch, Entry, UserId, max_seat_count, seat_of, seats_in, shard_count, shard_of }
import ./limits { Limits, not_ever }
import ./meter { Meter, is_carried }
import ./policy { Policy, Time }
import ./policy_table { PolicyTable }
import ./queue { Item }
import ./report { Report, digests_of, is_only_for, of_user }
import ./shard { Contents, Shard }
import ./turn { Turn, digests_in, is_at_rest }
import ./user { User }

// A batch with less work than this many events isn't worth sharing among the cores. Looking for
// what's due among this many users is about as much work as one event.
const min_shared_work = 2000
const users_per_event = 100

pub type Users { pub readonly table: PolicyTable, pub readonly shards: List<Shard> }
  where shards.size == shard_count

// All that's known of a user between batches.
pub spec data Person { policy: Policy, meter: Meter, waiting: List<Item> }

pub spec fn Users.person(self, id: UserId) -> Person {
  shard = @shards[shard_of(id)]
  user = shard.users.get(seat_of(id)) else User { policy: 0 }
  policy = @table.policies.get(user.policy) else Policy { utc_offset: 0 }
  Person { policy, meter: user.meter, waiting: user.waiting.items(shard.pool) }
}

// What a batch that has these entries for the user has to do for them.
pub spec fn Person.turn(self, id: UserId, entries: [Entry], start: Time, until: Time) -> Turn {
  Turn {
    user: id,
    limits: Limits(@policy),
    meter: @meter,
    waiting: @waiting,
    entries,
    start,
    until,
  }
}

// Whether the report and the state `after` are what this turn of the user's comes to.
pub spec fn Person.has_had(self, turn: Turn, report: Report, after: Person) -> Bool {
  of_user(report.decisions, turn.user) == turn.decisions()
    and digests_of(report, turn.user) == digests_in(turn.decisions())
    and after == Person { policy: @policy, meter: turn.last_meter(), waiting: turn.last_waiting() }
}

// Whether this is what becomes of the user `before` when their policy is set at `now`.
pub spec fn Person.has_changed(self, before: Person, policy: Policy, now: Time) -> Bool {
  (from, to) = (Limits(before.policy), Limits(policy))
  @policy == policy
    and @waiting == before.waiting
    and @meter.last_buzz == before.meter.last_buzz
    and @meter.ignored == before.meter.ignored
    and is_carried(before.meter.left(from, now), from, @meter.left(to, now), to)
}

pub fn Users.empty() -> Users {
  Users(PolicyTable(), List.filled(shard_count, Contents {}), 0)
}

pub fn Users.new(take table: PolicyTable, take dealt: List<Contents>, now: Time) -> Users {
  require dealt.size == shard_count

  shards = List.filled_by(
    shard_count,
    number => Shard(number, replace(edit dealt[number], Contents {}), table.limits, now),
  )
  Users { table, shards }
}

pub fn Users.size(self) -> Size {
  claim result == @count()
  claim never panics

  var size = 0
  for number in 0..shard_count { size += @shards[number].users.size }
  size
}

pub fn Users.add(edit self, policy: Policy, now: ProofOnly<Time>) -> UserId {
  proved require @is_sound(now)
  claim @is_sound(now), result == (old self).count(), @count() == result + 1
  claim @person(result) == Person { policy, meter: Meter {}, waiting: [] }
  claim every id: UserId {
    if id < result { @person(id) == (old self).person(id) }
  }

  id = u32.of(@size()) else panic("there are no user ids left")
  proof policies_are_used(self, now)
  @shards[shard_of(id)].add(@table.acquire(policy))
  id
}

pub fn Users.policy(self, id: UserId) -> Policy {
  claim result == @person(id).policy

  @table.policies[@shards[shard_of(id)].users[seat_of(id)].policy]
}

pub fn Users.set_policy(edit self, id: UserId, policy: Policy, now: Time) {
  proved require @is_sound(now), id < @count()
  claim @is_sound(now), @count() == (old self).count()
  claim @person(id).has_changed((old self).person(id), policy, now)
  claim every other: UserId {
    if other < @count() and other != id { @person(other) == (old self).person(other) }
  }

  proof policies_are_used(self, now)
  proof policy_is_shared(self, now, id)
  edit shard = @shards[shard_of(id)]
  previous = shard.users[seat_of(id)].policy
  before = @table.limits[previous]
  @table.release(previous)
  index = @table.acquire(policy)
  shard.set_policy(seat_of(id), index, before, @table.limits[index], now)
}

pub fn Users.next_wake_time(self) -> Time? {
  var earliest: u32 = not_ever
  for shard in @shards { earliest = min(earliest, shard.wake_time()) }
  Time.of(earliest)
}

pub fn Users.run(edit self, batch: Batch) -> Report {
  proved require @is_sound(batch.start), batch.suits_users(@count())
  claim @is_sound(batch.until), @count() == (old self).count()
  claim every id: UserId { has_served(self, old self, batch, result, id) }

  all_limits = @table.limits[..]
  if batch.size + @size() / users_per_event < min_shared_work {
    for number, edit shard in @shards {
      invariant have_run(@shards, old @shards, number, batch, all_limits)

      shard.run(batch, all_limits)
    }
  } else {
    @shards.parallel_each((number, edit shard) => {
      invariant have_run(@shards, old @shards, number, batch, all_limits)

      shard.run(batch, all_limits)
    })
  }

  spec drafted = @shards
  written = report.write(edit @shards)
  proof stays_sound(old self, drafted, self, batch)
  prove every id: UserId { has_served(self, old self, batch, written, id) } by {
    prove drafted[shard_of(id)].has_run((old @shards)[shard_of(id)], batch, @table.limits)
    prove @shards[shard_of(id)].is_cleared(drafted[shard_of(id)])
  }

  written
}
