// Keeps every user's state between batches, in shards that have nothing in common but the policies.

part proofs/users

import ./batch { Batch }
import ./entry { Entry }
import ./intake { PostId, UserId, max_user_count }
import ./limits { Limits, not_ever }
import ./meter { Meter, is_carried }
import ./mutes { Mutes, are_alike }
import ./policy { Policy, Time, last_time }
import ./policy_table { PolicyTable }
import ./queue { Item, Queue }
import ./report { Report, digests_of, of_user }
import ./seating { Seat, ShardNumber, seat_of, seats_in, shard_count, shard_of, user_at }
import ./shard { Contents, Shard, stays_settled }
import ./turn { Turn, is_at_rest, nothing_muted_is_left, wake_time_of }
import ./user { User, one_more_user }

// A batch with less work than this many events isn't worth sharing among the cores. Looking for
// what's due among this many users is about as much work as one event.
const min_shared_work = 2000
const users_per_event = 100

pub type Users { pub readonly table: PolicyTable, pub readonly shards: List<Shard> }
  where shards.size == shard_count

// All that's known of a user between batches.
pub spec data Person {
  policy: Policy,
  resume_time: Time,
  meter: Meter,
  waiting: List<Item>,
  muted: List<PostId>,
}

pub spec fn Person.limits(self) -> Limits { Limits(@policy, @resume_time) }

pub spec fn Users.person(self, id: UserId) -> Person {
  shard = @shards[shard_of(id)]
  user = shard.users.get(seat_of(id)) else User { policy: 0 }
  policy = @table.policies.get(user.policy) else Policy { utc_offset: 0 }
  Person {
    policy,
    resume_time: @table.resume_time,
    meter: user.meter,
    waiting: shard.waiting(seat_of(id)),
    muted: shard.mutes.of(seat_of(id)),
  }
}

pub spec fn Person.wake_time(self, now: Time) -> Int {
  wake_time_of(@meter, @waiting, @limits(), now)
}

// What a batch that has these entries for the user has to do for them.
pub spec fn Person.turn(self, id: UserId, entries: [Entry], start: Time, until: Time) -> Turn {
  Turn {
    user: id,
    limits: @limits(),
    meter: @meter,
    waiting: @waiting,
    muted: @muted,
    entries,
    start,
    until,
  }
}

// Whether the report and the state `after` are what this turn of the user's comes to.
pub spec fn Person.has_had(self, turn: Turn, report: Report, after: Person) -> Bool {
  of_user(report.decisions, turn.user) == turn.decisions()
    and digests_of(report, turn.user) == turn.digests()
    and after == Person {
      ..self,
      meter: turn.last_meter(),
      waiting: turn.last_waiting(),
      muted: after.muted,
    }
    and turn.leaves_muted(after.muted)
}

// Whether this is what becomes of the user `before` when their policy is set at `now`.
pub spec fn Person.has_changed(self, before: Person, policy: Policy, now: Time) -> Bool {
  (from, to) = (before.limits(), @limits())
  @policy == policy
    and @resume_time == before.resume_time
    and @waiting == before.waiting
    and @muted == before.muted
    and @meter.last_buzz == before.meter.last_buzz
    and @meter.ignored == before.meter.ignored
    and is_carried(before.meter.left(from, now), from, @meter.left(to, now), to)
}

// Whether nothing is waiting on a muted post, and only users who've been added have mutes.
pub spec fn Users.honors_mutes(self) -> Bool {
  every id: UserId {
    person = @person(id)
    (id < @count() or person.muted == [])
      and every item in person.waiting { not person.muted.has(item.post) }
  }
}

// Whether only what the meters remember of expired notifications may differ.
pub spec fn Users.is_like(self, other: Users) -> Bool {
  @count() == other.count()
    and @table.resume_time == other.table.resume_time
    and every id: UserId { id >= @count() or @person(id).is_like(other.person(id)) }
}

// Whether only the order of their muted posts may differ, which means nothing.
pub spec fn Person.is_same_as(self, other: Person) -> Bool {
  @is_like(other) and @meter == other.meter
}

pub spec fn Person.is_like(self, other: Person) -> Bool {
  @waiting == other.waiting and @is_like_but_for_waiting(other)
}

pub spec fn Person.is_like_but_for_waiting(self, other: Person) -> Bool {
  @policy == other.policy
    and @resume_time == other.resume_time
    and (every post: PostId { @muted.has(post) == other.muted.has(post) })
    and @meter.has_spent_as(other.meter)
}

pub fn Users.empty() -> Users {
  claim result.is_sound(0),
    result.honors_mutes(),
    result.count() == 0,
    result.table.resume_time == 0

  Users(PolicyTable(), List.filled(shard_count, Contents {}), 0)
}

pub fn Users.new(take table: PolicyTable, take dealt: List<Contents>, now: Time) -> Users {
  require dealt.size == shard_count
  proved require is_dealt(dealt, table, user_count_in(dealt), now)
  claim result.is_sound(now), result.is_packed(), identical(result.table, old table)
  claim every id: UserId { result.person(id).muted == [] }
  claim every number, shard in result.shards {
    shard.users == (old dealt)[number].users
      and identical(shard.queues.pool, (old dealt)[number].pool)
  }

  var shards = List<Shard>()
  for number, contents in take dealt {
    invariant shards.size == number
    invariant every each, shard in shards {
      is_made_from(shard, each, (old dealt)[each], table.limits, now)
    }

    shards.push(Shard(number, contents, table.limits, now))
  }

  Users { table, shards }
}

// Gives each shard its saved mutes. Returns false if they contradict the rest of the state.
pub fn Users.restore_mutes(edit self, take saved: List<Mutes>, now: ProofOnly<Time>) -> Bool {
  proved require @is_sound(now), @is_packed()
  claim if result { @is_sound(now) and @honors_mutes() }
  claim every state: Users {
    if can_restore(old self, old saved, state, now) { result and @is_like(state) }
  }

  if saved.size != shard_count { return false }
  for number, mutes in saved {
    invariant every earlier in 0..number { @shards[earlier].honors_all(saved[earlier]) }

    if not @shards[number].honors(mutes) {
      prove every state: Users { not can_restore(self, saved, state, now) } by {
        if can_restore(self, saved, state, now) {
          saved_mutes_are_honored(self, saved, state, now, number)
        }
      }

      return false
    }
  }

  for number, mutes in take saved { @shards[number].mutes = mutes }

  proof mutes_are_restored(self, old self, old saved, now)
  true
}

pub fn Users.has_backlogs(self) -> Bool {
  claim result or @is_packed()

  @shards.any(shard => not shard.queues.backlogs.is_empty())
}

// A copy in which every queue is packed.
pub fn Users.packed(self, now: ProofOnly<Time>) -> Users {
  proved require @is_sound(now)
  claim result.is_sound(now), result.is_packed(), result.is_packing_of(self)

  packed = Users { table: copy @table, shards: @shards.map(shard => shard.packed()) }
  proof packing_changes_nobody(packed, self, now)
  packed
}

// A caller's `require` runs this. With a loop in it, they'd be warned that their guard is slow.
pub fn Users.size(self) -> Size {
  claim result == @count()
  claim never panics

  @shards[0].users.size + @shards[1].users.size + @shards[2].users.size + @shards[3].users.size
}

pub fn Users.add(edit self, policy: Policy, now: ProofOnly<Time>) -> UserId {
  proved require @is_sound(now), @honors_mutes()
  claim @is_sound(now), @honors_mutes(), result == (old self).count(), @count() == result + 1
  claim @table.resume_time == old @table.resume_time
  claim @person(result)
    == Person { policy, resume_time: @table.resume_time, meter: Meter {}, waiting: [], muted: [] }

  claim every id: UserId {
    if id < result { @person(id) == (old self).person(id) }
  }

  id = u32.of(@size()) else panic("there are no user ids left")
  proof policies_are_used(self, now)
  @shards[shard_of(id)].add(@table.acquire(policy))
  prove every number, shard in @shards { shard.users.size == seats_in(number, @count()) }
  prove every number, shard in @shards { shard.is_settled(@table.limits, now) } by {
    stays_settled((old @shards)[number], shard, old @table.limits, @table.limits, now)
  }

  id
}

pub fn Users.policy(self, id: UserId, now: ProofOnly<Time>) -> Policy {
  proved require @is_sound(now), id < @count()
  claim result == @person(id).policy

  @table.policies[@shards[shard_of(id)].users[seat_of(id)].policy]
}

pub fn Users.muted_posts(self, id: UserId) -> List<PostId> {
  claim every post: PostId { result.has(post) == @person(id).muted.has(post) }
  claim every index in 1..result.size { result[index - 1] < result[index] }

  @shards[shard_of(id)].mutes.in_order(seat_of(id))
}

pub fn Users.set_policy(edit self, id: UserId, policy: Policy, now: Time) {
  proved require @is_sound(now), id < @count()
  claim if (old self).honors_mutes() { @honors_mutes() }
  claim @is_sound(now), @count() == (old self).count(), @table.resume_time == old @table.resume_time
  claim @person(id).has_changed((old self).person(id), policy, now)
  claim every other: UserId {
    if other < @count() and other != id { @person(other) == (old self).person(other) }
  }

  proof policies_are_used(self, now)
  edit shard = @shards[shard_of(id)]
  previous = shard.users[seat_of(id)].policy
  before = @table.limits[previous]
  @table.release(previous)
  index = @table.acquire(policy)
  shard.set_policy(seat_of(id), index, before, @table.limits[index], now)
  proof one_policy_changed(old self, self, id, now)
}

pub fn Users.set_resume_time(edit self, resume_time: Time, now: Time) {
  proved require @is_sound(now)
  claim @is_sound(now), @count() == (old self).count(), @table.resume_time == resume_time
  claim every id: UserId {
    @person(id) == Person { ..(old self).person(id), resume_time }
  }

  @table.set_resume_time(resume_time)
  for edit shard in @shards { shard.reschedule(@table.limits, now) }
}

pub fn Users.next_wake_time(self, now: ProofOnly<Time>) -> Time? {
  proved require @is_sound(now)
  claim every id: UserId {
    if id < @count() { @person(id).wake_time(now) >= (result else last_time + 1) }
  }

  claim if result is some(time) {
    any id: UserId { id < @count() and @person(id).wake_time(now) == time }
  }

  var earliest: u32 = not_ever
  for number, shard in @shards {
    invariant earliest <= not_ever,
      every earlier in 0..number { @shards[earlier].sleeps_until(earliest) }

    earliest = min(earliest, shard.wake_time())
  }

  proof first_to_wake(self, now, earliest)
  Time.of(earliest)
}

pub fn Users.run(edit self, batch: Batch) -> Report {
  proved require @is_sound(batch.start), batch.suits_users(@count())
  claim @is_sound(batch.until), @count() == (old self).count()
  claim if (old self).honors_mutes() { @honors_mutes() }
  claim every id: UserId { has_served(self, old self, batch, result, id) }

  all_limits = @table.limits[..]
  if batch.size + @size() / users_per_event < min_shared_work {
    for number, edit shard in @shards {
      invariant have_run(@shards, old @shards, number, batch, all_limits)

      shard.run(batch, all_limits)
    }
  } else {
    @shards.parallel_each((number, edit shard) => {
      invariant have_run(@shards, old @shards, number, batch, all_limits)

      shard.run(batch, all_limits)
    })
  }

  spec drafted = @shards
  written = report.write(edit @shards)
  proof stays_sound(old self, drafted, self, batch)
  prove every id: UserId { has_served(self, old self, batch, written, id) } by {
    prove drafted[shard_of(id)].has_run((old @shards)[shard_of(id)], batch, @table.limits)
    prove @shards[shard_of(id)].is_cleared(drafted[shard_of(id)])
  }

  proof mutes_stay_honored(old self, self, batch, written)
  written
}
