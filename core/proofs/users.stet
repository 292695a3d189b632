// What's true of all the users between batches.

part of users

pub spec fn Users.count(self) -> Int {
  @shards[0].users.size + @shards[1].users.size + @shards[2].users.size + @shards[3].users.size
}

pub spec fn holder_count(users: [User], policy: Int) -> Int {
  users.count(user => user.policy == policy)
}

spec fn Users.holder_count(self, policy: Int) -> Int {
  holder_count(@shards[0].users, policy)
    + holder_count(@shards[1].users, policy)
    + holder_count(@shards[2].users, policy)
    + holder_count(@shards[3].users, policy)
}

pub spec fn Users.is_sound(self, now: Time) -> Bool {
  (every policy: Int { @table.count(policy) == @holder_count(policy) })
    and every number, shard in @shards {
      shard.number == number
        and shard.users.size == seats_in(number, @count())
        and shard.draft.is_blank()
        and shard.is_settled(@table.limits, now)
    }
}

pub spec fn Users.is_packed(self) -> Bool {
  every shard in @shards { shard.is_packed() }
}

pub spec fn Users.is_packing_of(self, before: Users) -> Bool {
  @count() == before.count()
    and @table.resume_time == before.table.resume_time
    and (every number, shard in @shards { identical(shard.mutes, before.shards[number].mutes) })
    and every id: UserId { @person(id) == before.person(id) }
}

proof fn packing_changes_nobody(users: Users, before: Users, now: Time) {
  require before.is_sound(now), identical(users.table, before.table)
  require every number, shard in users.shards { shard.is_packing_of(before.shards[number]) }
  claim users.is_sound(now), users.is_packing_of(before)

  prove every policy: Int { users.holder_count(policy) == before.holder_count(policy) } by {
    prove every number, shard in users.shards {
      holder_count(shard.users, policy) == holder_count(before.shards[number].users, policy)
    }
  }
}

pub spec fn user_count_in(dealt: [Contents]) -> Int {
  require dealt.size == shard_count

  dealt[0].users.size + dealt[1].users.size + dealt[2].users.size + dealt[3].users.size
}

// How many users of the first `count` shards have this policy.
pub spec fn holders_in(dealt: [Contents], count: Int, policy: Int) -> Int {
  require dealt.size == shard_count

  (if count > 0 { holder_count(dealt[0].users, policy) } else { 0 })
    + (if count > 1 { holder_count(dealt[1].users, policy) } else { 0 })
    + (if count > 2 { holder_count(dealt[2].users, policy) } else { 0 })
    + (if count > 3 { holder_count(dealt[3].users, policy) } else { 0 })
}

pub spec fn is_dealt(dealt: [Contents], table: PolicyTable, user_count: Int, now: Time) -> Bool {
  dealt.size == shard_count
    and (every policy: Int {
      table.count(policy) == holders_in(dealt, shard_count, policy)
    })
    and every number, contents in dealt {
      contents.users.size == seats_in(number, user_count) and contents.is_sound(table.limits, now)
    }
}

spec fn is_made_from(
  shard: Shard,
  number: Int,
  contents: Contents,
  all_limits: [Limits],
  now: Time,
) -> Bool {
  shard.is_settled(all_limits, now)
    and shard.draft.is_blank()
    and shard.is_packed()
    and shard.number == number
    and shard.users == contents.users
    and (every seat: Seat { shard.mutes.of(seat) == [] })
    and identical(shard.queues.pool, contents.pool)
}

pub proof fn policies_are_used(users: Users, now: Time) {
  require users.is_sound(now)
  claim every shard in users.shards {
    every user in shard.users { users.table.count(user.policy) > 0 }
  } by {
    prove holder_count(shard.users, user.policy) > 0
  }
}

// If anyone else has this user's policy, it's still used without them.
proof fn policy_is_shared(users: Users, now: Time, id: UserId) {
  require users.is_sound(now), id < users.count()

  spec own = users.shards[shard_of(id)].users

  claim seat_of(id) < own.size and every number, shard in users.shards {
    every seat, user in shard.users {
      if user.policy == own[seat_of(id)].policy
          and (number != shard_of(id) or seat != seat_of(id)) {
        users.table.count(user.policy) > 1
      }
    }
  }

  policy = own[seat_of(id)].policy
  prove every number, shard in users.shards {
    every seat, user in shard.users {
      if user.policy == policy and (number != shard_of(id) or seat != seat_of(id)) {
        users.table.count(policy) > 1
      }
    }
  } by {
    prove holder_count(own, policy) > 0, holder_count(shard.users, policy) > 0
    if number == shard_of(id) {
      two_holders(own, min(seat, seat_of(id)), max(seat, seat_of(id)))
    }
  }
}

proof fn one_policy_changed(before: Users, users: Users, id: UserId, now: Time) {
  spec was = before.shards[shard_of(id)]
  spec shard = users.shards[shard_of(id)]
  spec seat = seat_of(id)

  require before.is_sound(now), seat < was.users.size == shard.users.size
  require every number, each in users.shards {
    number == shard_of(id) or identical(each, before.shards[number])
  }

  require shard.is_intact(),
    shard.keeps_others(was, seat),
    shard.users == was.users.with_item_at(seat, shard.users[seat])

  spec policy = shard.users[seat].policy

  require policy < users.table.limits.size, shard.rests(seat, users.table.limits[policy], now)
  require every index: Int {
    users.table.count(index)
      == before.table.count(index) + Int(index == policy) - Int(index == was.users[seat].policy)
  }

  require before.table.resume_time == users.table.resume_time
  require before.table.policies.size <= users.table.policies.size
  require every index, each in before.table.policies {
    before.table.count(index) <= Int(index == was.users[seat].policy)
      or users.table.policies[index] == each
  }

  claim users.is_sound(now), users.count() == before.count()
  claim every other: UserId {
    if other < users.count() and other != id { users.person(other) == before.person(other) }
  }

  policies_are_used(before, now)
  policy_is_shared(before, now, id)
  prove every number, each in before.shards {
    every other, user in each.users {
      (number == shard_of(id) and other == seat)
        or (users.table.policies[user.policy] == before.table.policies[user.policy]
          and users.table.limits[user.policy] == before.table.limits[user.policy])
    }
  }

  prove every index: Int { users.table.count(index) == users.holder_count(index) }
  prove every each in users.shards { each.is_settled(users.table.limits, now) }
}

proof fn two_holders(users: [User], first: Int, second: Int) {
  require 0 <= first < second < users.size, users[first].policy == users[second].policy
  claim holder_count(users, users[first].policy) > 1
}

spec fn have_run(
  shards: [Shard],
  before: [Shard],
  count: Int,
  batch: Batch,
  all_limits: [Limits],
) -> Bool {
  shards.size == before.size and every number, shard in shards {
    if number < count {
      shard.has_run(before[number], batch, all_limits)
    } else {
      identical(shard, before[number])
    }
  }
}

pub spec fn has_served(
  users: Users,
  before: Users,
  batch: Batch,
  written: Report,
  id: UserId,
) -> Bool {
  if id < before.count() {
    person = before.person(id)
    person.has_had(
      person.turn(id, batch.entries_by(id), batch.start, batch.until),
      written,
      users.person(id),
    )
  } else {
    of_user(written.decisions, id) == []
      and digests_of(written, id) == []
      and users.person(id).muted == before.person(id).muted
  }
}

proof fn stays_sound(before: Users, drafted: [Shard], users: Users, batch: Batch) {
  require before.is_sound(batch.start), identical(users.table, before.table)
  require have_run(drafted, before.shards, shard_count, batch, before.table.limits)
  require every number, shard in users.shards { shard.is_cleared(drafted[number]) }
  claim users.is_sound(batch.until), users.count() == before.count()

  prove every policy: Int { users.holder_count(policy) == before.holder_count(policy) } by {
    prove every number, shard in users.shards {
      holder_count(shard.users, policy) == holder_count(before.shards[number].users, policy)
    }
  }
}

proof fn mutes_stay_honored(before: Users, users: Users, batch: Batch, written: Report) {
  require before.is_sound(batch.start),
    batch.suits_users(before.count()),
    users.count() == before.count()
  require every id: UserId { has_served(users, before, batch, written, id) }
  claim if before.honors_mutes() { users.honors_mutes() }

  if before.honors_mutes() {
    prove every id: UserId {
      if id < before.count() {
        every item in users.person(id).waiting { not users.person(id).muted.has(item.post) }
      }
    } by {
      nothing_muted_is_left(
        before.person(id).turn(id, batch.entries_by(id), batch.start, batch.until)
      )
    }
  }
}

proof fn first_to_wake(users: Users, now: Time, earliest: u32) {
  require users.is_sound(now), every shard in users.shards { shard.sleeps_until(earliest) }
  require earliest >= not_ever or any shard in users.shards { shard.wakes_at(earliest) }
  claim every id: UserId {
    if id < users.count() { users.person(id).wake_time(now) >= earliest }
  } by {
    prove users.shards[shard_of(id)].sleeps_until(earliest),
      seat_of(id) < users.shards[shard_of(id)].users.size
  }

  claim earliest >= not_ever or any id: UserId {
    id < users.count() and users.person(id).wake_time(now) == earliest
  }

  if earliest < not_ever
      and users.shards.find_where(shard => shard.wakes_at(earliest)) is some(number) {
    id = user_at(number, u32(users.shards[number].first_to_wake_at(earliest)))
    prove id < users.count() and users.person(id).wake_time(now) == earliest
  }
}

pub proof fn one_more_dealt(
  before: [Contents],
  earlier: PolicyTable,
  dealt: [Contents],
  table: PolicyTable,
  id: Int,
  user: User,
  now: Time,
) {
  require 0 <= id < max_user_count, is_dealt(before, earlier, id, now), dealt.size == shard_count

  spec contents = dealt[id % shard_count]
  spec was = before[id % shard_count]

  require every number, each in dealt {
    number == id % shard_count or identical(each, before[number])
  }

  require contents.users == was.users + [user],
    user.packed.follows(contents.pool, Queue(), was.pool)
  require table.follows(earlier, user.policy, 1), user.policy < table.limits.size
  require is_at_rest(user.meter, user.packed.items(contents.pool), table.limits[user.policy], now)

  claim is_dealt(dealt, table, id + 1, now)

  one_more_user(was.users, was.pool, contents.pool, user)
  prove every each in before {
    every other in each.users {
      earlier.count(other.policy) > 0 and table.limits[other.policy] == earlier.limits[other.policy]
    }
  } by {
    prove holder_count(each.users, other.policy) > 0
  }

  prove every number, each in dealt { each.users.size == seats_in(number, id + 1) }
  prove every each in dealt { each.is_sound(table.limits, now) }
}

pub spec fn Users.has_mutes(self, saved: [Mutes]) -> Bool {
  are_alike(saved, @shards.map(shard => shard.mutes))
}

pub spec fn Users.is_like_but_for_mutes(self, other: Users) -> Bool {
  @count() == other.count() and @table.resume_time == other.table.resume_time and every id: UserId {
    id >= @count()
      or Person { ..@person(id), muted: [] }.is_like(Person { ..other.person(id), muted: [] })
  }
}

// Whether `users` and `saved` were loaded from what was saved of `state`.
pub spec fn can_restore(users: Users, saved: [Mutes], state: Users, now: Time) -> Bool {
  state.is_sound(now)
    and state.honors_mutes()
    and users.is_like_but_for_mutes(state)
    and state.has_mutes(saved)
}

proof fn saved_mutes_are_honored(
  users: Users,
  saved: [Mutes],
  state: Users,
  now: Time,
  number: ShardNumber,
) {
  require users.is_sound(now), can_restore(users, saved, state, now)
  claim users.shards[number].honors_all(saved[number])

  prove every seat: Seat { users.shards[number].honors_for(saved[number], seat) } by {
    id = user_at(number, seat)
    prove every post: PostId {
      state.person(id).muted.has(post) == saved[number].of(seat).has(post)
    }

    if saved[number].of(seat).first() is some(post) { prove state.person(id).muted.has(post) }
  }
}

// Whether these are the users `before`, with the saved mutes in the first `count` shards.
spec fn has_taken_mutes(users: Users, before: Users, saved: [Mutes], count: Int) -> Bool {
  saved.size == shard_count
    and identical(users.table, before.table)
    and every number, shard in users.shards {
      shard.is_but_for_mutes(before.shards[number])
        and (number >= count or identical(shard.mutes, saved[number]))
    }
}

proof fn mutes_are_restored(users: Users, before: Users, saved: [Mutes], now: Time) {
  require before.is_sound(now), has_taken_mutes(users, before, saved, shard_count)
  require every number, shard in before.shards { shard.honors_all(saved[number]) }
  claim users.is_sound(now), users.honors_mutes()
  claim every state: Users {
    if can_restore(before, saved, state, now) { users.is_like(state) }
  }

  prove users.count() == before.count()
  prove every id: UserId {
    users.person(id) == Person { ..before.person(id), muted: saved[shard_of(id)].of(seat_of(id)) }
      and before.shards[shard_of(id)].honors_for(saved[shard_of(id)], seat_of(id))
  }
}
