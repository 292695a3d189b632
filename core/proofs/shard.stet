// What's true of a shard between batches.

part of shard

pub spec fn Contents.is_sound(self, all_limits: [Limits], now: Time) -> Bool {
  are_apart(@users, @pool) and @users.size <= max_seat_count and every user in @users {
    user.policy < all_limits.size
      and is_at_rest(user.meter, user.packed.items(@pool), all_limits[user.policy], now)
  }
}

pub spec fn Shard.is_settled(self, all_limits: [Limits], now: Time) -> Bool {
  @is_intact() and every seat, user in @users {
    user.policy < all_limits.size and @rests(seat, all_limits[user.policy], now)
  }
}

pub spec fn Shard.is_intact(self) -> Bool {
  are_apart(@users, @queues.pool)
    and @users.size <= max_seat_count
    and (every seat: Int { seat < @users.size or @queues.is_packed(seat) })
    and @sorter.shares.is_empty()
    and @draft.shard == @number
    and @block_times.is_for(@wake_times)
}

// Whether nobody has a backlog.
pub spec fn Shard.is_packed(self) -> Bool { @queues.are_packed() }

// Whether this is the shard `before`, with what its backlogs had in the users' queues.
pub spec fn Shard.is_packing_of(self, before: Shard) -> Bool {
  @is_intact()
    and @is_packed()
    and identical(self, Shard { ..before, users: @users, queues: @queues })
    and every seat, user in @users {
      user == User { ..before.users[seat], packed: user.packed }
        and @waiting(seat) == before.waiting(seat)
    }
}

// Whether this is the shard `before`, with its draft cleared.
pub spec fn Shard.is_cleared(self, before: Shard) -> Bool {
  identical(self, Shard { ..before, draft: @draft })
    and @draft.is_blank()
    and @draft.shard == before.draft.shard
}

// Whether this is the shard `before`, with the wake times that these limits give.
pub spec fn Shard.is_rescheduled(self, before: Shard, all_limits: [Limits], now: Time) -> Bool {
  @is_settled(all_limits, now)
    and identical(self, Shard { ..before, wake_times: @wake_times, block_times: @block_times })
}

pub spec fn Shard.is_but_for_mutes(self, other: Shard) -> Bool {
  identical(self, Shard { ..other, mutes: @mutes })
}

// Whether only the user in this seat differs.
pub spec fn Shard.keeps_others(self, before: Shard, changed: Int) -> Bool {
  @number == before.number
    and identical(@queues, before.queues)
    and identical(@mutes, before.mutes)
    and identical(@draft, before.draft)
    and before.users.size <= @users.size
    and every seat, user in before.users {
      seat == changed or (@users[seat] == user and @wake_times[seat] == before.wake_times[seat])
    }
}

// A shard that has had at most one user added is still settled, if nobody else's limits have
// changed.
pub proof fn stays_settled(
  before: Shard,
  shard: Shard,
  earlier: [Limits],
  all_limits: [Limits],
  now: Time,
) {
  spec added = before.users.size

  require before.is_settled(earlier, now), shard.is_intact(), shard.keeps_others(before, added)
  require every user in before.users { all_limits.get(user.policy) == earlier[user.policy] }
  require every seat in added..shard.users.size {
    all_limits.get(shard.users[seat].policy) is some(limits) and shard.rests(seat, limits, now)
  }

  claim shard.is_settled(all_limits, now)
}

pub spec fn Shard.wakes_at(self, time: u32) -> Bool { is_earliest(time, @wake_times) }

pub spec fn Shard.sleeps_until(self, time: u32) -> Bool {
  every each in @wake_times { time <= each }
}

pub spec fn Shard.first_to_wake_at(self, time: u32) -> Int { @wake_times.find(time) else 0 }

pub spec fn Shard.rests(self, seat: Int, limits: Limits, now: Time) -> Bool {
  require 0 <= seat < @users.size

  user = @users[seat]
  is_at_rest(user.meter, @waiting(seat), limits, now)
    and @wake_times[seat] == wake_time_of(user.meter, @waiting(seat), limits, now)
}

pub spec fn Shard.honors_all(self, mutes: Mutes) -> Bool {
  every seat: Seat { @honors_for(mutes, seat) }
}

pub spec fn Shard.honors_for(self, mutes: Mutes, seat: Seat) -> Bool {
  if seat >= @users.size { return mutes.of(seat) == [] }
  every item in @waiting(seat) { not mutes.of(seat).has(item.post) }
}
