// Keeps some of the users between batches. routing.stet runs their part of a batch.

part routing, proofs/shard, proofs/routing

import ./backlogs { Backlogs }
import ./batch { Batch }
import ./codes { Outcome }
import ./draft { Draft, decided, decided_joins, none_decided }
import ./drops
import ./earliest { BlockTimes, is_earliest }
import ./entry { Entry, has_no_requests, own }
import ./intake { UserId }
import ./lane_group {
  are_plain, boundary, has_drafted, has_entries, is_consecutive, is_drafted, is_group, keeps_queues,
  keeps_wake_times, lane_count, last_wake_time, one_more_drafted, starts_turn,
}
import ./lanes { Lanes, Row }
import ./limits { Limits, not_ever }
import ./meter { is_carried }
import ./mutes { Mutes }
import ./policy { Policy, Time }
import ./policy_table { PolicyIndex }
import ./pool { Pool }
import ./queue { Item }
import ./queues { Queues }
import ./report { of_user }
import ./seating { Seat, ShardNumber, max_seat_count, seat_of, shard_of, user_at }
import ./shares {
  Share, Sorter, end_of, has_share, is_distinct, is_sorted, is_tiled, max_lane_events,
}
import ./solo
import ./turn { Turn, ends_at_rest, held_in_order, idle_turn, is_at_rest, wake_time_of }
import ./user { User, are_apart, are_decided, is_noted, queue_replaced }

// A shard's users, and the pool that their queues are in.
pub data Contents { users: List<User> = [], pool: Pool = Pool() }

pub type Shard {
  pub readonly number: ShardNumber,
  pub readonly users: List<User>,
  pub readonly queues: Queues,
  pub mutes: Mutes = Mutes(),

  // When each user's next digest or expiry is due, or `not_ever`. A batch that ends earlier, and
  // has no events for that user, reads nothing else of theirs. If their lifetime has been cut, this
  // may be before the last batch's end.
  wake_times: List<u32>,
  block_times: BlockTimes,

  // These are empty between batches.
  sorter: Sorter = Sorter(),
  pub draft: Draft,
} where wake_times.size == users.size

// `all_limits` has those of each policy in the table, here and below.
pub fn Shard.new(
  number: ShardNumber,
  take contents: Contents,
  all_limits: [Limits],
  now: Time,
) -> Shard {
  proved require contents.is_sound(all_limits, now)
  claim result.is_settled(all_limits, now), result.draft.is_blank(), result.number == number
  claim every seat: Seat { result.mutes.of(seat) == [] }, result.is_packed()
  claim result.users == (old contents).users, identical(result.queues.pool, (old contents).pool)

  Contents { users, pool } = take contents
  wake_times = users.map(user => user.wake_time_from(all_limits[user.policy], now))

  Shard {
    number,
    users,
    queues: Queues(pool),
    block_times: BlockTimes(wake_times),
    wake_times,
    draft: Draft(number),
  }
}

pub fn Shard.wake_time(self) -> u32 {
  proved require @is_intact()
  claim @wakes_at(result)

  @block_times.first(proof_only(@wake_times))
}

pub fn Shard.add(edit self, policy: PolicyIndex) {
  proved require @is_intact(), @users.size < max_seat_count
  claim @is_intact(),
    @users == old @users + [User { policy }],
    @keeps_others(old self, old @users.size)
  claim @waiting(old @users.size) == []
  claim every limits: Limits {
    every now: Time {
      if limits.has_whole_buzzes() { @rests(old @users.size, limits, now) }
    }
  }

  @users.push(User { policy })
  @block_times.make_room(@wake_times)
  @wake_times.push(not_ever)
}

pub fn Shard.set_policy(
  edit self,
  seat: Seat,
  policy: PolicyIndex,
  before: Limits,
  limits: Limits,
  now: Time,
) {
  proved require @is_intact(),
    seat < @users.size,
    @rests(seat, before, now),
    limits.has_whole_buzzes()
  spec was = old @users[seat]

  claim @is_intact(),
    @users.size == old @users.size,
    @keeps_others(old self, seat),
    @rests(seat, limits, now)
  claim @users == (old @users).with_item_at(seat, User { ..was, policy, meter: @users[seat].meter })
  claim @users[seat].meter.last_buzz == was.meter.last_buzz,
    @users[seat].meter.ignored == was.meter.ignored
  claim is_carried(
    was.meter.left(before, now),
    before,
    @users[seat].meter.left(limits, now),
    limits,
  )

  edit user = @users[seat]
  user.policy = policy
  user.meter.carry_over(before, limits, now)
  user.meter.forget_expired(@queues.oldest_at(seat, user))
  proof held_in_order(@waiting(seat), false, now)
  proof held_in_order(@waiting(seat), true, now)

  @wake_times[seat] = @wake_time_for(seat, limits, now)
  @block_times.update(@wake_times, seat, proof_only(old @wake_times))
}

// Call this when all the limits have a new resume time.
pub fn Shard.reschedule(edit self, all_limits: [Limits], now: Time) {
  proved require @is_intact(),
    every seat, user in @users {
      user.policy < all_limits.size
        and is_at_rest(user.meter, @waiting(seat), all_limits[user.policy], now)
    }

  claim @is_rescheduled(old self, all_limits, now)

  @wake_times = List.filled_by(@users.size, seat => {
    @wake_time_for(u32(seat), all_limits[@users[seat].policy], now)
  })

  @block_times.update_all(@wake_times)
}

inline fn Shard.wake_time_for(self, seat: Seat, limits: Limits, now: Time) -> u32 {
  proved require seat < @users.size,
    @queues.pool.is_sound(),
    @users[seat].packed.is_in(@queues.pool)
  claim result == wake_time_of(@users[seat].meter, @waiting(seat), limits, now)

  user = @users[seat]
  oldest_at = @queues.oldest_at(seat, user) else return not_ever
  min(user.meter.digest_due(limits, now), oldest_at + limits.lifetime)
}

// A copy in which every queue is packed, as they have to be to be saved.
pub fn Shard.packed(self) -> Shard {
  proved require @is_intact()
  claim result.is_packing_of(self)

  var users = copy @users
  queues = @queues.packed(edit users)
  Shard { ..self, users, queues }
}

// Whether these mutes are all for the shard's users, and none has anything waiting on their post.
pub fn Shard.honors(self, mutes: Mutes) -> Bool {
  proved require @is_intact(), @is_packed()
  claim result == @honors_all(mutes)

  mutes.by_seat.all((seat, posts) => {
    @users.get(seat) is some(user) and not user.packed.has_any_on(@queues.pool, posts)
  })
}

// What the user in this seat has waiting.
pub spec fn Shard.waiting(self, seat: Int) -> [Item] {
  @queues.items(seat, @users.get(seat) else User { policy: 0 })
}

// What a batch has to do for the user in this seat.
pub spec fn Shard.turn(self, seat: Seat, batch: Batch, all_limits: [Limits]) -> Turn {
  user = @users.get(seat) else User { policy: 0 }
  Turn {
    user: user_at(@number, seat),
    limits: all_limits.get(user.policy) else no_limits,
    meter: user.meter,
    waiting: @waiting(seat),
    muted: @mutes.of(seat),
    entries: own(batch.entries_for(@number), seat),
    start: batch.start,
    until: batch.until,
  }
}

const no_limits = Limits(Policy { utc_offset: 0 })

// Whether each user has had their turn, and the draft has nothing else.
pub spec fn Shard.has_run(self, before: Shard, batch: Batch, all_limits: [Limits]) -> Bool {
  @number == before.number
    and @users.size == before.users.size
    and @is_settled(all_limits, batch.until)
    and @draft.is_ready()
    and (every seat, user in @users { user.policy == before.users[seat].policy })
    and every id: UserId {
      if shard_of(id) == @number and seat_of(id) < @users.size {
        @has_given(before.turn(seat_of(id), batch, all_limits), seat_of(id))
      } else {
        @draft.decisions_of(id) == []
          and @draft.digests_of(id) == []
          and (shard_of(id) != @number or @mutes.of(seat_of(id)) == before.mutes.of(seat_of(id)))
      }
    }
}

pub spec fn Shard.has_given(self, turn: Turn, seat: Seat) -> Bool {
  seat < @users.size
    and @users[seat].meter == turn.last_meter()
    and @waiting(seat) == turn.last_waiting()
    and turn.leaves_muted(@mutes.of(seat))
    and @draft.decisions_of(turn.user) == turn.decisions()
    and @draft.digests_of(turn.user) == turn.digests()
}
