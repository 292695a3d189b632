// How far a shard has got through a batch.

part of shard

proof fn all_are_idle(shard: Shard, batch: Batch, all_limits: [Limits]) {
  require shard.is_settled(all_limits, batch.start),
    shard.draft.is_blank(),
    batch.start <= batch.until
  require batch.entries_for(shard.number).is_empty(),
    every time in shard.wake_times { time > batch.until }
  claim shard.has_run(shard, batch, all_limits)

  prove every seat: Seat {
    if seat < shard.users.size { is_left_alone(shard, seat, batch, all_limits) }
  } by {
    idle_seat(shard, seat, batch, all_limits)
  }

  prove every seat, user in shard.users {
    shard.rests(seat, all_limits[user.policy], batch.until)
  } by {
    idle_seat(shard, u32(seat), batch, all_limits)
  }
}

spec fn is_left_alone(shard: Shard, seat: Seat, batch: Batch, all_limits: [Limits]) -> Bool {
  turn = shard.turn(seat, batch, all_limits)
  turn.last_meter() == turn.meter
    and turn.last_waiting() == turn.waiting
    and turn.decisions() == []
    and turn.digests() == []
}

proof fn idle_seat(shard: Shard, seat: Seat, batch: Batch, all_limits: [Limits]) {
  require shard.is_settled(all_limits, batch.start),
    batch.start <= batch.until,
    seat < shard.users.size
  require own(batch.entries_for(shard.number), seat).is_empty(),
    shard.wake_times[seat] > batch.until
  claim is_left_alone(shard, seat, batch, all_limits)
  claim shard.rests(seat, all_limits[shard.users[seat].policy], batch.until)

  idle_turn(shard.turn(seat, batch, all_limits))
}

spec fn keeps_backlogs(backlogs: Backlogs, before: Backlogs, group: [Share]) -> Bool {
  every seat: Int {
    has_share(group, seat) or backlogs.of(seat) == before.of(seat)
  }
}

spec fn Shard.awaits(self, share: Share, turn: Turn, draft: Draft, all_limits: [Limits]) -> Bool {
  share.seat < @users.size
    and starts_turn(@users[share.seat], all_limits, turn)
    and @queues.items(share.seat, @users[share.seat]) == turn.waiting
    and draft.late(turn.user) == []
    and draft.digests_of(turn.user) == []
    and has_entries(draft.entries, share, turn)
}

spec fn Shard.has_had(self, share: Share, turn: Turn, draft: Draft) -> Bool {
  share.seat < @users.size
    and @users[share.seat].meter == turn.last_meter()
    and @queues.items(share.seat, @users[share.seat]) == turn.last_waiting()
    and is_noted(draft, turn, turn.entries.size)
    and are_decided(draft.entries, draft.outcomes, share, turn)
    and @wake_times[share.seat] == last_wake_time(turn)
}

spec fn Shard.can_run(
  self,
  group: [Share],
  turns: [Turn],
  draft: Draft,
  all_limits: [Limits],
  batch: Batch,
) -> Bool {
  is_group(group, turns, @users.size, draft)
    and draft.shard == @number
    and are_apart(@users, @queues.pool)
    and is_drafted(draft, group[0].first)
    and every lane, turn in turns {
      turn.start == batch.start
        and turn.until == batch.until
        and turn.limits.has_whole_buzzes()
        and @awaits(group[lane], turn, draft, all_limits)
    }
}

spec fn Shard.has_run_group(
  self,
  group: [Share],
  turns: [Turn],
  draft: Draft,
  before: Shard,
  earlier: Draft,
) -> Bool {
  turns.size == group.size > 0
    and are_apart(@users, @queues.pool)
    and (every lane, share in group { @has_had(share, turns[lane], draft) })
    and keeps_queues(@users, @queues.pool, before.users, before.queues.pool, group)
    and keeps_backlogs(@queues.backlogs, before.queues.backlogs, group)
    and has_drafted(draft, earlier, group)
    and keeps_wake_times(@wake_times, before.wake_times, group)
}

// A shard as it was before a batch, and the batch once it's sorted.
spec data Plan {
  before: Shard,
  batch: Batch,
  all_limits: List<Limits>,
  shares: List<Share>,
  sorted: List<Entry>,
}

spec fn Plan.turn(self, seat: Seat) -> Turn { @before.turn(seat, @batch, @all_limits) }

spec fn Plan.turns(self, from: Int, to: Int) -> [Turn] {
  require 0 <= from <= to <= @shares.size
  claim result.size == to - from
    and every index, turn in result { turn == @turn(@shares[from + index].seat) }

  @shares[from..to].map(share => @turn(share.seat))
}

spec fn Plan.is_valid(self) -> Bool {
  @before.is_settled(@all_limits, @batch.start)
    and @batch.suits(@before.number, @before.users.size)
    and is_sorted(
      @batch.entries_for(@before.number),
      @shares,
      @sorted,
      @before.wake_times,
      @batch.until,
    )
}

spec fn Plan.is_run_up_to(self, shard: Shard, draft: Draft, done: Int) -> Bool {
  @is_valid()
    and 0 <= done <= @shares.size
    and shard.number == @before.number == draft.shard
    and are_apart(shard.users, shard.queues.pool)
    and is_drafted(draft, boundary(@shares, done))
    and draft.entries.size == @sorted.size
    and (every place, entry in draft.entries { entry.is_like(@sorted[place]) })
    and keeps_queues(shard.users, shard.queues.pool, @before.users, @before.queues.pool, @shares)
    and keeps_backlogs(shard.queues.backlogs, @before.queues.backlogs, @shares)
    and (every seat, time in shard.wake_times {
      has_share(@shares, seat) or time == @before.wake_times[seat]
    })
    and (every user: UserId {
      (shard_of(user) == shard.number and has_share(@shares, seat_of(user)))
        or (draft.late(user) == [] and draft.digests_of(user) == [])
    })
    and every index, share in @shares {
      if index < done {
        shard.has_had(share, @turn(share.seat), draft)
      } else {
        shard.awaits(share, @turn(share.seat), draft, @all_limits)
      }
    }
}

// Whether just the users of the first `done` shares have had their mutes and unmutes.
spec fn Plan.has_muted_up_to(self, mutes: Mutes, done: Int) -> Bool {
  (every seat: Seat {
    has_share(@shares, seat) or mutes.of(seat) == @before.mutes.of(seat)
  })
    and every index, share in @shares {
      if index < done {
        @turn(share.seat).leaves_muted(mutes.of(share.seat))
      } else {
        mutes.of(share.seat) == @before.mutes.of(share.seat)
      }
    }
}

// Whether these shares' turns are plain, and their queues are packed.
spec fn Plan.skips_drops_between(self, backlogs: Backlogs, from: Int, to: Int) -> Bool {
  0 <= from <= to <= @shares.size and every index in from..to {
    @turn(@shares[index].seat).is_plain() and backlogs.of(@shares[index].seat) == []
  }
}

spec fn Shard.can_skip_drops(self, share: Share, entries: [Entry]) -> Bool {
  @queues.is_packed(share.seat)
    and share.end() <= entries.size
    and every entry in entries[share.first..share.end()] {
      entry.kind() != codes.tick
        and not (entry.is_notification() and @mutes.of(share.seat).has(entry.post))
    }
}

proof fn next_skip_drops(plan: Plan, shard: Shard, draft: Draft, from: Int, to: Int) {
  require plan.is_run_up_to(shard, draft, from), plan.has_muted_up_to(shard.mutes, from)
  require from <= to <= plan.shares.size
  require (not plan.batch.has_requests and shard.mutes.by_seat.is_empty() and shard.is_packed())
    or every share in plan.shares[from..to] { shard.can_skip_drops(share, draft.entries) }
  claim plan.skips_drops_between(shard.queues.backlogs, from, to)

  prove every index in from..to { plan.turn(plan.shares[index].seat).is_plain() } by {
    share = plan.shares[index]
    turn = plan.turn(share.seat)
    prove has_entries(draft.entries, share, turn), turn.muted == shard.mutes.of(share.seat)
    prove shard.can_skip_drops(share, draft.entries)
    prove has_no_requests(turn.entries)
  }
}

proof fn one_more_has_muted(plan: Plan, before: Mutes, mutes: Mutes, index: Int) {
  require plan.has_muted_up_to(before, index),
    0 <= index < plan.shares.size,
    is_distinct(plan.shares)

  spec seat = plan.shares[index].seat

  require plan.turn(seat).leaves_muted(mutes.of(seat)), mutes.keeps_others(before, seat)

  claim plan.has_muted_up_to(mutes, index + 1)
}

proof fn starts_running(plan: Plan, shard: Shard, draft: Draft) {
  require plan.is_valid(), shard.number == plan.before.number == draft.shard
  require shard.users == plan.before.users,
    identical(shard.queues, plan.before.queues),
    shard.wake_times == plan.before.wake_times
  require is_drafted(draft, 0), draft.entries == plan.sorted
  require every user: UserId { draft.late(user) == [] and draft.digests_of(user) == [] }
  claim plan.is_run_up_to(shard, draft, 0)
}

proof fn has_owner(shares: [Share], place: Int) {
  require is_tiled(shares), 0 <= place < end_of(shares)
  claim any share in shares { share.first <= place < share.end() }
  decreases shares.size

  if place < shares[shares.size - 1].first { has_owner(shares[..shares.size - 1], place) }
}

// A share has all of its user's entries, and no others.
proof fn places_are_owned(plan: Plan) {
  require plan.is_valid()
  claim every place, entry in plan.sorted {
    has_share(plan.shares, entry.seat()) and every share in plan.shares {
      (entry.seat() == share.seat) == (share.first <= place < share.end())
    }
  } by {
    has_owner(plan.shares, place)
  }
}

proof fn next_can_run(plan: Plan, shard: Shard, draft: Draft, from: Int, to: Int) {
  require plan.is_run_up_to(shard, draft, from), from < to <= plan.shares.size
  claim shard.can_run(
    plan.shares[from..to],
    plan.turns(from, to),
    draft,
    plan.all_limits,
    plan.batch,
  )

  places_are_owned(plan)
  prove every share in plan.shares { plan.turn(share.seat).is_sound() }

  prove is_consecutive(plan.shares[from..to])
}

proof fn more_have_run(
  plan: Plan,
  before: Shard,
  earlier: Draft,
  shard: Shard,
  draft: Draft,
  from: Int,
  to: Int,
) {
  require plan.is_run_up_to(before, earlier, from),
    from < to <= plan.shares.size,
    shard.number == before.number

  spec group = plan.shares[from..to]

  require shard.has_run_group(group, plan.turns(from, to), draft, before, earlier)

  claim plan.is_run_up_to(shard, draft, to)

  prove boundary(plan.shares, to) == end_of(group)
  prove every index, share in plan.shares {
    if index < to {
      shard.has_had(share, plan.turn(share.seat), draft)
    } else {
      shard.awaits(share, plan.turn(share.seat), draft, plan.all_limits)
    }
  } by {
    if from <= index < to {
      prove group[index - from] == share,
        plan.turns(from, to)[index - from] == plan.turn(share.seat)
    } else {
      prove not has_share(group, share.seat),
        share.end() <= group[0].first or end_of(group) <= share.first
      prove draft.entries[share.first..share.end()] == earlier.entries[share.first..share.end()]
    }
  }
}

proof fn own_decisions(
  shard: ShardNumber,
  entries: [Entry],
  outcomes: [Outcome],
  share: Share,
  turn: Turn,
  count: Int,
) {
  require 0 <= count <= share.count == turn.entries.size,
    share.end() <= entries.size == outcomes.size
  require are_decided(entries, outcomes, share, turn), turn.user == user_at(shard, share.seat)
  require every entry in turn.entries { entry.seat() == share.seat }

  spec end = share.first + count

  claim of_user(decided(shard, entries[share.first..end], outcomes[share.first..end]), turn.user)
    == turn.new_decisions(count)

  if count > 0 {
    own_decisions(shard, entries, outcomes, share, turn, count - 1)
  }
}

proof fn share_was_given(plan: Plan, last: Shard, draft: Draft, index: Int) {
  require plan.is_run_up_to(last, draft, plan.shares.size), 0 <= index < plan.shares.size

  spec share = plan.shares[index]
  spec turn = plan.turn(share.seat)

  claim draft.decisions_of(turn.user) == turn.decisions()
  claim last.has_had(share, turn, draft),
    is_at_rest(turn.last_meter(), turn.last_waiting(), turn.limits, turn.until)

  (entries, outcomes) = (draft.entries, draft.outcomes)
  ends_at_rest(turn)
  places_are_owned(plan)
  own_decisions(last.number, entries, outcomes, share, turn, share.count)
  decided_joins(last.number, entries[..share.end()], outcomes[..share.end()], share.first)
  none_decided(last.number, entries[..share.first], outcomes[..share.first], turn.user)
  none_decided(last.number, entries[share.end()..], outcomes[share.end()..], turn.user)
}

proof fn seat_was_given(plan: Plan, last: Shard, shard: Shard, seat: Seat) {
  require is_finished(plan, last, shard), seat < shard.users.size
  claim shard.has_given(plan.turn(seat), seat),
    shard.rests(seat, plan.turn(seat).limits, plan.batch.until)

  if plan.shares.find_where(share => share.seat == seat) is some(index) {
    share_was_given(plan, last, shard.draft, index)
  } else {
    idle_seat(plan.before, seat, plan.batch, plan.all_limits)
    has_no_decisions(plan, last, shard.draft, user_at(shard.number, seat))
  }
}

proof fn has_no_decisions(plan: Plan, last: Shard, draft: Draft, user: UserId) {
  require plan.is_run_up_to(last, draft, plan.shares.size)
  require shard_of(user) != last.number or not has_share(plan.shares, seat_of(user))
  claim draft.decisions_of(user) == [], draft.digests_of(user) == []

  places_are_owned(plan)
  none_decided(last.number, draft.entries, draft.outcomes, user)
}

spec fn is_finished(plan: Plan, last: Shard, shard: Shard) -> Bool {
  plan.is_run_up_to(last, shard.draft, plan.shares.size)
    and plan.has_muted_up_to(last.mutes, plan.shares.size)
    and identical(shard, Shard {
      ..last,
      block_times: shard.block_times,
      sorter: shard.sorter,
      draft: shard.draft,
    })
    and shard.is_intact()
}

proof fn all_have_run(plan: Plan, last: Shard, shard: Shard) {
  require is_finished(plan, last, shard)
  claim shard.has_run(plan.before, plan.batch, plan.all_limits)

  prove every seat, user in shard.users {
    user.policy < plan.all_limits.size
      and shard.rests(seat, plan.all_limits[user.policy], plan.batch.until)
  } by {
    seat_was_given(plan, last, shard, u32(seat))
  }

  prove every id: UserId {
    if shard_of(id) == shard.number and seat_of(id) < shard.users.size {
      shard.has_given(plan.turn(seat_of(id)), seat_of(id))
    } else {
      shard.draft.decisions_of(id) == [] and shard.draft.digests_of(id) == []
    }
  } by {
    if shard_of(id) == shard.number and seat_of(id) < shard.users.size {} else {
      has_no_decisions(plan, last, shard.draft, id)
    }
  }
}
