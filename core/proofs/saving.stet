// What the saved bytes stand for.

part of saving

// A saved user. Their queue is from `from` up to `to` in their shard's part.
spec data SavedSlot { meter: Meter, policy: u32, waiting: List<Item>, from: Int, to: Int }

spec data Image { header: Header, bounds: List<Int>, parts: List<List<SavedSlot>> }

pub spec fn is_saved(saved: [u8], now: Time, state: Users, latest: Latest) -> Bool {
  seal.is_sealed(saved) and are_contents(seal.contents_of(saved), now, state, latest)
}

spec fn are_contents(contents: [u8], now: Time, state: Users, latest: Latest) -> Bool {
  any image: Image { image.is_saving_of(contents, now, state, latest) }
}

spec fn Image.is_saving_of(self, contents: [u8], now: Time, state: Users, latest: Latest) -> Bool {
  state.is_sound(now)
    and state.honors_mutes()
    and @is_in(contents)
    and @is_valid()
    and @is_of(now, state)
    and state.has_mutes(@header.mutes)
    and can_recall(@header.arrivals, latest, state)
}

proof fn packing_saves_the_same(
  saved: [u8],
  now: Time,
  packed: Users,
  state: Users,
  latest: Latest,
) {
  require is_saved(saved, now, packed, latest), packed.is_packing_of(state)
  require state.is_sound(now), state.honors_mutes()
  claim is_saved(saved, now, state, latest)

  contents = seal.contents_of(saved)
  prove every image: Image {
    if image.is_saving_of(contents, now, packed, latest) {
      image.is_saving_of(contents, now, state, latest)
    }
  }
}

// Whether `arrivals` is what's saved of `latest`.
spec fn can_recall(arrivals: List<List<Arrival>>?, latest: Latest, state: Users) -> Bool {
  latest.is_for(state.count()) and arrivals is some(lists) and latest.is_listed_in(lists)
}

spec fn Image.is_in(self, saved: [u8]) -> Bool {
  head = bytes.written(@header)
  @header.has_bounds(@bounds, head.size)
    and head.size <= @bounds[shard_count] == saved.size
    and bytes.spells(saved[..head.size], @header)
    and every number in 0..shard_count { @has_part(saved, number) }
}

spec fn Image.has_part(self, saved: [u8], number: Int) -> Bool {
  0 <= number < @parts.size < @bounds.size
    and 0 <= @bounds[number] <= @bounds[number + 1] <= saved.size
    and spells(
      saved[@bounds[number]..@bounds[number + 1]],
      @parts[number],
      @header.record_size(),
      @header.now,
    )
}

// Whether it's one that `load` has to accept.
spec fn Image.is_valid(self) -> Bool {
  policies = @header.policies
  @parts.size == shard_count
    and @header.user_count <= max_user_count
    and (every position, policy in policies {
      not policies[..position].has(policy) and @is_used(position)
    })
    and every number, slots in @parts {
      slots.size == seats_in(number, @header.user_count)
        and are_possible(
          slots,
          policies.map(policy => Limits(policy, @header.resume_time)),
          @header.now,
        )
    }
}

spec fn Image.is_used(self, position: Int) -> Bool {
  any slots in @parts {
    any slot in slots { slot.policy == position }
  }
}

spec fn are_possible(slots: [SavedSlot], all_limits: [Limits], now: Time) -> Bool {
  every slot in slots {
    slot.policy < all_limits.size and slot.meter.is_possible(all_limits[slot.policy], now)
  }
}

spec fn Image.is_of(self, now: Time, state: Users) -> Bool {
  @header.now == now
    and @header.resume_time == state.table.resume_time
    and @header.user_count == state.count()
    and @parts.size == shard_count
    and every id: UserId {
      if id < state.count() {
        person = state.person(id)
        @parts[shard_of(id)].get(seat_of(id)) is some(slot)
          and @header.policies.get(slot.policy) == person.policy
          and slot.meter.has_spent_as(person.meter)
          and slot.waiting == person.waiting
      }
    }
}

spec fn is_record_size(size: Int) -> Bool {
  size == meter_size + 1 or size == meter_size + 2 or size == meter_size + 4
}

spec fn fits_in(record_size: Int, position: u32) -> Bool {
  record_size == meter_size + 4
    or position < if record_size == meter_size + 1 { 1 << 8 } else { 1 << 16 }
}

spec fn is_record(record: [u8], meter: Meter, is_waiting: Bool, policy: u32) -> Bool {
  is_record_size(record.size)
    and record.load_le32(0) == meter.full_at
    and record.load_le32(4) == meter.last_buzz
    and record.load_le16(8) == meter.ignored + (if is_waiting { has_queue } else { 0 })
    and match record.size - meter_size {
      1 => record[meter_size] == policy
      2 => record.load_le16(meter_size) == policy
      else => record.load_le32(meter_size) == policy
    }
}

spec fn has_record(part: [u8], at: Int, size: Int, slot: SavedSlot) -> Bool {
  0 <= at <= at + size <= part.size
    and is_record(part[at..at + size], slot.meter, not slot.waiting.is_empty(), slot.policy)
}

spec fn has_items(part: [u8], slot: SavedSlot, now: Time) -> Bool {
  0 <= slot.from <= slot.to <= part.size
    and if slot.waiting.is_empty() {
      slot.from == slot.to
    } else {
      is_saved_queue(part[slot.from..slot.to], now)
        and saved_items(part[slot.from..slot.to]) == slot.waiting
    }
}

// Where the queues of the first `count` users end.
spec fn queues_end(slots: [SavedSlot], record_size: Int, count: Int) -> Int {
  if 0 < count <= slots.size { slots[count - 1].to } else { slots.size * record_size }
}

spec fn are_tiled(slots: [SavedSlot], record_size: Int) -> Bool {
  every seat, slot in slots {
    slot.from == queues_end(slots, record_size, seat)
      and slots.size * record_size <= slot.from <= slot.to
      and (not slot.waiting.is_empty() or slot.from == slot.to)
      and every earlier in 0..seat { slots[earlier].to <= slot.from }
  }
}

spec fn is_saved_up_to(
  part: [u8],
  slots: [SavedSlot],
  record_size: Int,
  now: Time,
  records: Int,
  queues: Int,
  end: Int,
) -> Bool {
  is_record_size(record_size)
    and are_tiled(slots, record_size)
    and 0 <= records <= slots.size
    and 0 <= queues <= slots.size
    and end == queues_end(slots, record_size, queues) <= part.size
    and (every seat in 0..records {
      has_record(part, seat * record_size, record_size, slots[seat])
    })
    and every seat in 0..queues { has_items(part, slots[seat], now) }
}

spec fn spells(part: [u8], slots: [SavedSlot], record_size: Int, now: Time) -> Bool {
  is_saved_up_to(part, slots, record_size, now, slots.size, slots.size, part.size)
}

spec fn saved_size_of(users: [User]) -> Int {
  users.sum(user => if user.packed.is_empty() { 0 } else { 8 + user.packed.extent.size() })
}

spec fn part_size(shard: Shard, record_size: Int) -> Int {
  shard.users.size * record_size + saved_size_of(shard.users)
}

proof fn queues_add_up(users: [User], pool: Pool) {
  require are_apart(users, pool)
  claim 0 <= saved_size_of(users) == pool.used_size + 8 * pool.extent_count
}

spec fn slot_of(shard: Shard, positions: [u32], record_size: Int, seat: Int) -> SavedSlot {
  user = shard.users.get(seat) else User { policy: 0 }
  start = shard.users.size * record_size
  SavedSlot {
    meter: user.meter,
    policy: positions.get(user.policy) else 0,
    waiting: user.packed.items(shard.queues.pool),
    from: start + saved_size_of(shard.users[..seat.clamp(0, shard.users.size)]),
    to: start + saved_size_of(shard.users[..(seat + 1).clamp(0, shard.users.size)]),
  }
}

spec fn slots_of(shard: Shard, positions: [u32], record_size: Int) -> [SavedSlot] {
  claim result.size == shard.users.size
    and every seat, slot in result { slot == slot_of(shard, positions, record_size, seat) }

  range_list(0, shard.users.size).map(seat => slot_of(shard, positions, record_size, seat))
}

spec fn can_save(shard: Shard, now: Time) -> Bool {
  shard.is_intact()
    and every user in shard.users { queue.is_in_order(user.packed.items(shard.queues.pool), now) }
}

proof fn slots_are_tiled(shard: Shard, positions: [u32], record_size: Int) {
  require shard.is_intact()

  spec slots = slots_of(shard, positions, record_size)

  claim every seat, user in shard.users {
    slots[seat].waiting.is_empty() == user.packed.is_empty()
      and slots[seat].to
        == slots[seat].from + if user.packed.is_empty() { 0 } else { 8 + user.packed.extent.size() }
  } by {
    describe(user.packed, shard.queues.pool)
  }

  claim are_tiled(slots, record_size)

  prove every user in shard.users { user.packed.extent.size() >= 0 }
}

// Whether `seats` has just those from `first` up to `end` that have queues, in order.
spec fn lists_queues(seats: [Size], users: [User], first: Int, end: Int) -> Bool {
  have_no_queues(users, after(seats, first), end) and every turn, seat in seats {
    first <= seat < end
      and not users[seat].packed.is_empty()
      and have_no_queues(users, after(seats[..turn], first), seat)
  }
}

spec fn after(seats: [Size], first: Int) -> Int {
  if seats.last() is some(last) { last + 1 } else { first }
}

spec fn have_no_queues(users: [User], from: Int, to: Int) -> Bool {
  0 <= from <= to <= users.size and every seat in from..to { users[seat].packed.is_empty() }
}

spec fn only_differs_in(part: [u8], before: [u8], from: Int, to: Int) -> Bool {
  part.size == before.size
    and every at in 0..part.size { from <= at < to or part[at] == before[at] }
}

proof fn one_more_queue(
  before: [u8],
  part: [u8],
  slots: [SavedSlot],
  record_size: Int,
  now: Time,
  records: Int,
  seat: Int,
) {
  require 0 <= seat < slots.size,
    is_saved_up_to(before, slots, record_size, now, records, seat, slots[seat].from)
  require only_differs_in(part, before, slots[seat].from, slots[seat].to),
    has_items(part, slots[seat], now)
  claim is_saved_up_to(part, slots, record_size, now, records, seat + 1, slots[seat].to)
}

proof fn skip_empty(
  part: [u8],
  slots: [SavedSlot],
  record_size: Int,
  now: Time,
  records: Int,
  from: Int,
  to: Int,
  end: Int,
) {
  require is_saved_up_to(part, slots, record_size, now, records, from, end),
    from <= to <= slots.size
  require every seat in from..to { slots[seat].waiting.is_empty() }
  claim is_saved_up_to(part, slots, record_size, now, records, to, end)
  decreases to - from

  if from < to {
    skip_empty(part, slots, record_size, now, records, from, to - 1, end)
  }
}

// Whether `policies` are the used ones among the first of the table's, and at these `positions`.
spec fn lists_used(policies: [Policy], positions: [u32], table: PolicyTable) -> Bool {
  positions.size <= table.policies.size
    and (every index, position in positions {
      table.count(index) == 0 or policies.get(position) == table.policies[index]
    })
    and every position, policy in policies {
      not policies[..position].has(policy) and any index in 0..positions.size {
        table.count(index) > 0 and positions[index] == position
      }
    }
}

proof fn has_a_holder(image: Image, state: Users, positions: [u32], index: Int) {
  require state.is_sound(image.header.now),
    0 <= index < positions.size,
    state.table.count(index) > 0
  require image.parts
    == state.shards.map(shard => slots_of(shard, positions, image.header.record_size()))
  claim image.is_used(positions[index])

  if state.shards.find_where(shard => holder_count(shard.users, index) > 0) is some(number) {
    prove any user in state.shards[number].users { user.policy == index }
  }
}

proof fn image_is_fair(image: Image, state: Users, positions: [u32]) {
  spec header = image.header

  require state.is_sound(header.now), state.is_packed(), header.user_count == state.count()
  require header.resume_time == state.table.resume_time
  require lists_used(header.policies, positions, state.table),
    positions.size == state.table.policies.size
  require image.parts == state.shards.map(shard => slots_of(shard, positions, header.record_size()))

  claim image.is_valid(), image.is_of(header.now, state)

  policies_are_used(state, header.now)
  prove every index, position in positions {
    state.table.count(index) == 0 or image.is_used(position)
  } by {
    if state.table.count(index) > 0 { has_a_holder(image, state, positions, index) }
  }

  prove every number, shard in state.shards {
    every seat, user in shard.users {
      slot = image.parts[number][seat]
      header.policies.get(slot.policy) == state.table.policies[user.policy]
        and slot.meter == user.meter
        and slot.waiting == user.packed.items(shard.queues.pool)
    }
  }

  prove every id: UserId {
    id >= state.count() or seat_of(id) < state.shards[shard_of(id)].users.size
  }
}

spec fn Image.starts_with(self, header: Header, size: Int, saved: [u8]) -> Bool {
  @is_in(saved) and @is_valid() and @header == header and @bounds[0] == size
}

spec data SavedPart { slots: List<SavedSlot> }

spec fn SavedPart.is_in(
  self,
  saved: [u8],
  header: Header,
  all_limits: [Limits],
  count: Int,
) -> Bool {
  @slots.size == count
    and spells(saved, @slots, header.record_size(), header.now)
    and are_possible(@slots, all_limits, header.now)
}

spec fn is_next(
  slot: SavedSlot,
  record: [u8],
  saved: [u8],
  queue_at: Int,
  all_limits: [Limits],
  now: Time,
) -> Bool {
  is_record(record, slot.meter, not slot.waiting.is_empty(), slot.policy)
    and slot.from == queue_at
    and has_items(saved, slot, now)
    and slot.policy < all_limits.size
    and slot.meter.is_possible(all_limits[slot.policy], now)
}

spec fn is_loaded(user: User, pool: Pool, slot: SavedSlot) -> Bool {
  user.policy == slot.policy
    and slot.meter.has_spent_as(user.meter)
    and user.packed.items(pool) == slot.waiting
}

spec fn are_loaded(users: [User], pool: Pool, slots: [SavedSlot], count: Int) -> Bool {
  count == users.size <= slots.size
    and every seat, user in users { is_loaded(user, pool, slots[seat]) }
}

proof fn all_are_held(image: Image, dealt: [Contents]) {
  require image.is_valid(), dealt.size == shard_count
  require every number, contents in dealt {
    are_loaded(contents.users, contents.pool, image.parts[number], image.parts[number].size)
  }

  claim every position in 0..image.header.policies.size {
    holders_in(dealt, shard_count, position) > 0
  } by {
    prove image.is_used(position)
  }
}

proof fn is_restored(image: Image, state: Users) {
  require image.is_valid(), state.is_packed(), state.table.policies == image.header.policies
  require state.table.resume_time == image.header.resume_time
  require every number, shard in state.shards {
    are_loaded(shard.users, shard.queues.pool, image.parts[number], image.parts[number].size)
  }

  claim image.is_of(image.header.now, state)
}

proof fn images_agree(image: Image, loaded: Users, mutes: [Mutes], state: Users, now: Time) {
  require image.is_of(now, loaded), are_alike(mutes, image.header.mutes)
  require image.is_of(now, state), state.has_mutes(image.header.mutes)
  claim loaded.is_like_but_for_mutes(state), state.has_mutes(mutes)
}
