// Writes the state as bytes, and reads it back. What can be worked out again is left out.
//
// The bytes are a Header, and then a part for each shard, which has a record for each user and then
// the queues that aren't empty. A record has `full_at` (4 bytes), `last_buzz` (4), `ignored` and
// whether there's a queue (2), and the policy's position in the header (1, 2 or 4). Numbers are
// little-endian. To change the number of shards is to change this format.
//
// All of that goes inside a seal. formats.stet lists the earlier formats.

part proofs/saving

import bytes { Bytes }
import parallel
import ./copies { Arrival, Latest }
import ./formats { InvalidState }
import ./intake { UserId, max_user_count }
import ./limits { Count, Limits }
import ./meter { Deadline, Meter }
import ./mutes { Mutes, are_alike }
import ./policy { Policy, Time }
import ./policy_table { PolicyTable }
import ./pool { Pool }
import ./queue { Item, Queue, describe, is_saved_queue, items_from, saved_items }
import ./room { out_of_room }
import ./seal
import ./seating { Seat, max_seat_count, seat_of, seats_in, shard_count, shard_of }
import ./shard { Contents, Shard }
import ./snapshot
import ./turn { has_counted, is_at_rest, one_more_held }
import ./user { User, are_apart, one_more_user }
import ./users { Users, can_restore, holder_count, holders_in, policies_are_used }

data Header {
  now: Time,
  resume_time: Time = 0,
  policies: List<Policy>,
  user_count: Size,
  part_sizes: List<Size>,

  // One for each shard.
  mutes: List<Mutes> = no_mutes,

  // For each shard, the likes and replies that arrived at `now`. It's none in an earlier format.
  arrivals: List<List<Arrival>>? = none,
}

Header is Bytes

const no_mutes = List.filled(shard_count, Mutes())

const meter_size = 10
const has_queue = 0x8000

// This many users' records are written and then their queues, while they're still in the cache.
const users_at_once = 2048

// How many queues ahead of the one that's being written are fetched.
const prefetch_distance = 12

fn Header.record_size(self) -> Size {
  claim is_record_size(result)

  meter_size + if @policies.size <= 1 << 8 { 1 } else if @policies.size <= 1 << 16 { 2 } else { 4 }
}

pub fn save(now: Time, state: Users, latest: Latest) -> List<u8> {
  proved require state.is_sound(now), state.honors_mutes(), latest.is_for(state.count())
  claim is_saved(result, now, state, latest)

  if not state.has_backlogs() { return save_packed(now, state, latest) }
  packed = state.packed(proof_only(now))
  saved = save_packed(now, packed, latest)
  proof packing_saves_the_same(saved, now, packed, state, latest)
  saved
}

fn save_packed(now: Time, state: Users, latest: Latest) -> List<u8> {
  proved require state.is_sound(now), state.honors_mutes(), latest.is_for(state.count())
  proved require state.is_packed()
  claim is_saved(result, now, state, latest)

  (policies, positions) = used_policies(state.table)
  var header = Header {
    now,
    resume_time: state.table.resume_time,
    policies,
    user_count: state.size(),
    part_sizes: [],
    mutes: state.shards.map(shard => shard.mutes),
    arrivals: latest.arrivals(),
  }

  record_size = header.record_size()
  header.part_sizes = state.shards.map(shard => {
    Size.of(i128(shard.users.size * record_size) + queue.saved_size(shard.queues.pool))
      else out_of_room()
  })

  head = bytes.encode(header)
  bounds = header.bounds_after(head.size) else out_of_room()
  spec image = Image {
    header,
    bounds,
    parts: state.shards.map(shard => slots_of(shard, positions, record_size)),
  }

  proof image_is_fair(image, state, positions)
  proof policies_are_used(state, now)
  prove every number, shard in state.shards {
    bounds[number + 1] - bounds[number]
      == part_size(shard, record_size)
      >= shard.users.size * record_size
  } by {
    queues_add_up(shard.users, shard.queues.pool)
  }

  size = Size.of(i128(bounds[shard_count]) + seal.head_size + seal.tail_size) else out_of_room()
  var saved = List.filled(size, u8(0))
  edit out = saved[seal.head_size..size - seal.tail_size]
  out[..head.size].copy_from(head)
  saved_at: ProofOnly<Time> = proof_only(now)
  parallel.parts(edit out, bounds, (number, edit part) => {
    invariant out[..head.size] == head, every earlier in 0..number { image.has_part(out, earlier) }

    save_users(state.shards[number], positions, record_size, edit part, saved_at)
  })

  prove image.is_in(out), image.is_valid(), image.is_of(now, state)
  seal.close(edit saved)
  saved
}

// The policies that anyone has, and the place among those of each one in the table.
fn used_policies(table: PolicyTable) -> (List<Policy>, List<u32>) {
  claim lists_used(result.0, result.1, table), result.1.size == table.policies.size

  var policies = List<Policy>(), positions = List<u32>()
  for index, policy in table.policies {
    positions.push(u32(policies.size))
    if table.is_used(index) { policies.push(policy) }
  }

  (policies, positions)
}

// Where each part starts, and where the last one ends.
fn Header.bounds_after(self, header_size: Int) -> List<Int>? {
  claim every image: Image {
    if @has_bounds(image.bounds, header_size) and image.bounds[shard_count] <= Size.largest() {
      result is not none
    }
  }

  claim if result is some(bounds) { @has_bounds(bounds, header_size) }

  if @part_sizes.size != shard_count or header_size < 0 { return none }
  var bounds: List<Int> = [header_size]
  for index, size in @part_sizes { bounds.push(try bounds[index].checked_add(size)) }

  bounds
}

spec fn Header.has_bounds(self, bounds: [Int], header_size: Int) -> Bool {
  @part_sizes.size == shard_count
    and bounds.size == shard_count + 1
    and bounds[0] == header_size
    and every number in 0..shard_count {
      0 <= bounds[number] <= bounds[number + 1] == bounds[number] + @part_sizes[number]
    }
}

// `positions` has the place in the header of each policy in the table.
fn save_users(
  shard: Shard,
  positions: [u32],
  record_size: Size,
  edit out: [u8],
  now: ProofOnly<Time>,
) {
  spec slots = slots_of(shard, positions, record_size)

  proved require can_save(shard, now),
    is_record_size(record_size),
    shard.users.size * record_size <= out.size
  proved require out.size == part_size(shard, record_size)
  proved require every user in shard.users {
    positions.get(user.policy) is some(position) and fits_in(record_size, position)
  }

  claim spells(out, slots, record_size, now)
  claim never panics

  proof slots_are_tiled(shard, positions, record_size)
  var first: Size = 0
  var queue_at = shard.users.size * record_size
  var with_queues: [Size; users_at_once] = [0; users_at_once]
  while first < shard.users.size {
    invariant first <= slots.size,
      is_saved_up_to(out, slots, record_size, now, first, first, queue_at)

    end = min(first + users_at_once, shard.users.size)
    var queue_count: Size = 0
    for seat in first..end {
      invariant is_saved_up_to(out, slots, record_size, now, seat, first, queue_at)
      invariant queue_count <= seat - first,
        lists_queues(with_queues[..queue_count], shard.users, first, seat)

      user = shard.users[seat]
      at = seat * record_size
      save_record(user, positions[user.policy], edit out[at..at + record_size])

      // Who has a queue is hard to predict.
      with_queues[queue_count] = seat
      queue_count += Int(not user.packed.is_empty())
    }

    seats = with_queues[..queue_count]
    for turn, seat in seats {
      if turn + prefetch_distance < queue_count {
        shard.users[seats[turn + prefetch_distance]].packed.prefetch_start(shard.queues.pool)
      }

      spec before = (copy out, queue_at)
      proof skip_empty(
        out,
        slots,
        record_size,
        now,
        end,
        after(seats[..turn], first),
        seat,
        queue_at,
      )
      prove slots[seat].from == queue_at, slots[seat].to <= slots[slots.size - 1].to == out.size
      shard.users[seat].packed.save(shard.queues.pool, edit out, edit queue_at)
      proof one_more_queue(before.0, out, slots, record_size, now, end, seat)
    }

    proof skip_empty(out, slots, record_size, now, end, after(seats, first), end, queue_at)
    first = end
  }

  if queue_at != out.size { panic("a shard's saved size was miscounted") }
}

inline fn save_record(user: User, position: u32, edit record: [u8]) {
  require record.size > meter_size
  proved require is_record_size(record.size), fits_in(record.size, position)
  claim is_record(record, user.meter, not user.packed.is_empty(), position)

  record.store_le32(0, user.meter.full_at)
  record.store_le32(4, user.meter.last_buzz)
  record.store_le16(8, u16(user.meter.ignored + has_queue * Int(not user.packed.is_empty())))
  match record.size - meter_size {
    1 => record[meter_size] = u8(position)
    2 => record.store_le16(meter_size, u16(position))
    else => record.store_le32(meter_size, position)
  }
}

// Returns where the last batch ended, the users, and what arrived in that second.
pub fn load(saved: [u8]) -> (Time, Users, Latest) fails InvalidState {
  claim if succeeds {
    result.1.is_sound(result.0)
      and result.1.honors_mutes()
      and result.2.is_for(result.1.count())
      and formats.may_load(saved)
  }

  claim every state: Users {
    every now: Time {
      every latest: Latest {
        if is_saved(saved, now, state, latest) {
          succeeds and result.0 == now and result.1.is_like(state) and result.2.is_like(latest)
        }
      }
    }
  }

  match formats.format_of(saved) {
    :first => snapshot.load(saved)
    :second => load_contents(saved)
    :sealed => load_contents(seal.open(saved) else fail InvalidState {})
  }
}

// Reads any format but the first, without its seal.
fn load_contents(contents: [u8]) -> (Time, Users, Latest) fails InvalidState {
  claim if succeeds {
    result.1.is_sound(result.0) and result.1.honors_mutes() and result.2.is_for(result.1.count())
  }

  claim every state: Users {
    every now: Time {
      every latest: Latest {
        if are_contents(contents, now, state, latest) {
          succeeds and result.0 == now and result.1.is_like(state) and result.2.is_like(latest)
        }
      }
    }
  }

  var (header, state) = load_header_and_shards(contents)
  Header { now, mutes, arrivals, .. } = take header
  prove every was: Users {
    every time: Time {
      every seen: Latest {
        if are_contents(contents, time, was, seen) {
          now == time and can_restore(state, mutes, was, now) and can_recall(arrivals, seen, was)
        }
      }
    }
  } by {
    prove every image: Image {
      if image.is_saving_of(contents, time, was, seen) {
        now == time and can_restore(state, mutes, was, now) and can_recall(arrivals, seen, was)
      }
    } by {
      if image.is_saving_of(contents, time, was, seen) {
        images_agree(image, state, mutes, was, now)
      }
    }
  }

  lists = arrivals else formats.waiting_arrivals(state, now)
  if not state.restore_mutes(mutes, proof_only(now)) { fail InvalidState {} }
  latest = Latest.restore(lists, state.size()) else fail InvalidState {}
  (now, state, latest)
}

fn load_header_and_shards(saved: [u8]) -> (Header, Users) fails InvalidState {
  claim if succeeds { result.1.is_sound(result.0.now) and result.1.is_packed() }
  claim every image: Image {
    if image.is_in(saved) and image.is_valid() {
      succeeds
        and image.is_of(result.0.now, result.1)
        and are_alike(result.0.mutes, image.header.mutes)
        and result.0.arrivals == image.header.arrivals
    }
  }

  var start = 0
  header = bytes.try_decode_at<Header>(saved, edit start) else fail InvalidState {}
  prove every image: Image {
    if image.is_in(saved) { header == image.header and start == image.bounds[0] }
  }

  state = load_shards(header, saved, start) else fail InvalidState {}
  (header, state)
}

fn load_shards(header: Header, saved: [u8], start: Int) -> Users? {
  claim if result is some(state) { state.is_sound(header.now) and state.is_packed() }
  claim every image: Image {
    if image.starts_with(header, start, saved) {
      result is some(state) and image.is_of(header.now, state)
    }
  }

  bounds = try header.bounds_after(start)

  if bounds[shard_count] != saved.size or header.user_count > max_user_count { return none }

  all_limits = header.policies.map(policy => Limits(policy, header.resume_time))
  loaded = parallel.filled_by(shard_count, number => {
    count = (header.user_count + (shard_count - 1 - number)) / shard_count
    load_users(header, all_limits, count, saved[bounds[number]..bounds[number + 1]])
  })

  prove every image: Image {
    if image.starts_with(header, start, saved) {
      every number, each in loaded {
        each is some(contents)
          and are_loaded(
            contents.users,
            contents.pool,
            image.parts[number],
            image.parts[number].size,
          )
      }
    }
  }

  spec all = loaded
  var dealt = List<Contents>()
  for number, contents in take loaded {
    invariant dealt.size == number,
      every each, earlier in dealt { identical(all[each], some(earlier)) }

    dealt.push(try contents)
  }

  counts = count_holders(dealt, header.policies.size)
  prove every image: Image {
    if image.starts_with(header, start, saved) {
      every count in counts { count > 0 }
    }
  } by {
    all_are_held(image, dealt)
  }

  table = try table_for(header.policies, counts, header.resume_time)
  prove table.limits == all_limits
  state = Users(table, dealt, header.now)
  prove every image: Image {
    if image.starts_with(header, start, saved) { image.is_of(header.now, state) }
  } by {
    is_restored(image, state)
  }

  state
}

// How many users have each policy.
fn count_holders(dealt: [Contents], policy_count: Size) -> List<Size> {
  proved require dealt.size == shard_count
  proved require every contents in dealt {
    contents.users.size <= max_seat_count
      and every user in contents.users { user.policy < policy_count }
  }

  claim result.size == policy_count, every count in result { count <= max_user_count }
  claim every policy: Int {
    (result.get(policy) else 0) == holders_in(dealt, shard_count, policy)
  }

  var counts = List<Size>.filled(policy_count, 0)
  for number, contents in dealt {
    for seat, user in contents.users {
      invariant every policy: Int {
        (counts.get(policy) else 0)
          == holders_in(dealt, number, policy) + holder_count(contents.users[..seat], policy)
      }

      counts[user.policy] += 1
    }
  }

  counts
}

// `save` writes only the policies that are used, and each of them once.
fn table_for(policies: [Policy], counts: [Size], resume_time: Time) -> PolicyTable? {
  require counts.size == policies.size
  proved require every count in counts { count <= max_user_count }
  claim if result is some(table) {
    table.policies == policies
      and table.resume_time == resume_time
      and every index: Int { table.count(index) == (counts.get(index) else 0) }
  }

  claim if every index, policy in policies {
    counts[index] > 0 and not policies[..index].has(policy)
  } {
    result is not none
  }

  var table = PolicyTable(resume_time)
  for position, policy in policies {
    invariant table.policies == policies[..position], table.has_no_gaps()

    count = counts[position]
    if count == 0 or table.acquire(policy, count) != position { return none }
  }

  table
}

fn load_users(header: Header, all_limits: [Limits], count: Size, saved: [u8]) -> Contents? {
  proved require count <= max_seat_count, every limits in all_limits { limits.has_whole_buzzes() }
  claim if result is some(contents) {
    contents.users.size == count and contents.is_sound(all_limits, header.now)
  }

  claim every part: SavedPart {
    if part.is_in(saved, header, all_limits, count) {
      result is some(contents) and are_loaded(contents.users, contents.pool, part.slots, count)
    }
  }

  record_size = header.record_size()
  if count > saved.size / record_size { return none }

  var users = List<User>(), pool = Pool(), queue_at = count * record_size
  users.reserve_exact(count)
  for seat in 0..count {
    invariant users.size == seat,
      0 <= queue_at <= saved.size,
      Contents { users, pool }.is_sound(all_limits, header.now)
    invariant every part: SavedPart {
      if part.is_in(saved, header, all_limits, count) {
        queue_at == queues_end(part.slots, record_size, seat)
          and are_loaded(users, pool, part.slots, seat)
      }
    }

    spec before = pool
    at = seat * record_size
    record = saved[at..at + record_size]
    prove every part: SavedPart {
      if part.is_in(saved, header, all_limits, count) {
        is_next(part.slots[seat], record, saved, queue_at, all_limits, header.now)
      }
    }

    user = try load_user(record, saved, edit queue_at, edit pool, all_limits, header.now)
    proof one_more_user(users, before, pool, user)
    users.push(user)
  }

  if queue_at == saved.size { Contents { users, pool } } else { none }
}

// If the user has a queue, it's read from `queue_at` in `saved`.
inline fn load_user(
  record: [u8],
  saved: [u8],
  edit queue_at: Int,
  edit pool: Pool,
  all_limits: [Limits],
  now: Time,
) -> User? {
  require record.size > meter_size
  proved require is_record_size(record.size), 0 <= queue_at <= saved.size, pool.is_sound()
  proved require every limits in all_limits { limits.has_whole_buzzes() }
  claim if result is some(user) {
    0 <= queue_at <= saved.size
      and user.packed.follows(pool, Queue(), old pool)
      and user.policy < all_limits.size
      and is_at_rest(user.meter, user.packed.items(pool), all_limits[user.policy], now)
  }

  claim every slot: SavedSlot {
    if is_next(slot, record, saved, old queue_at, all_limits, now) {
      result is some(user) and is_loaded(user, pool, slot) and queue_at == slot.to
    }
  }

  policy: u32 = match record.size - meter_size {
    1 => record[meter_size]
    2 => record.load_le16(meter_size)
    else => record.load_le32(meter_size)
  }

  limits = try all_limits.get(policy)
  count_and_flag = record.load_le16(8)
  var meter = Meter {
    full_at: try Deadline.of(record.load_le32(0)),
    last_buzz: try Time.of(record.load_le32(4)),
    ignored: try Count.of(count_and_flag % has_queue),
  }

  if not meter.is_possible(limits, now) { return none }
  if count_and_flag < has_queue { return User { policy, meter } }

  spec (spent, items) = (meter, items_from(saved[queue_at..]))
  waiting = try Queue.load(edit pool, saved, edit queue_at, now, (index, item) => {
    invariant 0 <= index <= items.size,
      meter.has_spent_as(spent),
      has_counted(meter, items[..index])

    proof one_more_held(items[..index], item)
    meter.hold(item.is_reply(), item.at)
  })

  User { policy, meter, packed: waiting }
}
