// Takes the copies out of a batch that has been checked, so that the shards never see them.
//
// A copy has the same time as the first, and a batch has nothing from before the last one's end. So
// only the likes and replies of that one second have to be remembered.

part proofs/copies

import ./batch { Batch, dealt, joined }
import ./entry { Entry }
import ./intake { Event, NotificationId, PostId, is_valid }
import ./policy { Time }
import ./scratch { recycle }
import ./seating { Seat, ShardNumber, shard_count, shard_of, user_at }

// A batch with fewer events than this isn't worth sharing among the cores.
const min_shared_size = 2000

// With this many slots for each entry, about one entry in as many shares its slot by chance.
const slots_per_entry = 16

// Lower than any id.
const no_id: i128 = -1

// A like or a reply whose shard and time are known from where it is.
pub data Arrival { seat: Seat, id: NotificationId, post: PostId, is_reply: Bool }

inline fn Arrival.new(entry: Entry) -> Arrival {
  Arrival { seat: entry.seat(), id: entry.id(), post: entry.post, is_reply: entry.is_reply() }
}

// What has arrived in the second in which the last batch ended.
pub type Latest { sieves: List<Sieve> } where sieves.size == shard_count

pub fn Latest.new() -> Latest {
  claim result.is_listed_in([[], [], [], []])

  Latest { sieves: List.filled(shard_count, Sieve {}) }
}

// A list for each shard.
pub fn Latest.arrivals(self) -> List<List<Arrival>> {
  claim @is_listed_in(result)

  @sieves.map(sieve => sieve.indexed.keys() + sieve.listed)
}

// Takes what `arrivals` gave. Returns none if any is for a user who hasn't been added.
pub fn Latest.restore(take arrivals: List<List<Arrival>>, user_count: Size) -> Latest? {
  claim if result is some(latest) {
    latest.is_listed_in(old arrivals) and latest.is_for(user_count)
  }

  claim every latest: Latest {
    if latest.is_listed_in(old arrivals) and latest.is_for(user_count) { result is not none }
  }

  if arrivals.size != shard_count { return none }
  var sieves = List<Sieve>()
  for shard, listed in take arrivals {
    invariant sieves.size == shard
    invariant every earlier, sieve in sieves {
      sieve.listed == (old arrivals)[earlier]
        and sieve.indexed.is_empty()
        and every each in sieve.listed { user_at(earlier, each.seat) < user_count }
    }

    if listed.any(each => user_at(shard, each.seat) >= user_count) { return none }
    highest_id = listed.map(each => i128(each.id)).max() else no_id
    sieves.push(Sieve { listed, highest_id })
  }

  Latest { sieves }
}

// Also moves on to the batch's last second.
pub fn Latest.remove_copies(
  edit self,
  edit batch: Batch,
  events: ProofOnly<List<Event>>,
  user_count: ProofOnly<Int>,
) {
  spec start = old batch.start
  spec until = old batch.until

  proved require batch.is_of(events),
    is_valid(events, user_count, start, until),
    @is_for(user_count)
  claim batch.is_of((old self).fresh(events, start)), batch.start == start, batch.until == until
  claim @follows(old self, events, start, until), @is_for(user_count)

  if batch.size < min_shared_size {
    for shard, edit sieve in @sieves {
      invariant have_sifted(@sieves, old @sieves, shard, batch)

      sieve.sift(batch, shard)
    }
  } else {
    @sieves.parallel_each((shard, edit sieve) => sieve.sift(batch, shard))
  }

  spec sifted = @sieves
  for shard, edit sieve in @sieves {
    invariant every each: ShardNumber {
      if each < shard {
        batch.entries_for(each) == (old @sieves)[each].fresh((old batch).entries_for(each), start)
          and identical(@sieves[each], Sieve { ..sifted[each], sifted: none })
      } else {
        batch.entries_for(each) == (old batch).entries_for(each)
          and identical(@sieves[each], sifted[each])
      }
    }

    if sieve.sifted.take() is some(entries) { batch.replace_entries(shard, entries) }
  }

  proof all_are_sifted(self, old self, old batch, events, user_count)
  prove every shard: ShardNumber {
    batch.entries_for(shard) == dealt((old self).fresh(events, start), shard)
  } by {
    fresh_are_dealt(old self, events, shard, start)
  }
}

// One shard's part of `Latest`. Most arrivals are never looked up, so they stay in `listed` until
// one has to be.
type Sieve {
  listed: List<Arrival> = [],
  indexed: Set<Arrival> = Set(),
  highest_id: i128 = no_id,

  // The shard's entries without the copies. It's none between batches, or if there's plainly no
  // copy.
  sifted: List<Entry>? = none,
}
  claim every arrival: Arrival {
    if @has(arrival) { arrival.id <= @highest_id }
  }

fn Sieve.sift(edit self, batch: Batch, shard: ShardNumber) {
  proved require batch.start <= batch.until
  claim @has_sifted(old self, batch, shard)

  if ids_rise(batch, shard, @highest_id) {
    proof all_are_first(batch.entries_for(shard))
    if batch.until > batch.start { @forget() }
    for number, piece in batch.pieces {
      invariant @follows(old self, joined(batch.pieces[..number], shard), batch.start, batch.until)

      @remember(piece.entries[shard], batch.until)
    }

    @sifted = none
    return
  }

  var entries = first_of_each(batch.gather(shard))
  @remove_remembered(edit entries, batch.start)
  if batch.until > batch.start { @forget() }
  @remember(entries, batch.until)
  @sifted = entries
}

fn Sieve.forget(edit self) {
  claim every arrival: Arrival { not @has(arrival) }

  recycle(edit @listed)
  @indexed = Set()
  @highest_id = no_id
}

fn Sieve.remember(edit self, entries: [Entry], now: Time) {
  claim every arrival: Arrival {
    @has(arrival) == ((old self).has(arrival) or arrives(arrival, entries, now))
  }

  for entry in entries {
    if entry.at == now and entry.is_notification() {
      @listed.push(Arrival(entry))
      @highest_id = max(@highest_id, entry.id())
    }
  }
}

fn Sieve.remove_remembered(edit self, edit entries: List<Entry>, now: Time) {
  claim entries == (old entries).filter(entry => not (old self).knows(entry, now))
  claim every arrival: Arrival { @has(arrival) == (old self).has(arrival) }

  if not entries.any(entry => entry.at == now) { return }
  @indexed.extend(@listed)
  recycle(edit @listed)
  entries.retain(
    entry => not (entry.at == now and entry.is_notification() and @indexed.has(Arrival(entry)))
  )

  prove every arrival: Arrival { @indexed.has(arrival) == (old self).has(arrival) }
  proof filter_same(
    old entries,
    entry => not (entry.at == now and entry.is_notification() and @indexed.has(Arrival(entry))),
    entry => not (old self).knows(entry, now),
  )
}

// Whether the likes' and replies' ids keep rising from `floor`, as when they come from a counter.
fn ids_rise(batch: Batch, shard: ShardNumber, floor: i128) -> Bool {
  claim if result {
    rise_between(batch.entries_for(shard), floor, max(floor, u64.max_value()))
  }

  var highest = floor
  for number, piece in batch.pieces {
    spec done = joined(batch.pieces[..number], shard)
    for index, entry in piece.entries[shard] {
      invariant rise_between(done + piece.entries[shard][..index], floor, highest)

      if not entry.is_notification() { continue }
      if entry.id() <= highest { return false }
      highest = entry.id()
    }
  }

  true
}

// An entry that's alone in its slot neither is a copy nor has one, so most never go in the set.
fn first_of_each(take entries: List<Entry>) -> List<Entry> {
  claim result == firsts(old entries)

  spec all = entries
  var counts = List.filled(entries.size * slots_per_entry, u8(0))
  for index, entry in entries {
    invariant are_counted(all[..index], counts)

    edit count = counts[slot_of(entry, counts.size)]
    count = min(count, 1) + 1
  }

  var met = Set<Entry>(), kept = 0
  for index in 0..entries.size {
    invariant 0 <= kept <= index, entries.size == all.size, entries[index..] == all[index..]
    invariant entries[..kept] == firsts(all[..index])
    invariant every each: Entry {
      if met.has(each) { all[..index].has(each) }
    }

    invariant every each in all[..index] {
      met.has(each) or not each.is_notification() or counts[slot_of(each, counts.size)] == 1
    }

    entry = entries[index]
    is_alone = counts[slot_of(entry, counts.size)] == 1
    if is_alone or not entry.is_notification() or met.add(entry) {
      entries[kept] = entry
      kept += 1
    }
  }

  entries.truncate(kept)
  entries
}

inline fn slot_of(entry: Entry, slot_count: Size) -> Size {
  claim slot_count == 0 or result < slot_count

  when_and_whom = (u64(entry.at) << 32) | u64(entry.seat())
  sum = entry.id() +% entry.post *% 0xd6e8_feb8_6659_fd93 +% when_and_whom *% 0xbf58_476d_1ce4_e5b9
  Int((sum *% 0x9e37_79b9_7f4a_7c15).mul_high(u64(slot_count)))
}
