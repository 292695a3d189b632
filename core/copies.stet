// Takes the copies out of a batch that has been checked, so that the shards never see them.
//
// A copy has the same time as the first, and a batch has nothing from before the last one's end. So
// only the likes and replies of that one second have to be remembered.

import ./batch { Batch, Entry, NotificationId, PostId, Seat, ShardNumber, shard_count, user_at }
import ./codes
import ./policy { Time }
import ./scratch { recycle }

// A batch with fewer events than this isn't worth sharing among the cores.
const min_shared_size = 2000

// With this many slots for each entry, about one entry in as many shares its slot by chance.
const slots_per_entry = 16

// Lower than any id.
const no_id: i128 = -1

// A like or a reply whose shard and time are known from where it is.
pub data Arrival { seat: Seat, id: NotificationId, post: PostId, is_reply: Bool }

inline fn Arrival.new(entry: Entry) -> Arrival {
  Arrival {
    seat: entry.seat(),
    id: entry.id,
    post: entry.post,
    is_reply: entry.kind() == codes.reply,
  }
}

// What has arrived in the second in which the last batch ended.
pub type Latest { sieves: List<Sieve> } where sieves.size == shard_count

pub fn Latest.new() -> Latest { Latest { sieves: List.filled(shard_count, Sieve {}) } }

// A list for each shard.
pub fn Latest.arrivals(self) -> List<List<Arrival>> {
  @sieves.map(sieve => sieve.indexed.keys() + sieve.listed)
}

// Takes what `arrivals` gave. Returns none if any is for a user who hasn't been added.
pub fn Latest.restore(take arrivals: List<List<Arrival>>, user_count: Size) -> Latest? {
  if arrivals.size != shard_count { return none }
  var sieves = List<Sieve>()
  for shard, listed in take arrivals {
    if listed.any(each => user_at(shard, each.seat) >= user_count) { return none }
    highest_id = listed.map(each => i128(each.id)).max() else no_id
    sieves.push(Sieve { listed, highest_id })
  }

  Latest { sieves }
}

// Also moves on to the batch's last second.
pub fn Latest.remove_copies(edit self, edit batch: Batch) {
  if batch.size < min_shared_size {
    for shard, edit sieve in @sieves { sieve.sift(batch, shard) }
  } else {
    @sieves.parallel_each((shard, edit sieve) => sieve.sift(batch, shard))
  }

  for shard, edit sieve in @sieves {
    if sieve.sifted.take() is some(entries) { batch.replace_entries(shard, entries) }
  }
}

// One shard's part of `Latest`. Most arrivals are never looked up, so they stay in `listed` until
// one has to be.
type Sieve {
  listed: List<Arrival> = [],
  indexed: Set<Arrival> = Set(),
  highest_id: i128 = no_id,

  // The shard's entries without the copies. It's none between batches, or if there's plainly no
  // copy.
  sifted: List<Entry>? = none,
}

fn Sieve.sift(edit self, batch: Batch, shard: ShardNumber) {
  if ids_rise(batch, shard, @highest_id) {
    if batch.until > batch.start { @forget() }
    for piece in batch.pieces { @remember(piece.entries[shard], batch.until) }
    return
  }

  var entries = first_of_each(batch.gather(shard))
  @remove_remembered(edit entries, batch.start)
  if batch.until > batch.start { @forget() }
  @remember(entries, batch.until)
  @sifted = entries
}

fn Sieve.forget(edit self) {
  recycle(edit @listed)
  @indexed = Set()
  @highest_id = no_id
}

fn Sieve.remember(edit self, entries: [Entry], now: Time) {
  for entry in entries {
    if entry.at == now and entry.is_notification() {
      @listed.push(Arrival(entry))
      @highest_id = max(@highest_id, entry.id)
    }
  }
}

fn Sieve.remove_remembered(edit self, edit entries: List<Entry>, now: Time) {
  if not entries.any(entry => entry.at == now) { return }
  @indexed.extend(@listed)
  recycle(edit @listed)
  entries.retain(
    entry => not (entry.at == now and entry.is_notification() and @indexed.has(Arrival(entry)))
  )
}

// Whether the likes' and replies' ids keep rising from `floor`, as when they come from a counter.
fn ids_rise(batch: Batch, shard: ShardNumber, floor: i128) -> Bool {
  var highest = floor
  for piece in batch.pieces {
    for entry in piece.entries[shard] {
      if not entry.is_notification() { continue }
      if entry.id <= highest { return false }
      highest = entry.id
    }
  }

  true
}

// An entry that's alone in its slot neither is a copy nor has one, so most never go in the set.
fn first_of_each(take entries: List<Entry>) -> List<Entry> {
  var counts = List.filled(entries.size * slots_per_entry, u8(0))
  for entry in entries {
    edit count = counts[slot_of(entry, counts.size)]
    count = min(count, 1) + 1
  }

  var met = Set<Entry>(), kept = 0
  for index in 0..entries.size {
    entry = entries[index]
    is_alone = counts[slot_of(entry, counts.size)] == 1
    if is_alone or not entry.is_notification() or met.add(entry) {
      entries[kept] = entry
      kept += 1
    }
  }

  entries.truncate(kept)
  entries
}

inline fn slot_of(entry: Entry, slot_count: Size) -> Size {
  when_and_whom = (u64(entry.at) << 32) | u64(entry.seat())
  sum = entry.id +% entry.post *% 0xd6e8_feb8_6659_fd93 +% when_and_whom *% 0xbf58_476d_1ce4_e5b9
  Int((sum *% 0x9e37_79b9_7f4a_7c15).mul_high(u64(slot_count)))
}
