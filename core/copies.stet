// Takes the copies out of a batch that has been checked, so that the shards never see them.

import parallel
import ./batch { Batch, Entry, NotificationId, ShardNumber, shard_count }

// A batch with fewer events than this isn't worth sharing among the cores.
const min_shared_size = 2000

// With this many slots for each entry, about one entry in as many shares its slot by chance.
const slots_per_entry = 16

pub fn remove(edit batch: Batch) {
  sifted = if batch.size < min_shared_size {
    List.filled_by(shard_count, shard => sift(batch, shard))
  } else {
    parallel.filled_by(shard_count, shard => sift(batch, shard))
  }

  for shard, fresh in take sifted {
    if take fresh is some(entries) { batch.replace_entries(shard, entries) }
  }
}

// The shard's entries without the copies, or none if it plainly has no copies.
fn sift(batch: Batch, shard: ShardNumber) -> List<Entry>? {
  if ids_rise(batch, shard) { none } else { first_of_each(batch.gather(shard)) }
}

// Whether each like and reply has a higher id than the last, as when they come from a counter.
fn ids_rise(batch: Batch, shard: ShardNumber) -> Bool {
  var highest: NotificationId = 0
  for piece in batch.pieces {
    for entry in piece.entries[shard] {
      if not entry.is_notification() { continue }
      if entry.id <= highest { return false }
      highest = entry.id
    }
  }

  true
}

// An entry that's alone in its slot neither is a copy nor has one, so most never go in the set.
fn first_of_each(take entries: List<Entry>) -> List<Entry> {
  var counts = List.filled(entries.size * slots_per_entry, u8(0))
  for entry in entries {
    edit count = counts[slot_of(entry, counts.size)]
    count = min(count, 1) + 1
  }

  var met = Set<Entry>(), kept = 0
  for index in 0..entries.size {
    entry = entries[index]
    is_alone = counts[slot_of(entry, counts.size)] == 1
    if is_alone or not entry.is_notification() or met.add(entry) {
      entries[kept] = entry
      kept += 1
    }
  }

  entries.truncate(kept)
  entries
}

inline fn slot_of(entry: Entry, slot_count: Size) -> Size {
  when_and_whom = (u64(entry.at) << 32) | u64(entry.seat())
  sum = entry.id +% entry.post *% 0xd6e8_feb8_6659_fd93 +% when_and_whom *% 0xbf58_476d_1ce4_e5b9
  Int((sum *% 0x9e37_79b9_7f4a_7c15).mul_high(u64(slot_count)))
}
