// Sorts one shard's part of a batch, so that each user's events are together.

import masks
import ./batch { Batch, Entry, Seat, ShardNumber, no_entry }
import ./policy { Time }
import ./scratch { recycle }

// A user with more events than this in a batch is faster alone than in a lane.
pub const max_lane_events = 31

// One user's part of a batch, which is `count` entries from `first` on.
pub data Share { seat: Seat, first: Size = 0, count: Size = 0 }

pub inline fn Share.end(self) -> Size { @first + @count }

pub type Sorter {
  // One for each user who has events or has something due. Those with over `max_lane_events` are
  // first, and the rest go from the busiest down, since a group of lanes takes as many steps as its
  // busiest user needs.
  pub readonly shares: List<Share> = [],

  seats: List<Seat> = [],
}

pub fn Sorter.new() -> Sorter { Sorter {} }

// Fills `shares`, and puts the shard's entries in the same order. `wake_times` has one for each of
// the shard's users.
pub fn Sorter.sort(
  edit self,
  batch: Batch,
  shard: ShardNumber,
  wake_times: [u32],
  edit entries: List<Entry>,
) {
  if batch.size_for(shard) <= u16.max_value() {
    @sort_using<u16>(batch, shard, wake_times, edit entries)
  } else {
    @sort_using<Int>(batch, shard, wake_times, edit entries)
  }
}

// A count of entries, or a position among them. The narrower it is, the more of the table of places
// stays in the cache.
trait Place {
  holding(number: Int) -> Self
  number(self) -> Int
}

u16 is Place {
  fn holding(number: Int) -> u16 { u16(number) }
  fn number(self) -> Int { Int(self) }
}

Int is Place {
  fn holding(number: Int) -> Int { number }
  fn number(self) -> Int { self }
}

fn Sorter.sort_using<P: Place + Plain>(
  edit self,
  batch: Batch,
  shard: ShardNumber,
  wake_times: [u32],
  edit entries: List<Entry>,
) {
  // For each user, this has how many entries they have, and later where their next one goes.
  var places = List.filled(wake_times.size, P.holding(0))
  size = batch.size_for(shard)
  @seats.grow_to(min(size, wake_times.size) + 1, 0)
  var seat_count: Size = 0
  for piece in batch.pieces {
    seat_count = count(piece.entries[shard], edit places, edit @seats, seat_count)
  }

  @shares.grow_to(seat_count, Share { seat: 0 })
  add_woken(wake_times, batch.until, places, size, edit @shares)
  lay_out(@seats[..seat_count], edit places, edit @shares[..seat_count])

  entries.grow_to(size, no_entry)
  for piece in batch.pieces { scatter(piece.entries[shard], edit places, edit entries) }
}

pub fn Sorter.clear(edit self) { recycle(edit @shares) }

// Adds each user who's new to `seats`, which has `known` so far, and returns how many it has then.
fn count<P: Place + Plain>(
  entries: [Entry],
  edit counts: [P],
  edit seats: [Seat],
  known: Size,
) -> Size {
  var seat_count = known
  for entry in entries {
    seat = entry.seat()
    before = counts[seat].number()
    counts[seat] = P.holding(before + 1)
    seats[seat_count] = seat
    seat_count += Int(before == 0)
  }

  seat_count
}

// Makes these users' shares, and replaces each one's count in `places` with the position of their
// first entry.
fn lay_out<P: Place + Plain>(seats: [Seat], edit places: [P], edit shares: [Share]) {
  var starts: [Size; max_lane_events + 2] = [0; max_lane_events + 2]
  for seat in seats { starts[min(places[seat].number(), max_lane_events + 1)] += 1 }

  var total: Size = 0
  for edit start in reverse starts { (start, total) = (total, total + start) }

  for seat in seats {
    count = places[seat].number()
    edit next = starts[min(count, max_lane_events + 1)]
    shares[next] = Share { seat, count }
    next += 1
  }

  var first: Size = 0
  for edit share in shares {
    share.first = first
    places[share.seat] = P.holding(first)
    first += share.count
  }
}

fn scatter<P: Place + Plain>(entries: [Entry], edit places: [P], edit sorted: [Entry]) {
  for entry in entries {
    edit place = places[entry.seat()]
    sorted[place.number()] = entry
    place = P.holding(place.number() + 1)
  }
}

// Adds an empty share for each user who has something due, and whose count is 0.
simd fn add_woken<P: Place + Plain>(
  wake_times: [u32],
  until: Time,
  counts: [P],
  entry_count: Size,
  edit shares: List<Share>,
) {
  var first: Size = 0
  while first + 32 <= wake_times.size {
    var due: u64 = masks.bitmask_x32(offset => wake_times[first + offset] <= until)
    while due != 0 {
      seat = first + masks.first_set_bit(due)
      if counts[seat].number() == 0 { shares.push(Share { seat: u32(seat), first: entry_count }) }
      due = masks.clear_first_set_bit(due)
    }

    first += 32
  }

  for seat in first..wake_times.size {
    if wake_times[seat] <= until and counts[seat].number() == 0 {
      shares.push(Share { seat: u32(seat), first: entry_count })
    }
  }
}
