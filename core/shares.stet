// Sorts one shard's part of a batch, so that each user's events are together.

import hint
import masks
import ./batch { Batch, Entry, Seat, ShardNumber, no_entry }
import ./policy { Time }

// A user with more events than this in a batch is faster alone than in a lane.
pub const max_lane_events = 31

// One user's part of a batch, which is `count` entries from `first` on.
pub data Share { seat: Seat, first: Size = 0, count: Size = 0 }

pub inline fn Share.end(self) -> Size { @first + @count }

// Returns the entries, and a share of them for each user who has events or has something due.
// `wake_times` has one for each of the shard's users.
//
// Both lists are in the same order. Those with over `max_lane_events` are first, and the rest go
// from the busiest down, since a group of lanes takes as many steps as its busiest user needs.
pub fn sort(batch: Batch, shard: ShardNumber, wake_times: [u32]) -> (List<Entry>, List<Share>) {
  size = batch.size_for(shard)
  if size == 0 { return ([], woken(wake_times, batch.until, 0, _ => true)) }

  // For each user, this has how many entries they have, and later where their next one goes.
  var places = List<Size>.filled(wake_times.size, 0)
  var seats = List<Seat>.filled(min(size, wake_times.size) + 1, 0), seat_count: Size = 0
  for piece in batch.pieces {
    seat_count = count(piece.entries[shard], edit places, edit seats, seat_count)
  }

  idle = woken(wake_times, batch.until, size, seat => places[seat] == 0)
  var all = lay_out(seats[..seat_count], edit places, idle.size)
  all[seat_count..].copy_from(idle)

  var entries = List.filled(size, no_entry)
  for piece in batch.pieces { scatter(piece.entries[shard], edit places, edit entries) }
  (entries, all)
}

// Adds each user who's new to `seats`, which has `known` so far, and returns how many it has then.
fn count(entries: [Entry], edit counts: [Size], edit seats: [Seat], known: Size) -> Size {
  hint.no_inline()
  var seat_count = known
  for entry in entries {
    seat = entry.seat()
    before = counts[seat]
    counts[seat] = before + 1
    seats[seat_count] = seat
    seat_count += Int(before == 0)
  }

  seat_count
}

// Returns these users' shares, followed by room for `spare` more. It replaces each user's count in
// `places` with the position of their first entry.
fn lay_out(seats: [Seat], edit places: [Size], spare: Size) -> List<Share> {
  hint.no_inline()
  var starts: [Size; max_lane_events + 2] = [0; max_lane_events + 2]
  for seat in seats { starts[min(places[seat], max_lane_events + 1)] += 1 }

  var total: Size = 0
  for edit start in reverse starts { (start, total) = (total, total + start) }

  var shares = List.filled(seats.size + spare, Share { seat: 0 })
  for seat in seats {
    count = places[seat]
    edit next = starts[min(count, max_lane_events + 1)]
    shares[next] = Share { seat, count }
    next += 1
  }

  var first: Size = 0
  for edit share in shares[..seats.size] {
    share.first = first
    places[share.seat] = first
    first += share.count
  }

  shares
}

fn scatter(entries: [Entry], edit places: [Size], edit sorted: [Entry]) {
  hint.no_inline()
  for entry in entries {
    edit place = places[entry.seat()]
    sorted[place] = entry
    place += 1
  }
}

// Empty shares for the users who have something due, and no events.
simd fn woken(
  wake_times: [u32],
  until: Time,
  entry_count: Size,
  is_idle: fn(Seat) -> Bool,
) -> List<Share> {
  var shares = List<Share>(), first: Size = 0
  while first + 64 <= wake_times.size {
    var due = masks.bitmask_x64(offset => wake_times[first + offset] <= until)
    while due != 0 {
      seat = u32(first + masks.first_set_bit(due))
      if is_idle(seat) { shares.push(Share { seat, first: entry_count }) }
      due = masks.clear_first_set_bit(due)
    }

    first += 64
  }

  for seat in u32(first)..u32(wake_times.size) {
    if wake_times[seat] <= until and is_idle(seat) {
      shares.push(Share { seat, first: entry_count })
    }
  }

  shares
}
