// Sorts one shard's part of a batch, so that each user's events are together.

part proofs/shares

import masks
import ./batch { Batch, joined, joined_grows }
import ./entry { Entry, no_entry, own }
import ./policy { Time }
import ./scratch { recycle }
import ./seating { Seat, ShardNumber, max_seat_count }

// A user with more events than this in a batch is faster alone than in a lane.
pub const max_lane_events = 31

// One user's part of a batch, which is `count` entries from `first` on.
pub data Share { seat: Seat, first: Size = 0, count: Size = 0 }

pub inline fn Share.end(self) -> Int { @first + @count }

pub type Sorter {
  // One for each user who has events or has something due. Those with over `max_lane_events` are
  // first, and the rest go from the busiest down, since a group of lanes takes as many steps as its
  // busiest user needs.
  pub readonly shares: List<Share> = [],

  seats: List<Seat> = [],
}

// Whether `sorted` and `shares` are what a shard should make of `all` its entries.
pub spec fn is_sorted(
  all: [Entry],
  shares: [Share],
  sorted: [Entry],
  wake_times: [u32],
  until: Time,
) -> Bool {
  is_plan(all, shares, wake_times, until) and sorted.size == all.size and every share in shares {
    share.end() <= sorted.size and sorted[share.first..share.end()] == own(all, share.seat)
  }
}

pub spec fn is_plan(all: [Entry], shares: [Share], wake_times: [u32], until: Time) -> Bool {
  is_tiled(shares)
    and end_of(shares) == all.size
    and is_distinct(shares)
    and is_busiest_first(shares)
    and (every share in shares {
      share.seat < wake_times.size and share.count == own(all, share.seat).size
    })
    and every seat in 0..wake_times.size {
      has_share(shares, seat) or (own(all, seat).is_empty() and wake_times[seat] > until)
    }
}

// Whether each share starts where the one before it ends.
pub spec fn is_tiled(shares: [Share]) -> Bool {
  every index, share in shares {
    share.first == end_of(shares[..index])
      and every earlier in 0..index { shares[earlier].end() <= share.first }
  }
}

pub spec fn end_of(shares: [Share]) -> Int {
  if shares.is_empty() { 0 } else { shares[shares.size - 1].end() }
}

pub spec fn is_distinct(shares: [Share]) -> Bool {
  every later in 0..shares.size {
    every earlier in 0..later { shares[earlier].seat != shares[later].seat }
  }
}

pub spec fn is_busiest_first(shares: [Share]) -> Bool {
  every later in 0..shares.size {
    every earlier in 0..later {
      shares[earlier].count >= min(shares[later].count, max_lane_events + 1)
    }
  }
}

pub spec fn has_share(shares: [Share], seat: Int) -> Bool {
  any share in shares { share.seat == seat }
}

pub fn Sorter.new() -> Sorter { Sorter {} }

// Fills `shares`, and puts the shard's entries in the same order. `wake_times` has one for each of
// the shard's users.
pub fn Sorter.sort(
  edit self,
  batch: Batch,
  shard: ShardNumber,
  wake_times: [u32],
  edit entries: List<Entry>,
) {
  proved require @shares.is_empty(), entries.is_empty()
  proved require wake_times.size <= max_seat_count
  proved require every entry in batch.entries_for(shard) { entry.seat() < wake_times.size }
  claim is_sorted(batch.entries_for(shard), @shares, entries, wake_times, batch.until)
  claim never panics

  if batch.size_for(shard) <= u16.max_value() {
    @sort_using<u16>(batch, shard, wake_times, edit entries)
  } else {
    @sort_using<Int>(batch, shard, wake_times, edit entries)
  }
}

// A count of entries, or a position among them. The narrower it is, the more of the table of places
// stays in the cache.
trait Place {
  largest() -> Int

  holding(number: Int) -> Self
    proved require 0 <= number <= Self.largest()

  number(self) -> Int
}

u16 is Place {
  fn largest() -> Int { u16.max_value() }
  fn holding(number: Int) -> u16 { u16(number) }
  fn number(self) -> Int { Int(self) }
}

Int is Place {
  fn largest() -> Int { Size.largest() }
  fn holding(number: Int) -> Int { number }
  fn number(self) -> Int { self }
}

fn Sorter.sort_using<P: Place + Plain>(
  edit self,
  batch: Batch,
  shard: ShardNumber,
  wake_times: [u32],
  edit entries: List<Entry>,
) {
  proved require @shares.is_empty(), entries.is_empty()
  proved require wake_times.size <= max_seat_count
  proved require every entry in batch.entries_for(shard) { entry.seat() < wake_times.size }
  proved require batch.entries_for(shard).size <= P.largest()
  claim is_sorted(batch.entries_for(shard), @shares, entries, wake_times, batch.until)

  // For each user, this has how many entries they have, and later where their next one goes.
  var places = List.filled(wake_times.size, P.holding(0))
  size = batch.size_for(shard)
  @seats.grow_to(min(size, wake_times.size) + 1, 0)
  var seat_count: Size = 0
  spec all = batch.entries_for(shard)
  for number, piece in batch.pieces {
    invariant seat_count < @seats.size
      and is_counted(joined(batch.pieces[..number], shard), numbers(places), @seats[..seat_count])

    proof joined_grows(batch.pieces, shard, number + 1)
    spec done = joined(batch.pieces[..number], shard)
    seat_count = count(piece.entries[shard], edit places, edit @seats, seat_count, proof_only(done))
  }

  spec counts = numbers(places)
  proof counts_add_up(all, counts, @seats[..seat_count])

  @shares.grow_to(seat_count, Share { seat: 0 })
  add_woken(wake_times, batch.until, places, size, edit @shares)
  lay_out(@seats[..seat_count], edit places, edit @shares[..seat_count])
  proof shares_cover(all, counts, @seats[..seat_count], @shares, wake_times, batch.until)

  entries.grow_to(size, no_entry)
  for number, piece in batch.pieces {
    invariant is_scattered(
      joined(batch.pieces[..number], shard),
      @shares[..seat_count],
      numbers(places),
      entries,
    )

    proof joined_grows(batch.pieces, shard, number + 1)
    spec done = joined(batch.pieces[..number], shard)
    proof has_room(all, done + piece.entries[shard], @shares[..seat_count])
    scatter(
      piece.entries[shard],
      edit places,
      edit entries,
      proof_only(done),
      proof_only(@shares[..seat_count]),
    )
  }

  prove is_scattered(all, @shares[..seat_count], numbers(places), entries)
}

pub fn Sorter.clear(edit self) { recycle(edit @shares) }

// Adds each user who's new to `seats`, which has `known` so far, and returns how many it has then.
fn count<P: Place + Plain>(
  entries: [Entry],
  edit counts: [P],
  edit seats: [Seat],
  known: Size,
  done: ProofOnly<List<Entry>>,
) -> Size {
  proved require known < seats.size and is_counted(done, numbers(counts), seats[..known])
  proved require seats.size > min(done.size + entries.size, counts.size)
  proved require done.size + entries.size <= P.largest()
  proved require every entry in entries { entry.seat() < counts.size }
  claim never panics
  claim result < seats.size and is_counted(done + entries, numbers(counts), seats[..result])

  var seat_count = known
  for index, entry in entries {
    invariant seat_count < seats.size
      and is_counted(done + entries[..index], numbers(counts), seats[..seat_count])

    spec earlier = (numbers(counts), seats[..seat_count])
    seat = entry.seat()
    before = counts[seat].number()
    counts[seat] = P.holding(before + 1)
    seats[seat_count] = seat
    seat_count += Int(before == 0)
    proof one_more_counted(done + entries[..index], earlier.0, earlier.1, entry)
  }

  seat_count
}

// Makes these users' shares, and replaces each one's count in `places` with the position of their
// first entry.
fn lay_out<P: Place + Plain>(seats: [Seat], edit places: [P], edit shares: [Share]) {
  proved require shares.size == seats.size, lists_seats(seats, numbers(places))
  proved require total_of(ranked(seats, numbers(places), 0), numbers(places)) <= P.largest()
  claim never panics
  claim is_laid_out(shares, seats, numbers(old places))
  claim every share in shares { numbers(places).get(share.seat) == share.first }

  spec counts = numbers(places)
  var starts: [Size; max_lane_events + 2] = [0; max_lane_events + 2]
  for index, seat in seats {
    invariant every rank in 0..rank_count {
      starts[rank] == with_rank(seats[..index], counts, rank).size
    }

    proof one_more_ranked(seats, index, counts)
    starts[min(places[seat].number(), max_lane_events + 1)] += 1
  }

  proof ranks_hold_all(seats, counts)
  var total: Size = 0
  for done, edit start in reverse starts {
    invariant total == ranked(seats, counts, done).size
    invariant every rank in 0..rank_count {
      starts[rank]
        == if rank < done {
          with_rank(seats, counts, rank).size
        } else {
          ranked(seats, counts, rank + 1).size
        }
    }

    (start, total) = (total, total + start)
  }

  for index, seat in seats {
    invariant every rank in 0..rank_count {
      is_filled(shares, seats, counts, rank, index, starts[rank])
    }

    count = places[seat].number()
    spec earlier = (copy shares, starts)
    proof next_is_free(seats, counts, index)
    edit next = starts[min(count, max_lane_events + 1)]
    shares[next] = Share { seat, count }
    next += 1
    prove every rank in 0..rank_count {
      is_filled(shares, seats, counts, rank, index + 1, starts[rank])
    } by {
      one_more_filled(earlier.0, shares, seats, counts, rank, index, earlier.1)
    }
  }

  proof all_filled(shares, seats, counts, starts, 0)
  spec order = ranked(seats, counts, 0)
  var first: Size = 0
  for index, edit share in shares {
    invariant every at, each in shares {
      each.seat == order[at] and each.count == count_at(counts, each.seat)
    }

    invariant first == total_of(order[..index], counts)
    invariant first == end_of(shares[..index]), is_tiled(shares[..index])

    proof total_grows(order, counts, index)
    share.first = first
    places[share.seat] = P.holding(first)
    first += share.count
  }
}

fn scatter<P: Place + Plain>(
  entries: [Entry],
  edit places: [P],
  edit sorted: [Entry],
  done: ProofOnly<List<Entry>>,
  shares: ProofOnly<List<Share>>,
) {
  proved require is_scattered(done, shares, numbers(places), sorted)
  proved require is_tiled(shares), is_distinct(shares), can_hold(shares, done + entries)
  proved require sorted.size <= P.largest()
  claim never panics
  claim is_scattered(done + entries, shares, numbers(places), sorted)

  for index, entry in entries {
    invariant is_scattered(done + entries[..index], shares, numbers(places), sorted)

    spec earlier = (numbers(places), copy sorted)
    proof one_more_scattered(
      done + entries[..index],
      entry,
      entries[index + 1..],
      shares,
      earlier.0,
      sorted,
    )
    edit place = places[entry.seat()]
    sorted[place.number()] = entry
    place = P.holding(place.number() + 1)
  }
}

// Adds an empty share for each user who has something due, and whose count is 0.
simd fn add_woken<P: Place + Plain>(
  wake_times: [u32],
  until: Time,
  counts: [P],
  entry_count: Size,
  edit shares: List<Share>,
) {
  proved require counts.size == wake_times.size <= max_seat_count
  claim never panics
  claim (old shares).is_prefix_of(shares)
  claim are_woken(
    shares[old shares.size..],
    wake_times,
    until,
    numbers(counts),
    entry_count,
    wake_times.size,
  )

  var first: Size = 0
  while first + 32 <= wake_times.size {
    invariant are_woken(
      shares[old shares.size..],
      wake_times,
      until,
      numbers(counts),
      entry_count,
      first,
    )

    var due: u64 = masks.bitmask_x32(offset => wake_times[first + offset] <= until)
    spec var next = first
    while due != 0 {
      invariant (old shares).is_prefix_of(shares), first <= next <= first + 32
      invariant are_woken(
        shares[old shares.size..],
        wake_times,
        until,
        numbers(counts),
        entry_count,
        next,
      )
      invariant every bit in 0..64 {
        has_bit(due, bit) == (next <= first + bit < first + 32 and wake_times[first + bit] <= until)
      }

      seat = first + masks.first_set_bit(due)

      spec next = seat + 1
      if counts[seat].number() == 0 { shares.push(Share { seat: u32(seat), first: entry_count }) }
      due = masks.clear_first_set_bit(due)
    }

    first += 32
  }

  for seat in first..wake_times.size {
    invariant are_woken(
      shares[old shares.size..],
      wake_times,
      until,
      numbers(counts),
      entry_count,
      seat,
    )

    if wake_times[seat] <= until and counts[seat].number() == 0 {
      shares.push(Share { seat: u32(seat), first: entry_count })
    }
  }
}
