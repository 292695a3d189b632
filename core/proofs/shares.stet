// Why the two counting sorts work. One ranks the users by how busy they are, and the other puts
// each user's entries together.

part of shares

const rank_count = max_lane_events + 2

spec fn numbers<P: Place + Plain>(places: [P]) -> [Int] { places.map(place => place.number()) }

spec fn count_at(counts: [Int], seat: Int) -> Int {
  if 0 <= seat < counts.size { counts[seat] } else { 0 }
}

// Whether `seats` has each seat that has a count, once.
spec fn lists_seats(seats: [Seat], counts: [Int]) -> Bool {
  (every count in counts { count >= 0 })
    and every seat: Seat { seats.count_of(seat) == Int(count_at(counts, seat) > 0) }
}

spec fn is_counted(done: [Entry], counts: [Int], seats: [Seat]) -> Bool {
  lists_seats(seats, counts)
    and seats.size <= done.size
    and seats.size == counts.count(count => count > 0)
    and every seat in 0..counts.size { counts[seat] == own(done, seat).size }
}

proof fn one_more_counted(done: [Entry], counts: [Int], seats: [Seat], entry: Entry) {
  require is_counted(done, counts, seats), entry.seat() < counts.size

  spec before = counts[entry.seat()]

  claim is_counted(
    done + [entry],
    counts.with_item_at(entry.seat(), before + 1),
    if before == 0 { seats + [entry.seat()] } else { seats },
  )
}

spec fn rank_of(counts: [Int], seat: Int) -> Int { count_at(counts, seat).clamp(0, rank_count - 1) }

spec fn with_rank(seats: [Seat], counts: [Int], rank: Int) -> [Seat] {
  seats.filter(seat => rank_of(counts, seat) == rank)
}

// Those whose rank is at least `lowest`, from the highest down.
spec fn ranked(seats: [Seat], counts: [Int], lowest: Int) -> [Seat] {
  decreases rank_count - lowest

  if lowest >= rank_count { return [] }
  ranked(seats, counts, lowest + 1) + with_rank(seats, counts, lowest)
}

proof fn one_more_ranked(seats: [Seat], index: Int, counts: [Int]) {
  require 0 <= index < seats.size
  claim every rank in 0..rank_count {
    with_rank(seats[..index + 1], counts, rank)
      == with_rank(seats[..index], counts, rank)
        + if rank_of(counts, seats[index]) == rank { [seats[index]] } else { [] }
  }
}

proof fn ranked_size(seats: [Seat], counts: [Int], lowest: Int) {
  claim ranked(seats, counts, lowest).size == seats.count(seat => rank_of(counts, seat) >= lowest)
  decreases rank_count - lowest

  if lowest < rank_count { ranked_size(seats, counts, lowest + 1) }
}

proof fn ranked_count(seats: [Seat], counts: [Int], lowest: Int, seat: Seat) {
  claim ranked(seats, counts, lowest).count_of(seat)
    == if rank_of(counts, seat) >= lowest { seats.count_of(seat) } else { 0 }
  decreases rank_count - lowest

  if lowest < rank_count { ranked_count(seats, counts, lowest + 1, seat) }
}

proof fn ranked_order(seats: [Seat], counts: [Int], lowest: Int) {
  spec order = ranked(seats, counts, lowest)

  claim every seat in order { rank_of(counts, seat) >= lowest }
  claim every later in 0..order.size {
    every earlier in 0..later {
      rank_of(counts, order[earlier]) >= rank_of(counts, order[later])
    }
  }

  decreases rank_count - lowest

  if lowest < rank_count { ranked_order(seats, counts, lowest + 1) }
}

proof fn ranked_shrinks(seats: [Seat], counts: [Int], low: Int, high: Int) {
  require low <= high
  claim ranked(seats, counts, high).size <= ranked(seats, counts, low).size
  decreases high - low

  if low < high { ranked_shrinks(seats, counts, low + 1, high) }
}

proof fn listed_once(seats: [Seat], earlier: Int, later: Int) {
  require 0 <= earlier < later < seats.size, seats.count_of(seats[later]) <= 1
  claim seats[earlier] != seats[later]
}

proof fn ranks_hold_all(seats: [Seat], counts: [Int]) {
  require lists_seats(seats, counts)

  spec order = ranked(seats, counts, 0)

  claim order.size == seats.size, lists_seats(order, counts)
  claim every rank in 0..=rank_count { ranked(seats, counts, rank).size <= seats.size }
  claim every later in 0..order.size {
    every earlier in 0..later { order[earlier] != order[later] }
  }

  ranked_size(seats, counts, 0)
  prove every seat: Seat { order.count_of(seat) == seats.count_of(seat) } by {
    ranked_count(seats, counts, 0, seat)
  }

  prove every later in 0..order.size {
    every earlier in 0..later { order[earlier] != order[later] }
  } by {
    listed_once(order, earlier, later)
  }
}

spec fn unplaced(counts: [Int], seat: Seat, share: Share) -> Bool {
  share.seat == seat and share.count == count_at(counts, seat)
}

// Whether those of the first `done` seats that have this rank have their shares, up to `next`.
spec fn is_filled(
  shares: [Share],
  seats: [Seat],
  counts: [Int],
  rank: Int,
  done: Int,
  next: Int,
) -> Bool {
  require 0 <= done <= seats.size

  first = ranked(seats, counts, rank + 1).size
  filled = with_rank(seats[..done], counts, rank)
  next == first + filled.size
    and next <= shares.size
    and every at in first..next { unplaced(counts, filled[at - first], shares[at]) }
}

proof fn next_is_free(seats: [Seat], counts: [Int], index: Int) {
  require 0 <= index < seats.size

  spec rank = rank_of(counts, seats[index])

  claim ranked(seats, counts, rank + 1).size + with_rank(seats[..index], counts, rank).size
    < ranked(seats, counts, rank).size
}

proof fn one_more_filled(
  before: [Share],
  after: [Share],
  seats: [Seat],
  counts: [Int],
  rank: Int,
  index: Int,
  starts: [Size; rank_count],
) {
  require 0 <= index < seats.size, 0 <= rank < rank_count

  spec own_rank = rank_of(counts, seats[index])

  require every each in 0..rank_count {
    is_filled(before, seats, counts, each, index, starts[each])
  }

  require after.size == before.size,
    starts[own_rank] < after.size,
    unplaced(counts, seats[index], after[starts[own_rank]])
  require every at in 0..after.size { at == starts[own_rank] or after[at] == before[at] }

  claim is_filled(after, seats, counts, rank, index + 1, starts[rank] + Int(rank == own_rank))

  if rank < own_rank { ranked_shrinks(seats, counts, rank + 1, own_rank) }
  if rank > own_rank { ranked_shrinks(seats, counts, own_rank + 1, rank) }
}

proof fn all_filled(
  shares: [Share],
  seats: [Seat],
  counts: [Int],
  starts: [Size; rank_count],
  lowest: Int,
) {
  require 0 <= lowest <= rank_count
  require every rank in 0..rank_count {
    is_filled(shares, seats, counts, rank, seats.size, starts[rank])
  }

  spec order = ranked(seats, counts, lowest)

  claim order.size <= shares.size
    and every at in 0..order.size { unplaced(counts, order[at], shares[at]) }

  decreases rank_count - lowest

  if lowest < rank_count { all_filled(shares, seats, counts, starts, lowest + 1) }
}

spec fn total_of(seats: [Seat], counts: [Int]) -> Int { seats.sum(seat => count_at(counts, seat)) }

proof fn total_grows(seats: [Seat], counts: [Int], index: Int) {
  require lists_seats(seats, counts), 0 <= index < seats.size
  claim seats[index] < counts.size
  claim total_of(seats[..index], counts) + count_at(counts, seats[index])
    == total_of(seats[..index + 1], counts)
    <= total_of(seats, counts)
}

proof fn counts_add_up(all: [Entry], counts: [Int], seats: [Seat]) {
  require is_counted(all, counts, seats)
  claim total_of(ranked(seats, counts, 0), counts) <= all.size

  ranks_hold_all(seats, counts)
  distinct_seats_add_up(all, counts, ranked(seats, counts, 0))
}

proof fn distinct_seats_add_up(all: [Entry], counts: [Int], seats: [Seat]) {
  require every seat in 0..counts.size { counts[seat] == own(all, seat).size }
  require every later in 0..seats.size {
    every earlier in 0..later { seats[earlier] != seats[later] }
  }

  claim total_of(seats, counts) <= all.count(entry => seats.has(entry.seat()))
  decreases seats.size

  if seats.last() is some(last) {
    earlier = seats[..seats.size - 1]
    distinct_seats_add_up(all, counts, earlier)
  }
}

spec fn is_laid_out(shares: [Share], seats: [Seat], counts: [Int]) -> Bool {
  shares.map(share => share.seat) == ranked(seats, counts, 0)
    and is_tiled(shares)
    and every share in shares { share.count == count_at(counts, share.seat) }
}

// Whether these are the shares for the seats before `end` that only have something due.
spec fn are_woken(
  shares: [Share],
  wake_times: [u32],
  until: Time,
  counts: [Int],
  first: Int,
  end: Int,
) -> Bool {
  end <= wake_times.size
    and is_distinct(shares)
    and (every share in shares {
      share.seat < end
        and share.first == first
        and share.count == 0
        and count_at(counts, share.seat) == 0
    })
    and every seat in 0..end {
      has_share(shares, seat) or wake_times[seat] > until or count_at(counts, seat) != 0
    }
}

// Shares that each have one user's count hold just those users' entries.
proof fn shares_add_up(all: [Entry], shares: [Share]) {
  require is_tiled(shares), is_distinct(shares)
  require every share in shares { share.count == own(all, share.seat).size }
  claim end_of(shares) == all.count(entry => has_share(shares, entry.seat()))
  decreases shares.size

  if shares.last() is some(last) {
    earlier = shares[..shares.size - 1]
    shares_add_up(all, earlier)
  }
}

proof fn busy_shares_cover(all: [Entry], counts: [Int], seats: [Seat], shares: [Share]) {
  require is_counted(all, counts, seats), is_laid_out(shares, seats, counts)
  require every entry in all { entry.seat() < counts.size }
  claim is_distinct(shares), is_busiest_first(shares), end_of(shares) == all.size
  claim every share in shares {
    share.seat < counts.size and 0 < share.count == own(all, share.seat).size
  }

  claim every seat: Seat { has_share(shares, seat) == (count_at(counts, seat) > 0) }
  claim every entry in all { has_share(shares, entry.seat()) }

  order = ranked(seats, counts, 0)
  ranks_hold_all(seats, counts)
  ranked_order(seats, counts, 0)
  prove every index, share in shares {
    share.seat == order[index] and order.count_of(share.seat) > 0
  }

  prove every seat: Seat { has_share(shares, seat) == order.has(seat) }
  prove every entry in all {
    own(all, entry.seat()).size > 0 and has_share(shares, entry.seat())
  }

  shares_add_up(all, shares)
}

proof fn shares_cover(
  all: [Entry],
  counts: [Int],
  seats: [Seat],
  shares: [Share],
  wake_times: [u32],
  until: Time,
) {
  require is_counted(all, counts, seats),
    seats.size <= shares.size,
    counts.size == wake_times.size <= max_seat_count
  require every entry in all { entry.seat() < counts.size }

  spec busy = shares[..seats.size]
  spec woken = shares[seats.size..]

  require is_laid_out(busy, seats, counts),
    are_woken(woken, wake_times, until, counts, all.size, counts.size)

  claim is_plan(all, shares, wake_times, until)
  claim is_distinct(busy), can_hold(busy, all), every share in shares { share.end() <= all.size }
  claim every share in woken { share.count == 0 }

  busy_shares_cover(all, counts, seats, busy)
}

spec fn can_hold(shares: [Share], entries: [Entry]) -> Bool {
  (every entry in entries { has_share(shares, entry.seat()) })
    and every share in shares { own(entries, share.seat).size <= share.count }
}

proof fn has_room(all: [Entry], some_of_them: [Entry], shares: [Share]) {
  require can_hold(shares, all), some_of_them.is_prefix_of(all)
  claim can_hold(shares, some_of_them)
}

spec fn is_scattered(done: [Entry], shares: [Share], places: [Int], sorted: [Entry]) -> Bool {
  every share in shares { has_entries(own(done, share.seat), share, places, sorted) }
}

spec fn has_entries(entries: [Entry], share: Share, places: [Int], sorted: [Entry]) -> Bool {
  share.seat < places.size
    and places[share.seat] == share.first + entries.size <= share.end() <= sorted.size
    and sorted[share.first..share.first + entries.size] == entries
}

proof fn one_more_scattered(
  done: [Entry],
  entry: Entry,
  rest: [Entry],
  shares: [Share],
  places: [Int],
  sorted: [Entry],
) {
  require is_tiled(shares), is_distinct(shares), can_hold(shares, done + [entry] + rest)
  require is_scattered(done, shares, places, sorted)

  spec seat = entry.seat()

  claim seat < places.size
    and 0 <= places[seat] < sorted.size
    and is_scattered(
      done + [entry],
      shares,
      places.with_item_at(seat, places[seat] + 1),
      sorted.with_item_at(places[seat], entry),
    )
}
