// Checks a batch of events, and deals them out to their users' shards.

part proofs/batch

import parallel
import ./entry { Entry, entries_of, has_no_requests, own }
import ./intake { Event, Refusal, UserId, is_valid }
import ./policy { Time }
import ./seating { Seat, ShardNumber, seat_of, seats_in, shard_count, shard_of, user_at }
import ./turn

pub spec fn dealt(events: [Event], shard: ShardNumber) -> [Entry] {
  events.filter(event => shard_of(event.user) == shard).map(event => Entry(event))
}

// Some of a batch's events that were next to each other, with a list for each shard.
pub type Piece {
  pub readonly entries: [List<Entry>; shard_count],

  // Whether they're all for known users, and in order of time. They needn't be in order to be
  // valid.
  is_orderly: Bool,
  has_requests: Bool,
}

// There are more pieces than cores, so that a core that's slow to wake holds up little.
const max_piece_count = 12
const min_piece_size = 2048

pub type Batch {
  pub readonly start: Time,
  pub readonly until: Time,
  pub readonly size: Size,
  pub readonly pieces: List<Piece>,
  pub readonly has_requests: Bool,
} where pieces.size <= max_piece_count

pub fn Batch.new(events: [Event], user_count: Size, start: Time, until: Time) -> Batch
    fails Refusal {
  claim succeeds == is_valid(events, user_count, start, until)
  claim if fails refusal { refusal.is_fair(events, user_count, start, until) }
  claim if succeeds { result.start == start and result.until == until }
  claim if succeeds { result.is_of(events) }
  claim never panics

  if until < start { fail :ends_too_early }

  piece_size = max(events.size.ceil_div(max_piece_count), min_piece_size)
  pieces = parallel.filled_by(events.size.ceil_div(piece_size), number => {
    earliest = if number == 0 { start } else { events[number * piece_size - 1].at }
    deal(events.chunk_up_to(number, piece_size), user_count, earliest, until)
  })

  if not pieces.all(piece => piece.is_orderly) {
    check(events, user_count, start, until)
  } else {
    prove every number in 0..pieces.size + 1 {
      is_orderly(events[..min(number * piece_size, events.size)], user_count, start, until)
    }

    prove is_orderly(events[..min(pieces.size * piece_size, events.size)], user_count, start, until)
  }

  prove every shard: ShardNumber { joined(pieces, shard) == dealt(events, shard) } by {
    dealt_pieces(events, pieces, piece_size, shard, pieces.size)
  }

  has_requests = pieces.any(piece => piece.has_requests)
  prove every shard: ShardNumber { has_requests or has_no_requests(joined(pieces, shard)) }

  Batch { start, until, size: events.size, pieces, has_requests }
}

// Whether each shard has just its part of these events.
pub spec fn Batch.is_of(self, events: [Event]) -> Bool {
  every shard: ShardNumber {
    @entries_for(shard) == dealt(events, shard)
      and (@has_requests or has_no_requests(@entries_for(shard)))
  }
}

pub spec fn Batch.has_terms_of(self, other: Batch) -> Bool {
  @start == other.start and @until == other.until and @has_requests == other.has_requests
}

pub spec fn Batch.entries_for(self, shard: ShardNumber) -> [Entry] { joined(@pieces, shard) }

pub spec fn Batch.entries_by(self, user: UserId) -> [Entry] {
  own(@entries_for(shard_of(user)), seat_of(user))
}

pub spec fn Batch.suits_users(self, user_count: Int) -> Bool {
  every shard: ShardNumber { @suits(shard, seats_in(shard, user_count)) }
}

// Whether a shard with this many users can run its part.
pub spec fn Batch.suits(self, shard: ShardNumber, seat_count: Int) -> Bool {
  @start <= @until
    and (@has_requests or has_no_requests(@entries_for(shard)))
    and (every entry in @entries_for(shard) { entry.seat() < seat_count })
    and every seat: Seat {
      turn.is_in_order(own(@entries_for(shard), seat), @start, @until)
    }
}

pub fn Batch.size_for(self, shard: ShardNumber) -> Size {
  claim result == @entries_for(shard).size
  claim never panics

  proof joined_size(@pieces, shard)
  @pieces.sum(piece => piece.entries[shard].size)
}

// A shard's entries, in one list.
pub fn Batch.gather(self, shard: ShardNumber) -> List<Entry> {
  claim result == @entries_for(shard)

  var entries = List<Entry>()
  entries.reserve(@size_for(shard))
  for piece in @pieces { entries.extend(piece.entries[shard]) }

  entries
}

// Puts these in place of a shard's entries. They all go in the first piece.
pub fn Batch.replace_entries(edit self, shard: ShardNumber, take entries: List<Entry>) {
  proved require entries.size <= @entries_for(shard).size
  claim @has_terms_of(old self)
  claim every each: ShardNumber {
    @entries_for(each) == if each == shard { old entries } else { (old self).entries_for(each) }
  }

  for number, edit piece in @pieces {
    invariant @pieces.size == old @pieces.size,
      entries == if number == 0 { old entries } else { [] }
    invariant every at in 0..number {
      @pieces[at].entries[shard] == if at == 0 { old entries } else { [] }
    }

    invariant every at in 0..@pieces.size {
      every each: ShardNumber {
        each == shard or @pieces[at].entries[each] == (old @pieces)[at].entries[each]
      }
    }

    piece.entries[shard] = replace(edit entries, [])
  }

  prove every each: ShardNumber {
    @entries_for(each) == if each == shard { old entries } else { (old self).entries_for(each) }
  } by {
    if each == shard {
      all_in_the_first(@pieces, shard)
    } else {
      joined_alike(@pieces, old @pieces, each)
    }
  }
}

fn deal(events: [Event], user_count: Size, start: Time, until: Time) -> Piece {
  claim if result.is_orderly { is_orderly(events, user_count, start, until) }
  claim every shard: ShardNumber { result.entries[shard] == dealt(events, shard) }
  claim result.has_requests or every shard: ShardNumber { has_no_requests(result.entries[shard]) }

  var entries = [List<Entry>(); shard_count]
  for edit list in entries { list.reserve(events.size / 2) }

  var previous: Time = start, is_in_order = true, last_user = -1, has_requests = false
  for index, event in events {
    invariant every shard: ShardNumber { entries[shard] == dealt(events[..index], shard) }
    invariant if is_in_order {
      start <= previous and is_orderly(events[..index], last_user + 1, start, previous)
    }

    is_in_order = is_in_order & (event.at >= previous)
    previous = event.at
    last_user = max(last_user, Int(event.user))
    entry = Entry(event)
    has_requests = has_requests | entry.is_request()
    entries[shard_of(event.user)].push(entry)
  }

  is_orderly = is_in_order and previous <= until and last_user < user_count
  Piece { entries, is_orderly, has_requests }
}

fn check(events: [Event], user_count: Size, start: Time, until: Time) fails Refusal {
  proved require start <= until
  claim succeeds == is_valid(events, user_count, start, until)
  claim if fails refusal { refusal.is_fair(events, user_count, start, until) }

  var latest_times = List<Time>.filled(user_count, 0)
  for index, event in events {
    invariant every earlier in 0..index { events[earlier].at <= latest_times[events[earlier].user] }
    invariant every user in 0..user_count {
      latest_times[user] == 0 or any earlier in 0..index {
        events[earlier].user == user and events[earlier].at == latest_times[user]
      }
    }

    if event.user >= user_count { fail :unknown_user(index) }
    if event.at < start { fail :before_start(index) }
    if event.at > until { fail :after_end(index) }
    if event.at < latest_times[event.user] { fail :out_of_order(index) }
    latest_times[event.user] = event.at
  }
}
