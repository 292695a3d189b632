part of batch

// Whether all the events are in order, whoever they're for, and good in every other way.
spec fn is_plain(events: [Event], user_count: Int, start: Time, until: Time) -> Bool {
  every index in 0..events.size {
    events[index].user < user_count
      and start <= events[index].at <= until
      and every earlier in 0..index { events[earlier].at <= events[index].at }
  }
}

proof fn plain_joins(
  events: [Event],
  cut: Int,
  end: Int,
  user_count: Int,
  start: Time,
  until: Time,
) {
  require 0 <= cut <= end <= events.size
  require is_plain(events[..cut], user_count, start, until)
  require is_plain(
    events[cut..end],
    user_count,
    if cut == 0 { start } else { events[cut - 1].at },
    until,
  )
  claim is_plain(events[..end], user_count, start, until)
}

pub spec fn joined(pieces: [Piece], shard: ShardNumber) -> [Entry] {
  last = pieces.last() else return []
  joined(pieces[..pieces.size - 1], shard) + last.entries[shard]
}

proof fn joined_size(pieces: [Piece], shard: ShardNumber) {
  claim joined(pieces, shard).size == pieces.sum(piece => piece.entries[shard].size)
}

pub proof fn joined_grows(pieces: [Piece], shard: ShardNumber, count: Int) {
  require 0 <= count <= pieces.size
  claim joined(pieces[..count], shard).is_prefix_of(joined(pieces, shard))
  decreases pieces.size - count

  if count < pieces.size { joined_grows(pieces, shard, count + 1) }
}

proof fn dealt_pieces(events: [Event], pieces: [Piece], size: Int, shard: ShardNumber, count: Int) {
  require 0 <= count <= pieces.size, size > 0, (pieces.size - 1) * size < events.size
  require every number, piece in pieces {
    piece.entries[shard]
      == dealt(events[number * size..min((number + 1) * size, events.size)], shard)
  }

  claim joined(pieces[..count], shard) == dealt(events[..min(count * size, events.size)], shard)

  if count > 0 {
    cut = (count - 1) * size
    end = min(count * size, events.size)
    dealt_pieces(events, pieces, size, shard, count - 1)
    prove events[..end] == events[..cut] + events[cut..end]
  }
}

// The entries for one of a shard's users.
pub spec fn own(entries: [Entry], seat: Int) -> [Entry] {
  entries.filter(entry => entry.seat() == seat)
}

pub proof fn own_entries(events: [Event], shard: ShardNumber, seat: Seat) {
  claim own(dealt(events, shard), seat) == entries_of(events, user_at(shard, seat))
  decreases events.size

  if events.last() is some(last) {
    own_entries(events[..events.size - 1], shard, seat)
    prove events == events[..events.size - 1] + [last]
  }
}
