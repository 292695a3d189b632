part of batch

// Whether all the events are in order, whoever they're for, and good in every other way.
spec fn is_orderly(events: [Event], user_count: Int, start: Time, until: Time) -> Bool {
  every index in 0..events.size {
    events[index].user < user_count
      and start <= events[index].at <= until
      and every earlier in 0..index { events[earlier].at <= events[index].at }
  }
}

pub spec fn joined(pieces: [Piece], shard: ShardNumber) -> [Entry] {
  last = pieces.last() else return []
  joined(pieces[..pieces.size - 1], shard) + last.entries[shard]
}

proof fn joined_size(pieces: [Piece], shard: ShardNumber) {
  claim joined(pieces, shard).size == pieces.sum(piece => piece.entries[shard].size)
}

pub proof fn joined_grows(pieces: [Piece], shard: ShardNumber, count: Int) {
  require 0 <= count <= pieces.size
  claim joined(pieces[..count], shard).is_prefix_of(joined(pieces, shard))
  decreases pieces.size - count

  if count < pieces.size { joined_grows(pieces, shard, count + 1) }
}

proof fn joined_alike(pieces: [Piece], others: [Piece], shard: ShardNumber) {
  require pieces.size == others.size,
    every at, piece in pieces { piece.entries[shard] == others[at].entries[shard] }
  claim joined(pieces, shard) == joined(others, shard)
  decreases pieces.size

  if pieces.size > 0 {
    joined_alike(pieces[..pieces.size - 1], others[..pieces.size - 1], shard)
  }
}

proof fn all_in_the_first(pieces: [Piece], shard: ShardNumber) {
  require every at in 1..pieces.size { pieces[at].entries[shard] == [] }
  claim joined(pieces, shard) == if pieces.size == 0 { [] } else { pieces[0].entries[shard] }
  decreases pieces.size

  if pieces.size > 0 { all_in_the_first(pieces[..pieces.size - 1], shard) }
}

proof fn dealt_pieces(events: [Event], pieces: [Piece], size: Int, shard: ShardNumber, count: Int) {
  require 0 <= count <= pieces.size, size > 0, (pieces.size - 1) * size < events.size
  require every number, piece in pieces {
    piece.entries[shard]
      == dealt(events[number * size..min((number + 1) * size, events.size)], shard)
  }

  claim joined(pieces[..count], shard) == dealt(events[..min(count * size, events.size)], shard)

  if count > 0 { dealt_pieces(events, pieces, size, shard, count - 1) }
}

pub proof fn own_entries(events: [Event], shard: ShardNumber, seat: Seat) {
  claim own(dealt(events, shard), seat) == entries_of(events, user_at(shard, seat))
  decreases events.size

  if events.last() is some(last) {
    own_entries(events[..events.size - 1], shard, seat)
    prove events == events[..events.size - 1] + [last]
  }
}

pub proof fn entries_are_in_order(
  events: [Event],
  user_count: Int,
  start: Time,
  until: Time,
  user: UserId,
) {
  require is_valid(events, user_count, start, until)
  claim turn.is_in_order(entries_of(events, user), start, until)
  decreases events.size

  if events.last() is some(last) {
    earlier = events[..events.size - 1]
    entries_are_in_order(earlier, user_count, start, until, user)
    if last.user == user { entries_are_no_later(earlier, user, last.at) }
  }
}

proof fn entries_are_no_later(events: [Event], user: UserId, time: Time) {
  require every event in events { event.user != user or event.at <= time }
  claim every entry in entries_of(events, user) { entry.at <= time }
}

pub proof fn is_dealt(checked: Batch, events: [Event], user_count: Int) {
  require is_valid(events, user_count, checked.start, checked.until)
  require checked.is_of(events)
  claim checked.suits_users(user_count)
  claim every user: UserId { checked.entries_by(user) == entries_of(events, user) } by {
    own_entries(events, shard_of(user), seat_of(user))
  }

  prove every shard: ShardNumber { checked.suits(shard, seats_in(shard, user_count)) } by {
    prove every seat: Seat {
      turn.is_in_order(own(dealt(events, shard), seat), checked.start, checked.until)
    } by {
      entries_are_in_order(events, user_count, checked.start, checked.until, user_at(shard, seat))
    }
  }
}
