// Checks a batch of events, and deals them out to their users' shards.

part proofs/batch

import parallel
import ./codes { Kind, KindCode }
import ./policy { Time }
import ./turn

// Users are numbered from 0, in the order that they were added.
pub type UserId = u32
pub const max_user_count = 1 << 32

// The caller's name for a notification. It needn't be unique.
pub type NotificationId = u64

// The caller's number for the post that a like or a reply is about.
pub type PostId = u64
pub const no_post: PostId = 0

// A like or a reply for `user`, that user opening the app, a take-back of `id` on `post` (or
// on any, if that's 0), or a mute or an unmute of `post`. Any field that its kind doesn't need is
// ignored.
pub data Event { user: UserId, at: Time, kind: Kind, id: NotificationId, post: PostId = no_post }

// What a digest says of a like or a reply.
pub data Notification { id: NotificationId, post: PostId, is_reply: Bool }

// An event that changes which notifications are wanted.
pub type Request = take_back(NotificationId, PostId) | mute(PostId) | unmute(PostId)

// Whether the request drops this notification, if it's waiting.
pub spec fn Request.names(self, notification: Notification) -> Bool {
  match self {
    :take_back(id, post) => id == notification.id and (post == no_post or post == notification.post)
    :mute(post) => post != no_post and post == notification.post
    :unmute(_) => false
  }
}

pub spec fn request_in(event: Event) -> Request? {
  match event.kind {
    :like | :reply | :visit => none
    :take_back => :take_back(event.id, event.post)
    :mute => :mute(event.post)
    :unmute => :unmute(event.post)
  }
}

// Why a batch was refused. A number is the position of the first event that's at fault.
pub type Refusal =
  | ends_too_early
  | unknown_user(Size)
  | before_start(Size)
  | after_end(Size)
  | out_of_order(Size)

Refusal is Shown {
  fn text(self) -> Text {
    match self {
      :ends_too_early => "the batch ends before the last one did"
      :unknown_user(index) => "event {index} is for a user who hasn't been added"
      :before_start(index) => "event {index} is from before the end of the last batch"
      :after_end(index) => "event {index} is from after the end of its batch"
      :out_of_order(index) => "event {index} is older than the same user's previous event"
    }
  }
}

// What a batch has to be, for a planner that has this many users and has run up to `start`.
pub spec fn is_valid(events: [Event], user_count: Int, start: Time, until: Time) -> Bool {
  start <= until
    and every index in 0..events.size { is_good(events, index, user_count, start, until) }
}

spec fn is_good(events: [Event], index: Int, user_count: Int, start: Time, until: Time) -> Bool {
  require 0 <= index < events.size

  events[index].user < user_count
    and start <= events[index].at <= until
    and is_latest(events, index)
}

spec fn is_latest(events: [Event], index: Int) -> Bool {
  require 0 <= index < events.size

  every earlier in 0..index {
    if events[earlier].user == events[index].user { events[earlier].at <= events[index].at }
  }
}

// Whether what a refusal says is true, and no earlier event is at fault.
pub spec fn Refusal.is_fair(
  self,
  events: [Event],
  user_count: Int,
  start: Time,
  until: Time,
) -> Bool {
  match self {
    :ends_too_early => until < start
    :unknown_user(index) | :before_start(index) | :after_end(index) | :out_of_order(index) => index
        < events.size
      and is_valid(events[..index], user_count, start, until)
      and match self {
        :unknown_user(_) => events[index].user >= user_count
        :before_start(_) => events[index].at < start
        :after_end(_) => events[index].at > until
        else => not is_latest(events, index)
      }
  }
}

// Users are dealt to the shards in turn, so user 4 is the second in the first shard.
pub const shard_count = 4
pub type ShardNumber = Int where 0 <= it < shard_count

// A user's position in their shard.
pub type Seat = u32 where it < max_seat_count
pub const max_seat_count = max_user_count / shard_count

pub inline fn shard_of(user: UserId) -> ShardNumber { Int(user % shard_count) }
pub inline fn seat_of(user: UserId) -> Seat { user / shard_count }
pub inline fn user_at(shard: ShardNumber, seat: Seat) -> UserId { seat * shard_count + u32(shard) }

// How many of this many users are in a shard.
pub spec fn seats_in(shard: Int, user_count: Int) -> Int {
  (user_count + (shard_count - 1 - shard)) / shard_count
}

// An event in 24 bytes, whose shard is known from where it is. There's only room for four kinds,
// and a take-back needs both `id` and `post`. So a mute or an unmute is stored as a visit whose
// `id` is the post that it names. Those three have their Kind in `post`.
pub type Entry {
  pub readonly id: NotificationId = 0,
  pub readonly post: PostId = no_post,
  pub at: Time = 0,
  seat_and_kind: u32 = 0,
}

pub const no_entry = Entry {}

pub inline fn Entry.new(event: Event) -> Entry {
  claim result.request() == request_in(event)
  claim if result.is_notification() { result.id == event.id and result.post == event.post }
  claim result.at == event.at, result.seat() == seat_of(event.user)
  claim result.kind() == match event.kind {
    :like => codes.like
    :reply => codes.reply
    :visit => codes.visit
    :take_back | :mute | :unmute => codes.tick
  }

  is_about_a_post = event.kind is :mute | :unmute
  stored_kind = if is_about_a_post { codes.visit } else { event.kind.code() }
  Entry {
    id: if is_about_a_post { event.post } else { event.id },
    post: if stored_kind == codes.visit { u64(Int(event.kind)) } else { event.post },
    at: event.at,
    seat_and_kind: seat_of(event.user) * shard_count + u32(stored_kind),
  }
}

pub inline fn Entry.seat(self) -> Seat { @seat_and_kind / shard_count }
inline fn Entry.stored_kind(self) -> KindCode { KindCode(@seat_and_kind % 4) }

// Every request is a tick.
pub inline fn Entry.kind(self) -> KindCode {
  is_about_a_post = (@stored_kind() == codes.visit) & (@post != u64(Int(Kind.visit)))
  if is_about_a_post { codes.tick } else { @stored_kind() }
}

pub inline fn Entry.is_notification(self) -> Bool { @stored_kind() <= codes.reply }

pub inline fn Entry.request(self) -> Request? {
  if @kind() != codes.tick { return none }
  if @stored_kind() == codes.tick { return :take_back(@id, @post) }
  if @post == u64(Int(Kind.mute)) { :mute(@id) } else { :unmute(@id) }
}

// Whether it could drop what's waiting.
pub inline fn Entry.can_drop(self) -> Bool { @request() is some(:take_back(_, _) | :mute(_)) }

pub inline fn Entry.notification(self) -> Notification {
  Notification { id: @id, post: @post, is_reply: @stored_kind() == codes.reply }
}

// Whether only their times differ.
pub spec fn Entry.is_like(self, other: Entry) -> Bool {
  @id == other.id and @post == other.post and @seat_and_kind == other.seat_and_kind
}

// One user's events, in the order given.
pub spec fn entries_of(events: [Event], user: UserId) -> [Entry] {
  events.filter(event => event.user == user).map(event => Entry(event))
}

pub spec fn dealt(events: [Event], shard: ShardNumber) -> [Entry] {
  events.filter(event => shard_of(event.user) == shard).map(event => Entry(event))
}

// Some of a batch's events that were next to each other, with a list for each shard.
pub type Piece {
  pub readonly entries: [List<Entry>; shard_count],

  // Whether they're all for known users, and in order of time. They needn't be in order to be
  // valid.
  is_plainly_valid: Bool,
  has_requests: Bool,
}

// There are more pieces than cores, so that a core that's slow to wake holds up little.
const max_piece_count = 12
const min_piece_size = 2048

pub type Batch {
  pub readonly start: Time,
  pub readonly until: Time,
  pub readonly size: Size,
  pub readonly pieces: List<Piece>,
  pub readonly has_requests: Bool,
} where pieces.size <= max_piece_count

pub fn Batch.new(events: [Event], user_count: Size, start: Time, until: Time) -> Batch
    fails Refusal {
  claim succeeds == is_valid(events, user_count, start, until)
  claim if fails refusal { refusal.is_fair(events, user_count, start, until) }
  claim if succeeds { result.start == start and result.until == until }
  claim if succeeds { result.is_of(events) }
  claim never panics

  if until < start { fail :ends_too_early }

  piece_size = max(events.size.ceil_div(max_piece_count), min_piece_size)
  pieces = parallel.filled_by(events.size.ceil_div(piece_size), number => {
    earliest = if number == 0 { start } else { events[number * piece_size - 1].at }
    deal(events.chunk_up_to(number, piece_size), user_count, earliest, until)
  })

  if not pieces.all(piece => piece.is_plainly_valid) {
    check(events, user_count, start, until)
  } else {
    prove every number in 0..pieces.size + 1 {
      is_plain(events[..min(number * piece_size, events.size)], user_count, start, until)
    }

    prove is_plain(events[..min(pieces.size * piece_size, events.size)], user_count, start, until)
  }

  prove every shard: ShardNumber { joined(pieces, shard) == dealt(events, shard) } by {
    dealt_pieces(events, pieces, piece_size, shard, pieces.size)
  }

  has_requests = pieces.any(piece => piece.has_requests)
  prove every shard: ShardNumber { has_requests or has_no_requests(joined(pieces, shard)) }

  Batch { start, until, size: events.size, pieces, has_requests }
}

// Whether each shard has just its part of these events.
pub spec fn Batch.is_of(self, events: [Event]) -> Bool {
  every shard: ShardNumber {
    @entries_for(shard) == dealt(events, shard)
      and (@has_requests or has_no_requests(@entries_for(shard)))
  }
}

pub spec fn Batch.has_terms_of(self, other: Batch) -> Bool {
  @start == other.start and @until == other.until and @has_requests == other.has_requests
}

pub spec fn Batch.entries_for(self, shard: ShardNumber) -> [Entry] { joined(@pieces, shard) }

pub spec fn Batch.entries_by(self, user: UserId) -> [Entry] {
  own(@entries_for(shard_of(user)), seat_of(user))
}

pub spec fn Batch.suits_users(self, user_count: Int) -> Bool {
  every shard: ShardNumber { @suits(shard, seats_in(shard, user_count)) }
}

// Whether a shard with this many users can run its part.
pub spec fn Batch.suits(self, shard: ShardNumber, seat_count: Int) -> Bool {
  @start <= @until
    and (@has_requests or has_no_requests(@entries_for(shard)))
    and (every entry in @entries_for(shard) { entry.seat() < seat_count })
    and every seat: Seat {
      turn.is_in_order(own(@entries_for(shard), seat), @start, @until)
    }
}

pub fn Batch.size_for(self, shard: ShardNumber) -> Size {
  claim result == @entries_for(shard).size
  claim never panics

  proof joined_size(@pieces, shard)
  @pieces.sum(piece => piece.entries[shard].size)
}

// A shard's entries, in one list.
pub fn Batch.gather(self, shard: ShardNumber) -> List<Entry> {
  claim result == @entries_for(shard)

  var entries = List<Entry>()
  entries.reserve(@size_for(shard))
  for piece in @pieces { entries.extend(piece.entries[shard]) }

  entries
}

// Puts these in place of a shard's entries. They all go in the first piece.
pub fn Batch.replace_entries(edit self, shard: ShardNumber, take entries: List<Entry>) {
  proved require entries.size <= @entries_for(shard).size
  claim @has_terms_of(old self)
  claim every each: ShardNumber {
    @entries_for(each) == if each == shard { old entries } else { (old self).entries_for(each) }
  }

  for number, edit piece in @pieces {
    invariant @pieces.size == old @pieces.size,
      entries == if number == 0 { old entries } else { [] }
    invariant every at in 0..number {
      @pieces[at].entries[shard] == if at == 0 { old entries } else { [] }
    }

    invariant every at in 0..@pieces.size {
      every each: ShardNumber {
        each == shard or @pieces[at].entries[each] == (old @pieces)[at].entries[each]
      }
    }

    piece.entries[shard] = replace(edit entries, [])
  }

  prove every each: ShardNumber {
    @entries_for(each) == if each == shard { old entries } else { (old self).entries_for(each) }
  } by {
    if each == shard {
      all_in_the_first(@pieces, shard)
    } else {
      joined_alike(@pieces, old @pieces, each)
    }
  }
}

fn deal(events: [Event], user_count: Size, start: Time, until: Time) -> Piece {
  claim if result.is_plainly_valid { is_plain(events, user_count, start, until) }
  claim every shard: ShardNumber { result.entries[shard] == dealt(events, shard) }
  claim result.has_requests or every shard: ShardNumber { has_no_requests(result.entries[shard]) }

  var entries = [List<Entry>(); shard_count]
  for edit list in entries { list.reserve(events.size / 2) }

  var previous: Time = start, is_in_order = true, last_user = -1, has_requests = false
  for index, event in events {
    invariant every shard: ShardNumber { entries[shard] == dealt(events[..index], shard) }
    invariant if is_in_order {
      start <= previous and is_plain(events[..index], last_user + 1, start, previous)
    }

    is_in_order = is_in_order & (event.at >= previous)
    previous = event.at
    last_user = max(last_user, Int(event.user))
    entry = Entry(event)
    has_requests = has_requests | (entry.kind() == codes.tick)
    entries[shard_of(event.user)].push(entry)
  }

  is_plainly_valid = is_in_order and previous <= until and last_user < user_count
  Piece { entries, is_plainly_valid, has_requests }
}

fn check(events: [Event], user_count: Size, start: Time, until: Time) fails Refusal {
  proved require start <= until
  claim succeeds == is_valid(events, user_count, start, until)
  claim if fails refusal { refusal.is_fair(events, user_count, start, until) }

  var latest_times = List<Time>.filled(user_count, 0)
  for index, event in events {
    invariant every earlier in 0..index { events[earlier].at <= latest_times[events[earlier].user] }
    invariant every user in 0..user_count {
      latest_times[user] == 0 or any earlier in 0..index {
        events[earlier].user == user and events[earlier].at == latest_times[user]
      }
    }

    if event.user >= user_count { fail :unknown_user(index) }
    if event.at < start { fail :before_start(index) }
    if event.at > until { fail :after_end(index) }
    if event.at < latest_times[event.user] { fail :out_of_order(index) }
    latest_times[event.user] = event.at
  }
}
