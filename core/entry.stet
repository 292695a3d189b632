// An event, in the compact form in which a shard sorts and runs it.

import ./codes { Kind, KindCode }
import ./intake {
  Event, Notification, NotificationId, PostId, Request, UserId, no_post, request_in,
}
import ./policy { Time }
import ./seating { Seat, seat_of, shard_count }

// An event in 24 bytes, whose shard is known from where it is. There's only room for four kinds,
// and a take-back needs both `id` and `post`. So a mute or an unmute is stored as a visit whose
// `id` is the post that it names. Those three have their Kind in `post`.
pub type Entry {
  pub readonly id: NotificationId = 0,
  pub readonly post: PostId = no_post,
  pub at: Time = 0,
  seat_and_kind: u32 = 0,
}

pub const no_entry = Entry {}

pub inline fn Entry.new(event: Event) -> Entry {
  claim result.request() == request_in(event)
  claim if result.is_notification() { result.id == event.id and result.post == event.post }
  claim result.at == event.at, result.seat() == seat_of(event.user)
  claim result.kind() == match event.kind {
    :like => codes.like
    :reply => codes.reply
    :visit => codes.visit
    :take_back | :mute | :unmute => codes.tick
  }

  is_about_a_post = event.kind is :mute | :unmute
  stored_kind = if is_about_a_post { codes.visit } else { event.kind.code() }
  Entry {
    id: if is_about_a_post { event.post } else { event.id },
    post: if stored_kind == codes.visit { u64(Int(event.kind)) } else { event.post },
    at: event.at,
    seat_and_kind: seat_of(event.user) * shard_count + u32(stored_kind),
  }
}

pub inline fn Entry.seat(self) -> Seat { @seat_and_kind / shard_count }
inline fn Entry.stored_kind(self) -> KindCode { KindCode(@seat_and_kind % 4) }

// Every request is a tick.
pub inline fn Entry.kind(self) -> KindCode {
  is_about_a_post = (@stored_kind() == codes.visit) & (@post != u64(Int(Kind.visit)))
  if is_about_a_post { codes.tick } else { @stored_kind() }
}

pub inline fn Entry.is_notification(self) -> Bool { @stored_kind() <= codes.reply }

pub inline fn Entry.request(self) -> Request? {
  if @kind() != codes.tick { return none }
  if @stored_kind() == codes.tick { return :take_back(@id, @post) }
  if @post == u64(Int(Kind.mute)) { :mute(@id) } else { :unmute(@id) }
}

// Whether it could drop what's waiting.
pub inline fn Entry.can_drop(self) -> Bool { @request() is some(:take_back(_, _) | :mute(_)) }

pub inline fn Entry.notification(self) -> Notification {
  Notification { id: @id, post: @post, is_reply: @stored_kind() == codes.reply }
}

// Whether only their times differ.
pub spec fn Entry.is_like(self, other: Entry) -> Bool {
  @id == other.id and @post == other.post and @seat_and_kind == other.seat_and_kind
}

// One user's events, in the order given.
pub spec fn entries_of(events: [Event], user: UserId) -> [Entry] {
  events.filter(event => event.user == user).map(event => Entry(event))
}

// The entries for one of a shard's users.
pub spec fn own(entries: [Entry], seat: Int) -> [Entry] {
  entries.filter(entry => entry.seat() == seat)
}

pub spec fn has_no_requests(entries: [Entry]) -> Bool {
  every entry in entries { entry.kind() != codes.tick }
}

pub spec fn notifications_in(entries: [Entry]) -> [Notification] {
  entries.map(entry => entry.notification())
}
