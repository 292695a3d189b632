// An event, in the compact form in which a shard sorts and runs it.

import ./codes { Kind, KindCode }
import ./intake {
  Event, Notification, NotificationId, PostId, Request, UserId, no_post, request_in,
}
import ./policy { Time }
import ./seating { Seat, seat_of }

// An event in 24 bytes, whose shard is known from where it is. A seat takes 30 bits, which leaves
// two for a tag. So the three kinds that have no id share a tag, and keep their Kind in its place.
pub type Entry {
  id_or_kind: u64 = 0,
  pub readonly post: PostId = no_post,
  pub at: Time = 0,
  seat_and_tag: u32 = 0,
}

pub const no_entry = Entry {}

// A tag is the position in Kind of a like, a reply or a take-back, or that of a visit for the rest.
// So it's also the KindCode of all but a mute and an unmute, and neither way takes a branch.
const tag_count = 4
const reply_tag = 1
const no_id_tag = 2
const take_back_tag = 3

pub inline fn Entry.new(event: Event) -> Entry {
  claim result.request() == request_in(event)
  claim if result.is_notification() { result.id() == event.id }
  claim result.post == event.post, result.at == event.at, result.seat() == seat_of(event.user)
  claim result.kind() == match event.kind {
    :like => codes.like
    :reply => codes.reply
    :visit => codes.visit
    :take_back | :mute | :unmute => codes.tick
  }

  has_id = event.kind is :like | :reply | :take_back
  tag: u32 = if has_id { u32(Int(event.kind)) } else { no_id_tag }
  Entry {
    id_or_kind: if has_id { event.id } else { u64(Int(event.kind)) },
    post: event.post,
    at: event.at,
    seat_and_tag: seat_of(event.user) * tag_count + tag,
  }
}

pub inline fn Entry.seat(self) -> Seat { @seat_and_tag / tag_count }
inline fn Entry.tag(self) -> u32 { @seat_and_tag % tag_count }

// It's 0 for a visit, a mute or an unmute.
pub inline fn Entry.id(self) -> NotificationId {
  if @tag() == no_id_tag { 0 } else { @id_or_kind }
}

// What the entry is to a meter, for which every request is a tick.
pub inline fn Entry.kind(self) -> KindCode {
  if @is_mute_or_unmute() { codes.tick } else { KindCode(@tag()) }
}

pub inline fn Entry.is_notification(self) -> Bool { @tag() <= reply_tag }
pub inline fn Entry.is_reply(self) -> Bool { @tag() == reply_tag }

pub inline fn Entry.is_request(self) -> Bool { @kind() == codes.tick }

inline fn Entry.is_mute_or_unmute(self) -> Bool {
  (@tag() == no_id_tag) & (@id_or_kind != u64(Int(Kind.visit)))
}

pub inline fn Entry.request(self) -> Request? {
  if not @is_request() { return none }
  if @tag() == take_back_tag { return :take_back(@id(), @post) }
  if @id_or_kind == u64(Int(Kind.mute)) { :mute(@post) } else { :unmute(@post) }
}

// Whether it could drop what's waiting.
pub inline fn Entry.can_drop(self) -> Bool { @request() is some(:take_back(_, _) | :mute(_)) }

pub inline fn Entry.notification(self) -> Notification {
  Notification { id: @id(), post: @post, is_reply: @is_reply() }
}

// Whether only their times differ.
pub spec fn Entry.is_like(self, other: Entry) -> Bool {
  @id_or_kind == other.id_or_kind and @post == other.post and @seat_and_tag == other.seat_and_tag
}

// One user's events, in the order given.
pub spec fn entries_of(events: [Event], user: UserId) -> [Entry] {
  events.filter(event => event.user == user).map(event => Entry(event))
}

// The entries for one of a shard's users.
pub spec fn own(entries: [Entry], seat: Int) -> [Entry] {
  entries.filter(entry => entry.seat() == seat)
}

pub spec fn has_no_requests(entries: [Entry]) -> Bool {
  every entry in entries { entry.kind() != codes.tick }
}

pub spec fn notifications_in(entries: [Entry]) -> [Notification] {
  entries.map(entry => entry.notification())
}
