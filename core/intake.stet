// The events that a caller passes in, and what makes a batch of them valid.

import ./codes { Kind }
import ./policy { Time }

// Users are numbered from 0, in the order that they were added.
pub type UserId = u32
pub const max_user_count = 1 << 32

// The caller's name for a notification. It needn't be unique.
pub type NotificationId = u64

// The caller's number for the post that a like or a reply is about.
pub type PostId = u64
pub const no_post: PostId = 0

// A like or a reply for `user`, that user opening the app, a take-back of `id` on `post` (or
// on any, if that's 0), or a mute or an unmute of `post`. Any field that its kind doesn't need is
// ignored.
pub data Event { user: UserId, at: Time, kind: Kind, id: NotificationId, post: PostId = no_post }

// What a digest says of a like or a reply.
pub data Notification { id: NotificationId, post: PostId, is_reply: Bool }

// An event that changes which notifications are wanted.
pub type Request = take_back(NotificationId, PostId) | mute(PostId) | unmute(PostId)

// Whether the request drops this notification, if it's waiting.
pub spec fn Request.names(self, notification: Notification) -> Bool {
  match self {
    :take_back(id, post) => id == notification.id and (post == no_post or post == notification.post)
    :mute(post) => post != no_post and post == notification.post
    :unmute(_) => false
  }
}

pub spec fn request_in(event: Event) -> Request? {
  match event.kind {
    :like | :reply | :visit => none
    :take_back => :take_back(event.id, event.post)
    :mute => :mute(event.post)
    :unmute => :unmute(event.post)
  }
}

// Why a batch was refused. A number is the position of the first event that's at fault.
pub type Refusal =
  | ends_too_early
  | unknown_user(Size)
  | before_start(Size)
  | after_end(Size)
  | out_of_order(Size)

Refusal is Shown {
  fn text(self) -> Text {
    match self {
      :ends_too_early => "the batch ends before the last one did"
      :unknown_user(index) => "event {index} is for a user who hasn't been added"
      :before_start(index) => "event {index} is from before the end of the last batch"
      :after_end(index) => "event {index} is from after the end of its batch"
      :out_of_order(index) => "event {index} is older than the same user's previous event"
    }
  }
}

// What a batch has to be, for a planner that has this many users and has run up to `start`.
pub spec fn is_valid(events: [Event], user_count: Int, start: Time, until: Time) -> Bool {
  start <= until
    and every index in 0..events.size { is_good(events, index, user_count, start, until) }
}

spec fn is_good(events: [Event], index: Int, user_count: Int, start: Time, until: Time) -> Bool {
  require 0 <= index < events.size

  events[index].user < user_count
    and start <= events[index].at <= until
    and is_latest(events, index)
}

spec fn is_latest(events: [Event], index: Int) -> Bool {
  require 0 <= index < events.size

  every earlier in 0..index {
    if events[earlier].user == events[index].user { events[earlier].at <= events[index].at }
  }
}

// Whether what a refusal says is true, and no earlier event is at fault.
pub spec fn Refusal.is_fair(
  self,
  events: [Event],
  user_count: Int,
  start: Time,
  until: Time,
) -> Bool {
  match self {
    :ends_too_early => until < start
    :unknown_user(index) | :before_start(index) | :after_end(index) | :out_of_order(index) => index
        < events.size
      and is_valid(events[..index], user_count, start, until)
      and match self {
        :unknown_user(_) => events[index].user >= user_count
        :before_start(_) => events[index].at < start
        :after_end(_) => events[index].at > until
        else => not is_latest(events, index)
      }
  }
}
