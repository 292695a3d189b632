// Checks a batch of events, and sorts it so that each user's are together.

import ./codes { Kind, KindCode }
import ./policy { Time }

// Users are numbered from 0, in the order that they were added.
pub type UserId = u32

// The caller's name for a notification. It's only passed back, and a visit's is ignored.
pub type NotificationId = u64

// A like or a reply for `user`, or that user opening the app.
pub data Event { user: UserId, at: Time, kind: Kind, id: NotificationId }

// Why a batch was refused. A number is the position of the first event that's at fault.
pub type Refusal =
  | ends_too_early
  | unknown_user(Size)
  | before_start(Size)
  | after_end(Size)
  | out_of_order(Size)

Refusal is Shown {
  fn text(self) -> Text {
    match self {
      :ends_too_early => "the batch ends before the last one did"
      :unknown_user(index) => "event {index} is for a user who hasn't been added"
      :before_start(index) => "event {index} is from before the end of the last batch"
      :after_end(index) => "event {index} is from after the end of its batch"
      :out_of_order(index) => "event {index} is older than the same user's previous event"
    }
  }
}

// An event whose user is known from where it is.
pub data Entry { id: NotificationId, at: Time, kind: KindCode }

pub type Batch {
  pub readonly start: Time,
  pub readonly until: Time,
  entries: List<Entry>,

  // User u's entries are from bounds[u] up to bounds[u + 1].
  bounds: List<Size>,
}

pub fn Batch.new(events: [Event], user_count: Size, start: Time, until: Time) -> Batch
    fails Refusal {
  if until < start { fail :ends_too_early }

  var bounds = List.filled(user_count + 1, Size(0)), latest = List.filled(user_count, start)
  for index, event in events {
    if event.user >= user_count { fail :unknown_user(index) }
    if event.at > until { fail :after_end(index) }
    if event.at < latest[event.user] {
      fail if event.at < start { :before_start(index) } else { :out_of_order(index) }
    }

    latest[event.user] = event.at
    bounds[Int(event.user) + 1] += 1
  }

  // Each count becomes the place for its user's next entry, and so ends up just past the last.
  var total: Size = 0
  for edit bound in bounds { total += replace(edit bound, total) }

  var entries = List.filled(events.size, Entry { id: 0, at: 0, kind: codes.like })
  for event in events {
    edit next = bounds[Int(event.user) + 1]
    entries[next] = Entry { id: event.id, at: event.at, kind: event.kind.code() }
    next += 1
  }

  Batch { start, until, entries, bounds }
}

pub fn Batch.count(self, user: UserId) -> Size { @bounds[Int(user) + 1] - @bounds[user] }

pub fn Batch.entries_of(self, user: UserId) -> [Entry] {
  @entries[@bounds[user]..@bounds[Int(user) + 1]]
}
