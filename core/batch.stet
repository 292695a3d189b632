// Checks a batch of events, and sorts it so that each user's are together.

import ./codes { Kind, KindCode }
import ./policy { Time }

// Users are numbered from 0, in the order that they were added.
pub type UserId = u32

// The caller's name for a notification. It's only passed back, and a visit's is ignored.
pub type NotificationId = u64

// A like or a reply for `user`, or that user opening the app.
pub data Event { user: UserId, at: Time, kind: Kind, id: NotificationId }

// Why a batch was refused. A number is the position of the first event that's at fault.
pub type Refusal =
  | ends_too_early
  | unknown_user(Size)
  | before_start(Size)
  | after_end(Size)
  | out_of_order(Size)

Refusal is Shown {
  fn text(self) -> Text {
    match self {
      :ends_too_early => "the batch ends before the last one did"
      :unknown_user(index) => "event {index} is for a user who hasn't been added"
      :before_start(index) => "event {index} is from before the end of the last batch"
      :after_end(index) => "event {index} is from after the end of its batch"
      :out_of_order(index) => "event {index} is older than the same user's previous event"
    }
  }
}

// An event whose user is known from where it is.
pub data Entry { id: NotificationId, at: Time, kind: KindCode }

// One user's part of a batch, which is `count` entries from `first` on.
pub data Share { user: UserId, first: Size = 0, count: Size = 0 }

pub type Batch {
  pub readonly start: Time,
  pub readonly until: Time,

  // One for each user who has events.
  pub readonly shares: List<Share>,

  // For each user, the position of their share plus one, or 0 if they have none.
  share_numbers: List<u32>,
  entries: List<Entry>,
}

pub fn Batch.new(events: [Event], user_count: Size, start: Time, until: Time) -> Batch
    fails Refusal {
  if until < start { fail :ends_too_early }

  var shares = List<Share>(), share_numbers = List.filled(user_count, u32(0))
  var latest_times = List<Time>()
  for index, event in events {
    if event.user >= user_count { fail :unknown_user(index) }
    if event.at < start { fail :before_start(index) }
    if event.at > until { fail :after_end(index) }
    if share_numbers[event.user] == 0 {
      shares.push(Share { user: event.user })
      latest_times.push(start)
      share_numbers[event.user] = u32(shares.size)
    }

    position = share_numbers[event.user] - 1
    if event.at < latest_times[position] { fail :out_of_order(index) }
    latest_times[position] = event.at
    shares[position].count += 1
  }

  // Each share is filled from its end, so `first` starts just past that and moves down.
  var total: Size = 0
  for edit share in shares {
    total += share.count
    share.first = total
  }

  var entries = List.filled(events.size, Entry { id: 0, at: 0, kind: codes.like })
  for event in reverse events {
    edit share = shares[share_numbers[event.user] - 1]
    share.first -= 1
    entries[share.first] = Entry { id: event.id, at: event.at, kind: event.kind.code() }
  }

  Batch { start, until, shares, share_numbers, entries }
}

pub fn Batch.has_events_for(self, user: UserId) -> Bool { @share_numbers[user] != 0 }

pub fn Batch.entries_in(self, share: Share) -> [Entry] {
  @entries[share.first..share.first + share.count]
}
