// Finds the request that would drop a notification, without searching one user's entries for it.

import ./entry { Entry }
import ./intake { Notification, NotificationId, PostId, no_post }
import ./turn { Turn }

// From some step on, the first that takes back each id on any post, takes it back on one, and
// mutes each post.
pub type Requests {
  taken_back: Map<NotificationId, Size> = Map(),
  taken_back_on: Map<(NotificationId, PostId), Size> = Map(),
  muted: Map<PostId, Size> = Map(),
  step_count: Size,
}

// The first step from this one on that would drop the notification, or else the number of steps.
pub spec fn first_naming(turn: Turn, step: Int, notification: Notification) -> Int {
  claim min(step, turn.entries.size) <= result <= turn.entries.size
  claim result == turn.entries.size or turn.drop_at(result, notification) is not none
  decreases turn.entries.size - step

  if step >= turn.entries.size { return turn.entries.size }
  if turn.drop_at(step, notification) is none {
    first_naming(turn, step + 1, notification)
  } else {
    step
  }
}

// Whether any of these entries is a request that would drop the notification.
pub spec fn is_named(notification: Notification, entries: [Entry]) -> Bool {
  any entry in entries {
    entry.request() is some(request) and request.names(notification)
  }
}

pub spec fn Requests.start_at(self, turn: Turn, step: Int) -> Bool {
  @step_count == turn.entries.size
    and not @muted.has(no_post)
    and every notification: Notification {
      @first_for(notification) == first_naming(turn, step, notification)
    }
}

pub fn Requests.empty() -> Requests { Requests { step_count: 0 } }

// Returns all of the requests, and for each entry, the first later step that would drop it.
pub fn index(entries: [Entry], turn: ProofOnly<Turn>) -> (Requests, List<Size>) {
  proved require entries == turn.entries
  claim result.0.start_at(turn, 0), result.1.size == entries.size
  claim every step, entry in entries {
    result.1[step] == first_naming(turn, step + 1, entry.notification())
  }

  var requests = Requests { step_count: entries.size }
  var named_at = List<Size>.filled(entries.size, 0)
  for step, entry in reverse entries {
    invariant requests.start_at(turn, step), named_at.size == entries.size
    invariant every later in step..entries.size {
      named_at[later] == first_naming(turn, later + 1, entries[later].notification())
    }

    named_at[step] = requests.first_for(entry.notification())
    match entry.request() {
      some(:take_back(id, post)) if post == no_post => requests.taken_back[id] = step
      some(:take_back(id, post)) => requests.taken_back_on[(id, post)] = step
      some(:mute(post)) => if post != no_post { requests.muted[post] = step }
      else => {}
    }
  }

  (requests, named_at)
}

pub inline fn Requests.first_for(self, notification: Notification) -> Size {
  Notification { id, post, .. } = notification
  on_any_post = @taken_back.get(id) else @step_count
  on_its_post = @taken_back_on.get((id, post)) else @step_count
  min(min(on_any_post, on_its_post), @muted.get(post) else @step_count)
}

pub fn Requests.names(self, notification: Notification) -> Bool {
  @first_for(notification) < @step_count
}
