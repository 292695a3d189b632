// The state as it's saved. It leaves out what can be worked out again, and has each distinct policy
// once, since most users share a few.

import bytes { Bytes }
import ./batch { NotificationId }
import ./codes { Reason }
import ./limits { Count, Limits }
import ./meter { Deadline, Meter }
import ./policy { Policy, Time, max_span }
import ./policy_table { PolicyTable }
import ./queue { Item, Queue }
import ./user { User }
import ./users { Users }

pub data Snapshot { now: Time, policies: List<Policy>, users: List<SavedUser> }

pub Snapshot is Bytes

pub data SavedUser {
  policy_index: u32,
  full_at: Deadline,
  last_buzz: Time,
  ignored: Count,
  waiting: Deque<Held>,
}

// A notification that was still waiting.
pub data Held { id: NotificationId, at: Time, is_reply: Bool, reason: Reason }

// The bytes aren't a saved state, or have one that contradicts itself.
pub data InvalidState {}

InvalidState is Shown {
  fn text(self) -> Text { "the bytes aren't a planner's saved state" }
}

pub fn Snapshot.new(now: Time, users: Users) -> Snapshot {
  saved = users.users.map(user => SavedUser {
    policy_index: user.policy,
    full_at: user.meter.full_at,
    last_buzz: user.meter.last_buzz,
    ignored: user.meter.ignored,
    waiting: unpack(user.waiting),
  })

  Snapshot { now, policies: users.table.policies, users: saved }
}

pub fn Snapshot.restore_users(self) -> Users fails InvalidState {
  var table = PolicyTable(), users = List<User>()
  for saved in @users {
    policy = @policies.get(saved.policy_index) else fail InvalidState {}
    if not saved.is_possible(policy, @now) { fail InvalidState {} }

    meter = Meter { full_at: saved.full_at, last_buzz: saved.last_buzz, ignored: saved.ignored }
    var user = User { policy: table.acquire(policy), meter, waiting: pack(saved.waiting, @now) }
    user.recount_waiting(Limits(policy))
    users.push(user)
  }

  Users(table, users, @now)
}

fn unpack(packed: Queue) -> Deque<Held> {
  var waiting = Deque<Held>()
  packed.each(item => {
    reason = item.reason().reason()
    waiting.push_back(Held { id: item.id, at: item.at, is_reply: item.is_reply(), reason })
  })

  waiting
}

fn pack(waiting: Deque<Held>, now: Time) -> Queue {
  // Whatever is this old expires as the next batch begins, under any policy. So an earlier time,
  // which a queue has no room for, would make no difference.
  earliest = max(now, max_span) - max_span

  var packed = Queue()
  for held in waiting {
    tag = queue.tag_of(held.reason.code(), held.is_reply)
    packed.push(Item { id: held.id, at: max(held.at, earliest), tag })
  }

  packed
}

// Nothing is from the future or out of order, and no more than the allowance has been spent.
fn SavedUser.is_possible(self, policy: Policy, now: Time) -> Bool {
  var previous: Time = 0
  for held in @waiting {
    if held.at < previous or not held.reason.is_for_holding() { return false }
    previous = held.at
  }

  previous <= now and @last_buzz <= now and @full_at <= now + Limits(policy).capacity
}
