// The state as it's saved. It leaves out what can be worked out again, and has each distinct policy
// once, since most users share a few.

import bytes { Bytes }
import ./limits { Count, Limits }
import ./meter { Deadline, Meter }
import ./policy { Policy, Time }
import ./policy_table { PolicyTable }
import ./user { Held, User }
import ./users { Users }

pub data Snapshot { now: Time, policies: List<Policy>, users: List<SavedUser> }

pub Snapshot is Bytes

pub data SavedUser {
  policy_index: u32,
  full_at: Deadline,
  last_buzz: Time,
  ignored: Count,
  waiting: Deque<Held>,
}

// The bytes aren't a saved state, or have one that contradicts itself.
pub data InvalidState {}

InvalidState is Shown {
  fn text(self) -> Text { "the bytes aren't a planner's saved state" }
}

pub fn Snapshot.new(now: Time, users: Users) -> Snapshot {
  saved = users.users.map(user => SavedUser {
    policy_index: user.policy,
    full_at: user.meter.full_at,
    last_buzz: user.meter.last_buzz,
    ignored: user.meter.ignored,
    waiting: user.waiting,
  })

  Snapshot { now, policies: users.table.policies, users: saved }
}

pub fn Snapshot.restore_users(self) -> Users fails InvalidState {
  var table = PolicyTable(), users = List<User>()
  for saved in @users {
    policy = @policies.get(saved.policy_index) else fail InvalidState {}
    if not saved.is_possible(policy, @now) { fail InvalidState {} }

    meter = Meter { full_at: saved.full_at, last_buzz: saved.last_buzz, ignored: saved.ignored }
    var user = User { policy: table.acquire(policy), meter, waiting: saved.waiting }
    user.recount_waiting(Limits(policy))
    users.push(user)
  }

  Users(table, users, @now)
}

// Nothing is from the future or out of order, and no more than the allowance has been spent.
fn SavedUser.is_possible(self, policy: Policy, now: Time) -> Bool {
  var previous: Time = 0
  for held in @waiting {
    if held.at < previous or not held.reason.is_for_holding() { return false }
    previous = held.at
  }

  previous <= now and @last_buzz <= now and @full_at <= now + Limits(policy).capacity
}
