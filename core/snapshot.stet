// The state as the first version saved it. It's still read, but no longer written.

import bytes { Bytes }
import ./codes { Reason }
import ./copies { Latest }
import ./formats { InvalidState, waiting_arrivals }
import ./intake { NotificationId, max_user_count }
import ./limits { Count, Limits }
import ./meter { Deadline, Meter }
import ./policy { Policy, Time, max_span }
import ./policy_table { PolicyTable }
import ./pool { Pool }
import ./queue { Item, Queue }
import ./seating { shard_count }
import ./shard { Contents }
import ./turn { has_counted }
import ./user { User }
import ./users { Users, is_dealt, one_more_dealt }

pub data Snapshot { now: Time, policies: List<Policy>, users: List<SavedUser> }

pub Snapshot is Bytes

pub data SavedUser {
  policy_index: u32,
  full_at: Deadline,
  last_buzz: Time,
  ignored: Count,
  waiting: Deque<Held>,
}

// A notification that was still waiting.
pub data Held { id: NotificationId, at: Time, is_reply: Bool, reason: Reason }

// Returns the same as `saving.load`.
pub fn load(saved: [u8]) -> (Time, Users, Latest) fails InvalidState {
  claim if succeeds {
    result.1.is_sound(result.0) and result.1.honors_mutes() and result.2.is_for(result.1.count())
  }

  snapshot = bytes.try_decode<Snapshot>(saved) else fail InvalidState {}
  state = snapshot.restore_users()
  arrivals = waiting_arrivals(state, snapshot.now)
  latest = Latest.restore(arrivals, state.size()) else fail InvalidState {}
  (snapshot.now, state, latest)
}

fn Snapshot.restore_users(self) -> Users fails InvalidState {
  claim if succeeds {
    result.is_sound(@now) and result.is_packed() and result.honors_mutes()
  }

  if @users.size > max_user_count { fail InvalidState {} }
  var table = PolicyTable(), dealt = List.filled(shard_count, Contents {})
  for id, saved in @users {
    invariant is_dealt(dealt, table, id, @now)

    policy = @policies.get(saved.policy_index) else fail InvalidState {}
    var meter = Meter { full_at: saved.full_at, last_buzz: saved.last_buzz, ignored: saved.ignored }
    if not meter.is_possible(Limits(policy), @now) { fail InvalidState {} }
    if not could_be_waiting(saved.waiting, @now) { fail InvalidState {} }

    spec before = (copy dealt, table)
    edit contents = dealt[id % shard_count]
    waiting = pack(saved.waiting, edit meter, edit contents.pool, @now)
    user = User { policy: table.acquire(policy), meter, packed: waiting }
    contents.users.push(user)
    proof one_more_dealt(before.0, before.1, dealt, table, id, user, @now)
  }

  Users(table, dealt, @now)
}

// Also tells the meter what's waiting.
fn pack(waiting: Deque<Held>, edit meter: Meter, edit pool: Pool, now: Time) -> Queue {
  proved require pool.is_sound(), is_in_order(waiting.items(), now), has_counted(meter, [])
  claim result.follows(pool, Queue(), old pool), queue.is_in_order(result.items(pool), now)
  claim meter.has_spent_as(old meter), has_counted(meter, result.items(pool))

  // Whatever is this old expires as the next batch begins, under any policy. So an earlier time,
  // which a queue has no room for, would make no difference.
  earliest = max(now, max_span) - max_span

  var packed = Queue()
  for held in waiting {
    tag = queue.tag_of(held.reason.code(), held.is_reply)
    item = Item { id: held.id, at: max(held.at, earliest), tag }
    packed.push(edit pool, item)
    meter.hold(item.is_reply(), item.at)
  }

  packed
}

// Nothing is from the future or out of order.
fn could_be_waiting(waiting: Deque<Held>, now: Time) -> Bool {
  claim if result { is_in_order(waiting.items(), now) }

  var previous: Time = 0
  for index, held in waiting {
    invariant is_in_order(waiting.items()[..index], previous)

    if held.at < previous or not held.reason.is_for_holding() { return false }
    previous = held.at
  }

  previous <= now
}

spec fn is_in_order(waiting: [Held], now: Time) -> Bool {
  every index, held in waiting {
    held.at <= now
      and held.reason.is_for_holding()
      and every earlier in 0..index { waiting[earlier].at <= held.at }
  }
}
