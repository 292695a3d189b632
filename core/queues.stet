// All that one shard's users have waiting. A user's queue is packed in the pool, or else is a
// backlog, and this is what knows which.

import ./backlog { Backlog }
import ./backlogs { Backlogs }
import ./policy { Time }
import ./pool { Pool }
import ./queue { Item }
import ./seating { Seat, max_seat_count }
import ./user { User, are_apart, queue_replaced }

pub type Queues { pub pool: Pool, pub readonly backlogs: Backlogs }

pub fn Queues.new(take pool: Pool) -> Queues {
  claim identical(result.pool, old pool), result.are_packed()

  Queues { pool, backlogs: Backlogs() }
}

// What the user in this seat has waiting.
pub spec fn Queues.items(self, seat: Int, user: User) -> [Item] {
  if @is_packed(seat) { user.packed.items(@pool) } else { @backlogs.of(seat) }
}

pub spec fn Queues.is_packed(self, seat: Int) -> Bool { @backlogs.of(seat) == [] }

pub spec fn Queues.are_packed(self) -> Bool {
  every seat: Int { @is_packed(seat) }
}

// When the oldest of the user's notifications was held.
pub inline fn Queues.oldest_at(self, seat: Seat, user: User) -> Time? {
  proved require @pool.is_sound(), user.packed.is_in(@pool)
  claim result == @items(seat, user).first()?.at

  if @backlogs.get(seat) is some(backlog) { return backlog.oldest_at() }
  if user.packed.is_empty() { none } else { user.packed.oldest_at }
}

// Takes out the user's backlog, if they have one. `put_back` returns it.
pub fn Queues.take_backlog(edit self, seat: Seat) -> Backlog? {
  claim (result is none) == (old self).is_packed(seat)
  claim if result is some(backlog) { backlog.items() == (old @backlogs).of(seat) }
  claim @is_packed(seat), @backlogs.keeps_others(old @backlogs, seat), identical(@pool, old @pool)

  @backlogs.remove(seat)
}

// Makes this backlog the user's queue. If it's worn out, it's packed.
pub fn Queues.put_back(edit self, seat: Seat, take backlog: Backlog, edit user: User) {
  proved require @pool.is_sound(), user.packed.is_in(@pool), @is_packed(seat)
  claim @items(seat, user) == (old backlog).items(), @backlogs.keeps_others(old @backlogs, seat)
  claim user == User { ..old user, packed: user.packed }
  claim user.packed.follows(@pool, (old user).packed, old @pool)

  if backlog.is_worn_out() {
    backlog.pack(edit user.packed, edit @pool)
  } else {
    @backlogs.put(seat, backlog)
  }
}

// A copy in which every queue is packed. `users` has to be a copy too, and is changed to match.
pub fn Queues.packed(self, edit users: [User]) -> Queues {
  proved require are_apart(users, @pool), users.size <= max_seat_count
  claim are_apart(users, result.pool), result.are_packed()
  claim every seat, user in users {
    user == User { ..(old users)[seat], packed: user.packed }
      and user.packed.items(result.pool) == @items(seat, (old users)[seat])
  }

  var pool = copy @pool
  for seat in 0..users.size {
    invariant are_apart(users, pool)
    invariant every each, user in users {
      user == User { ..(old users)[each], packed: user.packed }
        and (user.packed.items(pool) == @items(each, (old users)[each])
          or (each >= seat and not @is_packed(each)))
    }

    backlog = @backlogs.get(u32(seat)) else continue
    spec before = (copy users, pool)
    backlog.pack(edit users[seat].packed, edit pool)
    proof queue_replaced(before.0, before.1, users, pool, seat)
  }

  Queues(pool)
}
