// Which shard each user is in, and where in it.

import ./intake { UserId, max_user_count }

// Users are dealt to the shards in turn, so user 4 is the second in the first shard.
pub const shard_count = 4
pub type ShardNumber = Int where 0 <= it < shard_count

// A user's position in their shard.
pub type Seat = u32 where it < max_seat_count
pub const max_seat_count = max_user_count / shard_count

pub inline fn shard_of(user: UserId) -> ShardNumber { Int(user % shard_count) }
pub inline fn seat_of(user: UserId) -> Seat { user / shard_count }
pub inline fn user_at(shard: ShardNumber, seat: Seat) -> UserId { seat * shard_count + u32(shard) }

// How many of this many users are in a shard.
pub spec fn seats_in(shard: Int, user_count: Int) -> Int {
  (user_count + (shard_count - 1 - shard)) / shard_count
}
