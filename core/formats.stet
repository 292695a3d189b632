// Tells the saved formats apart, and makes up for what the earlier ones lack.
//
// 1. A Snapshot (snapshot.stet).
// 2. A Header and the shards' parts (saving.stet).
// 3. The same inside a seal (seal.stet), and with a resume time.
// 4. The same with mutes and posts.
// 5. The same with the arrivals of the last second. This is the one that's written.
//
// Each field that the Header has gained has a default, so one reader serves from the second on.

import ./copies { Arrival }
import ./policy { Time }
import ./seal { is_sealed }
import ./seating { Seat }
import ./shard { Shard }
import ./users { Users }

// The bytes aren't a saved state, or have one that's damaged or contradicts itself.
pub data InvalidState {}

InvalidState is Shown {
  fn text(self) -> Text { "the bytes aren't a planner's saved state" }
}

// `sealed` is the third format or a later one.
pub type Format = first | second | sealed

// The first two formats begin with their record's list of fields. Both of those bytes differ from
// the seal's, so that changing one byte can't pass sealed bytes off as an earlier format.
pub fn format_of(saved: [u8]) -> Format {
  match saved.be16(0) {
    some(0x836f) => :first
    some(0x84bc) => :second
    else => :sealed
  }
}

// Whether these bytes have a whole seal, or are too old to need one.
pub spec fn may_load(saved: [u8]) -> Bool { is_sealed(saved) or format_of(saved) is not :sealed }

pub proof fn a_changed_byte_shows(saved: [u8], at: Int, byte: u8) {
  require is_sealed(saved), 0 <= at < saved.size, byte != saved[at]
  claim not may_load(saved.with_item_at(at, byte))

  seal.a_changed_byte_shows(saved, at, byte)
}

// Before the fifth format, all that's known to have arrived at `now` is what's still waiting. This
// has a list of those for each shard.
pub fn waiting_arrivals(state: Users, now: Time) -> List<List<Arrival>> {
  proved require state.is_sound(now), state.is_packed()

  state.shards.map(shard => waiting_arrivals_in(shard, now))
}

fn waiting_arrivals_in(shard: Shard, now: Time) -> List<Arrival> {
  proved require shard.is_intact()

  var arrivals = List<Arrival>()
  for index, user in shard.users {
    seat: Seat = u32(index)
    user.packed.each(shard.queues.pool, (_, item) => {
      if item.at == now {
        arrivals.push(Arrival { seat, id: item.id, post: item.post, is_reply: item.is_reply() })
      }
    })
  }

  arrivals
}
