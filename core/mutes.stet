// The posts that one shard's users have muted.

import bytes { Bytes }
import ./codes { KindCode }
import ./entry { Entry }
import ./intake { PostId, no_post }
import ./seating { Seat }
import ./turn { Turn }

// Only a user who has muted something is in the map.
pub type Mutes { pub readonly by_seat: Map<Seat, Set<PostId>> = Map() }
  claim every _, posts in @by_seat { not posts.is_empty() and not posts.has(no_post) }

pub Mutes is Bytes

pub fn Mutes.new() -> Mutes {
  claim every seat: Seat { result.of(seat) == [] }

  Mutes {}
}

// They're in no set order.
pub spec fn Mutes.of(self, seat: Seat) -> [PostId] {
  if @by_seat.get(seat) is some(posts) { posts.keys() } else { [] }
}

// Whether each shard has the same mutes in both, in whatever order.
pub spec fn are_alike(all: [Mutes], others: [Mutes]) -> Bool {
  all.size == others.size and every number, mutes in all {
    every seat: Seat {
      every post: PostId {
        mutes.of(seat).has(post) == others[number].of(seat).has(post)
      }
    }
  }
}

pub spec fn Mutes.keeps_others(self, before: Mutes, changed: Seat) -> Bool {
  every seat: Seat { seat == changed or @of(seat) == before.of(seat) }
}

pub fn Mutes.in_order(self, seat: Seat) -> List<PostId> {
  claim every post: PostId { result.has(post) == @of(seat).has(post) }
  claim every index in 1..result.size { result[index - 1] < result[index] }

  posts = @by_seat.get(seat) else return []
  posts.keys().sorted()
}

// Whether any of these entries is a notification on a post that the user has muted.
pub fn Mutes.covers_any(self, seat: Seat, entries: [Entry]) -> Bool {
  claim result == any entry in entries { entry.is_notification() and @of(seat).has(entry.post) }

  posts = @by_seat.get(seat) else return false
  entries.any(entry => entry.is_notification() and posts.has(entry.post))
}

// Takes the mutes and unmutes among a user's entries. Returns each entry's kind as the meter has to
// see it, which is a tick for a notification that's muted when it arrives.
pub fn Mutes.apply(
  edit self,
  seat: Seat,
  entries: [Entry],
  turn: ProofOnly<Turn>,
) -> List<KindCode> {
  proved require entries == turn.entries, @of(seat) == turn.muted
  claim turn.leaves_muted(@of(seat)), @keeps_others(old self, seat)
  claim result.size == entries.size, every step, kind in result { kind == turn.kind(step) }

  var posts = @by_seat.swap_remove(seat) else Set(), kinds = List<KindCode>()
  for step, entry in entries {
    invariant every post: PostId { posts.has(post) == turn.has_muted(step, post) }
    invariant not posts.has(no_post)
    invariant kinds.size == step, every earlier, kind in kinds { kind == turn.kind(earlier) }

    is_muted = entry.is_notification() and posts.has(entry.post)
    kinds.push(if is_muted { codes.tick } else { entry.kind() })
    match entry.request() {
      some(:mute(post)) => if post != no_post { posts.add(post) }
      some(:unmute(post)) => posts.swap_remove(post)
      else => {}
    }
  }

  if not posts.is_empty() { @by_seat[seat] = posts }
  kinds
}
