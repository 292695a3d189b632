// Compares a built planner with the plain one, at the sizes where it changes how it works. Random
// traffic seldom has exactly those.

import saveup { Event, Kind, Policy, Time, day, hour }
import /core/seating { shard_count }
import /planner_tests/twins { Twins }

const midnight = 20_000 * day

fn main() {
  for size in edge_sizes() {
    play(user_count: 1, events_each: size, stride: 1)
    play(user_count: size, events_each: 1, stride: 1)
    if size <= 70_000 { play(user_count: size, events_each: 1, stride: shard_count) }
    refuse_around(size)
    copy_around(size)
    if size <= 5000 { take_back_around(size) }
  }

  // A user has up to 31 events in a lane, and a group has from 8 to 32 lanes.
  for user_count in [7, 8, 9, 31, 32, 33, 64, 65] {
    for events_each in 0..=34 { play(user_count, events_each, stride: shard_count) }
  }
}

// Each power of two is here, so that a threshold is likely to stay covered if it's tuned again. The
// others are where the cores share a batch or a report, a batch's pieces begin to grow, and a queue
// of long items, or of those with posts, leaves its last block.
fn edge_sizes() -> List<Int> {
  edges = List.filled_by(18, power => 1 << power) + [2000, 4000, 12 * 2048, 171, 102]
  var sizes = edges.flat_map(edge => [edge - 2, edge - 1, edge, edge + 1, edge + 2])
  sizes.retain(size => size > 0)
  sizes.sort()
  sizes.dedup()
  sizes
}

// Plays the same traffic by night and by day, with restarts while it's waiting. Only every
// `stride`th user has any, so a stride of `shard_count` puts it all in one shard.
fn play(user_count: Int, events_each: Int, stride: Int) {
  // Ids that are far apart take the long form in a queue, and a post takes a third form.
  for (id_step, post) in [(u64(1), u64(0)), (1 << 30, 0), (1, 7)] {
    play_with(user_count, events_each, stride, id_step, post)
  }
}

fn play_with(user_count: Int, events_each: Int, stride: Int, id_step: u64, post: u64) {
  var twins = Twins(0)
  for user in 0..user_count * stride {
    twins.add_user(Policy { utc_offset: 0, lifetime: if user % 3 == 1 { hour } else { day } })
  }

  for start in [midnight, midnight + 2 * hour, midnight + 12 * hour] {
    size = user_count * events_each
    events = List.filled_by(size, index => {
      kind: Kind = if index % 5 == 4 { :reply } else { :like }
      at = start + index * hour / size
      user = u32(index % user_count * stride)
      Event { user, at: u32(at), kind, id: u64(index) * id_step, post }
    })

    twins.advance(events, u32(start + hour))
    if start != midnight { twins.restart() }
  }

  twins.advance([], midnight + 2 * day)
}

// Spoils the last of `size + 1` events, and then the same one in the middle of a batch.
fn refuse_around(size: Int) {
  var twins = Twins(0)
  twins.add_user(Policy { utc_offset: 0 })
  twins.advance([], 10)

  good = like(0, 100)
  for bad in [like(0, 99), like(0, 9), like(0, 201), like(1, 100)] {
    events = List.filled(size, good) + [bad]
    twins.advance(events, 200)
    twins.advance(events + List.filled(size, good), 200)
  }
}

// Follows `size` likes whose ids rise with a copy of the first or the last, in the same batch and
// then in the next.
fn copy_around(size: Int) {
  likes = List.filled_by(size, index => Event { ..like(0, 100), id: u64(index + 1) })
  for again in [likes[0], likes[size - 1]] {
    var twins = Twins(0)
    twins.add_user(Policy { utc_offset: 0 })
    var cut = copy twins
    twins.advance(likes[..] + [again], 200)
    cut.advance(likes, 100)
    cut.advance([again], 200)
  }
}

// Takes back a queue of `size` from both ends, one in each batch, until a third is left. So a long
// one becomes a backlog, and is packed again when half has gone.
fn take_back_around(size: Int) {
  var twins = Twins(0)
  twins.add_user(Policy { utc_offset: 0 })
  likes = List.filled_by(size, index => Event { ..like(0, 100), id: u64(index) })
  twins.advance(likes, 100)
  for done in 0..size * 2 / 3 {
    named = likes[if done % 2 == 0 { done / 2 } else { size - 1 - done / 2 }]
    twins.advance([Event { ..named, kind: :take_back }], 100)
  }

  twins.restart()
  twins.advance([], day)
}

fn like(user: u32, at: Time) -> Event { Event { user, at, kind: :like, id: 0 } }
