// Times the planner on a day of made-up traffic, in several shapes. Pass the names of the loads
// to run, or none for all. Add `posts` to give each notification a post, `drops` to also take
// back one in twenty, or `copies` to make one event in a hundred a copy.

import random { Rng }
import saveup { Event, Kind, Planner, Policy, day, hour }

const start = 20_000 * day

table Load   | user_count: Int | batch_count: Int | batch_size: Int {
  even       | 10_000          | 100              | 100_000
  skewed     | 10_000          | 100              | 100_000
  one_post   | 10_000          | 100              | 100_000
  trickle    | 10_000          | 86_400           | 100
  many_users | 1_000_000       | 1000             | 10_000
  one_batch  | 10_000          | 1                | 10_000_000
}

type Extras = nothing | posts | drops | copies

fn main() {
  names = Env.args()
  extras = Extras.all.last_where(each => names.any(name => name == each.name)) else Extras.nothing
  named = Load.all.filter(load => names.any(name => name == load.name))
  for load in Load.all {
    if named.is_empty() or named.has(load) { load.run(extras) }
  }
}

fn Load.run(self, extras: Extras) {
  var rng = random.new(1), planner = Planner()
  for _ in 0..@user_count {
    _ = planner.add_user(Policy { utc_offset: i32(rng.between(-11, 12) * hour) })
  }

  var spent = 0s, decision_count = 0, digest_count = 0
  for index in 0..@batch_count {
    var events = @batch(index, edit rng)
    extras.add_to(edit events, edit rng)
    began = Clock.monotonic()
    report = planner.advance(events, events[events.size - 1].at)
    spent += Clock.monotonic() - began
    decision_count += report.decisions.size
    digest_count += report.digests.size
  }

  nanoseconds = spent.float_seconds() * 1e9 / F64(@batch_count * @batch_size)
  Console.print(
    "{@name.pad_end(10)} {nanoseconds.to_fixed(1).pad_start(6)} ns an event, "
      + "{decision_count} decisions, {digest_count} digests"
  )
}

fn Load.batch(self, batch_index: Int, edit rng: Rng) -> List<Event> {
  List.filled_by(@batch_size, index => {
    id = batch_index * @batch_size + index
    kind: Kind = match rng.below(100) {
      0 => :visit
      1..=10 => :reply
      else => :like
    }

    at = start + id * day / (@batch_count * @batch_size)
    Event { user: u32(@any_user(edit rng)), at: u32(at), kind, id: u64(id) }
  })
}

fn Extras.add_to(self, edit events: [Event], edit rng: Rng) {
  if self is :nothing { return }
  if self is :copies {
    for index in 1..events.size {
      if rng.below(100) == 0 { events[index] = events[index - 1] }
    }

    return
  }

  for index in 0..events.size {
    event = events[index]
    events[index] = if self is :drops and rng.below(20) == 0 {
      Event { ..events[rng.below(index + 1)], at: event.at, kind: :take_back }
    } else {
      Event { ..event, post: u64(event.user) * 8 + u64(rng.between(1, 8)) }
    }
  }
}

fn Load.any_user(self, edit rng: Rng) -> Int {
  match self {
    :even | :trickle | :many_users => rng.below(@user_count)

    // The nth user gets about 1/n as much as the first.
    :skewed => F64(@user_count).pow(rng.float()).to_int_clamped(1, @user_count) - 1
    :one_post | :one_batch => if rng.chance(0.9) { 0 } else { rng.below(@user_count) }
  }
}
