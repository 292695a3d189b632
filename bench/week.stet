// Times the planner on a week of a busy social network's traffic, as an ordinary caller uses it.
// Making up the events isn't timed. To play fewer days, pass their number.

import io
import random { Rng }
import saveup { Event, Kind, Planner, Policy, Report, day, hour, minute }

const start = 20_000 * day
const user_count = 200_000
const events_per_hour = 100_000_000 / (7 * 24)
const smallest_batch = 3000
const largest_batch = 100_000

// This many posts are popular at a time, and each stays so for as many hours.
const popular_count = 4

// The traffic in each hour of the day, in UTC, as a percentage of the mean.
const busyness = [
  70, 58, 50, 48, 50, 58, 70, 84, 98, 110, 118, 124,
  128, 130, 132, 134, 138, 140, 138, 128, 116, 104, 92, 82,
]

const policies = [
  Policy { utc_offset: 0 },
  Policy { utc_offset: 0, quiet_from: 23 * hour, quiet_until: 8 * hour, allowance: 10 },
  Policy { utc_offset: 0, allowance: 3, refill_every: 2 * hour, reserved: 1, patience: 1 },
  Policy { utc_offset: 0, quiet_until: 22 * hour, allowance: 20, refill_every: 10 * minute },
  Policy { utc_offset: 0, quiet_from: 21 * hour, refill_every: hour, lifetime: 6 * hour },
]

data Times {
  advance: Duration = 0s,
  reading: Duration = 0s,
  next_due: Duration = 0s,
  save: Duration = 0s,
  load: Duration = 0s,
}

// What the caller has read. `checksum` doesn't depend on the order of the users.
data Tally { decisions: Int = 0, digests: Int = 0, checksum: u64 = 0 }

fn main() {
  days = Env.args().first()?.to_int() else 7
  var traffic = Traffic(), planner = Planner(), times = Times {}, tally = Tally {}
  for offset in traffic.offsets {
    _ = planner.add_user(Policy {
      ..policies[traffic.rng.below(policies.size)],
      utc_offset: offset,
    })
  }

  var events = List<Event>(), largest_save = 0
  for hour_index in 0..days * 24 {
    traffic.begin_hour(hour_index)
    while traffic.next_batch(edit events) {
      report = timed(edit times.advance, () => planner.advance(events, events[events.size - 1].at))
      timed(edit times.reading, () => tally.add(report))
      tally.checksum +%= timed(edit times.next_due, () => planner.next_due()) else 0
    }

    saved = timed(edit times.save, () => planner.save())
    largest_save = max(largest_save, saved.size)
    if hour_index % 24 == 23 { planner = timed(edit times.load, () => Planner.load(saved)) }
  }

  total = times.advance + times.reading + times.next_due + times.save + times.load
  Console.print("{traffic.next_id} events, {tally}")
  io.print_error(
    "{total.ms()} ms: advance {times.advance.ms()}, reading {times.reading.ms()}, "
      + "next_due {times.next_due.ms()}, save {times.save.ms()}, load {times.load.ms()}. "
      + "The largest save has {largest_save / 1000} kB.\n"
  )
}

fn timed<T, E>(edit spent: Duration, work: fn() -> T fails E) -> T fails E {
  began = Clock.monotonic()
  result = work()
  spent += Clock.monotonic() - began
  result
}

fn Tally.add(edit self, report: Report) {
  var sum: u64 = 0
  for each in report.decisions {
    outcome = u64(Int(each.status) * 8 + Int(each.reason))
    sum +%= (each.id ^ u64(each.at)) *% (u64(each.user) * 64 + outcome)
  }

  for digest in report.digests {
    sum +%= u64(digest.user) * u64(digest.at)
    for id in report.ids_in(digest) { sum +%= id }
  }

  @decisions += report.decisions.size
  @digests += report.digests.size
  @checksum +%= sum
}

type Traffic {
  rng: Rng,
  offsets: List<i32>,

  // The users, from the most followed to the least.
  ranking: List<u32>,
  popular: List<u32>,
  hour_start: Int = 0,
  hour_size: Int = 0,
  made: Int = 0,
  next_id: u64 = 0,
}

fn Traffic.new() -> Traffic {
  var rng = random.new(1), ranking = List.filled_by(user_count, user => u32(user))
  rng.shuffle(edit ranking)
  offsets = List.filled_by(user_count, _ => i32(rng.between(-11, 12) * hour))
  popular = List.filled_by(popular_count, _ => u32(rng.below(user_count)))
  Traffic { rng, offsets, ranking, popular }
}

fn Traffic.begin_hour(edit self, index: Int) {
  @popular[index % popular_count] = u32(@rng.below(user_count))
  @hour_start = start + index * hour
  @hour_size = events_per_hour * busyness[index % 24] / 100
  @made = 0
}

// Returns false when the hour is over.
fn Traffic.next_batch(edit self, edit events: List<Event>) -> Bool {
  wanted = F64(smallest_batch) * (F64(largest_batch) / F64(smallest_batch)).pow(@rng.float())
  size = min(wanted.to_int_clamped(smallest_batch, largest_batch), @hour_size - @made)
  events.clear()
  for _ in 0..size {
    at = @hour_start + @made * hour / @hour_size
    (kind, user): (Kind, u32) = match @rng.below(100) {
      0..=2 => (:visit, u32(@rng.below(user_count)))
      3..=12 => (:reply, @any_author(at))
      13..=41 => (:like, @popular[@rng.below(popular_count)])
      else => (:like, @any_author(at))
    }

    events.push(Event { user, at: u32(at), kind, id: @next_id })
    @next_id += 1
    @made += 1
  }

  size > 0
}

// The nth user gets about 1/n as much as the first, and less while it's night for them.
fn Traffic.any_author(edit self, at: Int) -> u32 {
  loop {
    user = @ranking[F64(user_count).pow(@rng.float()).to_int_clamped(1, user_count) - 1]
    if (at + @offsets[user]) % day >= 7 * hour or @rng.chance(0.3) { return user }
  }
}
