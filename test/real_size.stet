// Plays two days of traffic for 5,000 users, one of whom has a popular post, as one batch and as
// many. The first fills the lanes, and batches of three events run mostly one user at a time.

import random
import saveup { Decision, Event, Kind, Planner, Policy, day, hour }

const user_count = 5000
const event_count = 300_000
const start = 20_000 * day
const end = start + 2 * day

fn main() {
  events = traffic()
  whole = final_decisions(events, event_count)
  for index, event in events {
    if (whole[index] is none) != (event.kind is :visit) {
      panic("event {index} should have a decision unless it's a visit")
    }
  }

  for batch_size in [3, 1000] {
    if final_decisions(events, batch_size) != whole {
      panic("batches of {batch_size} events changed a decision")
    }
  }
}

fn traffic() -> List<Event> {
  var rng = random.new(1)
  List.filled_by(event_count, index => {
    user = if rng.chance(0.3) { 0 } else { rng.below(user_count) }
    kind: Kind = match rng.below(50) {
      0 if user != 0 => :visit
      1..=8 => :reply
      else => :like
    }

    at = start + index * (end - start) / event_count
    Event { user: u32(user), at: u32(at), kind, id: u64(index) }
  })
}

// The latest decision for each event, by its id.
fn final_decisions(events: [Event], batch_size: Size) -> List<Decision?> {
  var planner = Planner(), latest = List<Decision?>.filled(events.size, none)
  for user in 0..user_count {
    _ = planner.add_user(Policy { utc_offset: i32((user % 24 - 11) * hour), lifetime: 8 * hour })
  }

  for batch in events.chunks(batch_size) {
    report = planner.advance(batch, batch[batch.size - 1].at)
    for decision in report.decisions { latest[Int(decision.id)] = decision }
  }

  latest
}
