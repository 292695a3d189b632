// Takes a million users through an outage and a restart, and damages their saved state.

import random
import saveup { Event, Planner, Policy, day, hour }

const user_count = 1_000_000
const morning = 20_000 * day + 8 * hour
const noon = morning + 4 * hour

fn main() {
  var saved = saved_in_an_outage()
  expect_damage_to_show(edit saved)

  var planner = Planner.load(saved)
  if planner.next_due() != noon { panic("the restart lost the resume time") }
  report = planner.advance([], noon)
  if report.digests.size != user_count or report.digests.any(digest => digest.at != noon) {
    panic("each user should get one digest, at the resume time")
  }
}

// Each user is awake, and has three replies waiting until noon.
fn saved_in_an_outage() -> List<u8> {
  var planner = Planner()
  for _ in 0..user_count { _ = planner.add_user(Policy { utc_offset: 0 }) }
  _ = planner.advance([], morning)
  planner.set_resume_time(noon)
  replies = List.filled_by(3 * user_count, index => {
    Event { user: u32(index % user_count), at: morning, kind: :reply, id: u64(index) }
  })

  report = planner.advance(replies, morning + hour)
  if report.decisions.any(each => each.status is not :waiting) { panic("a reply didn't wait") }
  planner.save()
}

// Leaves the bytes as they were.
fn expect_damage_to_show(edit saved: List<u8>) {
  var rng = random.new(1)
  for _ in 0..20 {
    (at, flipped) = (rng.below(saved.size), u8(rng.between(1, 255)))
    if loads(saved[..at]) { panic("the first {at} bytes loaded") }
    saved[at] ^= flipped
    if loads(saved) { panic("a change to byte {at} went unnoticed") }
    saved[at] ^= flipped
  }

  if loads(saved + [0]) { panic("an added byte went unnoticed") }
}

fn loads(saved: [u8]) -> Bool {
  _ = Planner.load(saved) catch _ { return false }
  true
}
