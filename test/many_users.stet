// Checks that a built planner doesn't spend time on all of its users for a call about one.

import saveup { Event, Planner, Policy, day, hour }

const midnight = 20_000 * day

fn main() { put_the_clocks_back(500_000) }

// Each user is asleep, and has a like waiting until 06:00 UTC.
fn planner_at_night(user_count: Int) -> Planner {
  var planner = Planner()
  likes = List.filled_by(user_count, _ => {
    Event { user: planner.add_user(Policy { utc_offset: hour }), at: midnight, kind: :like, id: 0 }
  })

  _ = planner.advance(likes, midnight)
  planner
}

// Follows README.md, which says to ask for the due time after each change of policy.
fn put_the_clocks_back(user_count: u32) {
  var planner = planner_at_night(user_count)
  began = Clock.monotonic()
  for user in 0..user_count {
    // allow(slow-guard): it only adds up four shards' sizes.
    planner.set_policy(user, Policy { utc_offset: 0 })
    expected = midnight + if user == user_count - 1 { 7 * hour } else { 6 * hour }
    if planner.next_due() != u32(expected) { panic("the due time is wrong after user {user}") }
    if Clock.monotonic() - began > 20s { panic("only {user} clocks were changed in 20 seconds") }
  }
}
