// Checks that a built planner doesn't spend time on all of its users for a call about one.

import random { Rng }
import saveup { Event, Planner, Policy, day, hour }
import ./support/time_limit { TimeLimit }

const midnight = 20_000 * day

const user_count = 500_000

// Every call that has nothing to do for the other users.
type Call = add_user | change_clock | change_lifetime | change_and_run_empty_batch

fn main() {
  planner = planner_at_night()
  for call in Call.all { expect_quick(copy planner, call) }
  put_the_clocks_back(planner)
}

// Each user is asleep, and has a like waiting until 06:00 UTC.
fn planner_at_night() -> Planner {
  var planner = Planner()
  likes = List.filled_by(user_count, _ => {
    Event { user: planner.add_user(Policy { utc_offset: hour }), at: midnight, kind: :like, id: 0 }
  })

  _ = planner.advance(likes, midnight)
  planner
}

// Follows README.md, which says to ask for the due time after each change of policy.
fn put_the_clocks_back(take planner: Planner) {
  limit = TimeLimit.start("putting the clocks back", 20s)
  for user in 0..u32(user_count) {
    planner.set_policy(user, Policy { utc_offset: 0 })
    expected = midnight + if user == user_count - 1 { 7 * hour } else { 6 * hour }
    if planner.next_due() != u32(expected) { panic("the due time is wrong after user {user}") }
    limit.check()
  }
}

// Twenty calls, with the due time after each, have to be quicker than reading a number for each
// user.
fn expect_quick(take planner: Planner, call: Call) {
  var rng = random.new(1), numbers = List.filled(user_count, u32(1))
  one_pass = best_time(() => {
    numbers[rng.below(user_count)] = 0
    if numbers.min() != 0 { panic("a number was missed") }
  })

  calls = best_time(() => {
    for _ in 0..20 {
      make_call(edit planner, call, edit rng)
      if planner.next_due() is none { panic("nothing is due") }
    }
  })

  if calls > one_pass {
    panic("20 of {call.name} took {calls}, and a pass took {one_pass}")
  }
}

// A busy machine only ever adds to a time.
fn best_time<E>(work: fn() fails E) -> Duration {
  var best = 1h
  for _ in 0..100 {
    began = Clock.monotonic()
    work()
    best = min(best, Clock.monotonic() - began)
  }

  best
}

fn make_call(edit planner: Planner, call: Call, edit rng: Rng) {
  user = u32(rng.below(user_count))

  var policy = planner.policy(user)
  match call {
    :add_user => {
      _ = planner.add_user(policy)
      return
    }
    :change_lifetime => policy.lifetime = u32(rng.below(day))
    else => policy.utc_offset = i32(rng.between(-hour, 2 * hour))
  }

  planner.set_policy(user, policy)
  if call is :change_and_run_empty_batch { _ = planner.advance([], planner.now + 1) }
}
