// Checks `next_due` against what empty batches really do, after any mix of the planner's calls.

import random { Rng }
import saveup { Event, Kind, Planner, Policy, Time, last_time }
import ./worlds { World, any_policy, any_world }

type Call =
  | run_batch
  | run_refused_batch
  | follow_timer
  | add_user
  | replace_policy
  | change_lifetime
  | silence
  | set_resume_time
  | restart

const call_count = 40

test "next_due is when an empty batch is first accepted and reports something" (seed: u64) {
  var rng = random.new(seed)
  world = any_world(edit rng)
  var planner = world.planner()
  at = u32(world.start + rng.below(100) * world.tick)
  _ = planner.advance(world.events.filter(event => event.at <= at), at)

  for _ in 0..call_count {
    make_call(edit planner, Call.all[rng.below(Call.all.size)], world, edit rng)
    expect_exact_timer(planner)
  }
}

fn expect_exact_timer(planner: Planner) {
  due = planner.next_due() else {
    expect not reports_something(planner, last_time)
    return
  }

  expect reports_something(planner, due)
  if due > planner.now {
    expect not reports_something(planner, planner.now)
    expect not reports_something(planner, due - 1)
  }
}

// Tries an empty batch on a copy. If it's refused, the test fails.
fn reports_something(planner: Planner, until: Time) -> Bool {
  var trial = copy planner
  report = trial.advance([], until)
  not (report.decisions.is_empty() and report.digests.is_empty())
}

fn make_call(edit planner: Planner, call: Call, world: World, edit rng: Rng) {
  user = u32(rng.below(planner.user_count()))
  policy = planner.policy(user)
  until = u32(min(planner.now + rng.below(8) * world.tick, last_time))
  kind = if rng.chance(0.5) { Kind.all[rng.below(2)] } else { Kind.all[rng.below(Kind.all.size)] }
  event = Event { user, at: planner.now, kind, id: u64(rng.below(2)), post: u64(rng.below(3)) }
  match call {
    :run_batch => {
      events = List.filled_by(rng.below(6), index => Event { ..event, id: event.id + u64(index) })
      _ = planner.advance(events, until)
    }
    :run_refused_batch => {
      stranger = Event { ..event, user: u32(planner.user_count()) }
      expect planner.advance([event, stranger], until) fails :unknown_user(1)
    }
    :follow_timer => if planner.next_due() is some(due) { _ = planner.advance([], due) }
    :add_user => _ = planner.add_user(any_policy(edit rng, planner.now, world.tick))
    :replace_policy => planner.set_policy(user, any_policy(edit rng, planner.now, world.tick))
    :change_lifetime =>
      planner.set_policy(user, Policy { ..policy, lifetime: u32(rng.below(20) * world.tick) })
    :silence => planner.set_policy(user, Policy { ..policy, allowance: 0, lifetime: 0 })
    :set_resume_time => planner.set_resume_time(world.any_resume_time(planner.now, edit rng))
    :restart => planner = Planner.load(planner.save())
  }
}
