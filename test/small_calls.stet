// Makes many small calls, drawn at random, for a user who has a million notifications waiting. None
// may take time in proportion to those.

import random { Rng }
import saveup { Event, Kind, Planner, Policy, day }

const size = 1_000_000
const call_count = 100_000

// An outage keeps everything waiting under any policy, for as long as it's young enough.
const start = 20_000 * day
const usual = Policy { utc_offset: 0, lifetime: 10 * day }

// What's waiting at the start.
type Shape = likes | one_old_reply | replies | mixed

type Call = arrive | let_time_pass | keep_policy | change_policy | cut_lifetime_and_restore

type Caller { rng: Rng, planner: Planner, shape: Shape, last_id: u64 = 0 }

// Each shape takes about a second. Reading the queue at each call would take minutes.
fn main() {
  for shape in Shape.all {
    var caller = Caller(shape)
    began = Clock.monotonic()
    for done in 0..call_count {
      caller.make(Call.all[caller.rng.below(Call.all.size)])
      if Clock.monotonic() - began > 20s { panic("{shape.name} took 20 s for {done} calls") }
    }
  }
}

fn Caller.new(shape: Shape) -> Caller {
  var caller = Caller { rng: random.new(u64(Int(shape))), planner: Planner(), shape }
  _ = caller.planner.add_user(usual)
  caller.planner.set_resume_time(start + 30 * day)
  caller.run([], start)
  caller.run(List.filled_by(size, _ => caller.new_notification()), start)
  caller
}

fn Caller.new_notification(edit self) -> Event {
  @last_id += 1
  is_reply = match @shape {
    :likes => false
    :one_old_reply => @last_id == 1
    :replies => true
    :mixed => @rng.chance(0.1)
  }

  kind: Kind = if is_reply { :reply } else { :like }
  Event { user: 0, at: @planner.now, kind, id: @last_id, post: 10 }
}

fn Caller.make(edit self, call: Call) {
  now = @planner.now
  match call {
    :arrive => @run([@new_notification()], now)
    :let_time_pass => @run([], now + 1)
    :keep_policy => @set_policy(@planner.policy(0))
    :change_policy => @set_policy(@any_policy(u32(@rng.between(2, 366) * day)))
    :cut_lifetime_and_restore => {
      @set_policy(@any_policy(u32(@rng.below(3))))
      @set_policy(usual)
    }
  }
}

fn Caller.any_policy(edit self, lifetime: u32) -> Policy {
  Policy {
    utc_offset: 0,
    quiet_from: u32(@rng.below(day)),
    allowance: u8(@rng.below(10)),
    lifetime,
  }
}

fn Caller.set_policy(edit self, policy: Policy) {
  // allow(slow-guard): it only adds up four shards' sizes.
  @planner.set_policy(0, policy)
}

fn Caller.run(edit self, events: [Event], until: u32) {
  report = @planner.advance(events, until) catch _ { panic("a batch was refused") }
  if report.decisions.any(each => each.status is not :waiting) { panic("a wait has ended") }
}
