// Makes many small calls, drawn at random, for a user who has a million notifications waiting. None
// may take time in proportion to those.

import random { Rng }
import saveup { Event, Kind, Planner, Policy, day }
import ./support/time_limit { TimeLimit }

const size = 1_000_000
const call_count = 100_000

// An outage keeps everything waiting under any policy, for as long as it's young enough.
const start = 20_000 * day
const usual = Policy { utc_offset: 0, lifetime: 10 * day }

// What the notifications are like.
type Shape = likes | one_old_reply | replies | mixed | scattered_ids | one_id | many_posts

type Call =
  | arrive
  | let_time_pass
  | keep_policy
  | change_policy
  | cut_lifetime_and_restore
  | take_back_any
  | take_back_newest
  | take_back_on_another_post
  | take_back_unknown_id
  | like_again_and_take_back
  | mute_and_unmute

type Caller {
  rng: Rng,
  planner: Planner,
  shape: Shape,
  made_count: u64 = 0,

  // In no order, but for the newest.
  waiting: List<Event> = [],
}

// Each shape takes about a second. Reading the queue at each call would take minutes.
fn main() {
  for shape in Shape.all {
    var caller = Caller(shape)
    limit = TimeLimit.start(shape.name, 20s)
    for _ in 0..call_count {
      caller.make(Call.all[caller.rng.below(Call.all.size)])
      limit.check()
    }

    caller.run([caller.event(:visit, 0, 0)], caller.waiting.size)
  }
}

fn Caller.new(shape: Shape) -> Caller {
  var caller = Caller { rng: random.new(u64(Int(shape))), planner: Planner(), shape }
  _ = caller.planner.add_user(usual)
  caller.planner.set_resume_time(start + 30 * day)
  caller.advance([], start, 0)
  caller.run(List.filled_by(size, _ => caller.new_notification()), 0)
  caller
}

fn Caller.event(self, kind: Kind, id: u64, post: u64) -> Event {
  Event { user: 0, at: @planner.now, kind, id, post }
}

// No two have the same id and post, and neither is ever 0.
fn Caller.new_notification(edit self) -> Event {
  @made_count += 1
  is_reply = match @shape {
    :one_old_reply => @made_count == 1
    :replies => true
    :mixed => @rng.chance(0.1)
    else => false
  }

  (id, post): (u64, u64) = match @shape {
    :scattered_ids => (@made_count *% 0x9e37_79b9_7f4a_7c15, 10)
    :one_id => (7, @made_count)
    :many_posts => (@made_count, @made_count)
    else => (@made_count, 10)
  }

  event = @event(if is_reply { :reply } else { :like }, id, post)
  @waiting.push(event)
  event
}

const unused_post = u64.max_value()

fn Caller.make(edit self, call: Call) {
  index = if call is :take_back_newest { @waiting.size - 1 } else { @rng.below(@waiting.size) }
  Event { id, post, .. } = @waiting[index]
  match call {
    :arrive => @run([@new_notification()], 0)
    :let_time_pass => @advance([], @planner.now + 1, 0)
    :keep_policy => @planner.set_policy(0, @planner.policy(0))
    :change_policy => @planner.set_policy(0, @any_policy(u32(@rng.between(2, 366) * day)))
    :cut_lifetime_and_restore => {
      @planner.set_policy(0, @any_policy(u32(@rng.below(3))))
      @planner.set_policy(0, usual)
    }
    :take_back_any | :take_back_newest => {
      names_post = @shape is :one_id or @rng.chance(0.5)
      @run([@event(:take_back, id, if names_post { post } else { 0 })], 1)
      _ = @waiting.swap_remove(index)
    }
    :take_back_on_another_post => @run([@event(:take_back, id, unused_post)], 0)
    :take_back_unknown_id => @run([@event(:take_back, 0, u64(@rng.below(2)) * post)], 0)
    :like_again_and_take_back => {
      @advance([], @planner.now + 1, 0)
      @run([@event(:like, 0, 10)], 0)
      @run([@event(:take_back, 0, 10)], 1)
    }
    :mute_and_unmute => {
      is_alone = @shape is :one_id | :many_posts
      muted = if is_alone { post } else { unused_post }
      @run([@event(:mute, 0, muted), @event(:unmute, 0, muted)], Int(is_alone))
      if is_alone { _ = @waiting.swap_remove(index) }
    }
  }
}

fn Caller.any_policy(edit self, lifetime: u32) -> Policy {
  Policy {
    utc_offset: 0,
    quiet_from: u32(@rng.below(day)),
    allowance: u8(@rng.below(10)),
    lifetime,
  }
}

fn Caller.run(edit self, events: [Event], ended_count: Int) {
  @advance(events, @planner.now, ended_count)
}

// The batch has to end this many waits.
fn Caller.advance(edit self, events: [Event], until: u32, ended_count: Int) {
  report = @planner.advance(events, until) catch _ { panic("a batch was refused") }
  if report.decisions.count(each => each.status is not :waiting) != ended_count {
    panic("{@shape.name} should have ended {ended_count} waits")
  }
}
