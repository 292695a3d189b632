// The rules in NOTES.md, on made-up worlds.

import random
import saveup { Event }
import ./model { Change, History }
import ./worlds { any_policy, any_world }

test "the planner agrees with the plain model" (seed: u64) {
  var rng = random.new(seed)
  world = any_world(edit rng)
  for user, history in world.play(world.whole()) {
    own = world.events.filter(event => event.user == user)
    expect history
      == model.history_of(world.policies[user], own, world.start, world.end, world.tick)
  }
}

test "the planner agrees with the plain model when policies change" (seed: u64) {
  var rng = random.new(seed)
  world = any_world(edit rng)
  at = u32(world.start + rng.below(100) * world.tick)
  changes = world.policies.map(before => {
    var policy = any_policy(edit rng, world.start, world.tick)

    // Another rate could put a refill between two of the model's ticks.
    if world.tick > 1 { policy.refill_every = before.refill_every }
    Change { at, policy }
  })

  var planner = world.planner()
  first = planner.advance(world.events.filter(event => event.at <= at), at)
  for user, change in changes { planner.set_policy(u32(user), change.policy) }
  second = planner.advance(world.events.filter(event => event.at > at), world.end)

  for user, history in world.histories([first, second]) {
    own = world.events.filter(event => event.user == user)
    policy = world.policies[user]
    expect history
      == model.history_of(policy, own, world.start, world.end, world.tick, changes[user])
  }
}

test "splitting the events into batches changes no decision and no digest" (seed: u64) {
  var rng = random.new(seed)
  world = any_world(edit rng)
  expect world.play(world.any_cuts(edit rng)) == world.play(world.whole())
}

test "each notification has one decision, and is in a digest only if that says so" (seed: u64) {
  var rng = random.new(seed)
  world = any_world(edit rng)
  for user, history in world.play(world.any_cuts(edit rng)) {
    own = world.events.filter(event => event.user == user and event.kind is not :visit)
    expect history.decisions.map(decision => decision.id) == own.map(event => event.id)

    digested = history.decisions.filter(decision => decision.status is :digested)
    expect history.digests.flat_map(digest => digest.ids.map(id => (id, digest.at)))
      == digested.map(decision => (decision.id, Int(decision.at)))
  }
}

fn buzz_times(history: History) -> List<Int> {
  sent = history.decisions.filter(decision => decision.status is :sent)
  (sent.map(decision => Int(decision.at)) + history.digests.map(digest => digest.at)).sorted()
}

test "no phone buzzes in quiet hours, or more often than its allowance" (seed: u64) {
  var rng = random.new(seed)
  world = any_world(edit rng)
  for user, history in world.play(world.any_cuts(edit rng)) {
    policy = world.policies[user]
    times = buzz_times(history)
    for last, time in times {
      expect not model.is_quiet(policy, time)
      for first in 0..=last {
        expect last - first + 1 <= policy.allowance + (time - times[first]) / policy.refill_every
      }
    }
  }
}

test "after any flood of likes, the reserved number of replies go straight out" (seed: u64) {
  var rng = random.new(seed)
  world = any_world(edit rng)
  at = u32(world.start + rng.below(100) * world.tick)
  var planner = world.planner()
  _ = planner.advance(world.events.filter(event => event.kind is :like and event.at <= at), at)

  for user, policy in world.policies {
    if model.is_quiet(policy, at) { continue }
    reply = Event { user: u32(user), at, kind: :reply, id: 0 }
    room = min(policy.reserved, policy.allowance)
    report = planner.advance(List.filled(room, reply), at)
    expect report.decisions.count(decision => decision.status is :sent) == room
  }
}

test "next_due is exactly when an empty batch first reports something" (seed: u64) {
  var rng = random.new(seed)
  world = any_world(edit rng)
  var planner = world.planner()
  _ = planner.advance(world.events, world.events.last()?.at else world.start)
  while planner.next_due() is some(due) {
    expect planner.advance([], due - 1).decisions.is_empty()
    expect not planner.advance([], due).decisions.is_empty()
  }

  expect planner.advance([], saveup.last_time).decisions.is_empty()
}

test "the made-up worlds reach every status and reason" {
  var rng = random.new(1), seen = Set<Text>()
  for _ in 0..12 {
    world = any_world(edit rng)
    for history in world.play(world.whole()) {
      for each in history.decisions { seen.add("{each.status.name} {each.reason.name}") }
    }
  }

  // Two reasons for sending, four each for waiting and digests, and two for expiring.
  expect seen.size == 12
}
