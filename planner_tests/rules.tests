// The rules in NOTES.md, on made-up worlds.

import random { Rng }
import saveup { Decision, Event, Kind, Planner, Policy, Report, Time, day, hour }
import ./model { Change, History }
import ./worlds { Cut, World, any_policy, any_world }

test "the planner agrees with the plain model" (seed: u64) {
  var rng = random.new(seed)
  world = any_world(edit rng).with_copies(edit rng)
  for user, history in world.play(world.whole()) {
    own = world.events.filter(event => event.user == user)
    expect history
      == model.history_of(world.policies[user], own, world.start, world.end, world.tick)
  }
}

test "the planner agrees with the model through cuts, restarts, outages and new policies" (
  seed: u64,
) {
  var rng = random.new(seed)
  world = any_world(edit rng).with_copies(edit rng)
  var planner = world.planner(), reports = List<Report>()
  var event_counts = List.filled(world.policies.size, 0)
  var changes = List.filled(world.policies.size, List<Change>())
  cuts = world.any_cuts(edit rng)

  // However many cuts there are, each user gets a few changes.
  chance = min(4.0 / F64(cuts.size), 1.0)
  for number, cut in cuts {
    reports.push(planner.advance(cut.events, cut.until))
    for event in cut.events { event_counts[event.user] += 1 }
    if rng.chance(chance / 2.0) { planner = Planner.load(planner.save()) }

    // The model only sees its ticks, and a change only shows in a later batch.
    if (cut.until - world.start) % world.tick != 0 or number == cuts.size - 1 { continue }
    resume_times = List.filled_by(call_count(chance / 2.0, edit rng), _ => {
      resume_time = world.any_resume_time(cut.until, edit rng)
      planner.set_resume_time(resume_time)
      Int(resume_time)
    })

    for user in 0..u32(world.policies.size) {
      policies = List.filled_by(call_count(chance, edit rng), _ => {
        policy = changed(planner.policy(user), world, edit rng)
        planner.set_policy(user, policy)
        policy
      })

      event_count = event_counts[user]
      changes[user].push(Change { at: cut.until, event_count, policies, resume_times })
    }

    if rng.chance(chance / 2.0) { planner = Planner.load(planner.save()) }
  }

  for user, history in world.histories(reports) {
    own = world.events.filter(event => event.user == user)
    policy = world.policies[user]
    expect history
      == model.history_of(policy, own, world.start, world.end, world.tick, changes[user])
  }
}

fn call_count(chance: F64, edit rng: Rng) -> Int {
  if rng.chance(chance) { rng.between(1, 2) } else { 0 }
}

// The same policy with one setting changed, or a new one.
fn changed(before: Policy, world: World, edit rng: Rng) -> Policy {
  var other = any_policy(edit rng, world.start, world.tick)

  // Another rate could put a refill between two of the model's ticks.
  if world.tick > 1 { other.refill_every = before.refill_every }
  match rng.below(6) {
    0 => Policy { ..before, lifetime: other.lifetime }
    1 => Policy { ..before, allowance: other.allowance }
    2 => Policy { ..before, refill_every: other.refill_every }
    else => other
  }
}

test "splitting the events into batches changes no decision and no digest" (seed: u64) {
  var rng = random.new(seed)
  world = any_world(edit rng)
  expect world.play(world.any_cuts(edit rng)) == world.play(world.whole())
}

test "copies change no decision and no digest, however the batches are cut" (seed: u64) {
  var rng = random.new(seed)
  world = any_world(edit rng)
  doubled = world.with_copies(edit rng)
  expect doubled.play(doubled.any_cuts(edit rng)) == world.play(world.whole())
}

test "among events that are nearly alike, each different one is decided once" (seed: u64) {
  var rng = random.new(seed), planner = Planner()

  // With no lifetime, a notification expires as it arrives, so its decision has its own time.
  for _ in 0..6 { _ = planner.add_user(Policy { utc_offset: 0, lifetime: 0 }) }
  var given = Set<Event>(), decided = List<(u32, Time, u64)>()
  for _ in 0..30 {
    until = planner.now + u32(rng.below(5) / 2)
    events = List.filled_by(rng.below(1 << rng.below(7)), _ => Event {
      user: u32(rng.below(6)),
      at: u32(rng.between(planner.now, until)),
      kind: Kind.all[rng.below(2)],
      id: u64(rng.below(3)),
      post: u64(rng.below(2)),
    })

    report = planner.advance(events.sorted_by(event => (event.user, event.at)), until)
    given.extend(events)
    decided.append(report.decisions.map(each => (each.user, each.at, each.id)))
    if rng.chance(0.3) { planner = Planner.load(planner.save()) }
  }

  expect decided.sorted() == given.map(event => (event.user, event.at, event.id)).sorted()
}

test "each notification has one decision, and is in a digest only if that says so" (seed: u64) {
  var rng = random.new(seed)
  world = any_world(edit rng)
  for user, history in world.play(world.any_cuts(edit rng)) {
    own = world.events.filter(event => event.user == user and event.kind is :like | :reply)
    expect history.decisions.map(decision => decision.id) == own.map(event => event.id)

    digested = history.decisions.filter(decision => decision.status is :digested)
    expect history.digests.flat_map(digest => digest.ids.map(id => (id, digest.at)))
      == digested.map(decision => (decision.id, Int(decision.at)))
  }
}

test "the others are decided as if a dropped notification had never been passed in" (seed: u64) {
  var rng = random.new(seed)
  world = any_world(edit rng)
  histories = world.play(world.any_cuts(edit rng))
  dropped =
    Set.of(histories.flat_map(history => history.decisions.filter(is_dropped).map(each => each.id)))

  // With those gone, the requests have nothing left to do either.
  rest = world.events.filter(event => {
    event.kind is :visit or (event.kind is :like | :reply and not dropped.has(event.id))
  })

  expect world.play([Cut { events: rest, until: world.end }]) == histories.map(history => History {
    ..history,
    decisions: history.decisions.filter(each => not is_dropped(each)),
  })
}

fn is_dropped(decision: Decision) -> Bool { decision.reason is :taken_back | :muted }

test "nothing about a post reaches a user between their mute and their unmute" (seed: u64) {
  var rng = random.new(seed)
  world = any_world(edit rng)
  for user, history in world.play(world.any_cuts(edit rng)) {
    own = world.events.filter(event => event.user == user)
    for index, mute in own {
      if mute.kind is not :mute or mute.post == 0 { continue }
      later = own[index..]
      end = later.find_where(event => event.kind is :unmute and event.post == mute.post)
        else later.size
      for event in later[..end] {
        if event.kind is not :like | :reply or event.post != mute.post { continue }
        expect history.decisions.any(each => each.id == event.id and each.status is :expired)
      }

      until = later.get(end)?.at else world.end
      for digest in history.digests {
        expect not (mute.at < digest.at <= until
          and digest.posts.any(each => each.post == mute.post))
      }
    }
  }
}

fn buzz_times(history: History) -> List<Int> {
  sent = history.decisions.filter(decision => decision.status is :sent)
  (sent.map(decision => Int(decision.at)) + history.digests.map(digest => digest.at)).sorted()
}

test "no phone buzzes in quiet hours, or more often than its allowance" (seed: u64) {
  var rng = random.new(seed)
  world = any_world(edit rng)
  for user, history in world.play(world.any_cuts(edit rng)) {
    policy = world.policies[user]
    times = buzz_times(history)
    for last, time in times {
      expect not model.is_quiet(policy, time)
      for first in 0..=last {
        expect last - first + 1 <= policy.allowance + (time - times[first]) / policy.refill_every
      }
    }
  }
}

test "catching up on six hours for 2,000 users around the world wakes none of them" {
  var rng = random.new(1), planner = Planner()
  policies = List.filled_by(2000, _ => Policy { utc_offset: i32(rng.between(-11, 12) * hour) })
  for policy in policies { _ = planner.add_user(policy) }
  _ = planner.advance([], 21 * hour)
  events = List.filled_by(6 * hour, second => {
    kind = Kind.all[rng.below(2)]
    Event { user: u32(rng.below(policies.size)), at: u32(21 * hour + second), kind, id: 0 }
  })

  resume_time: u32 = day + 3 * hour
  planner.set_resume_time(resume_time)
  report = planner.advance(events, resume_time)
  expect not report.decisions.any(decision => decision.status is :sent)
  expect report.digests.all(digest => digest.at == resume_time)

  // Those who are awake get one digest each.
  awake = Set.of(events.map(event => event.user))
    .keys()
    .filter(user => not model.is_quiet(policies[user], resume_time))
  expect report.digests.map(digest => digest.user).sorted() == awake.sorted()
}

test "after any flood of likes, the reserved number of replies go straight out" (seed: u64) {
  var rng = random.new(seed)
  world = any_world(edit rng)
  at = u32(world.start + rng.below(100) * world.tick)
  var planner = world.planner()
  _ = planner.advance(world.events.filter(event => event.kind is :like and event.at <= at), at)

  for user, policy in world.policies {
    if model.is_quiet(policy, at) { continue }
    room = min(policy.reserved, policy.allowance)
    replies = List.filled_by(room, id => Event { user: u32(user), at, kind: :reply, id: u64(id) })
    report = planner.advance(replies, at)
    expect report.decisions.count(decision => decision.status is :sent) == room
  }
}

test "next_due is exactly when an empty batch first reports something" (seed: u64) {
  var rng = random.new(seed)
  world = any_world(edit rng)
  var planner = world.planner()
  _ = planner.advance(world.events, world.events.last()?.at else world.start)
  while planner.next_due() is some(due) {
    expect planner.advance([], due - 1).decisions.is_empty()
    expect not planner.advance([], due).decisions.is_empty()
  }

  expect planner.advance([], saveup.last_time).decisions.is_empty()
}

test "the made-up worlds reach every status and reason" {
  var rng = random.new(1), seen = Set<Text>()
  for _ in 0..12 {
    world = any_world(edit rng)
    for history in world.play(world.whole()) {
      for each in history.decisions { seen.add("{each.status.name} {each.reason.name}") }
    }
  }

  // Two reasons for sending, four each for waiting and digests, and four for expiring.
  expect seen.size == 14
}
