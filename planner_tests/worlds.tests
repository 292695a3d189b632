// Makes up users and events, and plays them through a planner.

import random { Rng }
import saveup { Event, Kind, Planner, Policy, Report, Time, day, last_time }
import ./chance { pick }
import ./model { History, ModelDigest }

const tick_count = 150

// Every time and length is a small multiple of `tick`, so that ties are common.
pub data World { policies: List<Policy>, events: List<Event>, start: Time, end: Time, tick: Int }

pub fn any_world(edit rng: Rng) -> World {
  tick = pick(edit rng, [1, 1, 1800, 3600])
  start = pick(edit rng, [0, 20_000 * day - 50 * tick, last_time - tick_count * tick])
  policies =
    List.filled_by(pick(edit rng, [1, 3, 16, 17, 40]), _ => { any_policy(edit rng, start, tick) })

  var events = List<Event>()
  request_chances = pick(edit rng, [[0.0, 0.0], [0.0, 0.2], [0.05, 0.3]])
  for user in 0..policies.size {
    visit_chance = pick(edit rng, [0.0, 0.03, 0.2])
    request_chance = pick(edit rng, request_chances)
    post_count = pick(edit rng, [1, 2, 5])
    spread = pick(edit rng, [5, 40, tick_count + 1])
    first = rng.below(tick_count + 2 - spread)
    for _ in 0..rng.below(pick(edit rng, [2, 10, 30, 30, 30, 120])) {
      kind = if rng.chance(visit_chance) {
        Kind.visit
      } else if rng.chance(request_chance) {
        pick(edit rng, [Kind.take_back, :take_back, :mute, :unmute])
      } else {
        pick(edit rng, [Kind.like, :like, :reply])
      }

      at = u32(start + (first + rng.below(spread)) * tick)
      events.push(Event { user: u32(user), at, kind, id: 0, post: u64(rng.below(post_count)) })
    }
  }

  events.sort_by(event => event.at)
  for index in 0..events.size { events[index].id = u64(index) }
  for index in 0..events.size {
    if events[index].kind is not :take_back { continue }

    // It names the right post, or else none or any.
    id = id_near(events, index, edit rng)
    events[index].id = id
    if rng.chance(0.5) and id < events.size { events[index].post = events[Int(id)].post }
  }

  World { policies, events, start: u32(start), end: u32(start + tick_count * tick), tick }
}

// Usually the id of one of the same user's last few events, and sometimes one that's yet to come.
fn id_near(events: [Event], index: Int, edit rng: Rng) -> u64 {
  own = events[..index].filter(event => event.user == events[index].user)
  if own.is_empty() or rng.chance(0.1) { return u64(index + rng.below(5)) }
  pick(edit rng, own.last_items(pick(edit rng, [1, 3, 20]))).id
}

// The same world, with some likes and replies handed over again later in their second.
pub fn World.with_copies(self, edit rng: Rng) -> World {
  chance = pick(edit rng, [0.0, 0.02, 0.3])
  var events = List<Event>()
  for second in @events.chunks_by(event => event.at) {
    for index, event in second {
      events.push(event)
      while rng.chance(chance) {
        earlier = pick(edit rng, second[..=index])
        if earlier.kind is :like | :reply { events.push(earlier) }
      }
    }
  }

  World { ..self, events }
}

pub fn any_policy(edit rng: Rng, start: Int, tick: Int) -> Policy {
  utc_offset = rng.below(47) * 1800 / tick * tick * pick(edit rng, [-1, 1])
  quiet_from = start + utc_offset + (rng.below(tick_count) - 10) * tick
  Policy {
    utc_offset: i32(utc_offset),
    quiet_from: u32(quiet_from.floor_mod(day)),
    quiet_until: u32((quiet_from + (rng.below(32) - 2) * tick).floor_mod(day)),
    allowance: pick(edit rng, [u8(0), 1, 2, 3, 3, 5, 5, 255]),
    refill_every: u32((1 + rng.below(12)) * tick),
    reserved: u8(rng.below(3)),
    patience: u8(rng.below(5)),
    first_pause: u32(rng.below(5) * tick),
    longest_pause: u32(rng.below(30) * tick),
    lifetime: u32(rng.below(pick(edit rng, [4, 20, 200])) * tick),
  }
}

// It may be before `now`, or many batches after it.
pub fn World.any_resume_time(self, now: Time, edit rng: Rng) -> Time {
  u32((now + (rng.below(pick(edit rng, [5, 20, 80])) - 2) * @tick).clamp(0, last_time))
}

pub data Cut { events: List<Event>, until: Time }

pub fn World.whole(self) -> List<Cut> { [Cut { events: @events, until: @end }] }

// Cuts the events into batches, some of them empty, that end at any second between two events.
pub fn World.any_cuts(self, edit rng: Rng) -> List<Cut> {
  longest = pick(edit rng, [4, 30, 300])
  var cuts = List<Cut>(), done = 0, now = Int(@start)
  while done < @events.size {
    events = @events[done..].first_items(rng.below(longest))
    done += events.size
    earliest = Int(events.last()?.at else u32(now))
    latest = Int(@events.get(done)?.at else @end)
    now = pick(edit rng, [earliest, latest, earliest + rng.below(latest - earliest + 1)])
    cuts.push(Cut { events, until: u32(now) })
  }

  cuts.push(Cut { events: [], until: @end })
  cuts
}

pub fn World.planner(self) -> Planner {
  var planner = Planner()
  for policy in @policies { _ = planner.add_user(policy) }
  planner
}

pub fn World.play(self, cuts: [Cut]) -> List<History> {
  var planner = @planner()
  @histories(cuts.map(cut => planner.advance(cut.events, cut.until)))
}

// Puts the reports together, and checks that no decision was changed once it was final.
pub fn World.histories(self, reports: [Report]) -> List<History> {
  var histories = List.filled(@policies.size, History {})
  for report in reports {
    for decision in report.decisions {
      edit decisions = histories[decision.user].decisions
      if decisions.find_where(each => each.id == decision.id) is some(index) {
        expect decisions[index].status is :waiting and decision.status is not :waiting
        decisions[index] = decision
      } else {
        decisions.push(decision)
      }
    }

    for digest in report.digests {
      ids = copy report.ids_in(digest)
      posts = report.posts_in(digest)
      histories[digest.user].digests.push(ModelDigest { at: digest.at, ids, posts })
    }
  }

  histories
}
