// The cases for copies. Users have the default policy, and keep UTC.

import saveup { Event, Planner, Policy, PostSummary, day, hour, minute }
import ./cases { digests, like, mute, outcomes, planner_for, reply, take_back, unmute, visit }

fn twice(events: [Event]) -> List<Event> { events.flat_map(event => [event, event]) }

test "a like that arrives twice is sent once" {
  var planner = planner_for(1)
  expect outcomes(planner.advance(twice([like(1, 12 * hour, 10)]), 13 * hour))
    == ["1 sent within_allowance 12:00"]
}

test "copies use no allowance" {
  var planner = planner_for(1)
  events =
    [u64(1), 2, 3].map(id => like(id, 12 * hour)) + [u64(4), 5, 6].map(id => reply(id, 12 * hour))
  expect outcomes(planner.advance(twice(events), 12 * hour + 5 * minute)) == [
    "1 sent within_allowance 12:00",
    "2 sent within_allowance 12:00",
    "3 sent within_allowance 12:00",
    "4 sent within_allowance 12:00",
    "5 sent used_reserve 12:00",
    "6 sent used_reserve 12:00",
  ]

  expect planner.next_due() is none
}

test "the first keeps its place, and a digest counts it once" {
  var planner = planner_for(1)
  events = [like(1, hour, 10), reply(2, hour, 10), like(3, hour, 20)]
  report = planner.advance(events + events.reversed(), 8 * hour)
  expect outcomes(report) == [1, 2, 3].map(id => "{id} digested quiet_hours 07:00")
  expect digests(report) == [(7 * hour, [1, 2, 3])]
  expect report.posts_in(report.digests[0]) == [
    PostSummary { post: 10, like_count: 1, reply_count: 1, ids: [1, 2] },
    PostSummary { post: 20, like_count: 1, reply_count: 0, ids: [3] },
  ]
}

test "one that differs in its user, time, kind or post isn't a copy" {
  // User 4 is in the same shard as user 0.
  other = each(u32(1), 4)
  var planner = planner_for(5)
  events = [
    like(7, hour, 10),
    reply(7, hour, 10),
    like(7, hour, 20),
    Event { ..like(7, hour, 10), user: other },
    like(7, hour + 1, 10),
  ]

  report = planner.advance(events, 8 * hour)
  by_user = report.digests.sorted_by(digest => digest.user)
  expect by_user.map(digest => (digest.user, digest.size)) == [(0, 4), (other, 1)]
  expect report.posts_in(by_user[0]) == [
    PostSummary { post: 10, like_count: 2, reply_count: 1, ids: [7, 7, 7] },
    PostSummary { post: 20, like_count: 1, reply_count: 0, ids: [7] },
  ]
}

test "a visit is never a copy, and a like that it has seen still has copies" {
  var planner = planner_for(1)
  report = planner.advance([visit(hour), like(1, hour), visit(hour), like(1, hour)], 8 * hour)
  expect outcomes(report) == ["1 expired seen_in_app 01:00"] and report.digests.is_empty()
}

test "a copy of one that's muted or taken back gets no decision" {
  var planner = planner_for(1)
  events = [mute(10, 30 * minute)]
    + twice([like(1, hour, 10), reply(2, 2 * hour)])
    + [take_back(2, 3 * hour)]
  report = planner.advance(events, 8 * hour)
  expect outcomes(report) == ["1 expired muted 01:00", "2 expired taken_back 03:00"]
  expect report.digests.is_empty()
}

test "take-backs, mutes and unmutes are never copies" {
  var planner = planner_for(1)
  events = [
    take_back(1, hour),
    like(1, hour),
    take_back(1, hour),
    mute(10, hour),
    unmute(10, hour),
    mute(10, hour),
    like(2, hour, 10),
    unmute(10, hour),
    like(3, hour, 10),
  ]

  expect outcomes(planner.advance(events, hour))
    == ["1 expired taken_back 01:00", "2 expired muted 01:00", "3 waiting quiet_hours 01:00"]
}

test "a copy that's out of order refuses its batch, and copies count in the position" {
  var planner = planner_for(1)
  first = like(1, 12 * hour)
  expect planner.advance(
    [first, first, like(2, 12 * hour + minute), first],
    13 * hour,
  ) fails :out_of_order(3)
}

test "a copy is found however the users' events are interleaved" {
  var planner = planner_for(5)
  other = Event { ..like(2, 2 * hour), user: 4 }
  report = planner.advance([like(1, hour), other, like(1, hour), other], 3 * hour)
  expect outcomes(report).sorted() == ["1 waiting quiet_hours 01:00", "2 waiting quiet_hours 02:00"]
}

test "a copy is ignored in a later batch, whatever became of the first" {
  var planner = planner_for(1)
  at = each(hour, 12 * hour)
  now = u32(at)
  first = like(5, now, 10)
  before = each(List<Event>(), [mute(10, now)])
  after = each(List<Event>(), [visit(now)], [take_back(5, now)])
  expect planner.advance(before + [first] + after, now).decisions.size == 1

  // Nothing in between makes the planner forget it.
  _ = planner.advance([], now)
  _ = planner.advance([unmute(10, now), like(4, now), like(6, now)], now)
  planner.set_policy(0, Policy { utc_offset: 0, allowance: 9 })
  planner.set_resume_time(0)
  _ = planner.add_user(Policy { utc_offset: 0 })
  restarts = each(false, true)
  if restarts { planner = Planner.load(planner.save()) }

  var spared = copy planner
  expect planner.advance([first], now).decisions.is_empty()
  expect planner.advance([first, like(6, now)], day) == spared.advance([], day)
}

test "only what arrived in a batch's last second has copies in the next" {
  var planner = planner_for(1)
  _ = planner.advance([like(1, hour), like(2, 2 * hour)], 2 * hour)
  expect outcomes(planner.advance([like(1, 2 * hour), like(2, 2 * hour)], 3 * hour))
    == ["1 waiting quiet_hours 02:00"]
  expect outcomes(planner.advance([like(2, 3 * hour)], 3 * hour)) == ["2 waiting quiet_hours 03:00"]
  expect planner.advance([like(2, 2 * hour)], 3 * hour) fails :before_start(0)
}

test "what was in a refused batch doesn't count as earlier" {
  var planner = planner_for(1)
  _ = planner.advance([like(1, hour)], hour)
  expect planner.advance([like(2, hour), like(3, 3 * hour)], 2 * hour) fails :after_end(1)
  expect outcomes(planner.advance([like(1, hour), like(2, hour)], hour))
    == ["2 waiting quiet_hours 01:00"]
}
