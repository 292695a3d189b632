import ./planner_tests/cases { clock, digests, like, outcomes, planner_for, reply, silenced, visit }

test "the night's notifications wait, and then go out in one digest" {
  var planner = planner_for(1)
  night = planner.advance([like(1, 100), reply(2, 200)], hour)
  expect outcomes(night) == ["1 waiting quiet_hours 00:01:40", "2 waiting quiet_hours 00:03:20"]
  expect night.digests.is_empty() and planner.next_due() == 7 * hour
  expect planner.advance([], 7 * hour - 1).decisions.is_empty()

  morning = planner.advance([like(3, 7 * hour - 1), like(4, 7 * hour)], 8 * hour)
  expect outcomes(morning) == [
    "1 digested quiet_hours 07:00",
    "2 digested quiet_hours 07:00",
    "3 digested quiet_hours 07:00",
    "4 sent within_allowance 07:00",
  ]

  expect morning.digests.map(digest => (digest.user, digest.at, digest.size)) == [(0, 25_200, 3)]
  expect morning.ids_in(morning.digests[0]) == [1, 2, 3]
  expect planner.next_due() is none
}

test "a digest is due even if its user has no events" {
  var planner = planner_for(1)
  _ = planner.advance([like(1, 100)], 100)
  expect outcomes(planner.advance([], 7 * hour)) == ["1 digested quiet_hours 07:00"]
}

test "a visit ends the wait, and no digest follows" {
  var planner = planner_for(1)
  _ = planner.advance([like(1, 100)], 100)
  report = planner.advance([like(2, 200), visit(200)], day)
  expect outcomes(report) == ["1 expired seen_in_app 00:03:20", "2 expired seen_in_app 00:03:20"]
  expect report.digests.is_empty()
}

test "old notifications expire one by one, and the rest are digested" {
  var planner = planner_for(1, Policy { utc_offset: 0, lifetime: 2 * hour })
  _ = planner.advance([like(1, 4 * hour), like(2, 5 * hour), like(3, 5 * hour + 1)], 5 * hour + 1)
  expect planner.next_due() == 6 * hour
  expect outcomes(planner.advance([], 6 * hour)) == ["1 expired too_old 06:00"]
  expect outcomes(planner.advance([], day))
    == ["2 expired too_old 07:00", "3 digested quiet_hours 07:00"]
}

test "a refused batch changes nothing" {
  var planner = planner_for(1)
  _ = planner.advance([like(1, 100)], 100)
  before = copy planner
  expect planner.advance([visit(200), like(2, 150)], day) fails :out_of_order(1)
  expect planner.advance([like(2, 99)], day) fails :before_start(0)
  expect planner.advance([], 99) fails :ends_too_early
  expect planner == before
}

test "a planner with no users still keeps time" {
  var planner = Planner()
  expect planner.advance([], day).decisions.is_empty()
  expect planner.now == day and planner.next_due() is none
}

test "the largest limits work in the last second" {
  var planner = planner_for(1, Policy {
    utc_offset: 12 * hour,
    allowance: 255,
    reserved: 0,
    refill_every: 7 * day,
    first_pause: 366 * day,
    longest_pause: 366 * day,
    lifetime: 366 * day,
  })

  report = planner.advance(List.filled_by(300, id => reply(u64(id), last_time)), last_time)
  expect report.decisions.count(decision => decision.status is :sent) == 255
  expect report.decisions.count(decision => decision.status is :waiting) == 45
  expect planner.next_due() is none
}

test "a new time zone moves the digest of what's already waiting" {
  var planner = planner_for(1)
  _ = planner.advance([like(1, 100)], hour)
  planner.set_policy(0, Policy { ..planner.policy(0), utc_offset: hour })
  expect planner.next_due() == 6 * hour

  planner.set_policy(0, Policy { utc_offset: 12 * hour })
  expect outcomes(planner.advance([], hour)) == ["1 digested quiet_hours 01:00"]
}

test "a shorter lifetime expires notifications when it's set, and no earlier" {
  var planner = planner_for(1)
  _ = planner.advance([like(1, 100)], hour)
  planner.set_policy(0, Policy { utc_offset: 0, lifetime: minute })
  expect outcomes(planner.advance([], day)) == ["1 expired too_old 01:00"]
}

test "changing a policy and changing it back doesn't refill the allowance" (other: Policy) {
  policy = Policy { utc_offset: 12 * hour, allowance: 1 }
  var planner = planner_for(1, policy)
  _ = planner.advance([reply(1, 100)], 100)
  planner.set_policy(0, other)
  planner.set_policy(0, policy)
  expect outcomes(planner.advance([reply(2, 100)], 100)) == ["2 waiting no_allowance 00:01:40"]
}

test "silencing a user makes their expiry due now, and the others still get their digests" {
  var planner = planner_for(1)
  second = planner.add_user(Policy { utc_offset: 0 })
  _ = planner.advance([like(41, hour), Event { ..reply(42, hour), user: second }], 3 * hour)
  expect planner.next_due() == 7 * hour

  planner.set_policy(0, silenced)
  restarts = each(false, true)
  if restarts { planner = Planner.load(planner.save()) }
  expect planner.next_due() == 3 * hour
  night = planner.advance([], 3 * hour)
  expect outcomes(night) == ["41 expired too_old 03:00"] and night.digests.is_empty()

  expect planner.next_due() == 7 * hour
  morning = planner.advance([], 7 * hour)
  expect outcomes(morning) == ["42 digested quiet_hours 07:00"]
  expect morning.digests.map(digest => (digest.user, digest.at)) == [(second, 7 * hour)]
  expect morning.ids_in(morning.digests[0]) == [42]
  expect planner.next_due() is none
}

test "after a lifetime is cut, what has outlived it is due now, and the rest later" {
  var planner = planner_for(1)
  _ = planner.advance([like(1, hour), like(2, 2 * hour + 30 * minute)], 3 * hour)
  planner.set_policy(0, Policy { utc_offset: 0, lifetime: hour })
  expect planner.next_due() == 3 * hour
  expect outcomes(planner.advance([], 3 * hour)) == ["1 expired too_old 03:00"]
  expect planner.next_due() == 3 * hour + 30 * minute
  expect outcomes(planner.advance([], 3 * hour + 30 * minute)) == ["2 expired too_old 03:30"]
  expect planner.next_due() is none
}

// At 03:00, a like has waited for 7,200 seconds.
fn planner_with_an_old_like() -> Planner {
  var planner = planner_for(1)
  _ = planner.advance([like(1, hour)], 3 * hour)
  planner
}

test "a lifetime that runs out around the last batch's end is due no earlier than that" {
  (lifetime, due) = each((7199, 3 * hour), (7200, 3 * hour), (7201, 3 * hour + 1))
  var planner = planner_with_an_old_like()
  planner.set_policy(0, Policy { utc_offset: 0, lifetime: u32(lifetime) })
  expect planner.next_due() == u32(due)
}

test "a lifetime that's cut and put back before the next batch expires nothing" {
  var planner = planner_with_an_old_like()
  planner.set_policy(0, Policy { utc_offset: 0, lifetime: 7199 })
  planner.set_policy(0, Policy { utc_offset: 0, lifetime: day })
  expect planner.next_due() == 7 * hour
  expect outcomes(planner.advance([], 7 * hour)) == ["1 digested quiet_hours 07:00"]
}

test "silencing a user who has nothing waiting makes nothing due" {
  var planner = planner_for(1)
  _ = planner.advance([], 3 * hour)
  planner.set_policy(0, silenced)
  expect planner.next_due() is none
}

test "the pause goes on doubling after hundreds of ignored buzzes, until a visit" {
  patience = each(u8(1), 100, 255)
  doublings = each(0, 1, 15, 24, 25, 300)
  var planner = planner_for(1, Policy {
    utc_offset: 0,
    quiet_until: 22 * hour,
    allowance: 255,
    refill_every: 1,
    reserved: 0,
    patience,
    first_pause: 1,
    longest_pause: 365 * day,
    lifetime: 366 * day,
  })

  now = u32(Int(patience) + doublings)
  replies = List.filled_by(now, index => reply(0, u32(index + 1)))
  _ = planner.advance(replies + [like(1, now)], now)
  expect planner.next_due() == now + u32(if doublings < 25 { 1 << doublings } else { 365 * day })

  // After a visit, the user has all of their patience again.
  likes = List.filled_by(Int(patience) + 1, index => like(u64(index + 2), now + 1))
  report = planner.advance([visit(now)] + likes, now + 1)
  expect report.decisions.count(each => each.status is :sent) == patience
}

test "a reserve that's the whole allowance means replies only" {
  var planner = planner_for(1, Policy { utc_offset: 0, allowance: 2 })
  expect outcomes(planner.advance([like(1, 12 * hour)], 12 * hour))
    == ["1 waiting reserved_for_replies 12:00"]
  expect outcomes(planner.advance([], 2 * day)) == ["1 expired too_old 36:00"]
}

test "catching up after an outage buzzes nobody in the night" {
  var planner = planner_for(1)
  _ = planner.advance([], 21 * hour)
  evening = [reply(1, 21 * hour + 10 * minute), like(2, 21 * hour + 20 * minute)]
  var unaware = copy planner
  expect outcomes(unaware.advance(evening, day + 3 * hour))
    == ["1 sent within_allowance 21:10", "2 sent within_allowance 21:20"]

  planner.set_resume_time(day + 3 * hour)
  expect outcomes(planner.advance(evening, day + 3 * hour))
    == ["1 waiting quiet_hours 21:10", "2 waiting quiet_hours 21:20"]
  expect planner.next_due() == day + 7 * hour
  expect digests(planner.advance([], day + 7 * hour)) == [(day + 7 * hour, [1, 2])]
}

test "an outage counts visits, and ends just before its resume time" {
  policy = each(Policy { utc_offset: 0 }, Policy { utc_offset: 0, quiet_until: 22 * hour })
  var planner = planner_for(1, policy)
  _ = planner.advance([], 10 * hour)
  planner.set_resume_time(12 * hour)
  var events: List<Event> = [
    like(1, 10 * hour + 30 * minute),
    visit(11 * hour),
    like(2, 11 * hour + 30 * minute),
    reply(3, 12 * hour - 1),
    like(4, 12 * hour),
  ]

  var decided = List<Text>()
  restarts = each(false, true)
  if restarts {
    decided = outcomes(planner.advance(events[..2], 11 * hour + 15 * minute))
    events.remove_range(0, 2)
    planner = Planner.load(planner.save())
  }

  report = planner.advance(events, 12 * hour)
  expect decided + outcomes(report) == [
    "1 expired seen_in_app 11:00",
    "2 digested quiet_hours 12:00",
    "3 digested quiet_hours 12:00",
    "4 sent within_allowance 12:00",
  ]

  expect digests(report) == [(12 * hour, [2, 3])]
  expect planner.policy(0) == policy
}

// Like 41 was due at 07:00, and at 06:00 the resume time was set to 09:00.
fn planner_in_an_outage(lifetime: Span) -> Planner {
  var planner = planner_for(1, Policy { utc_offset: 0, lifetime })
  _ = planner.advance([like(41, hour)], 6 * hour)
  expect planner.next_due() == 7 * hour
  planner.set_resume_time(9 * hour)
  planner
}

test "an outage puts off a digest that was due in it" {
  var planner = planner_in_an_outage(day)
  expect planner.next_due() == 9 * hour
  expect digests(planner.advance([], 9 * hour)) == [(9 * hour, [41])]
}

test "a notification still grows too old in an outage" {
  var planner = planner_in_an_outage(7 * hour)
  expect planner.next_due() == 8 * hour
  expect outcomes(planner.advance([], 8 * hour)) == ["41 expired too_old 08:00"]
  expect planner.next_due() is none
}

test "a new resume time replaces the last, and one that has passed ends the outage now" {
  var planner = planner_in_an_outage(day)
  expect planner.advance([], 8 * hour).decisions.is_empty()
  planner.set_resume_time(8 * hour + 30 * minute)
  expect planner.next_due() == 8 * hour + 30 * minute
  planner.set_resume_time(7 * hour + 30 * minute)
  expect planner.next_due() == 8 * hour
  expect digests(planner.advance([], 8 * hour)) == [(8 * hour, [41])]
}

test "an outage covers a user who's added in it, and their next policy" {
  var planner = Planner()
  _ = planner.advance([], 10 * hour)
  planner.set_resume_time(12 * hour)
  restarts = each(false, true)
  if restarts { planner = Planner.load(planner.save()) }
  user = planner.add_user(Policy { utc_offset: 0 })
  expect outcomes(planner.advance([reply(7, 10 * hour)], 11 * hour))
    == ["7 waiting quiet_hours 10:00"]

  planner.set_policy(user, Policy { utc_offset: 0, quiet_until: 22 * hour })
  expect planner.next_due() == 12 * hour
  expect digests(planner.advance([], 12 * hour)) == [(12 * hour, [7])]
}

test "an outage can last until the last second" {
  var planner = planner_for(1, Policy { utc_offset: 12 * hour, lifetime: 366 * day })
  planner.set_resume_time(last_time)
  expect outcomes(planner.advance([reply(1, 0), reply(2, last_time - 1)], last_time))
    == ["1 expired too_old {clock(366 * day)}", "2 digested quiet_hours {clock(last_time)}"]
}
