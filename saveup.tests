fn like(id: NotificationId, at: Time) -> Event { Event { user: 0, at, kind: :like, id } }
fn reply(id: NotificationId, at: Time) -> Event { Event { user: 0, at, kind: :reply, id } }
fn visit(at: Time) -> Event { Event { user: 0, at, kind: :visit, id: 0 } }

fn planner_for(policy: Policy) -> Planner {
  var planner = Planner()
  _ = planner.add_user(policy)
  planner
}

fn outcomes(report: Report) -> List<Text> {
  report.decisions.map(each => "{each.id} {each.status.name} {each.reason.name} {each.at}")
}

test "the night's notifications wait, and then go out in one digest" {
  var planner = planner_for(Policy { utc_offset: 0 })
  night = planner.advance([like(1, 100), reply(2, 200)], hour)
  expect outcomes(night) == ["1 waiting quiet_hours 100", "2 waiting quiet_hours 200"]
  expect night.digests.is_empty() and planner.next_due() == 7 * hour
  expect planner.advance([], 7 * hour - 1).decisions.is_empty()

  morning = planner.advance([like(3, 7 * hour - 1), like(4, 7 * hour)], 8 * hour)
  expect outcomes(morning) == [
    "1 digested quiet_hours 25200",
    "2 digested quiet_hours 25200",
    "3 digested quiet_hours 25200",
    "4 sent within_allowance 25200",
  ]

  expect morning.digests.map(digest => (digest.user, digest.at, digest.size)) == [(0, 25_200, 3)]
  expect morning.ids_in(morning.digests[0]) == [1, 2, 3]
  expect planner.next_due() is none
}

test "a digest is due even if its user has no events" {
  var planner = planner_for(Policy { utc_offset: 0 })
  _ = planner.advance([like(1, 100)], 100)
  expect outcomes(planner.advance([], 7 * hour)) == ["1 digested quiet_hours 25200"]
}

test "a visit ends the wait, and no digest follows" {
  var planner = planner_for(Policy { utc_offset: 0 })
  _ = planner.advance([like(1, 100)], 100)
  report = planner.advance([like(2, 200), visit(200)], day)
  expect outcomes(report) == ["1 expired seen_in_app 200", "2 expired seen_in_app 200"]
  expect report.digests.is_empty()
}

test "old notifications expire one by one, and the rest are digested" {
  var planner = planner_for(Policy { utc_offset: 0, lifetime: 2 * hour })
  _ = planner.advance([like(1, 4 * hour), like(2, 5 * hour), like(3, 5 * hour + 1)], 5 * hour + 1)
  expect planner.next_due() == 6 * hour
  expect outcomes(planner.advance([], 6 * hour)) == ["1 expired too_old 21600"]
  expect outcomes(planner.advance([], day))
    == ["2 expired too_old 25200", "3 digested quiet_hours 25200"]
}

test "a refused batch changes nothing" {
  var planner = planner_for(Policy { utc_offset: 0 })
  _ = planner.advance([like(1, 100)], 100)
  before = copy planner
  expect planner.advance([visit(200), like(2, 150)], day) fails :out_of_order(1)
  expect planner.advance([like(2, 99)], day) fails :before_start(0)
  expect planner.advance([], 99) fails :ends_too_early
  expect planner == before
}

test "a planner with no users still keeps time" {
  var planner = Planner()
  expect planner.advance([], day).decisions.is_empty()
  expect planner.now == day and planner.next_due() is none
}

test "the largest limits work in the last second" {
  var planner = planner_for(Policy {
    utc_offset: 12 * hour,
    allowance: 255,
    reserved: 0,
    refill_every: 7 * day,
    first_pause: 366 * day,
    longest_pause: 366 * day,
    lifetime: 366 * day,
  })

  report = planner.advance(List.filled_by(300, id => reply(u64(id), last_time)), last_time)
  expect report.decisions.count(decision => decision.status is :sent) == 255
  expect report.decisions.count(decision => decision.status is :waiting) == 45
  expect planner.next_due() is none
}

test "a new time zone moves the digest of what's already waiting" {
  var planner = planner_for(Policy { utc_offset: 0 })
  _ = planner.advance([like(1, 100)], hour)
  planner.set_policy(0, Policy { ..planner.policy(0), utc_offset: hour })
  expect planner.next_due() == 6 * hour

  planner.set_policy(0, Policy { utc_offset: 12 * hour })
  expect outcomes(planner.advance([], hour)) == ["1 digested quiet_hours 3600"]
}

test "a shorter lifetime expires notifications when it's set, and no earlier" {
  var planner = planner_for(Policy { utc_offset: 0 })
  _ = planner.advance([like(1, 100)], hour)
  planner.set_policy(0, Policy { utc_offset: 0, lifetime: minute })
  expect outcomes(planner.advance([], day)) == ["1 expired too_old 3600"]
}

test "changing a policy and changing it back doesn't refill the allowance" (other: Policy) {
  policy = Policy { utc_offset: 12 * hour, allowance: 1 }
  var planner = planner_for(policy)
  _ = planner.advance([reply(1, 100)], 100)
  planner.set_policy(0, other)
  planner.set_policy(0, policy)
  expect outcomes(planner.advance([reply(2, 100)], 100)) == ["2 waiting no_allowance 100"]
}
