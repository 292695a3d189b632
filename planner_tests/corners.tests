// Cases that a change to how the planner is built could easily get wrong.

import saveup { Event, NotificationId, Planner, Policy, Report, Time, day, hour, last_time, minute }
import ./cases {
  clock, digests, like, mute, outcomes, planner_for, reply, silenced, take_back, usual, visit,
}

fn ids(from: Int, to: Int) -> List<NotificationId> {
  List.filled_by(to - from + 1, index => u64(from + index))
}

// Runs a batch that ends at its last event.
fn run(edit planner: Planner, events: [Event], restarts: Bool = false) -> Report {
  report = planner.advance(events, events[events.size - 1].at)
  if restarts { planner = Planner.load(planner.save()) }
  report
}

test "a long queue has take-backs and a mute, and then its digest" {
  restarts = each(false, true)
  var planner = planner_for(1)
  (odd, even) = (ids(1, 600).filter(id => id % 2 == 1), ids(1, 599).filter(id => id % 2 == 0))
  likes = ids(1, 600).map(id => like(id, hour, if id % 2 == 1 { 10 } else { 20 }))
  _ = run(edit planner, likes, restarts)
  expect planner.next_due() == 7 * hour

  expect outcomes(run(edit planner, [take_back(600, 2 * hour)], restarts))
    == ["600 expired taken_back 02:00"]
  expect planner.next_due() == 7 * hour
  expect outcomes(run(edit planner, [take_back(1, 3 * hour, 20)], restarts)) == []
  expect planner.next_due() == 7 * hour
  expect outcomes(run(edit planner, [mute(20, 4 * hour)], restarts))
    == even.map(id => "{id} expired muted 04:00")
  expect planner.next_due() == 7 * hour
  expect digests(planner.advance([], 8 * hour)) == [(7 * hour, odd)]
}

test "a long queue's due time follows its last reply, and then a new lifetime" {
  noon: Time = 12 * hour
  var planner = planner_for(1)
  events = ids(1, 6).map(id => reply(id, noon))
    + ids(7, 606).map(id => like(id, noon + minute))
    + ids(607, 608).map(id => reply(id, noon + 2 * minute))
  expect outcomes(planner.advance(events, noon + 5 * minute))
    == ids(1, 4).map(id => "{id} sent within_allowance 12:00")
      + ids(5, 6).map(id => "{id} sent used_reserve 12:00")
      + ids(7, 606).map(id => "{id} waiting no_allowance 12:01")
      + ids(607, 608).map(id => "{id} waiting no_allowance 12:02")
  expect planner.next_due() == noon + 30 * minute

  _ = run(edit planner, [take_back(608, noon + 10 * minute)])
  expect planner.next_due() == noon + 30 * minute
  _ = run(edit planner, [take_back(607, noon + 11 * minute)])
  expect planner.next_due() == 14 * hour

  planner.set_policy(0, Policy { ..usual, lifetime: hour })
  expect planner.next_due() == 13 * hour + minute
  expect outcomes(planner.advance([], 15 * hour))
    == ids(7, 606).map(id => "{id} expired too_old 13:01")
  expect planner.next_due() is none
}

fn silenced_at_time_0(policy: Policy, event: Event) -> Planner {
  var planner = planner_for(1, policy)
  _ = planner.advance([event], 0)
  planner.set_policy(0, silenced)
  planner
}

test "a reply from time 0 outlasts being silenced, unless a batch runs in between" {
  var planner = silenced_at_time_0(usual, reply(1, 0))
  var emptied = copy planner
  planner.set_policy(0, usual)
  expect planner.next_due() == 7 * hour
  expect digests(planner.advance([], 8 * hour)) == [(7 * hour, [1])]

  expect outcomes(emptied.advance([], 0)) == ["1 expired too_old 00:00"]
  emptied.set_policy(0, usual)
  expect emptied.next_due() is none
}

test "what outlasts being silenced at time 0 is still a reply, or still a like" {
  replies_only = Policy { ..usual, reserved: 6 }
  (event, due) = each((reply(1, 0), u32(7 * hour)), (like(1, 0), u32(day)))
  var planner = silenced_at_time_0(replies_only, event)
  restarts = each(false, true)
  if restarts { planner = Planner.load(planner.save()) }
  planner.set_policy(0, replies_only)
  expect planner.next_due() == due
}

test "a visit is never taken for a mute or an unmute, whatever its id and post" {
  (id, post) = each((u64(4), u64(4)), (u64(2), u64(5)))
  var planner = planner_for(1)
  events = [
    like(1, hour, 2),
    like(2, hour, 4),
    like(3, hour, 5),
    mute(2, 2 * hour),
    Event { ..visit(3 * hour), id, post },
  ]

  expect outcomes(planner.advance(events, 8 * hour))
    == ["1 expired muted 02:00", "2 expired seen_in_app 03:00", "3 expired seen_in_app 03:00"]
  expect planner.muted_posts(0) == [2]
}

fn refusal(take planner: Planner, events: [Event], until: Time) -> Text {
  _ = planner.advance(events, until) catch e { return "{e}" }
  "accepted"
}

test "each refusal says what's wrong" {
  var planner = planner_for(1)
  _ = planner.advance([], hour)
  expect refusal(planner, [], 0) == "the batch ends before the last one did"
  expect refusal(planner, [Event { ..like(1, hour), user: 1 }], 2 * hour)
    == "event 0 is for a user who hasn't been added"
  expect refusal(planner, [like(1, 0)], 2 * hour)
    == "event 0 is from before the end of the last batch"
  expect refusal(planner, [like(1, 3 * hour)], 2 * hour)
    == "event 0 is from after the end of its batch"
  expect refusal(planner, [like(1, 2 * hour), like(2, hour)], 2 * hour)
    == "event 1 is older than the same user's previous event"
}

test "one batch that ends far ahead gets later ones refused, even after a restart" {
  var planner = planner_for(1)
  _ = run(edit planner, [like(1, hour)])
  expect digests(planner.advance([], last_time)) == [(7 * hour, [1])]
  expect planner.advance([], 2 * hour) fails :ends_too_early

  planner = Planner.load(planner.save())
  expect planner.advance([], 2 * hour) fails :ends_too_early
}

test "steady replies keep a like back until it's too old" {
  var planner = planner_for(1, Policy { ..usual, quiet_until: usual.quiet_from })
  replies = ids(1, 17).map(id => reply(id, u32(id - 1) * 3 * hour))
  events = (replies + [like(100, day + minute)]).sorted_by(event => event.at)
  report = planner.advance(events, 2 * day + hour)
  expect report.digests.is_empty()
  expect outcomes(report) == events.map(event => {
    if event.kind is :like {
      "100 expired too_old 48:01"
    } else {
      "{event.id} sent within_allowance {clock(event.at)}"
    }
  })
}
