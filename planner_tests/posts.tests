// The cases for posts, take-backs and mutes. Users have the default policy, and keep UTC.

import saveup { Event, Planner, Policy, PostSummary, day, hour, minute }
import ./cases { digests, like, mute, outcomes, planner_for, reply, take_back, unmute, visit }

test "a digest's posts go from the most replies, to the most likes, to the lowest number" {
  var planner = planner_for(1)
  var events: List<Event> = [
    like(1, hour, 10),
    like(2, hour + minute, 10),
    like(3, hour + 2 * minute, 10),
    reply(4, hour + 3 * minute, 20),
    like(5, hour + 4 * minute, 20),
    like(6, hour + 5 * minute),
    like(7, hour + 6 * minute, 5),
  ]

  restarts = each(false, true)
  if restarts {
    _ = planner.advance(replace(edit events, []), 2 * hour)
    planner = Planner.load(planner.save())
  }

  report = planner.advance(events, 8 * hour)
  expect digests(report) == [(7 * hour, [1, 2, 3, 4, 5, 6, 7])]
  expect report.posts_in(report.digests[0]) == [
    PostSummary { post: 20, like_count: 1, reply_count: 1, ids: [4, 5] },
    PostSummary { post: 10, like_count: 3, reply_count: 0, ids: [1, 2, 3] },
    PostSummary { post: 0, like_count: 1, reply_count: 0, ids: [6] },
    PostSummary { post: 5, like_count: 1, reply_count: 0, ids: [7] },
  ]
}

test "a post can have any number that an id can" {
  var planner = planner_for(1)
  posts = [u64.max_value(), 1 << 63, 1]
  _ = planner.advance(posts.map(post => like(post, hour, post)), hour)
  planner = Planner.load(planner.save())
  report = planner.advance([], 8 * hour)
  expect report.posts_in(report.digests[0]).map(each => each.post) == posts.reversed()
}

test "a reply that's taken back in the night leaves no digest" {
  var planner = planner_for(1)
  _ = planner.advance([reply(1, hour)], 2 * hour)
  expect planner.next_due() == 7 * hour
  expect outcomes(planner.advance([take_back(1, 3 * hour)], 4 * hour))
    == ["1 expired taken_back 03:00"]
  expect planner.next_due() is none
  report = planner.advance([], 8 * hour)
  expect report.decisions.is_empty() and report.digests.is_empty()
}

test "a digest goes out before a take-back in the same second" {
  var planner = planner_for(1)
  _ = planner.advance([reply(1, hour)], 2 * hour)
  report = planner.advance([take_back(1, 7 * hour)], 8 * hour)
  expect outcomes(report) == ["1 digested quiet_hours 07:00"]
  expect digests(report) == [(7 * hour, [1])]
}

test "once the last waiting reply is taken back, the digest follows the rules for a like" {
  var planner = planner_for(1)
  replies = List.filled_by(6, index => reply(u64(index + 1), 12 * hour))
  later = [like(7, 12 * hour + minute), reply(8, 12 * hour + 2 * minute)]
  noon = planner.advance(replies + later, 12 * hour + 5 * minute)
  expect noon.decisions[..6].all(each => each.status is :sent)
  expect outcomes(noon)[6..] == ["7 waiting no_allowance 12:01", "8 waiting no_allowance 12:02"]
  expect planner.next_due() == 12 * hour + 30 * minute

  at = u32(12 * hour + 10 * minute)
  expect outcomes(planner.advance([take_back(8, at)], at)) == ["8 expired taken_back 12:10"]
  expect planner.next_due() == 14 * hour
  expect digests(planner.advance([], 14 * hour)) == [(14 * hour, [7])]
}

test "whichever of a visit, a take-back and old age comes first gives the reason" {
  var planner = planner_for(1)
  planner.set_policy(0, Policy { utc_offset: 0, lifetime: 2 * hour })
  events = [
    like(1, hour),
    like(2, 2 * hour),
    like(3, 2 * hour),
    take_back(1, 3 * hour),
    take_back(2, 3 * hour),
    visit(3 * hour),
    take_back(3, 3 * hour),
  ]

  cut = each(0, 3)
  _ = planner.advance(events[..cut], hour * u32(cut / 2 * 2))
  expect outcomes(planner.advance(events[cut..], 8 * hour))
    == ["1 expired too_old 03:00", "2 expired taken_back 03:00", "3 expired seen_in_app 03:00"]
}

test "a mute outlasts a visit, and muted likes use no allowance" {
  var planner = planner_for(1)
  likes = List.filled_by(10, index => like(u64(index + 1), 12 * hour, 10))
  events = [mute(10, 11 * hour), visit(11 * hour + 30 * minute)] + likes + [like(11, 12 * hour, 20)]
  expect outcomes(planner.advance(events, 12 * hour))
    == likes.map(each => "{each.id} expired muted 12:00") + ["11 sent within_allowance 12:00"]
  expect planner.next_due() is none
}

test "a take-back drops all with its id that are waiting for its user, and post 0 can't be muted" {
  var planner = planner_for(2)
  events = [
    take_back(9, 30 * minute),
    like(9, hour),
    like(8, hour + 10 * minute),
    like(8, hour + 20 * minute),
    take_back(8, 2 * hour),
    mute(0, 2 * hour + 30 * minute),
    Event { ..take_back(9, 2 * hour), user: 1 },
  ]

  report = planner.advance(events, 8 * hour)
  expect outcomes(report)
    == ["9 digested quiet_hours 07:00", "8 expired taken_back 02:00", "8 expired taken_back 02:00"]
  expect digests(report) == [(7 * hour, [9])] and report.digests[0].user == 0
  expect planner.muted_posts(0) == []
}

fn three_sevens() -> List<Event> { [reply(7, hour, 10), like(7, hour, 20), like(7, hour)] }

test "a take-back that names a post leaves the same id on other posts" {
  var planner = planner_for(1), events = three_sevens()
  restarts = each(false, true)
  if restarts {
    _ = planner.advance(replace(edit events, []), hour + 30 * minute)
    planner = Planner.load(planner.save())
  }

  report = planner.advance(events + [take_back(7, 2 * hour, 20)], 8 * hour)
  expect outcomes(report) == [
    "7 digested quiet_hours 07:00",
    "7 expired taken_back 02:00",
    "7 digested quiet_hours 07:00",
  ]

  expect digests(report) == [(7 * hour, [7, 7])]
  expect report.posts_in(report.digests[0]) == [
    PostSummary { post: 10, like_count: 0, reply_count: 1, ids: [7] },
    PostSummary { post: 0, like_count: 1, reply_count: 0, ids: [7] },
  ]
}

test "a take-back with no post drops its id on every post" {
  var planner = planner_for(1)
  report = planner.advance(three_sevens() + [take_back(7, 2 * hour)], 8 * hour)
  expect outcomes(report) == List.filled(3, "7 expired taken_back 02:00")
  expect report.digests.is_empty()
}

test "a take-back on a post that hasn't that id is forgotten" {
  post = each(u64(30), 1, 2, 3, 4, 5, u64.max_value())
  var planner = planner_for(1)
  events = three_sevens() + [take_back(7, 2 * hour, post), like(7, 3 * hour, post)]
  report = planner.advance(events, 8 * hour)
  expect outcomes(report) == List.filled(4, "7 digested quiet_hours 07:00")
  expect digests(report) == [(7 * hour, [7, 7, 7, 7])]
}

test "a like and a reply with the same id and post are taken back together" {
  var planner = planner_for(1)
  events = [
    like(7, hour, 10),
    reply(7, hour, 10),
    like(7, hour, 20),
    like(7, hour, 30),
    like(8, hour, 10),
    take_back(7, 2 * hour, 20),
    take_back(7, 3 * hour, 10),
    take_back(7, 4 * hour),
  ]

  report = planner.advance(events, 8 * hour)
  expect outcomes(report) == [
    "7 expired taken_back 03:00",
    "7 expired taken_back 03:00",
    "7 expired taken_back 02:00",
    "7 expired taken_back 04:00",
    "8 digested quiet_hours 07:00",
  ]

  expect digests(report) == [(7 * hour, [8])]
}

test "mutes count in an outage, outlast a new policy, and are listed in rising order" {
  var planner = planner_for(1)
  planner.set_resume_time(day)
  posts = [7, u64.max_value(), 3, 7, 5]
  _ = planner.advance(
    posts.map(post => mute(post, hour)) + [unmute(5, hour), unmute(4, hour)],
    hour,
  )
  planner.set_policy(0, Policy { utc_offset: 0, lifetime: 0 })
  expect planner.muted_posts(0) == [3, 7, u64.max_value()]
  expect outcomes(planner.advance([reply(1, 2 * hour, 7), reply(2, 2 * hour, 5)], 2 * hour))
    == ["1 expired muted 02:00", "2 expired too_old 02:00"]
}

test "an event's other fields are ignored" {
  var planner = planner_for(1)
  events = [
    like(1, hour, 10),
    like(2, hour, 20),
    like(3, hour, 30),
    take_back(1, hour),
    Event { ..mute(30, hour), id: 2 },
    Event { ..unmute(20, hour), id: 2 },
  ]

  expect outcomes(planner.advance(events, hour))
    == ["1 expired taken_back 01:00", "2 waiting quiet_hours 01:00", "3 expired muted 01:00"]
  expect outcomes(planner.advance([Event { ..visit(hour), id: 4, post: 30 }], hour))
    == ["2 expired seen_in_app 01:00"]
}

test "a mute drops what's waiting and what arrives, through a restart, until it's unmuted" {
  var planner = planner_for(2)
  events = [like(1, hour, 10), like(2, hour + 10 * minute, 20), mute(10, 2 * hour)]
  expect outcomes(planner.advance(events, 2 * hour + 30 * minute))
    == ["1 expired muted 02:00", "2 waiting quiet_hours 01:10"]

  planner = Planner.load(planner.save())
  expect planner.muted_posts(0) == [10] and planner.muted_posts(1) == []

  other = Event { ..like(5, 3 * hour, 10), user: 1 }
  report = planner.advance(
    [reply(3, 3 * hour, 10), unmute(10, 4 * hour), like(4, 5 * hour, 10), other],
    8 * hour,
  )
  expect outcomes(report).sorted() == [
    "2 digested quiet_hours 07:00",
    "3 expired muted 03:00",
    "4 digested quiet_hours 07:00",
    "5 digested quiet_hours 07:00",
  ]

  by_user = report.digests.sorted_by(digest => digest.user)
  expect by_user.map(digest => (digest.user, digest.at, copy report.ids_in(digest)))
    == [(0, 7 * hour, [2, 4]), (1, 7 * hour, [5])]
  expect report.posts_in(by_user[0]).map(each => each.post) == [10, 20]
  expect planner.muted_posts(0) == []
}
