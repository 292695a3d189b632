// The cases for posts, take-backs and mutes. Users have the default policy, and keep UTC.

import saveup {
  Event, NotificationId, Planner, Policy, PostId, PostSummary, Report, Time, hour, minute,
}

fn planner_for(user_count: Int) -> Planner {
  var planner = Planner()
  for _ in 0..user_count { _ = planner.add_user(Policy { utc_offset: 0 }) }
  planner
}

fn like(id: NotificationId, at: Time, post: PostId = 0) -> Event {
  Event { user: 0, at, kind: :like, id, post }
}

fn reply(id: NotificationId, at: Time, post: PostId = 0) -> Event {
  Event { user: 0, at, kind: :reply, id, post }
}

fn digests(report: Report) -> List<(Time, List<NotificationId>)> {
  report.digests.map(digest => (digest.at, copy report.ids_in(digest)))
}

test "a digest's posts go from the most replies, to the most likes, to the lowest number" {
  var planner = planner_for(1)
  var events: List<Event> = [
    like(1, hour, 10),
    like(2, hour + minute, 10),
    like(3, hour + 2 * minute, 10),
    reply(4, hour + 3 * minute, 20),
    like(5, hour + 4 * minute, 20),
    like(6, hour + 5 * minute),
    like(7, hour + 6 * minute, 5),
  ]

  restarts = each(false, true)
  if restarts {
    _ = planner.advance(replace(edit events, []), 2 * hour)
    planner = Planner.load(planner.save())
  }

  report = planner.advance(events, 8 * hour)
  expect digests(report) == [(7 * hour, [1, 2, 3, 4, 5, 6, 7])]
  expect report.posts_in(report.digests[0]) == [
    PostSummary { post: 20, like_count: 1, reply_count: 1, ids: [4, 5] },
    PostSummary { post: 10, like_count: 3, reply_count: 0, ids: [1, 2, 3] },
    PostSummary { post: 0, like_count: 1, reply_count: 0, ids: [6] },
    PostSummary { post: 5, like_count: 1, reply_count: 0, ids: [7] },
  ]
}

test "a post can have any number that an id can" {
  var planner = planner_for(1)
  posts = [u64.max_value(), 1 << 63, 1]
  _ = planner.advance(posts.map(post => like(post, hour, post)), hour)
  planner = Planner.load(planner.save())
  report = planner.advance([], 8 * hour)
  expect report.posts_in(report.digests[0]).map(each => each.post) == posts.reversed()
}
