// What a report answers when it's asked about a digest, which may be another report's.

import saveup { Digest, Event, NotificationId, Planner, Policy, Report, day, hour }
import sim
import tasks

// The answer, or none if asking panics.
fn ask(report: Report, digest: Digest) -> List<NotificationId>? {
  tasks.isolated(() => copy report.ids_in(digest)) catch _ { none }
}

test "yesterday's digest doesn't get another user's ids from today's report" {
  sim.allow_panics(2)
  var planner = Planner()
  for _ in 0..5 { _ = planner.add_user(Policy { utc_offset: 0 }) }
  yesterday = planner.advance([Event { user: 0, at: hour, kind: :like, id: 41 }], day)
  today = planner.advance([Event { user: 4, at: day + hour, kind: :reply, id: 99 }], 2 * day)

  expect yesterday.ids_in(yesterday.digests[0]) == [41]
  expect ask(today, yesterday.digests[0]) is none
  expect tasks.isolated(() => today.posts_in(yesterday.digests[0])) fails _
}
