// Short ways to write a case's events, for user 0, and to read its report.

import saveup { Event, NotificationId, Planner, Policy, PostId, Report, Time, hour, minute }

pub fn planner_for(user_count: Int) -> Planner {
  var planner = Planner()
  for _ in 0..user_count { _ = planner.add_user(Policy { utc_offset: 0 }) }
  planner
}

pub fn like(id: NotificationId, at: Time, post: PostId = 0) -> Event {
  Event { user: 0, at, kind: :like, id, post }
}

pub fn reply(id: NotificationId, at: Time, post: PostId = 0) -> Event {
  Event { user: 0, at, kind: :reply, id, post }
}

pub fn take_back(id: NotificationId, at: Time, post: PostId = 0) -> Event {
  Event { user: 0, at, kind: :take_back, id, post }
}

pub fn mute(post: PostId, at: Time) -> Event { Event { user: 0, at, kind: :mute, id: 0, post } }
pub fn unmute(post: PostId, at: Time) -> Event { Event { user: 0, at, kind: :unmute, id: 0, post } }
pub fn visit(at: Time) -> Event { Event { user: 0, at, kind: :visit, id: 0 } }

fn clock(at: Time) -> Text {
  "{(at / hour).zero_pad(2)}:{(at % hour / minute).zero_pad(2)}"
}

pub fn outcomes(report: Report) -> List<Text> {
  report.decisions.map(each => "{each.id} {each.status.name} {each.reason.name} {clock(each.at)}")
}

pub fn digests(report: Report) -> List<(Time, List<NotificationId>)> {
  report.digests.map(digest => (digest.at, copy report.ids_in(digest)))
}
