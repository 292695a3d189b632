// Short ways to write a case's events, for user 0, and to read its report.

import saveup { Event, NotificationId, Planner, Policy, PostId, Report, Time, hour, minute }

pub const usual = Policy { utc_offset: 0 }
pub const silenced = Policy { utc_offset: 0, allowance: 0, lifetime: 0 }

pub fn planner_for(user_count: Int, policy: Policy = usual) -> Planner {
  var planner = Planner()
  for _ in 0..user_count { _ = planner.add_user(policy) }
  planner
}

pub fn like(id: NotificationId, at: Time, post: PostId = 0) -> Event {
  Event { user: 0, at, kind: :like, id, post }
}

pub fn reply(id: NotificationId, at: Time, post: PostId = 0) -> Event {
  Event { user: 0, at, kind: :reply, id, post }
}

pub fn take_back(id: NotificationId, at: Time, post: PostId = 0) -> Event {
  Event { user: 0, at, kind: :take_back, id, post }
}

pub fn mute(post: PostId, at: Time) -> Event { Event { user: 0, at, kind: :mute, id: 0, post } }
pub fn unmute(post: PostId, at: Time) -> Event { Event { user: 0, at, kind: :unmute, id: 0, post } }
pub fn visit(at: Time) -> Event { Event { user: 0, at, kind: :visit, id: 0 } }

// The hours go on past 24, and the seconds are left out if they're 0.
pub fn clock(at: Time) -> Text {
  seconds = if at % minute == 0 { "" } else { ":{(at % minute).zero_pad(2)}" }
  "{(at / hour).zero_pad(2)}:{(at % hour / minute).zero_pad(2)}{seconds}"
}

pub fn outcomes(report: Report) -> List<Text> {
  report.decisions.map(each => "{each.id} {each.status.name} {each.reason.name} {clock(each.at)}")
}

pub fn digests(report: Report) -> List<(Time, List<NotificationId>)> {
  report.digests.map(digest => (digest.at, copy report.ids_in(digest)))
}
