// Takes back and mutes much of a queue of a million notifications, which has to stay quick.

import saveup { Decision, Event, Kind, Planner, Policy, PostSummary, Time, hour }
import ./support/time_limit { TimeLimit }

const size = 1_000_000
const tenth = size / 10

fn main() {
  within_seconds("dropping a fifth of a queue", drop_a_fifth)
  within_seconds("taking back each new reply", take_back_each_new_reply)
  within_seconds("small batches for a user with many mutes", run_small_batches)
}

// Each takes about a second. Reading the queue or the mutes for each event would take minutes.
fn within_seconds<E>(name: Str, work: fn() fails E) {
  limit = TimeLimit.start(name, 20s)
  work()
  limit.check()
}

// Its id and its post are both `number`.
fn event(kind: Kind, number: Int, at: Time) -> Event {
  Event { user: 0, at, kind, id: u64(number), post: u64(number) }
}

fn planner_with_a_long_queue() -> Planner {
  var planner = Planner()
  _ = planner.add_user(Policy { utc_offset: 0 })
  _ = planner.advance(List.filled_by(size, index => event(:like, index + 1, hour)), hour)
  planner
}

fn drop_a_fifth() {
  var planner = planner_with_a_long_queue()
  requests = List.filled_by(tenth, index => event(:take_back, size - index, 2 * hour))
    + List.filled_by(tenth, index => event(:mute, tenth - index, 3 * hour))
  report = planner.advance(requests, 8 * hour)

  expected = List.filled_by(size, index => {
    id = u64(index + 1)
    if index < tenth {
      Decision { id, user: 0, at: 3 * hour, status: :expired, reason: :muted }
    } else if index >= size - tenth {
      Decision { id, user: 0, at: 2 * hour, status: :expired, reason: :taken_back }
    } else {
      Decision { id, user: 0, at: 7 * hour, status: :digested, reason: :quiet_hours }
    }
  })

  if report.decisions != expected { panic("the decisions are wrong") }

  [digest] = report.digests else panic("there should be one digest")
  kept = List.filled_by(size - 2 * tenth, index => u64(tenth + index + 1))
  if digest.at != 7 * hour or report.ids_in(digest) != kept { panic("the digest is wrong") }
  if report.posts_in(digest)
      != kept.map(post => PostSummary { post, like_count: 1, reply_count: 0, ids: [post] }) {
    panic("the digest's posts are wrong")
  }

  if planner.muted_posts(0) != List.filled_by(tenth, index => u64(index + 1)) {
    panic("the muted posts are wrong")
  }
}

// Each take-back drops the last reply that's waiting, which changes the rules for the digest.
fn take_back_each_new_reply() {
  var planner = planner_with_a_long_queue()
  events = List.filled_by(size, index => {
    event(if index % 2 == 0 { :reply } else { :take_back }, size + 1 + index / 2, 2 * hour)
  })

  report = planner.advance(events, 2 * hour)
  if report.decisions.size != size / 2
      or report.decisions.any(each => each.reason is not :taken_back) {
    panic("just the replies should be taken back")
  }
}

fn run_small_batches() {
  var planner = planner_with_a_long_queue()
  _ = planner.advance(List.filled_by(size, index => event(:mute, size + index + 1, hour)), hour)
  planner = Planner.load(planner.save())
  if planner.muted_posts(0).size != size { panic("a restart lost some mutes") }

  for number in size + 1..=size + tenth {
    unmuted = Event { ..event(:like, number, hour), post: 1 }
    report = planner.advance([event(:like, number, hour), unmuted], hour)
    if report.decisions.map(each => each.reason) != [:muted, :quiet_hours] {
      panic("post {number} wasn't muted")
    }
  }
}
