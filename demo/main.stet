// Ada's post takes off in the evening. This feeds the planner a batch each hour, and prints what
// her phone does until the next noon.

import saveup { Event, Kind, Planner, Policy, Report, Status, Time, UserId, day, hour, minute }

// The start of 1 January 2027, in UTC, which is also Ada's time zone.
const midnight = 1_798_761_600
const posted_at = midnight + 19 * hour
const hours_shown = 17

fn main() {
  var planner = Planner()
  ada = planner.add_user(Policy { utc_offset: 0, lifetime: 8 * hour })
  events = events_for(ada)

  var statuses = Map<u64, Status>(), buzz_count = 0
  for index in 0..hours_shown {
    start = u32(posted_at + index * hour)
    batch = events.filter(event => start < event.at <= start + hour)
    report = planner.advance(batch, start + hour)
    for decision in report.decisions { statuses[decision.id] = decision.status }

    var lines = buzzes_in(report)
    buzz_count += lines.size
    for event in batch {
      if event.kind is :visit { lines.push((event.at, "Ada opens the app")) }
    }

    for (at, text) in lines.sorted() { Console.print("{clock(at)}  {text}") }
  }

  totals = Status.all.map(status => "{statuses.count((_, each) => each == status)} {status.name}")
  Console.print("\n{statuses.size} notifications made {buzz_count} buzzes: {totals.join(", ")}")
}

// A real caller would push each of these to the phone.
fn buzzes_in(report: Report) -> List<(Time, Text)> {
  sent = report.decisions.filter(decision => decision.status is :sent)
  sent.map(decision => (decision.at, "buzz: notification {decision.id} ({decision.reason.name})"))
    + report.digests.map(digest => (digest.at, "buzz: a digest of {digest.size}"))
}

// Likes that slowly die down, a few replies and two visits.
fn events_for(user: UserId) -> List<Event> {
  var happenings = List.filled_by(1000, n => (20 + 20 * n + n * n / 25, Kind.like))
  for minutes in [4, 9, 12, 170, 400] { happenings.push((minutes * minute, :reply)) }
  for minutes in [100, 790] { happenings.push((minutes * minute, :visit)) }
  happenings.sort_by(((delay, _)) => delay)

  List.filled_by(happenings.size, index => {
    (delay, kind) = happenings[index]
    Event { user, at: u32(posted_at + delay), kind, id: u64(index) }
  })
}

fn clock(at: Time) -> Text {
  "{(at % day / hour).zero_pad(2)}:{(at % hour / minute).zero_pad(2)}"
}
