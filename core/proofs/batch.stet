part of batch

// Whether all the events are in order, whoever they're for, and good in every other way.
spec fn is_plain(events: [Event], user_count: Int, start: Time, until: Time) -> Bool {
  every index in 0..events.size {
    events[index].user < user_count
      and start <= events[index].at <= until
      and every earlier in 0..index { events[earlier].at <= events[index].at }
  }
}

proof fn plain_joins(
  events: [Event],
  cut: Int,
  end: Int,
  user_count: Int,
  start: Time,
  until: Time,
) {
  require 0 <= cut <= end <= events.size
  require is_plain(events[..cut], user_count, start, until)
  require is_plain(
    events[cut..end],
    user_count,
    if cut == 0 { start } else { events[cut - 1].at },
    until,
  )
  claim is_plain(events[..end], user_count, start, until)
}
