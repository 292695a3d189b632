// Lemmas about one user's part of a batch or a report.

part of proved

proof fn same_notifications(events: [Event], user: UserId, id: NotificationId) {
  claim entries_of(events, user).count(entry => entry.id == id and entry.is_notification())
    == events.count(event => event.user == user and event.id == id and event.kind is :like | :reply)
  decreases events.size

  if events.last() is some(last) { same_notifications(events[..events.size - 1], user, id) }
}

proof fn same_arrivals(events: [Event], user: UserId, notification: Notification) {
  claim entries_of(events, user)
      .count(entry => entry.is_notification() and entry.notification() == notification)
    == events.count(event => is_arrival(event, user, notification))
  decreases events.size

  if events.last() is some(last) { same_arrivals(events[..events.size - 1], user, notification) }
}

proof fn valid_batches_join(
  events: [Event],
  size: Int,
  user_count: Int,
  start: Time,
  cut: Time,
  until: Time,
  user: UserId,
) {
  require 0 <= size <= events.size
  require batch.is_valid(events[..size], user_count, start, cut),
    batch.is_valid(events[size..], user_count, cut, until)
  claim batch.is_valid(events, user_count, start, until)
  claim entries_of(events, user)
    == entries_of(events[..size], user) + entries_of(events[size..], user)
}

proof fn digests_are_listed(written: Report, user: UserId) {
  claim every digest in written.digests {
    digest.user != user or any each in digests_of(written, user) { each.at == digest.at }
  }
}

proof fn first_items_are_listed(written: Report) {
  claim if written.decisions.first() is some(first) { of_user(written.decisions, first.user) != [] }
  claim if written.digests.first() is some(first) { digests_of(written, first.user) != [] }
}
