// Lemmas about one user's part of a batch or a report.

part of proved

proof fn same_notifications(events: [Event], user: UserId, id: NotificationId) {
  claim entries_of(events, user).count(entry => entry.id() == id and entry.is_notification())
    == events.count(event => event.user == user and event.id == id and event.kind is :like | :reply)
  decreases events.size

  if events.last() is some(last) { same_notifications(events[..events.size - 1], user, id) }
}

proof fn same_arrivals(events: [Event], user: UserId, notification: Notification) {
  claim entries_of(events, user)
      .count(entry => entry.is_notification() and entry.notification() == notification)
    == events.count(event => is_arrival(event, user, notification))
  decreases events.size

  if events.last() is some(last) { same_arrivals(events[..events.size - 1], user, notification) }
}

proof fn valid_batches_join(
  events: [Event],
  size: Int,
  user_count: Int,
  start: Time,
  cut: Time,
  until: Time,
) {
  require 0 <= size <= events.size
  require intake.is_valid(events[..size], user_count, start, cut),
    intake.is_valid(events[size..], user_count, cut, until)
  claim intake.is_valid(events, user_count, start, until)
}

// `after` is what a batch of the `early` events left of `before`.
proof fn fresh_events_join(
  before: Planner,
  after: Planner,
  early: [Event],
  late: [Event],
  until: Time,
  user: UserId,
) {
  require intake.is_valid(early, before.user_count(), before.now, after.now),
    intake.is_valid(late, before.user_count(), after.now, until)
  require every event: Event {
    after.remembers(event)
      == (event.at == after.now and (before.remembers(event) or is_copy(event, early)))
  }

  claim before.fresh(early + late) == before.fresh(early) + after.fresh(late)
  claim entries_of(before.fresh(early + late), user)
    == entries_of(before.fresh(early), user) + entries_of(after.fresh(late), user)

  copies_join(early, late)
  prove every event in late {
    after.remembers(event) == (before.remembers(event) or is_copy(event, early))
  }
}

proof fn copies_join(early: [Event], late: [Event]) {
  claim without_copies(early + late)
    == without_copies(early) + without_copies(late).filter(event => not is_copy(event, early))
  decreases late.size

  if late.size > 0 { copies_join(early, late[..late.size - 1]) }
}

proof fn fresh_events_count(planner: Planner, events: [Event], event: Event) {
  claim planner.fresh(events).count_of(event)
    == if event.kind is :like | :reply {
      Int(events.has(event) and not planner.remembers(event))
    } else {
      events.count_of(event)
    }

  decreases events.size

  if events.size > 0 {
    fresh_events_count(planner, events[..events.size - 1], event)
  }
}

proof fn same_entries(planner: Planner, other: Planner, events: [Event], user: UserId) {
  require every event in events {
    event.user != user or planner.remembers(event) == other.remembers(event)
  }

  claim entries_of(planner.fresh(events), user) == entries_of(other.fresh(events), user)
  decreases events.size

  if events.size > 0 {
    same_entries(planner, other, events[..events.size - 1], user)
  }
}

proof fn fresh_events_stay(planner: Planner, events: [Event]) {
  claim planner.fresh(planner.fresh(events)) == planner.fresh(events)
  decreases events.size

  if events.size > 0 { fresh_events_stay(planner, events[..events.size - 1]) }
}

proof fn digests_are_listed(written: Report, user: UserId) {
  claim every digest in written.digests {
    digest.user != user or any each in digests_of(written, user) { each.at == digest.at }
  }
}

proof fn first_items_are_listed(written: Report) {
  claim if written.decisions.first() is some(first) { of_user(written.decisions, first.user) != [] }
  claim if written.digests.first() is some(first) { digests_of(written, first.user) != [] }
}

proof fn arrivals_are_decided(turn: turns.Turn, entry: Entry, count: Int) {
  require 0 <= count <= turn.entries.size
  claim if entry.is_notification() and turn.entries[..count].has(entry) {
    turn.new_decisions(count).any(each => each.id == entry.id())
  }

  if count > 0 { arrivals_are_decided(turn, entry, count - 1) }
}

// Whether `turn` has just the take-back, at its very end, and `other` is the same turn without it.
spec fn only_takes_back(turn: turns.Turn, other: turns.Turn, take_back: Event) -> Bool {
  turn.is_sound()
    and other == turns.Turn { ..turn, entries: [] }
    and take_back.kind is :take_back
    and turn.entries == [Entry(take_back)]
    and turn.user == take_back.user
    and turn.until == take_back.at
}

proof fn taking_back_changes_nothing_else(turn: turns.Turn, other: turns.Turn, take_back: Event) {
  require only_takes_back(turn, other, take_back)
  claim turn.last_waiting() == other.last_waiting().filter(item => not is_named(item, take_back))
  claim turn.decisions().filter(each => each.reason is :taken_back)
    == taken_back(other.last_waiting(), take_back)
  claim turn.decisions().filter(each => each.reason is not :taken_back) == other.decisions()
  claim turn.digests() == other.digests()

  just_the_named_are_dropped(turn, other, take_back, turn.waiting)
  prove turn.new_decisions(1) == [], turn.held(1) == [], other.held(0) == []
  prove turn.decisions() == turn.late_decisions(turn.waiting)
}

proof fn just_the_named_are_dropped(
  turn: turns.Turn,
  other: turns.Turn,
  take_back: Event,
  items: [Item],
) {
  require only_takes_back(turn, other, take_back)

  spec decisions = turn.late_decisions(items)

  claim turn.kept(items) == other.kept(items).filter(item => not is_named(item, take_back))
  claim decisions.filter(each => each.reason is :taken_back)
    == taken_back(other.kept(items), take_back)
  claim decisions.filter(each => each.reason is not :taken_back) == other.late_decisions(items)
  claim turn.late_digests(items) == other.late_digests(items)

  decreases items.size

  if items.last() is some(item) {
    just_the_named_are_dropped(turn, other, take_back, items[..items.size - 1])
    turns.one_request_only_drops(turn, other, item)
    prove (turn.drop_at(0, item.notification()) is not none) == is_named(item, take_back)
  }
}
