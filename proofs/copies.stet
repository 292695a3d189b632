// The rules about copies, as laws about the real planner.

part of proved

// Whether the planner knows what it has to of `history`, which is all the events that it has
// accepted. A new one does of none, and only `advance` changes what it remembers.
spec fn knows_of(planner: Planner, history: [Event]) -> Bool {
  (every event in history { event.at <= planner.now }) and every event: Event {
    planner.remembers(event) == (event.at == planner.now and is_copy(event, history))
  }
}

// `advance` claims to run just the `fresh` events. Those are the ones that aren't copies of any in
// the whole history, however that was cut into batches.
pub fn just_the_copies_are_left_out(
  edit planner: Planner,
  history: [Event],
  events: [Event],
  until: Time,
) -> ProofOnly<Bool> {
  proved require knows_of(planner, history)
  claim result

  spec before = planner
  _ = planner.advance(events, until) catch _ { return proof_only(knows_of(planner, history)) }
  proof copies_join(history, events)
  proof_only(
    without_copies(history + events) == without_copies(history) + before.fresh(events)
      and knows_of(planner, history + events)
  )
}

// A batch gives each user what it would without its copies, and leaves the same state.
pub fn copies_change_nothing(
  planner: Planner,
  events: [Event],
  trimmed: [Event],
  until: Time,
  user: UserId,
) -> ProofOnly<Bool> {
  require user < planner.user_count()
  proved require trimmed == planner.fresh(events)
  claim succeeds and result

  var given = copy planner, spared = copy planner
  report = given.advance(events, until) catch _ { return proof_only(true) }
  proof fresh_are_valid(planner, events, until)
  expected = spared.advance(trimmed, until)

  proof fresh_events_stay(planner, events)
  proof_only(
    of_user(report.decisions, user) == of_user(expected.decisions, user)
      and digests_of(report, user) == digests_of(expected, user)
      and given.person(user).is_same_as(spared.person(user))
      and given.remembers_as(spared)
  )
}

// However often a new like or reply is in a batch, it's run once, and the report has a decision for
// its id. One from an earlier batch isn't run again, and any other event is run each time.
pub fn only_a_copy_is_ignored(
  edit planner: Planner,
  history: [Event],
  events: [Event],
  until: Time,
  event: Event,
) -> ProofOnly<Bool> {
  require events.has(event)
  proved require knows_of(planner, history)
  claim result

  spec before = planner
  spec times_run = planner.fresh(events).count_of(event)
  spec turn = planner.turn(event.user, events, until)
  report = planner.advance(events, until) catch _ { return proof_only(true) }
  proof fresh_events_count(before, events, event)
  proof arrivals_are_decided(turn, Entry(event), turn.entries.size)
  proof_only(
    if event.kind is not :like | :reply {
      times_run == events.count_of(event)
    } else if history.has(event) {
      times_run == 0
    } else {
      times_run == 1 and of_user(report.decisions, event.user).any(each => each.id == event.id)
    }
  )
}
