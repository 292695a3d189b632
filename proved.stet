// The rules in NOTES.md, as laws about the real planner. Each function makes the real calls, and is
// proved to return true for every planner, batch and user. proofs/posts.stet has those
// about posts, proofs/copies.stet those about copies, and proofs/steps.stet has some more.

part proofs/posts, proofs/copies, proofs/steps, proofs/rates, proofs/events

import ./core/codes { KindCode }
import ./core/copies { is_copy, without_copies }
import ./core/entry { Entry, entries_of }
import ./core/formats
import ./core/intake { Notification, no_post }
import ./core/limits { Limits }
import ./core/meter { Meter }
import ./core/policy { Policy, Refill, Time }
import ./core/queue { Item }
import ./core/report as reports { digests_of, of_user }
import ./core/seal
import ./core/turn as turns
import ./saveup {
  Decision, Event, NotificationId, Planner, PostId, Report, UserId, fresh_are_valid, turn_is_sound,
}

// What was waiting or has just arrived is either given a final decision or left waiting. Ids
// needn't be unique, so this counts those that have one id. A copy doesn't count again.
pub fn each_notification_has_one_outcome(
  edit planner: Planner,
  events: [Event],
  until: Time,
  user: UserId,
  id: NotificationId,
) -> ProofOnly<Bool> {
  require user < planner.user_count()
  claim result

  spec before = planner
  report = planner.advance(events, until) catch _ { return proof_only(true) }
  proof turn_is_sound(before, user, events, until)
  proof turns.nothing_is_lost(before.turn(user, events, until), id)
  proof same_notifications(before.fresh(events), user, id)
  proof_only(
    before.person(user).waiting.count(item => item.id == id) + before.fresh(events)
        .count(event => event.user == user and event.id == id and event.kind is :like | :reply)
      == of_user(report.decisions, user)
          .count(each => each.id == id and each.status is not :waiting)
        + planner.person(user).waiting.count(item => item.id == id)
  )
}

pub fn digests_have_just_what_is_reported_as_digested(
  edit planner: Planner,
  events: [Event],
  until: Time,
  user: UserId,
) -> ProofOnly<Bool> {
  require user < planner.user_count()
  claim result

  spec turn = planner.turn(user, events, until)
  report = planner.advance(events, until) catch _ { return proof_only(true) }
  proof turns.digests_match_decisions(turn, turn.entries.size)
  proof_only(
    turns.listings(digests_of(report, user)) == turns.digests_in(of_user(report.decisions, user))
  )
}

// `set_resume_time` claims to set `resume_time()`. Every other call claims to keep it, and so does
// a restart. So this holds of every batch until it's set again, whoever has been added since.
pub fn nothing_buzzes_in_quiet_hours_or_an_outage(
  edit planner: Planner,
  events: [Event],
  until: Time,
  user: UserId,
) -> ProofOnly<Bool> {
  require user < planner.user_count()
  claim result

  policy = planner.policy(user)
  spec resume_time = planner.resume_time()
  spec turn = planner.turn(user, events, until)
  report = planner.advance(events, until) catch _ { return proof_only(true) }
  proof turns.nothing_buzzes_in_quiet_hours(turn, policy, resume_time)
  proof turns.digests_match_decisions(turn, turn.entries.size)
  proof digests_are_listed(report, user)
  proof_only(
    (every each in report.decisions {
      if each.user == user and each.status is :sent | :digested {
        not policy.is_quiet(each.at) and each.at >= resume_time
      }
    })
      and every digest in report.digests {
        if digest.user == user { not policy.is_quiet(digest.at) and digest.at >= resume_time }
      }
  )
}

// Once a batch has run up to the present, no policy makes anything due or reported for an earlier
// time. No call takes `now` back, so the same holds after any more batches and changes.
pub fn a_new_policy_reports_nothing_for_the_past(
  edit planner: Planner,
  arrived: [Event],
  present: Time,
  changed: UserId,
  policy: Policy,
  events: [Event],
  until: Time,
  user: UserId,
) -> ProofOnly<Bool> {
  require changed < planner.user_count(), user < planner.user_count()
  claim result

  _ = planner.advance(arrived, present) catch _ { return proof_only(true) }
  planner.set_policy(changed, policy)
  if planner.next_due() is some(due) and due < present { return proof_only(false) }

  spec before = planner
  report = planner.advance(events, until) catch _ { return proof_only(true) }
  proof turn_is_sound(before, user, events, until)
  proof turns.nothing_is_backdated(before.turn(user, events, until))
  proof digests_are_listed(report, user)
  proof_only(
    (every each in report.decisions { each.user != user or each.at >= present })
      and every digest in report.digests { digest.user != user or digest.at >= present }
  )
}

// Each buzz uses up a refill's worth of what was left or has refilled since. What's left is never
// negative or more than the allowance, so this adds up over any number of batches.
pub fn no_report_overspends_the_allowance(
  edit planner: Planner,
  events: [Event],
  until: Time,
  user: UserId,
) -> ProofOnly<Bool> {
  require user < planner.user_count()
  claim result

  policy = planner.policy(user)
  spec before = planner
  report = planner.advance(events, until) catch _ { return proof_only(true) }
  proof turn_is_sound(before, user, events, until)
  proof turns.buzzes_are_paid_for(before.turn(user, events, until))
  proof turns.digests_match_decisions(
    before.turn(user, events, until),
    before.turn(user, events, until).entries.size,
  )
  spec buzz_count = of_user(report.decisions, user).count(each => each.status is :sent)
    + report.digests.count(digest => digest.user == user)
  spec had = before.person(user).meter.left(Limits(policy), before.now)
  spec left = planner.person(user).meter.left(Limits(policy), until)
  proof_only(
    buzz_count * policy.refill_every + left <= had + (until - before.now)
      and 0 <= left
      and had <= Int(policy.allowance) * policy.refill_every
  )
}

// However many likes arrive, alone or in digests, only a reply can use any of the reserve.
pub fn likes_never_use_the_reserve(
  edit planner: Planner,
  events: [Event],
  until: Time,
  user: UserId,
) -> ProofOnly<Bool> {
  require user < planner.user_count()
  proved require every event in events { event.user != user or event.kind is not :reply }
  proved require every item in planner.person(user).waiting { not item.is_reply() }
  claim result

  policy = planner.policy(user)
  spec before = planner
  _ = planner.advance(events, until) catch _ { return proof_only(true) }
  proof turn_is_sound(before, user, events, until)
  proof turns.likes_leave_the_reserve(
    before.turn(user, events, until),
    before.turn(user, events, until).entries.size + 1,
  )
  spec had = before.person(user).meter.left(Limits(policy), before.now)
  spec reserve = Int(min(policy.reserved, policy.allowance)) * policy.refill_every
  proof_only(planner.person(user).meter.left(Limits(policy), until) >= min(had, reserve))
}

// Cutting a batch in two leaves each user in the same state, and gives each final decision just as
// often. So do any number of cuts, since those can be made one at a time.
pub fn splitting_a_batch_changes_no_decision(
  planner: Planner,
  events: [Event],
  first_size: Size,
  cut: Time,
  until: Time,
  decision: Decision,
) -> ProofOnly<Bool> {
  require first_size <= events.size,
    decision.user < planner.user_count(),
    decision.status is not :waiting
  claim succeeds and result

  user = decision.user
  (early, late) = (events[..first_size], events[first_size..])
  var whole = copy planner, split = copy planner
  first = split.advance(early, cut) catch _ { return proof_only(true) }
  spec between = split
  second = split.advance(late, until) catch _ { return proof_only(true) }
  proof valid_batches_join(events, first_size, planner.user_count(), planner.now, cut, until)
  report = whole.advance(events, until)

  proof turn_is_sound(planner, user, early, cut)
  proof fresh_events_join(planner, between, early, late, until, user)
  prove every event: Event { split.remembers(event) == whole.remembers(event) }

  proof turns.cutting_changes_nothing(
    planner.turn(user, events, until),
    planner.turn(user, early, cut),
    between.turn(user, late, until),
    decision,
  )
  proof_only(
    split.person(user).is_same_as(whole.person(user))
      and split.remembers_as(whole)
      and of_user(first.decisions, user).count_of(decision)
          + of_user(second.decisions, user).count_of(decision)
        == of_user(report.decisions, user).count_of(decision)
  )
}

// What was saved is always loaded, and then any batch gives each user what it would have anyway.
pub fn a_restart_changes_no_decision(
  planner: Planner,
  events: [Event],
  until: Time,
  user: UserId,
) -> ProofOnly<Bool> {
  require user < planner.user_count()
  claim succeeds and result

  var kept = copy planner, restarted = Planner.load(planner.save())
  spec loaded = restarted
  expected = kept.advance(events, until) catch _ { return proof_only(loaded.is_like(planner)) }
  report = restarted.advance(events, until)

  proof turn_is_sound(planner, user, events, until)
  proof turn_is_sound(loaded, user, events, until)
  proof same_entries(planner, loaded, events, user)
  proof turns.expired_items_make_no_difference(
    planner.turn(user, events, until),
    loaded.turn(user, events, until),
  )
  proof_only(
    loaded.is_like(planner)
      and of_user(report.decisions, user) == of_user(expected.decisions, user)
      and digests_of(report, user) == digests_of(expected, user)
      and restarted.person(user).is_like(kept.person(user))
      and restarted.remembers_as(kept)
  )
}

pub fn a_state_with_a_changed_byte_is_refused(planner: Planner, at: Size, byte: u8) -> Bool {
  claim result

  var saved = planner.save()
  if at >= saved.size or saved[at] == byte { return true }
  proof formats.a_changed_byte_shows(saved, at, byte)
  saved[at] = byte
  _ = Planner.load(saved) catch _ { return true }
  false
}

// This covers bytes that are cut off, taken out or added anywhere after the seal's head.
pub fn a_shorter_or_longer_state_is_refused(planner: Planner, other: [u8]) -> Bool {
  claim result

  saved = planner.save()
  common = min(other.size, seal.head_size)
  if other.size == saved.size or other[..common] != saved[..common] { return true }
  _ = Planner.load(other) catch _ { return true }
  false
}

// An empty batch that ends at the due time or later is accepted, and reports something. Any other
// reports nothing.
pub fn the_timer_is_exact(edit planner: Planner, until: Time) -> Bool {
  claim succeeds and result

  spec before = planner
  is_due = planner.next_due() is some(due) and due <= until
  if until < planner.now { return not is_due }
  report = planner.advance([], until)
  prove every user: UserId {
    if user < before.user_count() {
      (of_user(report.decisions, user) != [])
          == (before.person(user).wake_time(before.now) <= until)
        and (of_user(report.decisions, user) != [] or digests_of(report, user) == [])
    }
  } by {
    turn_is_sound(before, user, [], until)
    if before.person(user).wake_time(before.now) <= until {
      turns.woken_turn(before.turn(user, [], until))
    } else {
      turns.idle_turn(before.turn(user, [], until))
    }
  }

  proof first_items_are_listed(report)
  if is_due {
    not report.decisions.is_empty()
  } else {
    report.decisions.is_empty() and report.digests.is_empty()
  }
}

// `ids_in` may panic for another report's digest, but never for one of its own.
pub fn a_report_lists_each_of_its_digests(report: Report, position: Size) -> Bool {
  require position < report.digests.size
  claim result
  claim never panics

  digest = report.digests[position]
  report.ids_in(digest).size == digest.size > 0
}
