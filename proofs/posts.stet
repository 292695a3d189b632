// The rules about posts, mutes and take-backs, as laws about the real planner.

part of proved

// The post was muted before the batch, or by the event just before the user's own from `from` up to
// `to`, and none of those unmutes it. They may be all the rest, and then it stays muted. Copies
// aren't counted among the user's own.
pub fn nothing_on_a_muted_post_gets_through(
  edit planner: Planner,
  events: [Event],
  until: Time,
  user: UserId,
  post: PostId,
  from: Size,
  to: Size,
) -> ProofOnly<Bool> {
  spec own = (old planner).fresh(events).filter(event => event.user == user)

  require user < planner.user_count(), post != no_post
  proved require from <= to <= own.size
  proved require if from == 0 {
    planner.person(user).muted.has(post)
  } else {
    own[from - 1].kind is :mute and own[from - 1].post == post
  }

  proved require every event in own[from..to] { event.kind is not :unmute or event.post != post }
  claim result

  spec before = planner
  spec turn = planner.turn(user, events, until)
  report = planner.advance(events, until) catch _ { return proof_only(true) }
  proof turn_is_sound(before, user, events, until)
  prove every step in from..to { turn.entries[step] == Entry(own[step]) }
  proof turns.stays_muted(turn, post, from, to)
  proof turns.no_digest_has_a_muted_post(turn, post, from, to, turn.entries.size)
  proof turns.muted_arrivals_expire(turn, turn.entries.size)
  proof_only(
    (every step in from..to {
      event = own[step]
      if event.kind is :like | :reply and event.post == post {
        of_user(report.decisions, user)
          .has(Decision { id: event.id, user, at: event.at, status: :expired, reason: :muted })
      }
    })
      and (every digest in digests_of(report, user) {
        if (from == 0 or own[from - 1].at < digest.at)
            and (to == own.size or digest.at < own[to].at) {
          every each in digest.notifications { each.post != post }
        }
      })
      and (to < own.size or planner.person(user).muted.has(post))
  )
}

// A batch can be cut so that a take-back arrives alone. Beside a planner that isn't given it, what
// it names has stopped waiting and is reported as taken back, and nothing else differs.
pub fn a_take_back_drops_just_what_it_names(planner: Planner, take_back: Event) -> ProofOnly<Bool> {
  require take_back.kind is :take_back,
    take_back.user < planner.user_count(),
    planner.now <= take_back.at
  claim succeeds and result

  Event { user, at, .. } = take_back
  var given = copy planner, spared = copy planner
  report = given.advance([take_back], at)
  expected = spared.advance([], at)

  spec (turn, other) = (planner.turn(user, [take_back], at), planner.turn(user, [], at))
  spec (decisions, waiting) = (of_user(report.decisions, user), spared.person(user).waiting)
  proof turn_is_sound(planner, user, [take_back], at)
  prove turn.entries == [Entry(take_back)], other == turns.Turn { ..turn, entries: [] }
  proof taking_back_changes_nothing_else(turn, other, take_back)

  proof_only(
    given.person(user).waiting == waiting.filter(item => not is_named(item, take_back))
      and decisions.filter(each => each.reason is :taken_back) == taken_back(waiting, take_back)
      and decisions.filter(each => each.reason is not :taken_back)
        == of_user(expected.decisions, user)
      and digests_of(report, user) == digests_of(expected, user)
  )
}

spec fn is_named(item: Item, take_back: Event) -> Bool {
  item.id == take_back.id and (take_back.post == 0 or item.post == take_back.post)
}

// A decision for each of these items that the take-back names.
spec fn taken_back(items: [Item], take_back: Event) -> [Decision] {
  Event { user, at, id, .. } = take_back
  items
    .filter(item => is_named(item, take_back))
    .map(_ => Decision { id, user, at, status: :expired, reason: :taken_back })
}

// Any take-back is the last event of a batch that's cut just after it. Unlike the law above, this
// allows other events before it, and any later `until`.
pub fn nothing_that_is_taken_back_goes_on_waiting(
  edit planner: Planner,
  events: [Event],
  until: Time,
  take_back: Event,
) -> ProofOnly<Bool> {
  require take_back.kind is :take_back,
    take_back.user < planner.user_count(),
    events.last() == take_back
  claim result

  user = take_back.user
  spec before = planner
  spec turn = planner.turn(user, events, until)
  _ = planner.advance(events, until) catch _ { return proof_only(true) }
  proof turn_is_sound(before, user, events, until)
  prove before.fresh(events) == before.fresh(events[..events.size - 1]) + [take_back]
  proof turns.nothing_taken_back_is_left(turn, take_back.id, take_back.post)
  proof_only(every item in planner.person(user).waiting { not is_named(item, take_back) })
}

// The next two laws follow a notification that's dropped, from when it arrives until then, beside a
// planner that was never given it. A batch can be cut so that it arrives alone, and then if it's
// not sent, it only adds its own decision, and itself to what's waiting.
pub fn a_notification_that_is_not_sent_changes_no_other(
  planner: Planner,
  event: Event,
) -> ProofOnly<Bool> {
  require event.kind is :like | :reply, event.user < planner.user_count(), planner.now <= event.at
  proved require not planner.remembers(event)
  claim succeeds and result

  user = event.user
  var given = copy planner, spared = copy planner
  report = given.advance([event], event.at)
  expected = spared.advance([], event.at)

  spec turn = planner.turn(user, [event], event.at)
  spec decision = turn.decision(event.id, turn.verdict(0))
  spec waiting = spared.person(user).waiting
  proof turn_is_sound(planner, user, [event], event.at)
  prove turn.entries == [Entry(event)]
  proof if decision.status is not :sent {
    turns.arriving_in_vain_changes_nothing(turn, planner.turn(user, [], event.at))
  }

  proof_only(
    of_user(report.decisions, user).last() == decision
      and (decision.status is :sent
        or (of_user(report.decisions, user) == of_user(expected.decisions, user) + [decision]
          and digests_of(report, user) == digests_of(expected, user)
          and given.person(user).waiting
            == waiting + (if decision.status is :waiting { [turn.item(0)] } else { [] })
          and given.person(user).is_like_but_for_waiting(spared.person(user))))
  )
}

// From then on, each batch in which it isn't digested gives both planners the same digests and the
// same other decisions. Once it has expired, they're alike again. Neither is given a copy that only
// the other knows for one.
pub fn a_notification_that_is_not_digested_changes_no_other(
  edit given: Planner,
  edit spared: Planner,
  events: [Event],
  until: Time,
  user: UserId,
  index: Size,
) -> ProofOnly<Bool> {
  require user < given.user_count(),
    given.user_count() == spared.user_count(),
    given.now == spared.now
  proved require index < given.person(user).waiting.size
  proved require spared.person(user).waiting == given.person(user).waiting.without(index)
  proved require given.person(user).is_like_but_for_waiting(spared.person(user))
  proved require every event in events {
    event.user != user or given.remembers(event) == spared.remembers(event)
  }

  claim succeeds and result

  spec before = (given, spared)
  spec turn = given.turn(user, events, until)
  spec item = turn.waiting[index]
  spec decision = turn.decision(item.id, turn.later_verdict(item))
  report = given.advance(events, until) catch _ { return proof_only(true) }
  expected = spared.advance(events, until)

  proof turn_is_sound(before.1, user, events, until)
  proof same_entries(before.0, before.1, events, user)
  proof if decision.status is not :digested {
    turns.waiting_in_vain_changes_nothing(turn, before.1.turn(user, events, until), index)
  }

  spec (decisions, others) = (of_user(report.decisions, user), of_user(expected.decisions, user))
  spec (waiting, rest) = (given.person(user).waiting, spared.person(user).waiting)
  spec earlier = turn.waiting[..index]
  proof_only(
    decision.status is :digested
      or (digests_of(report, user) == digests_of(expected, user)
        and given.person(user).is_like_but_for_waiting(spared.person(user))
        and if decision.status is :waiting {
          others == decisions and turns.is_all_but(rest, waiting, turn.kept(earlier).size, item)
        } else {
          rest == waiting
            and turns.is_all_but(others, decisions, turn.late_decisions(earlier).size, decision)
        })
  )
}

// `posts_in` claims to account for a digest's notifications. This says that each of those, and each
// that goes on waiting, has the post and the kind that it was passed in with.
pub fn each_notification_keeps_its_post(
  edit planner: Planner,
  events: [Event],
  until: Time,
  user: UserId,
  notification: Notification,
) -> ProofOnly<Bool> {
  require user < planner.user_count()
  claim result

  spec turn = planner.turn(user, events, until)
  spec fresh = planner.fresh(events)
  report = planner.advance(events, until) catch _ { return proof_only(true) }
  proof turns.nothing_is_made_up(turn, notification, turn.entries.size)
  proof same_arrivals(fresh, user, notification)
  proof_only(
    digests_of(report, user).sum(digest => digest.notifications.count_of(notification))
        + planner.person(user).waiting.count(item => item.notification() == notification)
      <= turn.waiting.count(item => item.notification() == notification)
        + fresh.count(event => is_arrival(event, user, notification))
  )
}

spec fn is_arrival(event: Event, user: UserId, notification: Notification) -> Bool {
  event.user == user
    and event.id == notification.id
    and event.post == notification.post
    and if notification.is_reply { event.kind is :reply } else { event.kind is :like }
}
