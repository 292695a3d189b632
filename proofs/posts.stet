// The rules about posts, mutes and take-backs, as laws about the real planner.

part of proved

// The post was muted before the batch, or by the event just before the user's own from `from` up to
// `to`, and none of those unmutes it. They may be all the rest, and then it stays muted.
pub fn nothing_on_a_muted_post_gets_through(
  edit planner: Planner,
  events: [Event],
  until: Time,
  user: UserId,
  post: PostId,
  from: Size,
  to: Size,
) -> ProofOnly<Bool> {
  spec own = events.filter(event => event.user == user)

  require user < planner.user_count(), post != no_post
  proved require from <= to <= own.size
  proved require if from == 0 {
    planner.person(user).muted.has(post)
  } else {
    own[from - 1].kind is :mute and own[from - 1].post == post
  }

  proved require every event in own[from..to] { event.kind is not :unmute or event.post != post }
  claim result

  spec before = planner
  spec turn = planner.turn(user, events, until)
  report = planner.advance(events, until) catch _ { return proof_only(true) }
  proof turn_is_sound(before, user, events, until)
  prove every step in from..to { turn.entries[step] == Entry(own[step]) }
  proof turns.stays_muted(turn, post, from, to)
  proof turns.no_digest_has_a_muted_post(turn, post, from, to, turn.entries.size)
  proof turns.muted_arrivals_expire(turn, turn.entries.size)
  proof_only(
    (every step in from..to {
      event = own[step]
      if event.kind is :like | :reply and event.post == post {
        of_user(report.decisions, user)
          .has(Decision { id: event.id, user, at: event.at, status: :expired, reason: :muted })
      }
    })
      and (every digest in digests_of(report, user) {
        if (from == 0 or own[from - 1].at < digest.at)
            and (to == own.size or digest.at < own[to].at) {
          every each in digest.notifications { each.post != post }
        }
      })
      and (to < own.size or planner.person(user).muted.has(post))
  )
}

// Any take-back is the last event of a batch that's cut just after it.
pub fn nothing_that_is_taken_back_goes_on_waiting(
  edit planner: Planner,
  events: [Event],
  until: Time,
  take_back: Event,
) -> ProofOnly<Bool> {
  require take_back.kind is :take_back,
    take_back.user < planner.user_count(),
    events.last() == take_back
  claim result

  user = take_back.user
  spec before = planner
  spec turn = planner.turn(user, events, until)
  _ = planner.advance(events, until) catch _ { return proof_only(true) }
  proof turn_is_sound(before, user, events, until)
  prove events == events[..events.size - 1] + [take_back]
  prove turn.entries.last() == Entry(take_back)
  proof turns.nothing_taken_back_is_left(turn, take_back.id)
  proof_only(every item in planner.person(user).waiting { item.id != take_back.id })
}

// `posts_in` claims to account for a digest's notifications. This says that each of those, and each
// that goes on waiting, has the post and the kind that it was passed in with.
pub fn each_notification_keeps_its_post(
  edit planner: Planner,
  events: [Event],
  until: Time,
  user: UserId,
  notification: Notification,
) -> ProofOnly<Bool> {
  require user < planner.user_count()
  claim result

  spec turn = planner.turn(user, events, until)
  report = planner.advance(events, until) catch _ { return proof_only(true) }
  proof turns.nothing_is_made_up(turn, notification, turn.entries.size)
  proof same_arrivals(events, user, notification)
  proof_only(
    digests_of(report, user).sum(digest => digest.notifications.count_of(notification))
        + planner.person(user).waiting.count(item => item.notification() == notification)
      <= turn.waiting.count(item => item.notification() == notification)
        + events.count(event => is_arrival(event, user, notification))
  )
}

spec fn is_arrival(event: Event, user: UserId, notification: Notification) -> Bool {
  event.user == user
    and event.id == notification.id
    and event.post == notification.post
    and if notification.is_reply { event.kind is :reply } else { event.kind is :like }
}
