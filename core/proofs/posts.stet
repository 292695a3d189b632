// Why a turn keeps the rules about posts, mutes and take-backs.

part of turn

pub spec fn Turn.is_muted_through(self, post: PostId, from: Int, to: Int) -> Bool {
  0 <= from <= to <= @entries.size and every step in from..=to { @has_muted(step, post) }
}

pub proof fn stays_muted(turn: Turn, post: PostId, from: Int, to: Int) {
  require 0 <= from <= to <= turn.entries.size, post != no_post
  require if from == 0 { turn.muted.has(post) } else { turn.request(from - 1) == :mute(post) }
  require every step in from..to { turn.request(step) != :unmute(post) }
  claim turn.is_muted_through(post, from, to)
  decreases to

  if from < to { stays_muted(turn, post, from, to - 1) }
}

pub proof fn muted_arrivals_expire(turn: Turn, count: Int) {
  require 0 <= count <= turn.entries.size
  claim every step in 0..count {
    if turn.is_muted(step) {
      turn.new_decisions(count).has(Decision {
        id: turn.entries[step].id(),
        user: turn.user,
        at: turn.at(step),
        status: :expired,
        reason: :muted,
      })
    }
  }

  if count > 0 { muted_arrivals_expire(turn, count - 1) }
}

// Whether this time is after the step before `from`, and before step `to`.
pub spec fn Turn.is_between(self, at: Time, from: Int, to: Int) -> Bool {
  (from == 0 or @since(from) < at) and (to == @entries.size or at < @at(to))
}

proof fn digest_is_outside(turn: Turn, step: Int, notification: Notification, from: Int, to: Int) {
  require turn.is_valid(), turn.is_muted_through(notification.post, from, to)
  require 0 <= step <= turn.entries.size, not turn.has_muted(step, notification.post)
  claim if turn.drop(step, notification) is none and turn.ending(step).status == codes.digested {
    not turn.is_between(turn.ending(step).at, from, to)
  }

  decreases turn.entries.size - step

  if step < from and not turn.is_ending(step) and turn.drop_at(step, notification) is none {
    digest_is_outside(turn, step + 1, notification, from, to)
  }
}

pub spec fn Turn.has_none_on(self, digests: [Bundle], post: PostId, from: Int, to: Int) -> Bool {
  every digest in digests {
    if @is_between(digest.at, from, to) {
      every each in digest.notifications { each.post != post }
    }
  }
}

proof fn no_late_digest_has_a_muted_post(
  turn: Turn,
  post: PostId,
  from: Int,
  to: Int,
  items: [Item],
) {
  require turn.is_valid(), turn.is_muted_through(post, from, to), turn.has_none_muted(0, items)
  claim turn.has_none_on(turn.late_digests(items), post, from, to)
  decreases items.size

  if items.last() is some(item) {
    no_late_digest_has_a_muted_post(turn, post, from, to, items[..items.size - 1])
    if item.post == post { digest_is_outside(turn, 0, item.notification(), from, to) }
  }
}

pub proof fn no_digest_has_a_muted_post(turn: Turn, post: PostId, from: Int, to: Int, count: Int) {
  require turn.is_valid(), turn.is_muted_through(post, from, to), 0 <= count <= turn.entries.size
  require every item in turn.waiting { not turn.muted.has(item.post) }
  claim turn.has_none_on(turn.digests_before(count), post, from, to)

  if count == 0 {
    no_late_digest_has_a_muted_post(turn, post, from, to, turn.waiting)
  } else {
    step = count - 1
    no_digest_has_a_muted_post(turn, post, from, to, step)
    if turn.is_digested(step) and turn.entries[step].post == post {
      digest_is_outside(turn, count, turn.entries[step].notification(), from, to)
    }
  }
}

pub proof fn nothing_taken_back_is_left(turn: Turn, id: NotificationId, post: PostId) {
  require turn.is_valid(), turn.request(turn.entries.size - 1) == :take_back(id, post)
  claim every item in turn.last_waiting() {
    item.id != id or (post != no_post and item.post != post)
  }

  queue_is_left_waiting(turn)
}

pub spec fn count_in(digests: [Bundle], notification: Notification) -> Int {
  digests.sum(digest => digest.notifications.count_of(notification))
}

proof fn one_more_counted(
  digests: [Bundle],
  at: Time,
  added: Notification,
  notification: Notification,
) {
  claim count_in(with_more(digests, at, [added]), notification)
    == count_in(digests, notification) + Int(added == notification)
}

proof fn no_item_is_made_up(turn: Turn, notification: Notification, items: [Item]) {
  claim count_in(turn.late_digests(items), notification)
      + turn.kept(items).count(item => item.notification() == notification)
    <= items.count(item => item.notification() == notification)
  decreases items.size

  if items.last() is some(item) {
    earlier = items[..items.size - 1]
    no_item_is_made_up(turn, notification, earlier)
  }
}

pub proof fn nothing_is_made_up(turn: Turn, notification: Notification, count: Int) {
  require 0 <= count <= turn.entries.size
  claim count_in(turn.digests_before(count), notification)
      + turn.waiting_before(count).count(item => item.notification() == notification)
    <= turn.waiting.count(item => item.notification() == notification)
      + turn.entries[..count].count(
        entry => entry.is_notification() and entry.notification() == notification
      )

  if count == 0 {
    no_item_is_made_up(turn, notification, turn.waiting)
  } else {
    step = count - 1
    nothing_is_made_up(turn, notification, step)
    one_more_counted(
      turn.digests_before(step),
      turn.verdict(step).at,
      turn.entries[step].notification(),
      notification,
    )
  }
}

// `turn` has one request, at its very end, and `other` is the same turn with none.
pub proof fn one_request_only_drops(turn: Turn, other: Turn, item: Item) {
  require turn.is_sound(), other == Turn { ..turn, entries: [] }
  require turn.entries.size == 1, turn.request(0) is not none, turn.at(0) == turn.until

  spec verdict = other.later_verdict(item)

  claim turn.later_verdict(item)
    == if verdict.status == codes.waiting and turn.drop_at(0, item.notification()) is some(drop) {
      Verdict { status: codes.expired, reason: drop.reason, at: turn.until }
    } else {
      verdict
    }

  (left, lifetime) = (turn.queue_before(1), turn.limits.lifetime)
  queue_goes_on(turn, 0)
  steps_agree(turn, 1)
  expiry_is_the_latest(turn.waiting, lifetime, true, turn.until)
  expiry_is_the_latest(left, lifetime, false, turn.until)
  expiry_is_the_latest(left, lifetime, true, turn.until)
  prove expiry(left, lifetime, false) <= expiry(turn.waiting, lifetime, false)
  prove expiry(left, lifetime, true) <= expiry(turn.waiting, lifetime, true)
  prove turn.due(0) == other.due(0)
  prove turn.due(0) <= turn.until or turn.due(1) > turn.until
}
