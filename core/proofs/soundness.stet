// Why a user's meter and queue still agree after a turn.

part of turn

// The second after the newest of these items was held, or the newest reply among them, or 0 if
// there's none.
pub spec fn held_before(items: [Item], is_for_replies: Bool) -> Int {
  claim 0 <= result <= policy.last_time + 1

  last = items.last() else return 0
  if last.is_reply() or not is_for_replies { return last.at + 1 }
  held_before(items[..items.size - 1], is_for_replies)
}

// When that item expires, or 0 if there's none.
pub spec fn expiry(items: [Item], lifetime: Span, is_for_replies: Bool) -> Int {
  after = held_before(items, is_for_replies)
  if after == 0 { 0 } else { after - 1 + lifetime }
}

pub spec fn of_kind(items: [Item], is_for_replies: Bool) -> [Item] {
  claim result == items.filter(item => item.is_reply() or not is_for_replies)

  last = items.last() else return []
  of_kind(items[..items.size - 1], is_for_replies)
    + if last.is_reply() or not is_for_replies { [last] } else { [] }
}

pub proof fn newest_of_kind(items: [Item], is_for_replies: Bool) {
  claim held_before(items, is_for_replies)
    == if of_kind(items, is_for_replies).last() is some(last) { last.at + 1 } else { 0 }
  decreases items.size

  if items.size > 0 { newest_of_kind(items[..items.size - 1], is_for_replies) }
}

// Whether the meter knows what's waiting. It may also remember what has expired by `now`.
pub spec fn agrees(meter: Meter, items: [Item], lifetime: Span, now: Time) -> Bool {
  max(meter.waiting_until(lifetime, false), now) == max(expiry(items, lifetime, false), now)
    and max(meter.waiting_until(lifetime, true), now) == max(expiry(items, lifetime, true), now)
}

// Whether the meter knows of just these items.
pub spec fn has_counted(meter: Meter, items: [Item]) -> Bool {
  meter.held_before == held_before(items, false)
    and meter.replies_held_before == held_before(items, true)
}

// Whether the meter knows what's waiting between batches. If a lifetime was cut, some of that may
// have outlived it, and then the meter still knows of it, in case the lifetime is put back.
pub spec fn is_counted_at(meter: Meter, items: [Item], lifetime: Span, now: Time) -> Bool {
  queue.is_in_order(items, now)
    and agrees(meter, items, lifetime, now)
    and (items.is_empty() or items[0].at + lifetime > now or has_counted(meter, items))
}

// What's true of every user between batches.
pub spec fn is_at_rest(meter: Meter, items: [Item], limits: Limits, now: Time) -> Bool {
  limits.has_whole_buzzes()
    and meter.is_possible(limits, now)
    and is_counted_at(meter, items, limits.lifetime, now)
}

pub spec fn Turn.is_sound(self) -> Bool {
  @is_valid() and is_at_rest(@meter, @waiting, @limits, @start)
}

pub proof fn ends_at_rest(turn: Turn) {
  require turn.is_sound()
  claim is_at_rest(turn.last_meter(), turn.last_waiting(), turn.limits, turn.until)

  buzzes_are_paid_for(turn)
  steps_agree(turn, turn.entries.size + 1)
  queue_is_left_waiting(turn)

  // Nothing that's left has outlived its lifetime.
  waiting_is_recent(turn, turn.entries.size)
}

// Whatever sets one of the meter's times is no older than the oldest item, and isn't from the
// future.
pub proof fn held_in_order(items: [Item], is_for_replies: Bool, now: Time) {
  require queue.is_in_order(items, now)

  spec after = held_before(items, is_for_replies)

  claim after == 0 or (items.size > 0 and items[0].at < after <= now + 1)

  decreases items.size

  if items.size > 0 { held_in_order(items[..items.size - 1], is_for_replies, now) }
}

proof fn expiry_is_bounded(items: [Item], lifetime: Span, is_for_replies: Bool, now: Time) {
  require every item in items { item.at <= now }
  claim expiry(items, lifetime, is_for_replies) <= now + lifetime
}

pub proof fn one_more_held(items: [Item], item: Item) {
  claim held_before(items + [item], false) == item.at + 1
  claim held_before(items + [item], true)
    == if item.is_reply() { item.at + 1 } else { held_before(items, true) }
}

proof fn survivors_are_in_order(turn: Turn, step: Int, items: [Item], now: Int) {
  require queue.is_in_order(items, now)
  claim queue.is_in_order(turn.survivors(step, items), now)
  decreases items.size

  if items.last() is some(last) {
    survivors_are_in_order(turn, step, items[..items.size - 1], last.at)
  }
}

// The meter needn't be told of what only grows too old.
proof fn survivors_agree(turn: Turn, step: Int, items: [Item], is_for_replies: Bool) {
  require queue.is_in_order(items, turn.at(step))
  require turn.request(step) is not some(:take_back(_, _) | :mute(_))

  spec lifetime = turn.limits.lifetime

  claim max(expiry(turn.survivors(step, items), lifetime, is_for_replies), turn.at(step))
    == max(expiry(items, lifetime, is_for_replies), turn.at(step))

  decreases items.size

  if items.last() is some(last) {
    earlier = items[..items.size - 1]
    survivors_agree(turn, step, earlier, is_for_replies)
  }
}

// At each step, the meter knows what's waiting.
proof fn steps_agree(turn: Turn, count: Int) {
  require turn.is_sound(), 0 <= count <= turn.entries.size + 1

  spec lifetime = turn.limits.lifetime

  claim queue.is_in_order(turn.queue_before(count), turn.since(count))
  claim agrees(turn.meter_before(count), turn.queue_before(count), lifetime, turn.since(count))

  if count > 0 {
    step = count - 1
    items = turn.queue_before(step)
    steps_agree(turn, step)
    queue_goes_on(turn, step)
    survivors_are_in_order(turn, step, items, turn.since(step))
    if turn.request(step) is not some(:take_back(_, _) | :mute(_)) {
      survivors_agree(turn, step, items, false)
      survivors_agree(turn, step, items, true)
      left = if turn.is_ending(step) { [] } else { turn.survivors(step, items) }
      expiry_is_bounded(left, lifetime, false, turn.at(step))
      expiry_is_bounded(left, lifetime, true, turn.at(step))
    }
  }
}

// When the next digest or expiry is due, or `not_ever`.
pub spec fn wake_time_of(meter: Meter, items: [Item], limits: Limits, now: Time) -> Int {
  if items.is_empty() {
    not_ever
  } else {
    min(meter.digest_due(limits, now), items[0].at + limits.lifetime)
  }
}

// Without a digest or a visit, what isn't too old goes on waiting.
pub proof fn all_are_kept(turn: Turn, items: [Item]) {
  require turn.is_plain(), turn.ending(0).status == codes.waiting
  require every item in items { item.at + turn.limits.lifetime > turn.until }
  claim turn.kept(items) == items, turn.late_decisions(items) == [], turn.late_digests(items) == []
  decreases items.size

  ending_is_in_range(turn, 0)
  if items.size > 0 { all_are_kept(turn, items[..items.size - 1]) }
}

// A user who has no events and nothing due can be left alone.
pub proof fn idle_turn(turn: Turn) {
  spec wake_time = wake_time_of(turn.meter, turn.waiting, turn.limits, turn.start)

  require turn.is_sound(), turn.entries.is_empty(), wake_time > turn.until

  claim turn.last_meter() == turn.meter, turn.last_waiting() == turn.waiting
  claim turn.decisions() == [], turn.digests() == []
  claim wake_time_of(turn.meter, turn.waiting, turn.limits, turn.until) == wake_time

  prove turn.due(0) > turn.until
  all_are_kept(turn, turn.waiting)
}

// One who has something due gets a decision.
pub proof fn woken_turn(turn: Turn) {
  require turn.is_sound(), turn.entries.is_empty()
  require wake_time_of(turn.meter, turn.waiting, turn.limits, turn.start) <= turn.until
  claim turn.decisions() != []
}

// Whether the meters differ only in notifications that have expired by `now`.
spec fn are_alike(meter: Meter, other: Meter, lifetime: Span, now: Time) -> Bool {
  meter.has_spent_as(other)
    and max(meter.waiting_until(lifetime, false), now)
      == max(other.waiting_until(lifetime, false), now)
    and max(meter.waiting_until(lifetime, true), now)
      == max(other.waiting_until(lifetime, true), now)
}

// Whether they differ only in their meters, and the order of their muted posts.
pub spec fn Turn.is_like(self, other: Turn) -> Bool {
  other == Turn { ..self, meter: other.meter, muted: other.muted }
    and every post: PostId { @muted.has(post) == other.muted.has(post) }
}

spec fn are_twins(turn: Turn, other: Turn) -> Bool {
  turn.is_valid()
    and turn.is_like(other)
    and are_alike(turn.meter, other.meter, turn.limits.lifetime, turn.start)
}

pub proof fn expired_items_make_no_difference(turn: Turn, other: Turn) {
  require turn.is_sound(),
    other.is_sound(),
    turn.is_like(other),
    turn.meter.has_spent_as(other.meter)
  claim other.decisions() == turn.decisions(), other.last_waiting() == turn.last_waiting()
  claim other.digests() == turn.digests(), other.last_meter().has_spent_as(turn.last_meter())
  claim have_same_mutes(turn, turn.entries.size, other, turn.entries.size)

  twins_step_alike(turn, other, turn.entries.size)
  prove every step in 0..=turn.entries.size { are_steps_alike(turn, other, step) } by {
    twins_step_alike(turn, other, step)
  }

  twins_keep_alike(turn, other, turn.waiting)
  twins_decide_alike(turn, other, turn.entries.size)
}

proof fn one_step_alike(
  meter: Meter,
  other: Meter,
  limits: Limits,
  since: Time,
  kind: KindCode,
  now: Time,
) {
  require are_alike(meter, other, limits.lifetime, since), since <= now
  claim meter.digest_due(limits, since) == other.digest_due(limits, since)
  claim reason_for(meter, limits, since, kind, now) == reason_for(other, limits, since, kind, now)
  claim are_alike(
    stepped(meter, limits, since, kind, now),
    stepped(other, limits, since, kind, now),
    limits.lifetime,
    now,
  )
}

spec fn are_twins_before(turn: Turn, other: Turn, step: Int) -> Bool {
  are_alike(
    turn.meter_before(step),
    other.meter_before(step),
    turn.limits.lifetime,
    turn.since(step),
  )
    and turn.queue_before(step) == other.queue_before(step)
    and have_same_mutes(turn, step, other, step)
}

proof fn twins_step_alike(turn: Turn, other: Turn, step: Int) {
  require are_twins(turn, other), step >= 0
  claim are_twins_before(turn, other, step), are_twins_before(turn, other, step + 1)
  claim turn.due(step) == other.due(step), are_decided_alike(turn, step, other, step)

  if step > 0 { twins_step_alike(turn, other, step - 1) }
  same_mutes_next(turn, step, other, step)
  one_step_alike(
    turn.meter_before(step),
    other.meter_before(step),
    turn.limits,
    turn.since(step),
    turn.kind(step),
    turn.at(step),
  )
}

// Whether the two have the same events, and each step comes to the same, whatever was waiting.
spec fn go_alike(turn: Turn, other: Turn) -> Bool {
  other == Turn { ..turn, meter: other.meter, waiting: other.waiting, muted: other.muted }
    and every step in 0..=turn.entries.size { are_steps_alike(turn, other, step) }
}

spec fn are_steps_alike(turn: Turn, other: Turn, step: Int) -> Bool {
  are_decided_alike(turn, step, other, step)
    and (turn.due(step) == other.due(step) or min(turn.due(step), other.due(step)) > turn.at(step))
}

proof fn twins_end_alike(turn: Turn, other: Turn, step: Int, notification: Notification) {
  require go_alike(turn, other), step >= 0
  claim turn.ending(step) == other.ending(step)
  claim turn.drop(step, notification) == other.drop(step, notification)
  decreases turn.entries.size + 1 - step

  if step <= turn.entries.size { twins_end_alike(turn, other, step + 1, notification) }
}

proof fn twins_keep_alike(turn: Turn, other: Turn, items: [Item]) {
  require go_alike(turn, other)
  claim turn.kept(items) == other.kept(items),
    turn.late_decisions(items) == other.late_decisions(items),
    turn.late_digests(items) == other.late_digests(items)
  decreases items.size

  if items.last() is some(item) {
    twins_keep_alike(turn, other, items[..items.size - 1])
    twins_end_alike(turn, other, 0, item.notification())
  }
}

proof fn twins_decide_alike(turn: Turn, other: Turn, count: Int) {
  require go_alike(turn, other), 0 <= count <= turn.entries.size
  require turn.late_digests(turn.waiting) == other.late_digests(other.waiting)
  claim turn.held(count) == other.held(count),
    turn.new_decisions(count) == other.new_decisions(count),
    turn.digests_before(count) == other.digests_before(count)

  if count > 0 {
    twins_decide_alike(turn, other, count - 1)
    twins_end_alike(turn, other, count, turn.entries[count - 1].notification())
  }
}
