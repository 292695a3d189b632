// Why a turn's decisions keep the rules.

part of turn

pub proof fn nothing_is_lost(turn: Turn, id: NotificationId) {
  require turn.is_valid()
  claim turn.waiting.count(item => item.id == id)
      + turn.entries.count(entry => entry.id() == id and entry.is_notification())
    == turn.decisions().count(each => each.id == id and each.status is not :waiting)
      + turn.last_waiting().count(item => item.id == id)

  claim turn.decisions().count(each => each.id == id and each.status is :waiting)
    == turn.held(turn.entries.size).count(item => item.id == id)

  no_item_is_lost(turn, turn.waiting, id)
  no_entry_is_lost(turn, turn.entries.size, id)
}

proof fn no_item_is_lost(turn: Turn, items: [Item], id: NotificationId) {
  claim items.count(item => item.id == id)
    == turn.late_decisions(items).count(each => each.id == id and each.status is not :waiting)
      + turn.kept(items).count(item => item.id == id)

  claim turn.late_decisions(items).count(each => each.id == id and each.status is :waiting) == 0
  decreases items.size

  if items.size > 0 { no_item_is_lost(turn, items[..items.size - 1], id) }
}

proof fn no_entry_is_lost(turn: Turn, count: Int, id: NotificationId) {
  require turn.is_valid(), 0 <= count <= turn.entries.size
  claim turn.entries[..count].count(entry => entry.id() == id and entry.is_notification())
    == turn.new_decisions(count).count(each => each.id == id and each.status is not :waiting)
      + turn.held(count).count(item => item.id == id)

  claim turn.new_decisions(count).count(each => each.id == id and each.status is :waiting)
    == turn.held(count).count(item => item.id == id)

  if count > 0 { no_entry_is_lost(turn, count - 1, id) }
}

// A user's digests have just the notifications that are reported as digested.
pub proof fn digests_match_decisions(turn: Turn, count: Int) {
  require 0 <= count <= turn.entries.size
  claim listings(turn.digests_before(count))
    == digests_in(turn.late_decisions(turn.waiting) + turn.new_decisions(count))

  if count == 0 {
    late_digests_match(turn, turn.waiting)
  } else {
    step = count - 1
    digests_match_decisions(turn, step)
    one_more_listed(
      turn.digests_before(step),
      turn.verdict(step).at,
      turn.entries[step].notification(),
    )
  }
}

proof fn late_digests_match(turn: Turn, items: [Item]) {
  claim listings(turn.late_digests(items)) == digests_in(turn.late_decisions(items))
  decreases items.size

  if items.last() is some(item) {
    earlier = items[..items.size - 1]
    late_digests_match(turn, earlier)
  }
}

proof fn one_more_listed(digests: [Bundle], at: Time, added: Notification) {
  claim listings(with_more(digests, at, [added])) == with_id(listings(digests), at, added.id)
}

pub proof fn nothing_is_backdated(turn: Turn) {
  require turn.is_valid()
  claim every each in turn.decisions() { each.at >= turn.start }
  claim every digest in turn.digests() { digest.at >= turn.start }

  no_item_is_backdated(turn, turn.waiting)
  no_entry_is_backdated(turn, turn.entries.size)
}

proof fn no_item_is_backdated(turn: Turn, items: [Item]) {
  require turn.is_valid()
  claim every each in turn.late_decisions(items) { each.at >= turn.start }
  claim every digest in turn.late_digests(items) { digest.at >= turn.start }
  decreases items.size

  if items.last() is some(item) {
    no_item_is_backdated(turn, items[..items.size - 1])
    ending_is_in_range(turn, 0)
    drop_is_in_range(turn, 0, item.notification())
  }
}

proof fn no_entry_is_backdated(turn: Turn, count: Int) {
  require turn.is_valid(), 0 <= count <= turn.entries.size
  claim every each in turn.new_decisions(count) { each.at >= turn.start }
  claim every digest in turn.digests_before(count) { digest.at >= turn.start }

  if count == 0 {
    no_item_is_backdated(turn, turn.waiting)
  } else {
    no_entry_is_backdated(turn, count - 1)
    ending_is_in_range(turn, count)
    drop_is_in_range(turn, count, turn.entries[count - 1].notification())
  }
}

// Whether this time is outside both the user's quiet hours and the outage.
pub spec fn is_awake(at: Int, policy: Policy, resume_time: Time) -> Bool {
  not policy.is_quiet(at) and at >= resume_time
}

pub spec fn buzzes_while_awake(decisions: [Decision], policy: Policy, resume_time: Time) -> Bool {
  every each in decisions {
    if each.status is :sent | :digested { is_awake(each.at, policy, resume_time) }
  }
}

pub proof fn nothing_buzzes_in_quiet_hours(turn: Turn, policy: Policy, resume_time: Time) {
  require turn.limits == Limits(policy, resume_time)
  claim buzzes_while_awake(turn.decisions(), policy, resume_time)
  claim every digest in digests_in(turn.decisions()) { is_awake(digest.at, policy, resume_time) }

  late_decisions_are_awake(turn, policy, resume_time, turn.waiting)
  new_decisions_are_awake(turn, policy, resume_time, turn.entries.size)
  digests_are_awake(turn.decisions(), policy, resume_time)
}

proof fn step_is_awake(
  meter: Meter,
  policy: Policy,
  resume_time: Time,
  since: Time,
  kind: KindCode,
  now: Time,
) {
  spec due = meter.digest_due(Limits(policy, resume_time), since)

  claim if due <= now { is_awake(due, policy, resume_time) }
  claim if reason_for(meter, Limits(policy, resume_time), since, kind, now).is_for_sending() {
    is_awake(now, policy, resume_time)
  }
}

proof fn ending_is_awake(turn: Turn, policy: Policy, resume_time: Time, step: Int) {
  require turn.limits == Limits(policy, resume_time)
  claim if turn.ending(step).status == codes.digested {
    is_awake(turn.ending(step).at, policy, resume_time)
  }

  claim turn.ending(step).status != codes.sent
  decreases turn.entries.size + 1 - step

  if step <= turn.entries.size { ending_is_awake(turn, policy, resume_time, step + 1) }
}

proof fn late_decisions_are_awake(turn: Turn, policy: Policy, resume_time: Time, items: [Item]) {
  require turn.limits == Limits(policy, resume_time)
  claim buzzes_while_awake(turn.late_decisions(items), policy, resume_time)
  decreases items.size

  ending_is_awake(turn, policy, resume_time, 0)
  if items.size > 0 {
    late_decisions_are_awake(turn, policy, resume_time, items[..items.size - 1])
  }
}

proof fn new_decisions_are_awake(turn: Turn, policy: Policy, resume_time: Time, count: Int) {
  require turn.limits == Limits(policy, resume_time)
  claim buzzes_while_awake(turn.new_decisions(count), policy, resume_time)

  if count > 0 {
    step = count - 1
    new_decisions_are_awake(turn, policy, resume_time, step)
    ending_is_awake(turn, policy, resume_time, count)
    step_is_awake(
      turn.meter_before(step),
      policy,
      resume_time,
      turn.since(step),
      turn.kind(step),
      turn.at(step),
    )
  }
}

proof fn digests_are_awake(decisions: [Decision], policy: Policy, resume_time: Time) {
  require buzzes_while_awake(decisions, policy, resume_time)
  claim every digest in digests_in(decisions) { is_awake(digest.at, policy, resume_time) }
  decreases decisions.size

  if decisions.size > 0 {
    digests_are_awake(decisions[..decisions.size - 1], policy, resume_time)
  }
}

pub spec fn buzz_count(decisions: [Decision]) -> Int {
  decisions.count(each => each.status is :sent) + digests_in(decisions).size
}

// Each buzz is paid for, from what was left at the start or has refilled since.
pub proof fn buzzes_are_paid_for(turn: Turn) {
  require turn.is_valid(),
    turn.limits.has_whole_buzzes(),
    turn.meter.is_possible(turn.limits, turn.start)

  spec left = turn.last_meter().left(turn.limits, turn.until)

  claim turn.last_meter().is_possible(turn.limits, turn.until)
  claim buzz_count(turn.decisions()) * turn.limits.refill + left
    <= turn.meter.left(turn.limits, turn.start) + (turn.until - turn.start)

  steps_are_paid_for(turn, turn.entries.size + 1)
  decisions_have_steps(turn, turn.entries.size)
}

spec fn Turn.buzzes_before(self, count: Int) -> Int {
  if count <= 0 { return 0 }
  step = count - 1
  @buzzes_before(step)
    + Int(@due(step) <= @at(step))
    + Int(@kind(step) <= codes.reply and @reason(step).is_for_sending())
}

proof fn steps_are_paid_for(turn: Turn, count: Int) {
  require turn.is_valid(),
    turn.limits.has_whole_buzzes(),
    turn.meter.is_possible(turn.limits, turn.start),
    count >= 0
  claim turn.meter_before(count).is_possible(turn.limits, turn.since(count))
  claim turn.buzzes_before(count) * turn.limits.refill
      + turn.meter_before(count).left(turn.limits, turn.since(count))
    <= turn.meter.left(turn.limits, turn.start) + (turn.since(count) - turn.start)

  if count > 0 {
    step = count - 1
    steps_are_paid_for(turn, step)
  }
}

// Whether these decisions have no more buzzes than the steps so far, but for a digest that's next.
spec fn has_steps(turn: Turn, decisions: [Decision], step: Int) -> Bool {
  buzz_count(decisions) <= turn.buzzes_before(step)
    or (buzz_count(decisions) == turn.buzzes_before(step) + 1
      and turn.ending(step).status == codes.digested
      and digests_in(decisions).last() is some(last)
      and last.at == turn.ending(step).at)
}

proof fn late_decisions_have_steps(turn: Turn, items: [Item]) {
  require turn.is_valid()
  claim has_steps(turn, turn.late_decisions(items), 0)
  decreases items.size

  ending_is_in_range(turn, 0)
  if items.last() is some(item) {
    earlier = items[..items.size - 1]
    late_decisions_have_steps(turn, earlier)
  }
}

proof fn decisions_have_steps(turn: Turn, count: Int) {
  require turn.is_valid(), 0 <= count <= turn.entries.size

  spec late = turn.late_decisions(turn.waiting)

  claim has_steps(turn, late + turn.new_decisions(count), count)

  if count == 0 {
    late_decisions_have_steps(turn, turn.waiting)
  } else {
    step = count - 1
    decisions_have_steps(turn, step)
    ending_is_in_range(turn, count)
  }
}

// Whether the user has as much of their reserve at `now` as they had when the turn began.
spec fn keeps_reserve(turn: Turn, meter: Meter, now: Time) -> Bool {
  reserve = turn.limits.capacity - turn.limits.like_capacity
  meter.left(turn.limits, now) >= min(turn.meter.left(turn.limits, turn.start), reserve)
}

pub proof fn likes_leave_the_reserve(turn: Turn, count: Int) {
  require turn.is_sound(), count >= 0
  require every item in turn.waiting { not item.is_reply() }
  require every entry in turn.entries { entry.kind() != codes.reply }
  claim keeps_reserve(turn, turn.meter_before(count), turn.since(count))
  claim turn.meter_before(count).waiting_until(turn.limits.lifetime, true) <= turn.since(count)
  claim every item in turn.queue_before(count) { not item.is_reply() }

  if count > 0 { likes_leave_the_reserve(turn, count - 1) }

  no_reply_is_waiting(turn.queue_before(count), turn.limits.lifetime)
}

proof fn no_reply_is_waiting(items: [Item], lifetime: Span) {
  require every item in items { not item.is_reply() }
  claim expiry(items, lifetime, true) == 0
}
