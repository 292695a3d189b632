// The rules, as laws about the steps for one user, which `advance` is proved to follow. Each
// function takes the real steps, and is proved to return true for every policy, state and time.

part of proved

pub fn nothing_is_sent_in_quiet_hours(
  policy: Policy,
  resume_time: Time,
  edit meter: Meter,
  kind: KindCode,
  now: Time,
) -> ProofOnly<Bool> {
  claim result
  claim never panics

  reason = meter.arrive(Limits(policy, resume_time), kind, now)
  spec is_quiet = policy.is_quiet(now) or now < resume_time
  proof_only(
    (reason == codes.quiet_hours) == is_quiet and not (reason.is_for_sending() and is_quiet)
  )
}

pub fn no_digest_goes_out_in_quiet_hours(
  policy: Policy,
  resume_time: Time,
  edit meter: Meter,
  since: Time,
  now: Time,
) -> ProofOnly<Bool> {
  claim result
  claim never panics

  due = meter.catch_up(Limits(policy, resume_time), since, now)
  proof_only(due > now or (due >= since and due >= resume_time and not policy.is_quiet(due)))
}

// An event, and the resume time that held since the one before it.
pub data Step { kind: KindCode, at: Time, resume_time: Time }

// This holds from any state, and so for every stretch of time under one policy.
pub fn buzzes_stay_within_the_allowance(
  policy: Policy,
  edit meter: Meter,
  start: Time,
  steps: [Step],
) -> ProofOnly<Bool> {
  require every step in steps { start <= step.at }
  require every index in 1..steps.size { steps[index - 1].at <= steps[index].at }
  claim result
  claim never panics

  var limits = Limits(policy), now = start, buzz_count = 0
  for index, step in steps {
    invariant now == if index == 0 { start } else { steps[index - 1].at }
    invariant buzz_count == 0
      or start + buzz_count * limits.refill <= meter.full_at <= now + limits.capacity

    limits.resume_time = step.resume_time
    if meter.catch_up(limits, now, step.at) <= step.at { buzz_count += 1 }
    reason = meter.arrive(limits, step.kind, step.at)
    is_notification = step.kind == codes.like or step.kind == codes.reply
    if is_notification and reason.is_for_sending() { buzz_count += 1 }
    now = step.at
  }

  proof_only((buzz_count - policy.allowance) * policy.refill_every <= now - start)
}

// An event, or a change to another policy, which a caller makes by ending a batch at that time.
pub data Happening { kind: KindCode, at: Time, resume_time: Time, new_policy: Policy? }

// However often the policy changes, the user gets no more than they had room for at first, plus
// what the fastest of their refills would have added since. So a change never tops them up.
pub fn no_change_of_policy_adds_a_buzz(
  first: Policy,
  edit meter: Meter,
  start: Time,
  happenings: [Happening],
  fastest: Refill,
) -> ProofOnly<Bool> {
  require meter.is_possible(Limits(first), start), fastest <= first.refill_every
  require every each in happenings { start <= each.at }
  require every index in 1..happenings.size { happenings[index - 1].at <= happenings[index].at }
  require every each in happenings {
    if each.new_policy is some(policy) { fastest <= policy.refill_every }
  }

  claim result
  claim never panics

  var limits = Limits(first), now = start, buzz_count = 0
  spec var budget = Int(first.allowance) * fastest
  for index, each in happenings {
    invariant now == if index == 0 { start } else { happenings[index - 1].at }
    invariant 0 <= buzz_count <= 2 * index, fastest <= limits.refill, meter.is_possible(limits, now)
    invariant limits.has_whole_buzzes()
    invariant budget == (first.allowance - buzz_count) * fastest + (now - start)

    spec before = meter.left(limits, now)
    spec earlier_count = buzz_count
    limits.resume_time = each.resume_time
    if meter.catch_up(limits, now, each.at) <= each.at { buzz_count += 1 }
    reason = meter.arrive(limits, each.kind, each.at)
    is_notification = each.kind == codes.like or each.kind == codes.reply
    if is_notification and reason.is_for_sending() { buzz_count += 1 }

    spec after = meter.left(limits, each.at)
    spec buzzes = buzz_count - earlier_count
    proof spending(before, after, each.at - now, buzzes, limits.refill, budget, fastest)
    spec budget += each.at - now - buzzes * fastest
    now = each.at

    if each.new_policy is some(policy) {
      next = Limits(policy)
      meter.carry_over(limits, next, now)
      proof carrying(after, limits.refill, meter.left(next, now), next.refill, budget, fastest)
      limits = copy next
    }
  }

  proof_only((buzz_count - first.allowance) * fastest <= now - start)
}

// Nor does a change take away a buzz that the new allowance has room for.
pub fn a_change_of_policy_keeps_what_is_left(
  from: Policy,
  to: Policy,
  resume_time: Time,
  edit meter: Meter,
  now: Time,
) -> ProofOnly<Bool> {
  require meter.is_possible(Limits(from), now)
  claim result
  claim never panics

  spec before = meter.left(Limits(from), now)
  spec had = before / from.refill_every
  meter.carry_over(Limits(from, resume_time), Limits(to, resume_time), now)
  spec after = meter.left(Limits(to), now)
  proof if after < Limits(to).capacity {
    whole_buzzes_carry(before, from.refill_every, after, to.refill_every, had)
  }

  proof_only(after >= had * to.refill_every or after == Int(to.allowance) * to.refill_every)
}

pub fn a_like_leaves_room_for_the_reserved_replies(
  policy: Policy,
  resume_time: Time,
  edit meter: Meter,
  now: Time,
) -> Bool {
  claim result
  claim never panics

  limits = Limits(policy, resume_time)
  if not meter.arrive(limits, codes.like, now).is_for_sending() { return true }
  for sent in 0..Int(policy.reserved) {
    invariant meter.full_at + (policy.reserved - sent) * limits.refill <= now + limits.capacity

    if not meter.arrive(limits, codes.reply, now).is_for_sending() { return false }
  }

  true
}

// The same goes for a digest that has no reply in it.
pub fn a_digest_of_likes_leaves_room_for_the_reserved_replies(
  policy: Policy,
  resume_time: Time,
  edit meter: Meter,
  since: Time,
  now: Time,
) -> Bool {
  claim result
  claim never panics

  limits = Limits(policy, resume_time)
  replies_expire = meter.waiting_until(policy.lifetime, is_for_replies: true)
  due = meter.catch_up(limits, since, now)
  if due > now or due < replies_expire { return true }
  for sent in 0..Int(policy.reserved) {
    invariant meter.full_at + (policy.reserved - sent) * limits.refill <= due + limits.capacity

    if not meter.arrive(limits, codes.reply, due).is_for_sending() { return false }
  }

  true
}

// Holding everything back would satisfy the laws above, but not the next two.
pub fn a_rested_user_gets_a_like_at_once(
  policy: Policy,
  resume_time: Time,
  edit meter: Meter,
  now: Time,
) -> ProofOnly<Bool> {
  require meter.full_at <= now, meter.last_buzz <= now, policy.allowance > policy.reserved
  claim result
  claim never panics

  _ = meter.arrive(Limits(policy, resume_time), codes.visit, now)
  reason = meter.arrive(Limits(policy, resume_time), codes.like, now)
  proof_only(reason == codes.within_allowance or policy.is_quiet(now) or now < resume_time)
}

// If one of a kind is still waiting when a new one would be sent, its digest is due by then.
pub fn no_digest_is_late(
  policy: Policy,
  resume_time: Time,
  edit meter: Meter,
  is_reply: Bool,
  since: Time,
  now: Time,
) -> Bool {
  require since <= now
  claim result
  claim never panics

  limits = Limits(policy, resume_time)
  due = meter.digest_due(limits, since)
  is_waiting = now < meter.waiting_until(policy.lifetime, is_reply)
  reason = meter.arrive(limits, if is_reply { codes.reply } else { codes.like }, now)
  due <= now or not (is_waiting and reason.is_for_sending())
}

// Ending a batch at `cut` gives the same state and the same digest as running straight on to `now`.
// `splitting_a_batch_changes_no_decision` says nothing of digests, or of a meter that no planner
// has.
pub fn ending_a_batch_changes_nothing(
  policy: Policy,
  resume_time: Time,
  meter: Meter,
  since: Time,
  cut: Time,
  now: Time,
) -> Bool {
  require since <= cut <= now
  claim result
  claim never panics

  limits = Limits(policy, resume_time)
  var whole = copy meter, split = copy meter
  due = whole.catch_up(limits, since, now)
  first_due = split.catch_up(limits, since, cut)
  _ = split.arrive(limits, codes.tick, cut)
  second_due = split.catch_up(limits, cut, now)
  split == whole
    and if first_due <= cut { first_due == due and second_due > now } else { second_due == due }
}

// A busy user's run is held without taking these steps for each notification. Taking them for one
// more would have sent no digest, held it for the same reason, and left the run's end where it was.
pub fn a_run_is_held_as_the_steps_would_hold_it(
  policy: Policy,
  resume_time: Time,
  edit meter: Meter,
  since: Time,
  now: Time,
  later: Time,
  is_reply: Bool,
  is_later_reply: Bool,
) -> Bool {
  require since <= now <= later
  claim result
  claim never panics

  limits = Limits(policy, resume_time)
  _ = meter.catch_up(limits, since, now)
  reason = meter.arrive(limits, if is_reply { codes.reply } else { codes.like }, now)
  if reason.is_for_sending() or (is_later_reply and reason > codes.no_allowance) { return true }
  horizon = meter.holds_until(limits, reason, now)
  if later >= horizon { return true }

  meter.catch_up(limits, now, later) > later
    and meter.arrive(limits, if is_later_reply { codes.reply } else { codes.like }, later) == reason
    and meter.holds_until(limits, reason, later) == horizon
}
