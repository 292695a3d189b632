// Why a notification that's never sent or digested makes no difference to the others.

part of turn

// Whether `other` is this turn without `item`, which is waiting and won't be digested.
spec fn lacks_one(turn: Turn, other: Turn, item: Item) -> Bool {
  turn.is_sound()
    and other.is_sound()
    and Turn { ..turn, waiting: other.waiting }.is_like(other)
    and turn.meter.has_spent_as(other.meter)
    and lacks_only(turn, other, 0, item)
}

// Whether both have the same items waiting before this step, unless it's one that no digest will
// have.
spec fn lacks_only(turn: Turn, other: Turn, step: Int, item: Item) -> Bool {
  (every each in other.queue_before(step) { turn.queue_before(step).has(each) })
    and every each in turn.queue_before(step) {
      other.queue_before(step).has(each) or (each == item and turn.passes_over(step, item))
    }
}

spec fn Turn.passes_over(self, step: Int, item: Item) -> Bool {
  @drop(step, item.notification()) is not none
    or @ending(step).status != codes.digested
    or item.at + @limits.lifetime <= @ending(step).at
}

proof fn expiry_is_the_latest(items: [Item], lifetime: Span, is_for_replies: Bool, now: Time) {
  require queue.is_in_order(items, now)

  spec latest = expiry(items, lifetime, is_for_replies)

  claim every item in items {
    if item.is_reply() or not is_for_replies { item.at + lifetime <= latest }
  }

  claim latest == 0 or any item in items {
    (item.is_reply() or not is_for_replies) and item.at + lifetime == latest
  }

  decreases items.size

  if items.size > 0 {
    expiry_is_the_latest(items[..items.size - 1], lifetime, is_for_replies, now)
  }
}

// Whether the meter knows of what `other` does, and perhaps of one more that expires by `limit`.
spec fn knows_more(meter: Meter, other: Meter, lifetime: Span, since: Time, limit: Int) -> Bool {
  meter.has_spent_as(other)
    and other.waiting_until(lifetime, false) <= max(meter.waiting_until(lifetime, false), since)
    and other.waiting_until(lifetime, true) <= max(meter.waiting_until(lifetime, true), since)
    and meter.waiting_until(lifetime, false)
      <= max(max(other.waiting_until(lifetime, false), since), limit)
    and meter.waiting_until(lifetime, true)
      <= max(max(other.waiting_until(lifetime, true), since), limit)
}

proof fn one_step_without(
  meter: Meter,
  other: Meter,
  limits: Limits,
  since: Time,
  kind: KindCode,
  now: Time,
  limit: Int,
) {
  spec due = meter.digest_due(limits, since)

  require limits.has_whole_buzzes(),
    knows_more(meter, other, limits.lifetime, since, limit),
    due > now or due >= limit

  claim due == other.digest_due(limits, since) or min(due, other.digest_due(limits, since)) > now
  claim reason_for(meter, limits, since, kind, now) == reason_for(other, limits, since, kind, now)
  claim stepped(meter, limits, since, kind, now)
    .has_spent_as(stepped(other, limits, since, kind, now))
}

proof fn who_survives(turn: Turn, step: Int, items: [Item]) {
  claim every item in items {
    if turn.survives(step, item) { turn.survivors(step, items).has(item) }
  }

  decreases items.size

  if items.size > 0 { who_survives(turn, step, items[..items.size - 1]) }
}

spec fn is_without_before(turn: Turn, other: Turn, step: Int, item: Item) -> Bool {
  turn.meter_before(step).has_spent_as(other.meter_before(step))
    and have_same_mutes(turn, step, other, step)
    and lacks_only(turn, other, step, item)
}

proof fn meter_knows_more(turn: Turn, other: Turn, step: Int, item: Item) {
  require lacks_one(turn, other, item),
    0 <= step <= turn.entries.size,
    is_without_before(turn, other, step, item)

  spec lifetime = turn.limits.lifetime
  spec limit = if turn.passes_over(step, item) { item.at + lifetime } else { 0 }

  claim knows_more(
    turn.meter_before(step),
    other.meter_before(step),
    lifetime,
    turn.since(step),
    limit,
  )

  steps_agree(turn, step)
  steps_agree(other, step)
  expiry_is_the_latest(turn.queue_before(step), lifetime, true, turn.since(step))
  expiry_is_the_latest(other.queue_before(step), lifetime, true, turn.since(step))
}

proof fn steps_go_without(turn: Turn, other: Turn, step: Int, item: Item) {
  require lacks_one(turn, other, item), 0 <= step <= turn.entries.size
  claim is_without_before(turn, other, step, item), is_without_before(turn, other, step + 1, item)
  claim are_steps_alike(turn, other, step)

  if step > 0 { steps_go_without(turn, other, step - 1, item) }
  meter_knows_more(turn, other, step, item)
  same_mutes_next(turn, step, other, step)
  one_step_without(
    turn.meter_before(step),
    other.meter_before(step),
    turn.limits,
    turn.since(step),
    turn.kind(step),
    turn.at(step),
    if turn.passes_over(step, item) { item.at + turn.limits.lifetime } else { 0 },
  )

  prove are_steps_alike(turn, other, step)
  queue_goes_on(turn, step)
  queue_goes_on(other, step)
  same_survivors(turn, step, other, step, other.queue_before(step))
  who_survives(turn, step, turn.queue_before(step))
  who_survives(turn, step, other.queue_before(step))
  prove if turn.passes_over(step, item) and not turn.is_ending(step) and turn.survives(step, item) {
    turn.passes_over(step + 1, item)
  }

  prove lacks_only(turn, other, step + 1, item)
}

proof fn late_digests_skip(turn: Turn, earlier: [Item], item: Item, later: [Item]) {
  require turn.later_verdict(item).status != codes.digested
  claim turn.late_digests(earlier + [item] + later) == turn.late_digests(earlier + later)
  decreases later.size

  if later.size > 0 {
    late_digests_skip(turn, earlier, item, later[..later.size - 1])
  }
}

pub proof fn waiting_in_vain_changes_nothing(turn: Turn, other: Turn, index: Int) {
  require turn.is_sound(), other.is_sound(), 0 <= index < turn.waiting.size

  spec item = turn.waiting[index]
  spec earlier = turn.waiting[..index]
  spec verdict = turn.later_verdict(item)

  require Turn { ..turn, waiting: turn.waiting.without(index) }.is_like(other)
  require turn.meter.has_spent_as(other.meter), verdict.status != codes.digested

  claim other.digests() == turn.digests(), other.last_meter().has_spent_as(turn.last_meter())
  claim have_same_mutes(turn, turn.entries.size, other, turn.entries.size)
  claim if verdict.status == codes.waiting {
    other.decisions() == turn.decisions()
      and is_all_but(other.last_waiting(), turn.last_waiting(), turn.kept(earlier).size, item)
  } else {
    other.last_waiting() == turn.last_waiting()
      and is_all_but(
        other.decisions(),
        turn.decisions(),
        turn.late_decisions(earlier).size,
        turn.decision(item.id, verdict),
      )
  }

  later = turn.waiting[index + 1..]
  prove turn.waiting == earlier + [item] + later, other.waiting == earlier + later
  prove every step in 0..=turn.entries.size { are_steps_alike(turn, other, step) } by {
    steps_go_without(turn, other, step, item)
  }

  steps_go_without(turn, other, turn.entries.size, item)
  twins_keep_alike(turn, other, other.waiting)
  late_digests_skip(turn, earlier, item, later)
  twins_decide_alike(turn, other, turn.entries.size)
  late_and_kept_join(turn, earlier, later)
  late_and_kept_join(turn, earlier + [item], later)
  one_more_item(turn, earlier, item)
}

// Whether `rest` is `all` without this one, which is at `index`.
pub spec fn is_all_but<T: Exact>(rest: [T], all: [T], index: Int, one: T) -> Bool {
  0 <= index < all.size and identical(all[index], one) and identical(rest, all.without(index))
}

// `turn` has one notification, at its very end, and `other` is the same turn with none.
pub proof fn arriving_in_vain_changes_nothing(turn: Turn, other: Turn) {
  require turn.is_sound(), other == Turn { ..turn, entries: [] }
  require turn.entries.size == 1, turn.entries[0].is_notification(), turn.at(0) == turn.until
  require turn.verdict(0).status != codes.sent

  claim turn.decisions()
    == other.decisions() + [turn.decision(turn.entries[0].id(), turn.verdict(0))]
  claim turn.last_waiting()
    == other.last_waiting()
      + if turn.verdict(0).status == codes.waiting { [turn.item(0)] } else { [] }
  claim other.digests() == turn.digests(), other.last_meter().has_spent_as(turn.last_meter())
  claim have_same_mutes(turn, 1, other, 0)

  prove turn.due(1) > turn.until
  prove turn.ending(0) == other.ending(0), not turn.can_drop(), not other.can_drop()

  same_endings_keep_alike(turn, other, turn.waiting)
}

proof fn same_endings_keep_alike(turn: Turn, other: Turn, items: [Item]) {
  require other == Turn { ..turn, entries: [] },
    turn.ending(0) == other.ending(0),
    not turn.can_drop()
  claim turn.kept(items) == other.kept(items),
    turn.late_decisions(items) == other.late_decisions(items),
    turn.late_digests(items) == other.late_digests(items)
  decreases items.size

  if items.size > 0 {
    same_endings_keep_alike(turn, other, items[..items.size - 1])
  }
}
