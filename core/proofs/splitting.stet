// Why one turn comes to the same as the two that it can be cut into.

part of turn

// Whether `first` and `second` are `whole`, cut in two.
pub spec fn is_cut(whole: Turn, first: Turn, second: Turn) -> Bool {
  first.is_valid()
    and whole == Turn { ..first, entries: first.entries + second.entries, until: second.until }
    and second.follows(first)
    and first.until <= second.until
    and is_in_order(second.entries, second.start, second.until)
}

pub proof fn cutting_changes_nothing(whole: Turn, first: Turn, second: Turn, decision: Decision) {
  require is_cut(whole, first, second), decision.status is not :waiting
  claim second.last_meter() == whole.last_meter()
  claim second.last_waiting() == whole.last_waiting()
  claim have_same_mutes(whole, whole.entries.size, second, second.entries.size)
  claim first.decisions().count_of(decision) + second.decisions().count_of(decision)
    == whole.decisions().count_of(decision)

  same_steps_after(whole, first, second, second.entries.size + 1)
  if not second.entries.is_empty() { same_steps_after(whole, first, second, second.entries.size) }

  same_for_old_items(whole, first, second, first.waiting, decision)
  same_before(whole, first, second, first.entries.size, decision)
  same_after(whole, first, second, second.entries.size)
  late_and_kept_join(second, first.kept(first.waiting), first.held(first.entries.size))
}

proof fn same_steps_before(whole: Turn, first: Turn, second: Turn, step: Int) {
  require is_cut(whole, first, second), 0 <= step <= first.entries.size
  claim are_level(whole, step, first, step), whole.due(step) == first.due(step)
  claim if step < first.entries.size { are_decided_alike(whole, step, first, step) }

  if step > 0 {
    same_steps_before(whole, first, second, step - 1)
    stay_level(whole, step - 1, first, step - 1)
  }
}

// Stopping at `cut` on the way to a step changes neither the step nor the digest before it.
proof fn tick_between(
  meter: Meter,
  limits: Limits,
  since: Time,
  cut: Time,
  kind: KindCode,
  now: Time,
) {
  require since <= cut <= now

  spec middle = stepped(meter, limits, since, codes.tick, cut)
  spec due = meter.digest_due(limits, since)

  claim stepped(middle, limits, cut, kind, now) == stepped(meter, limits, since, kind, now)
  claim reason_for(middle, limits, cut, kind, now) == reason_for(meter, limits, since, kind, now)
  claim middle.digest_due(limits, cut) == if due <= cut { not_ever } else { due }
}

proof fn survivors_of_the_cut(whole: Turn, first: Turn, second: Turn, items: [Item]) {
  require is_cut(whole, first, second)

  spec cut = first.entries.size

  claim second.survivors(0, first.survivors(cut, items)) == whole.survivors(cut, items)

  decreases items.size

  if items.last() is some(item) {
    earlier = items[..items.size - 1]
    survivors_of_the_cut(whole, first, second, earlier)
    prove whole.survives(cut, item) == (first.survives(cut, item) and second.survives(0, item))
  }
}

proof fn same_step_at_the_cut(whole: Turn, first: Turn, second: Turn) {
  require is_cut(whole, first, second)

  spec cut = first.entries.size

  claim have_same_mutes(whole, cut, second, 0), are_decided_alike(whole, cut, second, 0)
  claim are_level(whole, cut + 1, second, 1)
  claim second.due(0) == if first.due(cut) <= first.until { not_ever } else { whole.due(cut) }

  same_steps_before(whole, first, second, cut)
  same_mutes_next(whole, cut, second, 0)
  prove whole.kind(cut) == second.kind(0),
    whole.at(cut) == second.at(0),
    whole.since(cut) == first.since(cut)
  tick_between(
    first.meter_before(cut),
    first.limits,
    first.since(cut),
    first.until,
    second.kind(0),
    second.at(0),
  )

  queue_is_left_waiting(first)
  queue_goes_on(first, cut)
  queue_goes_on(whole, cut)
  queue_goes_on(second, 0)
  survivors_of_the_cut(whole, first, second, first.queue_before(cut))
  prove second.queue_before(0) == first.queue_before(cut + 1)
  prove second.queue_before(1) == whole.queue_before(cut + 1)
}

proof fn same_steps_after(whole: Turn, first: Turn, second: Turn, step: Int) {
  require is_cut(whole, first, second), step >= 1
  claim are_level(whole, first.entries.size + step, second, step)
  claim second.due(step) == whole.due(first.entries.size + step)
  claim are_decided_alike(whole, first.entries.size + step, second, step)

  if step == 1 {
    same_step_at_the_cut(whole, first, second)
  } else {
    same_steps_after(whole, first, second, step - 1)
    stay_level(whole, first.entries.size + step - 1, second, step - 1)
  }
}

proof fn same_ending_after(whole: Turn, first: Turn, second: Turn, step: Int) {
  require is_cut(whole, first, second), step >= 1
  claim second.ending(step) == whole.ending(first.entries.size + step)
  decreases second.entries.size + 1 - step

  same_steps_after(whole, first, second, step)
  if step <= second.entries.size { same_ending_after(whole, first, second, step + 1) }
}

proof fn same_ending_before(whole: Turn, first: Turn, second: Turn, step: Int) {
  require is_cut(whole, first, second), 0 <= step <= first.entries.size
  claim whole.ending(step)
    == if first.ending(step).status == codes.waiting {
      second.ending(0)
    } else {
      first.ending(step)
    }

  decreases first.entries.size - step

  same_steps_before(whole, first, second, step)
  if step < first.entries.size {
    same_ending_before(whole, first, second, step + 1)
  } else {
    same_step_at_the_cut(whole, first, second)
    same_ending_after(whole, first, second, 1)
  }
}

proof fn same_drop_after(
  whole: Turn,
  first: Turn,
  second: Turn,
  step: Int,
  notification: Notification,
) {
  require is_cut(whole, first, second), step >= 1
  claim second.drop(step, notification) == whole.drop(first.entries.size + step, notification)
  decreases second.entries.size - step

  same_steps_after(whole, first, second, step)
  if step < second.entries.size {
    same_drop_after(whole, first, second, step + 1, notification)
  }
}

proof fn same_drop_before(
  whole: Turn,
  first: Turn,
  second: Turn,
  step: Int,
  notification: Notification,
) {
  require is_cut(whole, first, second), 0 <= step <= first.entries.size

  spec early = first.drop(step, notification)

  claim whole.drop(step, notification)
    == if early is none and first.ending(step).status == codes.waiting {
      second.drop(0, notification)
    } else {
      early
    }

  decreases first.entries.size - step

  same_steps_before(whole, first, second, step)
  if step < first.entries.size {
    same_drop_before(whole, first, second, step + 1, notification)
  } else {
    same_step_at_the_cut(whole, first, second)
    same_drop_after(whole, first, second, 1, notification)
  }
}

// What `first` leaves waiting at this step gets the verdict from `second` that `whole` gives it.
proof fn same_verdict(whole: Turn, first: Turn, second: Turn, step: Int, item: Item) {
  require is_cut(whole, first, second), 0 <= step <= first.entries.size

  spec held = Verdict { status: codes.waiting, reason: item.reason(), at: item.at }
  spec early = first.fate(step, item.notification(), held)

  claim whole.fate(step, item.notification(), held)
    == if early.status == codes.waiting { second.later_verdict(item) } else { early }

  same_ending_before(whole, first, second, step)
  same_drop_before(whole, first, second, step, item.notification())
  ending_is_in_range(first, step)
  ending_is_in_range(second, 0)
  drop_is_in_range(second, 0, item.notification())
}

proof fn same_for_old_items(
  whole: Turn,
  first: Turn,
  second: Turn,
  items: [Item],
  decision: Decision,
) {
  require is_cut(whole, first, second)
  claim second.kept(first.kept(items)) == whole.kept(items)
  claim first.late_decisions(items).count_of(decision)
      + second.late_decisions(first.kept(items)).count_of(decision)
    == whole.late_decisions(items).count_of(decision)
  decreases items.size

  if items.last() is some(item) {
    earlier = items[..items.size - 1]
    same_for_old_items(whole, first, second, earlier, decision)
    same_verdict(whole, first, second, 0, item)
    one_more_item(second, first.kept(earlier), item)
  }
}

proof fn same_before(whole: Turn, first: Turn, second: Turn, count: Int, decision: Decision) {
  require is_cut(whole, first, second),
    0 <= count <= first.entries.size,
    decision.status is not :waiting
  claim second.kept(first.held(count)) == whole.held(count)
  claim first.new_decisions(count).count_of(decision)
      + second.late_decisions(first.held(count)).count_of(decision)
    == whole.new_decisions(count).count_of(decision)

  if count > 0 {
    step = count - 1
    same_before(whole, first, second, step, decision)
    same_steps_before(whole, first, second, step)
    prove whole.entries[step] == first.entries[step], whole.since(step) == first.since(step)
    prove whole.reason(step) == first.reason(step), whole.item(step) == first.item(step)
    same_verdict(whole, first, second, count, first.item(step))
    prove whole.verdict(step)
      == if first.verdict(step).status == codes.waiting {
        second.later_verdict(first.item(step))
      } else {
        first.verdict(step)
      }

    one_more_item(second, first.held(step), first.item(step))
  }
}

proof fn same_after(whole: Turn, first: Turn, second: Turn, count: Int) {
  require is_cut(whole, first, second), 0 <= count <= second.entries.size

  spec cut = first.entries.size

  claim whole.held(cut + count) == whole.held(cut) + second.held(count)
  claim whole.new_decisions(cut + count) == whole.new_decisions(cut) + second.new_decisions(count)

  if count > 0 {
    step = count - 1
    same_after(whole, first, second, step)
    if step == 0 {
      same_step_at_the_cut(whole, first, second)
    } else {
      same_steps_after(whole, first, second, step)
    }

    same_ending_after(whole, first, second, count)
    same_drop_after(whole, first, second, count, second.entries[step].notification())
    prove whole.entries[cut + step] == second.entries[step]
    prove whole.verdict(cut + step) == second.verdict(step),
      whole.item(cut + step) == second.item(step)
  }
}
