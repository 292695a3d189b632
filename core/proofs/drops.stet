// How far a user with requests has got through their turn.

part of drops

spec fn Job.is_for(self, turn: Turn) -> Bool {
  turn.is_valid()
    and @id == turn.user
    and @limits == turn.limits
    and @share.count == turn.entries.size
    and @start == turn.start
    and @until == turn.until
    and @entries == turn.entries
    and @requests.start_at(turn, 0)
    and @kinds.size == @named_at.size == @entries.size
    and (every step, kind in @kinds { kind == turn.kind(step) })
    and every step, entry in @entries {
      @named_at[step] == first_naming(turn, step + 1, entry.notification())
    }
}

spec fn has_share(draft: Draft, share: Share, turn: Turn) -> Bool {
  share.end() <= draft.entries.size == draft.outcomes.size
    and draft.entries[share.first..share.end()] == turn.entries
}

// Whether the draft has the turn's entries, and nothing else of the user's yet.
pub spec fn can_report(draft: Draft, share: Share, turn: Turn) -> Bool {
  draft.is_sound()
    and has_share(draft, share, turn)
    and draft.late(turn.user) == []
    and draft.digests_of(turn.user) == []
}

// Whether this is the draft `before`, with the whole turn in it.
pub spec fn has_reported(draft: Draft, before: Draft, share: Share, turn: Turn) -> Bool {
  is_noted(draft, turn, turn.entries.size)
    and are_decided(draft.entries, draft.outcomes, share, turn)
    and keeps_to(share, turn.user, draft, before)
    and draft.skipped_count == before.skipped_count + skipped_count(turn.entries)
}

pub spec fn has_stepped(user: User, pool: Pool, before: User, earlier: Pool, turn: Turn) -> Bool {
  user.policy == before.policy
    and user.meter == turn.last_meter()
    and user.packed.follows(pool, before.packed, earlier)
}

spec fn items_in(backlog: Backlog?, packed: Queue, pool: Pool) -> [Item] {
  if backlog is some(long) { long.items() } else { packed.items(pool) }
}

// Whether these are the items, each with the first step that would drop it.
spec fn are_tracked(earlier: [Tracked], items: [Item], turn: Turn) -> Bool {
  earlier.size == items.size and every index, each in earlier {
    each.item == items[index] and each.named_at == first_naming(turn, 0, each.item.notification())
  }
}

// Whether these are all that was waiting, or else none of it can be dropped.
spec fn is_read(earlier: [Tracked], turn: Turn) -> Bool {
  if turn.can_drop() { are_tracked(earlier, turn.waiting, turn) } else { earlier.is_empty() }
}

spec fn are_steps(steps: [Step], turn: Turn, count: Int) -> Bool {
  steps.size == count and every step, each in steps {
    each.due == turn.due(step) and each.reason == turn.reason(step)
  }
}

spec fn ending_step(turn: Turn, step: Int) -> Int {
  claim min(step, turn.entries.size) <= result <= turn.entries.size
  decreases turn.entries.size - step

  if step >= turn.entries.size { return turn.entries.size }
  is_ending = turn.due(step) <= turn.at(step) or turn.kind(step) == codes.visit
  if is_ending { step } else { ending_step(turn, step + 1) }
}

spec fn Outlook.is_for(self, turn: Turn, step: Int) -> Bool {
  @ending == turn.ending(step) and @step == ending_step(turn, step)
}

proof fn drop_comes_first(turn: Turn, step: Int, notification: Notification) {
  require 0 <= step

  spec named_at = first_naming(turn, step, notification)

  claim turn.drop(step, notification)
    == if named_at < ending_step(turn, step) { turn.drop_at(named_at, notification) } else { none }

  decreases turn.entries.size - step

  if step < turn.entries.size { drop_comes_first(turn, step + 1, notification) }
}

proof fn none_is_dropped(turn: Turn, earlier: [Tracked]) {
  require is_read(earlier, turn)
  require every held in earlier { held.named_at >= ending_step(turn, 0) }
  claim turn.spares(turn.waiting)

  prove every index, item in turn.waiting { turn.drop(0, item.notification()) is none } by {
    drop_comes_first(turn, 0, item.notification())
    if turn.can_drop() { prove earlier[index].item == item }
  }
}

proof fn no_late_digest(turn: Turn, items: [Item]) {
  claim turn.ending(0).status == codes.digested or turn.late_digests(items) == []
  decreases items.size

  if items.size > 0 { no_late_digest(turn, items[..items.size - 1]) }
}

proof fn naming_finds(turn: Turn, step: Int, notification: Notification) {
  require 0 <= step <= turn.entries.size
  claim (first_naming(turn, step, notification) < turn.entries.size)
    == is_named(notification, turn.entries[step..])
  decreases turn.entries.size - step

  if step < turn.entries.size { naming_finds(turn, step + 1, notification) }
}

proof fn has_no_ending(turn: Turn, step: Int) {
  require 0 <= step, turn.ending(step).status == codes.waiting
  claim ending_step(turn, step) == turn.entries.size
  decreases turn.entries.size - step

  if step < turn.entries.size { has_no_ending(turn, step + 1) }
}

// Without a digest or a visit, just what's named or too old stops waiting.
proof fn who_leaves(turn: Turn, item: Item) {
  require turn.is_valid(), turn.ending(0).status == codes.waiting
  claim (turn.later_verdict(item).status != codes.waiting)
    == leaves(item, turn.entries, turn.until - turn.limits.lifetime)

  ending_is_in_range(turn, 0)
  has_no_ending(turn, 0)
  naming_finds(turn, 0, item.notification())
  drop_comes_first(turn, 0, item.notification())
}

proof fn the_rest_go_on_waiting(turn: Turn, items: [Item]) {
  require turn.is_valid(), turn.ending(0).status == codes.waiting

  spec time = turn.until - turn.limits.lifetime

  claim turn.kept(items) == items.filter(item => not leaves(item, turn.entries, time))
  claim turn.late_decisions(items)
    == turn.late_decisions(items.filter(item => leaves(item, turn.entries, time)))

  decreases items.size

  if items.last() is some(item) {
    the_rest_go_on_waiting(turn, items[..items.size - 1])
    who_leaves(turn, item)
  }
}

// Those of these that are still waiting before this step.
spec fn still_waiting(held: [Tracked], turn: Turn, step: Int) -> [Item] {
  last = held.last() else return []
  is_waiting =
    last.named_at >= step and (step == 0 or last.item.at + turn.limits.lifetime > turn.since(step))
  still_waiting(held[..held.size - 1], turn, step) + if is_waiting { [last.item] } else { [] }
}

spec fn are_named(held: [Tracked], turn: Turn, step: Int) -> Bool {
  every each in held {
    each.named_at < step or each.named_at == first_naming(turn, step, each.item.notification())
  }
}

// Whether these have what's waiting before this step, or just the replies.
spec fn tracks(held: [Tracked], turn: Turn, step: Int, is_for_replies: Bool) -> Bool {
  all = of_kind(turn.queue_before(step), is_for_replies)
  are_named(held, turn, step) and is_enough(still_waiting(held, turn, step), all, turn, step)
}

// Whether `newest` is all of these, or goes back to one that will outlast the rest.
spec fn is_enough(newest: [Item], all: [Item], turn: Turn, step: Int) -> Bool {
  ends_with(all, newest)
    and (newest.size == all.size
      or first_naming(turn, step, newest[0].notification()) == turn.entries.size)
}

proof fn all_still_wait(held: [Tracked], items: [Item], turn: Turn) {
  require held.size == items.size, every index, each in held { each.item == items[index] }
  claim still_waiting(held, turn, 0) == items
  decreases held.size

  if held.size > 0 {
    all_still_wait(held[..held.size - 1], items[..items.size - 1], turn)
  }
}

proof fn survivors_join(turn: Turn, step: Int, first: [Item], second: [Item]) {
  claim turn.survivors(step, first + second)
    == turn.survivors(step, first) + turn.survivors(step, second)
  decreases second.size

  if second.size > 0 { survivors_join(turn, step, first, second[..second.size - 1]) }
}

proof fn survivors_are_enough(newest: [Item], all: [Item], turn: Turn, step: Int) {
  require 0 <= step < turn.entries.size, is_enough(newest, all, turn, step)
  claim is_enough(turn.survivors(step, newest), turn.survivors(step, all), turn, step + 1)

  older = all[..all.size - newest.size]
  survivors_join(turn, step, older, newest)
  if turn.survivors(step, older).first() is some(survivor) {
    prove older.has(survivor), turn.survives(step, newest[0])
    survivors_join(turn, step, [newest[0]], newest[1..])
  }
}

proof fn one_more_is_enough(newest: [Item], all: [Item], item: Item, turn: Turn, step: Int) {
  require is_enough(newest, all, turn, step)
  claim is_enough(newest + [item], all + [item], turn, step)
}

proof fn start_tracking(turn: Turn, earlier: [Tracked]) {
  require earlier.size <= turn.waiting.size
  require are_tracked(earlier, turn.waiting[..earlier.size], turn)

  spec items = turn.waiting[..earlier.size]
  spec replies = earlier.filter(each => each.item.is_reply())

  claim are_named(earlier, turn, 0), are_named(replies, turn, 0)
  claim still_waiting(earlier, turn, 0) == of_kind(items, false)
  claim still_waiting(replies, turn, 0) == of_kind(items, true)

  decreases earlier.size

  if earlier.last() is some(last) { start_tracking(turn, earlier[..earlier.size - 1]) }
}

proof fn survivors_of_kind(turn: Turn, step: Int, items: [Item], is_for_replies: Bool) {
  claim of_kind(turn.survivors(step, items), is_for_replies)
    == turn.survivors(step, of_kind(items, is_for_replies))
  decreases items.size

  if items.last() is some(item) {
    earlier = items[..items.size - 1]
    survivors_of_kind(turn, step, earlier, is_for_replies)
  }
}

proof fn survivors_still_wait(held: [Tracked], turn: Turn, step: Int) {
  require turn.is_valid(), 0 <= step < turn.entries.size, are_named(held, turn, step)
  claim are_named(held, turn, step + 1)
  claim still_waiting(held, turn, step + 1) == turn.survivors(step, still_waiting(held, turn, step))
  decreases held.size

  if held.last() is some(last) {
    earlier = held[..held.size - 1]
    survivors_still_wait(earlier, turn, step)
  }
}

proof fn go_on_tracking(
  before: [Tracked],
  held: [Tracked],
  turn: Turn,
  step: Int,
  is_for_replies: Bool,
) {
  require turn.is_valid(), 0 <= step < turn.entries.size, tracks(before, turn, step, is_for_replies)

  spec left = if turn.is_ending(step) { [] } else { before }
  spec item = turn.item(step)

  require if turn.holds(step) and (item.is_reply() or not is_for_replies) {
    held.last() is some(new)
      and held[..held.size - 1] == left
      and new.item == item
      and new.named_at == first_naming(turn, step + 1, item.notification())
  } else {
    held == left
  }

  claim tracks(held, turn, step + 1, is_for_replies)

  survivors_still_wait(before, turn, step)
  survivors_of_kind(turn, step, turn.queue_before(step), is_for_replies)
  all = of_kind(turn.queue_before(step), is_for_replies)
  survivors_are_enough(still_waiting(before, turn, step), all, turn, step)
  rest = if turn.is_ending(step) { [] } else { turn.survivors(step, all) }
  one_more_is_enough(still_waiting(left, turn, step + 1), rest, item, turn, step + 1)
}
