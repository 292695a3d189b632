// What the steps leave waiting, when some of them drop notifications.

part of turn

// Whether none of these items, which were waiting at the start, is dropped.
pub spec fn Turn.spares(self, items: [Item]) -> Bool {
  every item in items { @drop(0, item.notification()) is none }
}

pub spec fn Turn.is_ending(self, step: Int) -> Bool {
  @due(step) <= @at(step) or @kind(step) == codes.visit
}

// Whether the step's notification has to wait, for however long.
pub spec fn Turn.holds(self, step: Int) -> Bool {
  @kind(step) <= codes.reply and not @reason(step).is_for_sending()
}

pub proof fn queue_goes_on(turn: Turn, step: Int) {
  require step >= 0
  claim turn.queue_before(step + 1)
    == (if turn.is_ending(step) { [] } else { turn.survivors(step, turn.queue_before(step)) })
      + if turn.holds(step) and turn.limits.lifetime > 0 { [turn.item(step)] } else { [] }
}

proof fn drop_is_in_range(turn: Turn, step: Int, notification: Notification) {
  require is_in_order(turn.entries, turn.start, turn.until), 0 <= step
  claim if turn.drop(step, notification) is some(drop) { turn.since(step) <= drop.at <= turn.until }
  decreases turn.entries.size - step

  if step < turn.entries.size { drop_is_in_range(turn, step + 1, notification) }
}

// Whether an item that's waiting before this step still is at the end.
spec fn Turn.lasts(self, step: Int, item: Item) -> Bool {
  @drop(step, item.notification()) is none
    and @ending(step).status == codes.waiting
    and item.at + @limits.lifetime > @until
}

spec fn Turn.lasting(self, step: Int, items: [Item]) -> [Item] {
  item = items.last() else return []
  @lasting(step, items[..items.size - 1]) + if @lasts(step, item) { [item] } else { [] }
}

proof fn kept_items_last(turn: Turn, items: [Item]) {
  require turn.is_valid()
  claim turn.kept(items) == turn.lasting(0, items)
  decreases items.size

  ending_is_in_range(turn, 0)
  if items.size > 0 { kept_items_last(turn, items[..items.size - 1]) }
}

proof fn survivors_last(turn: Turn, step: Int, items: [Item]) {
  require turn.is_valid(), 0 <= step <= turn.entries.size

  spec left = if turn.is_ending(step) { [] } else { turn.survivors(step, items) }

  claim turn.lasting(step, items)
    == if step < turn.entries.size { turn.lasting(step + 1, left) } else { left }

  decreases items.size

  if items.last() is some(item) {
    earlier = items[..items.size - 1]
    survivors_last(turn, step, earlier)
  }
}

proof fn waiting_items_last(turn: Turn, count: Int) {
  require turn.is_valid(), 0 <= count <= turn.entries.size
  claim turn.waiting_before(count) == turn.lasting(count, turn.queue_before(count))

  if count == 0 {
    kept_items_last(turn, turn.waiting)
  } else {
    step = count - 1
    waiting_items_last(turn, step)
    ending_is_in_range(turn, count)
    survivors_last(turn, step, turn.queue_before(step))
  }
}

// The verdicts leave just those waiting that the steps do.
proof fn queue_is_left_waiting(turn: Turn) {
  require turn.is_valid()
  claim turn.last_waiting() == turn.queue_before(turn.entries.size + 1)

  size = turn.entries.size
  waiting_items_last(turn, size)
  survivors_last(turn, size, turn.queue_before(size))
}

// Whether these two steps, of two turns, are for the same event, if any, at the same time.
spec fn are_same_events(turn: Turn, step: Int, other: Turn, other_step: Int) -> Bool {
  step >= 0
    and other_step >= 0
    and turn.limits == other.limits
    and turn.entries.get(step) == other.entries.get(other_step)
    and turn.at(step) == other.at(other_step)
}

spec fn have_same_mutes(turn: Turn, step: Int, other: Turn, other_step: Int) -> Bool {
  every post: PostId {
    turn.has_muted(step, post) == other.has_muted(other_step, post)
  }
}

proof fn same_mutes_next(turn: Turn, step: Int, other: Turn, other_step: Int) {
  require are_same_events(turn, step, other, other_step),
    have_same_mutes(turn, step, other, other_step)
  claim have_same_mutes(turn, step + 1, other, other_step + 1)
  claim turn.kind(step) == other.kind(other_step), turn.is_muted(step) == other.is_muted(other_step)
}

proof fn same_survivors(turn: Turn, step: Int, other: Turn, other_step: Int, items: [Item]) {
  require are_same_events(turn, step, other, other_step)
  claim turn.survivors(step, items) == other.survivors(other_step, items)
  decreases items.size

  if items.size > 0 {
    same_survivors(turn, step, other, other_step, items[..items.size - 1])
  }
}

// Whether the two turns are in the same state before these steps.
spec fn are_level(turn: Turn, step: Int, other: Turn, other_step: Int) -> Bool {
  turn.meter_before(step) == other.meter_before(other_step)
    and turn.queue_before(step) == other.queue_before(other_step)
    and turn.since(step) == other.since(other_step)
    and have_same_mutes(turn, step, other, other_step)
}

proof fn stay_level(turn: Turn, step: Int, other: Turn, other_step: Int) {
  require are_same_events(turn, step, other, other_step), are_level(turn, step, other, other_step)
  claim are_level(turn, step + 1, other, other_step + 1),
    are_decided_alike(turn, step, other, other_step)
  claim turn.due(step) == other.due(other_step)

  same_survivors(turn, step, other, other_step, turn.queue_before(step))
}

spec fn are_decided_alike(turn: Turn, step: Int, other: Turn, other_step: Int) -> Bool {
  turn.kind(step) == other.kind(other_step)
    and turn.is_muted(step) == other.is_muted(other_step)
    and turn.reason(step) == other.reason(other_step)
}

// Whether none of these items is on a post that's muted before this step.
pub spec fn Turn.has_none_muted(self, step: Int, items: [Item]) -> Bool {
  every item in items { not @has_muted(step, item.post) }
}

proof fn nothing_muted_is_queued(turn: Turn, step: Int) {
  require turn.has_none_muted(0, turn.waiting), step >= 0
  claim turn.has_none_muted(step, turn.queue_before(step))

  if step > 0 { nothing_muted_is_queued(turn, step - 1) }
}

pub proof fn nothing_muted_is_left(turn: Turn) {
  require turn.is_valid(), every item in turn.waiting { not turn.muted.has(item.post) }
  claim turn.has_none_muted(turn.entries.size, turn.last_waiting())

  nothing_muted_is_queued(turn, turn.entries.size + 1)
  queue_is_left_waiting(turn)
}
