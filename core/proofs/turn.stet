part of turn

// A lane may take more ticks than one, which changes nothing.
pub proof fn more_ticks(turn: Turn, step: Int) {
  require step > turn.entries.size, turn.since(turn.entries.size) <= turn.until
  claim turn.meter_before(step) == turn.last_meter()
  claim turn.due(step) > turn.until
  claim turn.due(step) == turn.due(turn.entries.size) or turn.due(turn.entries.size) <= turn.until
  decreases step

  if step > turn.entries.size + 1 { more_ticks(turn, step - 1) }
}

pub proof fn ending_is_in_range(turn: Turn, step: Int) {
  require turn.start <= turn.until, is_in_order(turn.entries, turn.start, turn.until), 0 <= step
  claim turn.since(step) <= turn.ending(step).at <= turn.until
  claim turn.ending(step).status != codes.sent
  claim if turn.ending(step).status == codes.waiting { turn.ending(step).at == turn.until }
  decreases turn.entries.size + 1 - step

  if step <= turn.entries.size { ending_is_in_range(turn, step + 1) }
}

pub proof fn late_and_kept_join(turn: Turn, first: [Item], second: [Item]) {
  claim turn.late_decisions(first + second)
    == turn.late_decisions(first) + turn.late_decisions(second)
  claim turn.kept(first + second) == turn.kept(first) + turn.kept(second)
  decreases second.size

  if second.size > 0 { late_and_kept_join(turn, first, second[..second.size - 1]) }
}

pub proof fn one_more_item(turn: Turn, items: [Item], item: Item) {
  spec verdict = turn.later_verdict(item)
  spec is_kept = verdict.status == codes.waiting

  claim turn.kept(items + [item]) == turn.kept(items) + if is_kept { [item] } else { [] }
  claim turn.late_decisions(items + [item])
    == turn.late_decisions(items) + if is_kept { [] } else { [turn.decision(item.id, verdict)] }
}

pub spec fn Turn.is_sent(self, step: Int) -> Bool {
  @kind(step) <= codes.reply and @reason(step).is_for_sending()
}

// What the user has waiting, with only the first `count` steps' notifications.
pub spec fn Turn.waiting_before(self, count: Int) -> [Item] { @kept(@waiting) + @held(count) }

pub proof fn one_more_step(turn: Turn, step: Int) {
  require turn.is_valid(), 0 <= step < turn.entries.size

  spec digests = turn.digests_before(step)

  claim turn.digests_before(step + 1)
    == if turn.is_digested(step) {
      with_more(digests, turn.verdict(step).at, [turn.entries[step].notification()])
    } else {
      digests
    }

  claim turn.waiting_before(step + 1)
    == turn.waiting_before(step) + if turn.is_held(step) { [turn.item(step)] } else { [] }
}

pub proof fn none_digested(turn: Turn, first: Int, end: Int) {
  require turn.is_valid(), 0 <= first <= end <= turn.entries.size
  require every step in first..end { not turn.is_digested(step) }
  claim turn.digests_before(end) == turn.digests_before(first)

  if first < end { none_digested(turn, first, end - 1) }
}

pub proof fn none_held(turn: Turn, first: Int, end: Int) {
  require 0 <= first <= end <= turn.entries.size
  require every step in first..end { not turn.is_held(step) }
  claim turn.waiting_before(end) == turn.waiting_before(first)

  if first < end { none_held(turn, first, end - 1) }
}

pub proof fn all_digested(turn: Turn, first: Int, end: Int, at: Time) {
  require turn.is_valid(), 0 <= first < end <= turn.entries.size
  require every step in first..end { turn.is_digested(step) and turn.verdict(step).at == at }
  claim turn.digests_before(end)
    == with_more(turn.digests_before(first), at, notifications_in(turn.entries[first..end]))

  if first < end - 1 { all_digested(turn, first, end - 1, at) }
}

pub proof fn all_held(turn: Turn, first: Int, items: [Item]) {
  require 0 <= first, first + items.size <= turn.entries.size
  require every index, item in items {
    turn.is_held(first + index) and item == turn.item(first + index)
  }

  claim turn.waiting_before(first + items.size) == turn.waiting_before(first) + items
  decreases items.size

  if items.size > 0 { all_held(turn, first, items[..items.size - 1]) }
}

pub proof fn kept_is_recent(turn: Turn, items: [Item], now: Int) {
  require turn.is_valid(), queue.is_in_order(items, now)
  claim queue.is_in_order(turn.kept(items), now)
  claim every item in turn.kept(items) { item.at + turn.limits.lifetime > turn.until }
  claim if turn.ending(0).status != codes.waiting { turn.kept(items) == [] }
  decreases items.size

  ending_is_in_range(turn, 0)
  if items.last() is some(last) { kept_is_recent(turn, items[..items.size - 1], last.at) }
}

pub proof fn waiting_is_recent(turn: Turn, count: Int) {
  require turn.is_valid(), 0 <= count <= turn.entries.size

  spec items = turn.waiting_before(count)

  claim queue.is_in_order(items, turn.since(count)), turn.since(count) <= turn.until
  claim every item in items { item.at + turn.limits.lifetime > turn.until }
  claim if turn.ending(count).status != codes.waiting { items == [] }

  ending_is_in_range(turn, count)
  if count == 0 {
    kept_is_recent(turn, turn.waiting, turn.start)
  } else {
    waiting_is_recent(turn, count - 1)
  }
}

// When the user next has something due, as their last step finds it.
pub proof fn last_due(turn: Turn) {
  require turn.is_valid()
  claim turn.last_waiting() == []
    or (turn.until
      < turn.due(turn.entries.size)
      == turn.last_meter().digest_due(turn.limits, turn.until))

  waiting_is_recent(turn, turn.entries.size)
}

pub proof fn item_can_follow(turn: Turn, step: Int) {
  require turn.is_valid(), 0 <= step < turn.entries.size, turn.is_held(step)
  claim queue.can_follow(turn.waiting_before(step), turn.item(step))
  claim turn.waiting_before(step + 1) == turn.waiting_before(step) + [turn.item(step)]

  waiting_is_recent(turn, step)
}
