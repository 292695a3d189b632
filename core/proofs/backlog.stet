// What a backlog's slots and positions stand for.

part of backlog

spec fn waiting_in(slots: [Slot]) -> [Item] {
  last = slots.last() else return []
  waiting_in(slots[..slots.size - 1]) + if last.is_waiting { [last.item] } else { [] }
}

spec fn waiting_at(slots: [Slot], positions: [Size]) -> [Item] {
  last = positions.last() else return []
  waiting_at(slots, positions[..positions.size - 1])
    + if slots.get(last) is some(slot) and slot.is_waiting { [slot.item] } else { [] }
}

// Whether `newest` is the last of `all`, with none before it that's later than its first.
pub spec fn ends_with(all: [Item], newest: [Item]) -> Bool {
  newest.size <= all.size
    and all == all[..all.size - newest.size] + newest
    and every item in all[..all.size - newest.size] { newest.size > 0 and item.at <= newest[0].at }
}

spec fn Store.is_sound(self) -> Bool {
  opaque

  are_in_order(@slots)
    and starts_at(@slots, @first)
    and @has_counted()
    and lists(@positions, @slots, false)
    and lists(@reply_positions, @slots, true)
    and @has_lookups()
}

spec fn Store.has_counted(self) -> Bool {
  @ended_count == @slots.count(slot => not slot.is_waiting)
}

spec fn Store.has_lookups(self) -> Bool {
  every number, each in @lookups { Int(each.basis) == number and each.is_for(@slots) }
}

// Whether those that are waiting could be packed.
spec fn are_in_order(slots: [Slot]) -> Bool {
  every position, slot in slots {
    every earlier in 0..position {
      if slot.is_waiting and slots[earlier].is_waiting {
        slots[earlier].item.at <= slot.item.at <= slots[earlier].item.at + max_span
      }
    }
  }
}

spec fn none_wait_before(slots: [Slot], first: Int) -> Bool {
  0 <= first <= slots.size and every position in 0..first { not slots[position].is_waiting }
}

spec fn starts_at(slots: [Slot], first: Int) -> Bool {
  none_wait_before(slots, first) and (first == slots.size or slots[first].is_waiting)
}

spec fn rise_below(positions: [Size], limit: Int) -> Bool {
  every index, position in positions {
    position < limit and every earlier in 0..index { positions[earlier] < position }
  }
}

// Whether these have the positions of all that's waiting, or else just of the replies.
spec fn lists(positions: [Size], slots: [Slot], is_for_replies: Bool) -> Bool {
  rise_below(positions, slots.size) and every position, slot in slots {
    if slot.is_waiting {
      positions.has(position) == (slot.item.is_reply() or not is_for_replies)
    }
  }
}

// Whether these are the slots `before`, but for the waits that have been ended.
spec fn has_ended(slots: [Slot], before: [Slot], ended: [Size]) -> Bool {
  slots.size == before.size
    and (every position in ended { position < before.size and before[position].is_waiting })
    and every position, slot in slots {
      slot.item == before[position].item
        and slot.is_waiting == (before[position].is_waiting and not ended.has(position))
    }
}

proof fn who_is_waiting(slots: [Slot]) {
  claim every slot in slots { not slot.is_waiting or waiting_in(slots).has(slot.item) }
  claim every item in waiting_in(slots) { slots.has(Slot { item, is_waiting: true }) }
  decreases slots.size

  if slots.size > 0 { who_is_waiting(slots[..slots.size - 1]) }
}

proof fn oldest_is_first(slots: [Slot], first: Int) {
  require starts_at(slots, first)
  claim if first == slots.size {
    waiting_in(slots) == []
  } else {
    waiting_in(slots).first() == slots[first].item
  }

  decreases slots.size

  if slots.size > 0 {
    oldest_is_first(slots[..slots.size - 1], min(first, slots.size - 1))
  }
}

proof fn lookups_stay_right(lookups: [Lookup; 3], before: [Slot], slots: [Slot]) {
  require go_on_from(slots, before), every each in lookups { each.is_for(before) }
  claim every each in lookups { each.is_for(slots) } by { stays_right(each, before, slots) }
}

// Rising positions give their items in order.
proof fn listed_items(slots: [Slot], positions: [Size], count: Int, is_listed: fn(Item) -> Bool) {
  require 0 <= count <= slots.size, rise_below(positions, count)
  require every position in 0..count {
    if slots[position].is_waiting { positions.has(position) == is_listed(slots[position].item) }
  }

  claim waiting_at(slots, positions) == waiting_in(slots[..count]).filter(is_listed)
  decreases count

  if count > 0 {
    if positions.last() is some(last) and last == count - 1 {
      listed_items(slots, positions[..positions.size - 1], count - 1, is_listed)
    } else {
      listed_items(slots, positions, count - 1, is_listed)
    }
  }
}

proof fn all_are_listed(slots: [Slot], positions: [Size], is_for_replies: Bool) {
  require lists(positions, slots, is_for_replies)
  claim waiting_at(slots, positions) == of_kind(waiting_in(slots), is_for_replies)

  listed_items(slots, positions, slots.size, item => item.is_reply() or not is_for_replies)
}

proof fn listed_items_join(slots: [Slot], positions: [Size], from: Int) {
  require are_in_order(slots), rise_below(positions, slots.size)
  require from == 0 or (0 <= from < positions.size and slots[positions[from]].is_waiting)

  spec newest = waiting_at(slots, positions[from..])

  claim ends_with(waiting_at(slots, positions), newest)
  claim if from == 0 {
    newest == waiting_at(slots, positions)
  } else {
    newest.first() == slots[positions[from]].item
  }
}

proof fn rest_are_waiting(before: [Slot], slots: [Slot], stays: fn(Item) -> Bool) {
  require slots.size == before.size,
    every position, slot in slots {
      slot.item == before[position].item
        and slot.is_waiting == (before[position].is_waiting and stays(slot.item))
    }

  claim waiting_in(slots) == waiting_in(before).filter(stays)
  decreases slots.size

  if slots.size > 0 {
    rest_are_waiting(before[..before.size - 1], slots[..slots.size - 1], stays)
  }
}

proof fn ended_items(before: [Slot], slots: [Slot], ended: [Size]) {
  require every position in ended {
    position < slots.size and before.get(position) == Slot { ..slots[position], is_waiting: true }
  }

  claim waiting_at(before, ended).size == ended.size
    and every index, position in ended { waiting_at(before, ended)[index] == slots[position].item }
  decreases ended.size

  if ended.size > 0 { ended_items(before, slots, ended[..ended.size - 1]) }
}
