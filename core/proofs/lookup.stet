// Why a lookup's chains miss nothing that's waiting.

part of lookup

pub spec fn Lookup.is_for(self, slots: [Slot]) -> Bool {
  @has_chains(slots) and every position in 0..@gaps.size { @reaches(slots, position) }
}

// The same, once what this request names has been forgotten.
pub spec fn Lookup.is_for_all_but(self, slots: [Slot], request: Request) -> Bool {
  @has_chains(slots) and every position in 0..@gaps.size {
    @basis.request_for(slots[position].item) == request or @reaches(slots, position)
  }
}

// Whether each chain goes back through slots that its request names.
spec fn Lookup.has_chains(self, slots: [Slot]) -> Bool {
  @gaps.size <= slots.size
    and (every request, position in @newest {
      position < @gaps.size and @basis.request_for(slots[position].item) == request
    })
    and every position in 0..@gaps.size { @is_linked(slots, position) }
}

spec fn Lookup.is_linked(self, slots: [Slot], position: Int) -> Bool {
  0 <= position < @gaps.size <= slots.size
    and (position < @gaps[position]
      or @are_alike(slots[position - @gaps[position]], slots[position]))
}

spec fn Lookup.are_alike(self, slot: Slot, other: Slot) -> Bool {
  @basis.request_for(slot.item) == @basis.request_for(other.item)
}

// If this slot is waiting, its chain neither starts before it nor steps over it.
spec fn Lookup.reaches(self, slots: [Slot], position: Int) -> Bool {
  0 <= position < @gaps.size <= slots.size
    and (not slots[position].is_waiting
      or (@newest.get(@basis.request_for(slots[position].item)) is some(newest)
        and position <= newest
        and every later in position + 1..@gaps.size {
          if @are_alike(slots[later], slots[position]) { position <= later - @gaps[later] }
        }))
}

// Whether these are the slots `before`, but that some may have stopped waiting or been added.
pub spec fn go_on_from(slots: [Slot], before: [Slot]) -> Bool {
  before.size <= slots.size and every position, was in before {
    slots[position].item == was.item and (was.is_waiting or not slots[position].is_waiting)
  }
}

pub proof fn stays_right(lookup: Lookup, before: [Slot], slots: [Slot]) {
  require lookup.is_for(before), go_on_from(slots, before)
  claim lookup.is_for(slots)
}

pub proof fn is_right_again(lookup: Lookup, before: [Slot], slots: [Slot], request: Request) {
  require lookup.is_for_all_but(before, request), go_on_from(slots, before)
  require every slot in slots {
    not slot.is_waiting or lookup.basis.request_for(slot.item) != request
  }

  claim lookup.is_for(slots)
}
