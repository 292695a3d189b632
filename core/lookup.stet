// Finds the notifications in a backlog that a take-back or a mute names, without reading the
// others.

part proofs/lookup

import ./intake { Request, no_post }
import ./queue { Item }

// One of a backlog's notifications. It keeps its position when it stops waiting.
pub data Slot { item: Item, is_waiting: Bool }

// What a request goes by. Each needs a lookup of its own.
pub type Basis = id | id_and_post | post

// Returns none for a request that drops nothing.
pub fn basis_of(request: Request) -> Basis? {
  claim every item: Item {
    request.names(item.notification())
      == (result is some(basis) and basis.request_for(item) == request)
  }

  match request {
    :take_back(_, post) => if post == no_post { :id } else { :id_and_post }
    :mute(post) if post != no_post => :post
    else => none
  }
}

pub fn Basis.request_for(self, item: Item) -> Request {
  match self {
    :id => :take_back(item.id, no_post)
    :id_and_post => :take_back(item.id, item.post)
    :post => :mute(item.post)
  }
}

const no_position = -1

type Gap = Int where it >= 1

// The slots that one request names make a chain, from the newest back. Slots are only added when a
// request has to be looked up, so a basis that the caller never uses costs nothing.
pub type Lookup {
  pub readonly basis: Basis,
  newest: Map<Request, Size> = Map(),

  // For each slot so far, how far back the next in its chain is, or else `no_position`.
  gaps: List<Gap> = [],
}

pub fn Lookup.new(basis: Basis) -> Lookup {
  claim result.basis == basis, result.is_for([])

  Lookup { basis }
}

// Returns the positions of all that are waiting and that this request names, and perhaps of some
// that it names which have stopped. It forgets them, so the caller has to end their waits.
pub fn Lookup.take_named(edit self, slots: [Slot], request: Request) -> List<Size> {
  proved require @is_for(slots)
  claim @basis == old @basis, @is_for_all_but(slots, request)
  claim every position in result {
    position < slots.size and @basis.request_for(slots[position].item) == request
  }

  claim every position, slot in slots {
    if slot.is_waiting and @basis.request_for(slot.item) == request { result.has(position) }
  }

  @catch_up(slots)
  var positions = List<Size>(), next: Int = @newest.swap_remove(request) else no_position
  while next >= 0 {
    invariant next < slots.size, next < 0 or @basis.request_for(slots[next].item) == request

    invariant every position, slot in slots {
      if slot.is_waiting and @basis.request_for(slot.item) == request {
        position <= next or positions.has(position)
      }
    }

    decreases next + 1

    positions.push(next)
    next -= @gaps[next]
  }

  positions
}

fn Lookup.catch_up(edit self, slots: [Slot]) {
  proved require @is_for(slots)
  claim @basis == old @basis, @is_for(slots), @gaps.size == slots.size

  for position in @gaps.size..slots.size {
    invariant @is_for(slots), @gaps.size == position

    request = @basis.request_for(slots[position].item)
    @gaps.push(position - (@newest.get(request) else no_position))
    @newest[request] = position
  }
}
