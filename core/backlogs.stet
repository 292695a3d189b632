// The backlogs of one shard's users.

import ./backlog { Backlog }
import ./queue { Item }
import ./seating { Seat }

// Only a user who has a backlog is in the map. It then has all that they have waiting.
pub type Backlogs { by_seat: Map<Seat, Backlog> = Map() }
  claim every _, backlog in @by_seat { backlog.items() != [] }

pub fn Backlogs.new() -> Backlogs {
  claim every seat: Int { result.of(seat) == [] }

  Backlogs {}
}

pub spec fn Backlogs.of(self, seat: Int) -> [Item] {
  opaque

  if Seat.of(seat) is some(key) and @by_seat.get(key) is some(backlog) {
    backlog.items()
  } else {
    []
  }
}

pub spec fn Backlogs.keeps_others(self, before: Backlogs, changed: Seat) -> Bool {
  every seat: Int { seat == changed or @of(seat) == before.of(seat) }
}

pub fn Backlogs.is_empty(self) -> Bool {
  claim if result {
    every seat: Int { @of(seat) == [] }
  }

  @by_seat.is_empty()
}

pub fn Backlogs.has(self, seat: Seat) -> Bool {
  claim result == (@of(seat) != [])

  @by_seat.has(seat)
}

pub fn Backlogs.get(self, seat: Seat) -> read Backlog? {
  claim (result is none) == (@of(seat) == [])
  claim if result is some(backlog) { backlog.items() == @of(seat) }

  @by_seat.get(seat)
}

pub fn Backlogs.remove(edit self, seat: Seat) -> Backlog? {
  spec items = (old self).of(seat)

  claim (result is none) == (items == []), if result is some(backlog) { backlog.items() == items }
  claim @of(seat) == [], @keeps_others(old self, seat)

  @by_seat.swap_remove(seat)
}

pub fn Backlogs.put(edit self, seat: Seat, take backlog: Backlog) {
  proved require backlog.items() != []
  claim @of(seat) == (old backlog).items(), @keeps_others(old self, seat)

  @by_seat[seat] = backlog
}
