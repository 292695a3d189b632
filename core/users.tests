import ./batch { Event }

fn batch_of(counts: [Size]) -> Batch {
  var events = List<Event>()
  for user, count in counts {
    events.grow_by(count, Event { user: u32(user), at: 0, kind: :like, id: 0 })
  }

  Batch(events, counts.size, 0, 0)
}

test "a user who is far busier than the rest doesn't take up a row of lanes" {
  expect fills_the_lanes([0, 1, 2, 3, 4], batch_of([50, 50, 40, 40, 30]))
  expect not fills_the_lanes([0, 1, 2, 3, 4], batch_of([500, 50, 40, 40, 30]))
}
