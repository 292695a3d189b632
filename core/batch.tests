fn like(user: UserId, at: Time) -> Event { Event { user, at, kind: :like, id: 0 } }

test "each user's events stay in their order" (picks: List<(u8, Kind)>) {
  events = List.filled_by(picks.size, index => {
    Event { user: picks[index].0 % 4, at: 5, kind: picks[index].1, id: u64(index) }
  })

  batch = Batch(events, 5, 5, 5)
  for user in 0..u32(5) {
    own = events.filter(event => event.user == user)
    share = batch.shares.first_where(each => each.user == user) else Share { user }
    expect share.count == own.size and batch.has_events_for(user) == (own.size > 0)
    expect batch.entries_in(share)
      == own.map(event => Entry { id: event.id, at: event.at, kind: event.kind.code() })
  }
}

test "different users' events needn't be in order" {
  expect Batch([like(0, 20), like(1, 10)], 2, 10, 20) succeeds
}

test "a refusal names the first bad event" {
  expect Batch([], 2, 10, 9) fails :ends_too_early
  expect Batch([like(1, 10), like(2, 10), like(3, 10)], 2, 10, 20) fails :unknown_user(1)
  expect Batch([like(0xffff_ffff, 10)], 2, 10, 20) fails :unknown_user(0)
  expect Batch([like(0, 9)], 2, 10, 20) fails :before_start(0)
  expect Batch([like(0, 21)], 2, 10, 20) fails :after_end(0)
  expect Batch([like(0, 15), like(1, 11), like(0, 14)], 2, 10, 20) fails :out_of_order(2)
}
