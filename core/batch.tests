fn like(user: UserId, at: Time) -> Event { Event { user, at, kind: :like, id: 0 } }

test "different users' events needn't be in order" {
  expect Batch([like(0, 20), like(1, 10)], 2, 10, 20) succeeds
}

test "a refusal names the first bad event" {
  expect Batch([], 2, 10, 9) fails :ends_too_early
  expect Batch([like(1, 10), like(2, 10), like(3, 10)], 2, 10, 20) fails :unknown_user(1)
  expect Batch([like(0xffff_ffff, 10)], 2, 10, 20) fails :unknown_user(0)
  expect Batch([like(0, 9)], 2, 10, 20) fails :before_start(0)
  expect Batch([like(0, 21)], 2, 10, 20) fails :after_end(0)
  expect Batch([like(0, 15), like(1, 11), like(0, 14)], 2, 10, 20) fails :out_of_order(2)
}
