// The same bytes as Mutes, with no rules.
data Unchecked is Bytes { by_seat: Map<Seat, Set<PostId>> }

fn loads(posts: [PostId]) -> Bool {
  saved = bytes.encode(Unchecked { by_seat: Map.of_pairs([(Seat(0), Set.of(posts))]) })
  bytes.try_decode<Mutes>(saved) is not none
}

test "saved mutes never have post 0, or a user who has muted nothing" {
  expect loads([10])
  expect not loads([10, no_post]) and not loads([])
}
