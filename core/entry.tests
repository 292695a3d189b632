import ./seating { max_seat_count, user_at }

test "an entry gives back all that its kind needs" (at: Time, id: u64, post: u64) {
  seat = each(u32(0), 1, max_seat_count - 1)
  (kind, code, request): (Kind, KindCode, Request?) = each(
    (:like, codes.like, none),
    (:reply, codes.reply, none),
    (:visit, codes.visit, none),
    (:take_back, codes.tick, :take_back(id, post)),
    (:mute, codes.tick, :mute(post)),
    (:unmute, codes.tick, :unmute(post)),
  )

  entry = Entry(Event { user: user_at(3, seat), at, kind, id, post })
  expect (entry.seat(), entry.at, entry.post) == (seat, at, post)
  expect entry.kind() == code and entry.request() == request
  expect entry.id() == if kind is :like | :reply | :take_back { id } else { 0 }
  expect entry.is_notification() == (kind is :like | :reply)
}
