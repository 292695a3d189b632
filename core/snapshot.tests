const held = Held { id: 7, at: 50, is_reply: false, reason: :quiet_hours }

test "a state that no batches could lead to is refused" {
  policy = Policy { utc_offset: 0 }
  user = SavedUser {
    policy_index: 0,
    full_at: 0,
    last_buzz: 0,
    ignored: 0,
    waiting: Deque.of([held]),
  }

  var snapshot = Snapshot { now: 100, policies: [policy], users: [user] }
  expect snapshot.restore_users() succeeds

  edit saved = snapshot.users[0]
  match each(0..6) {
    0 => saved.policy_index = 1
    1 => saved.last_buzz = 101
    2 => saved.full_at = 101 + Limits(policy).capacity
    3 => saved.waiting.push_back(Held { ..held, at: 101 })
    4 => saved.waiting.push_back(Held { ..held, at: 49 })
    else => saved.waiting.push_back(Held { ..held, reason: :within_allowance })
  }

  expect snapshot.restore_users() fails InvalidState {}
}
