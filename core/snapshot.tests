import ../saveup { Event, Planner }
import ./policy { day }

const held = Held { id: 7, at: 50, is_reply: false, reason: :quiet_hours }

test "a state that no batches could lead to is refused" {
  policy = Policy { utc_offset: 0 }
  user = SavedUser {
    policy_index: 0,
    full_at: 0,
    last_buzz: 0,
    ignored: 0,
    waiting: Deque.of([held]),
  }

  var snapshot = Snapshot { now: 100, policies: [policy], users: [user] }
  expect snapshot.restore_users() succeeds

  edit saved = snapshot.users[0]
  match each(0..6) {
    0 => saved.policy_index = 1
    1 => saved.last_buzz = 101
    2 => saved.full_at = 101 + Limits(policy).capacity
    3 => saved.waiting.push_back(Held { ..held, at: 101 })
    4 => saved.waiting.push_back(Held { ..held, at: 49 })
    else => saved.waiting.push_back(Held { ..held, reason: :within_allowance })
  }

  expect snapshot.restore_users() fails InvalidState {}
}

test "what has waited for longer than any lifetime expires as the next batch begins" {
  now = u32(20_000 * day)
  waiting = Deque.of([held, Held { ..held, id: 8, at: now - max_span + 1 }])
  user = SavedUser { policy_index: 0, full_at: 0, last_buzz: 0, ignored: 0, waiting }
  policy = Policy { utc_offset: 0, lifetime: max_span }
  var planner = Planner.load(bytes.encode(Snapshot { now, policies: [policy], users: [user] }))
  expect planner.next_due() == now
  expect planner.advance([], now + 1).decisions.map(each => (each.id, each.at, each.reason))
    == [(7, now, :too_old), (8, now + 1, :too_old)]
}

test "the first format's back-off is kept" {
  noon = u32(20_000 * day + day / 2)
  policy = Policy { utc_offset: 0 }
  user = SavedUser {
    policy_index: 0,
    full_at: 0,
    last_buzz: noon - 10,
    ignored: 4,
    waiting: Deque(),
  }

  var planner =
    Planner.load(bytes.encode(Snapshot { now: noon, policies: [policy], users: [user] }))
  report = planner.advance([Event { user: 0, at: noon, kind: :like, id: 1 }], noon)
  expect report.decisions.map(each => each.reason) == [:backing_off]
  expect planner.next_due() == noon - 10 + 2 * policy.first_pause
}

test "only what the first format calls a reply may use the reserve" {
  noon = u32(20_000 * day + day / 2)
  policy = Policy { utc_offset: 0 }
  (is_reply, refills) = each((true, u32(1)), (false, u32(3)))
  user = SavedUser {
    policy_index: 0,
    full_at: noon + Limits(policy).capacity,
    last_buzz: noon,
    ignored: 0,
    waiting: Deque.of([Held { id: 7, at: noon, is_reply, reason: :no_allowance }]),
  }

  planner = Planner.load(bytes.encode(Snapshot { now: noon, policies: [policy], users: [user] }))
  expect planner.next_due() == noon + refills * policy.refill_every
}
