import ./codes { Kind, Reason }
import ./policy { Policy, hour }

// Three buzzes, one of them reserved, with no quiet hours and no back-off.
const plain = Policy {
  utc_offset: 0,
  quiet_from: 0,
  quiet_until: 0,
  allowance: 3,
  refill_every: 100,
  reserved: 1,
  longest_pause: 0,
}

fn reasons(policy: Policy, events: [(Kind, Time)]) -> List<Reason> {
  var meter = Meter {}, found = List<Reason>()
  for (kind, at) in events {
    reason = meter.arrive(Limits(policy), KindCode(u32(Int(kind))), at)
    if kind is not :visit { found.push(reason.reason()) }
  }

  found
}

test "likes stop at the reserve, and replies at the end of the allowance" {
  expect reasons(plain, [(:like, 0), (:like, 0), (:like, 0), (:reply, 0), (:reply, 0)])
    == [:within_allowance, :within_allowance, :reserved_for_replies, :used_reserve, :no_allowance]
}

test "a buzz comes back after exactly one refill" {
  one = Policy { ..plain, allowance: 1, reserved: 0 }
  expect reasons(one, [(:like, 50), (:like, 149), (:like, 150)])
    == [:within_allowance, :no_allowance, :within_allowance]
}

test "a long silence saves up no more than the allowance" {
  one = Policy { ..plain, allowance: 1, reserved: 0 }
  expect reasons(one, [(:like, 0), (:like, last_time), (:like, last_time)])
    == [:within_allowance, :within_allowance, :no_allowance]
}

test "an allowance of 0 sends nothing" (now: Time) {
  expect reasons(Policy { ..plain, allowance: 0 }, [(:reply, now)]) == [:no_allowance]
}

test "even a reply waits in quiet hours" {
  expect reasons(Policy { utc_offset: 0 }, [(:reply, 7 * hour - 1), (:reply, 7 * hour)])
    == [:quiet_hours, :within_allowance]
}

test "in an outage, even a reply to a user with no quiet hours waits for the resume time" {
  limits = Limits(plain, resume_time: 500)
  var meter = Meter {}
  expect meter.arrive(limits, codes.reply, 499) == codes.quiet_hours
  expect meter.holds_until(limits, codes.quiet_hours, 499) == 500
  expect meter.catch_up(limits, 499, 500) == 500
  expect meter.arrive(limits, codes.like, 500) == codes.within_allowance
}

const impatient = Policy { ..plain, allowance: 99, patience: 2, first_pause: 10, longest_pause: 30 }

test "each ignored buzz doubles the pause, up to the longest" {
  var meter = Meter {}, sent_at = List<Int>()
  for now in 0..100 {
    reason = meter.arrive(Limits(impatient), codes.like, u32(now))
    if reason.is_for_sending() { sent_at.push(now) }
  }

  expect sent_at == [0, 1, 11, 31, 61, 91]
}

test "a reply skips the pause, and a visit ends it" {
  expect reasons(impatient, [
    (:like, 0),
    (:like, 0),
    (:like, 1),
    (:reply, 1),
    (:visit, 2),
    (:like, 2),
  ]) == [:within_allowance, :within_allowance, :backing_off, :within_allowance, :within_allowance]
}

test "the pause lasts however many buzzes are ignored" {
  var meter = Meter {}
  for n in 0..300 {
    _ = meter.arrive(Limits(impatient), codes.like, u32(n * 100))
  }

  expect meter.pause_ends(Limits(impatient)) == 29_900 + 30
}

fn due_after(policy: Policy, events: [(Kind, Time)]) -> u32 {
  limits = Limits(policy)
  var meter = Meter {}, since: Time = 0
  for (kind, at) in events {
    _ = meter.catch_up(limits, since, at)
    _ = meter.arrive(limits, KindCode(u32(Int(kind))), at)
    since = at
  }

  meter.digest_due(limits, since)
}

test "no digest is due unless something is waiting" {
  expect due_after(plain, [(:like, 0)]) == not_ever
  expect due_after(Policy { utc_offset: 0 }, [(:like, 0), (:visit, 1)]) == not_ever
}

test "a digest is due when the quiet hours end" {
  expect due_after(Policy { utc_offset: 0 }, [(:like, hour)]) == 7 * hour
}

test "only a digest with a reply in it may use the reserve" {
  expect due_after(plain, [(:reply, 0), (:reply, 0), (:reply, 0), (:like, 0)]) == 200
  expect due_after(plain, [(:reply, 0), (:reply, 0), (:reply, 0), (:reply, 0)]) == 100
}

test "a reply that has expired doesn't hurry the digest" {
  events: List<(Kind, Time)> = [(:reply, 0), (:reply, 0), (:reply, 0), (:reply, 0), (:like, 150)]
  expect due_after(Policy { ..plain, lifetime: 100 }, events) == 200
}

test "no digest is sent for what expires in the same second" {
  expect due_after(Policy { utc_offset: 0, lifetime: hour }, [(:like, 6 * hour)]) == not_ever
  expect due_after(Policy { utc_offset: 0, lifetime: hour }, [(:like, 6 * hour + 1)]) == 7 * hour
}

test "a digest takes from the allowance" {
  policy = Policy { utc_offset: 0, allowance: 1, reserved: 0, refill_every: hour }
  expect due_after(policy, [(:like, 0), (:like, 7 * hour)]) == 8 * hour
}

test "a reason for holding lasts until it runs out, or the quiet hours begin" {
  limits = Limits(Policy { utc_offset: 0, refill_every: hour })
  spent = Meter { full_at: 27 * hour + 1 }
  expect spent.holds_until(limits, codes.quiet_hours, hour) == 7 * hour
  expect spent.holds_until(limits, codes.no_allowance, 21 * hour) == 22 * hour

  busy = Meter { full_at: 18 * hour, last_buzz: 12 * hour, ignored: 3 }
  expect busy.holds_until(limits, codes.no_allowance, 12 * hour) == 13 * hour
  expect busy.holds_until(limits, codes.reserved_for_replies, 13 * hour) == 15 * hour
  expect Meter { ..busy, full_at: 0 }.holds_until(limits, codes.backing_off, 12 * hour)
    == 12 * hour + 900
}

test "a meter forgets just what's older than the oldest that's waiting" {
  var meter = Meter {}
  meter.hold(true, 0)
  meter.hold(false, 5)
  (oldest_at, expected): (Time?, [u32; 2]) =
    each((u32(0), [105, 100]), (u32(1), [105, 0]), (u32(5), [105, 0]), (none, [0, 0]))
  meter.forget_expired(oldest_at)
  expect [meter.waiting_until(100, false), meter.waiting_until(100, true)] == expected
}
