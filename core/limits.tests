import ./policy { hour, last_time, max_span }

fn awake_at(policy: Policy, time: Earliest) -> u32 { Limits(policy).awake_at(time) }

test "quiet hours include their first second, and cross midnight" {
  policy = Policy { utc_offset: 0 }
  expect awake_at(policy, 22 * hour - 1) == 22 * hour - 1
  expect awake_at(policy, 22 * hour) == day + 7 * hour
  expect awake_at(policy, day + 7 * hour - 1) == day + 7 * hour
  expect awake_at(policy, day + 7 * hour) == day + 7 * hour
}

test "quiet hours are in the user's own time" {
  expect awake_at(Policy { utc_offset: -5 * hour }, 3 * hour) == 12 * hour
  expect awake_at(Policy { utc_offset: -5 * hour }, 2 * hour) == 2 * hour
  expect awake_at(Policy { utc_offset: 9 * hour }, 13 * hour) == 22 * hour
  expect awake_at(Policy { utc_offset: 0 }, last_time) == last_time + 7 * hour
}

test "a nap needn't cross midnight" {
  policy = Policy { utc_offset: 0, quiet_from: 13 * hour, quiet_until: 14 * hour }
  expect awake_at(policy, 0) == 0
  expect awake_at(policy, 13 * hour + 1) == 14 * hour
}

test "equal ends mean no quiet hours" (policy: Policy, time: Earliest) {
  expect awake_at(Policy { ..policy, quiet_until: policy.quiet_from }, time) == time
}

test "an outage is quiet up to the resume time, and then the user's own hours decide" {
  policy = Policy { utc_offset: 0 }
  expect Limits(policy, 12 * hour).awake_at(hour) == 12 * hour
  expect Limits(policy, 12 * hour).awake_at(12 * hour - 1) == 12 * hour
  expect Limits(policy, 12 * hour).awake_at(12 * hour + 1) == 12 * hour + 1
  expect Limits(policy, day + 3 * hour).awake_at(21 * hour) == day + 7 * hour
  expect Limits(Policy { ..policy, quiet_until: 22 * hour }, last_time).awake_at(0) == last_time
}

test "a reserve that's larger than the allowance takes all of it" {
  expect Limits(Policy { utc_offset: 0, allowance: 2, reserved: 9 }).like_capacity == 0
}

test "the shortest pause grows to the longest before the count stops" {
  limits = Limits(Policy { utc_offset: 0, patience: 255, first_pause: 1, longest_pause: max_span })
  expect limits.pause_after(254) == 0 and limits.pause_after(255) == 1
  expect limits.pause_after(max_count - 1) == 1 << 24
  expect limits.pause_after(max_count) == max_span
}

test "there's no pause until a buzz has been ignored" (policy: Policy) {
  expect Limits(policy).pause_after(0) == 0
}
