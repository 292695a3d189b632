test "the planner agrees with the plain one, with a few busy users" (seed: u64) {
  expect compare(seed, Scale { user_count: 3, largest_batch: 200, batch_count: 20 }) == ()
}

test "the planner agrees with the plain one, with enough users to fill the lanes" (seed: u64) {
  expect compare(seed, Scale { user_count: 200, largest_batch: 600, batch_count: 8 }) == ()
}

test "the planner agrees with the plain one, with queues that become backlogs" (seed: u64) {
  expect compare_with_long_queues(seed, batch_count: 40) == ()
}
