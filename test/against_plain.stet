// Compares a built planner with the plain one, on batches as large as a busy network's.

import saveup { Planner, Policy }
import /planner_tests/twins { Scale }

fn main() {
  for seed in 0..u64(300) {
    twins.compare(seed, Scale { user_count: 50, largest_batch: 1000, batch_count: 30 })
  }

  for seed in 0..u64(1000) { twins.compare_with_long_queues(seed, batch_count: 100) }

  for seed in 0..u64(10) {
    twins.compare(seed, Scale { user_count: 20_000, largest_batch: 100_000, batch_count: 20 })
  }

  // These give a shard more entries than a 16-bit number can count.
  for seed in 0..u64(4) {
    twins.compare(seed, Scale { user_count: 300, largest_batch: 400_000, batch_count: 5 })
  }

  // Each of these counts of policies is saved in a different width.
  for count in [1 << 16, (1 << 16) + 1] { restart_with_policies(u32(count)) }
}

fn restart_with_policies(count: u32) {
  var planner = Planner()
  for lifetime in 0..count { _ = planner.add_user(Policy { utc_offset: 0, lifetime }) }
  loaded = Planner.load(planner.save()) catch _ { panic("a saved state was refused") }
  for user in 0..count {
    if loaded.policy(user).lifetime != user { panic("user {user} lost their policy") }
  }
}
