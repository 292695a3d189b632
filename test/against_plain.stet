// Compares a built planner with the plain one, on batches as large as a busy network's.

import /tests/twins { Scale }

fn main() {
  for seed in 0..u64(300) {
    twins.compare(seed, Scale { user_count: 50, largest_batch: 1000, batch_count: 30 })
  }

  for seed in 0..u64(10) {
    twins.compare(seed, Scale { user_count: 20_000, largest_batch: 100_000, batch_count: 20 })
  }
}
