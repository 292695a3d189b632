// Keeps each distinct policy once, along with its limits, since most users share a few.

import ./limits { Limits }
import ./policy { Policy }

// A place in the table. It's given to another policy once no user has this one.
pub type PolicyIndex = u32

pub type PolicyTable {
  pub readonly policies: List<Policy> = [],
  pub readonly limits: List<Limits> = [],
  user_counts: List<Size> = [],
  indexes: Map<Policy, PolicyIndex> = Map(),
  unused: List<PolicyIndex> = [],
} where limits.size == policies.size and user_counts.size == policies.size

pub fn PolicyTable.new() -> PolicyTable { PolicyTable {} }

// Notes that `count` more users have this policy.
pub fn PolicyTable.acquire(edit self, policy: Policy, count: Size = 1) -> PolicyIndex {
  require count > 0

  index = @indexes.get(policy) else @insert(policy)
  @user_counts[index] += count
  index
}

// Notes that one user fewer has this policy.
pub fn PolicyTable.release(edit self, index: PolicyIndex) {
  @user_counts[index] -= 1
  if @user_counts[index] == 0 {
    _ = @indexes.swap_remove(@policies[index])
    @unused.push(index)
  }
}

pub fn PolicyTable.is_used(self, index: Size) -> Bool { @user_counts[index] > 0 }

fn PolicyTable.insert(edit self, policy: Policy) -> PolicyIndex {
  index = @unused.pop() else u32(@policies.size)
  if index == @policies.size {
    @policies.push(policy)
    @limits.push(Limits(policy))
    @user_counts.push(0)
  } else {
    @policies[index] = policy
    @limits[index] = Limits(policy)
  }

  @indexes[policy] = index
  index
}
