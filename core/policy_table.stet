// Keeps each distinct policy once, along with its limits, since most users share a few.

import ./intake { max_user_count }
import ./limits { Limits }
import ./policy { Policy, Time }
import ./room { out_of_room }

// A place in the table. It's given to another policy once no user has this one.
pub type PolicyIndex = u32

pub type PolicyTable {
  pub readonly policies: List<Policy> = [],
  pub readonly limits: List<Limits> = [],

  // When the latest outage ends, which is part of all the limits. It may have passed.
  pub readonly resume_time: Time,
  user_counts: List<Size> = [],
  indexes: Map<Policy, PolicyIndex> = Map(),
  unused: List<PolicyIndex> = [],
} where limits.size == policies.size and user_counts.size == policies.size
  claim @policies.size <= max_user_count
  claim every index, policy in @policies {
    @limits[index] == Limits(policy, @resume_time)
      and (@user_counts[index] == 0 or (@indexes.get(policy) is some(found) and found == index))
  }
  claim every policy, index in @indexes {
    index < @policies.size and @policies[index] == policy and @user_counts[index] > 0
  }
  claim every position, index in @unused {
    index < @policies.size
      and @user_counts[index] == 0
      and every earlier in 0..position { @unused[earlier] != index }
  }

pub fn PolicyTable.new(resume_time: Time = 0) -> PolicyTable {
  claim result.policies == [], result.has_no_gaps(), result.resume_time == resume_time

  PolicyTable { resume_time }
}

pub spec fn PolicyTable.count(self, index: Int) -> Int { @user_counts.get(index) else 0 }

pub spec fn PolicyTable.has_no_gaps(self) -> Bool { @unused.is_empty() }

// Whether this is the table `before`, with `change` more users at one place.
pub spec fn PolicyTable.follows(self, before: PolicyTable, changed: Int, change: Int) -> Bool {
  @resume_time == before.resume_time
    and before.policies.size <= @policies.size
    and (every index: Int {
      @count(index) == before.count(index) + if index == changed { change } else { 0 }
    })
    and every index, policy in before.policies {
      before.count(index) == 0 or @policies[index] == policy
    }
}

// Notes that `count` more users have this policy.
pub fn PolicyTable.acquire(edit self, policy: Policy, count: Size = 1) -> PolicyIndex {
  require count > 0
  proved require count <= max_user_count, every index: Int { @count(index) <= max_user_count }
  claim @follows(old self, result, count), @policies.get(result) == policy
  claim if (old self).has_no_gaps() { @has_no_gaps() }
  claim if (old self).has_no_gaps() and not (old @policies).has(policy) {
    result == old @policies.size
  }

  claim if result == old @policies.size { @policies == old @policies + [policy] }

  index = @indexes.get(policy) else return @insert(policy, count)
  @user_counts[index] += count
  index
}

// Notes that one user fewer has this policy.
pub fn PolicyTable.release(edit self, index: PolicyIndex) {
  proved require @count(index) > 0
  claim @follows(old self, index, -1)

  @user_counts[index] -= 1
  if @user_counts[index] == 0 {
    _ = @indexes.swap_remove(@policies[index])
    @unused.push(index)
  }
}

pub fn PolicyTable.set_resume_time(edit self, resume_time: Time) {
  claim identical(self, PolicyTable { ..old self, resume_time, limits: @limits })

  @limits = @policies.map(policy => Limits(policy, resume_time))
  @resume_time = resume_time
}

pub fn PolicyTable.is_used(self, index: Size) -> Bool {
  proved require index < @policies.size
  claim result == (@count(index) > 0)

  @user_counts[index] > 0
}

fn PolicyTable.insert(edit self, policy: Policy, count: Size) -> PolicyIndex {
  proved require count > 0, not @indexes.has(policy)
  claim @follows(old self, result, count), @policies.get(result) == policy
  claim if (old self).has_no_gaps() { @has_no_gaps() }
  claim if (old self).has_no_gaps() and not (old @policies).has(policy) {
    result == old @policies.size
  }

  claim if result == old @policies.size { @policies == old @policies + [policy] }

  index = @unused.pop() else u32.of(@policies.size) else out_of_room()
  if index == @policies.size {
    @policies.push(policy)
    @limits.push(Limits(policy, @resume_time))
    @user_counts.push(count)
  } else {
    @policies[index] = policy
    @limits[index] = Limits(policy, @resume_time)
    @user_counts[index] = count
  }

  @indexes[policy] = index
  index
}
