test "users with the same policy share its place" (policy: Policy) {
  var table = PolicyTable()
  index = table.acquire(policy)
  expect table.acquire(policy) == index

  table.release(index)
  expect table.is_used(index) and table.policies == [policy] and table.limits == [Limits(policy)]
}

test "a user who keeps changing their policy doesn't fill the table" (policies: List<Policy>) {
  var table = PolicyTable(), index = table.acquire(Policy { utc_offset: 0 })
  for policy in policies {
    table.release(index)
    index = table.acquire(policy)
    expect table.policies == [policy] and table.limits == [Limits(policy)]
  }

  expect table.indexes.size == 1
}
