fn group_of(counts: [Size]) -> List<Share> { counts.map(count => Share { user: 0, count }) }

test "a user who is far busier than the rest doesn't take up a row of lanes" {
  expect fills_the_lanes(group_of([50, 50, 40, 40, 30]))
  expect not fills_the_lanes(group_of([500, 50, 40, 40, 30]))
}
