fn group_of(counts: [Size]) -> List<Share> { counts.map(count => Share { seat: 0, count }) }

test "a user who is far busier than the rest doesn't take up a row of lanes" {
  expect suits_the_lanes(group_of([5, 5, 5, 5, 4, 4, 4, 4, 3, 3]))
  expect not suits_the_lanes(group_of([30, 5, 5, 5, 4, 4, 4, 4, 3, 3]))
  expect not suits_the_lanes(group_of([500, 50, 40, 40, 30]))
}
