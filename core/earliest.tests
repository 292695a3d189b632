test "a change at either end of a block is noticed" {
  size = each(1, block_size - 1, block_size, block_size + 1, 2 * block_size + 1)
  var times = List<u32>(), blocks = BlockTimes(times)
  for _ in 0..size {
    blocks.make_room(times)
    times.push(not_ever)
  }

  expect blocks == BlockTimes(times)
  for changed in [0, min(block_size, size) - 1, min(block_size, size - 1), size - 1] {
    for time in [u32(50), 90, not_ever] {
      before = copy times
      times[changed] = time
      blocks.update(times, changed, proof_only(before))
      expect blocks.first(proof_only(times)) == time
    }
  }
}
