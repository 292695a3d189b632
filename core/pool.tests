import random

test "extents keep their own bytes as they grow, shrink and are released" (seed: u64) {
  var rng = random.new(seed), pool = Pool()
  var extents = List.filled_by(4, _ => pool.allocate()), expected = List.filled(4, List<u8>())
  for _ in 0..60 {
    which = rng.below(4)
    var extent = extents[which]
    match rng.below(4) {
      0 => {
        pool.release(extent)
        expected[which] =
          rng.bytes(rng.choice([1, 64, 65, largest_block, largest_block + 1]) else 1)
        extent = pool.store(expected[which])
      }
      1 => {
        count = rng.below(extent.size() + 1)
        extent = pool.drop_first(extent, count)
        expected[which].remove_range(0, count)
      }
      else => {
        extent = pool.grow(extent)
        more = rng.bytes(extent.room)
        pool.lists[extent.list][extent.end..extent.end + more.size].copy_from(more)
        pool.lengthen(edit extent, u16(more.size))
        expected[which].extend(more)
      }
    }

    extents[which] = extent
    for index in 0..4 { expect pool.bytes_in(extents[index]) == expected[index] }
    expect pool.extent_count == 4 and pool.used_size == expected.sum(each => each.size)
  }
}

test "a block that's released is used again, and a long queue's list is freed" {
  var pool = Pool()
  short = pool.allocate()
  pool.release(short)
  expect pool.allocate() == short

  long = pool.store(List.filled(largest_block + 1, u8(1)))
  pool.release(long)
  expect pool.lists[long.list].is_empty()
}
