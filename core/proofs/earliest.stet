// Why the earliest of the blocks' times is the earliest of all.

part of earliest

spec fn is_earliest_in(block: Int, earliest: u32, times: [u32]) -> Bool {
  (first, end) = (block * block_size, min((block + 1) * block_size, times.size))
  0 <= first <= end and is_earliest(earliest, times[first..end])
}

proof fn blocks_cover(blocks: BlockTimes, times: [u32]) {
  require blocks.is_for(times)
  claim every index, time in times { min(blocks.earliest[index / block_size], not_ever) <= time }
}
