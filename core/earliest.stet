// Finds the earliest of many users' wake times. It keeps the earliest in each block of them, so
// that when one changes, only its block has to be read again.

part proofs/earliest

import ./limits { not_ever }

const block_size = 1024

pub type BlockTimes { earliest: List<u32> = [] }

// Whether this is up to date with these wake times.
pub spec fn BlockTimes.is_for(self, times: [u32]) -> Bool {
  @earliest.size == times.size.ceil_div(block_size)
    and every block, time in @earliest { is_earliest_in(block, time, times) }
}

// No time from `not_ever` on ever comes, so it doesn't matter which of those is given.
pub spec fn is_earliest(earliest: u32, times: [u32]) -> Bool {
  (every time in times { min(earliest, not_ever) <= time })
    and (earliest >= not_ever or times.has(earliest))
}

pub fn BlockTimes.new(times: [u32]) -> BlockTimes {
  claim result.is_for(times)

  var blocks = BlockTimes {}
  blocks.update_all(times)
  blocks
}

pub fn BlockTimes.first(self, times: ProofOnly<List<u32>>) -> u32 {
  proved require @is_for(times)
  claim is_earliest(result, times)

  proof blocks_cover(self, times)
  @earliest.min() else not_ever
}

pub fn BlockTimes.update_all(edit self, times: [u32]) {
  claim @is_for(times)

  @earliest.clear()
  for block in 0..times.size.ceil_div(block_size) { @earliest.push(earliest_in(block, times)) }
}

// Call this after changing one of the times.
pub fn BlockTimes.update(edit self, times: [u32], changed: Size, before: ProofOnly<List<u32>>) {
  proved require @is_for(before), changed < before.size == times.size
  proved require times == before.with_item_at(changed, times[changed])
  claim @is_for(times)

  block = changed / block_size
  @earliest[block] = earliest_in(block, times)
}

// Call this before adding a time of `not_ever`.
pub fn BlockTimes.make_room(edit self, times: [u32]) {
  proved require @is_for(times)
  claim @is_for(times + [not_ever])

  if times.size % block_size == 0 { @earliest.push(not_ever) }
}

fn earliest_in(block: Size, times: [u32]) -> u32 {
  proved require block * block_size < times.size
  claim is_earliest_in(block, result, times)

  times.chunk_up_to(block, block_size).min() else not_ever
}
