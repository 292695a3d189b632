// The memory for one shard's queues. Millions of short ones come and go in a day, so they share one
// list, in blocks of a few sizes. A long one has a list to itself, which is freed when it empties.

const smallest_block = 64
const size_count = 6
const largest_block = smallest_block << (size_count - 1)

// How many bytes a long queue's list grows by. It reserves more, but doesn't touch them.
const growth = 2048

// The list that the blocks are in.
const shared = 0

// Some bytes in a pool, with `room` for more after them. In the shared list, those make one block.
pub data Extent { start: Size = 0, end: Size = 0, list: u32 = shared, room: u32 = 0 }

pub inline fn Extent.size(self) -> Int { @end - @start }

pub type Pool {
  pub lists: List<List<u8>>,
  free_lists: List<u32> = [],

  // How many extents are in use, and their total size.
  pub readonly extent_count: Size = 0,
  pub readonly used_size: Int = 0,

  // Where the free blocks of each size start. The one that was freed last is likeliest to be
  // cached.
  free_blocks: [List<Size>; size_count],
}

pub fn Pool.new() -> Pool {
  Pool { lists: [[]], free_blocks: [List<Size>(); size_count] }
}

pub inline fn Pool.bytes_in(self, extent: Extent) -> [u8] {
  @lists[extent.list][extent.start..extent.end]
}

// Returns an extent with a copy of these bytes.
pub fn Pool.store(edit self, bytes: [u8]) -> Extent {
  @extent_count += 1
  @used_size += bytes.size
  if bytes.size > largest_block { return @adopt(copy bytes) }
  extent = @take_block(size_class(bytes.size), bytes.size)
  @lists[shared][extent.start..extent.end].copy_from(bytes)
  extent
}

// Returns an empty extent, with room for at least `smallest_block` bytes.
pub inline fn Pool.allocate(edit self) -> Extent {
  @extent_count += 1
  @take_block(0, 0)
}

// Notes that the first `count` bytes of an extent's room have been written.
pub inline fn Pool.lengthen(edit self, edit extent: Extent, count: u32) {
  extent.end += count
  extent.room -= count
  @used_size += count
}

// Returns an extent that has the same bytes, and at least `smallest_block` more room.
pub fn Pool.grow(edit self, extent: Extent) -> Extent {
  if extent.list != shared {
    @lists[extent.list].grow_by(growth, 0)
    return Extent { ..extent, room: extent.room + growth }
  }

  class = size_class(extent.size() + extent.room) + 1
  if class == size_count {
    moved = @adopt(copy @bytes_in(extent))
    @free(extent)
    return @grow(moved)
  }

  larger = @take_block(class, extent.size())
  @lists[shared].copy_items(extent.start, larger.start, extent.size())
  @free(extent)
  larger
}

// Returns what's left of an extent without its first `count` bytes.
pub fn Pool.drop_first(edit self, extent: Extent, count: Size) -> Extent {
  @used_size -= count
  start = extent.start + count
  size = extent.end - start
  if extent.list == shared {
    @lists[shared].copy_items(start, extent.start, size)
    Extent { ..extent, end: extent.end - count, room: extent.room + u32(count) }
  } else if start >= size {
    @lists[extent.list].remove_range(0, start)
    Extent { ..extent, start: 0, end: size }
  } else {
    Extent { ..extent, start }
  }
}

pub inline fn Pool.release(edit self, extent: Extent) {
  @extent_count -= 1
  @used_size -= extent.size()
  @free(extent)
}

inline fn Pool.free(edit self, extent: Extent) {
  if extent.list == shared {
    @free_blocks[size_class(extent.size() + extent.room)].push(extent.start)
  } else {
    @lists[extent.list] = []
    @free_lists.push(extent.list)
  }
}

// How many times the smallest block has to be doubled to hold this many bytes.
inline fn size_class(size: Int) -> Int { u64((size - 1) / smallest_block).bit_width() }

inline fn Pool.take_block(edit self, class: Int, used: Int) -> Extent {
  block_size = smallest_block << class
  start = @free_blocks[class].pop() else @add_block(block_size)
  Extent { start, end: start + used, room: u32(block_size - used) }
}

fn Pool.add_block(edit self, size: Int) -> Size {
  start = @lists[shared].size
  @lists[shared].grow_by(size, 0)
  start
}

fn Pool.adopt(edit self, take bytes: List<u8>) -> Extent {
  extent = Extent { end: bytes.size, list: @free_lists.pop() else u32(@lists.size) }
  if extent.list == @lists.size { @lists.push(bytes) } else { @lists[extent.list] = bytes }
  extent
}
