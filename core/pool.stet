// The memory for one shard's queues. Millions of short ones come and go in a day, so they're kept
// in blocks of a few sizes, which are cut from slabs. A long one has a list to itself, which is
// freed when it empties.

const smallest_block = 64
const size_count = 6
const largest_block = smallest_block << (size_count - 1)

// Each slab is twice the size of the one before, up to this.
const largest_slab = 64 * largest_block

// How many bytes a long queue's list grows by.
const growth = 2048

// Some bytes in one of a pool's lists, with `room` for more after them. Those are one block of a
// slab, unless the extent `owns_list`.
pub data Extent {
  start: Size = 0,
  end: Size = 0,
  list: u32 = 0,
  room: u16 = 0,
  owns_list: Bool = false,

  // This makes a User 64 bytes.
  padding: u8 = 0,
}

pub inline fn Extent.size(self) -> Int { @end - @start }

data Block { list: u32, start: u32 }

pub type Pool {
  // The first is always empty, so that an empty extent has a list.
  pub lists: List<List<u8>>,
  free_lists: List<u32> = [],

  // How many extents are in use, and their total size.
  pub readonly extent_count: Size = 0,
  pub readonly used_size: Int = 0,

  // Those of each size. The one that was freed last is likeliest to be cached.
  free_blocks: [List<Block>; size_count],

  // Where the part of the newest slab that hasn't been cut starts.
  uncut: Block = Block { list: 0, start: 0 },
}

pub fn Pool.new() -> Pool {
  Pool { lists: [[]], free_blocks: [List<Block>(); size_count] }
}

pub inline fn Pool.bytes_in(self, extent: Extent) -> [u8] {
  @lists[extent.list][extent.start..extent.end]
}

// Returns an extent with a copy of these bytes.
pub fn Pool.store(edit self, bytes: [u8]) -> Extent {
  @extent_count += 1
  @used_size += bytes.size
  if bytes.size > largest_block { return @adopt(copy bytes) }
  extent = @take_block(size_class(bytes.size), bytes.size)
  @lists[extent.list][extent.start..extent.end].copy_from(bytes)
  extent
}

// Returns an empty extent, with room for at least `smallest_block` bytes.
pub inline fn Pool.allocate(edit self) -> Extent {
  @extent_count += 1
  @take_block(0, 0)
}

// Notes that the first `count` bytes of an extent's room have been written.
pub inline fn Pool.lengthen(edit self, edit extent: Extent, count: u16) {
  extent.end += count
  extent.room -= count
  @used_size += count
}

// Returns an extent that has the same bytes, and at least `smallest_block` more room.
pub fn Pool.grow(edit self, extent: Extent) -> Extent {
  if extent.owns_list { return @grow_own_list(extent) }

  class = size_class(extent.size() + extent.room) + 1
  if class == size_count {
    moved = @adopt(copy @bytes_in(extent))
    @free(extent)
    return @grow_own_list(moved)
  }

  larger = @take_block(class, extent.size())
  if larger.list == extent.list {
    @lists[extent.list].copy_items(extent.start, larger.start, extent.size())
  } else {
    @lists.edit_two(extent.list, larger.list, (from, to) => {
      to[larger.start..larger.end].copy_from(from[extent.start..extent.end])
    })
  }

  @free(extent)
  larger
}

fn Pool.grow_own_list(edit self, extent: Extent) -> Extent {
  edit list = @lists[extent.list]

  // A list would double its capacity, which wastes megabytes on the longest queues.
  step = 1 << (u64(list.size + growth).bit_width() - 3)
  list.reserve_exact((list.size + growth).round_up(step) - list.size)
  list.grow_by(growth, 0)
  Extent { ..extent, room: extent.room + growth }
}

// Returns what's left of an extent without its first `count` bytes.
pub fn Pool.drop_first(edit self, extent: Extent, count: Size) -> Extent {
  @used_size -= count
  start = extent.start + count
  size = extent.end - start
  if not extent.owns_list {
    @lists[extent.list].copy_items(start, extent.start, size)
    Extent { ..extent, end: extent.end - count, room: extent.room + u16(count) }
  } else if start >= size {
    @lists[extent.list].remove_range(0, start)
    Extent { ..extent, start: 0, end: size }
  } else {
    Extent { ..extent, start }
  }
}

pub inline fn Pool.release(edit self, extent: Extent) {
  @extent_count -= 1
  @used_size -= extent.size()
  @free(extent)
}

inline fn Pool.free(edit self, extent: Extent) {
  if extent.owns_list {
    @lists[extent.list] = []
    @free_lists.push(extent.list)
  } else {
    block = Block { list: extent.list, start: u32(extent.start) }
    @free_blocks[size_class(extent.size() + extent.room)].push(block)
  }
}

// How many times the smallest block has to be doubled to hold this many bytes.
inline fn size_class(size: Int) -> Int { u64((size - 1) / smallest_block).bit_width() }

inline fn Pool.take_block(edit self, class: Int, used: Int) -> Extent {
  block_size = smallest_block << class
  block = @free_blocks[class].pop() else @cut_block(block_size)
  Extent {
    list: block.list,
    start: block.start,
    end: block.start + used,
    room: u16(block_size - used),
  }
}

fn Pool.cut_block(edit self, size: Int) -> Block {
  slab_size = @lists[@uncut.list].size
  if @uncut.start + size > slab_size {
    slab = List.filled(max(size, min(2 * slab_size, largest_slab)), u8(0))
    @uncut = Block { list: @add_list(slab), start: 0 }
  }

  block = @uncut
  @uncut.start += u32(size)
  block
}

fn Pool.adopt(edit self, take bytes: List<u8>) -> Extent {
  Extent { end: bytes.size, list: @add_list(bytes), owns_list: true }
}

fn Pool.add_list(edit self, take bytes: List<u8>) -> u32 {
  index = @free_lists.pop() else u32(@lists.size)
  if index == @lists.size { @lists.push(bytes) } else { @lists[index] = bytes }
  index
}
