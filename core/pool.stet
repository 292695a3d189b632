// The memory for one shard's queues. Millions of short ones come and go in a day, so they're kept
// in blocks of a few sizes, which are cut from slabs. A long one has a list to itself, which is
// freed when it empties.

part proofs/pool

import ./room { out_of_room }

const smallest_block = 64
const size_count = 6
const largest_block = smallest_block << (size_count - 1)

// Each slab is twice the size of the one before, up to this.
const largest_slab = 64 * largest_block

// How many bytes a long queue's list grows by.
const growth = 2048

// Some bytes in one of a pool's lists, with `room` for more after them. Those are one block of a
// slab, unless the extent `owns_list`.
pub data Extent {
  start: Size = 0,
  end: Size = 0,
  list: u32 = 0,
  room: u16 = 0,
  owns_list: Bool = false,

  // This makes a User 64 bytes.
  padding: u8 = 0,
}

pub const no_extent = Extent {}

pub inline fn Extent.size(self) -> Int { @end - @start }

data Block { list: u32, start: u32 }

pub type Pool {
  // The first is always empty, so that an empty extent has a list.
  pub lists: List<List<u8>>,
  free_lists: List<u32> = [],

  // How many extents are in use, and their total size.
  pub readonly extent_count: Int = 0,
  pub readonly used_size: Int = 0,

  // Those of each size. The one that was freed last is likeliest to be cached.
  free_blocks: [List<Block>; size_count],

  // Where the part of the newest slab that hasn't been cut starts.
  uncut: Block = Block { list: 0, start: 0 },
}

pub fn Pool.new() -> Pool {
  claim result.is_sound(), result.extent_count == 0, result.used_size == 0

  Pool { lists: [[]], free_blocks: [List<Block>(); size_count] }
}

pub inline fn Pool.bytes_in(self, extent: Extent) -> [u8] {
  proved require @is_sound(), extent == no_extent or @has(extent)

  @lists[extent.list][extent.start..extent.end]
}

pub spec fn Pool.contents(self, extent: Extent) -> [u8] {
  is_inside = extent.list < @lists.size and extent.start <= extent.end <= @lists[extent.list].size
  if is_inside { @lists[extent.list][extent.start..extent.end] } else { [] }
}

// Whether this is the pool `before`, with the extent `was` replaced by `now`. Either may be
// `no_extent`. Whoever has any other extent still has it to themselves, with the same bytes.
pub spec fn Pool.follows(self, before: Pool, was: Extent, now: Extent) -> Bool {
  @is_sound()
    and (now == no_extent or @has(now))
    and @keeps_others(before, was, now)
    and @used_size - now.size() == before.used_size - was.size()
    and @extent_count - Int(now != no_extent) == before.extent_count - Int(was != no_extent)
}

// Returns an extent with a copy of these bytes.
pub fn Pool.store(edit self, bytes: [u8]) -> Extent {
  proved require @is_sound()
  claim @follows(old self, no_extent, result), @has(result), @contents(result) == bytes

  @extent_count += 1
  @add_to_used(bytes.size)
  if bytes.size > largest_block { return @adopt(copy bytes) }
  extent = @take_block(size_class(bytes.size), bytes.size)
  @lists[extent.list][extent.start..extent.end].copy_from(bytes)
  extent
}

// Returns an empty extent, with room for at least `smallest_block` bytes.
pub inline fn Pool.allocate(edit self) -> Extent {
  proved require @is_sound()
  claim @follows(old self, no_extent, result), @has(result)
  claim result.size() == 0, result.room >= smallest_block

  @extent_count += 1
  @take_block(0, 0)
}

// Notes that the first `count` bytes of an extent's room have been written.
pub inline fn Pool.lengthen(edit self, edit extent: Extent, count: u16) {
  proved require @is_sound(), @has(extent), count <= extent.room
  claim @follows(old self, old extent, extent), @lists == old @lists
  claim extent == Extent { ..old extent, end: extent.end, room: extent.room }
  claim extent.end == old extent.end + count, extent.room == old extent.room - count

  extent.end += count
  extent.room -= count
  @add_to_used(count)
}

// Returns an extent that has the same bytes, and at least `smallest_block` more room.
pub fn Pool.grow(edit self, extent: Extent) -> Extent {
  proved require @is_sound(), @has(extent), extent.room <= largest_block
  claim @follows(old self, extent, result), @has(result)
  claim @contents(result) == (old self).contents(extent), result.room >= smallest_block

  if extent.owns_list { return @grow_own_list(extent) }

  class = size_class(extent.size() + extent.room) + 1
  if class == size_count {
    moved = @adopt(copy @bytes_in(extent))
    @free(extent)
    return @grow_own_list(moved)
  }

  larger = @take_block(class, extent.size())
  spec blank = self
  if larger.list == extent.list {
    @lists[extent.list].copy_items(extent.start, larger.start, extent.size())
  } else {
    @lists.edit_two(extent.list, larger.list, (from, to) => {
      to[larger.start..larger.end].copy_from(from[extent.start..extent.end])
    })
  }

  proof writing_is_private(blank, self, larger)
  @free(extent)
  larger
}

fn Pool.grow_own_list(edit self, extent: Extent) -> Extent {
  proved require @is_sound(), @has(extent), extent.owns_list, extent.room <= largest_block
  claim @follows(old self, extent, result), @has(result)
  claim @contents(result) == (old self).contents(extent), result.room >= smallest_block

  edit list = @lists[extent.list]

  // A list would double its capacity, which wastes megabytes on the longest queues.
  step = 1 << (u64(list.size + growth).bit_width() - 3)
  list.reserve_exact((list.size + growth).round_up(step) - list.size)
  list.grow_by(growth, 0)
  Extent { ..extent, room: extent.room + growth }
}

// Returns what's left of an extent without its first `count` bytes.
pub fn Pool.drop_first(edit self, extent: Extent, count: Int) -> Extent {
  proved require @is_sound(), @has(extent), 0 <= count <= extent.size()
  claim @follows(old self, extent, result), @has(result)
  claim (old self).contents(extent).size >= count
    and @contents(result) == (old self).contents(extent)[count..]

  @add_to_used(-count)
  start = extent.start + count
  size = extent.end - start
  if not extent.owns_list {
    @lists[extent.list].copy_items(start, extent.start, size)
    Extent { ..extent, end: extent.end - count, room: extent.room + u16(count) }
  } else if start >= size {
    @lists[extent.list].remove_range(0, start)
    Extent { ..extent, start: 0, end: size }
  } else {
    Extent { ..extent, start }
  }
}

pub inline fn Pool.release(edit self, extent: Extent) {
  proved require @is_sound(), @has(extent)
  claim @follows(old self, extent, no_extent)

  @extent_count -= 1
  @add_to_used(-extent.size())
  @free(extent)
}

inline fn Pool.free(edit self, extent: Extent) {
  proved require @is_sound(), @has(extent)
  claim @is_sound(), @keeps_others(old self, extent, no_extent)
  claim @used_size == old @used_size, @extent_count == old @extent_count

  if extent.owns_list {
    @lists[extent.list] = []
    @free_lists.push(extent.list)
  } else {
    block = Block { list: extent.list, start: u32(extent.start) }
    @free_blocks[size_class(extent.size() + extent.room)].push(block)
  }
}

inline fn Pool.add_to_used(edit self, change: Int) {
  @used_size = @used_size.checked_add(change) else out_of_room()
}

// How many times the smallest block has to be doubled to hold this many bytes.
inline fn size_class(size: Int) -> Int {
  proved require size >= 0
  claim if 0 <= size <= largest_block {
    0 <= result < size_count
      and size <= block_size(result)
      and (result == 0 or size > block_size(result - 1))
  }

  u64((size - 1) / smallest_block).bit_width()
}

inline fn Pool.take_block(edit self, class: Int, used: Int) -> Extent {
  proved require @is_sound(), 0 <= class < size_count, 0 <= used <= block_size(class)
  claim @is_sound(), @has(result), @keeps_others(old self, no_extent, result)
  claim not result.owns_list,
    result.size() == used,
    result.size() + result.room == block_size(class)
  claim @used_size == old @used_size, @extent_count == old @extent_count

  size = smallest_block << class
  block = @free_blocks[class].pop() else @cut_block(size)
  Extent { list: block.list, start: block.start, end: block.start + used, room: u16(size - used) }
}

fn Pool.cut_block(edit self, size: Int) -> Block {
  proved require @is_sound(), 0 < size <= largest_block
  claim result.start + size <= largest_slab
  claim @is_sound(),
    @is_cut(result.list, result.start, size),
    @is_not_free(result.list, result.start, result.start + size)
  claim every other: Extent {
    if (old self).has(other) {
      @has(other)
        and @contents(other) == (old self).contents(other)
        and (other.list != result.list or (not other.owns_list and other.limit() <= result.start))
    }
  }

  claim @used_size == old @used_size, @extent_count == old @extent_count

  slab_size = @lists[@uncut.list].size
  if @uncut.start + size > slab_size {
    slab = List.filled(max(size, min(2 * slab_size, largest_slab)), u8(0))
    @uncut = Block { list: @add_list(slab), start: 0 }
  }

  block = @uncut
  @uncut.start += u32(size)
  block
}

fn Pool.adopt(edit self, take bytes: List<u8>) -> Extent {
  proved require @is_sound()
  claim @is_sound(), @has(result), @keeps_others(old self, no_extent, result)
  claim result.owns_list, result.room == 0, @contents(result) == old bytes
  claim @used_size == old @used_size, @extent_count == old @extent_count

  Extent { end: bytes.size, list: @add_list(bytes), owns_list: true }
}

fn Pool.add_list(edit self, take bytes: List<u8>) -> u32 {
  proved require every free in @free_lists { free < @lists.size }

  index = @free_lists.pop() else u32.of(@lists.size) else out_of_room()
  if index == @lists.size { @lists.push(bytes) } else { @lists[index] = bytes }
  index
}
