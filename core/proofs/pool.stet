// What keeps one extent's bytes from being given to another.

part of pool

spec fn block_size(class: Int) -> Int {
  match class {
    0 => smallest_block
    1 => 2 * smallest_block
    2 => 4 * smallest_block
    3 => 8 * smallest_block
    4 => 16 * smallest_block
    else => largest_block
  }
}

// Where the extent's room ends.
pub spec fn Extent.limit(self) -> Int { @end + @room }

pub spec fn Extent.is_apart_from(self, other: Extent) -> Bool {
  @list != other.list
    or (not @owns_list
      and not other.owns_list
      and (@limit() <= other.start or other.limit() <= @start))
}

spec fn Pool.is_in_use(self, list: Int) -> Bool {
  0 < list < @lists.size and every free in @free_lists { free != list }
}

// Whether these bytes are in a list, and not in the part of it that's yet to be cut.
spec fn Pool.is_cut(self, list: Int, start: Int, size: Int) -> Bool {
  @is_in_use(list)
    and start + size <= @lists[list].size
    and (list != @uncut.list or start + size <= @uncut.start)
}

spec fn misses(block: Block, class: Int, list: Int, start: Int, limit: Int) -> Bool {
  block.list != list or limit <= block.start or block.start + block_size(class) <= start
}

spec fn Pool.is_not_free(self, list: Int, start: Int, limit: Int) -> Bool {
  every class in 0..size_count {
    every block in @free_blocks[class] { misses(block, class, list, start, limit) }
  }
}

// Whether the pool could have given out this extent, and hasn't had it back.
pub spec fn Pool.has(self, extent: Extent) -> Bool {
  size = extent.limit() - extent.start
  extent.start <= extent.end
    and @is_cut(extent.list, extent.start, size)
    and if extent.owns_list {
      extent.limit() == @lists[extent.list].size
        and extent.list != @uncut.list
        and every class in 0..size_count {
          every block in @free_blocks[class] { block.list != extent.list }
        }
    } else {
      (size == block_size(0)
          or size == block_size(1)
          or size == block_size(2)
          or size == block_size(3)
          or size == block_size(4)
          or size == block_size(5))
        and extent.limit() <= largest_slab
        and @is_not_free(extent.list, extent.start, extent.limit())
    }
}

// Nothing is free twice.
pub spec fn Pool.is_sound(self) -> Bool {
  @uncut.list < @lists.size
    and @uncut.start <= @lists[@uncut.list].size <= largest_slab
    and @lists[0].is_empty()
    and (every index, free in @free_lists {
      0 < free < @lists.size
        and free != @uncut.list
        and every earlier in 0..index { @free_lists[earlier] != free }
    })
    and (every class in 0..size_count {
      every block in @free_blocks[class] {
        @is_cut(block.list, block.start, block_size(class))
          and block.start + block_size(class) <= largest_slab
      }
    })
    and every class in 0..size_count {
      every other_class in 0..size_count {
        every index, block in @free_blocks[class] {
          every other_index, other in @free_blocks[other_class] {
            (class == other_class and index == other_index)
              or misses(
                block,
                class,
                other.list,
                other.start,
                other.start + block_size(other_class),
              )
          }
        }
      }
    }
}

pub spec fn Pool.keeps_others(self, before: Pool, was: Extent, now: Extent) -> Bool {
  every other: Extent {
    if before.has(other) and other.is_apart_from(was) {
      @has(other) and other.is_apart_from(now) and @contents(other) == before.contents(other)
    }
  }
}

// Whether the two pools differ only in bytes that this extent has, or has room for.
pub spec fn Pool.is_written(self, before: Pool, extent: Extent) -> Bool {
  identical(self, Pool { ..before, lists: @lists })
    and extent.list < @lists.size == before.lists.size
    and (every index in 0..@lists.size {
      index == extent.list or @lists[index] == before.lists[index]
    })
    and @lists[extent.list].size == before.lists[extent.list].size
    and every at in 0..@lists[extent.list].size {
      extent.start <= at < extent.limit()
        or @lists[extent.list][at] == before.lists[extent.list][at]
    }
}

pub proof fn writing_is_private(before: Pool, after: Pool, extent: Extent) {
  require before.is_sound(), before.has(extent), after.is_written(before, extent)
  claim after.follows(before, extent, extent), after.has(extent)
}
