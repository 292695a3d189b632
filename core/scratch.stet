// Lists that each batch fills are kept for the next. A new list is slower than it looks, since its
// memory was often last used by another core, or has been given back to the system.

// A list with more items than this isn't kept, so that one huge batch doesn't hold on to its
// memory.
const max_kept_size = 1 << 16

// Empties a list that's to be used again.
pub inline fn recycle<T: Owned>(edit items: List<T>) {
  if items.size > max_kept_size { items = [] } else { items.clear() }
}
