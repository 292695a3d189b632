// The notifications that one user has waiting, oldest first. They're packed into bytes that can be
// saved as they are.
//
// Each item starts with a 32-bit word, which has the seconds since the item before it. If its id is
// also close to that item's, the word is all that it takes.
//
//     short: id step (18 bits), seconds (10), tag (3), 0
//     long:  seconds (28), tag (3), 1, and then the id (64 bits)
//
// The oldest item is always long, and at the start. In place of seconds, it has the number of words
// between it and the next item, which are left over from items that have expired.

import ./batch { NotificationId }
import ./codes { ReasonCode }
import ./policy { Time }

const short_size = 4
const long_size = 12
const short_seconds_limit = 1 << 10
const short_step_limit = 1 << 18
const gap_limit = 1 << 28

// Room for a few items, which is all that most users need.
const first_capacity = 48

// A queue of up to this many bytes has no gap, since moving so few costs little.
const small_size = 1024

// Ends a saved queue. No item starts with this, as it would be 8 years after the one before.
const end_word: u32 = 0xffff_ffff

// Why a notification was held, and whether it's a reply.
pub type Tag = u32 where it < 8

pub inline fn tag_of(reason: ReasonCode, is_reply: Bool) -> Tag {
  u32(reason) - u32(codes.quiet_hours) + 4 * u32(Int(is_reply))
}

pub data Item { id: NotificationId, at: Time, tag: Tag }

pub inline fn Item.reason(self) -> ReasonCode { ReasonCode(@tag % 4 + u32(codes.quiet_hours)) }
pub inline fn Item.is_reply(self) -> Bool { @tag >= 4 }

// The other fields mean nothing while `bytes` is empty.
pub type Queue {
  bytes: List<u8> = [],
  newest_id: NotificationId = 0,
  newest_at: Time = 0,
  pub readonly oldest_at: Time = 0,
}

pub fn Queue.new() -> Queue { Queue {} }

pub inline fn Queue.is_empty(self) -> Bool { @bytes.is_empty() }

pub inline fn Queue.prefetch_oldest(self) { @bytes.prefetch(0) }
pub inline fn Queue.prefetch_newest(self) { @bytes.prefetch(@bytes.size) }

// The item can't be older than the newest one, or more than the longest lifetime after it.
pub inline fn Queue.push(edit self, item: Item) {
  if @is_empty() {
    @bytes.reserve_exact(first_capacity)
    @bytes.put_le32(long_word(0, item.tag))
    @bytes.put_le64(item.id)
    @oldest_at = item.at
  } else {
    seconds = item.at - @newest_at
    step = item.id -% @newest_id
    is_short = (seconds < short_seconds_limit) & (step < short_step_limit)
    short_word = u32.wrap(step) <<% 14 | seconds <<% 4 | item.tag << 1

    // Which form it takes is hard to predict, so the id is always written.
    size = @bytes.size
    @bytes.put_le32(if is_short { short_word } else { long_word(seconds, item.tag) })
    @bytes.put_le64(item.id)
    @bytes.truncate(size + if is_short { short_size } else { long_size })
  }

  @newest_id = item.id
  @newest_at = item.at
}

inline fn long_word(number: u32, tag: Tag) -> u32 { number << 4 | tag << 1 | 1 }

pub inline fn Queue.each(self, visit: fn(Item)) {
  if @is_empty() { return }
  var item = @oldest(), position = long_size + @gap()
  visit(item)
  while position < @bytes.size {
    item = read_after(item, @bytes, edit position)
    visit(item)
  }
}

pub inline fn Queue.clear(edit self) { @bytes = [] }

// Removes the items from `time` or earlier, and passes each to `visit`.
pub inline fn Queue.remove_until(edit self, time: Int, visit: fn(Item)) {
  if @is_empty() or @oldest_at > time { return }
  var item = @oldest(), position = long_size + @gap()
  while item.at <= time {
    visit(item)
    if position == @bytes.size { return @clear() }
    item = read_after(item, @bytes, edit position)
  }

  @start_at(item, position)
}

// Makes this the oldest item. The one after it is at `position`.
fn Queue.start_at(edit self, item: Item, position: Int) {
  var gap = position - long_size
  if @bytes.size <= small_size or 2 * gap >= @bytes.size or gap / 4 >= gap_limit {
    @bytes.remove_range(long_size, position)
    gap = 0
  }

  @bytes.store_le32(0, long_word(u32(gap / 4), item.tag))
  @bytes.store_le64(4, item.id)
  @oldest_at = item.at
}

// A queue that isn't empty is saved as the time of its oldest item, its items and `end_word`.
pub inline fn Queue.saved_size(self) -> Size { @bytes.size - @gap() + 8 * Int(not @is_empty()) }

// Writes at `position`, and moves that past what was written.
pub inline fn Queue.save(self, edit out: [u8], edit position: Int) {
  require not @is_empty()

  gap = @gap()
  end = position + 4 + @bytes.size - gap
  out.store_le32(position, @oldest_at)
  out[position + 4..end].copy_from(@bytes[gap..])
  if gap > 0 {
    out.store_le32(position + 4, long_word(0, @oldest().tag))
    out.store_le64(position + 8, @oldest().id)
  }

  out.store_le32(end, end_word)
  position = end + 4
}

// Reads what `save` wrote, and passes each item to `visit`. Returns none if the bytes are cut short
// or have an item from after `now`.
pub inline fn Queue.load(saved: [u8], edit position: Int, now: Time, visit: fn(Item)) -> Queue? {
  oldest_at = try saved.le32(position)
  start = position + 4
  var word = try saved.le32(start)
  if oldest_at > now or word != long_word(0, tag_in(word)) { return none }

  var item = Item { id: 0, at: oldest_at, tag: 0 }
  position = start
  while word != end_word {
    if position > saved.size - size_of(word) or seconds_in(word) > now - item.at { return none }
    item = read_after(item, saved, edit position)
    visit(item)
    word = try saved.le32(position)
  }

  position += 4
  Queue {
    bytes: copy saved[start..position - 4],
    newest_id: item.id,
    newest_at: item.at,
    oldest_at,
  }
}

inline fn Queue.oldest(self) -> Item {
  Item { id: @bytes.load_le64(4), at: @oldest_at, tag: tag_in(@bytes.load_le32(0)) }
}

inline fn Queue.gap(self) -> Size {
  if @bytes.size <= small_size { 0 } else { 4 * Int(@bytes.load_le32(0) >> 4) }
}

inline fn is_long(word: u32) -> Bool { word % 2 == 1 }

inline fn size_of(word: u32) -> Size {
  if is_long(word) { long_size } else { short_size }
}

inline fn tag_in(word: u32) -> Tag { (word >> 1) % 8 }

inline fn seconds_in(word: u32) -> u32 {
  if is_long(word) { word >> 4 } else { (word >> 4) % short_seconds_limit }
}

inline fn read_after(previous: Item, bytes: [u8], edit position: Int) -> Item {
  word = bytes.load_le32(position)
  if is_long(word) {
    position += long_size
    Item {
      id: bytes.load_le64(position - 8),
      at: previous.at + seconds_in(word),
      tag: tag_in(word),
    }
  } else {
    position += short_size
    Item {
      id: previous.id +% u64(word >> 14),
      at: previous.at + seconds_in(word),
      tag: tag_in(word),
    }
  }
}
