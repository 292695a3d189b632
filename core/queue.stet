// The notifications that one user has waiting, oldest first. They're packed into bytes that can be
// saved as they are.
//
// Each item starts with a 32-bit word, which has the seconds since the item before it. If its id is
// also close to that item's, and it has no post, the word is all that it takes. The oldest item is
// never short, and has 0 for its seconds.
//
//     short:       id step (18 bits), seconds (10), tag (3), 0
//     long:        0, seconds (27), tag (3), 1, and then the id (64 bits)
//     with a post: 1, seconds (27), tag (3), 1, and then the id and the post (64 bits each)

part proofs/queue

import ./codes { ReasonCode }
import ./entry { Entry }
import ./intake { Notification, NotificationId, PostId, no_post }
import ./policy { Span, Time, last_time, max_span }
import ./pool { Extent, Pool, no_extent, writing_is_private }

const short_size = 4
const long_size = 12
const largest_size = 20
const post_bit: u32 = 1 << 31
const short_seconds_limit = 1 << 10
const short_step_limit = 1 << 18

// Ends a saved queue. No item starts with this, as it would be 4 years after the one before.
const end_word: u32 = 0xffff_ffff

// Why a notification was held, and whether it's a reply.
pub type Tag = u32 where it < 8

pub inline fn tag_of(reason: ReasonCode, is_reply: Bool) -> Tag {
  claim Item { id: 0, at: 0, tag: result }.is_reply() == is_reply
  claim if codes.quiet_hours <= reason <= codes.backing_off {
    Item { id: 0, at: 0, tag: result }.reason() == reason
  }

  (u32(reason) -% u32(codes.quiet_hours)) % 4 + 4 * u32(Int(is_reply))
}

pub data Item { id: NotificationId, post: PostId = no_post, at: Time, tag: Tag }

pub inline fn Item.reason(self) -> ReasonCode { ReasonCode(@tag % 4 + u32(codes.quiet_hours)) }
pub inline fn Item.is_reply(self) -> Bool { @tag >= 4 }

pub inline fn Item.notification(self) -> Notification {
  Notification { id: @id, post: @post, is_reply: @is_reply() }
}

// Whether the items are oldest first, and none is from after `now`.
pub spec fn is_in_order(items: [Item], now: Int) -> Bool {
  every index, item in items {
    item.at <= now and every earlier in 0..index { items[earlier].at <= item.at }
  }
}

// An empty queue has nothing in its pool, and its other fields mean nothing.
pub type Queue {
  pub readonly extent: Extent = no_extent,
  newest_id: NotificationId = 0,
  newest_at: Time = 0,
  pub readonly oldest_at: Time = 0,
}

pub fn Queue.new() -> Queue { Queue {} }

// What's in the queue.
pub spec fn Queue.items(self, pool: Pool) -> [Item] {
  unpacked(pool.contents(@extent), 0, @oldest_at)
}

// Whether this is the queue `before` after a change, which left the pool's other queues alone.
pub spec fn Queue.follows(self, pool: Pool, before: Queue, earlier: Pool) -> Bool {
  pool.follows(earlier, before.extent, @extent) and @is_in(pool)
}

pub inline fn Queue.is_empty(self) -> Bool { @extent.end == 0 }

// No fewer than the number of items.
pub inline fn Queue.size_limit(self) -> Int { @extent.size() / short_size }

// Fetches where the next item would go.
pub inline fn Queue.prefetch_end(self, pool: Pool) {
  proved require @extent.list < pool.lists.size

  pool.lists[@extent.list].prefetch(@extent.end)
}

// Fetches the oldest items, in up to four cache lines.
pub inline fn Queue.prefetch_start(self, pool: Pool) {
  proved require @extent.list < pool.lists.size

  bytes = pool.lists[@extent.list][..]
  for line in 0..4 { bytes.prefetch(min(@extent.start + 64 * line, @extent.end)) }
}

// An item can't be older than the newest one, or more than the longest lifetime after it.
pub spec fn can_follow(items: [Item], item: Item) -> Bool {
  if items.last() is some(last) { last.at <= item.at <= last.at + max_span }
}

pub inline fn Queue.push(edit self, edit pool: Pool, item: Item) {
  proved require pool.is_sound(), @is_in(pool), can_follow(@items(pool), item)
  claim @follows(pool, old self, old pool), @items(pool) == (old self).items(old pool) + [item]

  if @extent.room < largest_size { return @make_room_and_push(edit pool, item) }
  @push_in_room(edit pool, item)
}

fn Queue.make_room_and_push(edit self, edit pool: Pool, item: Item) {
  claim @extent.list < pool.lists.size

  proved require pool.is_sound(),
    @is_in(pool),
    can_follow(@items(pool), item),
    @extent.room < largest_size
  claim @follows(pool, old self, old pool), @items(pool) == (old self).items(old pool) + [item]

  if not @is_empty() {
    @extent = pool.grow(@extent)
    return @push_in_room(edit pool, item)
  }

  @extent = pool.allocate()
  pool.lengthen(edit @extent, full_size(item))
  @write_oldest(edit pool, item)
  @newest_id = item.id
  @newest_at = item.at
}

inline fn Queue.push_in_room(edit self, edit pool: Pool, item: Item) {
  proved require pool.is_sound(),
    @is_in(pool),
    can_follow(@items(pool), item),
    @extent.room >= largest_size
  claim @follows(pool, old self, old pool), @items(pool) == (old self).items(old pool) + [item]

  size = write_after(@newest_id, @newest_at, item, edit pool.lists[@extent.list], @extent.end)
  spec added = pool.lists[@extent.list][@extent.end..@extent.end + size]
  pool.lengthen(edit @extent, size)
  proof appending((old pool).contents(old @extent), added, @oldest_at, @newest_id, @newest_at)
  @newest_id = item.id
  @newest_at = item.at
}

// Pushes a run of notifications that were held for one reason.
pub inline fn Queue.push_many(edit self, edit pool: Pool, entries: [Entry], reason: ReasonCode) {
  spec items = items_for(entries, reason)

  proved require pool.is_sound(), @is_in(pool)
  proved require every index, item in items { can_follow(@items(pool) + items[..index], item) }
  claim @follows(pool, old self, old pool), @items(pool) == (old self).items(old pool) + items

  var done: Size = 0
  while done < entries.size {
    invariant done <= entries.size, @follows(pool, old self, old pool)
    invariant @items(pool) == (old self).items(old pool) + items[..done]

    @push(edit pool, item_for(entries[done], reason))
    done += 1

    spec (before, first) = (pool, done)
    spec extent = @extent
    prove @follows(pool, old self, old pool),
      @items(pool) == (old self).items(old pool) + items[..done]
    prove @newest_at == items[done - 1].at, not @is_empty()
    edit room = pool.lists[@extent.list][@extent.end..@extent.end + @extent.room]
    var id = @newest_id, at: Time = @newest_at, used = 0
    while done < entries.size and used <= room.size - largest_size {
      invariant first <= done <= entries.size, 0 <= used <= room.size, at == items[done - 1].at
      invariant ends_with(room[..used], @newest_id, @newest_at, id, at)
      invariant unpacked(room[..used], @newest_id, @newest_at) == items[first..done]

      item = item_for(entries[done], reason)
      spec written = copy room[..used]
      prove can_follow((old self).items(old pool) + items[..done], item),
        at <= item.at <= at + max_span
      used += write_after(id, at, item, edit room, used)
      prove room[..used] == written + room[written.size..used]
      proof joining(written, room[written.size..used], @newest_id, @newest_at, id, at)
      (id, at) = (item.id, item.at)
      done += 1
    }

    spec added = copy room[..used]
    proof writing_is_private(before, pool, extent)
    pool.lengthen(edit @extent, u16(used))
    prove pool.contents(@extent) == before.contents(extent) + added
    proof appending(before.contents(extent), added, @oldest_at, @newest_id, @newest_at)
    (@newest_id, @newest_at) = (id, at)
  }
}

pub inline fn item_for(entry: Entry, reason: ReasonCode) -> Item {
  tag = tag_of(reason, entry.is_reply())
  Item { id: entry.id(), post: entry.post, at: entry.at, tag }
}

pub spec fn items_for(entries: [Entry], reason: ReasonCode) -> [Item] {
  entries.map(entry => item_for(entry, reason))
}

// Returns how many bytes the item takes. There has to be room for one with a post.
inline fn write_after(
  id: NotificationId,
  at: Time,
  item: Item,
  edit out: [u8],
  position: Int,
) -> u16 {
  proved require at <= item.at <= at + max_span
  proved require 0 <= position <= out.size - largest_size
  claim short_size <= result <= largest_size
  claim is_item(out[position..position + result], id, at, item)
  claim every index in 0..out.size {
    position <= index < position + largest_size or out[index] == (old out)[index]
  }

  seconds = item.at - at
  step = item.id -% id
  if item.post != no_post { return write_with_post(seconds, item, edit out, position) }
  is_short = ((step / short_step_limit) | u64(seconds / short_seconds_limit)) == 0

  // Which form it takes is hard to predict, so the id is always written.
  form = if is_short { u32.wrap(step) <<% 14 } else { 1 }
  word = form | (seconds << 4) | (item.tag << 1)
  prove is_long(word) != is_short,
    not has_post(word),
    tag_in(word) == item.tag,
    seconds_in(word) == seconds,
    word != end_word
  out.store_le32(position, word)
  out.store_le64(position + 4, item.id)
  if is_short { short_size } else { long_size }
}

inline fn write_with_post(seconds: Span, item: Item, edit out: [u8], position: Int) -> u16 {
  proved require 0 <= position <= out.size - largest_size
  claim result == largest_size

  word = post_bit | (seconds << 4) | (item.tag << 1) | 1
  prove has_post(word), tag_in(word) == item.tag, seconds_in(word) == seconds, word != end_word
  out.store_le32(position, word)
  out.store_le64(position + 4, item.id)
  out.store_le64(position + long_size, item.post)
  largest_size
}

// How many bytes the item takes when it can't be short.
inline fn full_size(item: Item) -> u16 {
  if item.post == no_post { long_size } else { largest_size }
}

inline fn Queue.write_oldest(edit self, edit pool: Pool, item: Item) {
  proved require pool.is_sound(), pool.has(@extent), @extent.size() >= full_size(item)
  spec rest = (old pool).contents(old @extent)[full_size(item)..]

  claim self == Queue { ..old self, oldest_at: item.at }, pool.follows(old pool, @extent, @extent)
  claim starts_a_queue(pool.contents(@extent))
  claim is_packed(pool.contents(@extent), item.at) == is_packed(rest, item.at)
  claim @items(pool) == [item] + unpacked(rest, item.id, item.at)

  edit bytes = pool.lists[@extent.list]
  if item.post == no_post {
    bytes.store_le32(@extent.start, oldest_word(item.tag))
    bytes.store_le64(@extent.start + 4, item.id)
  } else {
    _ = write_with_post(0, item, edit bytes, @extent.start)
  }

  @oldest_at = item.at
  prove pool.contents(@extent)[full_size(item)..] == rest
  prove first_item(pool.contents(@extent), 0, item.at) == item
}

inline fn oldest_word(tag: Tag) -> u32 { tag << 1 | 1 }
inline fn is_oldest(word: u32) -> Bool { is_long(word) and seconds_in(word) == 0 }

// Passes each item to `visit`, with its position in the queue.
pub inline fn Queue.each(self, pool: Pool, visit: fn(Int, Item)) {
  proved require pool.is_sound(), @is_in(pool)

  bytes = pool.bytes_in(@extent)
  var item = Item { id: 0, at: @oldest_at, tag: 0 }, position = 0, index = 0
  while position < bytes.size {
    invariant is_reading(bytes, position, item, @items(pool), index)

    item = read_after(item, bytes, edit position)
    visit(index, item)
    index += 1
  }
}

// Like `each`, but quicker, for when the times aren't needed. It leaves them 0.
pub inline fn Queue.each_untimed(self, pool: Pool, visit: fn(Int, Item)) {
  proved require pool.is_sound(), @is_in(pool)

  bytes = pool.bytes_in(@extent)
  var id: NotificationId = 0, position: Size = 0, index = 0
  spec var last = Item { id: 0, at: @oldest_at, tag: 0 }
  while position + short_size <= bytes.size {
    invariant is_reading(bytes, position, last, @items(pool), index), id == last.id

    spec last = @items(pool)[index]
    word = bytes.load_le32(position)
    var post = no_post
    if is_long(word) {
      id = long_id(bytes, position)
      post = long_post(bytes, position)
      position += size_of(word)
    } else {
      id +%= step_in(word)
      position += short_size
    }

    visit(index, Item { id, post, at: 0, tag: tag_in(word) })
    index += 1
  }
}

pub inline fn Queue.clear(edit self, edit pool: Pool) {
  proved require pool.is_sound(), @is_in(pool)
  claim @follows(pool, old self, old pool), @is_empty(), @items(pool) == []

  if not @is_empty() { pool.release(@extent) }
  @extent = no_extent
}

pub inline fn Queue.has_any_until(self, time: Int) -> Bool {
  (not @is_empty()) & (@oldest_at <= time)
}

pub fn Queue.has_any_on(self, pool: Pool, posts: Set<PostId>) -> Bool {
  proved require pool.is_sound(), @is_in(pool)
  claim result == any item in @items(pool) { posts.has(item.post) }

  spec items = @items(pool)
  var is_found = false
  @each(pool, (index, item) => {
    invariant 0 <= index <= items.size,
      is_found == any each in items[..index] { posts.has(each.post) }

    is_found = is_found or posts.has(item.post)
  })

  is_found
}

// How many of the items, which are in order, are from `time` or earlier.
pub spec fn count_until(items: [Item], time: Int) -> Int {
  items.find_where(item => item.at > time) else items.size
}

// Removes the items from `time` or earlier, and passes each to `visit`.
pub inline fn Queue.remove_until(edit self, edit pool: Pool, time: Int, visit: fn(Int, Item)) {
  proved require pool.is_sound(), @is_in(pool)
  spec all = (old self).items(old pool)

  claim @follows(pool, old self, old pool), @items(pool) == all[count_until(all, time)..]

  proof describe(self, pool)
  if not @has_any_until(time) { return }
  bytes = pool.bytes_in(@extent)
  var position = 0, index = 0
  proof reading_on(bytes, 0, Item { id: 0, at: @oldest_at, tag: 0 }, all, 0)
  var item = read_after(Item { id: 0, at: @oldest_at, tag: 0 }, bytes, edit position)
  while item.at <= time {
    invariant 0 <= index < all.size, item == all[index], position >= full_size(item)
    invariant is_reading(bytes, position, item, all, index + 1)
    invariant every earlier in 0..index { all[earlier].at <= time }

    visit(index, item)
    index += 1
    if position == bytes.size { return @clear(edit pool) }
    proof reading_on(bytes, position, item, all, index)
    item = read_after(item, bytes, edit position)
  }

  // The item that's now the oldest is written again, in full.
  prove index == count_until(all, time)
  @extent = pool.drop_first(@extent, position - full_size(item))
  @write_oldest(edit pool, item)
  prove @items(pool) == all[index..]
}

// A queue that isn't empty is saved as the time of its oldest item, its items and `end_word`.
// This is the size of all those in a pool.
pub fn saved_size(pool: Pool) -> i128 { i128(pool.used_size) + 8 * i128(pool.extent_count) }

// Writes at `position`, and moves that past what was written.
pub inline fn Queue.save(self, pool: Pool, edit out: [u8], edit position: Int) {
  require not @is_empty()
  proved require pool.is_sound(), @is_in(pool)
  proved require 0 <= position <= out.size - 8 - @extent.size()
  claim position == old position + 8 + @extent.size()
  claim every now: Time {
    if is_in_order(@items(pool), now) { is_saved_queue(out[old position..position], now) }
  }

  claim saved_items(out[old position..position]) == @items(pool)
  claim every index in 0..out.size {
    old position <= index < position or out[index] == (old out)[index]
  }

  end = position + 4 + @extent.size()
  out.store_le32(position, @oldest_at)
  out[position + 4..end].copy_from(pool.bytes_in(@extent))
  out.store_le32(end, end_word)
  spec saved = out[position..end + 4]
  prove word_in(saved) == @oldest_at,
    body_of(saved) == pool.contents(@extent),
    word_in(saved[saved.size - 4..]) == end_word
  prove every now: Time {
    if is_in_order(@items(pool), now) {
      is_packed_by(body_of(saved), @oldest_at, now) and @oldest_at <= now
    }
  } by {
    packed_by(body_of(saved), 0, @oldest_at, now)
  }

  position = end + 4
}

// Reads what `save` wrote, and visits each item as `each` does. Returns none if the bytes are cut
// short or have an item from after `now`.
pub inline fn Queue.load(
  edit pool: Pool,
  saved: [u8],
  edit position: Int,
  now: Time,
  visit: fn(Int, Item),
) -> Queue? {
  proved require pool.is_sound(), 0 <= position <= saved.size
  claim if result is some(queue) {
    old position < position <= saved.size
      and queue.follows(pool, Queue(), old pool)
      and not queue.is_empty()
      and is_in_order(queue.items(pool), now)
      and queue.items(pool) == saved_items(saved[old position..position])
      and queue.items(pool).is_prefix_of(items_from(saved[old position..]))
  }

  claim every end in old position..=saved.size {
    if is_saved_queue(saved[old position..end], now) { result is not none and position == end }
  }

  spec from = position
  proof saved_queues_start(saved, from, now)
  oldest_at = try saved.le32(position)
  start = position + 4
  var word = try saved.le32(start)
  if oldest_at > now or not is_oldest(word) { return none }

  var item = Item { id: 0, at: oldest_at, tag: 0 }, index = 0
  position = start
  while word != end_word {
    invariant start <= position <= saved.size - 4 and word == word_in(saved[position..]),
      item.at <= now
    invariant position == start or starts_a_queue(saved[start..position])
    invariant ends_with(saved[start..position], 0, oldest_at, item.id, item.at)
    invariant index == unpacked(saved[start..position], 0, oldest_at).size
    invariant every end in from..=saved.size {
      if is_saved_queue(saved[from..end], now) {
        is_before_the_end(saved, position, end, item.at, now)
      }
    }

    proof saved_queues_go_on(saved, position, item.at, now)
    if position > saved.size - size_of(word) or seconds_in(word) > Int(now) - item.at {
      return none
    }

    proof loading_on(saved, start, position, oldest_at, item)
    item = read_after(item, saved, edit position)
    prove item == items_from(saved[from..])[index]
    visit(index, item)
    index += 1
    word = try saved.le32(position)
  }

  proof saved_queues_go_on(saved, position, item.at, now)
  proof times_rise(saved[start..position], 0, oldest_at)
  proof joining(saved[start..position], saved[position..], 0, oldest_at, item.id, item.at)
  prove saved[start..position] + saved[position..] == saved[from..][4..]
  prove body_of(saved[from..position + 4]) == saved[start..position],
    word_in(saved[from..position + 4]) == oldest_at
  extent = pool.store(saved[start..position])
  position += 4
  Queue { extent, newest_id: item.id, newest_at: item.at, oldest_at }
}

inline fn is_long(word: u32) -> Bool { word % 2 == 1 }

inline fn has_post(word: u32) -> Bool { is_long(word) and word >= post_bit }

inline fn size_of(word: u32) -> Size {
  if has_post(word) { largest_size } else if is_long(word) { long_size } else { short_size }
}

inline fn long_id(bytes: [u8], position: Int) -> NotificationId {
  proved require 0 <= position <= bytes.size - long_size

  bytes.load_le64(position + 4)
}

inline fn long_post(bytes: [u8], position: Int) -> PostId {
  proved require 0 <= position <= bytes.size - 4,
    position <= bytes.size - size_of(bytes.load_le32(position))

  if has_post(bytes.load_le32(position)) { bytes.load_le64(position + long_size) } else { no_post }
}

inline fn step_in(word: u32) -> u64 { word >> 14 }
inline fn tag_in(word: u32) -> Tag { (word >> 1) % 8 }

inline fn seconds_in(word: u32) -> u32 {
  if is_long(word) { (word % post_bit) >> 4 } else { (word >> 4) % short_seconds_limit }
}

inline fn read_after(previous: Item, bytes: [u8], edit position: Int) -> Item {
  spec rest = bytes[(old position).clamp(0, bytes.size)..]

  proved require 0 <= position <= bytes.size,
    has_an_item(rest),
    previous.at + seconds_in(word_in(rest)) <= last_time
  claim position == old position + size_of(word_in(rest)),
    result == first_item(rest, previous.id, previous.at)

  word = bytes.load_le32(position)
  if is_long(word) {
    (id, post) = (long_id(bytes, position), long_post(bytes, position))
    position += size_of(word)
    Item { id, post, at: previous.at + seconds_in(word), tag: tag_in(word) }
  } else {
    position += short_size
    Item { id: previous.id +% step_in(word), at: previous.at + seconds_in(word), tag: tag_in(word) }
  }
}
