// What a queue's bytes mean.

part of queue

spec fn word_in(bytes: [u8]) -> u32 {
  if bytes.size < 4 { end_word } else { bytes[..4].load_le32(0) }
}

spec fn has_an_item(bytes: [u8]) -> Bool { bytes.size >= size_of(word_in(bytes)) }

// `id` and `at` are those of the item before it, here and below.
spec fn first_item(bytes: [u8], id: NotificationId, at: Time) -> Item {
  word = word_in(bytes)
  Item {
    id: if bytes.size >= long_size and is_long(word) {
      bytes[4..12].load_le64(0)
    } else {
      id +% step_in(word)
    },
    post: if bytes.size >= largest_size and has_post(word) {
      bytes[12..20].load_le64(0)
    } else {
      no_post
    },
    at: u32(min(at + Int(seconds_in(word)), last_time)),
    tag: tag_in(word),
  }
}

spec fn unpacked(bytes: [u8], id: NotificationId, at: Time) -> [Item] {
  claim result.size * short_size <= bytes.size
  decreases bytes.size

  if not has_an_item(bytes) { return [] }
  item = first_item(bytes, id, at)
  [item] + unpacked(bytes[size_of(word_in(bytes))..], item.id, item.at)
}

// Whether the bytes are whole items, whose times are all in range.
spec fn is_packed(bytes: [u8], at: Int) -> Bool {
  decreases bytes.size

  word = word_in(bytes)
  bytes.is_empty()
    or (has_an_item(bytes)
      and word != end_word
      and at + seconds_in(word) <= last_time
      and is_packed(bytes[size_of(word)..], at + seconds_in(word)))
}

spec fn starts_a_queue(bytes: [u8]) -> Bool {
  bytes.size >= long_size and is_oldest(word_in(bytes))
}

// Whether the bytes are whole items, after which the latest id and time are these.
spec fn ends_with(
  bytes: [u8],
  id: NotificationId,
  at: Time,
  last_id: NotificationId,
  last_at: Time,
) -> Bool {
  last = unpacked(bytes, id, at).last() else Item { id, at, tag: 0 }
  is_packed(bytes, at) and last.id == last_id and last.at == last_at
}

spec fn is_item(bytes: [u8], id: NotificationId, at: Time, item: Item) -> Bool {
  is_packed(bytes, at) and unpacked(bytes, id, at) == [item]
}

pub spec fn Queue.is_in(self, pool: Pool) -> Bool {
  if @is_empty() {
    @extent == no_extent
  } else {
    pool.has(@extent) and @is_packed_in(pool.contents(@extent))
  }
}

spec fn Queue.is_packed_in(self, bytes: [u8]) -> Bool {
  starts_a_queue(bytes) and ends_with(bytes, 0, @oldest_at, @newest_id, @newest_at)
}

proof fn one_item(bytes: [u8], id: NotificationId, at: Time, item: Item) {
  require bytes.size == size_of(word_in(bytes)), word_in(bytes) != end_word
  require first_item(bytes, id, at) == item, at + seconds_in(word_in(bytes)) == item.at
  claim is_item(bytes, id, at, item)
}

proof fn joining(
  bytes: [u8],
  more: [u8],
  id: NotificationId,
  at: Time,
  last_id: NotificationId,
  last_at: Time,
) {
  require ends_with(bytes, id, at, last_id, last_at)
  claim is_packed(bytes + more, at) == is_packed(more, last_at)
  claim unpacked(bytes + more, id, at) == unpacked(bytes, id, at) + unpacked(more, last_id, last_at)
  decreases bytes.size

  if not bytes.is_empty() {
    item = first_item(bytes, id, at)
    joining(bytes[size_of(word_in(bytes))..], more, item.id, item.at, last_id, last_at)
  }
}

proof fn appending(
  bytes: [u8],
  more: [u8],
  oldest_at: Time,
  last_id: NotificationId,
  last_at: Time,
) {
  require starts_a_queue(bytes), ends_with(bytes, 0, oldest_at, last_id, last_at)
  claim starts_a_queue(bytes + more), is_packed(bytes + more, oldest_at) == is_packed(more, last_at)
  claim unpacked(bytes + more, 0, oldest_at)
    == unpacked(bytes, 0, oldest_at) + unpacked(more, last_id, last_at)

  joining(bytes, more, 0, oldest_at, last_id, last_at)
}

// Whether the bytes from `position` on, which come after `last`, are the items from `index` on.
spec fn is_reading(bytes: [u8], position: Int, last: Item, items: [Item], index: Int) -> Bool {
  0 <= position <= bytes.size
    and 0 <= index <= items.size
    and is_packed(bytes[position..], last.at)
    and unpacked(bytes[position..], last.id, last.at) == items[index..]
}

proof fn reading_on(bytes: [u8], position: Int, last: Item, items: [Item], index: Int) {
  require is_reading(bytes, position, last, items, index), position < bytes.size

  spec word = word_in(bytes[position..])

  claim index < items.size
    and items[index] == first_item(bytes[position..], last.id, last.at)
    and items[index].at == last.at + seconds_in(word)
    and is_reading(bytes, position + size_of(word), items[index], items, index + 1)
}

pub proof fn describe(queue: Queue, pool: Pool) {
  require pool.is_sound(), queue.is_in(pool)

  spec items = queue.items(pool)

  claim queue.is_empty() == items.is_empty(), items.size <= queue.size_limit()
  claim if not queue.is_empty() { items[0].at == queue.oldest_at }
}

// Like `is_packed`, but no item may be from after `now`.
spec fn is_packed_by(bytes: [u8], at: Int, now: Time) -> Bool {
  decreases bytes.size

  word = word_in(bytes)
  bytes.is_empty()
    or (has_an_item(bytes)
      and word != end_word
      and at + seconds_in(word) <= now
      and is_packed_by(bytes[size_of(word)..], at + seconds_in(word), now))
}

spec fn body_of(saved: [u8]) -> [u8] {
  if saved.size < 8 { [] } else { saved[4..saved.size - 4] }
}

spec fn oldest_in(saved: [u8]) -> Time { min(word_in(saved), last_time) }

pub spec fn is_saved_queue(saved: [u8], now: Time) -> Bool {
  starts_a_queue(body_of(saved))
    and word_in(saved) <= now
    and is_packed_by(body_of(saved), word_in(saved), now)
    and word_in(saved[saved.size - 4..]) == end_word
}

pub spec fn saved_items(saved: [u8]) -> [Item] { unpacked(body_of(saved), 0, oldest_in(saved)) }

// The items of the saved queue that these bytes start with, and then some that mean nothing.
pub spec fn items_from(saved: [u8]) -> [Item] {
  if saved.size < 4 { [] } else { unpacked(saved[4..], 0, oldest_in(saved)) }
}

proof fn packed_by(bytes: [u8], id: NotificationId, at: Time, now: Time) {
  require is_packed(bytes, at), every item in unpacked(bytes, id, at) { item.at <= now }
  claim is_packed_by(bytes, at, now)
  decreases bytes.size

  if not bytes.is_empty() {
    item = first_item(bytes, id, at)
    rest = bytes[size_of(word_in(bytes))..]
    packed_by(rest, item.id, item.at, now)
  }
}

proof fn times_rise(bytes: [u8], id: NotificationId, at: Time) {
  spec items = unpacked(bytes, id, at)

  claim every index, item in items {
    at <= item.at and every earlier in 0..index { items[earlier].at <= item.at }
  }

  decreases bytes.size

  if has_an_item(bytes) {
    item = first_item(bytes, id, at)
    times_rise(bytes[size_of(word_in(bytes))..], item.id, item.at)
  }
}

// Whether whole items lead from `position` to an `end_word` that's just before `end`.
spec fn is_before_the_end(saved: [u8], position: Int, end: Int, at: Int, now: Time) -> Bool {
  0 <= position <= end - 4 <= saved.size - 4
    and is_packed_by(saved[position..end - 4], at, now)
    and word_in(saved[end - 4..]) == end_word
}

proof fn saved_queues_start(saved: [u8], from: Int, now: Time) {
  require 0 <= from <= saved.size
  claim every end in from..=saved.size {
    if is_saved_queue(saved[from..end], now) {
      word_in(saved[from..]) <= now
        and starts_a_queue(saved[from + 4..])
        and is_before_the_end(saved, from + 4, end, word_in(saved[from..]), now)
    }
  }
}

proof fn saved_queues_go_on(saved: [u8], position: Int, at: Int, now: Time) {
  require 0 <= position <= saved.size

  spec word = word_in(saved[position..])

  claim every end in 0..=saved.size {
    if is_before_the_end(saved, position, end, at, now) {
      if word == end_word {
        end == position + 4
      } else {
        at + seconds_in(word) <= now
          and is_before_the_end(saved, position + size_of(word), end, at + seconds_in(word), now)
      }
    }
  }
}

proof fn loading_on(saved: [u8], start: Int, position: Int, oldest_at: Time, last: Item) {
  require 0 <= start <= position <= saved.size

  spec word = word_in(saved[position..])
  spec end = position + size_of(word)
  spec item = first_item(saved[position..], last.id, last.at)
  spec done = unpacked(saved[start..position], 0, oldest_at)

  require end <= saved.size, word != end_word, last.at + seconds_in(word) <= last_time
  require ends_with(saved[start..position], 0, oldest_at, last.id, last.at)

  claim ends_with(saved[start..end], 0, oldest_at, item.id, item.at)
  claim unpacked(saved[start..end], 0, oldest_at) == done + [item]
  claim unpacked(saved[start..], 0, oldest_at).get(done.size) == item
  claim word_in(saved[start..end]) == word_in(saved[start..])

  one_item(saved[position..end], last.id, last.at, item)
  joining(saved[start..position], saved[position..end], 0, oldest_at, last.id, last.at)
  joining(saved[start..position], saved[position..], 0, oldest_at, last.id, last.at)
}

pub spec fn is_recent(items: [Item], now: Int) -> Bool {
  is_in_order(items, now) and every item in items { item.at + max_span >= now }
}
