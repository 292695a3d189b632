import random

fn items_in(queue: Queue) -> List<Item> {
  var items = List<Item>()
  queue.each(item => items.push(item))
  items
}

fn reloaded(queue: Queue, now: Time) -> Queue {
  var saved = List.filled(queue.saved_size(), u8(0)), written = 0, position = 0
  queue.save(edit saved, edit written)
  loaded = Queue.load(saved, edit position, now, _ => {}) else panic("it was refused")
  expect written == saved.size and position == saved.size
  loaded
}

test "a queue gives back what a list would" (seed: u64) {
  var rng = random.new(seed), queue = Queue(), list = List<Item>()
  var last = Item { id: rng.next(), at: 0, tag: 0 }
  for _ in 0..12 {
    for _ in 0..rng.below(200) {
      step = rng.choice([u64(0), 1, 1, short_step_limit - 1, short_step_limit, rng.next()]) else 0
      seconds = rng.choice([u32(0), 1, 1, short_seconds_limit - 1, short_seconds_limit]) else 0
      last = Item { id: last.id +% step, at: last.at + seconds, tag: u32(rng.below(8)) }
      queue.push(last)
      list.push(last)
    }

    time = list.get(rng.below(list.size / rng.between(1, 8) + 1))?.at else last.at
    var removed = List<Item>()
    queue.remove_until(time, item => removed.push(item))
    expect removed == list.filter(item => item.at <= time)

    list.retain(item => item.at > time)
    expect items_in(queue) == list and queue.is_empty() == list.is_empty()
    if not queue.is_empty() { expect items_in(reloaded(queue, last.at)) == list }
  }
}

test "a tag keeps the reason and the kind" {
  reason =
    each(codes.quiet_hours, codes.no_allowance, codes.reserved_for_replies, codes.backing_off)
  is_reply = each(false, true)
  item = Item { id: 0, at: 0, tag: tag_of(reason, is_reply) }
  expect item.reason() == reason and item.is_reply() == is_reply
}

test "a queue that's never empty doesn't keep what has expired" {
  var queue = Queue()
  for at in 0..u32(5000) {
    queue.push(Item { id: at, at, tag: 0 })
    queue.remove_until(Int(at) - 500, _ => {})
  }

  expect queue.bytes.size <= 2 * (long_size + 500 * short_size)
}
