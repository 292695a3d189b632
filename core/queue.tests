import random
import ./intake { Event }

fn items_in(queue: Queue, pool: Pool) -> List<Item> {
  var items = List<Item>()
  queue.each(pool, (_, item) => items.push(item))

  var untimed = List<Item>()
  queue.each_untimed(pool, (_, item) => untimed.push(item))
  expect untimed == items.map(item => Item { ..item, at: 0 })
  items
}

fn reloaded(queue: Queue, pool: Pool, now: Time) -> List<Item> {
  var other = Pool()
  var saved = List.filled(Int(saved_size(pool)), u8(0)), written = 0, position = 0
  queue.save(pool, edit saved, edit written)
  loaded =
    Queue.load(edit other, saved, edit position, now, (_, _) => {}) else panic("it was refused")
  expect written == saved.size and position == saved.size
  items_in(loaded, other)
}

fn entry_for(item: Item) -> Entry {
  Entry(Event {
    user: 0,
    at: item.at,
    kind: if item.is_reply() { :reply } else { :like },
    id: item.id,
    post: item.post,
  })
}

test "a queue gives back what a list would" (seed: u64) {
  var rng = random.new(seed), pool = Pool(), queue = Queue(), list = List<Item>()
  var last = Item { id: rng.next(), at: 0, tag: 0 }
  for _ in 0..12 {
    var added = List<Item>()
    for _ in 0..rng.below(200) {
      step = rng.choice([u64(0), 1, 1, short_step_limit - 1, short_step_limit, rng.next()]) else 0
      seconds = rng.choice([u32(0), 1, 1, short_seconds_limit - 1, short_seconds_limit]) else 0
      post = rng.choice([no_post, no_post, no_post, 1, u64.max_value(), rng.next()]) else 0
      last = Item { id: last.id +% step, post, at: last.at + seconds, tag: u32(rng.below(8)) }
      added.push(last)
    }

    if rng.chance(0.5) {
      // A run has one reason, and any mix of kinds.
      reason = last.reason()
      for edit item in added { item.tag = tag_of(reason, item.is_reply()) }
      queue.push_many(edit pool, added.map(entry_for), reason)
    } else {
      for item in added { queue.push(edit pool, item) }
    }

    list.extend(added)
    time = list.get(rng.below(list.size / rng.between(1, 8) + 1))?.at else last.at
    var removed = List<Item>()
    queue.remove_until(edit pool, time, (_, item) => removed.push(item))
    expect removed == list.filter(item => item.at <= time)

    list.retain(item => item.at > time)
    expect items_in(queue, pool) == list and queue.is_empty() == list.is_empty()
    if not queue.is_empty() { expect reloaded(queue, pool, last.at) == list }
  }
}

test "a tag keeps the reason and the kind" {
  reason =
    each(codes.quiet_hours, codes.no_allowance, codes.reserved_for_replies, codes.backing_off)
  is_reply = each(false, true)
  item = Item { id: 0, at: 0, tag: tag_of(reason, is_reply) }
  expect item.reason() == reason and item.is_reply() == is_reply
}

test "a queue that's never empty doesn't keep what has expired" {
  var pool = Pool(), queue = Queue()
  for at in 0..u32(10_000) {
    queue.push(edit pool, Item { id: at, at, tag: 0 })
    queue.remove_until(edit pool, Int(at) - 1000, (_, _) => {})
  }

  expect queue.extent.end <= 2 * (long_size + 1000 * short_size)
}
