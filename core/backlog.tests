import random
import ./codes
import ./intake { Event }

fn items_in(backlog: Backlog) -> List<Item> {
  var pool = Pool(), packed = Queue(), items = List<Item>()
  backlog.pack(edit packed, edit pool)
  packed.each(pool, (_, item) => items.push(item))
  items
}

fn names(request: Event, item: Item) -> Bool {
  match request.kind {
    :take_back => item.id == request.id and (request.post == 0 or item.post == request.post)
    :mute => item.post == request.post and item.post != 0
    else => false
  }
}

test "a backlog gives back what a list would" (seed: u64) {
  var rng = random.new(seed), pool = Pool(), empty = Queue(), list = List<Item>(), at: Time = 0
  var backlog = Backlog.unpack(edit empty, edit pool, proof_only(at))
  (id_count, post_count) = (rng.between(1, 40), rng.between(1, 10))
  for _ in 0..30 {
    for _ in 0..rng.below(20) {
      at += u32(rng.below(2))
      (id, post) = (u64(rng.below(id_count)), u64(rng.below(post_count)))
      item = Item { id, post, at, tag: u32(rng.below(5)) }
      backlog.push(item)
      list.push(item)
    }

    events = List.filled_by(rng.below(4), _ => {
      kind = codes.Kind.all[rng.below(codes.Kind.all.size)]
      Event { user: 0, at, kind, id: u64(rng.below(id_count)), post: u64(rng.below(post_count)) }
    })

    time = Int(at) - rng.below(100)
    leaving = list.filter(item => item.at <= time or events.any(event => names(event, item)))
    expect backlog.remove(events.map(event => Entry(event)), time) == leaving
    list.retain(item => not leaving.has(item))
    expect items_in(backlog) == list
    expect backlog.oldest_at() == list.first()?.at
    for is_for_replies in [false, true] {
      expect backlog.newest(is_for_replies, Requests.empty()).last()
        == list.last_where(item => item.is_reply() or not is_for_replies)
    }
  }
}
