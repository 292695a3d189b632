// A long queue that has been unpacked, so that a take-back or a mute only has to touch what it
// names.

part proofs/backlog

import ./entry { Entry }
import ./intake { Request }
import ./lookup { Basis, Lookup, Slot, basis_of, go_on_from, is_right_again, stays_right }
import ./policy { Time, max_span }
import ./pool { Pool }
import ./queue { Item, Queue, is_recent }
import ./requests { Requests }
import ./turn { of_kind }

pub type Backlog { store: Store }
  claim @store.is_sound()

type Store {
  // Oldest first. The one at `first` is waiting, and none before it is.
  slots: List<Slot> = [],
  first: Size = 0,
  ended_count: Size = 0,

  // The positions of all that's waiting, and of the replies among it. One that has stopped is only
  // removed once it's the last.
  positions: List<Size> = [],
  reply_positions: List<Size> = [],

  // One for each basis.
  lookups: [Lookup; 3] = [Lookup(:id), Lookup(:id_and_post), Lookup(:post)],
}

// What's waiting, oldest first.
pub spec fn Backlog.items(self) -> [Item] {
  opaque

  waiting_in(@store.slots)
}

// Takes all that's in the queue.
pub fn Backlog.unpack(edit waiting: Queue, edit pool: Pool, now: ProofOnly<Time>) -> Backlog {
  spec items = (old waiting).items(old pool)

  proved require pool.is_sound(), waiting.is_in(pool), is_recent(items, now)
  claim result.items() == items, waiting.follows(pool, old waiting, old pool)

  var unpacked = List<Item>()
  waiting.each(pool, (index, item) => {
    invariant 0 <= index <= items.size, unpacked == items[..index]

    unpacked.push(item)
  })

  waiting.clear(edit pool)
  var backlog = Backlog { store: Store {} }
  for index, item in unpacked {
    invariant backlog.items() == items[..index]

    backlog.push(item)
  }

  backlog
}

// Makes the queue have just what's waiting here.
pub fn Backlog.pack(self, edit waiting: Queue, edit pool: Pool) {
  proved require pool.is_sound(), waiting.is_in(pool)
  claim waiting.items(pool) == @items(), waiting.follows(pool, old waiting, old pool)

  waiting.clear(edit pool)
  for position, slot in @store.slots {
    invariant waiting.items(pool) == waiting_in(@store.slots[..position])
    invariant waiting.follows(pool, old waiting, old pool)

    proof who_is_waiting(@store.slots[..position])
    if slot.is_waiting { waiting.push(edit pool, slot.item) }
  }
}

pub fn Backlog.push(edit self, item: Item) {
  proved require every each in @items() { each.at <= item.at <= each.at + max_span }
  claim @items() == (old self).items() + [item]

  edit store = @store
  proof who_is_waiting(store.slots)
  store.positions.push(store.slots.size)
  if item.is_reply() { store.reply_positions.push(store.slots.size) }
  store.slots.push(Slot { item, is_waiting: true })
  proof lookups_stay_right(store.lookups, (old self).store.slots, store.slots)
}

// Whether half of its slots have stopped waiting, so that it's time to pack the rest.
pub fn Backlog.is_worn_out(self) -> Bool {
  claim result or @items() != []

  2 * @store.ended_count >= @store.slots.size
}

// The last of what's waiting, or of the replies, back to one that none of these requests names.
pub fn Backlog.newest(self, is_for_replies: Bool, requests: Requests) -> List<Item> {
  spec all = of_kind(@items(), is_for_replies)

  claim ends_with(all, result),
    result.size == all.size or not requests.names(result[0].notification())

  slots = @store.slots[..]
  listed = if is_for_replies { @store.reply_positions[..] } else { @store.positions[..] }
  from = listed.find_last_where(position => {
    slots[position].is_waiting and not requests.names(slots[position].item.notification())
  }) else 0

  proof all_are_listed(slots, listed, is_for_replies)
  proof listed_items_join(slots, listed, from)
  items_at(slots, listed[from..])
}

pub fn Backlog.oldest_at(self) -> Time? {
  claim result == @items().first()?.at

  proof oldest_is_first(@store.slots, @store.first)
  @store.slots.get(@store.first)?.item.at
}

// Whether the item is from `time` or earlier, or a request among these entries names it.
pub spec fn leaves(item: Item, entries: [Entry], time: Int) -> Bool {
  item.at <= time or requests.is_named(item.notification(), entries)
}

// Removes those that leave, and returns them, oldest first.
pub fn Backlog.remove(edit self, entries: [Entry], time: Int) -> List<Item> {
  claim result == (old self).items().filter(item => leaves(item, entries, time))
  claim @items() == (old self).items().filter(item => not leaves(item, entries, time))

  edit store = @store
  spec before = store.slots
  var ended = List<Size>()
  for index, entry in entries {
    invariant every position, slot in store.slots {
      slot.is_waiting
        == (before[position].is_waiting
          and not requests.is_named(slot.item.notification(), entries[..index]))
    }

    if entry.request() is some(request) { store.end_named(request, edit ended, proof_only(before)) }
  }

  store.end_oldest(time, edit ended, proof_only(before))
  trim(edit store.positions, store.slots, proof_only(before), proof_only(false))
  trim(edit store.reply_positions, store.slots, proof_only(before), proof_only(true))

  ended.sort()
  ended.dedup()
  proof listed_items(before, ended, before.size, item => leaves(item, entries, time))
  proof rest_are_waiting(before, store.slots, item => not leaves(item, entries, time))
  proof ended_items(before, store.slots, ended)
  ended.map(position => store.slots[position].item)
}

fn Store.end_named(
  edit self,
  request: Request,
  edit ended: List<Size>,
  before: ProofOnly<List<Slot>>,
) {
  proved require @has_lookups(), has_ended(@slots, before, ended), @has_counted()
  claim @has_lookups(), has_ended(@slots, before, ended), @has_counted()
  claim every position, slot in @slots {
    slot.is_waiting
      == ((old @slots)[position].is_waiting and not request.names(slot.item.notification()))
  }

  basis = basis_of(request) else return
  named = @lookups[Int(basis)].take_named(@slots, request)
  for index, position in named {
    invariant every each, slot in @slots {
      slot.is_waiting == ((old @slots)[each].is_waiting and not named[..index].has(each))
    }

    @end_wait(position, edit ended, before)
  }

  proof is_right_again(@lookups[Int(basis)], old @slots, @slots, request)
  proof lookups_stay_right(old @lookups, old @slots, @slots)
}

// Ends the waits of those from `time` or earlier, and moves `first` on.
fn Store.end_oldest(edit self, time: Int, edit ended: List<Size>, before: ProofOnly<List<Slot>>) {
  proved require @has_lookups(), has_ended(@slots, before, ended), @has_counted()
  proved require are_in_order(before), none_wait_before(before, @first)
  claim @has_lookups(), has_ended(@slots, before, ended), @has_counted(), starts_at(@slots, @first)
  claim every position, slot in @slots {
    slot.is_waiting == ((old @slots)[position].is_waiting and slot.item.at > time)
  }

  while @slots.get(@first) is some(oldest) and (not oldest.is_waiting or oldest.item.at <= time) {
    invariant every position, slot in @slots {
      slot.is_waiting
        == ((old @slots)[position].is_waiting and (position >= @first or slot.item.at > time))
    }

    decreases @slots.size - @first

    @end_wait(@first, edit ended, before)
    @first += 1
  }
}

fn Store.end_wait(
  edit self,
  position: Size,
  edit ended: List<Size>,
  before: ProofOnly<List<Slot>>,
) {
  proved require position < @slots.size, has_ended(@slots, before, ended), @has_counted()
  claim has_ended(@slots, before, ended), @has_counted()
  claim @slots
    == (old @slots).with_item_at(position, Slot { ..(old @slots)[position], is_waiting: false })

  if not @slots[position].is_waiting { return }
  @slots[position].is_waiting = false
  @ended_count += 1
  ended.push(position)
}

// Takes those that have stopped waiting off the end, so that `newest` only passes over each once.
fn trim(
  edit listed: List<Size>,
  slots: [Slot],
  before: ProofOnly<List<Slot>>,
  is_for_replies: ProofOnly<Bool>,
) {
  proved require slots.size == before.size,
    go_on_from(slots, before),
    lists(listed, before, is_for_replies)
  claim lists(listed, slots, is_for_replies)

  while listed.last() is some(last) and not slots[last].is_waiting {
    decreases listed.size

    _ = listed.pop()
  }
}

// Those at these positions that are waiting.
fn items_at(slots: [Slot], positions: [Size]) -> List<Item> {
  proved require every position in positions { position < slots.size }
  claim result == waiting_at(slots, positions)

  var items = List<Item>()
  for position in positions {
    if slots[position].is_waiting { items.push(slots[position].item) }
  }

  items
}
