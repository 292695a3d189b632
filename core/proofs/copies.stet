// What a copy is, and why taking them out of each shard's entries takes them out of the events.

part of copies

pub spec fn is_copy(event: Event, earlier: [Event]) -> Bool {
  event.kind is :like | :reply and earlier.has(event)
}

pub spec fn without_copies(events: [Event]) -> [Event] {
  claim every event: Event { result.has(event) == events.has(event) }

  last = events.last() else return []
  earlier = events[..events.size - 1]
  without_copies(earlier) + if is_copy(last, earlier) { [] } else { [last] }
}

// Whether this is a like or a reply that has already arrived at `now`.
pub spec fn Latest.has(self, event: Event, now: Time) -> Bool {
  @sieves[shard_of(event.user)].knows(Entry(event), now)
}

// The events of a batch from `now` on that aren't copies, of one in it or in an earlier batch.
pub spec fn Latest.fresh(self, events: [Event], now: Time) -> [Event] {
  without_copies(events).filter(event => not @has(event, now))
}

// Whether this is what a batch of these events leaves of `before`.
pub spec fn Latest.follows(
  self,
  before: Latest,
  events: [Event],
  start: Time,
  until: Time,
) -> Bool {
  every event: Event {
    @has(event, until)
      == (event.at == until and (before.has(event, start) or is_copy(event, events)))
  }
}

pub spec fn Latest.lists(self, shard: ShardNumber, arrival: Arrival) -> Bool {
  @sieves[shard].has(arrival)
}

pub spec fn Latest.is_listed_in(self, arrivals: [List<Arrival>]) -> Bool {
  arrivals.size == shard_count and every shard: ShardNumber {
    every arrival: Arrival { @lists(shard, arrival) == arrivals[shard].has(arrival) }
  }
}

pub spec fn Latest.is_like(self, other: Latest) -> Bool {
  every shard: ShardNumber {
    every arrival: Arrival { @lists(shard, arrival) == other.lists(shard, arrival) }
  }
}

// Whether it only knows of users who've been added.
pub spec fn Latest.is_for(self, user_count: Int) -> Bool {
  every shard: ShardNumber {
    every arrival: Arrival {
      not @lists(shard, arrival) or user_at(shard, arrival.seat) < user_count
    }
  }
}

spec fn Sieve.has(self, arrival: Arrival) -> Bool { @listed.has(arrival) or @indexed.has(arrival) }

spec fn Sieve.knows(self, entry: Entry, now: Time) -> Bool {
  entry.at == now and entry.is_notification() and @has(Arrival(entry))
}

spec fn firsts(entries: [Entry]) -> [Entry] {
  claim every entry: Entry { result.has(entry) == entries.has(entry) }
  claim result.size <= entries.size

  last = entries.last() else return []
  earlier = entries[..entries.size - 1]
  firsts(earlier) + if last.is_notification() and earlier.has(last) { [] } else { [last] }
}

spec fn Sieve.fresh(self, entries: [Entry], now: Time) -> [Entry] {
  firsts(entries).filter(entry => not @knows(entry, now))
}

spec fn arrives(arrival: Arrival, entries: [Entry], now: Time) -> Bool {
  any entry in entries {
    entry.at == now and entry.is_notification() and Arrival(entry) == arrival
  }
}

spec fn Sieve.has_sifted(self, before: Sieve, batch: Batch, shard: ShardNumber) -> Bool {
  entries = batch.entries_for(shard)
  (if @sifted is some(sifted) {
    sifted == before.fresh(entries, batch.start)
  } else {
    entries == before.fresh(entries, batch.start)
  }) and @follows(before, entries, batch.start, batch.until)
}

spec fn Sieve.follows(self, before: Sieve, entries: [Entry], start: Time, until: Time) -> Bool {
  every arrival: Arrival {
    @has(arrival) == ((until == start and before.has(arrival)) or arrives(arrival, entries, until))
  }
}

spec fn have_sifted(sieves: [Sieve], before: [Sieve], count: Int, batch: Batch) -> Bool {
  sieves.size == before.size == shard_count and every shard: ShardNumber {
    if shard < count {
      sieves[shard].has_sifted(before[shard], batch, shard)
    } else {
      identical(sieves[shard], before[shard])
    }
  }
}

// Whether the likes' and replies' ids rise from above `floor`, up to no more than `highest`.
spec fn rise_between(entries: [Entry], floor: Int, highest: Int) -> Bool {
  floor <= highest and every index, entry in entries {
    if entry.is_notification() {
      floor < entry.id() <= highest and not entries[..index].has(entry)
    }
  }
}

// Whether each entry has been counted in its slot, and each that's repeated has been counted twice.
spec fn are_counted(entries: [Entry], counts: [u8]) -> Bool {
  counts.size <= Size.largest() and every index, entry in entries {
    counts.get(slot_of(entry, counts.size)) is some(count)
      and count >= 1
      and (count >= 2 or not entries[..index].has(entry))
  }
}

proof fn all_are_first(entries: [Entry]) {
  require every index, entry in entries {
    not (entry.is_notification() and entries[..index].has(entry))
  }

  claim firsts(entries) == entries
  decreases entries.size

  if entries.size > 0 { all_are_first(entries[..entries.size - 1]) }
}

// Within a shard, two likes or replies only have the same entry if they're equal.
proof fn entry_is_dealt(events: [Event], event: Event) {
  require event.kind is :like | :reply
  claim dealt(events, shard_of(event.user)).has(Entry(event)) == events.has(event)
  decreases events.size

  if events.last() is some(last) { entry_is_dealt(events[..events.size - 1], event) }
}

proof fn fresh_are_dealt(latest: Latest, events: [Event], shard: ShardNumber, now: Time) {
  claim latest.sieves[shard].fresh(dealt(events, shard), now)
    == dealt(latest.fresh(events, now), shard)
  decreases events.size

  if events.last() is some(last) {
    earlier = events[..events.size - 1]
    fresh_are_dealt(latest, earlier, shard, now)
    prove events == earlier + [last]
    if last.kind is :like | :reply { entry_is_dealt(earlier, last) }
  }
}

proof fn arrival_is_dealt(events: [Event], event: Event) {
  require event.kind is :like | :reply
  claim arrives(Arrival(Entry(event)), dealt(events, shard_of(event.user)), event.at)
    == events.has(event)
  decreases events.size

  if events.last() is some(last) { arrival_is_dealt(events[..events.size - 1], event) }
}

pub proof fn fresh_are_valid(
  latest: Latest,
  events: [Event],
  user_count: Int,
  start: Time,
  until: Time,
) {
  require is_valid(events, user_count, start, until)
  claim is_valid(latest.fresh(events, start), user_count, start, until)
  decreases events.size

  if events.last() is some(last) {
    earlier = events[..events.size - 1]
    fresh_are_valid(latest, earlier, user_count, start, until)
    prove every event in latest.fresh(earlier, start) { earlier.has(event) }
  }
}

proof fn all_are_sifted(
  latest: Latest,
  before: Latest,
  checked: Batch,
  events: [Event],
  user_count: Int,
) {
  require checked.is_of(events),
    is_valid(events, user_count, checked.start, checked.until),
    before.is_for(user_count)
  require every shard: ShardNumber {
    latest.sieves[shard].follows(
      before.sieves[shard],
      checked.entries_for(shard),
      checked.start,
      checked.until,
    )
  }

  claim latest.follows(before, events, checked.start, checked.until), latest.is_for(user_count)

  prove every event: Event {
    latest.has(event, checked.until)
      == (event.at == checked.until
        and (before.has(event, checked.start) or is_copy(event, events)))
  } by {
    if event.kind is :like | :reply { arrival_is_dealt(events, event) }
  }
}
