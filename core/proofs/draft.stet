// What a draft's lists stand for.

part of draft

pub spec fn part_of(stretch: Stretch, all: [Notification]) -> [Notification] {
  if stretch.end() <= all.size { all[stretch.first..stretch.end()] } else { [] }
}

pub spec fn Stretch.end(self) -> Int { @first + @size }

// Whether each of these has at least one of the first `count` ids, and no others.
pub spec fn are_within(digests: [Stretch], count: Int) -> Bool {
  every each in digests { each.size > 0 and each.end() <= count }
}

spec fn spread(stretch: Stretch, ids: [NotificationId], outcomes: [Outcome]) -> [Decision] {
  if stretch.end() > min(ids.size, outcomes.size) { return [] }
  range_list(stretch.first, stretch.end())
    .map(at => decision(ids.get(at) else 0, stretch.user, stretch.at, outcomes.get(at) else 0))
}

spec fn late_in(
  ended: [Ended],
  ids: [NotificationId],
  outcomes: [Outcome],
  user: UserId,
) -> [Decision] {
  last = ended.last() else return []
  late_in(ended[..ended.size - 1], ids, outcomes, user)
    + if last.stretch.user == user { spread(last.stretch, ids, outcomes) } else { [] }
}

pub spec fn bundles_in(digests: [Stretch], all: [Notification], user: UserId) -> [Bundle] {
  last = digests.last() else return []
  bundles_in(digests[..digests.size - 1], all, user)
    + if last.user == user {
      [Bundle { at: last.at, notifications: part_of(last, all) }]
    } else {
      []
    }
}

pub proof fn bundles_as_map(digests: [Stretch], all: [Notification], user: UserId) {
  claim bundles_in(digests, all, user)
    == digests
      .filter(each => each.user == user)
      .map(each => Bundle { at: each.at, notifications: part_of(each, all) })
  decreases digests.size

  if digests.last() is some(last) { bundles_as_map(digests[..digests.size - 1], all, user) }
}

pub proof fn has_no_digests(draft: Draft, user: UserId) {
  require draft.digests_of(user) == []
  claim draft.digests.filter(each => each.user == user) == []

  bundles_as_map(draft.digests, draft.roster.items(), user)
}

// The decisions for those of these entries that are likes or replies.
pub spec fn decided(shard: ShardNumber, entries: [Entry], outcomes: [Outcome]) -> [Decision] {
  last = entries.last() else return []
  outcome = outcomes.last() else return []
  decided(shard, entries[..entries.size - 1], outcomes[..outcomes.size - 1])
    + if not last.is_notification() {
      []
    } else {
      [decision(last.id(), user_at(shard, last.seat()), last.at, outcome)]
    }
}

spec fn is_unpacked(items: [Item], first: Int, roster: Roster, outcomes: [Outcome]) -> Bool {
  0 <= first <= min(roster.ids.size, outcomes.size) - items.size and every index, item in items {
    roster.items()[first + index] == item.notification()
      and outcomes[first + index] == outcome_of(codes.digested, item.reason())
  }
}

// Whether the two have the same first `count` notifications.
spec fn starts_alike(roster: Roster, other: Roster, count: Int) -> Bool {
  count <= min(roster.ids.size, other.ids.size) and every at in 0..count {
    roster.items()[at] == other.items()[at] and roster.ids[at] == other.ids[at]
  }
}

pub spec fn Draft.is_sound(self) -> Bool {
  (every each in @ended { each.stretch.size > 0 and each.stretch.end() <= @id_count })
    and (every each in @digests { each.size > 0 and each.end() <= @id_count })
    and @ended_count == @ended.sum(each => each.stretch.size) <= @id_count
    and (@digests.is_empty() or not @is_empty())
}

pub spec fn Draft.is_blank(self) -> Bool {
  @entries.is_empty()
    and @outcomes.is_empty()
    and @ended.is_empty()
    and @digests.is_empty()
    and @skipped_count == 0
    and @ended_count == 0
}

// Whether the user's last stretch of that kind, if they have one, can be made longer.
pub spec fn Draft.can_expire(self, user: UserId) -> Bool {
  if @ended.last() is some(last) and last.stretch.user == user { last.stretch.end() == @id_count }
}

pub spec fn Draft.can_add(self, user: UserId) -> Bool {
  @digests_of(user) == []
    or (@digests.last() is some(last) and last.user == user and last.end() == @id_count)
}

spec fn adds_only(ended: [Ended], before: [Ended], user: UserId, place: Int) -> Bool {
  before.size <= ended.size and every index, each in ended {
    if index < before.size {
      each.place == before[index].place and each.stretch.user == before[index].stretch.user
    } else {
      each.place == place and each.stretch.user == user
    }
  }
}

pub spec fn is_before_own(shard: ShardNumber, entries: [Entry], place: Int, user: UserId) -> Bool {
  place <= entries.size
    and every index in 0..place { user_at(shard, entries[index].seat()) != user }
}

// Whether the late decisions are in order, up to `limit`, and each goes before its user's entries.
pub spec fn Draft.is_placed(self, entries: [Entry], limit: Int) -> Bool {
  every index, each in @ended {
    each.place <= limit
      and is_before_own(@shard, entries, each.place, each.stretch.user)
      and every earlier in 0..index { @ended[earlier].place <= each.place }
  }
}

pub spec fn Draft.is_ready(self) -> Bool {
  @is_sound()
    and @outcomes.size == @entries.size
    and @skipped_count == @entries.count(entry => not entry.is_notification())
    and @is_placed(@entries, @entries.size)
}

proof fn same_late(
  ended: [Ended],
  ids: [NotificationId],
  outcomes: [Outcome],
  new_ids: [NotificationId],
  new_outcomes: [Outcome],
  count: Int,
  user: UserId,
) {
  require count <= min(min(ids.size, outcomes.size), min(new_ids.size, new_outcomes.size))
  require every each in ended { each.stretch.end() <= count }
  require every at in 0..count { ids[at] == new_ids[at] and outcomes[at] == new_outcomes[at] }
  claim late_in(ended, new_ids, new_outcomes, user) == late_in(ended, ids, outcomes, user)
  decreases ended.size

  if ended.last() is some(last) {
    same_late(ended[..ended.size - 1], ids, outcomes, new_ids, new_outcomes, count, user)
  }
}

// Whether this is the draft `before`, but for the part of the roster that isn't in use.
spec fn Draft.has_notes_of(self, before: Draft) -> Bool {
  @shard == before.shard
    and @ended == before.ended
    and @ended_count == before.ended_count
    and @digests == before.digests
    and @id_count == before.id_count
    and starts_alike(@roster, before.roster, @id_count)
    and every at in 0..@id_count { @id_outcomes[at] == before.id_outcomes[at] }
}

// Only the part of the roster that's in use matters.
proof fn same_notes(draft: Draft, roster: Roster, outcomes: [Outcome], user: UserId) {
  require draft.is_sound(), starts_alike(roster, draft.roster, draft.id_count)
  require roster.ids.size == outcomes.size
  require every at in 0..draft.id_count { outcomes[at] == draft.id_outcomes[at] }

  claim late_in(draft.ended, roster.ids, outcomes, user) == draft.late(user)
  claim bundles_in(draft.digests, roster.items(), user) == draft.digests_of(user)

  same_late(
    draft.ended, draft.roster.ids, draft.id_outcomes, roster.ids, outcomes, draft.id_count, user,
  )
}

spec fn extends(long: Stretch, short: Stretch, added: Stretch) -> Bool {
  long.user == short.user == added.user
    and long.at == short.at == added.at
    and long.first == short.first
    and short.end() == added.first
    and long.end() == added.end()
}

proof fn one_more_late(
  before: [Ended],
  after: [Ended],
  ids: [NotificationId],
  outcomes: [Outcome],
  added: Stretch,
  user: UserId,
) {
  require after.size > 0, added.end() <= ids.size == outcomes.size

  spec last = after[after.size - 1].stretch
  spec rest = after[..after.size - 1]

  require (rest == before and last == added)
    or (before.size == after.size
      and rest == before[..before.size - 1]
      and extends(last, before[before.size - 1].stretch, added))

  claim late_in(after, ids, outcomes, user)
    == late_in(before, ids, outcomes, user)
      + if user == added.user { spread(added, ids, outcomes) } else { [] }
}

pub proof fn decided_joins(shard: ShardNumber, entries: [Entry], outcomes: [Outcome], cut: Int) {
  require 0 <= cut <= entries.size == outcomes.size
  claim decided(shard, entries, outcomes)
    == decided(shard, entries[..cut], outcomes[..cut])
      + decided(shard, entries[cut..], outcomes[cut..])
  decreases entries.size

  if cut < entries.size {
    last = entries.size - 1
    decided_joins(shard, entries[..last], outcomes[..last], cut)
  }
}

proof fn decided_size(shard: ShardNumber, entries: [Entry], outcomes: [Outcome]) {
  require entries.size == outcomes.size
  claim decided(shard, entries, outcomes).size
    == entries.size - entries.count(entry => not entry.is_notification())
  decreases entries.size

  if entries.size > 0 {
    decided_size(shard, entries[..entries.size - 1], outcomes[..entries.size - 1])
  }
}

pub proof fn none_decided(shard: ShardNumber, entries: [Entry], outcomes: [Outcome], user: UserId) {
  require entries.size == outcomes.size,
    every entry in entries { user_at(shard, entry.seat()) != user }
  claim of_user(decided(shard, entries, outcomes), user) == []
  decreases entries.size

  if entries.size > 0 {
    none_decided(shard, entries[..entries.size - 1], outcomes[..entries.size - 1], user)
  }
}

// Whether `out` has the first `count` stretches and the entries before `place`.
spec fn Draft.is_written(self, out: [Decision], count: Int, place: Int) -> Bool {
  0 <= count <= @ended.size
    and 0 <= place <= @entries.size == @outcomes.size
    and out.size == @ended[..count].sum(each => each.stretch.size) + @decided_before(place).size
    and every user: UserId {
      of_user(out, user)
        == late_in(@ended[..count], @roster.ids, @id_outcomes, user)
          + of_user(@decided_before(place), user)
    }
}

spec fn Draft.decided_before(self, place: Int) -> [Decision] {
  require 0 <= place <= @entries.size == @outcomes.size

  decided(@shard, @entries[..place], @outcomes[..place])
}

proof fn has_room(draft: Draft, out: [Decision], count: Int, place: Int, next: Int) {
  require draft.is_ready(), draft.is_written(out, count, place), place <= next <= draft.entries.size

  spec end =
    out.size + decided(draft.shard, draft.entries[place..next], draft.outcomes[place..next]).size

  claim end + (if count < draft.ended.size { draft.ended[count].stretch.size } else { 0 })
    <= draft.size()
  claim if count == draft.ended.size and next == draft.entries.size { end == draft.size() }

  decided_size(draft.shard, draft.entries, draft.outcomes)
  decided_joins(draft.shard, draft.entries[..next], draft.outcomes[..next], place)
}

proof fn entries_written(draft: Draft, out: [Decision], count: Int, place: Int, next: Int) {
  require draft.is_written(out, count, place), place <= next <= draft.entries.size
  claim draft.is_written(
    out + decided(draft.shard, draft.entries[place..next], draft.outcomes[place..next]),
    count,
    next,
  )

  decided_joins(draft.shard, draft.entries[..next], draft.outcomes[..next], place)
}

proof fn ended_written(draft: Draft, out: [Decision], index: Int) {
  require draft.is_ready(), 0 <= index < draft.ended.size

  spec each = draft.ended[index]
  spec added = spread(each.stretch, draft.roster.ids, draft.id_outcomes)

  require draft.is_written(out, index, each.place)

  claim draft.is_written(out + added, index + 1, each.place)

  none_decided(
    draft.shard,
    draft.entries[..each.place],
    draft.outcomes[..each.place],
    each.stretch.user,
  )

  prove draft.ended[..index + 1][..index] == draft.ended[..index]
}
