// One shard's part of a report, in a compact form. Nobody knows how many decisions there are until
// every shard has run, so they're only written out then, straight into their places.

part proofs/draft

import ./codes { Outcome, outcome_of, reason_in, status_in }
import ./entry { Entry, notifications_in }
import ./intake { Notification, NotificationId, UserId }
import ./policy { Time }
import ./pool { Pool }
import ./queue { Item, Queue, describe }
import ./report { Decision, of_user }
import ./roster { Roster }
import ./scratch { recycle }
import ./seating { ShardNumber, user_at }
import ./turn { Bundle, with_more }

// Some of a user's notifications, which are `size` of the draft's roster from `first` on, and when
// they stopped waiting.
pub data Stretch { user: UserId, at: Time, first: Size, size: Size }

// Notifications from earlier batches, whose decisions go just before that of entry `place`.
data Ended { place: Size, stretch: Stretch }

pub type Draft {
  pub readonly shard: ShardNumber,

  // Each user's are together. Once an entry has its outcome, its `at` is that of its decision.
  pub entries: List<Entry> = [],
  pub outcomes: List<Outcome> = [],
  pub readonly skipped_count: Size = 0,

  // In order of `place`.
  ended: List<Ended> = [],
  ended_count: Size = 0,
  pub readonly digests: List<Stretch> = [],

  // The first `id_count` are in use. Only those in `ended` have an outcome here.
  roster: Roster = Roster(),
  id_outcomes: List<Outcome> = [],
  id_count: Size = 0,
} where id_outcomes.size == roster.ids.size and id_count <= roster.ids.size

pub fn Draft.new(shard: ShardNumber) -> Draft {
  claim result.is_blank(), result.shard == shard

  Draft { shard }
}

// The decisions that `write` will give this user.
pub spec fn Draft.decisions_of(self, user: UserId) -> [Decision] {
  @late(user) + of_user(decided(@shard, @entries, @outcomes), user)
}

// Those of them that are for earlier batches' notifications.
pub spec fn Draft.late(self, user: UserId) -> [Decision] {
  late_in(@ended, @roster.ids, @id_outcomes, user)
}

pub spec fn Draft.digests_of(self, user: UserId) -> [Bundle] {
  bundles_in(@digests, @roster.items(), user)
}

// Whether this is the draft `before`, with more noted for one user, whose entries start at `place`.
pub spec fn Draft.follows(self, before: Draft, user: UserId, place: Int) -> Bool {
  @is_sound()
    and @shard == before.shard
    and adds_only(@ended, before.ended, user, place)
    and every other: UserId {
      other == user
        or (@late(other) == before.late(other) and @digests_of(other) == before.digests_of(other))
    }
}

// Gets ready for the next batch, and returns the roster that the digests refer to.
pub fn Draft.finish(edit self) -> Roster {
  claim @is_blank(), @shard == old @shard
  claim if (old self).is_sound() { are_within(old @digests, result.ids.size) }
  claim every user: UserId {
    bundles_in(old @digests, result.items(), user) == (old self).digests_of(user)
  }

  recycle(edit @entries)
  recycle(edit @outcomes)
  recycle(edit @ended)
  recycle(edit @digests)
  recycle(edit @id_outcomes)
  (@skipped_count, @ended_count, @id_count) = (0, 0, 0)
  replace(edit @roster, Roster())
}

pub fn Draft.is_empty(self) -> Bool { @entries.is_empty() and @ended.is_empty() }

// The number of decisions.
pub fn Draft.size(self) -> Int { @entries.size - @skipped_count + @ended_count }

// Call this for each entry that's a visit or a request, since those get no decision.
pub inline fn Draft.count_skipped(edit self) { @skipped_count += 1 }

// Notes what has become of one of an earlier batch's notifications.
pub inline fn Draft.add_late(
  edit self,
  place: Size,
  user: UserId,
  notification: Notification,
  at: Time,
  outcome: Outcome,
) {
  spec added = decision(notification.id, user, at, outcome)

  proved require @is_sound(), @can_expire(user)
  claim @follows(old self, user, place), @can_expire(user)
  claim @late(user) == (old self).late(user) + [added]
  claim @digests_of(user) == (old self).digests_of(user)

  @make_room(1)
  @roster.set(@id_count, notification)
  @id_outcomes[@id_count] = outcome
  if edit @ended.last() is some(last) and last.stretch.user == user and last.stretch.at == at {
    last.stretch.size += 1
  } else {
    @ended.push(Ended { place, stretch: Stretch { user, at, first: @id_count, size: 1 } })
  }

  @id_count += 1
  @ended_count += 1
  prove every other: UserId {
    @digests_of(other) == (old self).digests_of(other)
      and @late(other) == (old self).late(other) + if other == user { [added] } else { [] }
  } by {
    same_notes(old self, @roster, @id_outcomes, other)
    one_more_late(
      old @ended,
      @ended,
      @roster.ids,
      @id_outcomes,
      Stretch { user, at, first: old @id_count, size: 1 },
      other,
    )
  }
}

// Notes that all of a queue went out in a digest, or else was seen in the app.
pub inline fn Draft.add_queue(
  edit self,
  place: Size,
  user: UserId,
  queue: Queue,
  pool: Pool,
  is_digest: Bool,
  at: Time,
) {
  proved require @is_sound(), @digests_of(user) == []
  proved require pool.is_sound(), queue.is_in(pool), not queue.is_empty()
  spec items = queue.items(pool)
  spec notifications = items.map(item => item.notification())

  claim @follows(old self, user, place), @can_add(user)
  claim @late(user)
    == (old self).late(user) + items.map(item => ended_by(item, user, is_digest, at))
  claim @digests_of(user) == if is_digest { [Bundle { at, notifications }] } else { [] }

  proof describe(queue, pool)
  @make_room(queue.size_limit())
  size = unpack(queue, pool, @id_count, edit @roster, edit @id_outcomes)
  stretch = Stretch { user, at, first: @id_count, size }
  if is_digest {
    @digests.push(stretch)
  } else {
    @id_outcomes[@id_count..@id_count + size].fill(outcome_of(codes.expired, codes.seen_in_app))
  }

  @ended.push(Ended { place, stretch })
  @id_count += size
  @ended_count += size
  prove part_of(stretch, @roster.items()) == notifications
  prove spread(stretch, @roster.ids, @id_outcomes)
    == items.map(item => ended_by(item, user, is_digest, at))
  prove every other: UserId {
    @digests_of(other)
        == (old self).digests_of(other)
          + (if other == user and is_digest { [Bundle { at, notifications }] } else { [] })
      and @late(other)
        == (old self).late(other)
          + if other == user { spread(stretch, @roster.ids, @id_outcomes) } else { [] }
  } by {
    same_notes(old self, @roster, @id_outcomes, other)
  }
}

pub spec fn ended_by(item: Item, user: UserId, is_digest: Bool, at: Time) -> Decision {
  if is_digest {
    Decision { id: item.id, user, at, status: :digested, reason: item.reason().reason() }
  } else {
    Decision { id: item.id, user, at, status: :expired, reason: :seen_in_app }
  }
}

// Puts the items from `first` on, with the outcomes that they have in a digest, and returns how
// many there are.
fn unpack(
  queue: Queue,
  pool: Pool,
  first: Size,
  edit roster: Roster,
  edit outcomes: [Outcome],
) -> Size {
  spec items = queue.items(pool)

  proved require pool.is_sound(),
    queue.is_in(pool),
    first + items.size <= outcomes.size == roster.ids.size
  claim result == items.size,
    roster.ids.size == outcomes.size,
    is_unpacked(items, first, roster, outcomes)
  claim starts_alike(roster, old roster, first), outcomes[..first] == (old outcomes)[..first]

  var count: Size = 0
  queue.each_untimed(pool, (index, item) => {
    invariant count == index <= items.size, roster.ids.size == outcomes.size
    invariant is_unpacked(items[..index], first, roster, outcomes)
    invariant starts_alike(roster, old roster, first), outcomes[..first] == (old outcomes)[..first]

    put_digested(item, first + count, edit roster, edit outcomes)
    count += 1
  })

  count
}

inline fn put_digested(item: Item, at: Size, edit roster: Roster, edit outcomes: [Outcome]) {
  proved require at < roster.ids.size == outcomes.size

  roster.set(at, item.notification())
  outcomes[at] = outcome_of(codes.digested, item.reason())
}

// Puts these entries in the user's digest at this time. A user has at most one digest in any second
// of a batch, so its time tells it from the next.
pub fn Draft.add_to_digest(edit self, user: UserId, at: Time, first: Size, end: Size) {
  proved require @is_sound(), @can_add(user), first < end <= @entries.size
  claim every place: Int { @follows(old self, user, place) }, @can_add(user)
  claim @late(user) == (old self).late(user)
  claim @digests_of(user)
    == with_more((old self).digests_of(user), at, notifications_in(@entries[first..end]))

  size = end - first
  @make_room(size)
  for index, entry in @entries[first..end] {
    invariant @roster.items()[@id_count..@id_count + index]
      == notifications_in(@entries[first..first + index])

    @roster.set(@id_count + index, entry.notification())
  }

  @extend_digest(user, at, size, proof_only(old self))
}

// The same for one notification, which needn't be an entry.
pub fn Draft.add_one_to_digest(edit self, user: UserId, at: Time, notification: Notification) {
  proved require @is_sound(), @can_add(user), not @entries.is_empty()
  claim every place: Int { @follows(old self, user, place) }, @can_add(user)
  claim @late(user) == (old self).late(user)
  claim @digests_of(user) == with_more((old self).digests_of(user), at, [notification])

  @make_room(1)
  @roster.set(@id_count, notification)
  @extend_digest(user, at, 1, proof_only(old self))
}

// Puts the roster's next `size` in the digest. They're all that has changed since `before`.
inline fn Draft.extend_digest(
  edit self,
  user: UserId,
  at: Time,
  size: Size,
  before: ProofOnly<Draft>,
) {
  spec added = Stretch { user, at, first: old @id_count, size }

  proved require before.is_sound(), before.can_add(user), not @entries.is_empty()
  proved require 0 < size <= @roster.ids.size - @id_count, @has_notes_of(before)
  claim every place: Int { @follows(before, user, place) }, @can_add(user)
  claim @late(user) == before.late(user)
  claim @digests_of(user) == with_more(before.digests_of(user), at, part_of(added, @roster.items()))

  if edit @digests.last() is some(last) and last.user == user and last.at == at {
    last.size += size
  } else {
    @digests.push(Stretch { user, at, first: @id_count, size })
  }

  @id_count += size
  prove every other: UserId {
    @late(other) == before.late(other)
      and @digests_of(other)
        == if other == user {
          with_more(before.digests_of(user), at, part_of(added, @roster.items()))
        } else {
          before.digests_of(other)
        }
  } by {
    same_notes(before, @roster, @id_outcomes, other)
  }
}

// How many more ids than are needed to make room for at once.
const spare_ids = 512

inline fn Draft.make_room(edit self, count: Int) {
  if @id_count + count > @roster.ids.size {
    size = @id_count + count + min(@id_count, spare_ids)
    @roster.grow_to(size, 2 * @entries.size)
    @id_outcomes.grow_to(size, 0)
  }
}

pub fn Draft.write(self, edit out: [Decision]) {
  proved require @is_ready(), out.size == @size()
  claim every user: UserId { of_user(out, user) == @decisions_of(user) }
  claim never panics

  var place = 0, written = 0
  for index, each in @ended {
    invariant place == if index == 0 { 0 } else { @ended[index - 1].place }
    invariant 0 <= written <= out.size and @is_written(out[..written], index, place)

    spec done = copy out[..written]
    proof has_room(self, done, index, place, each.place)
    written += write_entries(
      @shard,
      @entries[place..each.place],
      @outcomes[place..each.place],
      edit out[written..],
    )
    prove out[..written]
      == done + decided(@shard, @entries[place..each.place], @outcomes[place..each.place])
    proof entries_written(self, done, index, place, each.place)
    place = each.place
    spec up_to_place = copy out[..written]

    Stretch { user, at, first, size } = each.stretch
    write_ended(
      user,
      at,
      @roster.ids[first..first + size],
      @id_outcomes[first..first + size],
      edit out[written..written + size],
    )
    written += size
    prove out[..written] == up_to_place + spread(each.stretch, @roster.ids, @id_outcomes)
    proof ended_written(self, up_to_place, index)
  }

  spec done = copy out[..written]
  proof has_room(self, done, @ended.size, place, @entries.size)
  written += write_entries(@shard, @entries[place..], @outcomes[place..], edit out[written..])
  prove out[..written] == done + decided(@shard, @entries[place..], @outcomes[place..])
  proof entries_written(self, done, @ended.size, place, @entries.size)
  if written != out.size { panic("a draft's decisions were miscounted") }
}

// Returns how many decisions there are.
fn write_entries(
  shard: ShardNumber,
  entries: [Entry],
  outcomes: [Outcome],
  edit out: [Decision],
) -> Size {
  require outcomes.size == entries.size
  proved require decided(shard, entries, outcomes).size <= out.size
  claim result <= out.size and out[..result] == decided(shard, entries, outcomes)

  var count: Size = 0
  for index, entry in entries {
    proof decided_joins(shard, entries, outcomes, index)

    // A visit is hard to predict, so it's written too if there's room, and then overwritten.
    if count >= out.size { break }
    out[count] = decision(entry.id(), user_at(shard, entry.seat()), entry.at, outcomes[index])
    count += Int(entry.is_notification())
  }

  count
}

fn write_ended(
  user: UserId,
  at: Time,
  ids: [NotificationId],
  outcomes: [Outcome],
  edit out: [Decision],
) {
  require outcomes.size == ids.size, out.size == ids.size
  claim every index, each in out { each == decision(ids[index], user, at, outcomes[index]) }

  for index, id in ids { out[index] = decision(id, user, at, outcomes[index]) }
}

pub inline fn decision(id: NotificationId, user: UserId, at: Time, outcome: Outcome) -> Decision {
  Decision { id, user, at, status: status_in(outcome), reason: reason_in(outcome) }
}
