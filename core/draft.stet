// One shard's part of a report, in a compact form. Nobody knows how many decisions there are until
// every shard has run, so they're only written out then, straight into their places.

import ./batch { Entry, NotificationId, ShardNumber, UserId, user_at }
import ./codes { Outcome, outcome_of, reason_in, status_in }
import ./policy { Time }
import ./pool { Pool }
import ./queue { Queue }
import ./report { Decision }
import ./scratch { recycle }

// Some of a user's notifications, which are `size` of the draft's ids from `first` on, and when
// they stopped waiting.
pub data Stretch { user: UserId, at: Time, first: Size, size: Size }

// Notifications from earlier batches, whose decisions go just before that of entry `place`.
data Ended { place: Size, stretch: Stretch }

pub type Draft {
  shard: ShardNumber,

  // Each user's are together. Once an entry has its outcome, its `at` is that of its decision.
  pub entries: List<Entry> = [],
  pub outcomes: List<Outcome> = [],
  visit_count: Size = 0,

  // In order of `place`.
  ended: List<Ended> = [],
  ended_count: Size = 0,
  pub readonly digests: List<Stretch> = [],

  // The first `id_count` are in use. Only those in `ended` have an outcome here.
  ids: List<NotificationId> = [],
  id_outcomes: List<Outcome> = [],
  id_count: Size = 0,
} where id_outcomes.size == ids.size and id_count <= ids.size

pub fn Draft.new(shard: ShardNumber) -> Draft { Draft { shard } }

// Gets ready for the next batch, and returns the ids that the digests refer to.
pub fn Draft.finish(edit self) -> List<NotificationId> {
  recycle(edit @entries)
  recycle(edit @outcomes)
  recycle(edit @ended)
  recycle(edit @digests)
  recycle(edit @id_outcomes)
  (@visit_count, @ended_count, @id_count) = (0, 0, 0)
  @ids.take()
}

pub fn Draft.is_empty(self) -> Bool { @entries.is_empty() and @ended.is_empty() }

// The number of decisions.
pub fn Draft.size(self) -> Int { @entries.size - @visit_count + @ended_count }

// Call this for each entry that's a visit, since those get no decision.
pub inline fn Draft.count_visit(edit self) { @visit_count += 1 }

// Notes that one of an earlier batch's notifications got too old.
pub inline fn Draft.add_too_old(
  edit self,
  place: Size,
  user: UserId,
  id: NotificationId,
  at: Time,
) {
  @make_room(1)
  @ids[@id_count] = id
  @id_outcomes[@id_count] = outcome_of(codes.expired, codes.too_old)
  if edit @ended.last() is some(last) and last.stretch.user == user and last.stretch.at == at {
    last.stretch.size += 1
  } else {
    @ended.push(Ended { place, stretch: Stretch { user, at, first: @id_count, size: 1 } })
  }

  @id_count += 1
  @ended_count += 1
}

// Notes that all of a queue went out in a digest, or else was seen in the app.
pub inline fn Draft.add_queue(
  edit self,
  place: Size,
  user: UserId,
  queue: Queue,
  pool: Pool,
  is_digest: Bool,
  at: Time,
) {
  @make_room(queue.size_limit())
  size = unpack(queue, pool, edit @ids[@id_count..], edit @id_outcomes[@id_count..])
  stretch = Stretch { user, at, first: @id_count, size }
  if is_digest {
    @digests.push(stretch)
  } else {
    @id_outcomes[@id_count..@id_count + size].fill(outcome_of(codes.expired, codes.seen_in_app))
  }

  @ended.push(Ended { place, stretch })
  @id_count += size
  @ended_count += size
}

// Gives each item the outcome that it has in a digest, and returns how many there are.
fn unpack(queue: Queue, pool: Pool, edit ids: [NotificationId], edit outcomes: [Outcome]) -> Size {
  require outcomes.size == ids.size

  var count: Size = 0
  queue.each_untimed(pool, (_, item) => {
    ids[count] = item.id
    outcomes[count] = outcome_of(codes.digested, item.reason())
    count += 1
  })

  count
}

// Puts these entries in the user's digest at this time. A user has at most one digest in any second
// of a batch, so its time tells it from the next.
pub fn Draft.add_to_digest(edit self, user: UserId, at: Time, first: Size, end: Size) {
  size = end - first
  @make_room(size)
  for index, entry in @entries[first..end] { @ids[@id_count + index] = entry.id }
  if edit @digests.last() is some(last) and last.user == user and last.at == at {
    last.size += size
  } else {
    @digests.push(Stretch { user, at, first: @id_count, size })
  }

  @id_count += size
}

// How many more ids than are needed to make room for at once.
const spare_ids = 512

inline fn Draft.make_room(edit self, count: Int) {
  if @id_count + count > @ids.size {
    size = @id_count + count + min(@id_count, spare_ids)
    if @ids.is_empty() { @ids.reserve(2 * @entries.size) }
    @ids.grow_to(size, 0)
    @id_outcomes.grow_to(size, 0)
  }
}

// `out` has to have the draft's size.
pub fn Draft.write(self, edit out: [Decision]) {
  var place = 0, written = 0
  for each in @ended {
    written += write_entries(
      @shard,
      @entries[place..each.place],
      @outcomes[place..each.place],
      edit out[written..],
    )
    place = each.place

    Stretch { user, at, first, size } = each.stretch
    write_ended(
      user,
      at,
      @ids[first..first + size],
      @id_outcomes[first..first + size],
      edit out[written..written + size],
    )
    written += size
  }

  written += write_entries(@shard, @entries[place..], @outcomes[place..], edit out[written..])
  if written != out.size { panic("a draft's decisions were miscounted") }
}

// Returns how many decisions there are.
fn write_entries(
  shard: ShardNumber,
  entries: [Entry],
  outcomes: [Outcome],
  edit out: [Decision],
) -> Size {
  require outcomes.size == entries.size

  var count: Size = 0
  for index, entry in entries {
    // A visit is hard to predict, so it's written too if there's room, and then overwritten.
    if count >= out.size { break }
    out[count] = decision(entry.id, user_at(shard, entry.seat()), entry.at, outcomes[index])
    count += Int(entry.kind() != codes.visit)
  }

  count
}

fn write_ended(
  user: UserId,
  at: Time,
  ids: [NotificationId],
  outcomes: [Outcome],
  edit out: [Decision],
) {
  require outcomes.size == ids.size, out.size == ids.size

  for index, id in ids { out[index] = decision(id, user, at, outcomes[index]) }
}

inline fn decision(id: NotificationId, user: UserId, at: Time, outcome: Outcome) -> Decision {
  Decision { id, user, at, status: status_in(outcome), reason: reason_in(outcome) }
}
