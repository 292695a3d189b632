// What a batch returns.

part proofs/report

import parallel
import ./codes { Reason, Status }
import ./draft { Draft, Stretch, are_within, bundles_as_map, bundles_in, has_no_digests, part_of }
import ./intake { NotificationId, UserId }
import ./policy { Time }
import ./posts { PostSummary, account_for, summarize }
import ./roster { Roster }
import ./seating { shard_count, shard_of }
import ./shard { Shard }
import ./turn { Bundle }

pub data Decision {
  id: NotificationId,
  user: UserId,

  // When it was sent, began to wait, went out in a digest or expired.
  at: Time,
  status: Status,
  reason: Reason,
}

pub spec fn of_user(decisions: [Decision], user: UserId) -> [Decision] {
  decisions.filter(each => each.user == user)
}

// One buzz, for all that a user had waiting. `Report.ids_in` and `Report.posts_in` list what's in
// it.
pub type Digest {
  pub readonly user: UserId,
  pub readonly at: Time,

  // How many notifications it has, which is at least one.
  pub readonly size: Size,

  // Where its ids start, and its own place in its report's list.
  first: Size,
  position: Size,
}

// In both lists, each user's items are together and oldest first. The users are in no set order.
pub type Report {
  // One for each like and reply in the batch, and one for each from an earlier batch that has
  // stopped waiting.
  pub readonly decisions: List<Decision>,
  pub readonly digests: List<Digest>,

  // One for each shard, in which each of its digests has a stretch.
  rosters: [Roster; shard_count],
}
  claim are_numbered(@digests), have_ids(stretches(@digests), @rosters)

// The notifications in one of this report's digests, oldest first. Panics for any other digest.
pub fn Report.ids_in(self, digest: Digest) -> [NotificationId] {
  claim result == bundle_of(self, digest).ids()

  // Whatever it's asked about, it never gives ids that weren't for that user at that time.
  claim digests_of(self, digest.user).has(bundle_of(self, digest))

  @roster_for(digest).ids[digest.first..digest.first + digest.size]
}

// The same notifications by post, from the most replies down, then from the most likes, and then
// from the lowest post. They're worked out at each call. Panics for another report's digest.
pub fn Report.posts_in(self, digest: Digest) -> List<PostSummary> {
  claim account_for(result, bundle_of(self, digest).notifications)
  claim digests_of(self, digest.user).has(bundle_of(self, digest))

  roster = @roster_for(digest)
  notifications = List.filled_by(digest.size, index => roster.get(digest.first + index))
  summarize(notifications)
}

inline fn Report.roster_for(self, digest: Digest) -> read Roster {
  if @digests.get(digest.position) != digest { panic("that digest is from another report") }
  @rosters[shard_of(digest.user)]
}

pub spec fn digests_of(report: Report, user: UserId) -> [Bundle] {
  report.digests.filter(digest => digest.user == user).map(digest => bundle_of(report, digest))
}

pub spec fn bundle_of(report: Report, digest: Digest) -> Bundle {
  roster = report.rosters[shard_of(digest.user)]
  Bundle { at: digest.at, notifications: part_of(digest.stretch(), roster.items()) }
}

const no_decision = Decision { id: 0, user: 0, at: 0, status: :sent, reason: :within_allowance }

// A report with fewer decisions than this isn't worth sharing among the cores.
const min_shared_size = 4000

// Writes out each shard's draft, and clears it.
pub fn write(edit shards: [Shard]) -> Report {
  require shards.size == shard_count
  proved require every number, shard in shards {
    shard.draft.is_ready() and is_only_for(shard.draft, number)
  }

  claim every user: UserId {
    drafted = (old shards)[shard_of(user)].draft
    of_user(result.decisions, user) == drafted.decisions_of(user)
      and digests_of(result, user) == drafted.digests_of(user)
  }

  claim every number, shard in shards { shard.is_cleared((old shards)[number]) }

  var bounds = [0; shard_count + 1]
  for number, shard in shards {
    invariant are_bounds(bounds, shards, number)

    bounds[number + 1] = bounds[number] + shard.draft.size()
  }

  var decisions = List.filled(bounds[shards.size], no_decision)
  if decisions.size < min_shared_size {
    for number, shard in shards {
      invariant every earlier in 0..number { has_part(decisions, bounds, shards, earlier) }

      spec before = copy decisions
      if shard.draft.is_empty() { continue }
      shard.draft.write(edit decisions[bounds[number]..bounds[number + 1]])
      prove every earlier in 0..number {
        decisions[bounds[earlier]..bounds[earlier + 1]]
          == before[bounds[earlier]..bounds[earlier + 1]]
      }
    }
  } else {
    parallel.parts(edit decisions, bounds, (number, edit part) => {
      invariant every earlier in 0..number { has_part(decisions, bounds, shards, earlier) }

      shards[number].draft.write(edit part)
    })
  }

  prove every user: UserId {
    of_user(decisions, user) == shards[shard_of(user)].draft.decisions_of(user)
  } by {
    decisions_join(decisions, bounds, shards, user, shard_count)
  }

  var digests = List<Digest>(), rosters = [Roster(); shard_count]
  for number, edit shard in shards {
    invariant every each, other in shards {
      if each < number {
        other.is_cleared((old shards)[each])
      } else {
        identical(other, (old shards)[each])
      }
    }

    invariant stretches(digests) == all_digests(old shards, number)
    invariant every each in 0..number { has_ids((old shards)[each].draft, rosters[each]) }
    invariant are_numbered(digests)

    if shard.draft.is_empty() { continue }
    for index, each in shard.draft.digests {
      invariant stretches(digests) == all_digests(old shards, number) + shard.draft.digests[..index]
      invariant are_numbered(digests)

      Stretch { user, at, first, size } = each
      digests.push(Digest { user, at, size, first, position: digests.size })
    }

    rosters[number] = shard.draft.finish()
  }

  proof all_have_ids(old shards, rosters, shard_count)
  report = Report { decisions, digests, rosters }
  prove every user: UserId {
    digests_of(report, user) == (old shards)[shard_of(user)].draft.digests_of(user)
  } by {
    digests_join(report, old shards, user)
  }

  report
}
