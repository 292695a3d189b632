// Why the shards' drafts make up the report.

part of report

spec fn Digest.stretch(self) -> Stretch {
  Stretch { user: @user, at: @at, first: @first, size: @size }
}

spec fn stretches(digests: [Digest]) -> [Stretch] { digests.map(digest => digest.stretch()) }

spec fn are_numbered(digests: [Digest]) -> Bool {
  every position, digest in digests { digest.position == position }
}

// Whether each digest has some of its own shard's ids.
spec fn have_ids(digests: [Stretch], rosters: [Roster; shard_count]) -> Bool {
  every each in digests {
    each.size > 0 and each.end() <= rosters[shard_of(each.user)].ids.size
  }
}

pub spec fn is_only_for(drafted: Draft, shard: Int) -> Bool {
  every user: UserId {
    shard_of(user) == shard or (drafted.decisions_of(user) == [] and drafted.digests_of(user) == [])
  }
}

spec fn are_bounds(bounds: [Int], shards: [Shard], count: Int) -> Bool {
  0 <= count <= shards.size < bounds.size and bounds[0] == 0 and every number in 0..count {
    0 <= bounds[number] <= bounds[number + 1] == bounds[number] + shards[number].draft.size()
  }
}

spec fn has_part(decisions: [Decision], bounds: [Int], shards: [Shard], number: Int) -> Bool {
  0 <= number < shards.size < bounds.size
    and 0 <= bounds[number] <= bounds[number + 1] <= decisions.size
    and every user: UserId {
      of_user(decisions[bounds[number]..bounds[number + 1]], user)
        == shards[number].draft.decisions_of(user)
    }
}

proof fn decisions_join(
  decisions: [Decision],
  bounds: [Int],
  shards: [Shard],
  user: UserId,
  count: Int,
) {
  require 0 <= count <= shards.size < bounds.size, shards.size == shard_count, bounds[0] == 0
  require every number, shard in shards {
    has_part(decisions, bounds, shards, number) and is_only_for(shard.draft, number)
  }

  claim 0 <= bounds[count] <= decisions.size
    and of_user(decisions[..bounds[count]], user)
      == if shard_of(user) < count { shards[shard_of(user)].draft.decisions_of(user) } else { [] }

  if count > 0 { decisions_join(decisions, bounds, shards, user, count - 1) }
}

spec fn all_digests(shards: [Shard], count: Int) -> [Stretch] {
  if 0 < count <= shards.size {
    all_digests(shards, count - 1) + shards[count - 1].draft.digests
  } else {
    []
  }
}

spec fn has_ids(drafted: Draft, roster: Roster) -> Bool {
  are_within(drafted.digests, roster.ids.size) and every user: UserId {
    bundles_in(drafted.digests, roster.items(), user) == drafted.digests_of(user)
  }
}

proof fn all_have_ids(shards: [Shard], rosters: [Roster; shard_count], count: Int) {
  require 0 <= count <= shards.size == shard_count
  require every number, shard in shards {
    is_only_for(shard.draft, number) and has_ids(shard.draft, rosters[number])
  }

  claim have_ids(all_digests(shards, count), rosters)

  if count > 0 {
    all_have_ids(shards, rosters, count - 1)
    drafted = shards[count - 1].draft
    prove every each in drafted.digests { shard_of(each.user) == count - 1 } by {
      if shard_of(each.user) != count - 1 { has_no_digests(drafted, each.user) }
    }
  }
}

proof fn own_digests(shards: [Shard], user: UserId, count: Int) {
  require 0 <= count <= shards.size == shard_count,
    every number, shard in shards { is_only_for(shard.draft, number) }
  claim all_digests(shards, count).filter(each => each.user == user)
    == if shard_of(user) < count {
      shards[shard_of(user)].draft.digests.filter(each => each.user == user)
    } else {
      []
    }

  if count > 0 {
    own_digests(shards, user, count - 1)
    if shard_of(user) != count - 1 { has_no_digests(shards[count - 1].draft, user) }
  }
}

proof fn digests_as_stretches(report: Report, digests: [Digest], user: UserId) {
  claim digests.filter(digest => digest.user == user).map(digest => bundle_of(report, digest))
    == bundles_in(stretches(digests), report.rosters[shard_of(user)].items(), user)
  decreases digests.size

  if digests.last() is some(last) {
    earlier = digests[..digests.size - 1]
    digests_as_stretches(report, earlier, user)
  }
}

proof fn digests_join(report: Report, shards: [Shard], user: UserId) {
  require shards.size == shard_count, stretches(report.digests) == all_digests(shards, shard_count)
  require every number, shard in shards {
    is_only_for(shard.draft, number) and has_ids(shard.draft, report.rosters[number])
  }

  claim digests_of(report, user) == shards[shard_of(user)].draft.digests_of(user)

  all = report.rosters[shard_of(user)].items()
  own_digests(shards, user, shard_count)
  digests_as_stretches(report, report.digests, user)
  bundles_as_map(stretches(report.digests), all, user)
}
