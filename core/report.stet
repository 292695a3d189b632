// What a batch returns.

import parallel
import ./batch { NotificationId, UserId, shard_count, shard_of }
import ./codes { Reason, Status }
import ./policy { Time }
import ./shard { Shard }

pub data Decision {
  id: NotificationId,
  user: UserId,

  // When it was sent, began to wait, went out in a digest or expired.
  at: Time,
  status: Status,
  reason: Reason,
}

pub spec fn of_user(decisions: [Decision], user: UserId) -> [Decision] {
  decisions.filter(each => each.user == user)
}

// One buzz, for all that a user had waiting. `Report.ids_in` lists what's in it.
pub type Digest {
  pub readonly user: UserId,
  pub readonly at: Time,

  // How many notifications it has, which is at least one.
  pub readonly size: Size,
  first: Size,
}

// In both lists, each user's items are together and oldest first. The users are in no set order.
pub type Report {
  // One for each like and reply in the batch, and one for each from an earlier batch that has
  // stopped waiting.
  pub readonly decisions: List<Decision>,
  pub readonly digests: List<Digest>,

  // A list for each shard, in which each of its digests has a stretch.
  ids: [List<NotificationId>; shard_count],
}

// The notifications in one of this report's digests, oldest first.
pub fn Report.ids_in(self, digest: Digest) -> [NotificationId] {
  @ids[shard_of(digest.user)][digest.first..digest.first + digest.size]
}

const no_decision = Decision { id: 0, user: 0, at: 0, status: :sent, reason: :within_allowance }

// A report with fewer decisions than this isn't worth sharing among the cores.
const min_shared_size = 4000

// Writes out each shard's draft, and clears it.
pub fn write(edit shards: [Shard]) -> Report {
  require shards.size == shard_count

  var bounds = [0; shard_count + 1]
  for number, shard in shards { bounds[number + 1] = bounds[number] + shard.draft.size() }

  var decisions = List.filled(bounds[shards.size], no_decision)
  if decisions.size < min_shared_size {
    for number, shard in shards {
      if shard.draft.is_empty() { continue }
      shard.draft.write(edit decisions[bounds[number]..bounds[number + 1]])
    }
  } else {
    parallel.parts(
      edit decisions,
      bounds,
      (number, edit part) => shards[number].draft.write(edit part),
    )
  }

  var digests = List<Digest>(), ids = [List<NotificationId>(); shard_count]
  for number, edit shard in shards {
    if shard.draft.is_empty() { continue }
    for each in shard.draft.digests {
      digests.push(Digest { user: each.user, at: each.at, size: each.size, first: each.first })
    }

    ids[number] = shard.draft.finish()
  }

  Report { decisions, digests, ids }
}
