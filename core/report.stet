// What a batch returns.

import parallel
import ./batch { NotificationId, UserId }
import ./codes { Reason, Status }
import ./policy { Time }
import ./verdict { Verdict }

pub data Decision {
  id: NotificationId,
  user: UserId,

  // When it was sent, began to wait, went out in a digest or expired.
  at: Time,
  status: Status,
  reason: Reason,
}

// One buzz, for all that a user had waiting. `Report.ids_in` lists what's in it.
pub type Digest {
  pub readonly user: UserId,
  pub readonly at: Time,

  // How many notifications it has, which is at least one.
  pub readonly size: Size,
  first: Size,
}

// In both lists, each user's items are together and oldest first. The users are in no set order.
pub type Report {
  // One for each like and reply in the batch, and one for each from an earlier batch that has
  // stopped waiting.
  pub readonly decisions: List<Decision>,
  pub readonly digests: List<Digest>,

  // A list for each part that the report was joined from.
  digested_ids: List<List<NotificationId>>,
}

// The notifications in one of this report's digests, oldest first.
pub fn Report.ids_in(self, digest: Digest) -> [NotificationId] {
  @digested_ids[digest.user % @digested_ids.size][digest.first..digest.first + digest.size]
}

// A report that's being written, for one shard or for all of them.
pub type Draft {
  decisions: List<Decision> = [],
  digests: List<Digest> = [],
  digested_ids: List<NotificationId> = [],
}

pub fn Draft.new(expected_size: Size) -> Draft {
  var draft = Draft {}
  draft.decisions.reserve(expected_size)
  draft
}

pub fn Draft.finish(take self) -> Report {
  Report { decisions: take @decisions, digests: take @digests, digested_ids: [take @digested_ids] }
}

// Joins a draft for each shard.
pub fn join(take drafts: List<Draft>) -> Report {
  var bounds: List<Int> = [0]
  for number, draft in drafts { bounds.push(bounds[number] + draft.decisions.size) }

  var decisions = List.filled(bounds[drafts.size], no_decision)
  parallel.parts(
    edit decisions,
    bounds,
    (number, edit part) => part.copy_from(drafts[number].decisions),
  )

  var digests = List<Digest>(), digested_ids = List<List<NotificationId>>()
  for edit draft in drafts {
    digests.extend(draft.digests)
    digested_ids.push(draft.digested_ids.take())
  }

  Report { decisions, digests, digested_ids }
}

const no_decision = Decision { id: 0, user: 0, at: 0, status: :sent, reason: :within_allowance }

internal inline fn Draft.add(edit self, user: UserId, id: NotificationId, verdict: Verdict) {
  at = verdict.at
  reason = verdict.reason.reason()
  if verdict.status == codes.digested {
    @digest(id, user, at, reason)
    @close_digest(user, at)
  } else {
    @decide(Decision { id, user, at, status: verdict.status.status(), reason })
  }
}

// Adds a decision that isn't `digested`.
internal inline fn Draft.decide(edit self, decision: Decision) { @decisions.push(decision) }

// Adds one that is. Call `close_digest` after the last of them.
internal inline fn Draft.digest(
  edit self,
  id: NotificationId,
  user: UserId,
  at: Time,
  reason: Reason,
) {
  @decisions.push(Decision { id, user, at, status: :digested, reason })
  @digested_ids.push(id)
}

// Puts the notifications that are digested, but aren't yet in any digest, in this one. A user has
// at most one digest in any second of a batch, so its time tells it from the next.
internal fn Draft.close_digest(edit self, user: UserId, at: Time) {
  var first = 0
  if edit @digests.last() is some(last) {
    if last.user == user and last.at == at {
      last.size = @digested_ids.size - last.first
      return
    }

    first = last.first + last.size
  }

  @digests.push(Digest { user, at, size: @digested_ids.size - first, first })
}
