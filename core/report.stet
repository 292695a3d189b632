// What a batch returns.

import ./batch { NotificationId, UserId }
import ./codes { Reason, Status }
import ./policy { Time }
import ./verdict { Verdict }

pub data Decision {
  id: NotificationId,
  user: UserId,

  // When it was sent, began to wait, went out in a digest or expired.
  at: Time,
  status: Status,
  reason: Reason,
}

// One buzz, for all that a user had waiting. `Report.ids_in` lists what's in it.
pub type Digest {
  pub readonly user: UserId,
  pub readonly at: Time,

  // How many notifications it has, which is at least one.
  pub readonly size: Size,
  first: Size,
}

// In both lists, each user's items are together and oldest first. The users are in no set order.
pub type Report {
  // One for each like and reply in the batch, and one for each from an earlier batch that has
  // stopped waiting.
  pub readonly decisions: List<Decision> = [],
  pub readonly digests: List<Digest> = [],
  digested_ids: List<NotificationId> = [],
}

// The notifications in one of this report's digests, oldest first.
pub fn Report.ids_in(self, digest: Digest) -> [NotificationId] {
  @digested_ids[digest.first..digest.first + digest.size]
}

pub fn empty(expected_size: Size) -> Report {
  var report = Report {}
  report.decisions.reserve(expected_size)
  report
}

internal inline fn Report.add(edit self, user: UserId, id: NotificationId, verdict: Verdict) {
  at = verdict.at
  reason = verdict.reason.reason()
  if verdict.status == codes.digested {
    @digest(id, user, at, reason)
    @close_digest(user, at)
  } else {
    @decide(Decision { id, user, at, status: verdict.status.status(), reason })
  }
}

// Adds a decision that isn't `digested`.
internal inline fn Report.decide(edit self, decision: Decision) { @decisions.push(decision) }

// Adds one that is. Call `close_digest` after the last of them.
internal inline fn Report.digest(
  edit self,
  id: NotificationId,
  user: UserId,
  at: Time,
  reason: Reason,
) {
  @decisions.push(Decision { id, user, at, status: :digested, reason })
  @digested_ids.push(id)
}

// Puts the notifications that are digested, but aren't yet in any digest, in this one. A user has
// at most one digest in any second of a batch, so its time tells it from the next.
internal fn Report.close_digest(edit self, user: UserId, at: Time) {
  var first = 0
  if edit @digests.last() is some(last) {
    if last.user == user and last.at == at {
      last.size = @digested_ids.size - last.first
      return
    }

    first = last.first + last.size
  }

  @digests.push(Digest { user, at, size: @digested_ids.size - first, first })
}
