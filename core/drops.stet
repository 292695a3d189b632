// Runs a user who may have notifications dropped, which the lanes and solo.stet can't do.
//
// Like the lanes, it sweeps forward to see what's held and when digests go out, and then backward
// to give each notification its verdict. Each sweep takes a fixed time for each event, and what's
// waiting is read once, however many requests there are.

part proofs/drops

import ./batch { Batch, Entry, Notification, UserId }
import ./codes { KindCode, ReasonCode, outcome_of }
import ./draft { Draft }
import ./limits { Limits }
import ./meter { Deadline, Meter }
import ./mutes { Mutes }
import ./policy { Span, Time }
import ./pool { Pool }
import ./queue { Item, Queue }
import ./requests { Requests, first_naming }
import ./shares { Share }
import ./solo { keeps_to }
import ./turn {
  Turn, expiry, expiry_of_kind, item_can_follow, kept_is_recent, of_kind, one_more_step,
}
import ./user { User, are_decided, skipped_count }
import ./verdict { Drop, Ending, Verdict }

// A notification that was held, and the first step that would drop it.
data Held { item: Item, named_at: Size }

// What the rules said at one step.
data Step { due: u32, reason: ReasonCode }

// The next digest or visit, and its step. If it's after the last entry, that's the number of
// entries.
data Outlook { ending: Ending, step: Size }

// One user's part of a batch that began at `start`.
data Part {
  id: UserId,
  lifetime: Span,
  start: Time,
  entries: List<Entry>,

  // For each entry, its kind as the meter sees it, and the first later step that would drop it.
  kinds: List<KindCode>,
  named_at: List<Size>,
}

// Runs the user's share of the draft's entries.
pub fn run(
  edit user: User,
  edit pool: Pool,
  edit mutes: Mutes,
  id: UserId,
  limits: Limits,
  share: Share,
  batch: Batch,
  edit draft: Draft,
  turn: ProofOnly<Turn>,
) {
  proved require turn.is_valid(), turn.user == id, turn.limits == limits, share.count > 0
  proved require turn.start == batch.start, turn.until == batch.until, turn.meter == user.meter
  proved require pool.is_sound(),
    user.waiting.is_in(pool),
    draft.is_sound(),
    user.is_unreported(pool, draft, turn)
  proved require share.end() <= draft.entries.size == draft.outcomes.size,
    draft.entries[share.first..share.end()] == turn.entries
  proved require mutes.of(share.seat) == turn.muted
  claim user.has_had(turn, pool, draft, share)
  claim turn.leaves_muted(mutes.of(share.seat)), mutes.keeps_others(old mutes, share.seat)
  claim user.waiting.follows(pool, (old user).waiting, old pool), user.policy == (old user).policy
  claim keeps_to(share, id, draft, old draft)
  claim draft.skipped_count == (old draft).skipped_count + skipped_count(turn.entries)

  entries = copy draft.entries[share.first..share.end()]
  kinds = mutes.apply(share.seat, entries, turn)
  (all_requests, named_at) = requests.index(entries, turn)
  part = Part { id, lifetime: limits.lifetime, start: batch.start, entries, kinds, named_at }

  // A long queue isn't read just because a notification is muted.
  can_drop = part.entries.any(entry => entry.can_drop())
  earlier = if can_drop { read_queue(user.waiting, pool, all_requests, turn) } else { [] }

  (steps, last_ending) = part.sweep_forward(edit user.meter, limits, earlier, batch.until, turn)
  (verdicts, outlook) = part.sweep_backward(steps, last_ending, turn)

  if earlier.any(held => held.named_at < outlook.step) {
    part.sift_queue(earlier, outlook, share.first, edit user, edit pool, edit draft, turn)
  } else {
    proof none_is_dropped(turn, earlier)
    user.end_waits(
      edit pool,
      id,
      outlook.ending,
      part.lifetime,
      part.start,
      share.first,
      edit draft,
      turn,
    )
  }

  part.report(verdicts, share, edit user, edit pool, edit draft, turn)
}

fn read_queue(
  waiting: Queue,
  pool: Pool,
  all_requests: Requests,
  turn: ProofOnly<Turn>,
) -> List<Held> {
  proved require pool.is_sound(), waiting.is_in(pool), waiting.items(pool) == turn.waiting
  proved require all_requests.start_at(turn, 0)
  claim are_read(result, turn, turn.waiting.size)

  var earlier = List<Held>()
  waiting.each(pool, (index, item) => {
    invariant are_read(earlier, turn, index)

    earlier.push(Held { item, named_at: all_requests.first_for(item.notification()) })
  })

  earlier
}

// Takes the meter to `until`. Returns each entry's step, and the ending that follows the last.
fn Part.sweep_forward(
  self,
  edit meter: Meter,
  limits: Limits,
  earlier: [Held],
  until: Time,
  turn: ProofOnly<Turn>,
) -> (List<Step>, Ending) {
  proved require @is_for(turn), limits == turn.limits, until == turn.until, meter == turn.meter
  proved require not turn.can_drop() or are_read(earlier, turn, turn.waiting.size)
  claim meter == turn.last_meter(), result.1 == turn.ending(@entries.size)
  claim are_steps(result.0, turn, @entries.size)

  // These have all that's waiting, and the replies among it. They may also have some that have
  // expired, which are only removed once they're the newest.
  var held = copy earlier, replies = earlier.filter(each => each.item.is_reply())
  proof if turn.can_drop() { start_tracking(turn, earlier) }
  var steps = List<Step>(), since = @start
  for step, entry in @entries {
    invariant meter == turn.meter_before(step),
      since == turn.since(step),
      are_steps(steps, turn, step)
    invariant if turn.can_drop() {
      tracks(held, turn, step, false) and tracks(replies, turn, step, true)
    }

    spec before = (held, replies)
    kind = @kinds[step]
    due = meter.catch_up(limits, since, entry.at)
    reason = meter.arrive(limits, kind, entry.at)
    steps.push(Step { due, reason })
    since = entry.at
    prove due == turn.due(step), reason == turn.reason(step)

    if due <= entry.at or kind == codes.visit {
      held.clear()
      replies.clear()
    }

    if kind <= codes.reply and not reason.is_for_sending() {
      new = Held { item: queue.item_for(entry, reason), named_at: @named_at[step] }
      prove new.item == turn.item(step)
      held.push(new)
      if kind == codes.reply { replies.push(new) }
    }

    proof if turn.can_drop() {
      go_on_tracking(before.0, held, turn, step, false)
      go_on_tracking(before.1, replies, turn, step, true)
    }

    if entry.can_drop() {
      meter.waiting_until = @newest_expiry(edit held, step, turn, proof_only(false))
      meter.reply_waiting_until = @newest_expiry(edit replies, step, turn, proof_only(true))
    }
  }

  due = meter.catch_up(limits, since, until)
  status = if due <= until { codes.digested } else { codes.waiting }
  (steps, Ending { status, at: min(due, until) })
}

// When the newest of these that's still waiting after this step will expire, or 0 if none is.
fn Part.newest_expiry(
  self,
  edit held: List<Held>,
  step: Size,
  turn: ProofOnly<Turn>,
  is_for_replies: ProofOnly<Bool>,
) -> Deadline {
  proved require @is_for(turn), step < @entries.size, tracks(held, turn, step + 1, is_for_replies)
  claim tracks(held, turn, step + 1, is_for_replies)
  claim result == expiry(turn.queue_before(step + 1), @lifetime, is_for_replies)

  proof expiry_of_kind(turn.queue_before(step + 1), @lifetime, is_for_replies)
  while held.last() is some(newest) {
    decreases held.size

    expires_at = newest.item.at + @lifetime
    if newest.named_at > step and expires_at > @entries[step].at { return expires_at }
    _ = held.pop()
  }

  0
}

// Returns each entry's verdict, and the outlook for what earlier batches left waiting.
fn Part.sweep_backward(
  self,
  steps: [Step],
  last_ending: Ending,
  turn: ProofOnly<Turn>,
) -> (List<Verdict>, Outlook) {
  proved require @is_for(turn),
    are_steps(steps, turn, @entries.size),
    last_ending == turn.ending(@entries.size)
  claim result.0.size == @entries.size, result.1.is_for(turn, 0)
  claim every step, verdict in result.0 { verdict == turn.verdict(step) }

  var verdicts =
    List.filled(steps.size, Verdict { status: codes.sent, reason: codes.within_allowance, at: 0 })
  var outlook = Outlook { ending: last_ending, step: steps.size }
  for step, entry in reverse @entries {
    // What's held at a step shares the outlook of the steps after it, which are done.
    invariant outlook.is_for(turn, step), verdicts.size == steps.size
    invariant every later in step..steps.size { verdicts[later] == turn.verdict(later) }

    Step { due, reason } = steps[step]
    verdicts[step] = if entry.is_notification() and @kinds[step] == codes.tick {
      Verdict { status: codes.expired, reason: codes.muted, at: entry.at }
    } else if reason.is_for_sending() {
      Verdict { status: codes.sent, reason, at: entry.at }
    } else {
      held = Held { item: queue.item_for(entry, reason), named_at: @named_at[step] }
      @verdict(held, outlook, turn, proof_only(step + 1))
    }

    if due <= entry.at {
      outlook = Outlook { ending: Ending { status: codes.digested, at: due }, step }
    } else if entry.kind() == codes.visit {
      outlook = Outlook { ending: Ending { status: codes.expired, at: entry.at }, step }
    }
  }

  (verdicts, outlook)
}

// `step` is the one after it was held, or 0 if that was in an earlier batch.
fn Part.verdict(
  self,
  held: Held,
  outlook: Outlook,
  turn: ProofOnly<Turn>,
  step: ProofOnly<Int>,
) -> Verdict {
  spec notification = held.item.notification()

  proved require @is_for(turn), 0 <= step, outlook.is_for(turn, step)
  proved require held.named_at == first_naming(turn, step, notification)
  claim result == turn.fate(step, notification, Verdict {
    status: codes.waiting,
    reason: held.item.reason(),
    at: held.item.at,
  })

  proof drop_comes_first(turn, step, notification)
  waiting = Verdict { status: codes.waiting, reason: held.item.reason(), at: held.item.at }
  if held.named_at >= outlook.step { return waiting.after(outlook.ending, @lifetime, @start) }
  entry = @entries[held.named_at]
  reason = if entry.request() is some(:mute(_)) { codes.muted } else { codes.taken_back }
  waiting.after_drop(Drop { reason, at: entry.at }, @lifetime, @start)
}

// Reports what has become of each earlier notification, and packs the queue again from the rest.
fn Part.sift_queue(
  self,
  earlier: [Held],
  outlook: Outlook,
  place: Size,
  edit user: User,
  edit pool: Pool,
  edit draft: Draft,
  turn: ProofOnly<Turn>,
) {
  proved require @is_for(turn), are_read(earlier, turn, turn.waiting.size), outlook.is_for(turn, 0)
  proved require pool.is_sound(),
    user.waiting.is_in(pool),
    draft.is_sound(),
    not draft.entries.is_empty()
  proved require user.is_unreported(pool, draft, turn)
  claim user.is_reported(pool, draft, turn, 0), draft.follows(old draft, @id, place)
  claim user.waiting.follows(pool, (old user).waiting, old pool)

  user.waiting.clear(edit pool)
  for index, held in earlier {
    invariant user.waiting.follows(pool, (old user).waiting, old pool),
      draft.follows(old draft, @id, place)
    invariant user.waiting.items(pool) == turn.kept(turn.waiting[..index])
    invariant draft.late(@id) == turn.late_decisions(turn.waiting[..index]), draft.can_expire(@id)
    invariant draft.digests_of(@id) == []

    Verdict { status, reason, at } = @verdict(held, outlook, turn, proof_only(0))
    prove Verdict { status, reason, at } == turn.later_verdict(turn.waiting[index])
    if status == codes.waiting {
      proof kept_is_recent(turn, turn.waiting[..index], held.item.at)
      user.waiting.push(edit pool, held.item)
    } else {
      draft.add_late(place, @id, held.item.notification(), at, outcome_of(status, reason))
    }
  }

  // A digest's notifications have to be next to each other, so they're listed again.
  proof no_late_digest(turn, turn.waiting)
  if outlook.ending.status != codes.digested { return }
  for index, held in earlier {
    invariant draft.follows(old draft, @id, place),
      draft.late(@id) == turn.late_decisions(turn.waiting)
    invariant draft.digests_of(@id) == turn.late_digests(turn.waiting[..index]), draft.can_add(@id)

    verdict = @verdict(held, outlook, turn, proof_only(0))
    prove verdict == turn.later_verdict(turn.waiting[index])
    if verdict.status == codes.digested {
      draft.add_one_to_digest(@id, verdict.at, held.item.notification())
    }
  }
}

// Gives the entries their verdicts, and puts them in the digests and the queue.
fn Part.report(
  self,
  verdicts: [Verdict],
  share: Share,
  edit user: User,
  edit pool: Pool,
  edit draft: Draft,
  turn: ProofOnly<Turn>,
) {
  proved require @is_for(turn), verdicts.size == @entries.size == share.count
  proved require every step, verdict in verdicts { verdict == turn.verdict(step) }
  proved require pool.is_sound(), user.waiting.is_in(pool), draft.is_sound()
  proved require share.end() <= draft.entries.size == draft.outcomes.size,
    draft.entries[share.first..share.end()] == turn.entries
  proved require user.is_reported(pool, draft, turn, 0)
  claim user.is_reported(pool, draft, turn, share.count),
    are_decided(draft.entries, draft.outcomes, share, turn)
  claim user.waiting.follows(pool, (old user).waiting, old pool),
    keeps_to(share, @id, draft, old draft)
  claim draft.skipped_count == (old draft).skipped_count + skipped_count(turn.entries)

  for step, entry in @entries {
    invariant user.is_reported(pool, draft, turn, step)
    invariant user.waiting.follows(pool, (old user).waiting, old pool),
      keeps_to(share, @id, draft, old draft)

    proof one_more_step(turn, step)
    if not entry.is_notification() {
      draft.count_skipped()
      continue
    }

    Verdict { status, reason, at } = verdicts[step]
    draft.entries[share.first + step].at = at
    draft.outcomes[share.first + step] = outcome_of(status, reason)
    if status == codes.digested {
      draft.add_one_to_digest(@id, at, entry.notification())
    } else if status == codes.waiting {
      proof item_can_follow(turn, step)
      user.waiting.push(edit pool, queue.item_for(entry, reason))
    }
  }
}
