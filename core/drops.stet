// Runs a user who may have notifications dropped, which the lanes and solo.stet can't do.
//
// Like the lanes, it sweeps forward to see what's held and when digests go out, and then backward
// to give each notification its verdict. Each sweep takes a fixed time for each event. A packed
// queue is read once, however many requests there are. If it's long, it then becomes a backlog, so
// that the next batch needn't read it again.

part proofs/drops

import ./backlog { Backlog, ends_with, leaves }
import ./batch { Batch }
import ./codes { KindCode, ReasonCode, outcome_of }
import ./draft { Draft }
import ./entry { Entry }
import ./intake { Notification, UserId }
import ./limits { Limits }
import ./meter { HeldBefore, Meter }
import ./mutes { Mutes }
import ./policy { Span, Time }
import ./pool { Pool }
import ./queue { Item, Queue }
import ./queues { Queues }
import ./requests { Requests, first_naming, is_named }
import ./shares { Share }
import ./solo { keeps_to }
import ./turn {
  Turn, ending_is_in_range, held_before, item_can_follow, kept_is_recent, newest_of_kind, of_kind,
  one_more_step, waiting_is_recent,
}
import ./user { User, are_decided, is_noted, skipped_count }
import ./verdict { Drop, Ending, Verdict }

// A shorter queue than this is quick enough to read, and takes far less memory while it's packed.
const min_backlog_size = 512

// A notification that was held, and the first step that would drop it.
data Held { item: Item, named_at: Size }

// What the rules said at one step.
data Step { due: u32, reason: ReasonCode }

// The next digest or visit, and its step. If it's after the last entry, that's the number of
// entries.
data Outlook { ending: Ending, step: Size }

// One user's part of a batch.
data Part {
  id: UserId,
  limits: Limits,
  share: Share,
  start: Time,
  until: Time,
  entries: List<Entry>,
  requests: Requests,

  // For each entry, its kind as the meter sees it, and the first later step that would drop it.
  kinds: List<KindCode>,
  named_at: List<Size>,
}

// Runs the user's share of the draft's entries.
pub fn run(
  edit user: User,
  edit queues: Queues,
  edit mutes: Mutes,
  id: UserId,
  limits: Limits,
  share: Share,
  batch: Batch,
  edit draft: Draft,
  turn: ProofOnly<Turn>,
) {
  proved require turn.is_valid(), turn.user == id, turn.limits == limits
  proved require turn.start == batch.start, turn.until == batch.until, turn.meter == user.meter
  proved require queues.pool.is_sound(),
    user.packed.is_in(queues.pool),
    can_report(draft, share, turn)
  proved require queues.items(share.seat, user) == turn.waiting
  proved require mutes.of(share.seat) == turn.muted
  claim has_reported(draft, old draft, share, turn),
    has_stepped(user, queues.pool, old user, old queues.pool, turn)
  claim queues.items(share.seat, user) == turn.last_waiting()
  claim queues.backlogs.keeps_others(old queues.backlogs, share.seat)
  claim turn.leaves_muted(mutes.of(share.seat)), mutes.keeps_others(old mutes, share.seat)

  entries = copy draft.entries[share.first..share.end()]
  kinds = mutes.apply(share.seat, entries, turn)
  (all_requests, named_at) = requests.index(entries, turn)
  part = Part {
    id,
    limits,
    share,
    start: batch.start,
    until: batch.until,
    entries,
    requests: all_requests,
    kinds,
    named_at,
  }

  if take queues.take_backlog(share.seat) is some(removed) {
    var backlog = removed
    has_run = part.try_backlog(edit user.meter, edit backlog, edit draft, turn)
    if has_run { return queues.put_back(share.seat, backlog, edit user) }
    backlog.pack(edit user.packed, edit queues.pool)
  }

  is_long = part.run_packed(edit user, edit queues.pool, edit draft, turn)
  if is_long and not user.packed.is_empty() {
    proof waiting_is_recent(turn, turn.entries.size)
    backlog = Backlog.unpack(edit user.packed, edit queues.pool, proof_only(turn.until))
    queues.put_back(share.seat, backlog, edit user)
  }
}

// Returns whether a long queue had to be read, and is still waiting.
fn Part.run_packed(
  self,
  edit user: User,
  edit pool: Pool,
  edit draft: Draft,
  turn: ProofOnly<Turn>,
) -> Bool {
  proved require @is_for(turn), turn.meter == user.meter, can_report(draft, @share, turn)
  proved require pool.is_sound(), user.packed.is_in(pool), user.packed.items(pool) == turn.waiting
  claim has_reported(draft, old draft, @share, turn),
    has_stepped(user, pool, old user, old pool, turn)
  claim user.packed.items(pool) == turn.last_waiting()

  // A long queue isn't read just because a notification is muted.
  can_drop = @entries.any(entry => entry.can_drop())
  earlier = if can_drop { read_queue(user.packed, pool, @requests, turn) } else { [] }
  replies = earlier.filter(each => each.item.is_reply())
  proof if turn.can_drop() { start_tracking(turn, earlier) }

  (steps, last_ending) = @sweep_forward(edit user.meter, earlier, replies, turn)
  (verdicts, outlook) = @sweep_backward(steps, last_ending, turn)

  if earlier.any(held => held.named_at < outlook.step) {
    @sift_queue(earlier, outlook, @share.first, edit user, edit pool, edit draft, turn)
  } else {
    proof none_is_dropped(turn, earlier)
    user.end_waits(
      edit pool,
      @id,
      outlook.ending,
      @limits.lifetime,
      @start,
      @share.first,
      edit draft,
      turn,
    )
  }

  @report(verdicts, edit draft, turn)
  for step, entry in @entries {
    invariant user.packed.items(pool) == turn.waiting_before(step)
    invariant user.packed.follows(pool, (old user).packed, old pool)

    proof one_more_step(turn, step)
    if still_held(entry, verdicts[step]) is some(item) {
      proof item_can_follow(turn, step)
      user.packed.push(edit pool, item)
    }
  }

  earlier.size >= min_backlog_size and outlook.ending.status == codes.waiting
}

// Runs the turn without reading more of the backlog than it has to. If there's a digest or a visit,
// all of it has to be read anyway, so this changes nothing and returns false.
fn Part.try_backlog(
  self,
  edit meter: Meter,
  edit backlog: Backlog,
  edit draft: Draft,
  turn: ProofOnly<Turn>,
) -> Bool {
  proved require @is_for(turn), turn.meter == meter, can_report(draft, @share, turn)
  proved require backlog.items() == turn.waiting
  claim if result {
    has_reported(draft, old draft, @share, turn)
      and meter == turn.last_meter()
      and backlog.items() == turn.last_waiting()
  } else {
    identical(draft, old draft) and meter == old meter and backlog.items() == turn.waiting
  }

  var next = copy meter
  (held, replies) = (@newest_in(backlog, false, turn), @newest_in(backlog, true, turn))
  (steps, last_ending) = @sweep_forward(edit next, held, replies, turn)
  (verdicts, outlook) = @sweep_backward(steps, last_ending, turn)
  if outlook.ending.status != codes.waiting { return false }

  meter = next
  @sift_backlog(outlook, edit backlog, edit draft, turn)
  @report(verdicts, edit draft, turn)
  for step, entry in @entries {
    invariant backlog.items() == turn.waiting_before(step)

    proof one_more_step(turn, step)
    if still_held(entry, verdicts[step]) is some(item) {
      proof waiting_is_recent(turn, step)
      backlog.push(item)
    }
  }

  true
}

// As much of the end of the backlog, or of its replies, as the meter could have to know of.
fn Part.newest_in(
  self,
  backlog: Backlog,
  is_for_replies: Bool,
  turn: ProofOnly<Turn>,
) -> List<Held> {
  proved require @is_for(turn), backlog.items() == turn.waiting
  claim tracks(result, turn, 0, is_for_replies)

  newest = backlog.newest(is_for_replies, @requests)
  held = newest.map(item => Held { item, named_at: @requests.first_for(item.notification()) })
  proof all_still_wait(held, newest, turn)
  held
}

inline fn still_held(entry: Entry, verdict: Verdict) -> Item? {
  is_held = entry.is_notification() and verdict.status == codes.waiting
  if is_held { queue.item_for(entry, verdict.reason) } else { none }
}

fn read_queue(
  waiting: Queue,
  pool: Pool,
  all_requests: Requests,
  turn: ProofOnly<Turn>,
) -> List<Held> {
  proved require pool.is_sound(), waiting.is_in(pool), waiting.items(pool) == turn.waiting
  proved require all_requests.start_at(turn, 0)
  claim are_read(result, turn, turn.waiting.size)

  var earlier = List<Held>()
  waiting.each(pool, (index, item) => {
    invariant are_read(earlier, turn, index)

    earlier.push(Held { item, named_at: all_requests.first_for(item.notification()) })
  })

  earlier
}

// Takes the meter to `until`. Returns each entry's step, and the ending that follows the last.
//
// `held` has what's waiting, and `replies` the replies among it. Each need only go back to one that
// no request names. They may also have some that have expired, which are only removed once they're
// the newest.
fn Part.sweep_forward(
  self,
  edit meter: Meter,
  take held: List<Held>,
  take replies: List<Held>,
  turn: ProofOnly<Turn>,
) -> (List<Step>, Ending) {
  proved require @is_for(turn), meter == turn.meter
  proved require if turn.can_drop() {
    tracks(held, turn, 0, false) and tracks(replies, turn, 0, true)
  }

  claim meter == turn.last_meter(), result.1 == turn.ending(@entries.size)
  claim are_steps(result.0, turn, @entries.size)

  (limits, until) = (@limits, @until)
  var steps = List<Step>(), since = @start
  for step, entry in @entries {
    invariant meter == turn.meter_before(step),
      since == turn.since(step),
      are_steps(steps, turn, step)
    invariant if turn.can_drop() {
      tracks(held, turn, step, false) and tracks(replies, turn, step, true)
    }

    spec before = (held, replies)
    kind = @kinds[step]
    due = meter.catch_up(limits, since, entry.at)
    reason = meter.arrive(limits, kind, entry.at)
    steps.push(Step { due, reason })
    since = entry.at
    prove due == turn.due(step), reason == turn.reason(step)

    if due <= entry.at or kind == codes.visit {
      held.clear()
      replies.clear()
    }

    if kind <= codes.reply and not reason.is_for_sending() {
      new = Held { item: queue.item_for(entry, reason), named_at: @named_at[step] }
      held.push(new)
      if kind == codes.reply { replies.push(new) }
    }

    proof if turn.can_drop() {
      go_on_tracking(before.0, held, turn, step, false)
      go_on_tracking(before.1, replies, turn, step, true)
    }

    if entry.can_drop() {
      meter.held_before = @held_before(edit held, step, turn, proof_only(false))
      meter.replies_held_before = @held_before(edit replies, step, turn, proof_only(true))
    }
  }

  due = meter.catch_up(limits, since, until)
  status = if due <= until { codes.digested } else { codes.waiting }
  (steps, Ending { status, at: min(due, until) })
}

// What the meter has to know of the newest of these that's still waiting after this step.
fn Part.held_before(
  self,
  edit held: List<Held>,
  step: Size,
  turn: ProofOnly<Turn>,
  is_for_replies: ProofOnly<Bool>,
) -> HeldBefore {
  proved require @is_for(turn), step < @entries.size, tracks(held, turn, step + 1, is_for_replies)
  claim tracks(held, turn, step + 1, is_for_replies)
  claim result == held_before(turn.queue_before(step + 1), is_for_replies)

  proof newest_of_kind(turn.queue_before(step + 1), is_for_replies)
  while held.last() is some(newest) {
    decreases held.size

    expires_at = newest.item.at + @limits.lifetime
    if newest.named_at > step and expires_at > @entries[step].at { return newest.item.at + 1 }
    _ = held.pop()
  }

  0
}

// Returns each entry's verdict, and the outlook for what earlier batches left waiting.
fn Part.sweep_backward(
  self,
  steps: [Step],
  last_ending: Ending,
  turn: ProofOnly<Turn>,
) -> (List<Verdict>, Outlook) {
  proved require @is_for(turn),
    are_steps(steps, turn, @entries.size),
    last_ending == turn.ending(@entries.size)
  claim result.0.size == @entries.size, result.1.is_for(turn, 0)
  claim every step, verdict in result.0 { verdict == turn.verdict(step) }

  var verdicts =
    List.filled(steps.size, Verdict { status: codes.sent, reason: codes.within_allowance, at: 0 })
  var outlook = Outlook { ending: last_ending, step: steps.size }
  for step, entry in reverse @entries {
    // What's held at a step shares the outlook of the steps after it, which are done.
    invariant outlook.is_for(turn, step), verdicts.size == steps.size
    invariant every later in step..steps.size { verdicts[later] == turn.verdict(later) }

    Step { due, reason } = steps[step]
    verdicts[step] = if entry.is_notification() and @kinds[step] == codes.tick {
      Verdict { status: codes.expired, reason: codes.muted, at: entry.at }
    } else if reason.is_for_sending() {
      Verdict { status: codes.sent, reason, at: entry.at }
    } else {
      held = Held { item: queue.item_for(entry, reason), named_at: @named_at[step] }
      @verdict(held, outlook, turn, proof_only(step + 1))
    }

    if due <= entry.at {
      outlook = Outlook { ending: Ending { status: codes.digested, at: due }, step }
    } else if entry.kind() == codes.visit {
      outlook = Outlook { ending: Ending { status: codes.expired, at: entry.at }, step }
    }
  }

  (verdicts, outlook)
}

// `step` is the one after it was held, or 0 if that was in an earlier batch.
fn Part.verdict(
  self,
  held: Held,
  outlook: Outlook,
  turn: ProofOnly<Turn>,
  step: ProofOnly<Int>,
) -> Verdict {
  spec notification = held.item.notification()

  proved require @is_for(turn), 0 <= step, outlook.is_for(turn, step)
  proved require held.named_at == first_naming(turn, step, notification)
  claim result == turn.fate(step, notification, Verdict {
    status: codes.waiting,
    reason: held.item.reason(),
    at: held.item.at,
  })

  proof drop_comes_first(turn, step, notification)
  waiting = Verdict { status: codes.waiting, reason: held.item.reason(), at: held.item.at }
  if held.named_at >= outlook.step {
    return waiting.after(outlook.ending, @limits.lifetime, @start)
  }

  entry = @entries[held.named_at]
  reason = if entry.request() is some(:mute(_)) { codes.muted } else { codes.taken_back }
  waiting.after_drop(Drop { reason, at: entry.at }, @limits.lifetime, @start)
}

// Reports what has become of each earlier notification, and packs the queue again from the rest.
fn Part.sift_queue(
  self,
  earlier: [Held],
  outlook: Outlook,
  place: Size,
  edit user: User,
  edit pool: Pool,
  edit draft: Draft,
  turn: ProofOnly<Turn>,
) {
  proved require @is_for(turn), are_read(earlier, turn, turn.waiting.size), outlook.is_for(turn, 0)
  proved require pool.is_sound(),
    user.packed.is_in(pool),
    draft.is_sound(),
    not draft.entries.is_empty()
  proved require user.is_unreported(pool, draft, turn)
  claim user.is_reported(pool, draft, turn, 0), draft.follows(old draft, @id, place)
  claim user.packed.follows(pool, (old user).packed, old pool)

  user.packed.clear(edit pool)
  for index, held in earlier {
    invariant user.packed.follows(pool, (old user).packed, old pool),
      draft.follows(old draft, @id, place)
    invariant user.packed.items(pool) == turn.kept(turn.waiting[..index])
    invariant draft.late(@id) == turn.late_decisions(turn.waiting[..index]), draft.can_expire(@id)
    invariant draft.digests_of(@id) == []

    Verdict { status, reason, at } = @verdict(held, outlook, turn, proof_only(0))
    prove Verdict { status, reason, at } == turn.later_verdict(turn.waiting[index])
    if status == codes.waiting {
      proof kept_is_recent(turn, turn.waiting[..index], held.item.at)
      user.packed.push(edit pool, held.item)
    } else {
      draft.add_late(place, @id, held.item.notification(), at, outcome_of(status, reason))
    }
  }

  // A digest's notifications have to be next to each other, so they're listed again.
  proof no_late_digest(turn, turn.waiting)
  if outlook.ending.status != codes.digested { return }
  for index, held in earlier {
    invariant draft.follows(old draft, @id, place),
      draft.late(@id) == turn.late_decisions(turn.waiting)
    invariant draft.digests_of(@id) == turn.late_digests(turn.waiting[..index]), draft.can_add(@id)

    verdict = @verdict(held, outlook, turn, proof_only(0))
    prove verdict == turn.later_verdict(turn.waiting[index])
    if verdict.status == codes.digested {
      draft.add_one_to_digest(@id, verdict.at, held.item.notification())
    }
  }
}

// The same for a backlog, when there's no digest or visit.
fn Part.sift_backlog(
  self,
  outlook: Outlook,
  edit backlog: Backlog,
  edit draft: Draft,
  turn: ProofOnly<Turn>,
) {
  proved require @is_for(turn), outlook.is_for(turn, 0), outlook.ending.status == codes.waiting
  proved require backlog.items() == turn.waiting, can_report(draft, @share, turn)
  claim backlog.items() == turn.waiting_before(0)
  claim is_noted(draft, turn, 0), draft.can_add(@id), draft.follows(old draft, @id, @share.first)

  ended = backlog.remove(@entries, Int(@until) - @limits.lifetime)
  proof the_rest_go_on_waiting(turn, turn.waiting)
  proof no_late_digest(turn, turn.waiting)
  for index, item in ended {
    invariant draft.follows(old draft, @id, @share.first), draft.digests_of(@id) == []
    invariant draft.late(@id) == turn.late_decisions(ended[..index]), draft.can_expire(@id)

    held = Held { item, named_at: @requests.first_for(item.notification()) }
    Verdict { status, reason, at } = @verdict(held, outlook, turn, proof_only(0))
    proof who_leaves(turn, item)
    prove Verdict { status, reason, at } == turn.later_verdict(item), status != codes.waiting
    draft.add_late(@share.first, @id, item.notification(), at, outcome_of(status, reason))
  }
}

// Gives the entries their verdicts, and puts them in the digests.
fn Part.report(self, verdicts: [Verdict], edit draft: Draft, turn: ProofOnly<Turn>) {
  proved require @is_for(turn), verdicts.size == @entries.size
  proved require every step, verdict in verdicts { verdict == turn.verdict(step) }
  proved require draft.is_sound(), has_share(draft, @share, turn)
  proved require is_noted(draft, turn, 0), draft.can_add(@id)
  claim has_reported(draft, old draft, @share, turn)

  for step, entry in @entries {
    invariant is_noted(draft, turn, step),
      draft.can_add(@id),
      keeps_to(@share, @id, draft, old draft)

    proof one_more_step(turn, step)
    if not entry.is_notification() {
      draft.count_skipped()
      continue
    }

    Verdict { status, reason, at } = verdicts[step]
    draft.entries[@share.first + step].at = at
    draft.outcomes[@share.first + step] = outcome_of(status, reason)
    if status == codes.digested { draft.add_one_to_digest(@id, at, entry.notification()) }
  }
}
