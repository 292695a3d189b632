// Runs a user who may have notifications dropped, which the lanes and solo.stet can't do.
//
// Like the lanes, it sweeps forward to see what's held and when digests go out, and then backward
// to give each notification its verdict. Each sweep takes a fixed time for each event. A packed
// queue is read once, however many requests there are. If it's long, it then becomes a backlog, so
// that the next batch needn't read it again.

part proofs/drops

import ./backlog { Backlog, ends_with, leaves }
import ./batch { Batch }
import ./codes { KindCode, ReasonCode, outcome_of }
import ./draft { Draft }
import ./entry { Entry }
import ./intake { Notification, UserId }
import ./limits { Limits }
import ./meter { HeldBefore, Meter }
import ./mutes { Mutes }
import ./policy { Span, Time }
import ./pool { Pool }
import ./queue { Item, Queue }
import ./queues { Queues }
import ./requests { Requests, first_naming, is_named }
import ./shares { Share }
import ./solo { keeps_to }
import ./turn {
  Turn, ending_is_in_range, held_before, item_can_follow, kept_is_recent, newest_of_kind, of_kind,
  one_more_step, waiting_is_recent,
}
import ./user { User, are_decided, is_noted, skipped_count }
import ./verdict { Drop, Ending, Verdict }

// A shorter queue than this is quick enough to read, and takes far less memory while it's packed.
const min_backlog_size = 512

// A notification that was held, and the first step that would drop it.
data Tracked { item: Item, named_at: Size }

// What the rules said at one step.
data Step { due: u32, reason: ReasonCode }

// The next digest or visit, and its step. If it's after the last entry, that's the number of
// entries.
data Outlook { ending: Ending, step: Size }

// What a batch has for one user, with its requests looked up.
data Job {
  id: UserId,
  limits: Limits,
  share: Share,
  start: Time,
  until: Time,
  entries: List<Entry>,
  requests: Requests,

  // For each entry, its kind as the meter sees it, and the first later step that would drop it.
  kinds: List<KindCode>,
  named_at: List<Size>,
}

// Runs the user's share of the draft's entries.
pub fn run(
  edit user: User,
  edit queues: Queues,
  edit mutes: Mutes,
  id: UserId,
  limits: Limits,
  share: Share,
  batch: Batch,
  edit draft: Draft,
  turn: ProofOnly<Turn>,
) {
  proved require turn.is_valid(), turn.user == id, turn.limits == limits
  proved require turn.start == batch.start, turn.until == batch.until, turn.meter == user.meter
  proved require queues.pool.is_sound(),
    user.packed.is_in(queues.pool),
    can_report(draft, share, turn)
  proved require queues.items(share.seat, user) == turn.waiting
  proved require mutes.of(share.seat) == turn.muted
  claim has_reported(draft, old draft, share, turn),
    has_stepped(user, queues.pool, old user, old queues.pool, turn)
  claim queues.items(share.seat, user) == turn.last_waiting()
  claim queues.backlogs.keeps_others(old queues.backlogs, share.seat)
  claim turn.leaves_muted(mutes.of(share.seat)), mutes.keeps_others(old mutes, share.seat)

  entries = copy draft.entries[share.first..share.end()]
  kinds = mutes.apply(share.seat, entries, turn)
  (all_requests, named_at) = requests.index(entries, turn)
  job = Job {
    id,
    limits,
    share,
    start: batch.start,
    until: batch.until,
    entries,
    requests: all_requests,
    kinds,
    named_at,
  }

  var backlog = queues.take_backlog(share.seat)
  (earlier, replies) = job.track_earlier(backlog, user.packed, queues.pool, turn)
  (steps, last_ending) = job.sweep_forward(edit user.meter, earlier, replies, turn)
  (verdicts, outlook) = job.sweep_backward(steps, last_ending, turn)
  job.end_waits(earlier, outlook, edit backlog, edit user, edit queues.pool, edit draft, turn)
  job.report(verdicts, edit draft, turn)
  job.enqueue(verdicts, edit backlog, edit user.packed, edit queues.pool, turn)
  if take backlog is some(left) { queues.put_back(share.seat, left, edit user) }
}

// As much of what earlier batches left waiting as the meter could have to know of, and the same of
// the replies. Here and below, the user's queue is `backlog` if there is one, and otherwise
// `packed`.
fn Job.track_earlier(
  self,
  backlog: Backlog?,
  packed: Queue,
  pool: Pool,
  turn: ProofOnly<Turn>,
) -> (List<Tracked>, List<Tracked>) {
  proved require @is_for(turn), pool.is_sound(), packed.is_in(pool)
  proved require items_in(backlog, packed, pool) == turn.waiting
  claim if turn.can_drop() {
    tracks(result.0, turn, 0, false) and tracks(result.1, turn, 0, true)
  }

  claim backlog is not none or is_read(result.0, turn)

  if backlog is some(long) {
    return (@track_newest(long, false, turn), @track_newest(long, true, turn))
  }

  earlier = @track_packed(packed, pool, turn)
  proof if turn.can_drop() { start_tracking(turn, earlier) }
  replies = earlier.filter(each => each.item.is_reply())
  (earlier, replies)
}

fn Job.track_newest(
  self,
  backlog: Backlog,
  is_for_replies: Bool,
  turn: ProofOnly<Turn>,
) -> List<Tracked> {
  proved require @is_for(turn), backlog.items() == turn.waiting
  claim tracks(result, turn, 0, is_for_replies)

  newest = backlog.newest(is_for_replies, @requests)
  tracked = newest.map(item => @track(item))
  proof all_still_wait(tracked, newest, turn)
  tracked
}

// The whole queue, unless there's no take-back or mute. So a long one isn't read just because a
// notification is muted.
fn Job.track_packed(self, packed: Queue, pool: Pool, turn: ProofOnly<Turn>) -> List<Tracked> {
  proved require @is_for(turn), pool.is_sound(), packed.is_in(pool)
  proved require packed.items(pool) == turn.waiting
  claim is_read(result, turn)

  var earlier = List<Tracked>()
  if not @entries.any(entry => entry.can_drop()) { return earlier }
  packed.each(pool, (index, item) => {
    invariant 0 <= index <= turn.waiting.size, are_tracked(earlier, turn.waiting[..index], turn)

    earlier.push(@track(item))
  })

  earlier
}

inline fn Job.track(self, item: Item) -> Tracked {
  Tracked { item, named_at: @requests.first_for(item.notification()) }
}

// Takes the meter to `until`. Returns each entry's step, and the ending that follows the last.
//
// `held` has what's waiting, and `replies` the replies among it. Each need only go back to one that
// no request names. They may also have some that have expired, which are only removed once they're
// the newest.
fn Job.sweep_forward(
  self,
  edit meter: Meter,
  take held: List<Tracked>,
  take replies: List<Tracked>,
  turn: ProofOnly<Turn>,
) -> (List<Step>, Ending) {
  proved require @is_for(turn), meter == turn.meter
  proved require if turn.can_drop() {
    tracks(held, turn, 0, false) and tracks(replies, turn, 0, true)
  }

  claim meter == turn.last_meter(), result.1 == turn.ending(@entries.size)
  claim are_steps(result.0, turn, @entries.size)

  (limits, until) = (@limits, @until)
  var steps = List<Step>(), since = @start
  for step, entry in @entries {
    invariant meter == turn.meter_before(step),
      since == turn.since(step),
      are_steps(steps, turn, step)
    invariant if turn.can_drop() {
      tracks(held, turn, step, false) and tracks(replies, turn, step, true)
    }

    spec before = (held, replies)
    kind = @kinds[step]
    due = meter.catch_up(limits, since, entry.at)
    reason = meter.arrive(limits, kind, entry.at)
    steps.push(Step { due, reason })
    since = entry.at
    prove due == turn.due(step), reason == turn.reason(step)

    if due <= entry.at or kind == codes.visit {
      held.clear()
      replies.clear()
    }

    if kind <= codes.reply and not reason.is_for_sending() {
      new = Tracked { item: queue.item_for(entry, reason), named_at: @named_at[step] }
      held.push(new)
      if kind == codes.reply { replies.push(new) }
    }

    proof if turn.can_drop() {
      go_on_tracking(before.0, held, turn, step, false)
      go_on_tracking(before.1, replies, turn, step, true)
    }

    if entry.can_drop() {
      meter.held_before = @held_before(edit held, step, turn, proof_only(false))
      meter.replies_held_before = @held_before(edit replies, step, turn, proof_only(true))
    }
  }

  due = meter.catch_up(limits, since, until)
  status = if due <= until { codes.digested } else { codes.waiting }
  (steps, Ending { status, at: min(due, until) })
}

// What the meter has to know of the newest of these that's still waiting after this step.
fn Job.held_before(
  self,
  edit held: List<Tracked>,
  step: Size,
  turn: ProofOnly<Turn>,
  is_for_replies: ProofOnly<Bool>,
) -> HeldBefore {
  proved require @is_for(turn), step < @entries.size, tracks(held, turn, step + 1, is_for_replies)
  claim tracks(held, turn, step + 1, is_for_replies)
  claim result == held_before(turn.queue_before(step + 1), is_for_replies)

  proof newest_of_kind(turn.queue_before(step + 1), is_for_replies)
  while held.last() is some(newest) {
    decreases held.size

    expires_at = newest.item.at + @limits.lifetime
    if newest.named_at > step and expires_at > @entries[step].at { return newest.item.at + 1 }
    _ = held.pop()
  }

  0
}

// Returns each entry's verdict, and the outlook for what earlier batches left waiting.
fn Job.sweep_backward(
  self,
  steps: [Step],
  last_ending: Ending,
  turn: ProofOnly<Turn>,
) -> (List<Verdict>, Outlook) {
  proved require @is_for(turn),
    are_steps(steps, turn, @entries.size),
    last_ending == turn.ending(@entries.size)
  claim result.0.size == @entries.size, result.1.is_for(turn, 0)
  claim every step, verdict in result.0 { verdict == turn.verdict(step) }

  var verdicts =
    List.filled(steps.size, Verdict { status: codes.sent, reason: codes.within_allowance, at: 0 })
  var outlook = Outlook { ending: last_ending, step: steps.size }
  for step, entry in reverse @entries {
    // What's held at a step shares the outlook of the steps after it, which are done.
    invariant outlook.is_for(turn, step), verdicts.size == steps.size
    invariant every later in step..steps.size { verdicts[later] == turn.verdict(later) }

    Step { due, reason } = steps[step]
    verdicts[step] = if entry.is_notification() and @kinds[step] == codes.tick {
      Verdict { status: codes.expired, reason: codes.muted, at: entry.at }
    } else if reason.is_for_sending() {
      Verdict { status: codes.sent, reason, at: entry.at }
    } else {
      held = Tracked { item: queue.item_for(entry, reason), named_at: @named_at[step] }
      @verdict(held, outlook, turn, proof_only(step + 1))
    }

    if due <= entry.at {
      outlook = Outlook { ending: Ending { status: codes.digested, at: due }, step }
    } else if entry.kind() == codes.visit {
      outlook = Outlook { ending: Ending { status: codes.expired, at: entry.at }, step }
    }
  }

  (verdicts, outlook)
}

// `step` is the one after it was held, or 0 if that was in an earlier batch.
inline fn Job.verdict(
  self,
  held: Tracked,
  outlook: Outlook,
  turn: ProofOnly<Turn>,
  step: ProofOnly<Int>,
) -> Verdict {
  spec notification = held.item.notification()

  proved require @is_for(turn), 0 <= step, outlook.is_for(turn, step)
  proved require held.named_at == first_naming(turn, step, notification)
  claim result == turn.fate(step, notification, Verdict {
    status: codes.waiting,
    reason: held.item.reason(),
    at: held.item.at,
  })

  proof drop_comes_first(turn, step, notification)
  waiting = Verdict { status: codes.waiting, reason: held.item.reason(), at: held.item.at }
  if held.named_at >= outlook.step {
    return waiting.after(outlook.ending, @limits.lifetime, @start)
  }

  entry = @entries[held.named_at]
  reason = if entry.request() is some(:mute(_)) { codes.muted } else { codes.taken_back }
  waiting.after_drop(Drop { reason, at: entry.at }, @limits.lifetime, @start)
}

// Takes out of the queue those from earlier batches that have stopped waiting, and reports them.
// That may change which form the queue is in.
fn Job.end_waits(
  self,
  take earlier: List<Tracked>,
  outlook: Outlook,
  edit backlog: Backlog?,
  edit user: User,
  edit pool: Pool,
  edit draft: Draft,
  turn: ProofOnly<Turn>,
) {
  proved require @is_for(turn), outlook.is_for(turn, 0), can_report(draft, @share, turn)
  proved require pool.is_sound(), user.packed.is_in(pool)
  proved require items_in(backlog, user.packed, pool) == turn.waiting
  proved require backlog is not none or is_read(earlier, turn)
  claim items_in(backlog, user.packed, pool) == turn.waiting_before(0)
  claim is_noted(draft, turn, 0), draft.can_add(@id), draft.follows(old draft, @id, @share.first)
  claim user == User { ..old user, packed: user.packed }
  claim user.packed.follows(pool, (old user).packed, old pool)

  goes_on = outlook.ending.status == codes.waiting
  if edit backlog is some(long) {
    if goes_on {
      ended = long.remove(@entries, Int(@until) - @limits.lifetime)
      proof the_rest_go_on_waiting(turn, turn.waiting)
      proof no_late_digest(turn, ended)
      prove every item in ended { turn.later_verdict(item).status != codes.waiting } by {
        who_leaves(turn, item)
      }

      tracked = ended.map(item => @track(item))
      return @sift(
        tracked,
        outlook,
        edit user.packed,
        edit pool,
        edit draft,
        turn,
        proof_only(ended),
      )
    }

    // A digest or a visit ends every wait, which is quicker to report from a packed queue.
    long.pack(edit user.packed, edit pool)
    backlog = none
    earlier = @track_packed(user.packed, pool, turn)
  }

  if earlier.any(each => each.named_at < outlook.step) {
    @sift(earlier, outlook, edit user.packed, edit pool, edit draft, turn, proof_only(turn.waiting))
  } else {
    proof none_is_dropped(turn, earlier)
    lifetime = @limits.lifetime
    user.end_waits(edit pool, @id, outlook.ending, lifetime, @start, @share.first, edit draft, turn)
  }

  if goes_on and earlier.size >= min_backlog_size {
    proof waiting_is_recent(turn, 0)
    backlog = Backlog.unpack(edit user.packed, edit pool, proof_only(turn.until))
  }
}

// Reports those of these earlier `items` that have stopped waiting, and packs the queue again from
// any that haven't.
fn Job.sift(
  self,
  earlier: [Tracked],
  outlook: Outlook,
  edit packed: Queue,
  edit pool: Pool,
  edit draft: Draft,
  turn: ProofOnly<Turn>,
  items: ProofOnly<List<Item>>,
) {
  proved require @is_for(turn), are_tracked(earlier, items, turn), outlook.is_for(turn, 0)
  proved require can_report(draft, @share, turn)
  proved require outlook.ending.status == codes.waiting or not draft.entries.is_empty()
  proved require pool.is_sound(), packed.is_in(pool)
  proved require items == turn.waiting
    or every item in items { turn.later_verdict(item).status != codes.waiting }
  claim packed.items(pool) == turn.kept(items), packed.follows(pool, old packed, old pool)
  claim draft.late(@id) == turn.late_decisions(items)
  claim draft.digests_of(@id) == turn.late_digests(items)
  claim draft.can_add(@id), draft.follows(old draft, @id, @share.first)

  packed.clear(edit pool)
  for index, each in earlier {
    invariant packed.items(pool) == turn.kept(items[..index]),
      packed.follows(pool, old packed, old pool)
    invariant draft.follows(old draft, @id, @share.first), draft.digests_of(@id) == []
    invariant draft.late(@id) == turn.late_decisions(items[..index]), draft.can_expire(@id)

    Verdict { status, reason, at } = @verdict(each, outlook, turn, proof_only(0))
    prove Verdict { status, reason, at } == turn.later_verdict(items[index])
    if status == codes.waiting {
      proof kept_is_recent(turn, items[..index], each.item.at)
      packed.push(edit pool, each.item)
    } else {
      draft.add_late(@share.first, @id, each.item.notification(), at, outcome_of(status, reason))
    }
  }

  // A digest's notifications have to be next to each other, so they're listed again.
  proof no_late_digest(turn, items)
  if outlook.ending.status != codes.digested { return }
  for index, each in earlier {
    invariant draft.follows(old draft, @id, @share.first), draft.can_add(@id)
    invariant draft.late(@id) == turn.late_decisions(items)
    invariant draft.digests_of(@id) == turn.late_digests(items[..index])

    verdict = @verdict(each, outlook, turn, proof_only(0))
    prove verdict == turn.later_verdict(items[index])
    if verdict.status == codes.digested {
      draft.add_one_to_digest(@id, verdict.at, each.item.notification())
    }
  }
}

// Gives the entries their verdicts, and puts them in the digests.
fn Job.report(self, verdicts: [Verdict], edit draft: Draft, turn: ProofOnly<Turn>) {
  proved require @is_for(turn), verdicts.size == @entries.size
  proved require every step, verdict in verdicts { verdict == turn.verdict(step) }
  proved require draft.is_sound(), has_share(draft, @share, turn)
  proved require is_noted(draft, turn, 0), draft.can_add(@id)
  claim has_reported(draft, old draft, @share, turn)

  for step, entry in @entries {
    invariant is_noted(draft, turn, step),
      draft.can_add(@id),
      keeps_to(@share, @id, draft, old draft)

    proof one_more_step(turn, step)
    if not entry.is_notification() {
      draft.count_skipped()
      continue
    }

    Verdict { status, reason, at } = verdicts[step]
    draft.entries[@share.first + step].at = at
    draft.outcomes[@share.first + step] = outcome_of(status, reason)
    if status == codes.digested { draft.add_one_to_digest(@id, at, entry.notification()) }
  }
}

// Adds the entries that are left waiting to the queue.
fn Job.enqueue(
  self,
  verdicts: [Verdict],
  edit backlog: Backlog?,
  edit packed: Queue,
  edit pool: Pool,
  turn: ProofOnly<Turn>,
) {
  proved require @is_for(turn), verdicts.size == @entries.size
  proved require every step, verdict in verdicts { verdict == turn.verdict(step) }
  proved require pool.is_sound(), packed.is_in(pool)
  proved require items_in(backlog, packed, pool) == turn.waiting_before(0)
  claim items_in(backlog, packed, pool) == turn.last_waiting()
  claim packed.follows(pool, old packed, old pool)

  for step, entry in @entries {
    invariant items_in(backlog, packed, pool) == turn.waiting_before(step)
    invariant packed.follows(pool, old packed, old pool)

    proof one_more_step(turn, step)
    Verdict { status, reason, .. } = verdicts[step]
    if not entry.is_notification() or status != codes.waiting { continue }
    item = queue.item_for(entry, reason)
    proof waiting_is_recent(turn, step)
    proof item_can_follow(turn, step)
    if edit backlog is some(long) { long.push(item) } else { packed.push(edit pool, item) }
  }
}
