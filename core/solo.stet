// Runs one busy user's events outside the lanes. Nearly all of such a user's notifications are held
// for the same reason as the one before, so the rules are only asked about the first of each run.

part proofs/solo

import ./batch { Batch }
import ./codes { Outcome, ReasonCode, outcome_of }
import ./draft { Draft }
import ./entry { Entry, notifications_in }
import ./intake { UserId }
import ./limits { Limits }
import ./meter { Meter }
import ./policy { Span, Time }
import ./pool { Pool }
import ./queue { Queue, describe, is_recent, items_for }
import ./shares { Share }
import ./turn {
  Turn, all_digested, all_held, last_due, none_digested, none_held, one_more_step,
  waiting_is_recent, with_more,
}
import ./user { User, is_decided, skipped_count }
import ./verdict { Ending, Verdict }

// The entries from `first` up to `end`, which were all held for this reason.
data Run { first: Size, end: Size, reason: ReasonCode }

// One user's part of a batch that began at `start`.
type Solo {
  id: UserId,
  lifetime: Span,
  share: Share,
  start: Time,

  // The runs since the last digest or visit, which haven't been reported yet.
  runs: List<Run> = [],
}

// Runs the user's share of the draft's entries, and returns their wake time.
pub fn run(
  edit user: User,
  edit pool: Pool,
  id: UserId,
  limits: Limits,
  share: Share,
  batch: Batch,
  edit draft: Draft,
  turn: ProofOnly<Turn>,
) -> u32 {
  proved require turn.is_plain(), turn.user == id, turn.limits == limits, limits.has_whole_buzzes()
  proved require turn.start == batch.start, turn.until == batch.until, turn.meter == user.meter
  proved require pool.is_sound(),
    user.packed.is_in(pool),
    draft.is_sound(),
    user.is_unreported(pool, draft, turn)
  proved require share.end() <= draft.entries.size == draft.outcomes.size,
    draft.entries[share.first..share.end()] == turn.entries
  claim user.has_had(turn, pool, draft, share), result == user.wake_time_from(limits, batch.until)
  claim user.packed.follows(pool, (old user).packed, old pool), user.policy == (old user).policy
  claim keeps_to(share, id, draft, old draft)
  claim draft.skipped_count == (old draft).skipped_count + skipped_count(turn.entries)

  var solo = Solo { id, lifetime: limits.lifetime, share, start: batch.start }
  var since: Time = batch.start, next: Size = share.first
  spec var settled = 0
  loop {
    invariant solo.is_for(turn),
      solo.share == share,
      0 <= settled <= next - share.first <= share.count
    invariant user.meter == turn.meter_before(next - share.first),
      since == turn.since(next - share.first)
    invariant user.packed.follows(pool, (old user).packed, old pool),
      keeps_to(share, id, draft, old draft)
    invariant draft.skipped_count
      == (old draft).skipped_count + skipped_count(turn.entries[..next - share.first])
    invariant is_decided_up_to(
      draft.entries,
      draft.outcomes,
      share,
      turn,
      settled,
      next - share.first,
    )
    invariant covers(solo.runs, share, turn, settled, next - share.first)
    invariant can_settle(
      user,
      pool,
      draft,
      turn,
      settled,
      next - share.first,
      turn.ending(next - share.first),
    )
    decreases share.end() - next

    spec step = next - share.first
    now = if next < share.end() { draft.entries[next].at } else { batch.until }
    due = user.meter.catch_up(limits, since, now)
    prove now == turn.at(step), due == turn.due(step)
    since = now
    if due <= now {
      solo.settle(
        Ending { status: codes.digested, at: due },
        edit user,
        edit pool,
        edit draft,
        turn,
        proof_only(settled),
        proof_only(step),
      )
      spec settled = step
    }

    if next == share.end() {
      prove user.meter == turn.last_meter()
      solo.settle(
        Ending { status: codes.waiting, at: now },
        edit user,
        edit pool,
        edit draft,
        turn,
        proof_only(settled),
        proof_only(step),
      )
      proof last_due(turn)
      proof describe(user.packed, pool)
      return user.wake_time(due, limits.lifetime)
    }

    first = next
    next += 1
    kind = draft.entries[first].kind()
    reason = user.meter.arrive(limits, kind, now)
    prove kind == turn.kind(step),
      reason == turn.reason(step),
      user.meter == turn.meter_before(step + 1)
    if kind == codes.visit {
      draft.count_skipped()
      solo.settle(
        Ending { status: codes.expired, at: now },
        edit user,
        edit pool,
        edit draft,
        turn,
        proof_only(settled),
        proof_only(step),
      )
      proof one_more_step(turn, step)
      spec settled = step + 1
    } else if reason.is_for_sending() {
      draft.outcomes[first] = outcome_of(codes.sent, reason)
    } else {
      next += hold_more(
        edit user.meter,
        limits,
        reason,
        now,
        draft.entries[next..share.end()],
        turn,
        proof_only(step + 1),
      )
      proof one_more_run(solo.runs, share, turn, settled, Run { first, end: next, reason })
      since = draft.entries[next - 1].at
      solo.runs.push(Run { first, end: next, reason })
    }
  }
}

// Holds the first of `entries` for as long as `reason`, which was given at `now`, applies to them,
// and returns how many that is.
fn hold_more(
  edit meter: Meter,
  limits: Limits,
  reason: ReasonCode,
  now: Time,
  entries: [Entry],
  turn: ProofOnly<Turn>,
  first: ProofOnly<Int>,
) -> Size {
  proved require turn.is_plain(), turn.limits == limits, limits.has_whole_buzzes()
  proved require 1 <= first <= turn.entries.size, entries == turn.entries[first..]
  proved require meter == turn.meter_before(first),
    now == turn.at(first - 1),
    is_held_for(turn, first - 1, reason)
  claim result <= entries.size, meter == turn.meter_before(first + result)
  claim every step in first..first + result {
    is_held_for(turn, step, reason) and turn.due(step) > turn.at(step)
  }

  horizon = meter.holds_until(limits, reason, now)
  last_kind = if reason <= codes.no_allowance { codes.reply } else { codes.like }
  var count: Size = 0, through_last_reply: Size = 0
  for index, entry in entries {
    invariant through_last_reply <= count == index
    invariant every step in first..first + count {
      is_held_for(turn, step, reason) and turn.due(step) > turn.at(step)
    }

    invariant turn.meter_before(first + count)
      == after_holding(meter, entries, count, through_last_reply)

    // Holding one more doesn't move the horizon, so it only has to be worked out once.
    invariant horizon
      == turn.meter_before(first + count).holds_until(limits, reason, turn.at(first + count - 1))

    if entry.at >= horizon or entry.kind() > last_kind { break }
    proof run_goes_on(turn, first + count, reason)
    count += 1
    through_last_reply = if entry.is_reply() { count } else { through_last_reply }
  }

  if through_last_reply > 0 { meter.hold(true, entries[through_last_reply - 1].at) }
  if count > 0 { meter.hold(false, entries[count - 1].at) }
  count
}

// Reports the runs, and what was waiting before them, now that their ending is known.
fn Solo.settle(
  edit self,
  ending: Ending,
  edit user: User,
  edit pool: Pool,
  edit draft: Draft,
  turn: ProofOnly<Turn>,
  from: ProofOnly<Int>,
  to: ProofOnly<Int>,
) {
  proved require @is_for(turn),
    0 <= from <= to <= @share.count,
    covers(@runs, @share, turn, from, to)
  proved require pool.is_sound(), user.packed.is_in(pool), draft.is_sound()
  proved require is_decided_up_to(draft.entries, draft.outcomes, @share, turn, from, to)
  proved require can_settle(user, pool, draft, turn, from, to, ending)
  claim @runs.is_empty(), user.is_reported(pool, draft, turn, to)
  claim is_decided_up_to(draft.entries, draft.outcomes, @share, turn, to, to)
  claim user.packed.follows(pool, (old user).packed, old pool),
    keeps_to(@share, @id, draft, old draft)
  claim ending.status == codes.waiting or user.packed.is_empty()

  user.end_waits(edit pool, @id, ending, @lifetime, @start, @share.first, edit draft, turn)
  for index, run in @runs {
    invariant from <= settled_by(@runs[..index], @share, from) <= to
    invariant user.is_reported(pool, draft, turn, settled_by(@runs[..index], @share, from))
    invariant is_decided_up_to(
      draft.entries,
      draft.outcomes,
      @share,
      turn,
      settled_by(@runs[..index], @share, from),
      to,
    )
    invariant user.packed.follows(pool, (old user).packed, old pool),
      keeps_to(@share, @id, draft, old draft)

    proof skip_sent(turn, settled_by(@runs[..index], @share, from), run.first - @share.first)
    @settle_run(run, ending, edit user, edit pool, edit draft, turn, to)
  }

  @runs.clear()
}

inline fn Solo.settle_run(
  self,
  run: Run,
  ending: Ending,
  edit user: User,
  edit pool: Pool,
  edit draft: Draft,
  turn: ProofOnly<Turn>,
  to: ProofOnly<Int>,
) {
  spec from = run.first - @share.first
  spec end = run.end - @share.first
  proved require @is_for(turn), 0 <= from < end <= to <= @share.count, is_run(run, @share, turn)
  proved require every step in from..end { turn.ending(step + 1) == ending }
  proved require pool.is_sound(),
    user.packed.is_in(pool),
    draft.is_sound(),
    user.is_reported(pool, draft, turn, from)
  proved require is_decided_up_to(draft.entries, draft.outcomes, @share, turn, from, to)
  claim user.is_reported(pool, draft, turn, end)
  claim is_decided_up_to(draft.entries, draft.outcomes, @share, turn, end, to)
  claim user.packed.follows(pool, (old user).packed, old pool),
    keeps_to(@share, @id, draft, old draft)
  claim ending.status == codes.waiting or user.packed == (old user).packed

  var first = run.first
  while first < run.end and draft.entries[first].at + @lifetime <= ending.at {
    invariant is_decided_up_to(
      draft.entries,
      draft.outcomes,
      @share,
      turn,
      first - @share.first,
      to,
    )

    draft.entries[first].at += @lifetime
    draft.outcomes[first] = outcome_of(codes.expired, codes.too_old)
    first += 1
  }

  spec cut = first - @share.first
  proof none_digested(turn, from, cut)
  proof none_held(turn, from, cut)
  if first == run.end { return }
  reason = if ending.status == codes.expired { codes.seen_in_app } else { run.reason }
  prove draft.entries[first..run.end] == turn.entries[cut..end]
  proof rest_of_run(turn, cut, end, ending, run.reason)
  draft.outcomes[first..run.end].fill(outcome_of(ending.status, reason))
  if ending.status == codes.waiting {
    proof waiting_is_recent(turn, end)
    enqueue(
      draft.entries[first..run.end],
      reason,
      edit user.packed,
      edit pool,
      proof_only(turn.until),
    )
  } else {
    for edit entry in draft.entries[first..run.end] { entry.at = ending.at }

    prove notifications_in(draft.entries[first..run.end])
      == notifications_in(turn.entries[cut..end])
    if ending.status == codes.digested { draft.add_to_digest(@id, ending.at, first, run.end) }
  }
}

fn enqueue(
  entries: [Entry],
  reason: ReasonCode,
  edit waiting: Queue,
  edit pool: Pool,
  now: ProofOnly<Time>,
) {
  proved require pool.is_sound(),
    waiting.is_in(pool),
    codes.quiet_hours <= reason <= codes.backing_off
  proved require is_recent(waiting.items(pool) + items_for(entries, reason), now)
  claim waiting.follows(pool, old waiting, old pool)
  claim waiting.items(pool) == (old waiting).items(old pool) + items_for(entries, reason)

  waiting.push_many(edit pool, entries, reason)
}
