// Runs one busy user's events outside the lanes. Nearly all of such a user's notifications are held
// for the same reason as the one before, so the rules are only asked about the first of each run.

import ./batch { Batch, Entry, UserId }
import ./codes { ReasonCode, outcome_of }
import ./draft { Draft }
import ./limits { Limits }
import ./meter { Meter }
import ./policy { Span, Time }
import ./pool { Pool }
import ./queue { Item, Queue }
import ./shares { Share }
import ./user { User }
import ./verdict { Ending }

// The entries from `first` up to `end`, which were all held for this reason.
data Run { first: Size, end: Size, reason: ReasonCode }

// One user's part of a batch that began at `start`.
type Solo {
  id: UserId,
  lifetime: Span,
  share: Share,
  start: Time,

  // The runs since the last digest or visit, which haven't been reported yet.
  runs: List<Run> = [],
}

// Runs the user's share of the draft's entries, and returns their wake time.
pub fn run(
  edit user: User,
  edit pool: Pool,
  id: UserId,
  limits: Limits,
  share: Share,
  batch: Batch,
  edit draft: Draft,
) -> u32 {
  var solo = Solo { id, lifetime: limits.lifetime, share, start: batch.start }
  var since = batch.start, next = share.first
  loop {
    now = if next < share.end() { draft.entries[next].at } else { batch.until }
    due = user.meter.catch_up(limits, since, now)
    since = now
    if due <= now {
      solo.settle(Ending { status: codes.digested, at: due }, edit user, edit pool, edit draft)
    }

    if next == share.end() {
      solo.settle(Ending { status: codes.waiting, at: now }, edit user, edit pool, edit draft)
      return user.wake_time(due, limits.lifetime)
    }

    first = next
    next += 1
    kind = draft.entries[first].kind()
    reason = user.meter.arrive(limits, kind, now)
    if kind == codes.visit {
      draft.count_visit()
      solo.settle(Ending { status: codes.expired, at: now }, edit user, edit pool, edit draft)
    } else if reason.is_for_sending() {
      draft.outcomes[first] = outcome_of(codes.sent, reason)
    } else {
      next += hold_more(edit user.meter, limits, reason, now, draft.entries[next..share.end()])
      since = draft.entries[next - 1].at
      solo.runs.push(Run { first, end: next, reason })
    }
  }
}

// Holds the first of `entries` for as long as `reason`, which was given at `now`, applies to them,
// and returns how many that is.
fn hold_more(
  edit meter: Meter,
  limits: Limits,
  reason: ReasonCode,
  now: Time,
  entries: [Entry],
) -> Size {
  horizon = meter.holds_until(limits, reason, now)
  last_kind = if reason <= codes.no_allowance { codes.reply } else { codes.like }
  var count: Size = 0, through_last_reply: Size = 0
  for entry in entries {
    if entry.at >= horizon or entry.kind() > last_kind { break }
    count += 1
    through_last_reply = if entry.kind() == codes.reply { count } else { through_last_reply }
  }

  if through_last_reply > 0 { meter.hold(limits, true, entries[through_last_reply - 1].at) }
  if count > 0 { meter.hold(limits, false, entries[count - 1].at) }
  count
}

// Reports the runs, and what was waiting before them, now that their ending is known.
fn Solo.settle(edit self, ending: Ending, edit user: User, edit pool: Pool, edit draft: Draft) {
  user.end_waits(edit pool, @id, ending, @lifetime, @start, @share.first, edit draft)
  for run in @runs {
    var first = run.first
    while first < run.end and draft.entries[first].at + @lifetime <= ending.at {
      draft.entries[first].at += @lifetime
      draft.outcomes[first] = outcome_of(codes.expired, codes.too_old)
      first += 1
    }

    if first == run.end { continue }
    reason = if ending.status == codes.expired { codes.seen_in_app } else { run.reason }
    draft.outcomes[first..run.end].fill(outcome_of(ending.status, reason))
    if ending.status == codes.waiting {
      enqueue(draft.entries[first..run.end], reason, edit user.waiting, edit pool)
    } else {
      for edit entry in draft.entries[first..run.end] { entry.at = ending.at }
      if ending.status == codes.digested { draft.add_to_digest(@id, ending.at, first, run.end) }
    }
  }

  @runs.clear()
}

fn enqueue(entries: [Entry], reason: ReasonCode, edit waiting: Queue, edit pool: Pool) {
  spec items = entries.map(entry => item_for(entry, reason))
  waiting.push_many(
    edit pool,
    entries.size,
    index => item_for(entries[index], reason),
    proof_only(items),
  )
}

inline fn item_for(entry: Entry, reason: ReasonCode) -> Item {
  Item { id: entry.id, at: entry.at, tag: queue.tag_of(reason, entry.kind() == codes.reply) }
}
