// Runs one busy user's events outside the lanes. Nearly all of such a user's notifications are held
// for the same reason as the one before, so the rules are only asked about the first of each run.

import ./batch { Entry, UserId }
import ./codes { ReasonCode }
import ./limits { Limits }
import ./meter { Meter }
import ./policy { Time }
import ./pool { Pool }
import ./queue { Item }
import ./report { Decision, Draft }
import ./user { User }
import ./verdict { Ending }

// The entries from `first` up to `end`, which were all sent, or all held, for this reason.
data Run { first: Size, end: Size, reason: ReasonCode }

// One user's part of a batch that began at `start`.
type Solo {
  id: UserId,
  limits: Limits,
  entries: [Entry],
  start: Time,

  // The runs since the last digest or visit, which haven't been reported yet.
  runs: List<Run> = [],
}

// Runs a batch that began at `start` and ends at `until`, and returns the user's wake time.
pub fn run(
  edit user: User,
  edit pool: Pool,
  id: UserId,
  limits: Limits,
  entries: [Entry],
  start: Time,
  until: Time,
  edit draft: Draft,
) -> u32 {
  var solo = Solo { id, limits, entries, start }, since = start, next = 0
  loop {
    now = entries.get(next)?.at else until
    due = user.meter.catch_up(limits, since, now)
    if due <= now {
      solo.settle(Ending { status: codes.digested, at: due }, edit user, edit pool, edit draft)
    }

    if next == entries.size {
      solo.settle(Ending { status: codes.waiting, at: until }, edit user, edit pool, edit draft)
      return user.wake_time(due, limits.lifetime)
    }

    first = next
    next += 1
    reason = user.meter.arrive(limits, entries[first].kind(), now)
    if entries[first].kind() == codes.visit {
      solo.settle(Ending { status: codes.expired, at: now }, edit user, edit pool, edit draft)
    } else {
      if not reason.is_for_sending() {
        next += hold_more(edit user.meter, limits, reason, now, entries[next..])
      }

      solo.runs.push(Run { first, end: next, reason })
    }

    since = entries[next - 1].at
  }
}

// Holds the first of `entries` for as long as `reason`, which was given at `now`, applies to them,
// and returns how many that is.
fn hold_more(
  edit meter: Meter,
  limits: Limits,
  reason: ReasonCode,
  now: Time,
  entries: [Entry],
) -> Size {
  horizon = meter.holds_until(limits, reason, now)
  last_kind = if reason <= codes.no_allowance { codes.reply } else { codes.like }
  var count: Size = 0, through_last_reply: Size = 0
  for entry in entries {
    if entry.at >= horizon or entry.kind() > last_kind { break }
    count += 1
    through_last_reply = if entry.kind() == codes.reply { count } else { through_last_reply }
  }

  if through_last_reply > 0 { meter.hold(limits, true, entries[through_last_reply - 1].at) }
  if count > 0 { meter.hold(limits, false, entries[count - 1].at) }
  count
}

// Reports the runs, and what was waiting before them, now that their ending is known.
fn Solo.settle(edit self, ending: Ending, edit user: User, edit pool: Pool, edit draft: Draft) {
  id = @id
  lifetime = @limits.lifetime
  user.end_waits(edit pool, id, ending, lifetime, @start, edit draft)
  for run in @runs {
    reason = run.reason.reason()
    var rest = @entries[run.first..run.end]
    if run.reason.is_for_sending() {
      draft.decide(Decision { id: rest[0].id, user: id, at: rest[0].at, status: :sent, reason })
      continue
    }

    while rest.first() is some(entry) and entry.at + lifetime <= ending.at {
      at = entry.at + lifetime
      draft.decide(Decision { id: entry.id, user: id, at, status: :expired, reason: :too_old })
      rest = rest[1..]
    }

    at = ending.at
    if ending.status == codes.waiting {
      for entry in rest {
        draft.decide(Decision { id: entry.id, user: id, at: entry.at, status: :waiting, reason })
      }

      user.waiting.push_many(edit pool, rest.size, index => {
        entry = rest[index]
        Item {
          id: entry.id,
          at: entry.at,
          tag: queue.tag_of(run.reason, entry.kind() == codes.reply),
        }
      })
    } else if ending.status == codes.expired {
      for entry in rest {
        draft.decide(Decision {
          id: entry.id,
          user: id,
          at,
          status: :expired,
          reason: :seen_in_app,
        })
      }
    } else if not rest.is_empty() {
      for entry in rest { draft.digest(entry.id, id, at, reason) }
      draft.close_digest(id, at)
    }
  }

  @runs.clear()
}
