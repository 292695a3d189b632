// What a batch has to do for one user, worked out a step at a time with the rules in meter.stet.
// None of this runs. The lanes and a busy user's runs are proved to give these answers.

part proofs/turn

import ./batch { Entry, UserId }
import ./codes { KindCode, ReasonCode }
import ./limits { Limits }
import ./meter { Meter }
import ./policy { Time }
import ./queue { Item }
import ./verdict { Ending, Verdict }

// A user as they were at `start`, and their events from then to `until`.
pub spec data Turn {
  user: UserId,
  limits: Limits,
  meter: Meter,
  waiting: List<Item>,
  entries: List<Entry>,
  start: Time,
  until: Time,
}

// There's a step for each entry. Any others are ticks at `until`.
pub spec fn Turn.kind(self, step: Int) -> KindCode {
  if 0 <= step < @entries.size { @entries[step].kind() } else { codes.tick }
}

pub spec fn Turn.at(self, step: Int) -> Time {
  if 0 <= step < @entries.size { @entries[step].at } else { @until }
}

pub spec fn Turn.since(self, step: Int) -> Time {
  if step <= 0 { @start } else { @at(step - 1) }
}

pub spec fn Turn.meter_before(self, step: Int) -> Meter {
  if step <= 0 { return @meter }
  last = step - 1
  stepped(@meter_before(last), @limits, @since(last), @kind(last), @at(last))
}

// One tick takes the user to the end of the batch.
pub spec fn Turn.last_meter(self) -> Meter { @meter_before(@entries.size + 1) }

// When the next digest is due. If that's by the step's time, it goes out just before the step.
pub spec fn Turn.due(self, step: Int) -> u32 {
  @meter_before(step).digest_due(@limits, @since(step))
}

pub spec fn Turn.reason(self, step: Int) -> ReasonCode {
  reason_for(@meter_before(step), @limits, @since(step), @kind(step), @at(step))
}

// The first digest or visit from this step on.
pub spec fn Turn.ending(self, step: Int) -> Ending {
  decreases @entries.size + 1 - step

  if step > @entries.size {
    Ending { status: codes.waiting, at: @until }
  } else if @due(step) <= @at(step) {
    Ending { status: codes.digested, at: @due(step) }
  } else if @kind(step) == codes.visit {
    Ending { status: codes.expired, at: @at(step) }
  } else {
    @ending(step + 1)
  }
}

// What has become of a step's notification by the end of the batch.
pub spec fn Turn.verdict(self, step: Int) -> Verdict {
  reason = @reason(step)
  status = if reason.is_for_sending() { codes.sent } else { codes.waiting }
  Verdict { status, reason, at: @at(step) }.after(@ending(step + 1), @limits.lifetime, @start)
}

// A claim can't make a call that edits, so these two take the real steps on a copy.
pub inline fn stepped(
  meter: Meter,
  limits: Limits,
  since: Time,
  kind: KindCode,
  now: Time,
) -> Meter {
  claim never panics

  var next = copy meter
  _ = next.catch_up(limits, since, now)
  _ = next.arrive(limits, kind, now)
  next
}

pub inline fn reason_for(
  meter: Meter,
  limits: Limits,
  since: Time,
  kind: KindCode,
  now: Time,
) -> ReasonCode {
  claim never panics

  var next = copy meter
  _ = next.catch_up(limits, since, now)
  next.arrive(limits, kind, now)
}
