// Runs the rules for n users side by side, one in each lane.
//
// A sweep forward through the rows decides which events are sent or held, and when digests go out.
// A sweep backward then carries each digest or visit to the held notifications before it.

import ./codes { KindCode, ReasonCode, StatusCode }
import ./limits { Capacity, Count, Limits, not_ever }
import ./meter { Deadline, Meter }
import ./policy { Refill, Span, Time, TimeOfDay }
import ./verdict { Ending, Verdict }

// One event for each lane. The caller sets `kind` and `at`, and the sweeps leave the event's
// verdict in `status`, `reason` and `at`.
pub data Row<n> {
  kind: [KindCode; n],
  at: [Time; n],
  status: [StatusCode; n],
  reason: [ReasonCode; n],

  // When the next digest was due, just before this event.
  due: [u32; n],

  // A bit for each lane whose event is a notification that's left waiting.
  waiting_lanes: u64 = 0,
}

pub fn Row.ticks(at: Time) -> Row<n> {
  Row {
    kind: [codes.tick; n],
    at: [at; n],
    status: [codes.sent; n],
    reason: [codes.within_allowance; n],
    due: [not_ever; n],
  }
}

pub inline fn Row.clear(edit self, at: Time) {
  @kind = [codes.tick; n]
  @at = [at; n]
}

// A Limits, a Meter and an Ending for each lane, with a vector for each of their fields.
pub type Lanes<n> {
  quiet_shift: [TimeOfDay; n] = [0; n],
  quiet_length: [TimeOfDay; n] = [0; n],
  refill: [Refill; n] = [1; n],
  capacity: [Capacity; n] = [0; n],
  like_capacity: [Capacity; n] = [0; n],
  patience: [Count; n] = [0; n],
  first_pause: [Span; n] = [0; n],
  longest_pause: [Span; n] = [0; n],
  lifetime: [Span; n] = [0; n],
  full_at: [Deadline; n] = [0; n],
  last_buzz: [Time; n] = [0; n],
  ignored: [Count; n] = [0; n],
  waiting_until: [Deadline; n] = [0; n],
  reply_waiting_until: [Deadline; n] = [0; n],
  ending_status: [StatusCode; n] = [codes.waiting; n],
  ending_at: [Time; n] = [0; n],

  // After a run, when each lane's next digest is due, and a bit for each that had a digest or a
  // visit.
  pub readonly due: [u32; n] = [0; n],
  pub readonly ending_lanes: u64 = 0,
}

pub fn Lanes.new() -> Lanes<n> { Lanes {} }

// Runs a batch that began at `start` and ends at `until`. Each lane's events have to be in order.
// If it has fewer than there are rows, the rest have to be ticks at `until`.
pub simd fn Lanes.run(edit self, edit rows: [Row<n>], start: Time, until: Time) {
  // The vectors of a local copy can stay in registers.
  var lanes = self
  lanes.sweep_forward(edit rows, start, until)
  lanes.sweep_backward(edit rows, start)
  self = lanes
}

inline fn Lanes.sweep_forward(edit self, edit rows: [Row<n>], start: Time, until: Time) {
  var since = [start; n]
  for edit row in rows {
    for lane in 0..n {
      limits = @limits(lane)
      now = row.at[lane]
      var meter = @meter(lane)
      row.due[lane] = meter.catch_up(limits, since[lane], now)
      row.reason[lane] = meter.arrive(limits, row.kind[lane], now)
      @set_meter(lane, meter)
      since[lane] = now
    }
  }

  for lane in 0..n {
    var meter = @meter(lane)
    due = meter.catch_up(@limits(lane), since[lane], until)
    @set_meter(lane, meter)
    @due[lane] = due
    @ending_status[lane] = if due <= until { codes.digested } else { codes.waiting }
    @ending_at[lane] = min(due, until)
  }
}

inline fn Lanes.sweep_backward(edit self, edit rows: [Row<n>], start: Time) {
  for index in reverse 0..rows.size {
    edit row = rows[index]
    for lane in 0..n {
      now = row.at[lane]
      reason = row.reason[lane]
      status = if reason.is_for_sending() { codes.sent } else { codes.waiting }

      var ending = @ending(lane)
      verdict = Verdict { status, reason, at: now }.after(ending, @lifetime[lane], start)
      if row.kind[lane] == codes.visit { ending = Ending { status: codes.expired, at: now } }
      if row.due[lane] <= now {
        ending = Ending { status: codes.digested, at: row.due[lane] }
      }

      row.status[lane] = verdict.status
      row.reason[lane] = verdict.reason
      row.at[lane] = verdict.at
      @ending_status[lane] = ending.status
      @ending_at[lane] = ending.at
    }

    var waiting_lanes: u32 = 0
    for lane in 0..n {
      is_waiting = (row.status[lane] == codes.waiting) & (row.kind[lane] <= codes.reply)
      waiting_lanes |= if is_waiting { u32(1) << lane } else { 0 }
    }

    row.waiting_lanes = waiting_lanes
  }

  var ending_lanes: u32 = 0
  for lane in 0..n {
    ending_lanes |= if @ending_status[lane] != codes.waiting { u32(1) << lane } else { 0 }
  }

  @ending_lanes = ending_lanes
}

// After a run, this is the batch's first ending, which applies to what earlier batches left
// waiting.
pub inline fn Lanes.ending(self, lane: Size) -> Ending {
  Ending { status: @ending_status[lane], at: @ending_at[lane] }
}

pub inline fn Lanes.lifetime_in(self, lane: Size) -> Span { @lifetime[lane] }

inline fn Lanes.limits(self, lane: Size) -> Limits {
  Limits {
    quiet_shift: @quiet_shift[lane],
    quiet_length: @quiet_length[lane],
    refill: @refill[lane],
    capacity: @capacity[lane],
    like_capacity: @like_capacity[lane],
    patience: @patience[lane],
    first_pause: @first_pause[lane],
    longest_pause: @longest_pause[lane],
    lifetime: @lifetime[lane],
  }
}

pub inline fn Lanes.set_limits(edit self, lane: Size, limits: Limits) {
  @quiet_shift[lane] = limits.quiet_shift
  @quiet_length[lane] = limits.quiet_length
  @refill[lane] = limits.refill
  @capacity[lane] = limits.capacity
  @like_capacity[lane] = limits.like_capacity
  @patience[lane] = limits.patience
  @first_pause[lane] = limits.first_pause
  @longest_pause[lane] = limits.longest_pause
  @lifetime[lane] = limits.lifetime
}

pub inline fn Lanes.meter(self, lane: Size) -> Meter {
  Meter {
    full_at: @full_at[lane],
    last_buzz: @last_buzz[lane],
    ignored: @ignored[lane],
    waiting_until: @waiting_until[lane],
    reply_waiting_until: @reply_waiting_until[lane],
  }
}

pub inline fn Lanes.set_meter(edit self, lane: Size, meter: Meter) {
  @full_at[lane] = meter.full_at
  @last_buzz[lane] = meter.last_buzz
  @ignored[lane] = meter.ignored
  @waiting_until[lane] = meter.waiting_until
  @reply_waiting_until[lane] = meter.reply_waiting_until
}
