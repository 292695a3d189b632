// Runs the rules for n users side by side, one in each lane.
//
// A sweep forward through the rows decides which events are sent or held, and when digests go out.
// A sweep backward then carries each digest or visit to the held notifications before it.

part proofs/lanes

import ./codes { KindCode, ReasonCode, StatusCode }
import ./limits { Capacity, Count, Limits, not_ever }
import ./meter { Deadline, HeldBefore, Meter }
import ./policy { Refill, Span, Time, TimeOfDay }
import ./turn { Turn, more_ticks }
import ./verdict { Ending, Verdict }

// One event for each lane. The caller sets `kind` and `at`, and the sweeps leave the event's
// verdict in `status`, `reason` and `at`.
pub data Row<n> {
  kind: [KindCode; n],
  at: [Time; n],
  status: [StatusCode; n],
  reason: [ReasonCode; n],

  // When the next digest was due, just before this event.
  due: [u32; n],

  // A bit for each lane whose event is a notification that's left waiting.
  waiting_lanes: u64 = 0,
}

pub fn Row.ticks(at: Time) -> Row<n> {
  Row {
    kind: [codes.tick; n],
    at: [at; n],
    status: [codes.sent; n],
    reason: [codes.within_allowance; n],
    due: [not_ever; n],
  }
}

pub inline fn Row.clear(edit self, at: Time) {
  @kind = [codes.tick; n]
  @at = [at; n]
}

// A Limits, a Meter and an Ending for each lane, with a vector for each of their fields.
pub type Lanes<n> {
  quiet_shift: [TimeOfDay; n] = [0; n],
  quiet_length: [TimeOfDay; n] = [0; n],
  resume_time: [Time; n] = [0; n],
  refill: [Refill; n] = [1; n],
  capacity: [Capacity; n] = [0; n],
  like_capacity: [Capacity; n] = [0; n],
  patience: [Count; n] = [0; n],
  first_pause: [Span; n] = [0; n],
  longest_pause: [Span; n] = [0; n],
  lifetime: [Span; n] = [0; n],
  full_at: [Deadline; n] = [0; n],
  last_buzz: [Time; n] = [0; n],
  ignored: [Count; n] = [0; n],
  held_before: [HeldBefore; n] = [0; n],
  replies_held_before: [HeldBefore; n] = [0; n],
  ending_status: [StatusCode; n] = [codes.waiting; n],
  ending_at: [Time; n] = [0; n],

  // After a run, when each lane's next digest is due, and a bit for each that had a digest or a
  // visit.
  pub readonly due: [u32; n] = [0; n],
  pub readonly ending_lanes: u64 = 0,
}

pub fn Lanes.new() -> Lanes<n> { Lanes {} }

fn no_turns() -> ProofOnly<List<Turn>> { proof_only([]) }

// Runs a batch that began at `start` and ends at `until`. Each lane's events have to be in order.
// If it has fewer than there are rows, the rest have to be ticks at `until`.
// `turns` are those that the first lanes have been given.
pub simd fn Lanes.run(
  edit self,
  edit rows: [Row<n>],
  start: Time,
  until: Time,
  turns: ProofOnly<List<Turn>> = no_turns(),
) {
  proved require turns.size <= n <= 32
  proved require every lane, turn in turns { is_loaded(self, rows, lane, turn, start, until) }
  claim every lane, turn in turns { has_run(self, rows, lane, turn) }
  claim every lane in 0..n {
    every index in 0..rows.size { rows[index].kind[lane] == (old rows)[index].kind[lane] }
  }

  claim every row in rows { marks_waiting(row) }

  // The vectors of a local copy can stay in registers.
  var lanes = self
  lanes.sweep_forward(edit rows, start, until, turns)
  lanes.sweep_backward(edit rows, start, turns)
  self = lanes
}

inline fn Lanes.sweep_forward(
  edit self,
  edit rows: [Row<n>],
  start: Time,
  until: Time,
  turns: ProofOnly<List<Turn>>,
) {
  proved require turns.size <= n
  proved require every lane, turn in turns { is_loaded(self, rows, lane, turn, start, until) }
  claim every lane, turn in turns { is_swept_forward(self, rows, lane, turn) }
  claim every index in 0..rows.size { rows[index].kind == (old rows)[index].kind }

  var since = [start; n]
  for step, edit row in rows {
    invariant every each, turn in turns { is_before(self, since, each, turn, step) }
    invariant every each, turn in turns {
      every index in 0..step { has_step(rows[index], each, turn, index) }
    }

    for lane in 0..n {
      invariant every each, turn in turns {
        is_before(self, since, each, turn, step + Int(each < lane))
      }

      invariant every each, turn in turns {
        if each < lane { has_step(row, each, turn, step) }
      }

      limits = @limits(lane)
      now = row.at[lane]
      var meter = @meter(lane)
      row.due[lane] = meter.catch_up(limits, since[lane], now)
      row.reason[lane] = meter.arrive(limits, row.kind[lane], now)
      @set_meter(lane, meter)
      since[lane] = now
    }
  }

  for lane in 0..n {
    invariant every each, turn in turns {
      if each < lane {
        has_ended(self, each, turn) and @ending(each) == turn.ending(rows.size)
      } else {
        is_before(self, since, each, turn, rows.size)
      }
    }

    proof if lane < turns.size { last_step(turns[lane], rows.size) }
    var meter = @meter(lane)
    due = meter.catch_up(@limits(lane), since[lane], until)
    @set_meter(lane, meter)
    @due[lane] = due
    @ending_status[lane] = if due <= until { codes.digested } else { codes.waiting }
    @ending_at[lane] = min(due, until)
  }
}

inline fn Lanes.sweep_backward(
  edit self,
  edit rows: [Row<n>],
  start: Time,
  turns: ProofOnly<List<Turn>>,
) {
  proved require turns.size <= n <= 32
  proved require every lane, turn in turns {
    is_swept_forward(self, rows, lane, turn) and turn.start == start
  }

  claim every lane, turn in turns { has_run(self, rows, lane, turn) }
  claim every index in 0..rows.size { rows[index].kind == (old rows)[index].kind }
  claim every row in rows { marks_waiting(row) }

  for index in reverse 0..rows.size {
    invariant every step in 0..index { rows[step] == (old rows)[step] }
    invariant every step in index..rows.size {
      rows[step].kind == (old rows)[step].kind and marks_waiting(rows[step])
    }

    invariant every each, turn in turns { @ending(each) == turn.ending(index) }

    edit row = rows[index]
    for lane in 0..n {
      invariant every each, turn in turns {
        if each < lane {
          @ending(each) == turn.ending(index) and has_verdict(row, each, turn, index)
        } else {
          @ending(each) == turn.ending(index + 1) and has_step(row, each, turn, index)
        }
      }

      proof if lane < turns.size and index > turns[lane].entries.size {
        more_ticks(turns[lane], index)
      }

      now = row.at[lane]
      reason = row.reason[lane]
      status = if reason.is_for_sending() { codes.sent } else { codes.waiting }

      var ending = @ending(lane)
      verdict = Verdict { status, reason, at: now }.after(ending, @lifetime[lane], start)
      if row.kind[lane] == codes.visit { ending = Ending { status: codes.expired, at: now } }
      if row.due[lane] <= now {
        ending = Ending { status: codes.digested, at: row.due[lane] }
      }

      row.status[lane] = verdict.status
      row.reason[lane] = verdict.reason
      row.at[lane] = verdict.at
      @ending_status[lane] = ending.status
      @ending_at[lane] = ending.at
    }

    var waiting_lanes: u32 = 0
    for lane in 0..n {
      invariant every each in 0..64 {
        has_bit(waiting_lanes, each) == (each < lane and is_left_waiting(row, each))
      }

      is_waiting = (row.status[lane] == codes.waiting) & (row.kind[lane] <= codes.reply)
      waiting_lanes |= if is_waiting { u32(1) << lane } else { 0 }
    }

    row.waiting_lanes = waiting_lanes
  }

  var ending_lanes: u32 = 0
  for lane in 0..n {
    invariant every each in 0..64 {
      has_bit(ending_lanes, each) == (each < lane and @ending_status[each] != codes.waiting)
    }

    ending_lanes |= if @ending_status[lane] != codes.waiting { u32(1) << lane } else { 0 }
  }

  @ending_lanes = ending_lanes
}

// After a run, this is the batch's first ending, which applies to what earlier batches left
// waiting.
pub inline fn Lanes.ending(self, lane: Size) -> Ending {
  Ending { status: @ending_status[lane], at: @ending_at[lane] }
}

pub inline fn Lanes.lifetime_in(self, lane: Size) -> Span {
  require lane < n

  @lifetime[lane]
}

inline fn Lanes.limits(self, lane: Size) -> Limits {
  Limits {
    quiet_shift: @quiet_shift[lane],
    quiet_length: @quiet_length[lane],
    resume_time: @resume_time[lane],
    refill: @refill[lane],
    capacity: @capacity[lane],
    like_capacity: @like_capacity[lane],
    patience: @patience[lane],
    first_pause: @first_pause[lane],
    longest_pause: @longest_pause[lane],
    lifetime: @lifetime[lane],
  }
}

pub inline fn Lanes.set_limits(edit self, lane: Size, limits: Limits) {
  require lane < n

  @quiet_shift[lane] = limits.quiet_shift
  @quiet_length[lane] = limits.quiet_length
  @resume_time[lane] = limits.resume_time
  @refill[lane] = limits.refill
  @capacity[lane] = limits.capacity
  @like_capacity[lane] = limits.like_capacity
  @patience[lane] = limits.patience
  @first_pause[lane] = limits.first_pause
  @longest_pause[lane] = limits.longest_pause
  @lifetime[lane] = limits.lifetime
}

pub inline fn Lanes.meter(self, lane: Size) -> Meter {
  Meter {
    full_at: @full_at[lane],
    last_buzz: @last_buzz[lane],
    ignored: @ignored[lane],
    held_before: @held_before[lane],
    replies_held_before: @replies_held_before[lane],
  }
}

pub inline fn Lanes.set_meter(edit self, lane: Size, meter: Meter) {
  @full_at[lane] = meter.full_at
  @last_buzz[lane] = meter.last_buzz
  @ignored[lane] = meter.ignored
  @held_before[lane] = meter.held_before
  @replies_held_before[lane] = meter.replies_held_before
}
