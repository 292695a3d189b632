// How far a lane has got through its user's turn.

part of lanes

pub spec fn is_loaded<n>(
  lanes: Lanes<n>,
  rows: [Row<n>],
  lane: Int,
  turn: Turn,
  start: Time,
  until: Time,
) -> Bool {
  0 <= lane < n
    and turn.is_plain()
    and turn.start == start
    and turn.until == until
    and turn.entries.size <= rows.size
    and turn.since(turn.entries.size) <= until
    and lanes.is_for(lane, turn)
    and every step in 0..rows.size { has_event(rows[step], lane, turn, step) }
}

pub spec fn Lanes.is_for(self, lane: Int, turn: Turn) -> Bool {
  0 <= lane < n and @limits(lane) == turn.limits and @meter(lane) == turn.meter
}

pub spec fn has_event<n>(row: Row<n>, lane: Int, turn: Turn, step: Int) -> Bool {
  0 <= lane < n and row.kind[lane] == turn.kind(step) and row.at[lane] == turn.at(step)
}

spec fn is_before<n>(lanes: Lanes<n>, since: [Time; n], lane: Int, turn: Turn, step: Int) -> Bool {
  0 <= lane < n
    and lanes.limits(lane) == turn.limits
    and lanes.meter(lane) == turn.meter_before(step)
    and since[lane] == turn.since(step)
}

spec fn has_step<n>(row: Row<n>, lane: Int, turn: Turn, step: Int) -> Bool {
  has_event(row, lane, turn, step)
    and row.due[lane] == turn.due(step)
    and row.reason[lane] == turn.reason(step)
}

spec fn has_ended<n>(lanes: Lanes<n>, lane: Int, turn: Turn) -> Bool {
  0 <= lane < n
    and lanes.limits(lane) == turn.limits
    and lanes.meter(lane) == turn.last_meter()
    and (lanes.due[lane] == turn.due(turn.entries.size)
      or turn.due(turn.entries.size) <= turn.until)
}

spec fn is_swept_forward<n>(lanes: Lanes<n>, rows: [Row<n>], lane: Int, turn: Turn) -> Bool {
  has_ended(lanes, lane, turn)
    and turn.is_plain()
    and turn.since(turn.entries.size) <= turn.until
    and lanes.ending(lane) == turn.ending(rows.size)
    and every step in 0..rows.size { has_step(rows[step], lane, turn, step) }
}

pub spec fn has_verdict<n>(row: Row<n>, lane: Int, turn: Turn, step: Int) -> Bool {
  0 <= lane < n
    and Verdict { status: row.status[lane], reason: row.reason[lane], at: row.at[lane] }
      == turn.verdict(step)
}

pub spec fn has_run<n>(lanes: Lanes<n>, rows: [Row<n>], lane: Int, turn: Turn) -> Bool {
  lane < 64
    and has_ended(lanes, lane, turn)
    and lanes.ending(lane) == turn.ending(0)
    and has_bit(lanes.ending_lanes, lane) == (turn.ending(0).status != codes.waiting)
    and every step in 0..rows.size { has_verdict(rows[step], lane, turn, step) }
}

pub spec fn is_left_waiting<n>(row: Row<n>, lane: Int) -> Bool {
  0 <= lane < n and row.status[lane] == codes.waiting and row.kind[lane] <= codes.reply
}

pub spec fn marks_waiting<n>(row: Row<n>) -> Bool {
  every lane in 0..64 {
    has_bit(row.waiting_lanes, lane) == is_left_waiting(row, lane)
  }
}

// After the last row, a lane only has to catch up.
proof fn last_step(turn: Turn, step: Int) {
  require step >= turn.entries.size, turn.since(turn.entries.size) <= turn.until
  claim turn.meter_before(step + 1) == turn.last_meter()
  claim turn.due(step) == turn.due(turn.entries.size) or turn.due(turn.entries.size) <= turn.until
  claim turn.ending(step)
    == if turn.due(step) <= turn.until {
      Ending { status: codes.digested, at: turn.due(step) }
    } else {
      Ending { status: codes.waiting, at: turn.until }
    }

  if step > turn.entries.size { more_ticks(turn, step) }
}
