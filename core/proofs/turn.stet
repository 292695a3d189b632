part of turn

// A lane may take more ticks than one, which changes nothing.
pub proof fn more_ticks(turn: Turn, step: Int) {
  require step > turn.entries.size, turn.since(turn.entries.size) <= turn.until
  claim turn.meter_before(step) == turn.last_meter()
  claim turn.due(step) > turn.until
  claim turn.due(step) == turn.due(turn.entries.size) or turn.due(turn.entries.size) <= turn.until
  decreases step

  if step > turn.entries.size + 1 { more_ticks(turn, step - 1) }
}
