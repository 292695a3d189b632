part of turn

// A lane may take more ticks than one, which changes nothing.
pub proof fn more_ticks(turn: Turn, step: Int) {
  require step > turn.entries.size, turn.since(turn.entries.size) <= turn.until
  claim turn.meter_before(step) == turn.last_meter()
  claim turn.due(step) > turn.until
  claim turn.due(step) == turn.due(turn.entries.size) or turn.due(turn.entries.size) <= turn.until
  decreases step

  if step > turn.entries.size + 1 { more_ticks(turn, step - 1) }
}

pub proof fn ending_is_in_range(turn: Turn, step: Int) {
  require turn.start <= turn.until, is_in_order(turn.entries, turn.start, turn.until), 0 <= step
  claim turn.since(step) <= turn.ending(step).at <= turn.until
  claim turn.ending(step).status != codes.sent
  claim if turn.ending(step).status == codes.waiting { turn.ending(step).at == turn.until }
  decreases turn.entries.size + 1 - step

  if step <= turn.entries.size { ending_is_in_range(turn, step + 1) }
}

pub proof fn late_and_kept_join(turn: Turn, first: [Item], second: [Item]) {
  claim turn.late_decisions(first + second)
    == turn.late_decisions(first) + turn.late_decisions(second)
  claim turn.kept(first + second) == turn.kept(first) + turn.kept(second)
  decreases second.size

  if second.size > 0 {
    prove (first + second)[..first.size + second.size - 1] == first + second[..second.size - 1]
    late_and_kept_join(turn, first, second[..second.size - 1])
  }
}

pub proof fn one_more_item(turn: Turn, items: [Item], item: Item) {
  spec verdict = turn.later_verdict(item)
  spec is_kept = verdict.status == codes.waiting

  claim turn.kept(items + [item]) == turn.kept(items) + if is_kept { [item] } else { [] }
  claim turn.late_decisions(items + [item])
    == turn.late_decisions(items) + if is_kept { [] } else { [turn.decision(item.id, verdict)] }

  prove (items + [item])[..items.size] == items
}

pub proof fn one_more_decision(decisions: [Decision], last: Decision) {
  claim digests_in(decisions + [last])
    == if last.status is :digested {
      with_ids(digests_in(decisions), last.at, [last.id])
    } else {
      digests_in(decisions)
    }

  prove (decisions + [last])[..decisions.size] == decisions
}
