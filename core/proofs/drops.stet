// How far a user with requests has got through their turn.

part of drops

spec fn Part.is_for(self, turn: Turn) -> Bool {
  turn.is_valid()
    and @id == turn.user
    and @lifetime == turn.limits.lifetime
    and @start == turn.start
    and @entries == turn.entries
    and @kinds.size == @named_at.size == @entries.size
    and (every step, kind in @kinds { kind == turn.kind(step) })
    and every step, entry in @entries {
      @named_at[step] == first_naming(turn, step + 1, entry.notification())
    }
}

// Whether these are the first `count` of what was waiting.
spec fn are_read(earlier: [Held], turn: Turn, count: Int) -> Bool {
  earlier.size == count <= turn.waiting.size and every index, held in earlier {
    held.item == turn.waiting[index]
      and held.named_at == first_naming(turn, 0, held.item.notification())
  }
}

spec fn are_steps(steps: [Step], turn: Turn, count: Int) -> Bool {
  steps.size == count and every step, each in steps {
    each.due == turn.due(step) and each.reason == turn.reason(step)
  }
}

spec fn ending_step(turn: Turn, step: Int) -> Int {
  claim min(step, turn.entries.size) <= result <= turn.entries.size
  decreases turn.entries.size - step

  if step >= turn.entries.size { return turn.entries.size }
  is_ending = turn.due(step) <= turn.at(step) or turn.kind(step) == codes.visit
  if is_ending { step } else { ending_step(turn, step + 1) }
}

spec fn Outlook.is_for(self, turn: Turn, step: Int) -> Bool {
  @ending == turn.ending(step) and @step == ending_step(turn, step)
}
