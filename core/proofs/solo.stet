// How far a busy user has got through their turn.

part of solo

spec fn Solo.is_for(self, turn: Turn) -> Bool {
  turn.is_plain()
    and @id == turn.user
    and @lifetime == turn.limits.lifetime
    and @start == turn.start
    and @share.count == turn.entries.size
}

// Whether nothing of another user's has changed in the draft.
pub spec fn keeps_to(share: Share, user: UserId, draft: Draft, before: Draft) -> Bool {
  draft.follows(before, user, share.first)
    and draft.entries.size == before.entries.size == draft.outcomes.size == before.outcomes.size
    and every place in 0..draft.entries.size {
      draft.entries[place].is_like(before.entries[place])
        and (share.first <= place < share.end()
          or (draft.entries[place] == before.entries[place]
            and draft.outcomes[place] == before.outcomes[place]))
    }
}

// Those before step `settled` have their verdicts, and so do those before `next` that were sent.
spec fn is_decided_up_to(
  entries: [Entry],
  outcomes: [Outcome],
  share: Share,
  turn: Turn,
  settled: Int,
  next: Int,
) -> Bool {
  share.count == turn.entries.size
    and share.end() <= entries.size == outcomes.size
    and every place in share.first..share.end() {
      step = place - share.first
      if step < settled or (step < next and turn.is_sent(step)) {
        is_decided(entries, outcomes, place, turn, step)
      } else {
        entries[place] == turn.entries[step]
      }
    }
}

spec fn is_held_for(turn: Turn, step: Int, reason: ReasonCode) -> Bool {
  turn.kind(step) <= codes.reply and turn.reason(step) == reason and not reason.is_for_sending()
}

spec fn is_run(run: Run, share: Share, turn: Turn) -> Bool {
  run.first < run.end and every step in run.first - share.first..run.end - share.first {
    is_held_for(turn, step, run.reason)
  }
}

spec fn settled_by(runs: [Run], share: Share, from: Int) -> Int {
  if runs.last() is some(last) { last.end - share.first } else { from }
}

spec fn are_sent(turn: Turn, from: Int, to: Int) -> Bool {
  from <= to and every step in from..to { turn.is_sent(step) }
}

// Whether the steps in this range are these runs, with notifications that were sent between them.
spec fn covers(runs: [Run], share: Share, turn: Turn, from: Int, to: Int) -> Bool {
  are_sent(turn, settled_by(runs, share, from), to) and every index, run in runs {
    is_run(run, share, turn)
      and from <= run.first - share.first
      and run.end - share.first <= to
      and are_sent(turn, settled_by(runs[..index], share, from), run.first - share.first)
  }
}

spec fn can_settle(
  user: User,
  pool: Pool,
  draft: Draft,
  turn: Turn,
  from: Int,
  to: Int,
  ending: Ending,
) -> Bool {
  (every step in from..to { turn.ending(step + 1) == ending })
    and ((user.packed.is_empty() and user.is_reported(pool, draft, turn, from))
      or (from == 0 and user.is_unreported(pool, draft, turn) and turn.ending(0) == ending))
}

proof fn skip_sent(turn: Turn, from: Int, to: Int) {
  require turn.is_plain(), 0 <= from, to <= turn.entries.size, are_sent(turn, from, to)
  claim turn.digests_before(to) == turn.digests_before(from),
    turn.waiting_before(to) == turn.waiting_before(from)
}

proof fn one_more_run(runs: [Run], share: Share, turn: Turn, from: Int, run: Run) {
  spec first = run.first - share.first
  spec end = run.end - share.first

  require from <= first,
    end <= turn.entries.size,
    covers(runs, share, turn, from, first),
    is_run(run, share, turn)
  require every step in first + 1..end { turn.due(step) > turn.at(step) }

  claim covers(runs + [run], share, turn, from, end)
  claim every step in first + 1..=end { turn.ending(step) == turn.ending(first + 1) }
  claim if 0 <= first {
    skipped_count(turn.entries[..end]) == skipped_count(turn.entries[..first])
  }
}

spec fn holding(meter: Meter, is_reply: Bool, at: Time) -> Meter {
  Meter {
    ..meter,
    held_before: at + 1,
    replies_held_before: if is_reply { at + 1 } else { meter.replies_held_before },
  }
}

spec fn after_holding(
  meter: Meter,
  entries: [Entry],
  count: Int,
  through_last_reply: Int,
) -> Meter {
  replied = if entries.get(through_last_reply - 1) is some(reply) {
    holding(meter, true, reply.at)
  } else {
    meter
  }

  if entries.get(count - 1) is some(last) { holding(replied, false, last.at) } else { replied }
}

proof fn run_goes_on(turn: Turn, step: Int, reason: ReasonCode) {
  spec horizon = turn.meter_before(step).holds_until(turn.limits, reason, turn.at(step - 1))

  require turn.is_plain(), turn.limits.has_whole_buzzes(), 1 <= step < turn.entries.size
  require is_held_for(turn, step - 1, reason), turn.at(step) < horizon
  require turn.kind(step) <= if reason <= codes.no_allowance { codes.reply } else { codes.like }

  claim is_held_for(turn, step, reason), turn.due(step) > turn.at(step)
  claim turn.meter_before(step + 1)
    == holding(turn.meter_before(step), turn.kind(step) == codes.reply, turn.at(step))
  claim turn.meter_before(step + 1).holds_until(turn.limits, reason, turn.at(step)) == horizon
}

// Once one of a run isn't too old, the rest share its ending.
proof fn rest_of_run(turn: Turn, from: Int, to: Int, ending: Ending, reason: ReasonCode) {
  require turn.is_plain(),
    0 <= from < to <= turn.entries.size,
    turn.at(from) + turn.limits.lifetime > ending.at
  require every step in from..to {
    is_held_for(turn, step, reason) and turn.ending(step + 1) == ending
  }

  claim every step in from..to {
    turn.verdict(step) == Verdict {
      status: ending.status,
      reason: if ending.status == codes.expired { codes.seen_in_app } else { reason },
      at: if ending.status == codes.waiting { turn.at(step) } else { ending.at },
    }
  }

  claim turn.waiting_before(to)
    == turn.waiting_before(from)
      + if ending.status == codes.waiting { items_for(turn.entries[from..to], reason) } else { [] }
  claim turn.digests_before(to)
    == if ending.status == codes.digested {
      with_more(turn.digests_before(from), ending.at, notifications_in(turn.entries[from..to]))
    } else {
      turn.digests_before(from)
    }

  if ending.status == codes.waiting {
    all_held(turn, from, items_for(turn.entries[from..to], reason))
  } else {
    none_held(turn, from, to)
  }

  if ending.status == codes.digested {
    all_digested(turn, from, to, ending.at)
  } else {
    none_digested(turn, from, to)
  }
}
