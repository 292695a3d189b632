// Runs a shard's part of a batch, and chooses a route for each user who has events or something
// due.
//
// One who has a backlog, or may have something dropped, goes to drops.stet. The rest go through the
// lanes in groups, unless they're too busy or too few for that, and then solo.stet runs them alone.

part of shard

// Leaves what's to be reported in `draft`.
pub fn Shard.run(edit self, batch: Batch, all_limits: [Limits]) {
  proved require @is_settled(all_limits, batch.start),
    @draft.is_blank(),
    batch.suits(@number, @users.size)
  claim @has_run(old self, batch, all_limits)

  if batch.size_for(@number) == 0 and @wake_time() > batch.until {
    proof all_are_idle(self, batch, all_limits)
    return
  }

  var draft = replace(edit @draft, Draft(@number)), sorter = replace(edit @sorter, Sorter())
  sorter.sort(batch, @number, @wake_times, edit draft.entries)
  draft.outcomes.grow_by(draft.entries.size, 0)

  active = sorter.shares[..]
  spec plan = Plan { before: old self, batch, all_limits, shares: active, sorted: draft.entries }
  proof starts_running(plan, self, draft)
  var lanes = Lanes<lane_count>.new()
  var rows = List<Row<lane_count>>(), done = 0

  // The position in `active` of the next user who has to run with drops, or else its size.
  may_drop = batch.has_requests or not @mutes.by_seat.is_empty() or not @queues.backlogs.is_empty()
  var next_with_drops = if may_drop {
    @count_before_drops(active, draft.entries)
  } else {
    active.size
  }

  proof next_skip_drops(plan, self, draft, 0, next_with_drops)
  while done < active.size {
    invariant plan.is_run_up_to(self, draft, done)
    invariant plan.has_muted_up_to(@mutes, done),
      plan.skips_drops_between(@queues.backlogs, done, next_with_drops)

    spec before = (self, draft, done)
    if done == next_with_drops {
      @run_with_drops(
        active[done],
        batch,
        all_limits,
        edit draft,
        proof_only(plan.turns(done, done + 1)),
      )
      done += 1
      proof more_have_run(plan, before.0, before.1, self, draft, before.2, done)
      proof one_more_has_muted(plan, before.0.mutes, @mutes, before.2)
      next_with_drops = done + @count_before_drops(active[done..], draft.entries)
      continue
    }

    group = active[done..next_with_drops].first_items(lane_count)
    if suits_the_lanes(group) {
      for next in active[done + group.size..].first_items(lane_count) { @users.prefetch(next.seat) }
      proof next_can_run(plan, self, draft, done, done + group.size)
      @run_in_lanes(
        group,
        batch,
        all_limits,
        edit lanes,
        edit rows,
        edit draft,
        proof_only(plan.turns(done, done + group.size)),
      )
      done += group.size
    } else {
      if active.get(done + 2) is some(later) { @users.prefetch(later.seat) }
      if active.get(done + 1) is some(next) { @users[next.seat].packed.prefetch_end(@queues.pool) }
      @run_alone(group[0], batch, all_limits, edit draft, proof_only(plan.turns(done, done + 1)))
      done += 1
    }

    proof more_have_run(plan, before.0, before.1, self, draft, before.2, done)
  }

  spec last = self
  @block_times.update_all(@wake_times)
  sorter.clear()
  @sorter = sorter
  @draft = draft
  proof all_have_run(plan, last, self)
}

inline fn Shard.run_in_lanes(
  edit self,
  group: [Share],
  batch: Batch,
  all_limits: [Limits],
  edit lanes: Lanes<lane_count>,
  edit rows: List<Row<lane_count>>,
  edit draft: Draft,
  turns: ProofOnly<List<Turn>>,
) {
  require 1 <= group.size <= lane_count
  proved require @can_run(group, turns, draft, all_limits, batch), are_plain(turns)
  proved require every share in group {
    group[group.size - 1].count <= share.count <= group[0].count and @queues.is_packed(share.seat)
  }

  claim @has_run_group(group, turns, draft, old self, old draft)

  lane_group.run(
    group,
    edit @users,
    edit @queues.pool,
    edit @wake_times,
    all_limits,
    batch,
    edit lanes,
    edit rows,
    edit draft,
    turns,
  )
}

inline fn Shard.run_alone(
  edit self,
  share: Share,
  batch: Batch,
  all_limits: [Limits],
  edit draft: Draft,
  turns: ProofOnly<List<Turn>>,
) {
  proved require @can_run([share], turns, draft, all_limits, batch), are_plain(turns)
  proved require @queues.is_packed(share.seat)
  claim @has_run_group([share], turns, draft, old self, old draft)

  edit user = @users[share.seat]
  id = user_at(@number, share.seat)
  limits = all_limits[user.policy]
  @wake_times[share.seat] = solo.run(
    edit user,
    edit @queues.pool,
    id,
    limits,
    share,
    batch,
    edit draft,
    proof_only(turns[0]),
  )
  proof queue_replaced(old @users, old @queues.pool, @users, @queues.pool, share.seat)
  proof one_more_drafted(old draft, draft, share, turns[0])
}

// How many of these users come before the first who has a backlog, or may have something dropped.
fn Shard.count_before_drops(self, active: [Share], entries: [Entry]) -> Size {
  proved require every share in active { share.end() <= entries.size }
  claim result <= active.size, every share in active[..result] { @can_skip_drops(share, entries) }

  active.find_where(share => {
    given = entries[share.first..share.end()]
    given.any(entry => entry.is_request())
      or @mutes.covers_any(share.seat, given)
      or @queues.backlogs.has(share.seat)
  }) else active.size
}

fn Shard.run_with_drops(
  edit self,
  share: Share,
  batch: Batch,
  all_limits: [Limits],
  edit draft: Draft,
  turns: ProofOnly<List<Turn>>,
) {
  proved require @can_run([share], turns, draft, all_limits, batch)
  proved require @mutes.of(share.seat) == turns[0].muted
  claim @has_run_group([share], turns, draft, old self, old draft)
  claim turns[0].leaves_muted(@mutes.of(share.seat)), @mutes.keeps_others(old @mutes, share.seat)

  edit user = @users[share.seat]
  id = user_at(@number, share.seat)
  limits = all_limits[user.policy]
  drops.run(
    edit user,
    edit @queues,
    edit @mutes,
    id,
    limits,
    share,
    batch,
    edit draft,
    proof_only(turns[0]),
  )
  @wake_times[share.seat] = @wake_time_for(share.seat, limits, batch.until)
  proof queue_replaced(old @users, old @queues.pool, @users, @queues.pool, share.seat)
  proof one_more_drafted(old draft, draft, share, turns[0])
}

// Whether a quarter of the lanes' steps would be real ones, and no user is too busy for a lane. If
// not, the first user runs alone.
fn suits_the_lanes(group: [Share]) -> Bool {
  proved require 1 <= group.size <= lane_count,
    every share in group { share.count <= Size.max_items() }

  group[0].count <= max_lane_events
    and 4 * group.sum(share => share.count + 1) >= lane_count * (group[0].count + 1)
}
