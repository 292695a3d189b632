// Makes the same calls on the real planner and the plain one, and panics if they differ.

import random { Rng }
import saveup { Event, Kind, Planner, Policy, Time, day, hour, last_time }
import ./chance { pick }
import ./plain { PlainPlanner, PlainReport }

pub data Scale { user_count: Int, largest_batch: Int, batch_count: Int }

pub type Twins {
  rng: Rng,
  real: Planner,
  plain: PlainPlanner,

  // Lengths of time are small multiples of this.
  unit: Int,
  last_id: u64,

  // Some of the latest likes and replies, for requests to name.
  recent: List<Event> = [],

  // The last few, for copies.
  newest: Deque<Event> = Deque(),
}

pub fn Twins.new(seed: u64) -> Twins {
  var rng = random.new(seed)
  unit = pick(edit rng, [1, 7, 600, hour, 9 * day])
  last_id = pick(edit rng, [u64(0), 1 << 40, u64.max_value() - 50])
  Twins { rng, real: Planner(), plain: PlainPlanner(), unit, last_id }
}

// Makes random calls.
pub fn compare(seed: u64, scale: Scale) {
  var twins = Twins(seed)
  start = pick(edit twins.rng, [0, 20_000 * day, last_time - 5 * scale.batch_count * twins.unit])
  twins.advance([], u32(max(start, 0)))
  for _ in 0..scale.user_count { twins.add_user(twins.any_policy()) }
  for _ in 0..scale.batch_count {
    twins.run_batch(scale.largest_batch)
    for _ in 0..twins.rng.below(4) { twins.make_another_call() }
  }

  twins.advance([], last_time)
}

// Makes random calls for a few users whose queues are long enough to become backlogs. Most batches
// are small, and have a request or two for something that's waiting.
pub fn compare_with_long_queues(seed: u64, batch_count: Int) {
  var twins = Twins(seed), given = List<Event>()
  twins.advance([], pick(edit twins.rng, [u32(0), 20_000 * day]))
  for _ in 0..5 { twins.add_user(twins.any_strict_policy()) }
  for number in 0..batch_count {
    twins.run_batch_among(edit given, is_large: number % 20 == 0)
    if twins.rng.chance(0.1) { twins.make_another_call() }
    if twins.rng.chance(0.1) {
      twins.set_policy(twins.any_user(), twins.any_strict_policy())
    }
  }

  twins.advance([], last_time)
}

// It holds notifications for many batches, and likes for longer than replies.
fn Twins.any_strict_policy(edit self) -> Policy {
  Policy {
    ..@any_policy(),
    allowance: u8(@rng.between(1, 2)),
    refill_every: u32(min(@rng.between(3, 30) * @unit, 7 * day)),
    lifetime: u32(min(@rng.between(1, 60) * @unit, 366 * day)),
  }
}

// Users 0 and 4 share a shard. `given` has their likes and replies so far.
fn Twins.run_batch_among(edit self, edit given: List<Event>, is_large: Bool) {
  start = Int(@real.now)
  until = min(start + @rng.below(@unit * (if is_large { 10 } else { 2 }) + 1), last_time)
  size = if is_large { @rng.between(1000, 1600) } else { @rng.below(6) }
  reply_chance = pick(edit @rng, [0.0, 0.002, 0.3])
  events = List.filled_by(size, _ => u32(@rng.between(start, until))).sorted().map(at => {
    if is_large or @rng.chance(0.3) {
      kind: Kind = if @rng.chance(reply_chance) { :reply } else { :like }
      user = pick(edit @rng, [u32(0), 4])
      event = Event { user, at, kind, id: u64(@rng.below(2000)), post: @any_post(8) }
      given.push(event)
      return event
    }

    latest = given.last_items(pick(edit @rng, [1, 5, 1000]))
    newest_reply = given.last_where(event => event.kind is :reply) else given[0]
    named = if @rng.chance(0.2) { newest_reply } else { pick(edit @rng, latest) }
    kind: Kind = match @rng.below(40) {
      0 => :visit
      1..=3 => :mute
      4..=9 => :unmute
      else => :take_back
    }

    Event { ..named, at, kind, post: if @rng.chance(0.6) { named.post } else { @any_post(3) } }
  })

  @advance(events, u32(until))
}

fn Twins.any_user(edit self) -> u32 { u32(@rng.below(@real.user_count())) }

fn Twins.any_policy(edit self) -> Policy {
  if @rng.chance(0.3) {
    return Policy { utc_offset: i32(@rng.between(-2, 2) * 5 * hour) }
  }

  quiet_from = @real.now + @rng.below(60) * @unit + @rng.below(2)
  Policy {
    utc_offset: 0,
    quiet_from: u32(quiet_from % day),
    quiet_until: u32((quiet_from + @rng.below(20) * @unit + @rng.below(2) * hour) % day),
    allowance: pick(edit @rng, [u8(0), 1, 2, 3, 3, 6, 40, 255]),
    refill_every: u32(min(@rng.between(1, 12) * @unit, 7 * day)),
    reserved: u8(@rng.below(3)),
    patience: u8(@rng.below(5)),
    first_pause: u32(@rng.below(5) * @unit),
    longest_pause: u32(@rng.below(30) * @unit),
    lifetime: u32(min(@rng.below(pick(edit @rng, [3, 20, 200])) * @unit, 366 * day)),
  }
}

pub fn Twins.add_user(edit self, policy: Policy) {
  _ = @real.add_user(policy)
  @plain.add_user(policy)
}

fn Twins.set_policy(edit self, user: u32, policy: Policy) {
  @real.set_policy(user, policy)
  @plain.set_policy(user, policy)
  if @real.policy(user) != policy { panic("a policy wasn't kept") }
}

fn Twins.set_resume_time(edit self, resume_time: Time) {
  @real.set_resume_time(resume_time)
  @plain.set_resume_time(resume_time)
}

fn Twins.make_another_call(edit self) {
  user = @any_user()
  match @rng.below(7) {
    0 => @add_user(@any_policy())
    1 => @set_policy(user, @any_policy())
    2 => @set_policy(user, Policy { ..@real.policy(user), lifetime: @any_policy().lifetime })
    3 => if @real.next_due() is some(due) { @advance([], due) }
    4 => @set_resume_time(u32((@real.now + @rng.between(-5, 20) * @unit).clamp(0, last_time)))
    else => @restart()
  }

  if @real.next_due() != @plain.next_due() { panic("the due times differ") }
}

pub fn Twins.restart(edit self) {
  restarted = Planner.load(@real.save()) catch _ { panic("a saved state was refused") }
  for user in 0..u32(@real.user_count()) {
    if restarted.policy(user) != @real.policy(user) { panic("a restart changed a policy") }
    if restarted.muted_posts(user) != @plain.muted_posts(user) { panic("the muted posts differ") }
  }

  @real = restarted
  if @real.next_due() != @plain.next_due() { panic("a restart changed the due time") }
}

fn Twins.run_batch(edit self, largest_size: Int) {
  start = Int(@real.now)
  until = min(start + @rng.below(pick(edit @rng, [1, 3, 10, 30]) * @unit + 1), last_time)
  size = @rng.below(pick(edit @rng, [3, largest_size / 10 + 1, largest_size, largest_size]))
  times = List.filled_by(size, _ => u32(@rng.between(start, until))).sorted()

  popular = [@any_user(), @any_user()]
  visit_chance = pick(edit @rng, [0.0, 0.003, 0.05])
  reply_chance = pick(edit @rng, [0.0, 0.02, 0.3])
  id_step = pick(edit @rng, [2, 2, 1 << 16, 1 << 19, 1 << 62])
  post_count = pick(edit @rng, [1, 1, 3, 50])

  // The plain planner reads a whole queue for each request, so a large batch only has a few.
  request_chance = min(pick(edit @rng, [0.0, 0.0, 0.02, 0.3]), 300.0 / F64(size + 1))
  copy_chance = pick(edit @rng, [0.0, 0.0, 0.01, 0.3])
  var events = times.map(at => {
    // It's a copy if the time is the same, and otherwise differs only in that.
    if @rng.chance(copy_chance) and not @newest.is_empty() {
      return Event { ..@newest[@rng.below(@newest.size)], at }
    }

    if @rng.chance(request_chance) and @rng.choice(@recent) is some(named) {
      return Event {
        ..named,
        at,
        kind: pick(edit @rng, [Kind.take_back, :take_back, :mute, :unmute]),
        post: if @rng.chance(0.6) { named.post } else { @any_post(3) },
      }
    }

    user = match @rng.below(3) {
      0 => pick(edit @rng, popular)
      1 => @any_user() / (1 + u32(@rng.below(30)))
      else => @any_user()
    }

    kind: Kind = if @rng.chance(visit_chance) {
      :visit
    } else if @rng.chance(reply_chance) {
      :reply
    } else {
      :like
    }

    @last_id +%= u64(@rng.below(id_step))
    event = Event { user, at, kind, id: @last_id, post: @any_post(post_count) }
    if @recent.size < 50 { @recent.push(event) } else { @recent[@rng.below(50)] = event }
    @newest.push_back(event)
    if @newest.size > 8 { @newest.pop_front() }
    event
  })

  // Only each user's own events have to be in order.
  if @rng.chance(0.2) { events.sort_by(event => event.user % 3) }
  if size > 0 and @rng.chance(0.2) { @advance(@spoiled(events, u32(until)), u32(until)) }
  if @real.now == start { @advance(events, u32(until)) }
}

// One of the first few posts, which are far apart. The very first is 0.
fn Twins.any_post(edit self, count: Int) -> u64 { u64(@rng.below(count)) *% 0x9e37_79b9_7f4a_7c15 }

// These events with a mistake or two, which usually get them refused.
fn Twins.spoiled(edit self, take events: List<Event>, until: Time) -> List<Event> {
  for _ in 0..@rng.between(1, 2) {
    edit event = events[@rng.below(events.size)]
    match @rng.below(4) {
      0 => event.user = u32(@real.user_count())
      1 => event.at = max(@real.now, 1) - 1
      2 => event.at = min(until + 1, last_time)
      else => event.at = @real.now
    }
  }

  events
}

pub fn Twins.advance(edit self, events: [Event], until: Time) {
  expected = @plain.refusal(events, until)
  report = @real.advance(events, until) catch refusal {
    if expected != refusal { panic("a batch was wrongly refused") }
    return
  }

  if expected is not none { panic("a bad batch was accepted") }
  sorted = PlainReport.of(report) catch _ { panic("a user's items aren't together") }
  if sorted != @plain.advance(events, until) { panic("the reports differ") }
  if @real.next_due() != @plain.next_due() { panic("the due times differ") }
}
