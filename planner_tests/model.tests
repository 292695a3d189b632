// A slow, plain version of the rules, which looks at every tick of the clock for one user. It calls
// nothing of the package's.

import saveup {
  Decision, Event, NotificationId, Policy, PostId, PostSummary, Reason, Status, UserId,
}

pub data ModelDigest { at: Int, ids: List<NotificationId>, posts: List<PostSummary> }

// All that has been decided for one user. `decisions` has the latest for each notification, by id.
pub data History { decisions: List<Decision> = [], digests: List<ModelDigest> = [] }

data Waiting { event: Event, reason: Reason }

type Model {
  policy: Policy,

  // The allowance gains one of these each second, and a buzz costs `refill_every` of them.
  credit: Int,
  ignored: Int = 0,
  last_buzz: Int = 0,

  // The seconds that are left of an outage.
  outage: Int = 0,
  waiting: List<Waiting> = [],
  muted: List<PostId> = [],
  history: History = History {},
}

pub fn is_quiet(policy: Policy, now: Int) -> Bool {
  local = (now + policy.utc_offset).floor_mod(86_400)
  if policy.quiet_from <= policy.quiet_until {
    policy.quiet_from <= local < policy.quiet_until
  } else {
    local >= policy.quiet_from or local < policy.quiet_until
  }
}

// Policies and resume times that are set one after another, between two batches. `event_count` of
// the user's events come before them.
pub data Change { at: Int, event_count: Int, policies: List<Policy>, resume_times: List<Int> }

// Every time and length, in the policies, events and changes, has to be a multiple of `tick`.
pub fn history_of(
  policy: Policy,
  events: [Event],
  start: Int,
  end: Int,
  tick: Int,
  changes: [Change] = [],
) -> History {
  var model = Model { policy, credit: full_credit(policy) }, next = 0, changed = 0
  for now in start..=end by tick {
    model.expire(now)
    model.send_digest(now)
    loop {
      if changes.get(changed) is some(change) and change.at == now and next == change.event_count {
        model.change(change, now)
        changed += 1
      } else if events.get(next) is some(event) and event.at == now {
        is_copy = event.kind is :like | :reply and events[..next].has(event)
        if not is_copy { model.arrive(event) }
        model.expire(now)
        next += 1
      } else {
        break
      }
    }

    model.credit = min(model.credit + tick, full_credit(model.policy))
    model.outage = max(model.outage - tick, 0)
  }

  for each in copy model.waiting {
    model.decide(each.event, :waiting, each.reason, each.event.at)
  }

  model.history.decisions.sort_by(decision => decision.id)
  model.history
}

fn full_credit(policy: Policy) -> Int { Int(policy.allowance) * policy.refill_every }

fn Model.change(edit self, change: Change, now: Int) {
  for resume_time in change.resume_times { @outage = max(resume_time - now, 0) }
  for policy in change.policies {
    @credit = min(@credit * policy.refill_every / @policy.refill_every, full_credit(policy))
    @policy = policy
  }

  @expire(now)
  @send_digest(now)
}

fn Model.expire(edit self, now: Int) {
  while @waiting.first() is some(oldest) and now - oldest.event.at >= @policy.lifetime {
    @decide(@waiting.remove(0).event, :expired, :too_old, now)
  }
}

fn Model.send_digest(edit self, now: Int) {
  if @waiting.is_empty() { return }
  if @obstacle(@waiting.any(each => each.event.kind is :reply), now) is not none { return }

  events = @waiting.map(each => each.event)
  ids = events.map(event => event.id)
  @history.digests.push(ModelDigest { at: now, ids, posts: posts_of(events) })
  for each in replace(edit @waiting, []) { @decide(each.event, :digested, each.reason, now) }
  @buzz(now)
}

fn posts_of(events: [Event]) -> List<PostSummary> {
  var posts = List<PostSummary>()
  for event in events {
    if posts.any(each => each.post == event.post) { continue }
    own = events.filter(other => other.post == event.post)
    new = PostSummary {
      post: event.post,
      like_count: own.count(other => other.kind is :like),
      reply_count: own.count(other => other.kind is :reply),
      ids: own.map(other => other.id),
    }

    posts.insert(posts.count(each => goes_before(each, new)), new)
  }

  posts
}

fn goes_before(one: PostSummary, other: PostSummary) -> Bool {
  if one.reply_count != other.reply_count { return one.reply_count > other.reply_count }
  if one.like_count != other.like_count { return one.like_count > other.like_count }
  one.post < other.post
}

fn Model.arrive(edit self, event: Event) {
  if event.kind is :visit {
    @ignored = 0
    for each in replace(edit @waiting, []) { @decide(each.event, :expired, :seen_in_app, event.at) }
  } else if event.kind is :take_back {
    if event.post == 0 {
      @drop(waiting => waiting.id == event.id, :taken_back, event.at)
    } else {
      @drop(waiting => waiting.id == event.id and waiting.post == event.post, :taken_back, event.at)
    }
  } else if event.kind is :mute {
    if event.post == 0 or @muted.has(event.post) { return }
    @muted.push(event.post)
    @drop(waiting => waiting.post == event.post, :muted, event.at)
  } else if event.kind is :unmute {
    @muted.retain(post => post != event.post)
  } else if @muted.has(event.post) {
    @decide(event, :expired, :muted, event.at)
  } else if @obstacle(event.kind is :reply, event.at) is some(reason) {
    @waiting.push(Waiting { event, reason })
  } else {
    reason: Reason = if @left() <= @policy.reserved { :used_reserve } else { :within_allowance }
    @decide(event, :sent, reason, event.at)
    @buzz(event.at)
  }
}

fn Model.drop(edit self, is_named: fn(Event) -> Bool, reason: Reason, now: Int) {
  for each in replace(edit @waiting, []) {
    if is_named(each.event) {
      @decide(each.event, :expired, reason, now)
    } else {
      @waiting.push(each)
    }
  }
}

fn Model.obstacle(self, is_reply: Bool, now: Int) -> Reason? {
  if @outage > 0 or is_quiet(@policy, now) { return :quiet_hours }
  if @left() == 0 { return :no_allowance }
  if is_reply { return none }
  if @left() <= @policy.reserved { return :reserved_for_replies }
  if now - @last_buzz < @pause() { return :backing_off }
  none
}

fn Model.left(self) -> Int { @credit / @policy.refill_every }

fn Model.pause(self) -> Int {
  doublings = @ignored - max(Int(@policy.patience), 1)
  if doublings < 0 { return 0 }
  min(Int(@policy.first_pause) * 2.pow(min(doublings, 30)), @policy.longest_pause)
}

fn Model.buzz(edit self, now: Int) {
  @credit -= @policy.refill_every
  @ignored += 1
  @last_buzz = now
}

fn Model.decide(edit self, event: Event, status: Status, reason: Reason, at: Int) {
  @history.decisions.push(Decision { id: event.id, user: event.user, at: u32(at), status, reason })
}
