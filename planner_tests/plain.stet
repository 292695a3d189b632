// A plain planner, which the tests compare the real one with. It takes the steps in core/meter.stet
// for one user and one event at a time, and has no lanes, shortcuts or packing.

import saveup {
  Decision, Event, NotificationId, Policy, PostId, PostSummary, Reason, Refusal, Report, Status,
  Time,
}
import /core/codes { KindCode }
import /core/limits { Limits, not_ever }
import /core/meter { Meter }

pub data PlainDigest { user: u32, at: Time, ids: List<NotificationId>, posts: List<PostSummary> }

// A report whose users are in order of id.
pub data PlainReport { decisions: List<Decision> = [], digests: List<PlainDigest> = [] }

// Fails if a user's items aren't together.
pub fn PlainReport.of(report: Report) -> PlainReport fails Scattered {
  digests = report.digests.map(digest => {
    ids = copy report.ids_in(digest)
    PlainDigest { user: digest.user, at: digest.at, ids, posts: report.posts_in(digest) }
  })

  PlainReport {
    decisions: by_user(report.decisions, decision => decision.user),
    digests: by_user(digests, digest => digest.user),
  }
}

pub data Scattered {}

fn by_user<T: Copy>(items: [T], user_of: fn(T) -> u32) -> List<T> fails Scattered {
  sorted = items.sorted_by(user_of)
  if items.chunks_by(user_of).size != sorted.chunks_by(user_of).size { fail Scattered {} }
  sorted
}

// `position` is that of the notification among all that the planner has been given.
data Waiting { event: Event, reason: Reason, position: Int }

data PlainUser {
  policy: Policy,
  meter: Meter = Meter {},
  waiting: Deque<Waiting> = Deque(),
  muted: Set<PostId> = Set(),
}

data Decided { position: Int, decision: Decision }

pub type PlainPlanner {
  now: Time = 0,
  resume_time: Time = 0,
  users: List<PlainUser> = [],
  event_count: Int = 0,

  // Every like and reply that there has ever been.
  given: Set<Event> = Set(),
}

pub fn PlainPlanner.new() -> PlainPlanner { PlainPlanner {} }

pub fn PlainPlanner.add_user(edit self, policy: Policy) { @users.push(PlainUser { policy }) }

pub fn PlainPlanner.set_policy(edit self, id: u32, policy: Policy) {
  edit user = @users[id]
  if not user.meter.is_possible(Limits(user.policy), @now) { panic("a user has overspent") }
  user.meter.carry_over(Limits(user.policy), Limits(policy), @now)
  user.policy = policy
  user.recount()
}

fn PlainUser.recount(edit self) {
  @meter.held_before = 0
  @meter.replies_held_before = 0
  for held in @waiting { @meter.hold(held.event.kind is :reply, held.event.at) }
}

pub fn PlainPlanner.set_resume_time(edit self, resume_time: Time) { @resume_time = resume_time }

pub fn PlainPlanner.muted_posts(self, id: u32) -> List<PostId> { @users[id].muted.keys().sorted() }

pub fn PlainPlanner.next_due(self) -> Time? {
  wake_times = @users.filter_map(user => {
    oldest = try user.waiting.first()
    due = user.meter.digest_due(Limits(user.policy, @resume_time), @now)
    min(due, oldest.event.at + user.policy.lifetime)
  })

  max(try Time.of(wake_times.min() else not_ever), @now)
}

pub fn PlainPlanner.refusal(self, events: [Event], until: Time) -> Refusal? {
  if until < @now { return :ends_too_early }
  var latest_times = List.filled(@users.size, @now)
  for index, event in events {
    if event.user >= @users.size { return :unknown_user(index) }
    if event.at < @now { return :before_start(index) }
    if event.at > until { return :after_end(index) }
    if event.at < latest_times[event.user] { return :out_of_order(index) }
    latest_times[event.user] = event.at
  }

  none
}

pub fn PlainPlanner.advance(edit self, events: [Event], until: Time) -> PlainReport {
  require @refusal(events, until) is none

  var indexes = List.filled(@users.size, List<Int>()), report = PlainReport {}
  for index, event in events {
    is_copy = event.kind is :like | :reply and not @given.add(event)
    if not is_copy { indexes[event.user].push(index) }
  }

  for id in 0..@users.size {
    var turn = Turn { now: @now, resume_time: @resume_time }
    edit user = @users[id]
    for index in indexes[id] {
      turn.pass_time(edit user, events[index].at)
      turn.arrive(edit user, events[index], @event_count + index)
    }

    turn.pass_time(edit user, until)
    for back in reverse 0..user.waiting.size {
      held = user.waiting[back]
      if held.position < @event_count { break }
      turn.decide(held, :waiting, held.reason, held.event.at)
    }

    for each in turn.decided.sorted_by(each => each.position) {
      report.decisions.push(each.decision)
    }

    report.digests.extend(turn.digests)
  }

  @now = until
  @event_count += events.size
  report
}

// One user's part of a batch.
data Turn {
  now: Time,
  resume_time: Time,
  decided: List<Decided> = [],
  digests: List<PlainDigest> = [],
}

fn Turn.pass_time(edit self, edit user: PlainUser, to: Time) {
  due = user.meter.catch_up(Limits(user.policy, @resume_time), @now, to)
  lifetime = user.policy.lifetime
  while user.waiting.first() is some(oldest) and oldest.event.at + lifetime <= min(due, to) {
    @decide(oldest, :expired, :too_old, max(oldest.event.at + lifetime, @now))
    user.waiting.pop_front()
  }

  if due <= to {
    ids = user.waiting.map(held => held.event.id)
    posts = posts_of(user.waiting.map(held => held.event))
    @digests.push(PlainDigest { user: user.waiting[0].event.user, at: due, ids, posts })
    while user.waiting.pop_front() is some(held) { @decide(held, :digested, held.reason, due) }
  }

  @now = to
}

fn posts_of(events: [Event]) -> List<PostSummary> {
  var posts = events.sorted_by(event => event.post).chunks_by(event => event.post).map(own => {
    reply_count = own.count(event => event.kind is :reply)
    ids = own.map(event => event.id)
    PostSummary { post: own[0].post, like_count: own.size - reply_count, reply_count, ids }
  })

  // Each sort keeps the last one's order among ties.
  posts.sort_by(each => -each.like_count)
  posts.sort_by(each => -each.reply_count)
  posts
}

fn Turn.arrive(edit self, edit user: PlainUser, event: Event, position: Int) {
  match event.kind {
    :take_back => @drop(edit user, waiting => takes_back(event, waiting), :taken_back)
    :mute => if event.post != 0 and user.muted.add(event.post) {
      @drop(edit user, waiting => waiting.post == event.post, :muted)
    }
    :unmute => user.muted.swap_remove(event.post)
    :like | :reply if user.muted.has(event.post) =>
      @decide(Waiting { event, reason: :muted, position }, :expired, :muted, event.at)
    :like | :reply | :visit => @take_step(edit user, event, position)
  }
}

fn takes_back(take_back: Event, waiting: Event) -> Bool {
  waiting.id == take_back.id and (take_back.post == 0 or waiting.post == take_back.post)
}

fn Turn.take_step(edit self, edit user: PlainUser, event: Event, position: Int) {
  kind = KindCode(u32(Int(event.kind)))
  reason = user.meter.arrive(Limits(user.policy, @resume_time), kind, event.at)
  new = Waiting { event, reason: reason.reason(), position }
  if event.kind is :visit {
    while user.waiting.pop_front() is some(held) { @decide(held, :expired, :seen_in_app, event.at) }
  } else if reason.is_for_sending() {
    @decide(new, :sent, new.reason, event.at)
  } else {
    user.waiting.push_back(new)
  }
}

fn Turn.drop(edit self, edit user: PlainUser, is_named: fn(Event) -> Bool, reason: Reason) {
  for held in user.waiting {
    if is_named(held.event) { @decide(held, :expired, reason, @now) }
  }

  user.waiting.retain(held => not is_named(held.event))
  user.recount()
}

fn Turn.decide(edit self, held: Waiting, status: Status, reason: Reason, at: Time) {
  decision = Decision { id: held.event.id, user: held.event.user, at, status, reason }
  @decided.push(Decided { position: held.position, decision })
}
