// What a batch has to do for one user, worked out a step at a time with the rules in meter.stet.
// None of this runs. The lanes, a busy user's runs and drops.stet are proved to give these answers.

part proofs/turn, proofs/splitting, proofs/rules, proofs/soundness
part proofs/dropping, proofs/absence, proofs/posts

import ./codes { KindCode, ReasonCode }
import ./entry { Entry, has_no_requests, no_entry, notifications_in }
import ./intake { Notification, NotificationId, PostId, Request, UserId, no_post }
import ./limits { Limits, not_ever }
import ./meter { Meter }
import ./policy { Policy, Span, Time }
import ./queue { Item }
import ./report { Decision }
import ./verdict { Drop, Ending, Verdict }

// A user as they were at `start`, and their events from then to `until`.
pub spec data Turn {
  user: UserId,
  limits: Limits,
  meter: Meter,
  waiting: List<Item>,
  muted: List<PostId>,
  entries: List<Entry>,
  start: Time,
  until: Time,
}

// Nothing is out of order, or from the wrong side of `start` or `until`.
pub spec fn Turn.is_valid(self) -> Bool {
  @start <= @until and is_in_order(@entries, @start, @until) and queue.is_in_order(@waiting, @start)
}

pub spec fn is_in_order(entries: [Entry], start: Time, until: Time) -> Bool {
  every index, entry in entries {
    start <= entry.at <= until and every earlier in 0..index { entries[earlier].at <= entry.at }
  }
}

// Whether nothing can be dropped, as the lanes and a busy user's runs need.
pub spec fn Turn.is_plain(self) -> Bool {
  @is_valid()
    and has_no_requests(@entries)
    and every step in 0..@entries.size { not @is_muted(step) }
}

pub spec fn Turn.request(self, step: Int) -> Request? {
  if 0 <= step < @entries.size { @entries[step].request() } else { none }
}

// Whether the post is muted once the steps before this one have been taken.
pub spec fn Turn.has_muted(self, step: Int, post: PostId) -> Bool {
  opaque

  claim if has_no_requests(@entries) { result == @muted.has(post) }

  if step <= 0 { return @muted.has(post) }
  if @request(step - 1) == :mute(post) and post != no_post { return true }
  @request(step - 1) != :unmute(post) and @has_muted(step - 1, post)
}

// Whether these are the posts that are muted at the end.
pub spec fn Turn.leaves_muted(self, posts: [PostId]) -> Bool {
  every post: PostId { posts.has(post) == @has_muted(@entries.size, post) }
}

// Whether the step is a notification that's muted when it arrives.
pub spec fn Turn.is_muted(self, step: Int) -> Bool {
  0 <= step < @entries.size
    and @entries[step].is_notification()
    and @has_muted(step, @entries[step].post)
}

// Whether this step drops the notification, if it's waiting, and why.
pub spec fn Turn.drop_at(self, step: Int, notification: Notification) -> Drop? {
  request = try @request(step)
  if not request.names(notification) { return none }
  Drop { reason: if request is :mute(_) { codes.muted } else { codes.taken_back }, at: @at(step) }
}

// There's a step for each entry. Any others are ticks at `until`. To the meter, a request or a
// muted notification is a tick too.
pub spec fn Turn.kind(self, step: Int) -> KindCode {
  if 0 <= step < @entries.size and not @is_muted(step) { @entries[step].kind() } else { codes.tick }
}

pub spec fn Turn.at(self, step: Int) -> Time {
  if 0 <= step < @entries.size { @entries[step].at } else { @until }
}

pub spec fn Turn.since(self, step: Int) -> Time {
  if step <= 0 { @start } else { @at(step - 1) }
}

pub spec fn Turn.meter_before(self, step: Int) -> Meter {
  decreases (step, 1)

  if step <= 0 { return @meter }
  last = step - 1
  meter = stepped(@meter_before(last), @limits, @since(last), @kind(last), @at(last))
  if not (last < @entries.size and @entries[last].can_drop()) {
    meter
  } else {
    recounted(meter, @queue_before(step))
  }
}

// What's waiting once the steps before this one have been taken.
pub spec fn Turn.queue_before(self, step: Int) -> [Item] {
  opaque

  decreases (step, 0)

  if step <= 0 { return @waiting }
  last = step - 1
  @queue_after(last, @meter_before(last), @queue_before(last))
}

// What a step leaves waiting, given the meter and the items that it starts with.
pub spec fn Turn.queue_after(self, step: Int, meter: Meter, items: [Item]) -> [Item] {
  is_ended = meter.digest_due(@limits, @since(step)) <= @at(step) or @kind(step) == codes.visit
  reason = reason_for(meter, @limits, @since(step), @kind(step), @at(step))
  is_held = @kind(step) <= codes.reply and not reason.is_for_sending()
  (if is_ended { [] } else { @survivors(step, items) })
    + if is_held and @limits.lifetime > 0 { [item_for(@entries[step], reason)] } else { [] }
}

// Those of these items that this step doesn't drop, and that aren't too old by its time.
pub spec fn Turn.survivors(self, step: Int, items: [Item]) -> [Item] {
  claim every item in result { @survives(step, item) and items.has(item) }

  item = items.last() else return []
  @survivors(step, items[..items.size - 1]) + if @survives(step, item) { [item] } else { [] }
}

pub spec fn Turn.survives(self, step: Int, item: Item) -> Bool {
  @drop_at(step, item.notification()) is none and item.at + @limits.lifetime > @at(step)
}

// The meter, knowing of just these items.
pub spec fn recounted(meter: Meter, items: [Item]) -> Meter {
  Meter {
    ..meter,
    held_before: u32(held_before(items, false)),
    replies_held_before: u32(held_before(items, true)),
  }
}

// One tick takes the user to the end of the batch.
pub spec fn Turn.last_meter(self) -> Meter { @meter_before(@entries.size + 1) }

// When the next digest is due. If that's by the step's time, it goes out just before the step.
pub spec fn Turn.due(self, step: Int) -> u32 {
  @meter_before(step).digest_due(@limits, @since(step))
}

pub spec fn Turn.reason(self, step: Int) -> ReasonCode {
  claim result <= codes.backing_off

  reason_for(@meter_before(step), @limits, @since(step), @kind(step), @at(step))
}

// The first digest or visit from this step on.
pub spec fn Turn.ending(self, step: Int) -> Ending {
  decreases @entries.size + 1 - step

  if step > @entries.size {
    Ending { status: codes.waiting, at: @until }
  } else if @due(step) <= @at(step) {
    Ending { status: codes.digested, at: @due(step) }
  } else if @kind(step) == codes.visit {
    Ending { status: codes.expired, at: @at(step) }
  } else {
    @ending(step + 1)
  }
}

pub spec fn Turn.can_drop(self) -> Bool {
  any entry in @entries { entry.can_drop() }
}

// The first step from this one on that drops the notification, unless there's an ending first.
pub spec fn Turn.drop(self, step: Int, notification: Notification) -> Drop? {
  opaque

  claim @can_drop() or result is none
  decreases @entries.size - step

  if step >= @entries.size or @due(step) <= @at(step) or @kind(step) == codes.visit { return none }
  @drop_at(step, notification) else @drop(step + 1, notification)
}

// What becomes of a notification that's waiting before this step, with the verdict `held`.
pub spec fn Turn.fate(self, step: Int, notification: Notification, held: Verdict) -> Verdict {
  if @drop(step, notification) is some(drop) {
    held.after_drop(drop, @limits.lifetime, @start)
  } else {
    held.after(@ending(step), @limits.lifetime, @start)
  }
}

// What has become of a step's notification by the end of the batch.
pub spec fn Turn.verdict(self, step: Int) -> Verdict {
  if @is_muted(step) {
    return Verdict { status: codes.expired, reason: codes.muted, at: @at(step) }
  }

  reason = @reason(step)
  if reason.is_for_sending() { return Verdict { status: codes.sent, reason, at: @at(step) } }
  notification = (@entries.get(step) else no_entry).notification()
  @fate(step + 1, notification, Verdict { status: codes.waiting, reason, at: @at(step) })
}

// The same for a notification that an earlier batch left waiting.
pub spec fn Turn.later_verdict(self, item: Item) -> Verdict {
  held = Verdict { status: codes.waiting, reason: item.reason(), at: item.at }
  @fate(0, item.notification(), held)
}

// The user's decisions in the report.
pub spec fn Turn.decisions(self) -> [Decision] {
  @late_decisions(@waiting) + @new_decisions(@entries.size)
}

// One for each of these items that stops waiting.
pub spec fn Turn.late_decisions(self, items: [Item]) -> [Decision] {
  item = items.last() else return []
  verdict = @later_verdict(item)
  @late_decisions(items[..items.size - 1])
    + if verdict.status == codes.waiting { [] } else { [@decision(item.id, verdict)] }
}

// One for each like and reply among the first `count` steps.
pub spec fn Turn.new_decisions(self, count: Int) -> [Decision] {
  if not 0 < count <= @entries.size { return [] }
  step = count - 1
  @new_decisions(step)
    + if @entries[step].is_notification() {
      [@decision(@entries[step].id(), @verdict(step))]
    } else {
      []
    }
}

pub spec fn Turn.decision(self, id: NotificationId, verdict: Verdict) -> Decision {
  Decision {
    id,
    user: @user,
    at: verdict.at,
    status: verdict.status.status(),
    reason: verdict.reason.reason(),
  }
}

// What a digest has in it, and when it goes out.
pub spec data Bundle { at: Time, notifications: List<Notification> }

pub spec fn Bundle.ids(self) -> [NotificationId] { @notifications.map(each => each.id) }

// The user's digests. What's digested at one time is one digest.
pub spec fn Turn.digests(self) -> [Bundle] { @digests_before(@entries.size) }

// The same, with only what was waiting and the first `count` steps' notifications.
pub spec fn Turn.digests_before(self, count: Int) -> [Bundle] {
  if not 0 < count <= @entries.size { return @late_digests(@waiting) }
  step = count - 1
  earlier = @digests_before(step)
  if not @is_digested(step) { return earlier }
  with_more(earlier, @verdict(step).at, [@entries[step].notification()])
}

pub spec fn Turn.is_digested(self, step: Int) -> Bool {
  @kind(step) <= codes.reply and @verdict(step).status == codes.digested
}

pub spec fn Turn.late_digests(self, items: [Item]) -> [Bundle] {
  item = items.last() else return []
  earlier = @late_digests(items[..items.size - 1])
  verdict = @later_verdict(item)
  if verdict.status != codes.digested { return earlier }
  with_more(earlier, verdict.at, [item.notification()])
}

pub spec fn with_more(digests: [Bundle], at: Time, more: [Notification]) -> [Bundle] {
  if digests.last() is some(last) and last.at == at {
    digests[..digests.size - 1] + [Bundle { at, notifications: last.notifications + more }]
  } else {
    digests + [Bundle { at, notifications: more }]
  }
}

// A digest, as far as the decisions tell of it.
pub spec data Listing { at: Time, ids: List<NotificationId> }

pub spec fn listings(digests: [Bundle]) -> [Listing] {
  digests.map(digest => Listing { at: digest.at, ids: digest.ids() })
}

// One user's digests, given their decisions.
pub spec fn digests_in(decisions: [Decision]) -> [Listing] {
  last = decisions.last() else return []
  earlier = digests_in(decisions[..decisions.size - 1])
  if last.status is :digested { with_id(earlier, last.at, last.id) } else { earlier }
}

spec fn with_id(digests: [Listing], at: Time, id: NotificationId) -> [Listing] {
  if digests.last() is some(last) and last.at == at {
    digests[..digests.size - 1] + [Listing { at, ids: last.ids + [id] }]
  } else {
    digests + [Listing { at, ids: [id] }]
  }
}

// What's left for the next batch.
pub spec fn Turn.last_waiting(self) -> [Item] { @kept(@waiting) + @held(@entries.size) }

// Those of these items that go on waiting.
pub spec fn Turn.kept(self, items: [Item]) -> [Item] {
  item = items.last() else return []
  @kept(items[..items.size - 1])
    + if @later_verdict(item).status == codes.waiting { [item] } else { [] }
}

// What the first `count` steps leave waiting.
pub spec fn Turn.held(self, count: Int) -> [Item] {
  if not 0 < count <= @entries.size { return [] }
  @held(count - 1) + if @is_held(count - 1) { [@item(count - 1)] } else { [] }
}

pub spec fn Turn.is_held(self, step: Int) -> Bool {
  @kind(step) <= codes.reply and @verdict(step).status == codes.waiting
}

pub spec fn Turn.item(self, step: Int) -> Item {
  require 0 <= step < @entries.size
  claim if not @reason(step).is_for_sending() { result.reason() == @reason(step) }
  claim result.notification() == @entries[step].notification()

  item_for(@entries[step], @reason(step))
}

spec fn item_for(entry: Entry, reason: ReasonCode) -> Item {
  tag = (Int(reason) + 2) % 4 + 4 * Int(entry.kind() == codes.reply)
  Item { id: entry.id(), post: entry.post, at: entry.at, tag: u32(tag) }
}

// Whether this is the same user's turn in the batch after `last`.
pub spec fn Turn.follows(self, last: Turn) -> Bool {
  @user == last.user
    and @limits == last.limits
    and @start == last.until
    and @meter == last.last_meter()
    and @waiting == last.last_waiting()
    and last.leaves_muted(@muted)
}

// A claim can't make a call that edits, so these two take the real steps on a copy.
pub inline fn stepped(
  meter: Meter,
  limits: Limits,
  since: Time,
  kind: KindCode,
  now: Time,
) -> Meter {
  claim never panics

  var next = copy meter
  _ = next.catch_up(limits, since, now)
  _ = next.arrive(limits, kind, now)
  next
}

pub inline fn reason_for(
  meter: Meter,
  limits: Limits,
  since: Time,
  kind: KindCode,
  now: Time,
) -> ReasonCode {
  claim result <= codes.backing_off
  claim never panics

  var next = copy meter
  _ = next.catch_up(limits, since, now)
  next.arrive(limits, kind, now)
}
