// The rules for one user, as the steps that a lane takes. They're inlined into the vector loop, so
// they use only 32-bit numbers, and have no loops.

import ./codes { KindCode, ReasonCode }
import ./limits { Capacity, Count, Earliest, Limits, max_capacity, max_count, not_ever }
import ./policy { Span, Time, last_time }

// A time that may be after the last one that an event can have.
pub type Deadline = u32 where it <= last_time + max_capacity

// The second after a notification began to wait, or 0 if there's no such notification.
pub type HeldBefore = u32 where it <= last_time + 1

// All that the rules remember about a user. It holds times and not amounts, so it doesn't
// change as time passes, and nothing is rounded where a batch ends.
pub data Meter {
  // When the allowance will be full again. Each buzz puts this back by one refill.
  full_at: Deadline = 0,
  last_buzz: Time = 0,

  // The buzzes since the last visit. The count stops where more would make no difference.
  ignored: Count = 0,

  // All the waiting notifications were held before the first of these, and all the waiting replies
  // before the second. Each is set by the newest, which may have grown too old since.
  held_before: HeldBefore = 0,
  replies_held_before: HeldBefore = 0,
}

// When the newest waiting notification expires, or the newest reply. From then on, none is waiting.
pub inline fn Meter.waiting_until(self, lifetime: Span, is_for_replies: Bool) -> Deadline {
  held_before = if is_for_replies { @replies_held_before } else { @held_before }
  if held_before == 0 { 0 } else { held_before - 1 + lifetime }
}

// Lets the time pass from `since` to `now`, and returns when the next digest is due, or `not_ever`.
// If that's no later than `now`, the digest has gone out. It took all that was waiting, so there
// can't be a second one.
pub inline fn Meter.catch_up(edit self, limits: Limits, since: Time, now: Time) -> u32 {
  due = @digest_due(limits, since)
  if due <= now {
    @buzz(limits, due)
    @held_before = 0
    @replies_held_before = 0
  }

  due
}

// A digest follows the rules for a reply while it has one in it, and otherwise those for a like.
pub inline fn Meter.digest_due(self, limits: Limits, since: Time) -> u32 {
  pause_ends = max(since, @pause_ends(limits))
  as_reply = limits.awake_at(max(since, @room_at(limits, limits.capacity)))
  as_like = limits.awake_at(max(pause_ends, @room_at(limits, limits.like_capacity)))
  if as_reply < @waiting_until(limits.lifetime, is_for_replies: true) {
    as_reply
  } else if as_like < @waiting_until(limits.lifetime, is_for_replies: false) {
    as_like
  } else {
    not_ever
  }
}

// Takes one event, and returns why it's sent or held. That means nothing for a visit or a tick.
// Call `catch_up` first, since a digest that's due in the same second goes before the event.
pub inline fn Meter.arrive(edit self, limits: Limits, kind: KindCode, now: Time) -> ReasonCode {
  is_reply = kind == codes.reply
  reason = @reason_at(limits, is_reply, now)
  if kind == codes.visit {
    self = Meter { full_at: @full_at, last_buzz: @last_buzz }
  } else if kind != codes.tick {
    if reason.is_for_sending() { @buzz(limits, now) } else { @hold(is_reply, now) }
  }

  reason
}

// Notes a notification that began to wait at this time, which is no earlier than any other did.
pub inline fn Meter.hold(edit self, is_reply: Bool, at: Time) {
  @held_before = at + 1
  if is_reply { @replies_held_before = at + 1 }
}

// Forgets what has stopped waiting, so that a longer lifetime can't bring it back. `oldest_at` is
// when the oldest notification that's still waiting was held.
pub fn Meter.forget_expired(edit self, oldest_at: Time?) {
  earliest = oldest_at else last_time + 1
  if @held_before <= earliest { @held_before = 0 }
  if @replies_held_before <= earliest { @replies_held_before = 0 }
}

// A notification was held at `now` for this reason. Until the time returned, no digest is due, and
// a like is held for the same reason. So is a reply, if it's `quiet_hours` or `no_allowance`.
pub fn Meter.holds_until(self, limits: Limits, reason: ReasonCode, now: Time) -> u32 {
  if reason == codes.quiet_hours { return limits.awake_at(now) }
  ends = if reason == codes.no_allowance {
    @room_at(limits, limits.capacity)
  } else if reason == codes.reserved_for_replies {
    @room_at(limits, limits.like_capacity)
  } else {
    @pause_ends(limits)
  }

  min(ends, limits.quiet_begins_after(now))
}

// Carries the buzzes that are left at `now` over to other limits, as far as they fit.
pub fn Meter.carry_over(edit self, from: Limits, to: Limits, now: Time) {
  proved require @is_possible(from, now)
  claim self == Meter { ..old self, full_at: @full_at }
  claim is_carried((old self).left(from, now), from, @left(to, now), to)

  left = from.capacity - (max(@full_at, now) - now)
  carried = min(Int(left) * to.refill / from.refill, to.capacity)
  @full_at = now + (to.capacity - u32(carried))
}

// Whether `after` is as many buzzes as `before`, to the second, or else a full allowance that's
// less.
pub spec fn is_carried(before: Int, from: Limits, after: Int, to: Limits) -> Bool {
  0 <= after
    and after * from.refill <= before * to.refill
    and (after == to.capacity or before * to.refill < (after + 1) * from.refill)
}

// What's left of the allowance, as the seconds that it took to refill.
pub spec fn Meter.left(self, limits: Limits, now: Int) -> Int {
  limits.capacity - max(@full_at - now, 0)
}

// Whether the two have the same allowance and back-off.
pub spec fn Meter.has_spent_as(self, other: Meter) -> Bool {
  @full_at == other.full_at and @last_buzz == other.last_buzz and @ignored == other.ignored
}

// Nothing is from the future, and no more than the allowance has been spent.
pub fn Meter.is_possible(self, limits: Limits, now: Time) -> Bool {
  @last_buzz <= now and @full_at <= now + limits.capacity
}

inline fn Meter.reason_at(self, limits: Limits, is_reply: Bool, now: Time) -> ReasonCode {
  needs_reserve = now < @room_at(limits, limits.like_capacity)
  if limits.awake_at(now) != now {
    codes.quiet_hours
  } else if now < @room_at(limits, limits.capacity) {
    codes.no_allowance
  } else if is_reply {
    if needs_reserve { codes.used_reserve } else { codes.within_allowance }
  } else if needs_reserve {
    codes.reserved_for_replies
  } else if now < @pause_ends(limits) {
    codes.backing_off
  } else {
    codes.within_allowance
  }
}

// When one more buzz will fit in an allowance of this capacity.
inline fn Meter.room_at(self, limits: Limits, capacity: Capacity) -> Earliest {
  if capacity == 0 { not_ever } else { max(@full_at + limits.refill, capacity) - capacity }
}

inline fn Meter.pause_ends(self, limits: Limits) -> Earliest {
  @last_buzz + limits.pause_after(@ignored)
}

inline fn Meter.buzz(edit self, limits: Limits, now: Time) {
  @full_at = max(@full_at, now) + limits.refill
  @last_buzz = now
  @ignored = min(@ignored + 1, max_count)
}
