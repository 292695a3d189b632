// A policy in the form that a lane works with, where every field is 32 bits wide and nothing has to
// be multiplied or divided by a number that differs between users.

import ./policy { Policy, Refill, Span, Time, TimeOfDay, day, max_refill }

pub const max_capacity = 255 * max_refill

// Later than any notification can expire, with a day to spare below 2^32.
pub const not_ever = 4_290_000_000

// When something could next happen, which may be after the last Time, or `not_ever`.
pub type Earliest = u32 where it <= not_ever

// An amount of allowance, as the seconds that it takes to refill.
pub type Capacity = u32 where it <= max_capacity

// This many doublings take a pause of one second past the longest Span.
const max_doublings = 25

// A number of ignored buzzes. This many exhaust any patience, and then reach the longest pause.
pub const max_count = 255 + max_doublings
pub type Count = u32 where it <= max_count

pub data Limits {
  // Adding this to a time moves the start of the quiet hours to midnight.
  quiet_shift: TimeOfDay,
  quiet_length: TimeOfDay,

  // Any time before this is quiet too, since the caller can't deliver. It's the same for all users.
  resume_time: Time,
  refill: Refill,
  capacity: Capacity,

  // The capacity without the reserve.
  like_capacity: Capacity,
  patience: Count,
  first_pause: Span,
  longest_pause: Span,
  lifetime: Span,
}

// Whether the reserve is part of the allowance, and neither is a fraction of a buzz.
pub spec fn Limits.has_whole_buzzes(self) -> Bool {
  @like_capacity <= @capacity
    and (@capacity == 0 or @capacity >= @refill)
    and (@like_capacity == 0 or @like_capacity >= @refill)
}

pub fn Limits.new(policy: Policy, resume_time: Time = 0) -> Limits {
  claim result.has_whole_buzzes(), result.lifetime == policy.lifetime

  allowance = u32(policy.allowance)
  Limits {
    quiet_shift: u32((Int(policy.utc_offset) - policy.quiet_from).floor_mod(day)),
    quiet_length: u32((Int(policy.quiet_until) - policy.quiet_from).floor_mod(day)),
    resume_time,
    refill: policy.refill_every,
    capacity: allowance * policy.refill_every,
    like_capacity: (allowance - min(allowance, policy.reserved)) * policy.refill_every,
    patience: max(policy.patience, 1),
    first_pause: policy.first_pause,
    longest_pause: policy.longest_pause,
    lifetime: policy.lifetime,
  }
}

// The first second, from `time` on, that's outside the quiet hours and any outage.
pub inline fn Limits.awake_at(self, time: Earliest) -> u32 {
  resumed = max(time, @resume_time)
  since_quiet_began = (resumed + @quiet_shift) % day
  resumed + (max(since_quiet_began, @quiet_length) - since_quiet_began)
}

// When the next quiet hours begin, even if they have no length.
pub fn Limits.quiet_begins_after(self, time: Time) -> u32 {
  time + (day - (time + @quiet_shift) % day)
}

// How long likes have to wait after the last of this many ignored buzzes.
pub inline fn Limits.pause_after(self, ignored: Count) -> Span {
  doublings = min(max(ignored, @patience) - @patience, max_doublings)
  if ignored < @patience {
    0
  } else if @first_pause > @longest_pause >> doublings {
    @longest_pause
  } else {
    @first_pause << doublings
  }
}
