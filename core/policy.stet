// What a user has chosen: quiet hours and limits. All times are in seconds.
//
// A lane is 32 bits wide. The ranges here are as large as they can be while a time plus a full
// allowance's worth of refills still fits in one.

pub const minute = 60
pub const hour = 60 * minute
pub const day = 24 * hour

// The start of the year 2100.
pub const last_time = 4_102_444_800
pub const max_refill = 7 * day
pub const max_span = 366 * day

// Seconds since the start of 1970, in UTC.
pub type Time = u32 where it <= last_time

// Seconds since midnight.
pub type TimeOfDay = u32 where it < day

// How far a user's clock is ahead of UTC.
pub type UtcOffset = i32 where -day < it < day
pub type Refill = u32 where 1 <= it <= max_refill
pub type Span = u32 where it <= max_span

// A buzz is a notification that's sent, or a digest. Any mix of values is a valid policy.
pub data Policy {
  // This has no default, since a wrong one would put the quiet hours in the user's daytime.
  utc_offset: UtcOffset,

  // Nothing buzzes from the first of these local times until the second, which may be on the next
  // day. If they're equal, there are no quiet hours.
  quiet_from: TimeOfDay = 22 * hour,
  quiet_until: TimeOfDay = 7 * hour,

  // How many buzzes can be saved up, and how long each takes to come back. With an allowance of 0,
  // nothing ever buzzes.
  allowance: u8 = 6,
  refill_every: Refill = 30 * minute,

  // Likes have to leave this much of the allowance for replies.
  reserved: u8 = 2,

  // After this many buzzes with no visit, likes pause for `first_pause`. Each further buzz starts a
  // pause that's twice as long, up to `longest_pause`. If either is 0, likes never pause.
  patience: u8 = 3,
  first_pause: Span = 15 * minute,
  longest_pause: Span = 4 * hour,

  // A notification that has waited this long expires.
  lifetime: Span = day,
}

pub spec fn Policy.is_quiet(self, at: Int) -> Bool {
  local = (at + @utc_offset).floor_mod(86_400)
  if @quiet_from <= @quiet_until {
    @quiet_from <= local < @quiet_until
  } else {
    local >= @quiet_from or local < @quiet_until
  }
}
