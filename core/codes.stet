// The kinds of event, and the statuses and reasons of a decision.
//
// Callers see variants. A loop that handles a variant isn't vectorized, so the lanes use a 32-bit
// code for each case, which is its position.

pub type Kind = like | reply | visit | take_back | mute | unmute
pub type Status = sent | waiting | digested | expired

pub type Reason =
  // Why a notification was sent. Only a reply can use the reserve.
  | within_allowance
  | used_reserve
  // Why one that's waiting or digested was held when it arrived. The first that applies is given.
  | quiet_hours
  | no_allowance
  | reserved_for_replies
  | backing_off
  // Why one expired.
  | seen_in_app
  | too_old
  | taken_back
  | muted

pub type KindCode = distinct u32 where it < 4
pub type StatusCode = distinct u32 where it < 4
pub type ReasonCode = distinct u32 where it < 10

pub const like = KindCode(0)
pub const reply = KindCode(1)
pub const visit = KindCode(2)

// Only time passes. A lane is given these once its user's events have run out. It's also the code
// for a take-back, a mute and an unmute.
pub const tick = KindCode(3)

pub const sent = StatusCode(0)
pub const waiting = StatusCode(1)
pub const digested = StatusCode(2)
pub const expired = StatusCode(3)

pub const within_allowance = ReasonCode(0)
pub const used_reserve = ReasonCode(1)
pub const quiet_hours = ReasonCode(2)
pub const no_allowance = ReasonCode(3)
pub const reserved_for_replies = ReasonCode(4)
pub const backing_off = ReasonCode(5)
pub const seen_in_app = ReasonCode(6)
pub const too_old = ReasonCode(7)
pub const taken_back = ReasonCode(8)
pub const muted = ReasonCode(9)

internal fn Reason.code(self) -> ReasonCode { ReasonCode(u32(Int(self))) }
pub fn StatusCode.status(self) -> Status { Status.all[Int(self)] }
pub fn ReasonCode.reason(self) -> Reason { Reason.all[Int(self)] }

// A status and a reason in one byte.
pub type Outcome = u8 where it < 40

pub inline fn outcome_of(status: StatusCode, reason: ReasonCode) -> Outcome {
  u8(u32(reason) * 4 + u32(status))
}

pub inline fn status_in(outcome: Outcome) -> Status { Status.all[outcome % 4] }
pub inline fn reason_in(outcome: Outcome) -> Reason { Reason.all[outcome / 4] }

pub inline fn ReasonCode.is_for_sending(self) -> Bool { self <= used_reserve }

internal fn Reason.is_for_holding(self) -> Bool {
  self is :quiet_hours | :no_allowance | :reserved_for_replies | :backing_off
}
