// Decides which of many users' notifications go out now, wait for a digest or expire.

pub module

import ./core/policy

pub type Span = policy.Span

pub type Refill = policy.Refill

pub type TimeOfDay = policy.TimeOfDay

pub type UtcOffset = policy.UtcOffset

pub const minute = policy.minute
pub const hour = policy.hour
pub const day = policy.day

pub type Time = policy.Time
pub type Policy = policy.Policy
