// Decides which of many users' notifications go out now, wait for a digest or expire.
//
// The package has no clock and sends nothing. The caller passes in what has happened, and delivers
// what the report says to.

pub module

import ./core/batch
import ./core/codes
import ./core/policy as policies
import ./core/report as reports
import ./core/saving
import ./core/snapshot as snapshots
import ./core/users as state

pub const minute = policies.minute
pub const hour = policies.hour
pub const day = policies.day
pub const last_time = policies.last_time

pub type Time = policies.Time
pub type Policy = policies.Policy
pub type UtcOffset = policies.UtcOffset
pub type TimeOfDay = policies.TimeOfDay
pub type Refill = policies.Refill
pub type Span = policies.Span

pub type UserId = batch.UserId
pub type NotificationId = batch.NotificationId
pub type Kind = codes.Kind
pub type Event = batch.Event
pub type Refusal = batch.Refusal

pub type Status = codes.Status
pub type Reason = codes.Reason
pub type Decision = reports.Decision
pub type Digest = reports.Digest
pub type Report = reports.Report

pub type InvalidState = snapshots.InvalidState

// The state that one batch leaves for the next.
pub type Planner {
  // Where the last batch ended.
  pub readonly now: Time,
  users: state.Users,
}
  claim @users.is_sound(@now)

pub fn Planner.new() -> Planner { Planner { now: 0, users: state.Users.empty() } }

// Adds a user with a full allowance, and returns their id. The ids are 0, 1, 2 and so on.
pub fn Planner.add_user(edit self, policy: Policy) -> UserId {
  @users.add(policy, proof_only(@now))
}

pub fn Planner.user_count(self) -> Size { @users.size() }

pub fn Planner.policy(self, user: UserId) -> Policy {
  require user < @user_count()

  @users.policy(user)
}

// Changes a user's policy from `now` on, even for what's already waiting. The user keeps the buzzes
// that they had left, up to the new allowance, so a change never tops them up.
pub fn Planner.set_policy(edit self, user: UserId, policy: Policy) {
  require user < @user_count()

  @users.set_policy(user, policy, @now)
}

// Takes the events from `now` to `until`, both included, and lets that time pass for every user.
// Each user's events have to be in order of time. A batch that's refused changes nothing.
pub fn Planner.advance(edit self, events: [Event], until: Time) -> Report fails Refusal {
  claim succeeds == batch.is_valid(events, (old self).user_count(), old @now, until)
  claim if fails refusal { refusal.is_fair(events, @user_count(), @now, until) }
  claim if fails { identical(self, old self) } else { @now == until }

  checked = batch.Batch(events, @users.size(), @now, until)
  report = @users.run(checked)
  @now = until
  report
}

// The earliest `until` at which a batch with no events would be accepted and report something, or
// none if there's no such time. It may be `now`, but is never earlier. Use it to set a timer.
pub fn Planner.next_due(self) -> Time? {
  // What has outlived a lifetime that was just cut expires as the next batch begins.
  max(try @users.next_wake_time(proof_only(@now)), @now)
}

// The whole state, for `load` to carry on from. The bytes have no checksum.
pub fn Planner.save(self) -> List<u8> { saving.save(@now, @users) }

pub fn Planner.load(saved: [u8]) -> Planner fails InvalidState {
  (now, users) = saving.load(saved)
  Planner { now, users }
}
