// Decides which of many users' notifications go out now, wait for a digest or expire.
//
// The package has no clock and sends nothing. The caller passes in what has happened, and delivers
// what the report says to.

pub module

must only panic explicitly

import ./core/batch
import ./core/codes
import ./core/copies { Latest }
import ./core/entry { entries_of }
import ./core/formats
import ./core/intake
import ./core/meter { Meter }
import ./core/policy as policies
import ./core/posts
import ./core/report as reports
import ./core/saving
import ./core/turn { Turn }
import ./core/users as state { Person }

pub const minute = policies.minute
pub const hour = policies.hour
pub const day = policies.day
pub const last_time = policies.last_time

pub type Time = policies.Time
pub type Policy = policies.Policy
pub type UtcOffset = policies.UtcOffset
pub type TimeOfDay = policies.TimeOfDay
pub type Refill = policies.Refill
pub type Span = policies.Span

pub type UserId = intake.UserId
pub type NotificationId = intake.NotificationId
pub type PostId = intake.PostId
pub type Kind = codes.Kind
pub type Event = intake.Event
pub type Refusal = intake.Refusal

pub type Status = codes.Status
pub type Reason = codes.Reason
pub type Decision = reports.Decision
pub type Digest = reports.Digest
pub type PostSummary = posts.PostSummary
pub type Report = reports.Report

pub type InvalidState = formats.InvalidState

// The state that one batch leaves for the next.
pub type Planner {
  // Where the last batch ended.
  pub readonly now: Time,
  users: state.Users,
  latest: Latest,
}
  claim @users.is_sound(@now), @users.honors_mutes(), @latest.is_for(@users.count())

internal spec fn Planner.person(self, user: UserId) -> Person { @users.person(user) }

internal spec fn Planner.resume_time(self) -> Time { @users.table.resume_time }

// Whether this is a like or a reply that has already arrived, and that the next batch could repeat.
internal spec fn Planner.remembers(self, event: Event) -> Bool { @latest.has(event, @now) }

// A batch's events without the copies, whether the first is in that batch or in an earlier one.
internal spec fn Planner.fresh(self, events: [Event]) -> [Event] { @latest.fresh(events, @now) }

internal spec fn Planner.remembers_as(self, other: Planner) -> Bool {
  every event: Event { @remembers(event) == other.remembers(event) }
}

// What a batch has to do for one user. core/turn.stet works that out.
internal spec fn Planner.turn(self, user: UserId, events: [Event], until: Time) -> Turn {
  @person(user).turn(user, entries_of(@fresh(events), user), @now, until)
}

internal spec fn Planner.is_saved_in(self, saved: [u8]) -> Bool {
  saving.is_saved(saved, @now, @users, @latest)
}

internal spec fn Planner.is_like(self, other: Planner) -> Bool {
  @now == other.now and @users.is_like(other.users) and @remembers_as(other)
}

pub fn Planner.new() -> Planner {
  claim result.now == 0, result.user_count() == 0, result.resume_time() == 0
  claim every event: Event { not result.remembers(event) }

  Planner { now: 0, users: state.Users.empty(), latest: Latest() }
}

// Adds a user with a full allowance, and returns their id. The ids are 0, 1, 2 and so on.
pub fn Planner.add_user(edit self, policy: Policy) -> UserId {
  claim result == (old self).user_count(), @user_count() == result + 1, @now == old @now
  claim @resume_time() == (old self).resume_time(), @remembers_as(old self)
  claim @person(result)
    == Person { policy, resume_time: @resume_time(), meter: Meter {}, waiting: [], muted: [] }
  claim every other: UserId {
    if other < result { @person(other) == (old self).person(other) }
  }

  @users.add(policy, proof_only(@now))
}

pub fn Planner.user_count(self) -> Size { @users.size() }

pub fn Planner.policy(self, user: UserId) -> Policy {
  require user < @user_count()
  claim result == @person(user).policy

  @users.policy(user, proof_only(@now))
}

// The posts that a user has muted as of `now`, in rising order.
pub fn Planner.muted_posts(self, user: UserId) -> List<PostId> {
  require user < @user_count()
  claim every post: PostId { result.has(post) == @person(user).muted.has(post) }
  claim every index in 1..result.size { result[index - 1] < result[index] }

  @users.muted_posts(user)
}

// Changes a user's policy from `now` on, even for what's already waiting. The user keeps the buzzes
// that they had left, up to the new allowance, so a change never tops them up.
//
// `now` is where the last batch ended, since the planner has no clock. So first run a batch up to
// the present, with whatever has arrived. Otherwise a digest may fall due at a time that has
// passed, and you could only push it late, perhaps in the user's quiet hours.
pub fn Planner.set_policy(edit self, user: UserId, policy: Policy) {
  require user < @user_count()
  claim @user_count() == (old self).user_count(), @now == old @now
  claim @resume_time() == (old self).resume_time(), @remembers_as(old self)
  claim @person(user).has_changed((old self).person(user), policy, @now)
  claim every other: UserId {
    if other < @user_count() and other != user { @person(other) == (old self).person(other) }
  }

  @users.set_policy(user, policy, @now)
}

// Says that nothing can be delivered from `now` up to this time, which makes those quiet hours for
// every user. It replaces any earlier resume time, so one that's no later than `now` ends an
// outage. Call it before the batch that catches up.
pub fn Planner.set_resume_time(edit self, resume_time: Time) {
  claim @resume_time() == resume_time, @user_count() == (old self).user_count(), @now == old @now
  claim @remembers_as(old self)
  claim every user: UserId {
    @person(user) == Person { ..(old self).person(user), resume_time }
  }

  @users.set_resume_time(resume_time, @now)
}

// Takes the events from `now` to `until`, both included, and lets that time pass for every user.
// Each user's events have to be in order of time. A batch that's refused changes nothing.
// A like or a reply that's equal to an earlier one, in any batch, is a copy and is ignored.
pub fn Planner.advance(edit self, events: [Event], until: Time) -> Report fails Refusal {
  claim succeeds == intake.is_valid(events, (old self).user_count(), old @now, until)
  claim if fails refusal { refusal.is_fair(events, @user_count(), @now, until) }
  claim if fails { identical(self, old self) } else { @now == until }
  claim @user_count() == (old self).user_count(), @resume_time() == (old self).resume_time()
  claim if succeeds {
    every user: UserId {
      if user < @user_count() {
        (old self).person(user).has_had((old self).turn(user, events, until), result, @person(user))
      } else {
        reports.of_user(result.decisions, user) == [] and reports.digests_of(result, user) == []
      }
    }
  }

  claim if succeeds {
    every event: Event {
      @remembers(event)
        == (event.at == until and ((old self).remembers(event) or copies.is_copy(event, events)))
    }
  }

  var checked = batch.Batch(events, @users.size(), @now, until)
  @latest.remove_copies(edit checked, proof_only(events), proof_only(@users.count()))
  proof copies.fresh_are_valid(old @latest, events, @users.count(), @now, until)
  proof batch.is_dealt(checked, (old self).fresh(events), @users.count())
  report = @users.run(checked)
  @now = until
  report
}

// The earliest `until` at which a batch with no events would be accepted and report something, or
// none if there's no such time. It may be `now`, but is never earlier. Use it to set a timer.
pub fn Planner.next_due(self) -> Time? {
  claim every user: UserId {
    if user < @user_count() {
      max(@person(user).wake_time(@now), @now) >= (result else last_time + 1)
    }
  }

  claim if result is some(due) {
    @now <= due and any user: UserId {
      user < @user_count() and @person(user).wake_time(@now) <= due
    }
  }

  // What has outlived a lifetime that was just cut expires as the next batch begins.
  max(try @users.next_wake_time(proof_only(@now)), @now)
}

// The whole state, for `load` to carry on from.
pub fn Planner.save(self) -> List<u8> {
  claim @is_saved_in(result)

  saving.save(@now, @users, @latest)
}

// Refuses a damaged state, though damage can go unnoticed in one from before there was a checksum.
pub fn Planner.load(saved: [u8]) -> Planner fails InvalidState {
  claim if succeeds { formats.may_load(saved) }
  claim every planner: Planner {
    if planner.is_saved_in(saved) { succeeds and result.is_like(planner) }
  }

  (now, users, latest) = saving.load(saved)
  Planner { now, users, latest }
}

// Any batch that's accepted gives each user a turn that the laws in core/proofs/ apply to.
internal proof fn turn_is_sound(planner: Planner, user: UserId, events: [Event], until: Time) {
  require user < planner.user_count(),
    intake.is_valid(events, planner.user_count(), planner.now, until)
  claim planner.turn(user, events, until).is_sound()

  fresh_are_valid(planner, events, until)
  batch.entries_are_in_order(planner.fresh(events), planner.user_count(), planner.now, until, user)
}

internal proof fn fresh_are_valid(planner: Planner, events: [Event], until: Time) {
  require intake.is_valid(events, planner.user_count(), planner.now, until)
  claim intake.is_valid(planner.fresh(events), planner.user_count(), planner.now, until)

  copies.fresh_are_valid(planner.latest, events, planner.user_count(), planner.now, until)
}
