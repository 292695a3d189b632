// Gives one user 30 likes a second from 22:00 to 07:00, in a batch each second. The night has to
// stay quick, whatever else happens each second.

import saveup { Event, NotificationId, Planner, Policy, Time, day, hour }

const second_count = 9 * hour
const likes_a_second = 30
const like_count = second_count * likes_a_second

const usual = Policy { utc_offset: 0 }
const other = Policy { utc_offset: 0, allowance: 7, lifetime: 12 * hour }

type Night = same_policy | policies_by_turns

fn main() {
  for night in Night.all { night.play() }
}

// The policy that's set before the batch of this second. They're counted from 1.
fn Night.policy(self, second: Int) -> Policy? {
  match self {
    :same_policy => usual
    :policies_by_turns => if second % 2 == 1 { usual } else { other }
  }
}

fn Night.play(self) {
  began = Clock.monotonic()
  var planner = Planner()
  user = planner.add_user(usual)
  for second in 1..=second_count {
    at: Time = u32(22 * hour + second - 1)
    events = List.filled_by(likes_a_second, index => {
      Event { user, at, kind: :like, id: u64((second - 1) * likes_a_second + index + 1), post: 10 }
    })

    // allow(slow-guard): it only adds up four shards' sizes.
    if @policy(second) is some(policy) { planner.set_policy(user, policy) }
    report = planner.advance(events, at)
    if report.decisions.any(each => each.status is not :waiting) { panic("{@name} ended a wait") }
    if Clock.monotonic() - began > 10s { panic("{@name} took 10 s for {second} batches") }
  }

  report = planner.advance([], day + 8 * hour)
  if Clock.monotonic() - began > 10s { panic("{@name} took {Clock.monotonic() - began}") }
  Console.print("{@name} took {(Clock.monotonic() - began).ms()} ms")

  kept: List<NotificationId> = List.filled_by(like_count, index => u64(index + 1))
  [digest] = report.digests else panic("{@name} should have one digest")
  if digest.at != day + 7 * hour or report.ids_in(digest) != kept {
    panic("{@name} has the wrong digest")
  }
}
