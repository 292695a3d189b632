// Gives one user 30 likes a second from 22:00 to 07:00, in a batch each second. The night has to
// stay quick, whatever else happens each second.

import saveup { Decision, Event, NotificationId, Planner, Policy, PostId, Time, day, hour }
import ./support/time_limit { TimeLimit }

const second_count = 9 * hour
const likes_a_second = 30
const like_count = second_count * likes_a_second

const usual = Policy { utc_offset: 0 }
const other = Policy { utc_offset: 0, allowance: 7, lifetime: 12 * hour }

const post = 10

type Night =
  | middle_like
  | middle_like_on_its_post
  | old_like
  | newest_like
  | unknown_id
  | wrong_post
  | same_policy
  | policies_by_turns

fn main() {
  for night in Night.all { night.play() }
}

// The policy that's set before the batch of this second. They're counted from 1.
fn Night.policy(self, second: Int) -> Policy? {
  match self {
    :same_policy => usual
    :policies_by_turns => if second % 2 == 1 { usual } else { other }
    else => none
  }
}

// The take-back that ends it.
fn Night.take_back(self, second: Int) -> (Int, PostId)? {
  match self {
    :middle_like => (15 * second, 0)
    :middle_like_on_its_post => (15 * second, post)
    :old_like => (second, 0)
    :newest_like => (30 * second, 0)
    :unknown_id => (2_000_000 + second, 0)
    :wrong_post => (15 * second, 20)
    :same_policy | :policies_by_turns => none
  }
}

fn Night.play(self) {
  limit = TimeLimit.start(@name, 10s)
  var planner = Planner(), taken_back = Set<NotificationId>()
  user = planner.add_user(usual)
  for second in 1..=second_count {
    at: Time = u32(22 * hour + second - 1)
    var events = List.filled_by(likes_a_second, index => {
      Event { user, at, kind: :like, id: u64((second - 1) * likes_a_second + index + 1), post }
    })

    var expected = List<Decision>()
    if @take_back(second) is some((number, named_post)) {
      id = u64(number)
      events.push(Event { user, at, kind: :take_back, id, post: named_post })
      if self is not :unknown_id | :wrong_post {
        expected.push(Decision { id, user, at, status: :expired, reason: :taken_back })
        taken_back.add(id)
      }
    }

    if @policy(second) is some(policy) { planner.set_policy(user, policy) }
    report = planner.advance(events, at)
    if report.decisions.filter(each => each.status is not :waiting) != expected {
      panic("{@name} ended the wrong waits in batch {second}")
    }

    limit.check()
  }

  report = planner.advance([], day + 8 * hour)
  limit.check()
  Console.print("{@name} took {limit.spent().ms()} ms")

  kept = List.filled_by(like_count, index => u64(index + 1)).filter(id => not taken_back.has(id))
  [digest] = report.digests else panic("{@name} should have one digest")
  if digest.at != day + 7 * hour or report.ids_in(digest) != kept {
    panic("{@name} has the wrong digest")
  }
}
