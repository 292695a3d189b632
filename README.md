# saveup: send now or save up

This Stet package keeps a popular post from buzzing someone's phone all night. You pass it batches of
likes, replies and app visits. It decides whether each notification is sent, waits for a digest or expires,
and gives the reason. It has no clock and sends nothing itself.

## Running a batch
Add the package to your program with `stet add PATH_TO_THIS_FOLDER social/saveup`. That proves its guards
again, which takes a few minutes, and so does your first release. Then `stet run` runs this example.

```stet
import social/saveup { Event, Planner, Policy, hour }

fn main() {
  var planner = Planner()
  ada = planner.add_user(Policy { utc_offset: 0 })

  // Times are seconds since 1970, in UTC. These arrive while Ada is asleep.
  night = [
    Event { user: ada, at: hour, kind: :like, id: 1, post: 10 },
    Event { user: ada, at: hour, kind: :reply, id: 2, post: 20 },
    Event { user: ada, at: hour, kind: :like, id: 3, post: 30 },
    Event { user: ada, at: 2 * hour, kind: :mute, id: 0, post: 30 },
  ]

  for decision in planner.advance(night, 3 * hour).decisions {
    Console.print("{decision.id} is {decision.status.name}: {decision.reason.name}")
  }

  // The next batch can run in another process.
  var restarted = Planner.load(planner.save())
  morning = restarted.advance([], 8 * hour)
  for digest in morning.digests {
    Console.print("user {digest.user} gets {morning.ids_in(digest)} at {digest.at / hour}:00")
    for each in morning.posts_in(digest) {
      Console.print("post {each.post}: likes {each.like_count}, replies {each.reply_count}")
    }
  }
}
```
```text
1 is waiting: quiet_hours
2 is waiting: quiet_hours
3 is expired: muted
user 0 gets [1, 2] at 7:00
post 20: likes 0, replies 1
post 10: likes 1, replies 0
```

For a whole night with a popular post, run `stet build demo/main.stet -o tmp/demo && tmp/demo` here.

| Call | What it does |
|-|-|
| `add_user(policy)` | Adds a user with a full allowance. The ids are 0, 1, 2 and so on. |
| `advance(events, until)` | Runs a batch, lets time pass for everyone up to `until`, and returns a `Report`. |
| `next_due()` | Gives the earliest `until` at which an empty batch reports something, or none. It may be the last `until`. Ask again after each batch, new policy or resume time. |
| `policy(user)`, `set_policy(user, policy)` | Read and change a user's settings. |
| `muted_posts(user)` | Lists a user's muted posts, in rising order. |
| `set_resume_time(time)` | Says that you can't deliver until then. |
| `save()`, `Planner.load(bytes)` | Write and read the state. |

A batch's events have to be from between the last `until` and this one, both included, and each user's
have to be in order. Otherwise `advance` fails with a `Refusal` that names the event, and changes nothing.

## The rules
A *buzz* is a notification that's sent, or a digest. Each user has a `Policy`, whose times are in seconds.

| Fields | Default | Meaning |
|-|-|-|
| `utc_offset` | required | The user's clock is this far ahead of UTC. |
| `quiet_from`, `quiet_until` | 22:00, 07:00 | Nothing buzzes between these local times. Equal times turn that off. |
| `allowance`, `refill_every` | 6, 30 minutes | This many buzzes can be saved up, and each takes this long to come back. |
| `reserved` | 2 | Likes leave this many for replies. If that's all of them, likes only get through in a digest that has a reply. |
| `patience`, `first_pause`, `longest_pause` | 3, 15 minutes, 4 hours | After this many buzzes with no visit, likes pause. Each further buzz doubles the pause. |
| `lifetime` | a day | A notification may wait this long. |

| Status | Reasons |
|-|-|
| `sent` | `within_allowance`, `used_reserve` |
| `waiting` | `quiet_hours`, `no_allowance`, `reserved_for_replies`, `backing_off` |
| `digested` | The reason that it had to wait |
| `expired` | `seen_in_app`, `too_old`, `taken_back`, `muted` |

A notification that's `waiting` is reported once more, when it's digested or expires. A digest takes all
that its user has waiting, at the first second that the rules allow. A visit expires all of it.

**Posts.** A like or a reply may name its `post`, where 0 means none. `posts_in` lists a digest's posts
from the most replies down, then from the most likes, and then from the lowest number.

**Take-backs and mutes.** A `take_back` drops each waiting notification that has its `id` and `post`, or
just its `id` if the post is 0. A `mute` drops what's waiting on its `post`, and whatever arrives on it
until an `unmute`. Post 0 can't be muted. What's dropped uses no allowance, and never comes back.

**Copies.** A like or a reply is ignored if an earlier one, in any batch, has the same `user`, `at`,
`kind`, `id` and `post`. If any of those differs, they're two notifications, so ids needn't be unique.

**Outages.** Events keep their own times, so a late batch reports buzzes that you can only push late. So
call `set_resume_time` before you catch up. From the last `until` up to that time, but not including it,
it's quiet hours for everyone. A second call replaces the first.

**New policies.** A new policy applies from the end of the last batch, even to what's waiting. If that was
hours ago, a digest can fall due at a time that has passed. So first run a batch up to the present.

```stet
import social/saveup { Event, Planner, Policy, hour }

fn main() {
  var planner = Planner()
  ada = planner.add_user(Policy { utc_offset: 0 })
  _ = planner.advance([Event { user: ada, at: hour, kind: :reply, id: 1 }], hour)

  // It's 03:00. Without this batch, Ada's digest would be due at 01:00, and you'd wake her now.
  report = planner.advance([], 3 * hour)
  Console.print("there are {report.digests.size} digests to deliver first")
  planner.set_policy(ada, Policy { ..planner.policy(ada), quiet_from: 2 * hour })
  if planner.next_due() is some(due) { Console.print("her digest is due at {due / hour}:00") }
}
```
```text
there are 0 digests to deliver first
her digest is due at 7:00
```

## Limits
- One `until` that's far ahead, as from a bad clock, is accepted. Every later batch at the true time is then
  refused, even after a restart, until you load an older state.
- A decision has only its notification's id, and not the post or the kind. If ids repeat, you can't always
  tell which notification it's for.
- Steady replies can keep a like back until it's too old. Each goes out alone, and starts the pause again.
- A take-back drops both a like and a reply that have its id and post, so keep their ids apart. One that
  finds nothing waiting is forgotten, and one in the same second as a digest is too late.
- A copy is checked like any event, so one that's late or out of order gets its whole batch refused.
- An outage starts at once, so you can't schedule one ahead. Notifications still grow too old in it.
- `load` fails with `InvalidState` if one byte has changed, if the state is cut short, or if damage after its
  first 12 bytes has changed its size. Other accidental damage gets through about once in 2^64 times. That's
  no defense against a forged checksum, or a whole state that's out of date.
- Whatever earlier versions saved still loads. The first two formats have no checksum, so damage to them can
  go unnoticed until you save again. State from before copies were ignored only tells of what's waiting, so a
  copy of something that it had sent or expired is taken as new.
- The package panics if it's given a user who was never added or another report's digest, or if it runs out
  of user ids or of room.

## What's proved, and what's only tested
core/turn.stet says what a batch has to do for one user, by taking the steps in core/meter.stet one event at
a time. `advance` is proved to give every user just those decisions and digests, and to leave them in that
state. The proofs are about calls that return, and don't count a copy as a notification.

These are proved of the real planner, for every state and batch (saveup.stet, proved.stet and proofs/):
- A batch is refused exactly when it's bad. The refusal names the first event at fault, and nothing changes.
- Each notification either gets one final decision or is left waiting. Digests have just what's reported as
  digested, and `ids_in` and `posts_in` list it rightly. `ids_in` never gives another user's or time's ids.
- Nothing buzzes in quiet hours or before the resume time, which only `set_resume_time` changes.
- A user's buzzes are paid for by what they had left and what has refilled. A new policy never adds to that.
- While a user has no replies waiting or arriving, likes use none of the reserve.
- Cutting a batch in two changes no final decision, and leaves each user in the same state.
- In a batch that's accepted, just the copies are ignored, and they change nothing.
- Nothing on a muted post is sent, digested or left waiting, and `muted_posts` lists just those posts.
- A take-back drops just the waiting notifications that it names.
- If a notification is dropped or expires, all the others are decided as if it had never been passed in.
- An empty batch that ends at `next_due()` or later is accepted and reports something. No other reports anything.
- After a batch up to the present, a new policy makes nothing due or reported for an earlier time.
- `load` accepts whatever `save` wrote, and the next batch gives the same decisions and digests as without
  the restart. It refuses the three kinds of damage that are listed under Limits.

These are proved of the steps for one user, leaving out copies and muted posts (proofs/steps.stet):
- A notification is held for `quiet_hours` exactly if it arrives in them, or in an outage.
- No stretch of time has more buzzes than the allowance plus what refills in it. If the policy changes,
  that's the first allowance and the fastest refill.
- After a like is sent, or a digest with no reply, the reserved number of replies could all be sent at once.
- A user who is awake, has a full allowance that's larger than the reserve, and has just visited gets a like
  at once, unless there's an outage.
- A digest is due by the time that a new notification of a kind that's waiting would be sent.

Every index, conversion and sum is also proved safe, for any batch and any saved bytes, apart from some 64-bit
counters that `stet add` lists as 10 guards. Two more panics check sizes that are proved to be right.

The rest is only tested, in planner_tests/ and by the scripts in test/:
- A plain model checks which other reason is given, how long a pause lasts, when a notification expires, what a
  visit does, and that a mute drops only what it names.
- Tests check that cutting a batch never splits a digest, and that each user's items are together in a report.
- They check that earlier formats load and mean what they did, and that wider damage is refused.
- Scripts check that several cores give the same answers as one, which the proofs assume.
- They also run the examples above, and check that calls stay quick with 500,000 users, a queue of a million,
  or a million likes in one second.

## Speed and memory
Users run 32 at a time, one in each SIMD lane, in four shards that share the cores. `STET_CORES=1` keeps them
to one. A very busy user runs outside the lanes, and so does one who may have something dropped.

These are the best of several runs on a shared server with four cores and AVX-512. Others took twice as long.
`stet build bench/week.stet -o tmp/week && tmp/week` plays 100 million events for 200,000 users, and saves each
hour. It takes 4.5 s and 135 MB, or 6.5 s on one core. bench/main.stet gives these times for each event:

| Users | Events in a batch | Plain | With posts | With 5% take-backs too | With 1% copies |
|-|-|-|-|-|-|
| 10,000 | 100,000, spread evenly | 18 ns | 24 ns | 46 ns | 23 ns |
| 10,000 | 100,000, mostly for one user | 17 ns | 25 ns | 62 ns | 33 ns |
| 10,000 | 100 | 67 ns | 96 ns | 137 ns | 75 ns |
| 1,000,000 | 10,000 | 67 ns | 70 ns | 76 ns | 64 ns |

Some costs grow with the number of users or notifications. The times here are for a million.
- Even a batch of one event takes 30 µs, so gather events into batches. `set_resume_time` takes 20 ms.
- `posts_in` does its work at each call, which takes 0.1 s if all the posts differ.
- A take-back or a mute reads its user's whole queue, in 35 ms. A queue of 512 or more then becomes a
  *backlog*, in which later ones only touch what they drop. The first of each sort (a mute, or a take-back with
  or without a post) takes 50 ms more to build a lookup. Both costs are paid again after a digest, a visit or a
  restart, or once half of the backlog has gone.
- A backlog takes 40 bytes for each notification, and each lookup up to 60 more. While anyone has one, `save`
  copies all the users' state, and takes up to four times as long.
- Finding copies is quickest if ids rise through a batch. Otherwise it takes 40 bytes or more for each event,
  and a huge batch that's mostly for one user takes four times as long. The likes and replies from the second
  of the last `until` are kept until time moves on, at 24 bytes or more each.

Saved state takes about 11 bytes for each user, 25 for each different policy, and up to 25 for each like or
reply from that last second. A waiting notification takes 4 bytes if ids rise in small steps, 12 if not, or 20
if it has a post, and the same in memory. A mute takes up to 9 bytes saved and 30 in memory, but a user's first
takes up to 15 and 150.
