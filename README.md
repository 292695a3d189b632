# saveup: send now or save up

A Stet package that keeps a popular post from buzzing someone's phone all night. You pass it batches
of likes, replies and app visits. It returns a decision and a reason for every notification, and the
digests that are due. It has no clock and sends nothing itself.

## Using it
Add it with `stet add PATH_TO_THIS_FOLDER social/saveup`.

```stet
import social/saveup { Event, Planner, Policy, hour }

fn main() {
  var planner = Planner()
  ada = planner.add_user(Policy { utc_offset: 0 })

  // Times are seconds since 1970, in UTC. This like arrives at 01:00, while Ada is asleep.
  night = planner.advance([Event { user: ada, at: hour, kind: :like, id: 41 }], 2 * hour)
  for decision in night.decisions {
    Console.print("{decision.id} is {decision.status.name}: {decision.reason.name}")
  }

  // The next batch can run in another process.
  var restarted = Planner.load(planner.save())
  morning = restarted.advance([], 8 * hour)
  for digest in morning.digests {
    Console.print("user {digest.user} gets {morning.ids_in(digest)} at {digest.at / hour}:00")
  }
}
```
```text
41 is waiting: quiet_hours
user 0 gets [41] at 7:00
```

For a whole night with a popular post, run `stet build demo/main.stet -o tmp/demo && tmp/demo`.

| Call | What it does |
|-|-|
| `add_user(policy)` | Adds a user with a full allowance. The ids are 0, 1, 2 and so on. |
| `advance(events, until)` | Runs a batch, lets time pass for everyone up to `until`, and returns a `Report`. |
| `next_due()` | Gives the earliest `until` at which an empty batch is accepted and reports something, or none, for setting a timer. |
| `policy(user)`, `set_policy(user, policy)` | Read and change a user's settings, as when their clocks change. |
| `save()`, `Planner.load(bytes)` | Write and read the state, at about 14 bytes a user, plus what's waiting. |

A batch's events have to be from between the last `until` and this one, both included, and each
user's have to be in order. Otherwise `advance` fails with a `Refusal` that names the event.

Ask `next_due()` again after each batch or change of policy. A new policy can make something due at
once, and then the answer is the last `until` itself. It's never earlier than that.

## The rules
A *buzz* is a notification that's sent, or a digest. Each user has a `Policy`, in seconds:

| Fields | Default | Meaning |
|-|-|-|
| `utc_offset` | required | How far the user's clock is ahead of UTC. |
| `quiet_from`, `quiet_until` | 22:00, 07:00 | Nothing buzzes between these local times. Equal times turn that off. |
| `allowance`, `refill_every` | 6, 30 minutes | How many buzzes can be saved up, and how fast each comes back. |
| `reserved` | 2 | How many of them likes have to leave for replies. |
| `patience`, `first_pause`, `longest_pause` | 3, 15 minutes, 4 hours | After that many buzzes with no visit, likes pause. Each further buzz doubles the pause. |
| `lifetime` | a day | How long a notification may wait. |

| Status | Reasons |
|-|-|
| `sent` | `within_allowance`, `used_reserve` |
| `waiting` | `quiet_hours`, `no_allowance`, `reserved_for_replies`, `backing_off` |
| `digested` | The reason that it had to wait |
| `expired` | `seen_in_app`, `too_old` |

A notification that's `waiting` is reported once more, by the batch in which it's digested or
expires. A digest takes all that its user has waiting, at the first second that the rules allow.

## What's proved, and what's tested
These are proved of the steps that a lane takes for one user, under any one policy (proved.stet):
- No notification is sent, and no digest goes out, in quiet hours.
- In any stretch of time, there are no more buzzes than the allowance plus what refills in that time.
- After a like is sent, the reserved number of replies could all be sent at once. That a digest of
  likes leaves the same room is only tested.
- A user who is awake, has a full allowance that's larger than the reserve, and has just opened the
  app, gets a like at once.
- A digest is due by the time that a new notification of a kind that's waiting would be sent.
- Ending a batch between two events changes neither the user's allowance and back-off nor the time
  of their digest.

It's also proved that a refused batch leaves the planner as it was, and that an empty batch which
ends at `next_due()` is never refused. That it reports something, that no earlier one does, and that
there's a due time whenever one would, are only tested.

The rest is only tested: sorting events into lanes, running the steps there, keeping track of what's
waiting, building the report, changing a policy, saving and loading. So the tests are what show that
each notification has exactly one outcome, and that splitting batches never changes one. They check
those rules on made-up traffic, and compare every decision with a plain model that goes through the
time tick by tick (tests/).

## Speed
A batch is sorted by user, and users with similar numbers of events run sixteen at a time, one in each
32-bit lane (core/lanes.stet). A user who is far busier than the rest runs alone. Most of the time
goes on moving notifications in and out of memory, and about a tenth on the rules.

`stet build bench/main.stet -o tmp/bench && tmp/bench` gave about these times, on one core of a
shared server with AVX-512. They were much the same with only AVX2, and up to 2.5 times as long in
the worst run.

| Users | Events in a batch | Time for each event |
|-|-|-|
| 10,000 | 100,000, spread evenly or mostly for one user | 30 ns |
| 10,000 | 100 | 60 ns |
| 10,000 | 10,000,000, mostly for one user | 60 ns |
| 1,000,000 | 10,000 | 120 ns |
