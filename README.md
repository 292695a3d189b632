# saveup: send now or save up

A Stet package that keeps a popular post from buzzing someone's phone all night. You pass it batches
of likes, replies and app visits. It returns a decision and a reason for every notification, and the
digests that are due. It has no clock and sends nothing itself.

## Using it
Add it with `stet add PATH_TO_THIS_FOLDER social/saveup`.

```stet
import social/saveup { Event, Planner, Policy, hour }

fn main() {
  var planner = Planner()
  ada = planner.add_user(Policy { utc_offset: 0 })

  // Times are seconds since 1970, in UTC. This like arrives at 01:00, while Ada is asleep.
  night = planner.advance([Event { user: ada, at: hour, kind: :like, id: 41 }], 2 * hour)
  for decision in night.decisions {
    Console.print("{decision.id} is {decision.status.name}: {decision.reason.name}")
  }

  // The next batch can run in another process.
  var restarted = Planner.load(planner.save())
  morning = restarted.advance([], 8 * hour)
  for digest in morning.digests {
    Console.print("user {digest.user} gets {morning.ids_in(digest)} at {digest.at / hour}:00")
  }
}
```
```text
41 is waiting: quiet_hours
user 0 gets [41] at 7:00
```

For a whole night with a popular post, run `stet build demo/main.stet -o tmp/demo && tmp/demo`.

| Call | What it does |
|-|-|
| `add_user(policy)` | Adds a user with a full allowance. The ids are 0, 1, 2 and so on. |
| `advance(events, until)` | Runs a batch, lets time pass for everyone up to `until`, and returns a `Report`. |
| `next_due()` | Gives the earliest `until` at which an empty batch is accepted and reports something, or none, for setting a timer. |
| `policy(user)`, `set_policy(user, policy)` | Read and change a user's settings, as when their clocks change. |
| `save()`, `Planner.load(bytes)` | Write and read the state, at about 11 bytes a user, and 4 or 12 for each notification that's waiting. |

A batch's events have to be from between the last `until` and this one, both included, and each
user's have to be in order. Otherwise `advance` fails with a `Refusal` that names the event.

Ask `next_due()` again after each batch or change of policy. A new policy can make something due at
once, and then the answer is the last `until` itself. It's never earlier than that.

## The rules
A *buzz* is a notification that's sent, or a digest. Each user has a `Policy`, in seconds:

| Fields | Default | Meaning |
|-|-|-|
| `utc_offset` | required | How far the user's clock is ahead of UTC. |
| `quiet_from`, `quiet_until` | 22:00, 07:00 | Nothing buzzes between these local times. Equal times turn that off. |
| `allowance`, `refill_every` | 6, 30 minutes | How many buzzes can be saved up, and how fast each comes back. |
| `reserved` | 2 | How many of them likes have to leave for replies. |
| `patience`, `first_pause`, `longest_pause` | 3, 15 minutes, 4 hours | After that many buzzes with no visit, likes pause. Each further buzz doubles the pause. |
| `lifetime` | a day | How long a notification may wait. |

| Status | Reasons |
|-|-|
| `sent` | `within_allowance`, `used_reserve` |
| `waiting` | `quiet_hours`, `no_allowance`, `reserved_for_replies`, `backing_off` |
| `digested` | The reason that it had to wait |
| `expired` | `seen_in_app`, `too_old` |

A notification that's `waiting` is reported once more, by the batch in which it's digested or
expires. A digest takes all that its user has waiting, at the first second that the rules allow.

## What's proved, and what's tested
These are proved of the steps that a lane takes for one user, under any one policy (proved.stet):
- No notification is sent, and no digest goes out, in quiet hours.
- In any stretch of time, there are no more buzzes than the allowance plus what refills in that time.
- After a like is sent, the reserved number of replies could all be sent at once. That a digest of
  likes leaves the same room is only tested.
- A user who is awake, has a full allowance that's larger than the reserve, and has just opened the
  app, gets a like at once.
- A digest is due by the time that a new notification of a kind that's waiting would be sent.
- Ending a batch between two events changes neither the user's allowance and back-off nor the time
  of their digest.
- Once a notification is held, the steps would hold later ones for the same reason, and send no
  digest, until the time that the planner works out for that. A busy user's events skip the steps
  until then. Finding which events those are, and noting that they're waiting, is only tested.

It's also proved that a refused batch leaves the planner as it was, and that an empty batch which
ends at `next_due()` is never refused. That it reports something, that no earlier one does, and that
there's a due time whenever one would, are only tested.

The rest is only tested: sorting events into shards and lanes, running the steps there, keeping track
of what's waiting, building the report, changing a policy, saving and loading. So the tests are what
show that each notification has exactly one outcome, and that splitting batches never changes one.
They check those rules on made-up traffic, and compare every decision with a plain model that goes
through the time tick by tick (tests/). They also compare every report, refusal and due time with
those of a plain planner, on several cores and in batches of up to 400,000 events (test/).

## Speed
Users are dealt into four shards, which run on separate cores if the batch is large enough. The
package needs no grant for that, and its answers don't depend on it. `STET_CORES=1` keeps it to one.

Each shard sorts its events by user, and users with similar numbers of events run 32 at a time, one in
each 32-bit lane (core/lanes.stet). A user with over 31 events in the batch, or too few others like
them to fill the lanes, runs alone (core/solo.stet). What's waiting is kept packed, in the form that's
saved (core/queue.stet), so ids that rise in small steps take the least memory.

bench/week.stet plays a week of 100 million events for 200,000 users, reads every report, saves each
hour and loads each day. `stet build bench/week.stet -o tmp/week && tmp/week` gave about these, on a
shared server with AVX-512. They were much the same with only AVX2, and over half as long again in the
worst runs.

| Cores | In all | `advance` | `save` | Peak memory |
|-|-|-|-|-|
| 4 | 2.1 s | 1.7 s | 0.16 s | 125 MB |
| 1 | 3.6 s | 2.9 s | 0.4 s | 110 MB |

bench/main.stet times `advance` on other shapes of traffic:

| Users | Events in a batch | For each event, on 4 cores | On 1 |
|-|-|-|-|
| 10,000 | 100,000, spread evenly | 10 ns | 27 ns |
| 10,000 | 100,000, mostly for one user | 9 ns | 13 ns |
| 10,000 | 100 | 55 ns | 55 ns |
| 10,000 | 10,000,000, mostly for one user | 10 to 30 ns | 30 ns |
| 1,000,000 | 10,000 | 35 ns | 70 ns |
