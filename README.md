# saveup: send now or save up

A Stet package that keeps a popular post from buzzing someone's phone all night. You pass it batches
of likes, replies, app visits, take-backs and mutes. It returns a decision and a reason for every
notification, and the digests that are due. It has no clock and sends nothing itself.

## Using it
Add it with `stet add PATH_TO_THIS_FOLDER social/saveup`.

```stet
import social/saveup { Event, Planner, Policy, hour }

fn main() {
  var planner = Planner()
  ada = planner.add_user(Policy { utc_offset: 0 })

  // Times are seconds since 1970, in UTC. This like arrives at 01:00, while Ada is asleep.
  night = planner.advance([Event { user: ada, at: hour, kind: :like, id: 41 }], 2 * hour)
  for decision in night.decisions {
    Console.print("{decision.id} is {decision.status.name}: {decision.reason.name}")
  }

  // The next batch can run in another process.
  var restarted = Planner.load(planner.save())
  morning = restarted.advance([], 8 * hour)
  for digest in morning.digests {
    Console.print("user {digest.user} gets {morning.ids_in(digest)} at {digest.at / hour}:00")
  }
}
```
```text
41 is waiting: quiet_hours
user 0 gets [41] at 7:00
```

For a whole night with a popular post, run `stet build demo/main.stet -o tmp/demo && tmp/demo`.

| Call | What it does |
|-|-|
| `add_user(policy)` | Adds a user with a full allowance. The ids are 0, 1, 2 and so on. |
| `advance(events, until)` | Runs a batch, lets time pass for everyone up to `until`, and returns a `Report`. |
| `next_due()` | Gives the earliest `until` at which an empty batch is accepted and reports something, or none, for setting a timer. |
| `policy(user)`, `set_policy(user, policy)` | Read and change a user's settings, as when their clocks change. Run a batch up to the present first (see Changing a policy). |
| `muted_posts(user)` | Lists the posts that a user has muted, as of the last `until`, in rising order. |
| `set_resume_time(time)` | Says that you can't deliver from the last `until` up to that time, which makes those quiet hours for everyone. |
| `save()`, `Planner.load(bytes)` | Write and read the state, at about 11 bytes a user, 25 for each different policy, 4 or 12 for each notification that's waiting, or 20 if it has a post, up to 9 for each mute, and up to 25 for each like or reply from the very second of the last `until`. |

A batch's events have to be from between the last `until` and this one, both included, and each
user's have to be in order. Otherwise `advance` fails with a `Refusal` that names the event.

Ask `next_due()` again after each batch, change of policy or new resume time. The last two can make
something due at once, and then the answer is the last `until` itself. It's never earlier than that.

### Changing a policy
The planner has no clock, so a new policy applies from the end of the last batch, even to what's waiting.
If that was hours ago, as it may be when batches run on a timer, the new policy can make a digest due at a
time that has passed. You could only push it late, perhaps to someone who's asleep by then.

So **first run a batch up to the present, with whatever has arrived,** and deliver what it reports. Then
change the policy. Nothing is due or reported for an earlier time after that.

```stet
import social/saveup { Event, Planner, Policy, hour }

fn main() {
  var planner = Planner()
  ada = planner.add_user(Policy { utc_offset: 0 })
  _ = planner.advance([Event { user: ada, at: hour, kind: :reply, id: 1 }], hour)

  // At 03:00, Ada moves the start of her quiet hours to 02:00. Without this batch, her digest
  // would be due at 01:00, and you'd wake her with it now.
  now: u32 = 3 * hour
  arrived = [Event { user: ada, at: 2 * hour, kind: :like, id: 2 }]
  for decision in planner.advance(arrived, now).decisions {
    Console.print("{decision.id} is {decision.status.name}: {decision.reason.name}")
  }

  planner.set_policy(ada, Policy { ..planner.policy(ada), quiet_from: 2 * hour })
  if planner.next_due() is some(due) { Console.print("her digest is due at {due / hour}:00") }
}
```
```text
2 is waiting: quiet_hours
her digest is due at 7:00
```

### Copies
A like or a reply is a *copy* if an earlier one has the same `user`, `at`, `kind`, `id` and `post`. It
doesn't matter what became of that one, or what came between them, even the end of a batch or a restart.
If any of the five differs, they're two notifications, so ids needn't be unique.

A copy is ignored. It gets no decision, uses no allowance and isn't in any digest, and the first keeps
its place. Visits, take-backs, mutes and unmutes are never copies.

A copy is still checked like any event, and counts in the position that a `Refusal` gives. So one that
comes after a later event for its user, or is from before the last `until`, refuses its batch.

State from a version that didn't ignore copies only tells of what's waiting. So if you upgrade between
an event and its copy, and the first was sent or has expired, the copy is taken as new.

### Posts, mutes and take-backs
A like or a reply may name its `post`. The default is 0, which means none.

```stet
import social/saveup { Event, Planner, Policy, hour }

fn main() {
  var planner = Planner()
  ada = planner.add_user(Policy { utc_offset: 0 })
  night = [
    Event { user: ada, at: hour, kind: :like, id: 1, post: 10 },
    Event { user: ada, at: hour, kind: :like, id: 2, post: 10 },
    Event { user: ada, at: hour, kind: :reply, id: 3, post: 20 },
    Event { user: ada, at: hour, kind: :reply, id: 4, post: 20 },
    Event { user: ada, at: hour, kind: :like, id: 5, post: 30 },

    // Reply 4 is deleted, and Ada mutes post 30. A mute's id is ignored.
    Event { user: ada, at: 2 * hour, kind: :take_back, id: 4, post: 20 },
    Event { user: ada, at: 3 * hour, kind: :mute, id: 0, post: 30 },
  ]

  report = planner.advance(night, 8 * hour)
  for decision in report.decisions {
    if decision.status is :expired { Console.print("{decision.id} is {decision.reason.name}") }
  }

  for digest in report.digests {
    for each in report.posts_in(digest) {
      Console.print(
        "post {each.post}: likes {each.like_count}, replies {each.reply_count}, {each.ids}"
      )
    }
  }

  Console.print("Ada has muted {planner.muted_posts(ada)}")
}
```
```text
4 is taken_back
5 is muted
post 20: likes 0, replies 1, [3]
post 10: likes 2, replies 0, [1, 2]
Ada has muted [30]
```

`posts_in` puts the post with the most replies first. Ties go to the most likes, and then to the lowest
number. Each has its ids, oldest first, and notifications with no post are under post 0.

| Kind | Names | What it does for its user |
|-|-|-|
| `take_back` | `id`, `post` | Each waiting notification with both that id and that post expires, as `taken_back`. With post 0, each with that id does, on any post. If there's none, nothing is remembered. |
| `mute` | `post` | What's waiting on that post expires, as `muted`, and so does whatever arrives on it later. Post 0 can't be muted. |
| `unmute` | `post` | Ends the mute, which lasts through visits, new policies and restarts. Nothing comes back. |

A take-back doesn't say whether it's for a like or a reply. So a like and a reply with the same id and
post go together. If you number them separately, keep their ids apart, as by making the replies' odd.

These three are ordered and refused like any event, so a digest that's due in the same second goes out
first. They count in quiet hours and outages, get no decision and aren't visits. What they drop uses no
allowance, and the rest are decided as if it had never been passed in.

### Catching up after an outage
Events keep their own times, so a batch that runs late reports buzzes that you can only push late,
perhaps to someone who's asleep by then. So first give the time at which you can deliver again.

```stet
import social/saveup { Event, Planner, Policy, day, hour }

fn main() {
  var planner = Planner()
  ada = planner.add_user(Policy { utc_offset: 0 })
  _ = planner.advance([], 21 * hour)

  // The service was down from 21:00, and is back at 03:00. Do this before catching up.
  now: u32 = day + 3 * hour
  planner.set_resume_time(now)

  missed = [Event { user: ada, at: 21 * hour + 600, kind: :reply, id: 1 }]
  for decision in planner.advance(missed, now).decisions {
    Console.print("{decision.id} is {decision.status.name}: {decision.reason.name}")
  }

  if planner.next_due() is some(due) { Console.print("its digest is due at {due % day / hour}:00") }
}
```
```text
1 is waiting: quiet_hours
its digest is due at 7:00
```

From the end of the last batch up to the resume time, but not including it, it's quiet hours for every
user, even one who has none or is added later. Allowances still refill, pauses run out, visits count
and notifications grow too old. From the resume time on, each user's own rules decide, so what's
waiting goes out as one digest at the first second that they allow.

The resume time may be several batches ahead, and is saved with the state. The outage starts at once,
so for planned maintenance, make the call when that begins. A second call replaces the first, and a
time that's no later than the end of the last batch ends the outage there.

### Damaged state
Saved state has its size and a CRC-64 in it. However large it is, `load` always fails with
`InvalidState` if any one byte has changed, if it's cut short, or if it's longer or shorter from damage
anywhere after its first 12 bytes. Any other accidental damage gets through about once in 2^64 times.

That's no defense against someone who works out a new checksum, or against being given a whole state
that's out of date. Whatever earlier versions saved still loads. The first two formats have no checksum,
so damage to them can go unnoticed. Save such a state again to give it one.

## The rules
A *buzz* is a notification that's sent, or a digest. Each user has a `Policy`, in seconds:

| Fields | Default | Meaning |
|-|-|-|
| `utc_offset` | required | How far the user's clock is ahead of UTC. |
| `quiet_from`, `quiet_until` | 22:00, 07:00 | Nothing buzzes between these local times. Equal times turn that off. |
| `allowance`, `refill_every` | 6, 30 minutes | How many buzzes can be saved up, and how fast each comes back. |
| `reserved` | 2 | How many of them likes have to leave for replies. If that's the whole allowance, likes only get through in a digest that has a reply. |
| `patience`, `first_pause`, `longest_pause` | 3, 15 minutes, 4 hours | After that many buzzes with no visit, likes pause. Each further buzz doubles the pause. |
| `lifetime` | a day | How long a notification may wait. |

| Status | Reasons |
|-|-|
| `sent` | `within_allowance`, `used_reserve` |
| `waiting` | `quiet_hours`, `no_allowance`, `reserved_for_replies`, `backing_off` |
| `digested` | The reason that it had to wait |
| `expired` | `seen_in_app`, `too_old`, `taken_back`, `muted` |

A notification that's `waiting` is reported once more, by the batch in which it's digested or
expires. A digest takes all that its user has waiting, at the first second that the rules allow.

## What's proved, and what's tested
core/turn.stet says what a batch has to do for one user, by taking the steps in core/meter.stet one
event at a time. `advance` is proved to give every user just those decisions and digests, and to
leave them in that state. That proof covers finding the copies, the sorting, the shards, the lanes, a
busy user's runs, take-backs and mutes, the packed queues, the backlogs, the pool and the report.

These are proved of the real planner's calls, for every state and batch (mostly in saveup.stet,
proved.stet, proofs/posts.stet and proofs/copies.stet). A copy doesn't count as a notification in them.
- A batch is refused exactly when it's bad. The refusal names the first event that's at fault, and
  the planner is left as it was.
- A batch that's accepted gives the same decisions, digests and state as it would without its copies.
- In a batch that's accepted, just the copies are ignored, even if the first was in an earlier batch.
  Every other like and reply is taken once and gets a decision, and every other event is taken each
  time. A copy that comes too late isn't ignored, but refuses its batch (see Copies, above).
- Each notification that was waiting or has just arrived either gets one final decision or is left
  waiting. A user's digests have just the notifications that are reported as digested.
- `ids_in` gives the ids of any digest in its report. Even if it's given another report's digest, it
  never returns ids that were for another user or time.
- `posts_in` lists each of a digest's notifications once, under the post that it was passed in with,
  with the right counts and in the order above.
- Between a mute and its unmute, whatever arrives on the post expires as `muted`, and no digest has
  anything on it. Nothing is ever left waiting on a muted post. `muted_posts` lists just those posts, in
  rising order.
- A take-back drops just the waiting notifications that it names, by id and any post, and each is reported
  as `taken_back`. It leaves all the others waiting, and changes nothing that was decided before it.
- If a notification is dropped, or expires in any other way, every other decision and digest is what it
  would be if that one and its copies had never been passed in.
- No notification is sent, and no digest goes out, in quiet hours or before the resume time. Only
  `set_resume_time` changes that time, and it changes nobody's policy, allowance or queue.
- A user's buzzes in a batch are paid for by what they had left and what has refilled since. A change
  of policy carries over what's left, up to the new allowance, and never adds to it.
- If a batch is run up to the present and then a policy is changed, `next_due()` and the next batch give
  no earlier time, for any decision or digest.
- While a user has no replies waiting or arriving, likes and their digests use none of the reserve.
- Cutting a batch in two changes no final decision, and leaves each user in the same state.
- `load` accepts whatever `save` wrote, and gives back the resume time and each user's policy,
  allowance, back-off, mutes and waiting notifications, with their posts. The next batch has the same
  copies, decisions and digests as without the restart.
- `load` refuses whatever `save` wrote if one byte has changed, if it's cut short, or if its size has
  changed and its first 12 bytes haven't.
- An empty batch reports something exactly if it ends at `next_due()` or later, and one that ends
  then is never refused.

These are proved of the steps for one user, which `advance` follows, whatever the resume time
(proofs/steps.stet). They leave out copies and notifications on a muted post, which are never sent or held.
- A new notification is held for `quiet_hours` exactly if it arrives in the user's quiet hours or
  before the resume time.
- In any stretch of time, there are no more buzzes than the allowance plus what refills in that time.
  If the policy changes along the way, that's the first allowance and the fastest of the refills.
- After a like is sent, or a digest with no reply in it, the reserved number of replies could all be
  sent at once.
- A user who is awake, has a full allowance that's larger than the reserve, and has just opened the
  app, gets a like at once, unless there's an outage.
- A digest is due by the time that a new notification of a kind that's waiting would be sent.

The proofs are about calls that return. Every index, conversion and sum in the package's own code is
also proved safe, for any batch and any saved bytes, apart from some 64-bit counters that `stet add`
lists as 10 guards. What can still panic is a user who was never added, a digest from another report,
or running out of user ids or of room. Two more panics check sizes that are proved to be right.

These are only tested:
- That the steps follow the rest of the rules above: which other reason is given, how long a pause lasts,
  when a notification expires, what a visit does, and that a mute drops only what it
  names. Every decision is compared with that of a plain model, which shares no code with the package,
  through random cuts, restarts, outages, changes of policy, take-backs, mutes and copies (planner_tests/).
- That cutting a batch never turns one digest into two, and that each user's items are next to each
  other in a report.
- That what an earlier version saved still loads and means what it did, and that copies of what's
  waiting in it are ignored.
- That state with wider damage is refused.
- That adding a user, changing a policy and asking `next_due()` stay quick among 500,000 users.
- That take-backs, mutes and new policies stay quick for a queue of a million, in one batch or spread over
  many small ones (see What a long queue costs, below).
- That the examples here build for a caller, and print what's shown.
- That a million likes for one user in one second, and their copies, stay quick with ids in several
  orders, in one batch or in many.
- That several cores give the same answers as one, which the proofs assume. The scripts in test/
  compare a built planner with a plain one, in batches of up to 400,000 events, and at each size
  where the planner changes how it works.

`stet add` proves the package's guards again for you. That takes a minute or two on four cores, and
so does your first release. `stet check` and `stet build` don't wait for it.

## Speed
Users are dealt into four shards, which run on separate cores if the batch is large enough. The
package needs no grant for that, and its answers don't depend on it. `STET_CORES=1` keeps it to one.

Each shard sorts its events by user, and users with similar numbers of events run 32 at a time, one in
each 32-bit lane (core/lanes.stet). A user with over 31 events in the batch, or too few others like
them to fill the lanes, runs alone (core/solo.stet). What's waiting is kept packed, in the form that's
saved (core/queue.stet), so ids that rise in small steps take the least memory.

A batch also reads a number for each user in the shards that it has work for. With a million users,
even a batch of one event takes about 30 µs, so gather events into batches.
`set_resume_time` visits every user, and takes about 25 ms for a million.

bench/week.stet plays a week of 100 million events for 200,000 users, reads every report, saves each
hour and loads each day. `stet build bench/week.stet -o tmp/week && tmp/week` gave about these, on a
shared server with AVX-512. They were much the same with only AVX2, and over half as long again in the
worst runs. They leave out `save`'s checksum, which adds about 0.1 s to the week. They and the next
table are also from before there were posts and copies, whose costs are below.

| Cores | In all | `advance` | `save` | Peak memory |
|-|-|-|-|-|
| 4 | 2.1 s | 1.7 s | 0.16 s | 125 MB |
| 1 | 3.6 s | 2.9 s | 0.4 s | 110 MB |

bench/main.stet times `advance` on other shapes of traffic:

| Users | Events in a batch | For each event, on 4 cores | On 1 |
|-|-|-|-|
| 10,000 | 100,000, spread evenly | 10 ns | 27 ns |
| 10,000 | 100,000, mostly for one user | 9 ns | 13 ns |
| 10,000 | 100 | 55 ns | 55 ns |
| 10,000 | 10,000,000, mostly for one user | 10 to 30 ns | 30 ns |
| 1,000,000 | 10,000 | 35 ns | 70 ns |

### What posts cost
If you use no posts, take-backs or mutes, `advance` takes about a tenth longer than it did before there
were any, since an event now has 32 bytes and not 24. Saved state is 10 bytes larger.

`stet build bench/main.stet -o tmp/bench && tmp/bench posts` gives each notification a post, and `drops`
also makes one event in twenty a take-back. On 4 cores, `advance` took about this many times as long as
with neither:

| Users | Events in a batch | With posts | With take-backs too |
|-|-|-|-|
| 10,000 | 100,000, spread evenly | 1.3 | 2.3 |
| 10,000 | 100,000, mostly for one user | 1.1 | 2.7 |
| 10,000 | 100 | 1.4 | 1.9 |
| 1,000,000 | 10,000 | 1 | 1.1 |

- A user runs outside the lanes in a batch that has one of the three events for them, or a notification
  that's muted, and while they have a backlog (core/drops.stet, and see below).
- A waiting notification with a post takes 20 bytes, in memory and when it's saved, and not 4 or 12.
- A mute takes about 30 bytes of memory, and up to 9 when it's saved. A user's first takes about 150, and
  up to 15 when it's saved.
- `posts_in` does its work at each call, which takes about 0.1 s for a million different posts.

### What a long queue costs
One user gets 30 likes a second from 22:00 to 07:00, with a batch each second. That night takes about 0.2 s
with a take-back in each batch, and under 0.1 s with a new policy before each (test/popular_night.stet).

A batch that has a take-back or a mute for a user reads their whole queue. If it has 512 or more, it then
becomes a *backlog* (core/backlog.stet), in which later ones only touch what they drop. These costs still
grow with what's waiting. The times are for a million.

- The batch that makes a backlog takes about 25 ms.
- The next take-back takes about 70 ms, to build a lookup. Those that name a post, those that don't and
  mutes each have their own, which is only built if it's needed. After that, a lookup only has to take in
  what has arrived since it was last used.
- A backlog takes about 40 bytes for each notification, and each lookup up to about 60 more.
- It's packed again at a digest or a visit, when half of it has been dropped or has expired, and in
  saved state. So after one of those or a restart, the first two costs are paid again.
- While anyone has a backlog, `save` works on a packed copy of all the users' state. So it takes up to about
  four times as long, and the memory for that copy.

`set_policy` takes the same time however much is waiting. The one exception is a lifetime of 0 with a
notification from time 0 still waiting, when the next call reads that user's queue.

### What finding copies costs
It's quickest when ids rise through a batch, as they do if they come from a counter, since then there
can't be a copy (core/copies.stet). That's so in the week above, which takes up to about 5% longer than it
did without this. With ids in no order, or one event in a hundred doubled, it takes 10 to 25% longer.

`tmp/bench copies` makes one event in a hundred a copy. On 4 cores, `advance` took about this many times
as long as before it looked for them:

| Users | Events in a batch | With rising ids | With copies |
|-|-|-|-|
| 10,000 | 100,000, spread evenly | 1.2 | 1.3 |
| 10,000 | 100,000, mostly for one user | 1.2 | 1.8 |
| 10,000 | 100 | 1.1 | 1.1 |
| 10,000 | 10,000,000, mostly for one user | 1 | 4 |
| 1,000,000 | 10,000 | 1.1 | 1.1 |

- A batch whose ids don't rise takes 40 bytes or more for each event, on top of the rest, while it runs.
- The likes and replies from the second of the last `until` are kept until time moves on, at 24 bytes or
  more each.
- A million likes for one user in one second, and then all their copies, take about 0.3 s.
