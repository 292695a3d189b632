# Reviews

## 2027-01-09, of d26a3cc
**No bug was found.**

### What was tried
- A built caller against a new model that shares no code with the package or its tests, on over 2,000
  random histories with 35 million events, on four cores and on one. They had up to 70,000 users, extreme
  policies, ties, ids that wrap, times up to 2100, gaps of a year, copies, take-backs, mutes, outages,
  changes of policy, refused batches and restarts. Every decision, digest and post matched.
- 300 such histories for each of the four earlier formats, begun by the version that wrote it and
  finished by this one. All matched. Those versions refuse today's state.
- Large input: 3 million likes in one second with their copies, some with ids chosen to collide, 2 million
  mutes for one user, 2 million different policies, and a queue of a million that keeps expiring. Each
  took 3 s at most.
- README.md's examples, the demo and slow/add_to_a_program.sh.

### For the owner to decide
These gaps look deliberate, but could hurt a user. Each was seen, and the worst is first. Users have the
default policy and keep UTC.

1. **Take-backs in small batches are slow for a popular post.** One user gets 30 likes a second from 22:00
   to 07:00, with a batch each second. That takes 0.1 s in all. With one take-back a second as well, it
   takes 287 s, or 5 s with a batch each minute. The cost is as README.md says, but its cure is to delay
   everyone's notifications. Is that acceptable?
2. **A copy that comes a second late refuses everyone's batch.** Like 1 arrives at 12:00:00, in a batch to
   12:00:01. The next batch has its copy, and a new reply for another user, and is refused whole. A queue
   that redelivers after a timeout would do this often. Should such an event be skipped?
3. **A take-back can drop the wrong notification.** Reply 7 on post 10 and like 7 on post 20 are waiting.
   A take-back of id 7 on post 20 drops both. So likes and replies that are numbered separately can lose
   a reply to an unlike. Should a take-back heed its post, or name a kind?
4. **A take-back that overtakes its reply is forgotten.** A take-back of id 1 and then reply 1 arrive at
   01:00. The deleted reply goes out in the digest at 07:00.
5. **A doubled mute can undo an unmute.** A mute, an unmute and the mute's copy, all at 01:00, leave the
   post muted. Likewise a like, its take-back and a real second like with the same id, all in one
   second, leave the like dropped.
6. **An outage that's longer than the lifetime loses replies.** With an outage from 12:00 until 14:53 the
   next day, a reply at 12:01 expires as `too_old`, with no chance to be sent. Without a resume time, a
   late batch reports a reply at 21:10 as sent, though it can only be pushed at 03:00.
7. **An empty batch between two policies changes a decision.** Like 1 has waited since 01:00. At 02:00,
   its user is silenced (an allowance and a lifetime of 0), and then given the default policy again. The
   like is digested at 07:00. With an empty batch to 02:00 between the two calls, it expires at 02:00.
   So silencing only empties a queue once a batch has run, which NOTES.md doesn't say.
8. **Old state has two gaps, which only matter at an upgrade.** With one bit flipped, 172 of 728 states in
   the first format loaded, and 253 of 760 in the second. Of those, 35 and 94 then gave another report.
   And a like that the last version sent in its state's final second is sent again if its copy follows.

## 2027-01-09, of 77481cd
**No bug was found in the package, but one of README.md's examples doesn't compile for a caller.**

### The example
Add the package to an empty program as README.md says, and run the example under "Posts, mutes and
take-backs". It should print the five lines that follow it. It stops at line 1, with "`saveup` isn't a
standard library module or a package". With the import that the other two examples have, it's right.

### What was tried
The review above compared the rules with a model, so this one looked at how the package is built and called.
- The same 120 random histories in a program that had added the package: a release, and plain, `--dev`,
  `--min` and `--no-avx512` builds. The plain one also ran with 1, 3 and 64 cores, and with many planners
  at once, in tasks and on threads. The histories had times that cross 2^31, extreme policies, restarts,
  copies of a planner that took another path, and reports that were read after the next batch. Every run
  gave the same hash of its reports, due times and saved bytes.
- 2 million states that were altered and then given a right checksum. The 608,780 that loaded took a
  batch, a restart and their timers without a panic. One that mutes post 0 is refused. So are two states
  that are spliced or joined at any byte.
- Other loads: a year of 88 million events (6 s, 32 MB), a change of clocks for 5 million users (1.4 s),
  one like for each of 2 million users, given three times (0.7 s), a million ids and posts that differ only
  in their high bits (0.5 s), 1.5 million digests in one report (1 s), and a timer that fires every second
  of a day among 2 million users (15 s).
- Not run: the JavaScript and Wasm builds, which do compile, and other processors than x86-64.

### For the owner to decide
These are besides the eight above. Each was seen, and the worst is first. Users have the default policy and
keep UTC, unless it says otherwise.

1. **A new policy can wake its user, if batches run on a timer.** A reply waits from 01:00, where the last
   batch ended, and the timer is set for 07:00. At 03:00, its user moves the start of their quiet hours to
   02:00. `next_due()` now gives 01:00, and the next batch has a digest for 01:00. The caller can only push
   it at 03:00, which is quiet under both policies. An empty batch to 03:00 before `set_policy` keeps it
   for 07:00. NOTES.md has the rule, but should README.md tell callers to run that batch?
2. **One wrong `until` stops the planner for everyone.** A batch that ends decades ahead, as from a bad
   clock, is accepted, and reports what's waiting at once, under future times. Each later batch at the
   true time is refused as `ends_too_early`, even after a restart. Only an older state gets it back. Should
   a caller be able to limit how far one batch goes?
3. **`set_policy` is slow for a popular user, even if nothing changes.** One user gets 30 likes a second
   from 22:00 to 07:00, with a batch each second. That takes 0.1 s in all. If the caller sets that user's
   policy again before each batch, to keep it in step with a database, it takes 58 s. README.md doesn't
   give this cost.
4. **A decision doesn't say which notification it's for, if ids repeat.** Like 7 on post 10 and like 7 on
   post 20 are waiting. Muting either post gives the very same report, that 7 has expired as `muted`. Since
   ids needn't be unique, should a `Decision` have the post and the kind?
5. **Steady replies can keep likes back until they expire.** A user with no quiet hours gets a reply every
   three hours, and never visits. A like that arrives after the ninth expires as `too_old`, though the
   phone buzzes eight times while it waits. Each reply restarts the four-hour pause, and goes out alone.
   Should a reply that's sent take what's waiting with it?
