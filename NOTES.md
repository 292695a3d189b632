# Notes

## Open questions
None.

## Rules that must always hold
1. No notification is lost or delivered twice. Each like or reply that isn't a copy is exactly one of sent,
   waiting, in a digest or expired, and only one that's waiting ever changes.
2. My phone never buzzes in my quiet hours or in an outage, not even for a digest.
3. My phone never buzzes more often than my allowance permits.
4. Likes never use up the room that's reserved for replies.
5. How my events are split into batches never changes a decision, however much I have waiting.
6. What's saved up reaches me as soon as my limits allow, unless I've seen it, it's too old or
   it's dropped.
7. A batch that's refused changes nothing.
8. An empty batch that ends at the time that the planner gave me is always accepted and reports
   something, whatever I did before asking. None that ends sooner reports anything, and if the planner
   gave me no time, none does.
9. Undamaged state always loads, and carries on just as if there had been no restart, even in an outage.
10. State that's saved now never loads with a byte changed, cut short or with bytes added.
11. From when I mute a post until I unmute it, nothing about it is sent to me or put in my digest.
12. A take-back drops just the waiting notifications that it names.
13. A copy or a dropped notification never reaches me, and all my others are decided just as if it had
    never been passed in.
14. A digest's posts account for exactly its notifications, each once and under its own post.
15. If a batch is run up to the present before my policy is changed, nothing is then reported for an
    earlier time.

## Other rules
- A digest takes one from the allowance. It follows the rules for a reply while it has one in it, and
  otherwise those for a like.
- A reply skips the pause and may use the reserve, but it obeys quiet hours and the allowance.
- A visit ends the pause, and refills nothing. A take-back, a mute or an unmute isn't a visit.
- Within one second, old notifications expire first, then a digest goes out, and then that second's
  events are taken in the order given.
- If a notification is held for several reasons, the first in README.md's table is given.
- At a change of policy, the user keeps the buzzes that they had left, up to the new allowance. So a larger
  allowance has to fill up first.
- A user can't be removed. An allowance and a lifetime of 0 silence one. Their queue is only emptied
  once a batch has run under that policy, so it's all still waiting if the policy is put back before then.
- An outage also covers a user who has no quiet hours, or is added during it. Allowances refill in it,
  pauses run out and visits count. A resume time that's no later than the end of the last batch ends it there.
- The first of several copies keeps its place, whatever becomes of it. A copy counts in the position that a
  refusal gives. What was in a refused batch doesn't count as earlier.
- A visit, a take-back, a mute or an unmute is never a copy, and gets no decision. It counts in quiet hours
  and outages. A mute's or an unmute's id is ignored, and so are a visit's id and post.
- A mute lasts through visits and new policies. What arrives on its post expires as `muted`, whatever else
  would have applied.
- A dropped notification expires as `taken_back` or `muted`, whichever came first, and doesn't count toward a
  pause. Nothing is given back for a buzz that has gone out.
- In a digest's posts, each post's ids are oldest first, and those with no post are under post 0.
- Times run to the start of 2100. An allowance is at most 255, a refill at most a week, and a pause
  or a lifetime at most 366 days, so that every deadline fits in a 32-bit lane.
- `ids_in` and `posts_in` can't tell one of their report's digests from another report's that has the same
  user, time, size and place.
- `load` refuses a state that contradicts itself, even if its checksum is right.
- Earlier versions refuse what this one saves. What they saved before there were posts has no posts and
  no mutes. Any copies that are already waiting in what they saved stay.
