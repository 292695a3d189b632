# Notes

## Open questions
None.

## Rules that must always hold
1. No notification is lost or delivered twice. Each like or reply that isn't a copy is exactly one of sent,
   waiting, in a digest or expired, and only one that's waiting ever changes.
2. My phone never buzzes in my quiet hours or in an outage, not even for a digest.
3. My phone never buzzes more often than my allowance permits.
4. Likes never use up the room that's reserved for replies.
5. How my events are split into batches never changes a decision, however much I have waiting.
6. What's saved up reaches me as soon as my limits allow, unless I've seen it, it's too old or
   it's dropped.
7. A batch that's refused changes nothing.
8. An empty batch that ends at the time that the planner gave me is always accepted and reports
   something, whatever I did before asking. None that ends sooner reports anything, and if the planner
   gave me no time, none does.
9. Undamaged state always loads, and carries on just as if there had been no restart, even in an outage.
10. State that's saved now never loads with a byte changed, cut short or with bytes added.
11. From when I mute a post until I unmute it, nothing about it is sent to me or put in my digest.
12. A take-back drops just the waiting notifications that it names.
13. A copy or a dropped notification never reaches me, and all my others are decided just as if it had
    never been passed in.
14. A digest's posts account for exactly its notifications, each once and under its own post.
15. If a batch is run up to the present before my policy is changed, nothing is then reported for an
    earlier time.

## Other rules
- A digest counts as a message, since it buzzes the phone. It takes one from the allowance, and never
  goes out in quiet hours.
- A digest is due at the first second at which the rules allow one, and not at a fixed time of day.
- An ignored message is one that no app visit has followed yet.
- A reply skips the back-off and may use the reserve, but it obeys quiet hours and the allowance.
- A visit expires the notifications that are waiting, as the user has seen them in the app.
- The events' own times count, or the size of a batch would change its decisions. A caller that runs
  a batch hours late, and hasn't set a resume time, gets decisions for times that have passed.
- An outage lasts from the end of the last batch up to the resume time, but not including it. It's
  quiet hours for every user, whatever their policy and whenever they were added, and nothing more.
- A new resume time replaces the last. One that's no later than the end of the last batch ends the
  outage there. Nothing that has been reported changes.
- A reserve that's the whole allowance means "replies only". Likes then only get through in a digest
  that has a reply.
- A user can't be removed. An allowance and a lifetime of 0 silence one. Their queue is only emptied
  once a batch has run under that policy, so it's all still waiting if the policy is put back before then.
- Within one second, old notifications expire first, then a digest goes out, and then that second's
  events are taken in the order given.
- Replies and digests count as ignored buzzes too. A visit ends the back-off, and refills nothing.
- A digest follows the rules for a reply while it has one in it, and otherwise those for a like.
- If a notification is held for several reasons, the first in README.md's table is given.
- A new policy applies from the end of the last batch, even to what's waiting. The user keeps the
  buzzes that they had left, up to the new allowance, so a larger allowance has to fill up first.
- A like or a reply is a copy if an earlier one has the same user, time, kind, id and post, whatever
  became of that one. It's the same notification, so it's ignored, and the first keeps its place.
- That holds across batches and restarts, since a batch may have events from the second in which the
  last one ended. What was in a refused batch doesn't count as earlier.
- A copy is checked and refused like any event, and counts in the position that a refusal gives.
  Visits, take-backs, mutes and unmutes are never copies.
- Notification ids needn't be unique. Two that differ in anything else are two notifications.
- A take-back, a mute or an unmute is ordered and refused like any event, and counts in quiet hours
  and outages. It gets no decision, and isn't a visit.
- A take-back names the user's waiting notifications that have both its id and its post, likes and
  replies alike. With post 0, it names all that have its id. If there are none, it's forgotten.
- A mute drops the user's waiting notifications on its post, and later ones as they arrive, whatever
  else would have applied. It lasts until it's unmuted. Post 0 means no post, and can't be muted.
- A dropped notification expires, as `taken_back` or `muted`, whichever came first. It uses no
  allowance and isn't an ignored buzz. Nothing is given back for a buzz that has gone out.
- What an event doesn't need is ignored: a mute's or an unmute's id, and a visit's id and post.
- A digest's posts go from the most replies down, then from the most likes, then from the lowest
  number. Notifications with no post make one entry, as post 0.
- Times run to the start of 2100. An allowance is at most 255, a refill at most a week, and a pause
  or a lifetime at most 366 days, so that every deadline fits in a 32-bit lane.
- `policy`, `set_policy` and `muted_posts` panic for a user who was never added, which is the caller's
  mistake.
- `ids_in` and `posts_in` panic for a digest that isn't in their report. They can't tell one of its
  own from another report's that has the same user, time, size and place.
- `load` refuses a state that contradicts itself, even if its checksum is right.
- Earlier versions refuse what this one saves. What they saved before there were posts has no posts and
  no mutes.
- A state from before copies were ignored only tells of what's waiting. So a copy of one of those is
  ignored, but not a copy of one that was sent or had expired. Copies that are waiting in it stay.
