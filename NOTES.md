# Notes

## Open questions
SPEC.md is a brief, so these were decided here. Each is the owner's to change.

- **Does a digest count as a message?** Here it does, since it buzzes the phone. It takes one from
  the allowance, and never goes out in quiet hours.
- **When is a digest due?** Here, at the first second at which the rules allow one, and not at a
  fixed time of day.
- **What is an ignored message?** Here, one that no app visit has followed yet.
- **May a reply break the rules?** Here it skips the back-off and may use the reserve, but it obeys
  quiet hours and the allowance.
- **What does a visit do to the notifications that are waiting?** Here they expire, as the user has
  seen them in the app.
- **Whose clock counts?** Here, the events' own, or the size of a batch would change its decisions.
  A caller that runs a batch hours late gets decisions for times that have passed.

## Rules that must always hold
1. No notification is lost or delivered twice. Each is exactly one of sent, waiting, in a digest or
   expired, and only one that's waiting ever changes.
2. My phone never buzzes in my quiet hours, not even for a digest.
3. My phone never buzzes more often than my allowance permits.
4. Likes never use up the room that's reserved for replies.
5. Splitting the same events into different batches never changes a decision.
6. What's saved up reaches me as soon as my limits allow, unless I've seen it or it's too old.
7. A batch that's refused changes nothing.
