# Notes

## Open questions
The spec is a short brief. These are the guesses that its owner should look at.

- **Which phone service?** None is named, so README.md defines a small HTTP interface. A real
  provider needs an adapter for it, or a new src/phone.stet.
- **When is a driver silent?** When they haven't confirmed, and their calls have run out or it's
  nearly time to leave. A snooze isn't a confirmation.
- **Who gives way for a detour?** Nobody who's already in the car is picked up earlier than they
  were told. The car arrives a little late instead, up to a limit in the roster.
- **Does a snooze use up an attempt?** Yes, because the limit is on how often the phone rings.
- **Is a text a call?** It could wake someone, so it too waits for their earliest time and is never
  sent on a day off. It doesn't count as an attempt.

## Rules that must always hold
1. Nobody is called before their chosen earliest time.
2. Nobody is called on a day off.
3. Nobody is called more often than their attempt limit, even if the worker is restarted.
4. A car never gets more passengers than seats.
5. Passengers are moved only to a driver who has confirmed being awake.
6. There are never more calls at once than the phone service has lines.
7. Everyone whose ride changes is told.
