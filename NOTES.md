# Notes

## Rules that must always hold
1. Nobody is called before their chosen earliest time, on a day off, or more often than their attempt
   limit, even if the worker is restarted.
2. A car never gets more passengers than seats. A guest counts as a passenger, even the driver's own,
   and is always in the same car as their member.
3. Passengers are moved only to a driver who has confirmed being awake.
4. There are never more calls at once than the phone service has lines.
5. Everyone whose ride changes is told, and the last thing that they hear is the ride that they have.
   If their text can't be sent or isn't taken, the summary says that they weren't told.
6. If a driver's last text was refused after they confirmed, every passenger in that car with a new
   driver or time is warned, and the last thing that they hear says so. Once a driver has been given
   up on, they count as a new driver to all their passengers for the rest of that morning.
7. Someone whose last call couldn't be placed never gets a line ahead of a member who has waited
   longer and could take it.
8. Edits count until a morning's first call. A restart goes by the newest valid roster that the
   worker had read, and never by an older one.
9. Once someone has declined or been skipped, they're never rung again that morning, hold no seat
   and are given no passenger, even after a restart.
10. A passenger is only dropped if they declined, or chose `skip` and left a call unanswered with no
    other due before their pickup.
11. The last thing that a confirmed driver is told names just those of their passengers who are
    missing as not confirmed.
12. A driver's route mentions a guest for just those passengers who bring one that morning.
13. An unseated guest changes no other date and no other car's plan.
14. A late driver's pickups are put back no further than the drive needs.

## Other rules
### Calls
- A member's first call is due at their pickup time less their preparation time, and at least 5
  minutes before `arrive_by`, unless their earliest time is later.
- A call may start up to 10 seconds after it's due, or later if it has to wait for a line. Members
  who share a phone are called one at a time.
- Drivers get free lines first, and then whoever has waited longest. A driver whose last call
  couldn't be placed waits like a passenger, until a call counts as an attempt.
- Any call that may have rung uses an attempt, even if it's snoozed or declined. The last says that
  it's the last, and offers no snooze. Nor does a call offer one that might outlast `arrive_by`.
- A call lasts at most 2 minutes, and isn't offered to the service in the last 30 seconds of them.
  One that's known not to have rung is tried again after 30 seconds.
- A call whose number is rejected, or whose outcome is unknown, uses an attempt and is retried like
  an unanswered one. It can make a passenger missing, and someone who declined on it is rung again.
- If an outcome is learned late, as after a restart, the pause and a late driver's 5 minutes count
  from when the call had to be over. For a driver who had been given up on, the 5 minutes count from
  when it's learned.

### Drivers and seats
- A driver is given up on when they haven't confirmed, and their calls have run out or it's
  `silent_minutes` before it's time to leave. One who hasn't been rung at all has until it's time to
  leave, unless their earliest time rules out any call. Nobody is given up on during a call.
- Such a driver is still called while attempts remain. On confirming, they keep the passengers who
  haven't been moved.
- A driver who confirms gets 5 minutes to leave, or their preparation time if that's less. Each
  pickup, in order, becomes the later of its own time and when the car can get there from the stop
  before, even beyond `late_minutes`. The stops after a detour are put back in the same way.
- The passengers of a driver with the day off need seats from the start, and their call says so. A
  passenger with no seat is told to find their own way unless another text comes.
- Passengers are seated one at a time as soon as a seat is available, those who are awake first,
  each where the car is delayed least. So one who could have fit in another arrangement may miss
  out, and a single seat can go past a passenger with a guest.
- A car takes no new passenger in the last 2 minutes before it leaves, and a new pickup is at least
  2 minutes away. Someone who comes alone takes passengers only if listed as a carpool's driver.

### Who isn't coming
- Nobody's time changes when a passenger is dropped. One who was skipped isn't reported as having no
  ride.
- The passengers of a driver who declines are told as if the driver were silent, unless they had
  been told that already.
- For going missing, a call that's due at the very moment of the pickup isn't before it, and a
  passenger who needs a seat goes by the pickup that they last had.
- A passenger whose earliest time rules out any call isn't missing. One who is missing stays so even
  if their pickup is put back, and can still be skipped.
- A driver's two lists are in the roster's order. A driver who has been given up on only hears them
  on confirming, and one who has declined never does.

### Texts
- A driver who's given up on or comes back is texted, and so are their passengers. Otherwise a late
  driver's passenger isn't texted if their time stays.
- A member's texts go one at a time, so one that keeps failing holds up the next. One text can cover
  several changes, and none counts as an attempt.
- Someone who gets news during a call is texted at once, and again when the call has ended.
- A call or a text is worded as it's started. One that the service is slow to take still promises a
  pickup that passes meanwhile.
- A text is offered to the service until `late_minutes` after `arrive_by`, or 5 minutes after if
  that's later, and never past midnight. One that's left then is reported, and isn't sent.
- A move stands even if its driver's text is refused.
- A text that was refused before its driver confirmed brings no warning. Confirming only brings
  another text if the driver had been given up on, has to leave later or had news during the call.

### Guests
- A guest adds no time to a stop. Only `plan` and a passenger's stop in their driver's route mention
  one who's coming, and no text mentions one who's unseated.
- Spare seats are counted without those who have the day off. No guest is unseated from a car whose
  driver has the day off, and a member in no carpool needs no seat for their guest.
- The lines about unseated guests come in the carpools' order, and then by date. A worker that only
  finishes a morning that had begun takes up no roster, so it prints none.

### The roster and restarts
- A roster is refused if a carpool lists more passengers than seats, whatever their days off.
- A local time that the clocks skip or repeat is taken as the later instant.
- The roster is read every minute until the first call. An invalid edit is reported once, and none
  of it counts, not even a day off. `plan` never writes or uses the copy of the roster.
- A morning begins with its first call, even one that can't be placed. One with no calls never does,
  and `--once` reports everyone who was expected as unconfirmed.
- A worker that's started while texts are still offered finishes the morning that has begun,
  whatever the roster now says. If `arrive_by` had passed, `--once` goes on to the next morning too.
  A worker that's started any later leaves the old morning unreported, unless `arrive_by` has been
  made later and is still ahead that day.
- Old mornings' records are never removed. They hold members' names, phone numbers and places.
