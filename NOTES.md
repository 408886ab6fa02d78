# Notes

## Rules that must always hold
1. Nobody is called before their chosen earliest time.
2. Nobody is called on a day off.
3. Nobody is called more often than their attempt limit, even if the worker is restarted.
4. A car never gets more passengers than seats. A guest counts as a passenger, even the driver's own.
5. Passengers are moved only to a driver who has confirmed being awake.
6. There are never more calls at once than the phone service has lines.
7. Everyone whose ride changes is told, and the last thing that they hear is the ride that they have.
8. If a confirmed driver's last text was refused, every passenger in that car with a new driver or
   time is warned, and the last thing that they hear says so. Once a driver has been given up on,
   they count as a new driver to all their passengers for the rest of that morning.
9. Someone whose last call couldn't be placed never gets a line ahead of a member who has waited
   longer and could take it.
10. A restart goes by the newest valid roster that the worker had read, and never by an older one.
11. Once someone has declined or been skipped, they're never rung again that morning, hold no seat
    and are given no passenger, even after a restart.
12. A passenger is only dropped if they declined, or chose `skip` and left a call unanswered with no
    other due before their pickup.
13. The last thing that a confirmed driver is told names just those of their passengers who are
    missing as not confirmed.
14. A guest is always in the same car as their member.
15. A driver's route mentions a guest for just those passengers who bring one that morning.
16. A guest who doesn't fit changes no other date and no other car's plan.
17. Edits count until a morning's first call.
18. A late driver's pickups are put back no further than the drive needs.

## Other rules
- The phone service is any that has README.md's HTTP interface. A real provider needs an adapter for
  it, or a new src/phone.stet.
- A member's first call is due at their pickup time less their preparation time, and at least 5
  minutes before `arrive_by`, unless their earliest time is later. The worker begins no call from
  `arrive_by` on, but one that it began before, and that the service takes late, can ring after it.
- A call may start up to 10 seconds after it's due, or later if it has to wait for a line. Drivers
  get free lines first, and then whoever has waited longest since their call fell due.
- A driver whose last call couldn't be placed waits their turn like a passenger. They go first again
  after a call that counts as an attempt.
- Members who share a phone are called one at a time, each by their own earliest time and days off.
  So it rings for the one who wants it, even on the other's day off or before their earliest time.
- A snooze uses up an attempt, because the limit is on how often the phone rings.
- The last attempt says that it's the last, and offers no snooze. Nor does a call offer one that
  might not be over before `arrive_by`.
- A call lasts at most 2 minutes. One that's known not to have rung uses no attempt, and is tried
  again after 30 seconds. One whose number is rejected, or whose outcome is unknown, is unanswered,
  except that it skips nobody. So someone whose decline is never reported can be rung again.
- A call isn't offered to the service in the last 30 seconds of its 2 minutes, but is left to expire.
- A driver is silent when they haven't confirmed, and their calls have run out or it's
  `silent_minutes` before it's time to leave. A snooze isn't a confirmation.
- A driver who hasn't been rung at all is only given up on when it's time to leave, or at once if
  their earliest time rules out any call. Nobody is given up on during a call.
- A silent driver is still called while attempts remain. On confirming, they keep the passengers who
  haven't been moved. Those who have been moved stay moved.
- A driver who confirms gets 5 minutes to leave, or their preparation time if that's less, counted
  from the start of the minute in which they confirm. Each pickup, in order, becomes the later of
  its own time and when the car can get there from the stop before, even beyond `late_minutes`. A
  passenger whose time stays is only texted if the driver had been given up on.
- If an outcome is learned late, as after a restart, the pause and those 5 minutes count from when
  the call had to be over. For a driver who had been given up on, they count from when it's learned.
- The passengers of a driver with the day off need seats from the start, and their call says so.
- Passengers are seated one at a time as soon as a seat is available, those who are awake first,
  each where the car is delayed least. So one who could have fit in another arrangement may miss out.
- A detour never has anyone picked up earlier than they were told. The car arrives late instead, by
  up to `late_minutes`. A car that's already later than that takes nobody, even with no detour. The
  stops after a detour are put back as a late driver's are.
- Every call ends by offering 3 to decline. That uses an attempt, and is final for that morning
  alone. Whoever declines gets one last text, after any that was already on its way.
- A passenger who declines leaves their car at once, even a confirmed driver's, and nobody else's
  time changes. The passengers of a driver who declines need seats at once, and are told as if the
  driver were silent. If they had been told that already, they aren't told again.
- A passenger goes missing when a call ends unanswered or snoozed, and no other is due before their
  pickup. One that's due at the very moment of the pickup isn't before it. A passenger who needs a
  seat goes by the pickup that they last had.
- A passenger who has used no attempt isn't missing. So a driver isn't told of one whose calls can't
  be placed, or whose earliest time rules out any call.
- A passenger stays missing until they confirm, decline or are skipped, even if their pickup is put
  back. Meanwhile they keep their stop and any remaining calls, but aren't moved to another car.
- With `if_missing` set to `skip`, a passenger who leaves such a call unanswered is treated as if
  they had declined, even if a snooze had already made them missing. A snooze never skips anyone.
- A rejected number or a lost outcome skips nobody, though it can make a passenger missing.
- A driver's route is followed by who left that car by declining or being skipped, and then by who
  in it is missing, each in the roster's order. A change to either list is texted, even if the car
  has left. A silent driver only hears the lists on confirming, and one who has declined never does.
- The summary counts those who declined apart, and declining isn't a problem, though a last text
  that isn't taken is. Someone who was skipped is unconfirmed, but isn't reported as having no ride.
- A car takes no new passenger in the last 2 minutes before it leaves, and a new pickup is at least
  2 minutes away. Someone who comes alone takes passengers only if listed as a carpool's driver.
- A call or a text is worded as it's started. One that the service is slow to take still promises a
  pickup that passes meanwhile.
- A passenger with no seat is told to find their own way unless another text comes.
- Someone whose ride changes during a call to them, or just as it starts, is texted at once and again
  when the call has ended, since the call may have told them the old ride.
- A move stands even if its driver's text is refused. Each passenger in that car who has a new driver
  or time is then told to phone the driver, in every call and text, until the service takes
  a later text to the driver. A warning that begins or ends is texted like any other change.
- A text that was refused before its driver confirmed brings no warning. Confirming only brings
  another text if the driver had been given up on, has to leave later or had news during the call.
  With no later text, the summary says that they weren't told, even if their call told them.
- A text could wake someone, so it waits for their earliest time and is never sent on their day off.
  It doesn't count as an attempt.
- A text is offered to the service until `late_minutes` after `arrive_by`, or 5 minutes after if
  that's later, and never past midnight. One that's left then is reported, and isn't sent. A text
  isn't waited for if its member's earliest time is more than `late_minutes` after `arrive_by`.
- A morning begins with its first call, even one that can't be placed. One with no calls never does.
  `--once` reports it at once, with everyone who was expected as unconfirmed, and sends nothing.
- A worker that's started while texts are still offered finishes the morning that has begun,
  whatever the roster now says. If `arrive_by` had passed, `--once` goes on to the next morning too.
  A worker that's started any later leaves the old morning unreported, unless `arrive_by` has been
  made later and is still ahead that day. Then it reports that morning again, and `--once` stops.
- A roster is refused if a carpool lists more passengers than seats, whatever their days off.
- A member brings one guest on each of their `guest_dates`, unless they have the day off, decline or
  are skipped, or the guest has no seat. The guest gets no calls or texts, and adds no time to a stop.
- Spare seats are counted without those who have the day off. No guest is left out of a car whose
  driver has the day off, and a member in no carpool needs no seat for their guest.
- Warnings about guests come in the carpools' order, and then by date. A worker that only finishes a
  morning that had begun takes up no roster, so it gives none.
- A passenger with a guest is only moved to a car with two free seats. While there's none, a single
  seat can go to someone else.
- Only `plan` and a passenger's stop in their driver's route mention a guest who's coming. No text
  mentions one who has no seat.
- The roster is read every minute until the first call. If an edit is invalid, the worker says so
  and keeps the last good one, so a day off that was added in that same edit doesn't count. Nor
  does one that's added after the morning's first call.
- `run` keeps a copy of the last valid roster that it read. If the roster is invalid or can't be read
  at a start, it says so once, and goes by the copy until the roster is mended. With no usable copy
  it exits with 2. `plan` never writes or uses a copy.
- If the copy can't be written, at a start or after an edit, the worker removes any older copy and
  exits with 3.
- A local time that the clocks skip or repeat is taken as the later instant.
- Old mornings' records are never removed. They hold members' names, phone numbers and places.
