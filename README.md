# Dawn Wake Up Caller

Places wake-up calls for a dawn prayer group. Each call is timed from its member's carpool, and is
repeated after a snooze or no answer until they confirm. If a driver stays silent, their passengers
are moved to spare seats, and everyone concerned is texted the new times, in English or Korean.
Someone who isn't coming can say so, and drivers are told who isn't coming or hasn't confirmed.

## Running it
Build it with `stet release -o out/dawn-caller`, and keep the files in out/ together.

`plan` prints a morning's calls, and places none. Without `--date`, it plans the next morning.

    $ out/dawn-caller plan examples/roster.json --date 2027-03-01
    2027-03-01: at church by 05:25
    NAME        CALL   LEAVE  RIDE            NOTE
    Kim Minsu   04:42  05:07  drives
    Lee Soonja  04:33  05:13  with Kim Minsu
    Park Jiho   04:47  05:07  drives
    Grace Choi  04:50  05:15  with Park Jiho  only 25 of 30 minutes to get ready
    Jung Hana   05:00  05:15  alone

`run` waits for the next morning, places its calls, prints what happens, and waits for the one
after. With `--once` it stops after one morning. If that has no calls, it reports it at once and sends
nothing, so you can mend the roster and run it again.

    $ export PHONE_URL=http://127.0.0.1:8080 PHONE_TOKEN=placeholder
    $ out/dawn-caller run examples/roster.json --state data

It records each morning in the state folder, so you can stop it at any time. When it's started
again, it carries on where it was, unless the morning has passed. Have a service manager restart it
if it exits.

It also keeps the last valid roster that it read there, in last-good-roster.json, which only its own
user can read. If the roster is invalid or can't be read, even at a start, it says so and goes by
that one until the roster is mended. If the copy can't be written, it removes any older one and
stops. Should it say that it couldn't remove that either, remove it yourself.

| Exit code | Meaning |
|-|-|
| 0 | All went well. Declining isn't a problem, and the summary counts it apart |
| 1 | With `--once`: someone didn't confirm, has no ride or wasn't told of a change. The last lines say who |
| 2 | The command line or a setting is wrong. Or the roster is, and for `run` there's no usable copy |
| 3 | The state folder is in use, damaged or can't be written |

## When someone isn't coming
Every call offers 3 to decline. That cancels the member's calls and ride for that morning, and they
get one last text. A passenger's seat is free at once, and a driver's passengers are found other
seats. Someone who has already confirmed can't decline, since they get no more calls.

A passenger goes missing when a call ends unanswered or snoozed, and no other is due before their
pickup. Until they confirm or decline, they keep their stop and their calls, but aren't moved to
another car. If their `if_missing` is `skip` and they left that call unanswered, they're dropped as
if they had declined, but are still reported as unconfirmed. `plan` notes `skipped if missing` for
them. Nobody is skipped for a snooze, a rejected number or a call whose outcome is never learned.

A driver's calls and texts list both kinds after the route, and each change is texted, even if the
car has left. A call that can't be placed makes nobody missing, so such a passenger may go unlisted.

    Please leave at 05:07, and pick up Grace Choi at Pine Hill at 05:15. Not coming: Lee Soonja.
    Not confirmed: Grace Choi (+12135550104).

## When a pickup has passed
A call or a text that starts in a later minute than a passenger's pickup says so, and gives the
driver's phone. Any warning still follows. A pickup's passing sends no text by itself.

    Your pickup with Kim Minsu was at 05:13. Please phone +12135550101 before you go out.

## Guests
A member brings one guest on each of their `guest_dates`. The guest rides with them, gets no calls or
texts, and only comes if they do. `plan` notes `brings a guest`, and a driver's route has it too:

    Please leave at 05:07, and pick up Lee Soonja and a guest at Oak Street at 05:13.

A guest takes one of a carpool's `seats`, even if they're the driver's own. So a passenger with a
guest is only moved to a car with two free seats.

If a car can't hold all its guests, the members keep their seats. The spare ones go to the driver's
guest, and then to the passengers' in the carpool's order. Any other guest doesn't come, even if a
seat comes free or their member is moved. `plan` notes `no seat for a guest`, and that member's calls
say so. Standard error has a warning for each such car and date, which changes no exit code. `plan`
gives those from the planned morning on, and `run` from the next, once for each roster that it takes up.

    dawn-caller: with guest_dates, Park Jiho's car has more passengers than seats on 2027-06-01

## The roster
Start from [examples/roster.json](examples/roster.json). Edits count until a morning's first call.

| Field | Meaning |
|-|-|
| `time_zone`, `arrive_by` | The group's IANA time zone, and when the cars should reach the church |
| `lines` | How many calls the phone service can have in progress |
| `days_off` | Optional. The `weekdays` (`mon` to `sun`) and `dates` that have no prayer |
| `roads` | The driving `minutes` `between` two places, either way. The destination is named `church`. Roads between routes make for shorter detours |
| `members` | Each has a `name`, `phone`, `place`, `prep_minutes`, an `earliest` time to be called and `max_attempts` for a morning. Their own `days_off`, `language` (`en` or `ko`), `guest_dates` (such as `["2027-03-01"]`) and `if_missing` (`stop`, the default, or `skip`, which only matters for a passenger) are optional |
| `carpools` | Each has a `driver`, the `seats` beside the driver's, and `passengers` in pickup order. A member in no carpool comes alone |
| `policy.retry_minutes` | The pause after an unanswered call. 3 by default |
| `policy.snooze_minutes` | The pause after a snooze. 5 by default |
| `policy.silent_minutes` | How long before it's time to leave a driver has to have confirmed. 10 by default |
| `policy.late_minutes` | How late a detour may make a car. 15 by default |

## The phone service
Both requests are JSON, and have `PHONE_TOKEN` as their bearer token. The service has to act only
once on each `id`, however often it's sent.

- `POST /calls` has `id`, `to`, `language`, `say` and `end_by`, an RFC 3339 time at which the service
  has to hang up. It's repeated, usually every two seconds, until the call is over. The reply is
  `{"status": …}`, with `calling`, `confirmed` (they pressed 1), `snoozed` (they pressed 2),
  `declined` (they pressed 3), `unanswered`, or `expired` if `end_by` passed without the phone being
  rung.
- `POST /texts` has `id`, `to` and `body`. Any 2xx means that the service took it. It uses no line.

A 400 or a 422 means that the request can never work. After any other failure it's sent again.

If the service refuses a text to a driver who has confirmed, with a 400 or a 422, each passenger in
that car whose driver or time isn't as planned is told to phone the driver and check. If the driver had
been given up on that morning, they all are. That warning is in all their calls and texts until the
service takes a later text to the driver. A text that's still being offered brings no warning, and nor
does one whose time runs out. So while a driver's text keeps failing in any other way, a passenger can
be waiting for a driver who hasn't heard of them.

When a call or a text is refused or given up on, standard error has its id and the last HTTP status,
or says that no reply came. It never shows the token.

    the phone service gave no outcome for the call "2027-03-01/Lee Soonja/call-1": last HTTP status 401

## What's proved
A morning begins with the roster's lines, seats, carpools and each member's wishes, and with everyone
asleep. These rules then hold for every decision that the worker makes, in any order of events. To be
*dropped* is to have declined or been skipped. Someone is *owed a text* until one about their ride
is started.

### Calls
- No call is started before its member's earliest time, on their day off or the group's, or beyond
  their attempt limit.
- An attempt is only given back if the service said that the call expired, or acted on none of the
  requests for it. If the worker was restarted during the call, it has to have expired.
- The service isn't asked to start a call that has less than 30 seconds left in which to ring.
- Whoever takes a snooze that they were offered has another call due before the calls stop.
- The worker never has more calls in progress than the roster has lines.
- Until it's time to be at church, whenever the worker looks for calls to start, it starts every due
  call that has a free line and a free phone.
- Passengers never get a line ahead of a waiting driver, or of anyone who has waited longer. A driver
  whose last call couldn't be placed waits like a passenger.

### Rides
- A car never has more passengers than the roster gives it seats. Guests who are coming count too,
  even the driver's own, and are always in their member's car. That the roster's own carpools fit to
  begin with is [checked as it runs](#whats-checked-as-it-runs).
- Whose guest has no seat is settled as the morning begins, and never changes. Choosing them is only
  tested.
- A passenger is only moved to a driver who has confirmed, and only from one who has been given up
  on, has declined or has the day off. A missing passenger is never moved.
- A driver who has confirmed only loses a passenger who is dropped.
- Nobody's pickup is made earlier.
- A driver's confirmation changes no ride outside their own car. Unless they had been given up on, it
  brings no text to a passenger in that car whose time stays.
- If confirming makes a driver leave later, it's no more than 7 minutes after that call began. This
  doesn't cover a driver who had been given up on.

### Who isn't coming
- Someone is dropped if they decline. So is a passenger with `skip` who doesn't answer, and has no
  other call due before their pickup. Nobody else is.
- Whoever is dropped gets no more calls, holds no seat and is given no passenger. Dropping them
  changes nobody's time.
- Any other passenger who uses an attempt without confirming, and has no call due before their
  pickup, is missing until they confirm or are dropped. Nobody else is.

### Texts
- No text is started before its member's earliest time or on a day off. None is offered to the
  service once the morning's date is over.
- These people are owed a text, and another after any call that they're on at the time:
  - anyone who gets a new driver or time, or is dropped
  - a driver whose passenger is new or has a new time
  - a driver who's given up on or comes back, and their passengers
  - the passengers of a driver who declines before being given up on
  - a driver who's still being counted on, when a passenger is dropped, goes missing or turns up
- Whoever is owed a text has one offered to the service, unless they have the day off or time runs
  out, which isn't before the last car may arrive or midnight comes. One text can cover several
  changes. A member's texts go one at a time, so one that keeps failing holds up the next.
- If a confirmed driver's text is refused, each of their passengers whose driver or time isn't as
  planned is due a warning, until the service takes a later text to the driver. If the driver had
  been given up on, they all are. They're owed a text when that begins and ends. No other passenger
  is due one.

### Records and the summary
- Each call and text is addressed to its member's phone, and is saved before it's sent.
- A morning is only begun afresh if no record of it was found. That just a record with no calls is
  passed over is only tested.
- The worker only notes a roster as read once it has kept a copy. That it then goes by that roster,
  and what's in the copy, are only tested.
- The summary has a problem to report just when someone without the day off has neither confirmed
  nor declined, has no ride, is still owed a text, or had their last text not taken.

### Where the proofs stop
- They rule out a wrong call, but don't promise a call. That the worker begins a morning on time, and
  keeps going until everyone has had their calls, is only tested.
- The roster means the last valid one that was read before the morning's first call. A day off that's
  added later, or in an invalid edit, doesn't count.
- The rules are for each member, and not each phone. A shared phone can ring on one member's day off.
- They say that a text is owed, and not that it arrives. No call stands in for one that's lost. What
  calls and texts say is only tested, and that includes warnings and drivers' lists.
- They take the reading of the roster's JSON, and the instant that a local time or a midnight stands
  for, as given.
- They leave out HTTP, the disk, and the queues that carry calls, texts and their outcomes inside the
  worker. They also leave out any delay between reading the clock and sending.
- They're about one run. That a restarted worker reads back what was saved is only tested.

## What's checked as it runs
- That the roster's own carpools fit their cars, as it's read and again as each morning is set up.
  The second check includes the guests who are coming, except in a carpool with no seats.
- That a saved morning keeps to its seats, lines, earliest times, days off and attempt limits, as
  it's read back. One that doesn't is refused as damaged.

## What's only tested
- Turning local times into instants, timing the routes and the calls, and the wording.
- When a driver is given up on, and that a seat is found on a route that can be driven in time.
- That neither a late driver nor a detour puts a pickup back further than the drive needs.
- That a restarted worker finishes the morning that had begun, whatever the roster has become.
- That a restart goes by the newest valid roster that was read, on generated nights of edits, slips,
  power cuts and a full disk.
- That each call or text which is refused or given up on is logged with its last status.
- That the requests to the phone service match those decisions and have ids of their own, that its
  replies are read correctly, and that a call keeps its line until it has to be over.
- That the last thing each member hears, by call or text, is the ride that they have. This is tried
  on generated mornings of eight members, with drawn rosters, answers, outages and power cuts, while
  a fake service checks the earliest times, days off, attempt limits and lines. With drivers' texts
  refused too, it's checked that just the passengers who are due a warning are left with one, and
  that a confirmed driver's passenger is either warned or in the last route that the driver heard.
- That the last thing a confirmed driver hears names just those of their passengers who are missing,
  on the same generated mornings. If their last text isn't taken, the summary says so.
- That a pickup is promised until its minute is over, and only then said to have passed.
- That a driver's route mentions just the guests of that morning's passengers, on those mornings too.
- That guests get a car's spare seats in order, and none in a carpool with no seats. One who doesn't
  fit brings a warning, and changes nothing else in any plan.
- That guests only keep a passenger from a move when they really don't fit.
- That nothing is sent for a morning with no calls, and that mending its roster brings the calls back.
- The summary's counts and words, the exit codes, and the notes in `plan`.
- That the rules survive restarts, power cuts, a failing disk and a failing phone service. These
  are simulated, against a fake service. test/morning.py also kills the built program partway
  through a morning of 270 members. It has never been tried with a real provider.
