# Dawn Wake Up Caller

This program wakes a dawn prayer group by phone, in time for their carpools to church. It works out
when each member has to get up, and calls again after a snooze or no answer, until they confirm or
their calls run out. If a driver stays silent, it moves the passengers to spare seats and texts
everyone the new times. Calls and texts are in English or Korean.

It has two commands. `plan` prints a morning's calls, and needs only a roster. `run` places them,
and **needs a [phone service](#the-phone-service), which you have to provide.** It has never been
tried with a real provider.

## Try it
Build the program, and plan a morning for the example group. Without `--date`, it plans the next one.

    $ stet build
    $ tmp/main plan examples/roster.json --date 2027-03-01
    2027-03-01: at church by 05:25
    NAME        CALL   LEAVE  RIDE            NOTE
    Kim Minsu   04:42  05:07  drives
    Lee Soonja  04:33  05:13  with Kim Minsu
    Park Jiho   04:47  05:07  drives
    Grace Choi  04:50  05:15  with Park Jiho  only 25 of 30 minutes to get ready
    Jung Hana   05:00  05:15  alone

Kim leaves at 05:07 and needs 25 minutes, so he's called at 04:42. Grace has asked not to be called
before 04:50, which leaves her less time than she'd like.

## The roster
The roster is a JSON file that describes your group. Start from
[examples/roster.json](examples/roster.json). You can edit it until a morning's first call.

| Field | Meaning |
|-|-|
| `time_zone`, `arrive_by` | The group's IANA time zone, and when the cars should reach the church |
| `lines` | How many calls the phone service can have in progress |
| `days_off` | Optional. The `weekdays` (`mon` to `sun`) and `dates` that have no prayer |
| `roads` | The driving `minutes` `between` two places, either way. The destination is named `church`. Roads between routes make for shorter detours |
| `members` | Each has a `name`, `phone`, `place`, `prep_minutes`, an `earliest` time to be called and `max_attempts` for a morning. Their own `days_off`, `language` (`en` or `ko`), [`guest_dates`](#guests) and [`if_missing`](#when-someone-isnt-coming) are optional |
| `carpools` | Each has a `driver`, the `seats` beside the driver's, and `passengers` in pickup order. A member in no carpool comes alone |
| `policy.retry_minutes` | The pause after an unanswered call. 3 by default |
| `policy.snooze_minutes` | The pause after a snooze. 5 by default |
| `policy.silent_minutes` | How long before it's time to leave a driver has to have confirmed. 10 by default |
| `policy.late_minutes` | How late a car may reach the church and still take a new passenger. 15 by default |

## Placing the calls
Build a release, and keep the files in out/ together. Then start it with your own service's address
and token in place of these.

    $ stet release -o out/dawn-caller
    $ export PHONE_URL=http://127.0.0.1:8080 PHONE_TOKEN=placeholder
    $ out/dawn-caller run examples/roster.json --state data

`run` waits for the next morning, places its calls, prints what happens, and waits for the one
after. On each call, a member presses 1 to confirm, 2 to snooze or 3 to say that they aren't coming.
With `--once` it stops after one morning. If that has no calls, it reports it at once and sends
nothing, so you can mend the roster and run it again.

It records each morning in the state folder, so you can stop it at any time. When it's started
again, it carries on where it was, unless the morning has passed. Have a service manager restart it
if it exits.

It also keeps the last valid roster that it read there, in last-good-roster.json, which only its own
user can read. If the roster is invalid or can't be read, even at a start, it says so and goes by
that copy until the roster is mended. If the copy can't be written, it removes any older one and
stops. Should it say that it couldn't remove that either, remove it yourself.

| Exit code | Meaning |
|-|-|
| 0 | All went well. Declining isn't a problem, and the summary counts it apart |
| 1 | With `--once`, someone didn't confirm, has no ride or wasn't told of a change. The last lines say who |
| 2 | The command line or a setting is wrong. Or the roster is, and for `run` there's no usable copy |
| 3 | The state folder is in use, damaged or can't be written |

## The phone service
The service has to accept two requests, so a real provider needs an adapter, or a new
src/phone.stet. Both are JSON, and have `PHONE_TOKEN` as their bearer token. The service has to reply
within 5 seconds, and act only once on each `id`, however often it's sent.

- `POST /calls` has `id`, `to`, `language`, `say` and `end_by`, an RFC 3339 time at which the service
  has to hang up. It's repeated, usually every two seconds, until the call is over. The reply is
  `{"status": …}`, with `calling`, `confirmed` (they pressed 1), `snoozed` (they pressed 2),
  `declined` (they pressed 3), `unanswered`, or `expired` if `end_by` passed without the phone being
  rung.
- `POST /texts` has `id`, `to` and `body`. Any 2xx means that the service took it. It uses no line.

A 400 or a 422 refuses the request for good. After any other failure it's sent again. When a call or
a text is refused or given up on, standard error has its id and the last HTTP status, or says that no
reply came. It never shows the token.

    the phone service gave no outcome for the call "2027-03-01/Lee Soonja/call-1": last HTTP status 401

## Special cases
### When someone isn't coming
Pressing 3 cancels the member's calls and ride for that morning, and they get one last text. A
passenger's seat is free at once, and a driver's passengers are found other seats. Someone who has
already confirmed can't decline, since they get no more calls.

A passenger goes *missing* when a call ends unanswered or snoozed, and no other is due before their
pickup. Until they confirm or decline, they keep their stop and their calls, but aren't moved to
another car. A passenger can set `if_missing` to `skip` in place of the default, `stop`. If they leave
such a call unanswered, they're then dropped as if they had declined, but are still reported as
unconfirmed. `plan` notes `skipped if missing` for them. Nobody is skipped for a snooze, a rejected
number or a call whose outcome is never learned.

A driver's calls and texts list both kinds after the route, and each change is texted, even if the
car has left. A call that can't be placed makes nobody missing, so such a passenger may go unlisted.

    Please leave at 05:07, and pick up Grace Choi at Pine Hill at 05:15. Not coming: Lee Soonja.
    Not confirmed: Grace Choi (+12135550104).

### When a driver can't be texted
If the service refuses a text to a driver who has confirmed, each passenger in that car whose driver
or time isn't as planned gets a *warning*, which tells them to phone the driver and check. If the
driver had been given up on that morning, they all do. The warning is in all their calls and texts
until the service takes a later text to the driver.

A text that's still being offered brings no warning, and nor does one whose time runs out. So while a
driver's text keeps failing in any other way, a passenger can be waiting for a driver who hasn't
heard of them.

### When a pickup has passed
A call or a text that starts in a later minute than a passenger's pickup says so, and gives the
driver's phone. Any warning still follows. A pickup's passing sends no text by itself.

    Your pickup with Kim Minsu was at 05:13. Please phone +12135550101 before you go out.

### Guests
A member brings one guest on each of their `guest_dates`, such as `["2027-03-01"]`. The guest rides
with them, gets no calls or texts, and only comes if they do. `plan` notes `brings a guest`, and a
driver's route has it too:

    Please leave at 05:07, and pick up Lee Soonja and a guest at Oak Street at 05:13.

A guest takes one of a carpool's `seats`, even if they're the driver's own. So a passenger with a
guest is only moved to a car with two free seats.

If a car can't hold all its guests, the members keep their seats. The spare ones go to the driver's
guest, and then to the passengers' in the carpool's order. Any other guest is *unseated* and doesn't
come, even if a seat comes free or their member is moved. `plan` notes `no seat for a guest`, and that
member's calls say so. Standard error has a line for each such car and date, which changes no exit
code. `plan` prints those from the planned morning on, and `run` from the next, once for each roster
that it takes up.

    dawn-caller: with guest_dates, Park Jiho's car has more passengers than seats on 2027-06-01

## Limits
- A service that takes more than 5 seconds to reply is never heard, so members who have confirmed are
  rung again, and drivers are given up on.
- Ids are made of the date and the member's name, so two groups can't safely share a service.
- After a restart, a call that's already past its end is only asked about for 20 seconds. If the
  service doesn't answer by then, a confirmation on that call is lost.
- No call is begun from `arrive_by` on, but one that was begun before, and that the service takes
  late, can ring after it.
- A driver can be offered a snooze that costs them their passengers.
- A late driver's 5 minutes to leave count from the start of the minute in which they confirm, so
  they can have little more than 4.
- A car that's already later than `late_minutes` takes nobody, even with no detour.
- A driver whose text was refused before they confirmed isn't always texted again. They can then be
  reported as not told, even if their call told them.
- A text isn't waited for if its member's earliest time is more than `late_minutes` after `arrive_by`.
- Making `arrive_by` later can have `--once` report that day's finished morning again, and stop.
- A shared phone rings for the member who wants it, even on another's day off or before their
  earliest time.

## What's proved and what's only tested
`stet prove` checks the proofs, and `stet test --scripts` runs the tests.

### Proved
These are [SPEC.md](SPEC.md)'s rules. They hold for every decision that `run` makes in a morning, in
any order of events. Someone is *owed a text* until one about their ride is started.

- **No call is started before its member's earliest time, on a day off or beyond their attempt
  limit.** An attempt is only given back if the service said that the call expired, or acted on none
  of the requests for it.
- **A car never gets more passengers than seats,** counting the guests who are coming. That the
  roster's own carpools fit to begin with is checked as each morning is set up. That a carpool with
  no seats has none for its driver's guest is only tested.
- **A passenger is only moved to a driver who has confirmed being awake,** and only from one who has
  been given up on, has declined or has the day off.
- **There are never more calls in progress than lines.** Until `arrive_by`, whenever `run` looks for
  calls to start, it starts every due call that has a free line and a free phone.
- **Whoever gets a new driver or time is owed a text,** and so is their driver. Another is owed after
  any call that they're on at the time.

These are proved too.

- Whoever takes a snooze that they were offered has another call due before the calls stop.
- A passenger never gets a line ahead of someone who has waited longer and could take it.
- Nobody's pickup is made earlier, and a confirmed driver only loses a passenger who declines or is
  skipped.
- Someone is dropped just if they decline, or are a passenger with `skip` who doesn't answer their last
  call before their pickup. They then get no more calls, hold no seat and are given no passenger.
- Any other passenger who uses that last call without confirming is missing, and isn't moved.
- A driver who's being counted on is owed a text when a passenger is dropped, goes missing or turns
  up.
- Just the passengers [described above](#when-a-driver-cant-be-texted) are due a warning, and they're
  owed a text when it begins and ends.
- No text is started before its member's earliest time or on a day off, and none is offered once the
  morning's date is over.
- Each call and text is addressed to its member's phone, and is saved before it's sent.
- The summary has a problem to report just when someone without the day off has neither confirmed
  nor declined, has no ride, is still owed a text, or had their last text not taken.

The proofs rule out a wrong call, but don't promise a call. They say that a text is owed, and not that
it arrives, and no call stands in for one that's lost. They go by the last valid roster that was read
before the morning's first call, and they're about one run. They leave out the reading of JSON, time
zones, HTTP, the disk, the queues between tasks, and any delay between reading the clock and sending.

### Checked as it runs
A saved morning is refused as damaged unless it keeps to its seats, lines, earliest times, days off
and attempt limits. Its roads aren't checked against its members' places, so damage to those can
crash `run`.

### Only tested
- The times of routes and calls are tested, as are when a driver is given up on, that a seat is found
  on a route that can be driven, and that no pickup is put back further than the drive needs.
- All wording is tested, including warnings, drivers' lists, passed pickups, `plan` and the summary.
  So are the exit codes, the log and the choice of which guests are unseated.
- That a morning begins on time and is seen through is tested, and so is what a restart reads back,
  which roster it goes by, and that a morning with no calls stays open to an edit.
- That the last thing each member hears is the ride that they have is tested on generated mornings of
  nine members, with drawn rosters, answers, outages and power cuts.
- The requests to the phone service, the reading of its replies, and that the rules survive a failing
  disk or service are tested in simulation, against a fake service. test/morning.py also kills the
  built program partway through a morning of 270 members.
