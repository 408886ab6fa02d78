# Dawn Wake Up Caller

Places wake-up calls for a dawn prayer group. Each call is timed from its member's carpool, and is
repeated after a snooze or no answer until they confirm. If a driver stays silent, their passengers
are moved to spare seats, and everyone concerned is texted the new times, in English or Korean.

## Running it
Build it with `stet release -o out/dawn-caller`, and keep the files in out/ together.

`plan` prints a morning's calls, and places none. Without `--date`, it plans the next morning.

    $ out/dawn-caller plan examples/roster.json --date 2027-03-01
    2027-03-01: at church by 05:25
    NAME        CALL   LEAVE  RIDE            NOTE
    Kim Minsu   04:42  05:07  drives
    Lee Soonja  04:33  05:13  with Kim Minsu
    Park Jiho   04:47  05:07  drives
    Grace Choi  04:50  05:15  with Park Jiho  only 25 of 30 minutes to get ready
    Jung Hana   05:00  05:15  alone

`run` waits for the next morning, places its calls, prints what happens, and waits for the one
after. With `--once` it stops after one morning.

    $ export PHONE_URL=http://127.0.0.1:8080 PHONE_TOKEN=placeholder
    $ out/dawn-caller run examples/roster.json --state data

It records each morning in the state folder, so you can stop it at any time. When it's started
again, it carries on where it was. Have a service manager restart it if it exits.

| Exit code | Meaning |
|-|-|
| 0 | All went well |
| 1 | With `--once`: someone didn't confirm, has no ride or wasn't told of a change. The last lines say who |
| 2 | The command line, a setting or the roster is wrong |
| 3 | The state folder is in use, damaged or can't be written |

## The roster
Start from [examples/roster.json](examples/roster.json). Edits count until a morning's first call.

| Field | Meaning |
|-|-|
| `time_zone`, `arrive_by` | The group's IANA time zone, and when the cars should reach the church |
| `lines` | How many calls the phone service can have in progress |
| `days_off` | Optional. The `weekdays` (`mon` to `sun`) and `dates` that have no prayer |
| `roads` | The driving `minutes` `between` two places, either way. The destination is named `church`. Roads between routes make for shorter detours |
| `members` | Each has a `name`, `phone`, `place`, `prep_minutes`, an `earliest` time to be called and `max_attempts` for a morning. Their own `days_off` and `language` (`en` or `ko`) are optional |
| `carpools` | Each has a `driver`, the `seats` beside the driver's, and `passengers` in pickup order. A member in no carpool comes alone |
| `policy.retry_minutes` | The pause after an unanswered call. 3 by default |
| `policy.snooze_minutes` | The pause after a snooze. 5 by default |
| `policy.silent_minutes` | How long before it's time to leave a driver has to have confirmed. 10 by default |
| `policy.late_minutes` | How late a detour may make a car. 15 by default |

## The phone service
Both requests are JSON, and have `PHONE_TOKEN` as their bearer token. The service has to act only
once on each `id`, however often it's sent.

- `POST /calls` has `id`, `to`, `language`, `say` and `end_by`, an RFC 3339 time at which the service
  has to hang up. It's repeated every two seconds until the call is over. The reply is
  `{"status": …}`, with `calling`, `confirmed` (they pressed 1), `snoozed` (they pressed 2),
  `unanswered`, or `expired` if `end_by` passed without the phone being rung.
- `POST /texts` has `id`, `to` and `body`. Any 2xx means that the service took it. It uses no line.

A 400 or a 422 means that the request can never work. After any other failure it's sent again.

## What's proved
These hold for every decision that the worker makes in a morning, in any order of events:
- No call is started before its member's earliest time, on their day off or the group's, or beyond
  their attempt limit. No text is started before that time or on such a day either.
- A car never gets more passengers than seats. That the roster's own carpools fit is checked as
  each morning is set up.
- A passenger is moved only to a driver whose call ended in a confirmation, and only from one who
  has been given up on or has the day off.
- No more calls are counted as in progress than there are lines.
- Nobody's pickup is made earlier.
- Whoever gets a new driver, time or passenger is marked for a text until one has been written.

## What's only tested
- Turning local times into instants, timing the routes, and the wording.
- That calls which are due do get placed, when a driver is given up on, and that a seat is found
  on a route that can be driven in time.
- That the requests to the phone service match those decisions, that its replies are read
  correctly, and that texts are sent.
- That the rules survive restarts, power cuts, a failing disk and a failing phone service. These
  are simulated, against a fake service. test/morning.py also kills the built program partway
  through a morning of 270 members. It has never been tried with a real provider.
