# Reviews

## 2027-01-07, at 1f0fb45
I ran the built program on the real clock, against a fake phone service. Unless it says otherwise,
the roster was examples/roster.json with its times shifted, and retries and snoozes of 1 minute.

- `plan`: a file that's cut short or doubled, a byte order mark, repeated keys and roads, misspelled
  fields, bad and repeated guest dates, a car that guests just fill, odd names, the days on which
  the clocks change, years 0 to 9999, huge numbers and no members.
- `run`: signals, five kills in a morning in which a guest is moved, a finished morning run again, a
  record that's cut short, a second worker through a link, and a roster link that's changed at night.
- The service: 302, 400, 401, 429, 500, 502 and 503, texts that hang, and full cars with 300 and 900
  members.

I saw none of SPEC.md's limits broken, and no bug in how guests are seated or mentioned. I saw four
bugs. The last two are small.

### 1. A passenger is told to wait for a driver who last heard that she'd go with someone else
**Input.** Park has 1 seat, so there's none to spare. Every text to Kim gets a 400, as for a
landline. Kim misses his call 8 minutes before it's time to leave, and is given up on. He confirms
the next one, a minute later, in time to leave as planned.

**Right answer.** Kim hears that Lee still rides with him, or else Lee is told to phone him and check.
Rule 7 of NOTES.md says that the last thing each hears is the ride that they have. Rule 8 only warns
those with a new driver or time, but Lee is at the same risk, and the worker knows of the refusal.

**What it did.** The last that Kim heard of his passengers, in the call that he confirmed, was "We
haven't heard that you're up, so we're finding your passengers other seats." The text with his route
was refused. Lee, who had been told to find her own way, was then texted "Kim Minsu will pick you up
at 04:39.", with no warning. Only the summary said that Kim wasn't told.

### 2. A driver whose text was refused before he confirmed isn't always texted again
**Input.** Lee declines before Kim's first call. The text that tells Kim gets a 400, and the service
would take any later one. Kim's call says "You have no passengers. Not coming: Lee Soonja.", and he
confirms on time.

**Right answer.** A second text, no problem in the summary, and exit code 0. NOTES.md says of such a
driver, "They're texted again on confirming, and that text decides."

**What it did.** It sent no second text. The summary said "Kim Minsu wasn't told of a change to their
ride", though his call had told him, and it exited with 1.

### 3. A driver who confirms late can get less than 5 minutes to leave
**Input.** Kim, who needs 25 minutes to get ready and is to leave at 04:18, confirms at 04:16:47.

**Right answer.** He leaves at 04:22, since NOTES.md says that he gets "at least 5 minutes to leave".

**What it did.** It told him to leave at 04:21, which was 4 minutes and 13 seconds away.

### 4. A phone can start ringing after `arrive_by`
**Input.** `arrive_by` is 04:25. The requests for a call that's begun at 04:24:56 get 429s at first,
and the service accepts one after 04:25.

**Right answer.** The phone isn't rung, since NOTES.md says "No call starts from `arrive_by` on."

**What it did.** It went on offering the call, and the phone was rung at 04:25:12.

### For the owner to decide
I saw each of these. README.md or NOTES.md allows them, but they could hurt a member.
- **A day off can be ignored.** One edit gave Jung today off, and added a guest who overfills a car on
  2027-12-01. The whole roster was refused, and Jung was rung. Lee was also rung on a day off that
  was added after someone else's first call, but before her own. Should a new day off always count?
- **A passenger who can't get texts keeps an old ride.** With her texts refused, Lee confirmed and
  heard that Kim would pick her up. She was then moved to Park, or in another run left with no ride,
  and never heard of either. Only the summary said so. Should a call stand in for a refused text?
- **A driver's text that keeps failing brings no warning.** With 500s for Park's texts, Lee was told
  that he'd pick her up, and he never heard of her.
- **A passenger can be moved to a driver whose texts are already being refused.** She was warned, but
  another confirmed driver, who could be texted, had a seat.
- **An outage uses up attempts.** About 5½ minutes of 500, 502 or 503 used both of Jung's. The phone
  never rang, and the log said "didn't answer".
- **A driver who's never rung is given up on too late.** With Kim's calls getting 429s, or his
  earliest time after it's time to leave, the worker waited until it was time for him to leave.
  Park had confirmed and had room, but by then could take nobody, so Lee had no ride.
- **A passenger who can't be called isn't listed as not confirmed,** so her driver expects her.
- **A shared phone rings on one member's day off,** when the call is for the other.
- **A damaged record of today stops every call.** The worker exits with 3.
- **Others on the machine may be able to read the records.** They hold names, phones and places, and
  are never removed. In a state folder that was already there with mode 755, they have mode 644. The
  worker does warn about the folder.

## 2027-01-07, at dc02cc4
The code is as it was for the review above, so its bugs and gaps still stand. I looked where it
didn't, again with the built program, the real clock and a fake phone service. Times below are those
of examples/roster.json, which is the roster but for the changes that are named.

- 150 drawn mornings of 14 members, with 2,503 calls and 134 moves. Half had stray 429s and 500s, and
  a third had kills. Going only by what the service was sent, I checked the earliest times, days off,
  attempts, lines and seats, that moves went to confirmed drivers, that routes could be driven, and
  that drivers and passengers last heard the same ride. None of that failed.
- A slip in the roster that's then mended, an edit after a morning, late starts, cars that are already
  late or have lost a stop, and snoozes that run past a deadline.
- A worker that's frozen for 3 minutes, a state folder that's removed, the worker's own copy as its
  roster, output to a full disk, odd names and huge limits across a restart, and 10,000 places.
- The service: 402, 403, 404 and 409, slow replies, extra fields, a path in `PHONE_URL`, two groups on
  one service, and texts that hang for 400 members with a limit of 256 open files.

I saw five bugs, which are numbered on from the four above. The last two are small.

### 5. After `--once` has met a slip in the roster, mending it doesn't bring back the calls
**Input.** `arrive_by` is mistyped as 03:25, which is before everyone's earliest time. At 15:09 the
day before, `run --once` says "2027-01-08: no calls" and ends, having sent nothing. `arrive_by` is put
back to 05:25, and `run` is started with the same state folder, with or without `--once`.

**Right answer.** The five calls that `plan` now shows, from 04:33. README.md says "Edits count until
a morning's first call", and there has been none.

**What it did.** It printed "2027-01-08: 0 of 5 confirmed" at once, 13 hours early, and then exited or
went on to 2027-01-09. So nobody is woken. Earliest times typed as 16:00 and so on did the same, and
there I waited past 04:33 and no call came. Removing that date's record by hand brought the morning
back.

### 6. A passenger is refused a free seat in a late car that stops at her door anyway
**Input.** Lee lives at Pine Hill, as Grace does, and `late_minutes` is 0. The worker starts at 05:03.
Kim declines. Park, who has a free seat, confirms at 05:03:11, so his car is put back by a minute.

**Right answer.** Lee rides with Park at 05:16. SPEC.md moves passengers to spare seats, and README.md
says that `late_minutes` is "How late a detour may make a car". She needs no detour, and adds no time.

**What it did.** Park was told to pick up only Grace at Pine Hill at 05:16. Lee was told to find her
own way, and the summary said that she had no ride. With a start at 05:01, she got the seat. With the
default `late_minutes`, she's left behind in the same way if the worker starts at 05:18.

### 7. A car that has lost a stop is made late for church, though it has time to spare
**Input.** The members are Kim, Jung and Lee. Jung lives at Far Farm, whose one road is 15 minutes
from Maple Court. Kim is to leave at 04:37, and pick up Jung at 04:52 and Lee at 05:13. The worker
starts at 04:40. Lee confirms, Jung declines, and Kim snoozes and then confirms at 04:45.

**Right answer.** Lee is still picked up at 05:13, and they're at church by 05:25. Kim can leave at
04:50, and she's 6 minutes away. NOTES.md does say that a late driver's pickups are "put back to
match", but no owner would want that for a pickup that he can reach 17 minutes early.

**What it did.** Kim was texted "Please leave at 04:50, and pick up Lee Soonja at Oak Street at 05:26",
and Lee was texted 05:26 too. So he waits for half an hour, and both are 13 minutes late.

### 8. A later `arrive_by` makes `--once` report a finished morning again, and stop
**Input.** `late_minutes` is 0, and everyone has confirmed. At 05:31, when even that morning's texts
are over, `arrive_by` is changed to 06:30 for the next day, and `run --once` is started.

**Right answer.** It waits for the next morning, as it does without the edit. NOTES.md says "A worker
that's started any later leaves the old morning unreported."

**What it did.** It printed the old "5 of 5 confirmed" and exited with 0, which leaves no worker for
the next morning.

### 9. A text isn't sent, though there's time for it
**Input.** `late_minutes` is 0, and Lee's earliest time is 05:26. The worker starts at 05:23. Kim
confirms, which puts her pickup back to 05:34.

**Right answer.** She's texted at 05:26. NOTES.md says that a text waits for the earliest time, and
is offered until at least 5 minutes after `arrive_by`, which is 05:30.

**What it did.** It ended at 05:23:59 without texting her, and reported that she wasn't told.

### For the owner to decide
I saw each of these. README.md and NOTES.md allow them or don't say, but they could hurt a member.
- **A call can promise a pickup that has passed.** Lee, with 8 minutes to get ready, took the two
  snoozes that she was offered. At 05:15 she heard "Kim Minsu will pick you up at 05:13" and confirmed.
  Kim was texted the same time, on the road, and the summary had no problem. She could be left waiting
  outside for a car that has gone.
- **A driver is offered a snooze that costs him his passengers.** With the example unchanged, Park
  snoozed twice. Grace was moved at 04:57, 20 seconds before his next call. Should the call say so?
- **A missing passenger is told "we're looking for another seat", when nobody is.** Kim declined and
  Lee missed her only call. She got that text, and wasn't given Park's free seat.
- **A service that takes 6 seconds to reply is never heard.** Everyone pressed 1 on every call, but was
  rung up to their limit, and both drivers were given up on. README.md gives no time limit for a reply.
- **A restart can lose a confirmation that the service still has.** After 2½ minutes down, the worker
  got 429s for 25 seconds, and stopped asking after 20. Kim, who had confirmed his only call, was
  given up on and lost his passenger.
- **Two groups can't share a phone service.** Each had its own roster and state folder, and a Kim Minsu
  with his own number. Their calls had the same id, so the second Kim was never rung. He was counted as
  up, and his passenger was told that he'd come.
- **A morning that the worker was down for leaves no warning.** It was killed during its first calls,
  and started again once the time for texts was over. It printed only the next day's first call.
