# Reviews

## 2027-01-07, at 1f0fb45
I ran the built program on the real clock, against a fake phone service. Unless it says otherwise,
the roster was examples/roster.json with its times shifted, and retries and snoozes of 1 minute.

- `plan`: a file that's cut short or doubled, a byte order mark, repeated keys and roads, misspelled
  fields, bad and repeated guest dates, a car that guests just fill, odd names, the days on which
  the clocks change, years 0 to 9999, huge numbers and no members.
- `run`: signals, five kills in a morning in which a guest is moved, a finished morning run again, a
  record that's cut short, a second worker through a link, and a roster link that's changed at night.
- The service: 302, 400, 401, 429, 500, 502 and 503, texts that hang, and full cars with 300 and 900
  members.

I saw none of SPEC.md's limits broken, and no bug in how guests are seated or mentioned. I saw four
bugs. The last two are small.

### 1. A passenger is told to wait for a driver who last heard that she'd go with someone else
**Input.** Park has 1 seat, so there's none to spare. Every text to Kim gets a 400, as for a
landline. Kim misses his call 8 minutes before it's time to leave, and is given up on. He confirms
the next one, a minute later, in time to leave as planned.

**Right answer.** Kim hears that Lee still rides with him, or else Lee is told to phone him and check.
Rule 7 of NOTES.md says that the last thing each hears is the ride that they have. Rule 8 only warns
those with a new driver or time, but Lee is at the same risk, and the worker knows of the refusal.

**What it did.** The last that Kim heard of his passengers, in the call that he confirmed, was "We
haven't heard that you're up, so we're finding your passengers other seats." The text with his route
was refused. Lee, who had been told to find her own way, was then texted "Kim Minsu will pick you up
at 04:39.", with no warning. Only the summary said that Kim wasn't told.

### 2. A driver whose text was refused before he confirmed isn't always texted again
**Input.** Lee declines before Kim's first call. The text that tells Kim gets a 400, and the service
would take any later one. Kim's call says "You have no passengers. Not coming: Lee Soonja.", and he
confirms on time.

**Right answer.** A second text, no problem in the summary, and exit code 0. NOTES.md says of such a
driver, "They're texted again on confirming, and that text decides."

**What it did.** It sent no second text. The summary said "Kim Minsu wasn't told of a change to their
ride", though his call had told him, and it exited with 1.

### 3. A driver who confirms late can get less than 5 minutes to leave
**Input.** Kim, who needs 25 minutes to get ready and is to leave at 04:18, confirms at 04:16:47.

**Right answer.** He leaves at 04:22, since NOTES.md says that he gets "at least 5 minutes to leave".

**What it did.** It told him to leave at 04:21, which was 4 minutes and 13 seconds away.

### 4. A phone can start ringing after `arrive_by`
**Input.** `arrive_by` is 04:25. The requests for a call that's begun at 04:24:56 get 429s at first,
and the service accepts one after 04:25.

**Right answer.** The phone isn't rung, since NOTES.md says "No call starts from `arrive_by` on."

**What it did.** It went on offering the call, and the phone was rung at 04:25:12.

### For the owner to decide
I saw each of these. README.md or NOTES.md allows them, but they could hurt a member.
- **A day off can be ignored.** One edit gave Jung today off, and added a guest who overfills a car on
  2027-12-01. The whole roster was refused, and Jung was rung. Lee was also rung on a day off that
  was added after someone else's first call, but before her own. Should a new day off always count?
- **A passenger who can't get texts keeps an old ride.** With her texts refused, Lee confirmed and
  heard that Kim would pick her up. She was then moved to Park, or in another run left with no ride,
  and never heard of either. Only the summary said so. Should a call stand in for a refused text?
- **A driver's text that keeps failing brings no warning.** With 500s for Park's texts, Lee was told
  that he'd pick her up, and he never heard of her.
- **A passenger can be moved to a driver whose texts are already being refused.** She was warned, but
  another confirmed driver, who could be texted, had a seat.
- **An outage uses up attempts.** About 5½ minutes of 500, 502 or 503 used both of Jung's. The phone
  never rang, and the log said "didn't answer".
- **A driver who's never rung is given up on too late.** With Kim's calls getting 429s, or his
  earliest time after it's time to leave, the worker waited until it was time for him to leave.
  Park had confirmed and had room, but by then could take nobody, so Lee had no ride.
- **A passenger who can't be called isn't listed as not confirmed,** so her driver expects her.
- **A shared phone rings on one member's day off,** when the call is for the other.
- **A damaged record of today stops every call.** The worker exits with 3.
- **Others on the machine may be able to read the records.** They hold names, phones and places, and
  are never removed. In a state folder that was already there with mode 755, they have mode 644. The
  worker does warn about the folder.
