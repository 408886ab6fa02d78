// Works through one morning. One task owns the state and makes every decision, and each call and
// text has a task of its own, so that a slow one holds up nothing else.
import printf
import queue
import tasks
import ./area { Area }
import ./morning { Delivery, Morning, Person, carries_on }
import ./phone { Call, Message, Phone }
import ./records { Records }
import ./rescue
import ./wakeup { Outcome, longest_call }
import ./wording

// How often to look at the clock while nothing else happens.
const tick = 10s

type Job = ring(person: Size, call: Call, was_sent: Bool) | text(person: Size, message: Message)

type Event =
  | call_ended(person: Size, outcome: Outcome)
  | text_ended(person: Size, delivery: Delivery)

// The tasks leave their results here for the one that owns the state.
shared port Inbox = Events { add, is_empty, drain }
type Events { waiting: List<Event> = [] }
const arrived = tasks.Notify.new()

fn Events.add(edit self, take event: Event) {
  @waiting.push(event)
  arrived.wake_all()
}

fn Events.is_empty(self) -> Bool { @waiting.is_empty() }
fn Events.drain(edit self) -> List<Event> { replace(edit @waiting, []) }

pub fn work(edit morning: Morning, area: Area, phone: Phone, records: Records) {
  // A text keeps to the earliest times and days off of one date, so it's never offered on the next.
  claim before perform(_, _, until) { until <= area.end_of_day((old morning).date) }

  // Short of that, it's offered for as long as a car may be late.
  claim before perform(_, _, until) {
    until >= (old morning).latest_arrival() or until == area.end_of_day((old morning).date)
  }

  texts_until = morning.texts_until(area)
  with Inbox = Events {} {
    queue.Queue<Job>.new(morning.people.size).feed_workers(
      max_tasks: tasks.unlimited,
      start => dispatch(edit morning, area, records, job => if not start(job) {
        panic("the queue stays open")
      }),
      job => Inbox.add(perform(job, phone, texts_until)),
    ) catch queue.Unfinished(unfinished) {
      panic("nothing cancels the work: {unfinished}")
    }
  }
}

fn perform(job: Job, phone: Phone, texts_until: Moment) -> Event {
  // The service gets the job as it is, and its answer is put down to the job's person.
  claim before Phone.ring(_, call, was_sent) {
    job is :ring(_, wanted, may_have_rung) and call == wanted and was_sent == may_have_rung
  }

  claim before Phone.text(_, message, until) {
    job is :text(_, wanted) and message == wanted and until == texts_until
  }

  claim match result {
    :call_ended(person, outcome) =>
      job is :ring(called, _, _) and person == called and last Phone.ring returned outcome
    :text_ended(person, delivery) =>
      job is :text(texted, _) and person == texted and last Phone.text returned delivery
  }

  match job {
    :ring(person, call, was_sent) => :call_ended(person, phone.ring(call, was_sent))
    :text(person, message) => :text_ended(person, phone.text(message, texts_until))
  }
}

// The morning has this call or text as in progress, and it's addressed to the right member.
spec fn is_under_way(job: Job, people: [Person]) -> Bool {
  match job {
    :ring(at, call, _) => at < people.size
      and people[at].wakeup.stage is :on_call(since)
      and call.to == people[at].member.phone
      and call.end_by == since + longest_call
    :text(at, message) => at < people.size
      and people[at].texts.sending == some(message.body)
      and message.to == people[at].member.phone
  }
}

fn dispatch(edit morning: Morning, area: Area, records: Records, start: fn(take Job)) {
  // Calls and texts are started by a time that the clock has reached.
  claim before Morning.start_call(_, now) { Clock.now returned now }
  claim before Morning.start_text(_, _, _, now) { Clock.now returned now }

  // Nothing is sent but what the latest record has as in progress.
  claim before hand_over(job, _) {
    last Records.save(_, recorded, _) returned _ and is_under_way(job, recorded.people)
  }

  // The morning doesn't end with a call or a text in progress, or a text that could still be sent.
  claim if succeeds {
    every person in morning.people {
      person.wakeup.stage is not :on_call(_)
        and person.texts.sending is none
        and if person.texts.has_news {
          person.wakeup.is_day_off or person.wakeup.earliest > morning.latest_arrival()
        }
    }
  }

  var saved = copy morning, jobs = interrupted_jobs(morning, area)
  loop {
    invariant every job in jobs { is_under_way(job, morning.people) }

    now = Clock.now()

    // A driver who's due gets their call before anyone is given up on, but the calls are worded
    // afterward, so that they tell the rides as they now are.
    called = start_calls(edit morning, area, now)
    rearrange_rides(edit morning, area, now)
    for person in called {
      jobs.push(:ring(person, call_to(morning, area, person), false))
    }

    jobs.append(start_texts(edit morning, area, now))

    // A call is on the disk before it's placed, so that no crash can leave it uncounted. That goes
    // for one that's resumed too, since the earlier run may have died before its record was synced.
    if morning != saved or not jobs.is_empty() {
      records.save(morning, area)
      saved = morning
    }

    for job in replace(edit jobs, []) { hand_over(job, start) }
    if not morning.has_calls_left(now) and not morning.has_texts_left() { return }

    _ = arrived.wait_until(tick, () => not Inbox.is_empty())
    for event in Inbox.drain() { apply(edit morning, area, event, Clock.now()) }
  }
}

// This has a name so that a claim can speak of it.
fn hand_over(take job: Job, start: fn(take Job)) { start(job) }

// Returns what an earlier run was in the middle of when it stopped.
fn interrupted_jobs(morning: Morning, area: Area) -> List<Job> {
  // Any of these calls may have rung.
  claim every job in result { job is not :ring(_, _, false) }
  claim every job in result { is_under_way(job, morning.people) }

  var jobs = List<Job>()
  for at, person in morning.people {
    if person.wakeup.is_on_call() { jobs.push(:ring(at, call_to(morning, area, at), true)) }
    if person.texts.sending is not none { jobs.push(text_job(morning, at)) }
  }

  jobs
}

fn start_calls(edit morning: Morning, area: Area, now: Moment) -> List<Size> {
  claim carries_on((old morning).people, morning.people)
  claim every at in result {
    at < morning.people.size and morning.people[at].wakeup.is_on_call()
  }

  // It goes on until there's no call left to start.
  claim last Morning.start_call returned none

  var called = List<Size>()
  while morning.start_call(now) is some(person) {
    log(area, now, "calling {morning.people[person].member.name}")
    called.push(person)
  }

  called
}

fn rearrange_rides(edit morning: Morning, area: Area, now: Moment) {
  claim carries_on((old morning).people, morning.people)

  for driver in morning.give_up_on_drivers(now) {
    log(
      area,
      now,
      "{morning.people[driver].member.name} is silent, and can't be counted on to drive",
    )
  }

  for passenger in rescue.seat_passengers(edit morning, area, now) {
    person = morning.people[passenger]
    driver = morning.people[person.ride.driver else panic("they've just been seated")]
    log(
      area,
      now,
      "{person.member.name} now rides with {driver.member.name}, at {area.clock(person.ride.pickup)}",
    )
  }
}

fn start_texts(edit morning: Morning, area: Area, now: Moment) -> List<Job> {
  claim carries_on((old morning).people, morning.people)
  claim every job in result { is_under_way(job, morning.people) }

  var jobs = List<Job>()
  for at in 0..morning.people.size {
    if not morning.people[at].is_text_due(now) { continue }
    morning.start_text(at, wording.text_body(morning, area, at, now), now)
    jobs.push(text_job(morning, at))
  }

  jobs
}

fn apply(edit morning: Morning, area: Area, event: Event, now: Moment) {
  claim before Morning.end_call(_, _, person, outcome, _) { event == :call_ended(person, outcome) }
  claim before Morning.end_text(_, person, delivery) { event == :text_ended(person, delivery) }

  match event {
    :call_ended(person, outcome) => {
      morning.end_call(area, person, outcome, now)
      called = morning.people[person]
      words = if called.wakeup.stage is :skipped { "is skipped" } else { outcome_words(outcome) }
      log(area, now, "{called.member.name} {words}")
    }
    :text_ended(person, delivery) => {
      morning.end_text(person, delivery)
      verb = if delivery is :taken { "texted" } else { "couldn't text" }
      log(area, now, "{verb} {morning.people[person].member.name}")
    }
  }
}

table outcome_words(outcome: Outcome) -> Str {
  :confirmed                 => "is up"
  :snoozed                   => "snoozed"
  :declined                  => "isn't coming"
  :unanswered or :unreported => "didn't answer"
  :not_placed                => "couldn't be called"
}

// Describes the call that this person is on. Its id is the same whenever it's worked out.
fn call_to(morning: Morning, area: Area, at: Size) -> Call {
  proved require at < morning.people.size and morning.people[at].wakeup.is_on_call()
  claim result.to == morning.people[at].member.phone
  claim morning.people[at].wakeup.stage is :on_call(since) and result.end_by == since + longest_call

  (member, wakeup) = (morning.people[at].member, morning.people[at].wakeup)
  :on_call(since) = wakeup.stage else panic("the call has been started")
  Call {
    id: "{morning.date}/{member.name}/call-{wakeup.calls_started}",
    to: member.phone,
    language: member.language,
    say: wording.call_script(morning, area, at, since),
    end_by: since + longest_call,
  }
}

// Describes the text that's on its way to this person.
fn text_job(morning: Morning, at: Size) -> Job {
  proved require at < morning.people.size and morning.people[at].texts.sending is not none

  (member, texts) = (morning.people[at].member, morning.people[at].texts)
  body = texts.sending else panic("the text has been started")
  id = "{morning.date}/{member.name}/text-{texts.started}"
  :text(at, Message { id, to: member.phone, body })
}

fn log(area: Area, now: Moment, message: Str) {
  Console.print("{area.clock(now)} {printf.replace_control_chars(message)}")
}
