// The state of one morning, and the only ways in which it can change.
import json { Json }
import time
import ./area { Area }
import ./carpools { Ride }
import ./group { Group }
import ./roster { Member, Policy }
import ./wakeup { Outcome, Wakeup, longest_call }

// How soon to try again when the phone service didn't place a call.
const redial_pause = 30s

// A driver who confirms at the last moment gets this long to leave, unless they need less.
const hurried_prep = 5m

// Calls stop when it's time to be at church, so a first call is due at least this long before, even
// for someone whose pickup has been put back past that time.
const last_chance = 5m

// The last calls can end after it's time to be at church, and can change rides. So texts go on for
// at least this long after that time.
const last_texts = 5m

pub data Person {
  member: Member,
  wakeup: Wakeup,
  ride: Ride,
  planned: Ride? = none,  // The ride that the morning began with. Older records don't have it.
  has_unseated_guest: Bool = false,  // Their guest didn't fit in the usual car, and isn't coming.
  left_car: Size? = none,  // The driver whose car they were in when they dropped out.
  is_missing: Bool = false,  // This passenger's calls didn't wake them in time for their pickup.
  is_silent: Bool = false,  // This driver has been given up on, until they confirm.
  has_come_back: Bool = false,  // This driver confirmed after being given up on.
  is_call_outdated: Bool = false,  // The ride has changed since the call in progress was started.
  is_out_of_reach: Bool = false,  // A text was refused after they confirmed, and none taken since.
  texts: Texts = Texts {},
}

// Each text describes the whole ride, so one covers any number of changes. A person has one on its
// way at a time, so that an old one can't arrive after a new one.
pub data Texts {
  has_news: Bool = false,  // The ride has changed since the last text was written.
  started: Int = 0,
  sending: Text? = none,
  was_lost: Bool = false,  // The service didn't take the last one.
}

// How a text ended. It's `given_up` if its time ran out before the service took or refused it.
pub type Delivery = taken | refused | given_up

pub Person is Json

pub type Morning {
  pub readonly date: time.Date,
  pub readonly arrive_by: Moment,
  pub readonly lines: Int,
  pub readonly policy: Policy,
  pub readonly people: List<Person>,
}
  claim every person in @people {
    if person.ride.driver is some(driver) { driver < @people.size }
  }
  // A passenger has no passengers of their own.
  claim every person in @people { person.ride.driver is none or person.ride.seats == 0 }
  // A car never has more passengers than seats.
  // allow(slow-guard): it's tested once, on the worker's own file, for one congregation.
  claim every driver in 0..@people.size {
    @people.count(person => person.ride.driver == some(driver)) <= @people[driver].ride.seats
  }
  // Nor does it with their guests and the driver's, unless it stays at home for a day off. Someone
  // who comes alone has no seats, and needs none for their guest.
  // allow(slow-guard): as above.
  claim every at, driver in @people {
    own_guests = if driver.member.guest_dates.has(@date) and not driver.has_unseated_guest {
      1
    } else {
      0
    }

    driver.wakeup.is_day_off
      or driver.ride.seats == 0
      or @people.sum(person => {
        if person.ride.driver != some(at) {
          0
        } else if person.member.guest_dates.has(@date) and not person.has_unseated_guest {
          2
        } else {
          1
        }
      }) <= driver.ride.seats - own_guests
  }
  // No more calls are in progress than there are lines.
  claim @people.count(person => person.wakeup.is_on_call()) <= @lines
  // Only a driver who hasn't confirmed can be given up on.
  claim every person in @people {
    if person.is_silent {
      person.ride.seats > 0 and person.wakeup.stage is not :awake(_)
    }
  }
  // Someone who has dropped out holds no seat.
  claim every person in @people {
    if person.wakeup.has_dropped_out() { person.ride.driver is none }
  }
  // Only a passenger who hasn't confirmed can be missing.
  claim every person in @people {
    if person.is_missing {
      person.ride.driver is not none and not person.wakeup.is_awake()
    }
  }
  // What the group and each member asked for stays as it was, and so does the plan.
  claim every method {
    was = old self
    (@date, @arrive_by, @lines, @policy) == (was.date, was.arrive_by, was.lines, was.policy)
  }
  claim every method { keeps_wishes((old self).people, @people) }
  claim every method {
    every at, was in (old self).people { @people[at].planned == was.planned }
  }
  // A guest who had no seat to begin with never gets one, and no other guest is left behind.
  claim every method {
    every at, was in (old self).people { @people[at].has_unseated_guest == was.has_unseated_guest }
  }
  // It's never forgotten that a driver was given up on, and nobody else counts as having come back.
  claim every method {
    every at, was in (old self).people {
      now = @people[at]
      now.has_come_back == (was.has_come_back or (was.is_silent and not now.is_silent))
    }
  }
  // Nobody has to be ready sooner than they were told.
  claim every method {
    every at, was in (old self).people { @people[at].ride.pickup >= was.ride.pickup }
  }
  // A passenger is only moved to a driver who is awake, only from one who can't take them, and
  // never while they're missing.
  claim every method {
    every at, was in (old self).people {
      now = @people[at].ride.driver
      now == was.ride.driver
        or @people[at].wakeup.has_dropped_out()
        or ((old self).needs_seat(was)
          and not was.is_missing
          and now is some(driver)
          and @people[driver].wakeup.stage is :awake(_))
    }
  }
  // Someone who has confirmed stays awake, and only loses a passenger who drops out.
  claim every method {
    every at, was in (old self).people {
      (was.wakeup.stage is not :awake(_) or @people[at].wakeup == was.wakeup)
        and if was.ride.driver is some(driver)
            and (old self).people[driver].wakeup.stage is :awake(_) {
              @people[at].ride.driver == some(driver) or @people[at].wakeup.has_dropped_out()
            }
    }
  }
  // Someone who has dropped out is never rung again, and is given no passenger.
  claim every method {
    every at, was in (old self).people {
      if was.wakeup.has_dropped_out() {
        @people[at].wakeup == was.wakeup and every other, passenger in @people {
          passenger.ride.driver != some(at) or (old self).people[other].ride.driver == some(at)
        }
      }
    }
  }
  // Whoever's ride changes is owed a text, and any call that they're on is out of date.
  claim every method {
    every at in 0..@people.size {
      if has_new_ride((old self).people, @people, at) { is_owed_news(@people[at]) }
    }
  }
  // So is a driver who's being counted on, when a passenger drops out, goes missing or turns up.
  claim every method {
    every at, was in (old self).people {
      if was.ride.driver is some(driver) and @people[driver].can_drive() {
        (@people[at].wakeup.has_dropped_out() == was.wakeup.has_dropped_out()
            and @people[at].is_missing == was.is_missing)
          or is_owed_news(@people[driver])
      }
    }
  }
  // Whoever drops out is listed for the car that they were in, and nobody else is.
  claim every method {
    every at, was in (old self).people {
      has_just_left = @people[at].wakeup.has_dropped_out() and not was.wakeup.has_dropped_out()
      @people[at].left_car == if has_just_left { was.ride.driver } else { was.left_car }
    }
  }
  // An outdated call is followed by a text, so that it's never the last that someone hears.
  claim every method {
    every at, was in (old self).people {
      now = @people[at]
      if was.is_call_outdated and was.wakeup.is_on_call() {
        if now.wakeup.is_on_call() { now.is_call_outdated } else { now.texts.has_news }
      }
    }
  }
  // A text is owed until it has been written.
  claim every method except [start_text] {
    every at, was in (old self).people {
      if was.texts.has_news { @people[at].texts.has_news }
    }
  }
  // Someone who has dropped out is owed nothing after their last text.
  claim every method except [notify_car] {
    every at, was in (old self).people {
      if was.wakeup.has_dropped_out() and not was.texts.has_news { not @people[at].texts.has_news }
    }
  }
  // A lost text stays on the record until another is started.
  claim every method except [start_text, end_text] {
    every at, was in (old self).people { @people[at].texts.was_lost == was.texts.was_lost }
  }
  // Only the end of a text puts someone out of reach, or back in it.
  claim every method except [end_text] {
    every at, was in (old self).people { @people[at].is_out_of_reach == was.is_out_of_reach }
  }
  // Only the outcome of a call makes someone count as awake, drops them or gives back an attempt.
  claim every method except [end_call] {
    every at, was in (old self).people {
      now = @people[at].wakeup
      (now.stage is :awake(_)) == (was.wakeup.stage is :awake(_))
        and now.has_dropped_out() == was.wakeup.has_dropped_out()
        and now.attempts.size >= was.wakeup.attempts.size
    }
  }
  // Nor does anything else make a passenger missing, or end that.
  claim every method except [end_call] {
    every at, was in (old self).people { @people[at].is_missing == was.is_missing }
  }
  // Only its own end takes a call or a text off the books.
  claim every method except [end_call, end_text] { carries_on((old self).people, @people) }

pub Morning is Json

spec fn keeps_wishes(before: [Person], after: [Person]) -> Bool {
  before.size == after.size and every at, was in before {
    now = after[at]
    now.member == was.member
      and now.ride.seats == was.ride.seats
      and now.wakeup.earliest == was.wakeup.earliest
      and now.wakeup.is_day_off == was.wakeup.is_day_off
      and now.wakeup.max_attempts == was.wakeup.max_attempts
  }
}

// Each call and text that was in progress still is.
pub spec fn carries_on(before: [Person], after: [Person]) -> Bool {
  before.size == after.size and every at, was in before {
    now = after[at]
    now.member == was.member
      and (was.wakeup.stage is not :on_call(_) or now.wakeup == was.wakeup)
      and (was.texts.sending is none or now.texts.sending == was.texts.sending)
  }
}

// Someone's ride has changed if they have a new driver or time, if they or their driver have been
// given up on, have come back or have dropped out, if a warning about their driver begins or ends,
// or if one of their passengers is new or has a new time.
spec fn has_new_ride(before: [Person], after: [Person], at: Int) -> Bool {
  before.size == after.size and 0 <= at < after.size and {
    (was, now) = (before[at], after[at])
    now.ride != was.ride
      or now.is_silent != was.is_silent
      or now.wakeup.has_dropped_out() != was.wakeup.has_dropped_out()
      or (now.ride.driver is some(driver)
        and driver < after.size
        and (after[driver].is_silent != before[driver].is_silent
          or after[driver].can_drive() != before[driver].can_drive()
          or (now.is_new_to(after[driver])
            and after[driver].is_out_of_reach != before[driver].is_out_of_reach)))
      or any other, passenger in after {
        passenger.ride.driver == some(at) and passenger.ride != before[other].ride
      }
  }
}

spec fn is_owed_news(person: Person) -> Bool {
  person.texts.has_news and (person.is_call_outdated or person.wakeup.stage is not :on_call(_))
}

// The guest only comes if the member does.
pub fn Person.brings_guest(self, date: time.Date) -> Bool {
  @member.guest_dates.has(date) and not @has_unseated_guest
}

fn Person.guests(self, date: time.Date) -> Int {
  if @brings_guest(date) { 1 } else { 0 }
}

// Counts a driver's passengers and their guests, and the driver's own guest.
fn seats_taken(people: [Person], date: time.Date, driver: Size) -> Int {
  people[driver].guests(date) + people.sum(person => {
    if person.ride.driver == some(driver) { 1 + person.guests(date) } else { 0 }
  })
}

fn passengers_fit(people: [Person]) -> Bool {
  every driver in 0..people.size {
    people.count(person => person.ride.driver == some(driver)) <= people[driver].ride.seats
  }
}

// An unseated guest isn't coming, and so isn't counted.
fn coming_guests_fit(people: [Person], date: time.Date) -> Bool {
  every at, driver in people {
    not driver.is_expected()
      or driver.ride.seats == 0
      or seats_taken(people, date, at) <= driver.ride.seats
  }
}

pub fn Morning.new(group: Group, date: time.Date) -> Morning {
  // The morning is held to what the group asked for.
  claim result.date == date and result.arrive_by == group.area.moment(date, group.roster.arrive_by)
  claim result.lines == group.roster.lines and result.policy == group.roster.policy

  // Each wake-up is held to what its member asked for.
  claim result.people.size == group.roster.members.size
  claim every at, member in group.roster.members {
    wakeup = result.people[at].wakeup
    result.people[at].member == member
      and wakeup.earliest == group.area.moment(date, member.earliest)
      and wakeup.max_attempts == member.max_attempts
      and wakeup.is_day_off == (member.days_off.has(date) or group.roster.days_off.has(date))
  }

  // Everyone begins asleep, with no calls behind them, and nobody is missing or given up on.
  claim every person in result.people {
    person.wakeup.stage is :asleep(_)
      and person.wakeup.attempts.is_empty()
      and not person.wakeup.was_not_placed
      and not person.is_silent
      and not person.has_come_back
      and not person.is_missing
      and person.left_car is none
  }

  // These first rides are the plan, and no text has been refused.
  claim every person in result.people {
    person.planned == some(person.ride) and not person.is_out_of_reach
  }

  // Each car has the roster's seats, and those of its passengers who are coming.
  claim every at, member in group.roster.members {
    carpools.are_listed_seats(group.roster, member, result.people[at].ride.seats)
      and carpools.is_listed_driver(group.roster, member, result.people[at].ride.driver)
      and (result.people[at].ride.driver is not none)
        == carpools.wants_ride(group.roster, group.roster.carpools, member, date)
  }

  (roster, area) = (group.roster, group.area)
  rides = carpools.usual_rides(roster, area, date)
  with_unseated_guests = roster.members_with_unseated_guests(date)
  people = List.filled_by(rides.size, at => {
    member = roster.members[at]
    earliest = area.moment(date, member.earliest)
    wakeup = Wakeup(earliest, roster.is_day_off(member, date), member.max_attempts)
    has_unseated_guest = with_unseated_guests.has(member.name)
    Person { member, wakeup, ride: rides[at], planned: rides[at], has_unseated_guest }
  })

  if not passengers_fit(people) { panic("a roster with an overfull car is refused") }
  if not coming_guests_fit(people, date) { panic("guests only get spare seats") }

  arrive_by = area.moment(date, roster.arrive_by)
  Morning { date, arrive_by, lines: roster.lines, policy: roster.policy, people }
}

// Returns the latest that a detour may bring a car to church.
pub fn Morning.latest_arrival(self) -> Moment { @arrive_by + 1m * @policy.late_minutes }

// Returns when it's too late to text anyone about this morning.
pub fn Morning.texts_until(self, area: Area) -> Moment {
  min(max(@latest_arrival(), @arrive_by + last_texts), area.end_of_day(@date))
}

pub fn Person.is_expected(self) -> Bool { not @wakeup.is_day_off }
pub fn Person.wake_at(self) -> Moment { @ride.pickup - 1m * @member.prep_minutes }

// Returns whether this driver is still being counted on.
fn Person.can_drive(self) -> Bool {
  @is_expected() and not @is_silent and not @wakeup.has_dropped_out()
}

// If the record has no plan, anyone who has been owed a text may have a new driver or time.
fn Person.is_off_plan(self) -> Bool {
  planned = @planned else return @texts.has_news or @texts.started > 0
  @ride.driver != planned.driver or @ride.pickup != planned.pickup
}

// A driver who was given up on has heard that their passengers are leaving, so they're all new.
fn Person.is_new_to(self, driver: Person) -> Bool { driver.has_come_back or @is_off_plan() }

// The text goes at once. A call in progress can't be reworded, and may be heard after that text, so
// another one follows the call.
fn Person.note_new_ride(edit self) {
  @texts.has_news = true
  if @wakeup.is_on_call() { @is_call_outdated = true }
}

// Gives up any seat, and owes this person their last text.
fn Person.drop_out(edit self) {
  @left_car = @ride.driver.take()
  @is_missing = false
  @note_new_ride()
}

// This is for a passenger whose last call before their pickup has ended without a confirmation.
// An unreported call skips nobody, since they may have confirmed on it, or never have been rung.
fn Person.go_missing(edit self, outcome: Outcome) {
  proved require @wakeup.stage is :asleep(_)

  if outcome is :unanswered and @member.if_missing is :skip {
    @wakeup.skip()
    @drop_out()
  } else {
    @is_missing = true
  }
}

pub fn positions_where(people: [Person], matches: fn(Person) -> Bool) -> List<Size> {
  claim every at in result { at < people.size and matches(people[at]) }
  claim every at, person in people { result.has(at) or not matches(person) }

  var positions = List<Size>()
  for at, person in people {
    if matches(person) { positions.push(at) }
  }

  positions
}

// Returns the passengers in the order that they're picked up.
pub fn Morning.passengers_of(self, driver: Size) -> List<Size> {
  claim every at in result {
    at < @people.size and @people[at].ride.driver == some(driver)
  }

  positions_where(@people, person => person.ride.driver == some(driver))
    .sorted_by(at => @people[at].ride.pickup)
}

fn Morning.call_from(self, person: Person) -> Moment {
  min(person.wake_at(), @arrive_by - last_chance)
}

// Returns when this person's next call is due, or none if they won't get another. Nobody is called
// once it's time to be at church.
pub fn Morning.next_call(self, person: Person) -> Moment? {
  due = try person.wakeup.next_call(@call_from(person))
  if due < @arrive_by { due } else { none }
}

// Returns whether this is a passenger who has no call due before their pickup.
fn Morning.is_out_of_calls(self, person: Person) -> Bool {
  person.ride.driver is not none
    and not (@next_call(person) is some(due) and due < person.ride.pickup)
}

// Returns whether the call that this person is on should offer a snooze. That takes another
// attempt, and time for it before the calls stop.
pub fn Morning.can_snooze(self, person: Person) -> Bool {
  person.wakeup.stage is :on_call(since)
    and person.wakeup.has_attempts_left()
    and since + longest_call + 1m * @policy.snooze_minutes < @arrive_by
}

pub fn Morning.first_call(self) -> Moment? {
  @people.filter_map(person => @next_call(person)).min()
}

pub fn Morning.has_begun(self) -> Bool { @people.any(person => person.wakeup.calls_started > 0) }

// This person's call is due, and nobody is on a call to their phone.
pub spec fn Morning.is_waiting(self, person: Person, now: Moment) -> Bool {
  person.wakeup.is_due(@call_from(person), now) and every other in @people {
    other.wakeup.stage is not :on_call(_) or other.member.phone != person.member.phone
  }
}

// Drivers go first, since others depend on them. But a call that isn't placed uses no attempt, so
// drivers whose calls keep failing would hold the lines all morning.
fn Person.goes_first(self) -> Bool { @ride.seats > 0 and not @wakeup.was_not_placed }

// Returns who should be called now, if a line is free. Members who share a phone take turns.
fn Morning.next_to_call(self, now: Moment) -> Size? {
  claim if result is some(at) {
    at < @people.size and @people[at].wakeup.is_due(@call_from(@people[at]), now)
  }

  claim (result is none) == every person in @people { not @is_waiting(person, now) }

  busy_phones =
    @people.filter(person => person.wakeup.is_on_call()).map(person => person.member.phone)
  prove every person in @people {
    busy_phones.has(person.member.phone) == any other in @people {
      other.wakeup.stage is :on_call(_) and other.member.phone == person.member.phone
    }
  }

  due = positions_where(@people, person => {
    person.wakeup.is_due(@call_from(person), now) and not busy_phones.has(person.member.phone)
  })

  due.min_by(at => (not @people[at].goes_first(), @next_call(@people[at]) else @arrive_by))
}

// Starts the next call that's due, and returns who it's for.
pub fn Morning.start_call(edit self, now: Moment) -> Size? {
  claim if result is some(at) {
    @people[at].wakeup.attempts == (old self).people[at].wakeup.attempts + [now]
  }

  // Until it's time to be at church, nobody is kept waiting while a line is free.
  claim (result is not none)
    == (now < @arrive_by
      and (old self).people.count(person => person.wakeup.is_on_call()) < @lines
      and any person in (old self).people { (old self).is_waiting(person, now) })

  // A passenger, or anyone whose last call couldn't be placed, waits their turn. They never get a
  // line ahead of the other drivers, or of someone who has waited longer and could take it.
  claim if result is some(at) {
    (was, called) = (old self, (old self).people[at])
    every other in was.people {
      if was.is_waiting(other, now) and (called.ride.seats == 0 or called.wakeup.was_not_placed) {
        (other.ride.seats == 0 or other.wakeup.was_not_placed)
          and was.next_call(called) is some(due)
          and was.next_call(other) is some(other_due)
          and due <= other_due
      }
    }
  }

  if now >= @arrive_by or @people.count(person => person.wakeup.is_on_call()) >= @lines {
    return none
  }

  at = try @next_to_call(now)
  @people[at].wakeup.start_call(now)
  at
}

pub fn Morning.end_call(edit self, area: Area, at: Size, outcome: Outcome, now: Moment) {
  claim (@people[at].wakeup.stage is :awake(_)) == (outcome is :confirmed)
  claim (@people[at].wakeup.stage is :declined) == (outcome is :declined)
  claim @people[at].wakeup.was_not_placed == (outcome is :not_placed)
  claim @people[at].wakeup.attempts.size >= (old self).people[at].wakeup.attempts.size - 1
  claim every other, was in (old self).people {
    wakeup = @people[other].wakeup
    (other == at or wakeup == was.wakeup)
      and (outcome is :not_placed or wakeup.attempts == was.wakeup.attempts)
  }

  // Whoever takes a snooze that they were offered has another call coming.
  claim if outcome is :snoozed and (old self).can_snooze((old self).people[at]) {
    @next_call(@people[at]) is not none
  }

  // A passenger whose call doesn't wake them, with no other due before their pickup, is skipped if
  // they asked for that and didn't answer. Otherwise they're missing, until they confirm or
  // decline.
  claim if (old self).people[at].wakeup.stage is :on_call(since) {
    (was, after) = ((old self).people[at], @people[at])
    minutes = if outcome is :snoozed { @policy.snooze_minutes } else { @policy.retry_minutes }
    due = max(
      min(now, since + longest_call) + 1m * minutes,
      max(@call_from(was), was.wakeup.earliest),
    )
    was_last = was.ride.driver is not none
      and outcome is :snoozed | :unanswered | :unreported
      and (was.wakeup.attempts.size >= was.wakeup.max_attempts
        or due >= min(was.ride.pickup, @arrive_by))
    is_skipped = was_last and outcome is :unanswered and was.member.if_missing is :skip
    (after.wakeup.stage is :skipped) == is_skipped
      and after.is_missing == (after.wakeup.stage is :asleep(_) and (was.is_missing or was_last))
  }

  claim every other, was in (old self).people {
    other == at or @people[other].is_missing == was.is_missing
  }

  // Nobody loses their seat by confirming or snoozing, or for a failure of the phone service.
  claim every other, was in (old self).people {
    @people[other].ride.driver == was.ride.driver
      or (other == at and outcome is :declined | :unanswered)
  }

  // Only a driver's confirmation changes anyone's time, so nobody's does when someone drops out.
  claim if outcome is not :confirmed or @people[at].ride.seats == 0 {
    every other, was in (old self).people { @people[other].ride.pickup == was.ride.pickup }
  }

  // It only changes times in that driver's car. Unless they had been given up on, it's no news to a
  // passenger whose time stays.
  claim if outcome is :confirmed {
    every other, was in (old self).people {
      if other != at and was.ride.driver != some(at) {
        @people[other].ride == was.ride
      } else if other != at and not (old self).people[at].is_silent {
        @people[other].ride.pickup != was.ride.pickup or @people[other] == was
      }
    }
  }

  // However late the outcome is learned, it delays no call, and no car that's being counted on, by
  // more than if it had come as the call had to end.
  claim if (old self).people[at].wakeup.stage is :on_call(since) {
    (was, after) = ((old self).people[at], @people[at])
    longest_pause = 1m * max(@policy.snooze_minutes, @policy.retry_minutes)
    (if after.wakeup.stage is :asleep(next) { next <= since + longest_call + longest_pause })
      and (was.is_silent
        or after.ride.pickup <= max(was.ride.pickup, since + longest_call + hurried_prep))
  }

  pause = match outcome {
    :snoozed => 1m * @policy.snooze_minutes
    :unanswered | :unreported | :confirmed | :declined => 1m * @policy.retry_minutes
    :not_placed => redial_pause
  }

  // After a restart, the call may have been over for a long time.
  :on_call(started) = @people[at].wakeup.stage else panic("only a call in progress can end")
  ended = min(now, started + longest_call)
  @people[at].wakeup.end_call(outcome, ended, pause)
  if replace(edit @people[at].is_call_outdated, false) { @people[at].texts.has_news = true }

  (car, was_missing) = (@people[at].ride.driver, @people[at].is_missing)
  match outcome {
    :confirmed => @people[at].is_missing = false
    :declined => @people[at].drop_out()
    :snoozed | :unanswered | :unreported => if @is_out_of_calls(@people[at]) {
      @people[at].go_missing(outcome)
    }
    :not_placed => {}
  }

  if car is some(driver) {
    is_news = @people[at].wakeup.has_dropped_out() or @people[at].is_missing != was_missing
    if is_news and @people[driver].can_drive() { @people[driver].note_new_ride() }
  }

  if @people[at].ride.seats == 0 { return }
  if outcome is not :confirmed {
    // A silent driver's passengers have already been told that they need seats.
    if outcome is :declined and not @people[at].is_silent { @notify_car(at) }
    return
  }

  // A driver who had been given up on keeps the passengers who haven't been moved. Such a driver
  // only now hears when to leave, while any other heard it on the call.
  was_silent = replace(edit @people[at].is_silent, false)
  if was_silent {
    @people[at].has_come_back = true
    @notify_car(at)
  }

  delay = @people[at].delay_if_woken(if was_silent { now } else { ended })
  if delay == 0m { return }
  @people[at].ride.pickup += delay
  @people[at].note_new_ride()
  stops = @passengers_of(at)
  put_back(edit @people, area, at, stops)
}

// Returns how late a driver who confirms now will leave.
fn Person.delay_if_woken(self, now: Moment) -> Duration {
  ready = now.round_down(1m) + min(1m * @member.prep_minutes, hurried_prep)
  max(ready - @ride.pickup, 0m)
}

// Returns when each of `stops` is picked up by a car that leaves `place` at `leaves`. That's the
// later of their own time and when the car can get there from the stop before.
pub fn pickups_after(
  people: [Person],
  area: Area,
  place: Str,
  leaves: Moment,
  stops: [Size],
) -> List<Moment> {
  var pickups = List<Moment>(), from = place, pickup = leaves
  for at in stops {
    pickup = max(people[at].ride.pickup, pickup + area.drive(from, people[at].member.place))
    from = people[at].member.place
    pickups.push(pickup)
  }

  pickups
}

// This passenger has a later pickup and is owed news of it, and is otherwise as they were.
spec fn is_put_back(was: Person, now: Person) -> Bool {
  ride = Ride { ..was.ride, pickup: now.ride.pickup }
  texts = Texts { ..was.texts, has_news: true }
  is_call_outdated = was.is_call_outdated or was.wakeup.is_on_call()
  now.ride.pickup > was.ride.pickup and now == Person { ..was, ride, texts, is_call_outdated }
}

// Puts back each of these stops that a car can't reach in time, as it goes on from `start`'s.
fn put_back(edit people: List<Person>, area: Area, start: Size, stops: [Size]) {
  claim people.size == (old people).size and every at, was in old people {
    people[at] == was or (stops.has(at) and is_put_back(was, people[at]))
  }

  pickups =
    pickups_after(people, area, people[start].member.place, people[start].ride.pickup, stops)
  for stop, at in stops {
    if pickups[stop] > people[at].ride.pickup {
      people[at].ride.pickup = pickups[stop]
      people[at].note_new_ride()
    }
  }
}

// Owes a driver and each of their passengers a text.
fn Morning.notify_car(edit self, driver: Size) {
  proved require driver < @people.size and @people[driver].ride.seats > 0
  claim every at, was in (old self).people {
    now = @people[at]
    now.wakeup == was.wakeup
      and now.is_silent == was.is_silent
      and now.ride == was.ride
      and if at == driver or was.ride.driver == some(driver) {
        is_owed_news(now)
      } else {
        now == was
      }
  }

  for at in 0..@people.size {
    edit person = @people[at]
    if at == driver or person.ride.driver == some(driver) { person.note_new_ride() }
  }
}

// A driver who's on a call gets the chance to finish it.
fn Morning.has_gone_silent(self, driver: Person, now: Moment) -> Bool {
  if not driver.is_expected() or driver.wakeup.stage is not :asleep(_) { return false }
  patience = if driver.wakeup.attempts.is_empty() { 0m } else { 1m * @policy.silent_minutes }
  @next_call(driver) is none or now >= driver.ride.pickup - patience
}

// Gives up on the drivers who have gone silent since the last time, and returns them.
pub fn Morning.give_up_on_drivers(edit self, now: Moment) -> List<Size> {
  drivers = positions_where(
    @people,
    person => not person.is_silent and @has_gone_silent(person, now),
  ).filter(at => @people[at].ride.seats > 0 and not @passengers_of(at).is_empty())
  for driver in drivers {
    invariant every at in drivers {
      at < @people.size and @people[at].ride.seats > 0 and @people[at].wakeup.stage is :asleep(_)
    }

    @people[driver].is_silent = true
    @notify_car(driver)
  }

  drivers
}

pub fn Morning.needs_seat(self, person: Person) -> Bool {
  claim result == any driver, other in @people {
    person.ride.driver == some(driver)
      and (other.is_silent or other.wakeup.is_day_off or other.wakeup.has_dropped_out())
  }

  person.ride.driver is some(driver) and not @people[driver].can_drive()
}

// Returns whether this passenger's driver may not know of their ride.
pub fn Morning.needs_warning(self, person: Person) -> Bool {
  person.ride.driver is some(driver)
    and @people[driver].is_out_of_reach
    and person.is_new_to(@people[driver])
}

pub fn Morning.has_calls_left(self, now: Moment) -> Bool {
  @people.any(
    person => person.wakeup.is_on_call() or (now < @arrive_by and @next_call(person) is not none)
  )
}

// A stop to add to a driver's route, after the first `stops_before` of their passengers.
pub data Detour { driver: Size, stops_before: Size, pickup: Moment }

// A passenger and their guest are never split up, so the car needs room for both.
pub fn Morning.can_take_passenger(self, driver: Size, passenger: Person) -> Bool {
  driver < @people.size
    and @people[driver].wakeup.is_awake()
    and seats_taken(@people, @date, driver) + 1 + passenger.guests(@date)
      <= @people[driver].ride.seats
}

pub fn Morning.move(edit self, area: Area, passenger: Size, detour: Detour) {
  proved require passenger < @people.size and @needs_seat(@people[passenger])
  proved require not @people[passenger].is_missing
  proved require @can_take_passenger(detour.driver, @people[passenger])
  proved require detour.pickup >= @people[passenger].ride.pickup
  claim @people[passenger].ride.driver == some(detour.driver)

  stops = @passengers_of(detour.driver)
  @people[passenger].ride.pickup = detour.pickup
  put_back(edit @people, area, passenger, stops[detour.stops_before..])
  @people[passenger].ride.driver = detour.driver
  @people[passenger].note_new_ride()
  @people[detour.driver].note_new_ride()
}

// A text could wake someone, so it keeps to their earliest time and their days off.
pub fn Person.is_text_due(self, now: Moment) -> Bool {
  claim if result { not @wakeup.is_day_off and now >= @wakeup.earliest }

  // Nothing else holds up a text that's owed, but for one that's on its way.
  claim if @texts.has_news and not @wakeup.is_day_off and now >= @wakeup.earliest {
    result == (@texts.sending is none)
  }

  @texts.has_news and @texts.sending is none and @is_expected() and now >= @wakeup.earliest
}

pub fn Morning.start_text(edit self, at: Size, body: Str, now: Moment) {
  proved require at < @people.size and @people[at].is_text_due(now)

  // It only settles what this person is owed.
  claim @people[at].texts.sending == some(body)
  claim every other, was in (old self).people { other == at or @people[other] == was }

  @people[at].texts = Texts { started: @people[at].texts.started + 1, sending: body }
}

pub fn Morning.end_text(edit self, at: Size, delivery: Delivery) {
  claim @people[at].texts.was_lost == (delivery is not :taken)

  // A confirmed driver's refused text warns those of their passengers whose ride isn't as planned,
  // or all of them if the driver had been given up on. Only a text that's taken ends that.
  claim every other, was in (old self).people {
    if was.ride.driver == some(at) and was.planned is some(planned) {
      is_new = (was.ride.driver, was.ride.pickup) != (planned.driver, planned.pickup)
        or @people[at].has_come_back
      @needs_warning(@people[other]) == match delivery {
        :taken => false
        :refused => is_new and @people[at].wakeup.stage is :awake(_)
        :given_up => (old self).needs_warning(was)
      }
    }
  }

  // Nothing changes for anyone else, except that a warning which begins or ends is news.
  claim every other, was in (old self).people {
    now = @people[other]
    other == at
      or if @needs_warning(now) == (old self).needs_warning(was) {
        now == was
      } else {
        texts = Texts { ..was.texts, has_news: true }
        now == Person { ..was, texts, is_call_outdated: now.is_call_outdated }
      }
  }

  @people[at].texts.sending = none
  @people[at].texts.was_lost = delivery is not :taken
  if delivery is :given_up { return }

  is_out_of_reach = delivery is :refused and @people[at].wakeup.is_awake()
  if replace(edit @people[at].is_out_of_reach, is_out_of_reach) == is_out_of_reach { return }
  for other in 0..@people.size {
    if @people[other].ride.driver == some(at) and @people[other].is_new_to(@people[at]) {
      @people[other].note_new_ride()
    }
  }
}

// A text isn't waited for if its person's earliest time is after every car has arrived.
pub fn Morning.has_texts_left(self) -> Bool {
  @people.any(person => person.texts.sending is not none or person.is_text_due(@latest_arrival()))
}
