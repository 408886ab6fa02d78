// The state of one morning, and the rules that every change to it keeps. Its parts have the only
// ways in which it can change.
part morning/person, morning/calls, morning/absences, morning/rides, morning/texts

import json { Json }
import time
import ./area { Area }
import ./carpools { Ride }
import ./group { Group }
import ./roster { Member, Policy }
import ./wakeup { Outcome, Wakeup, longest_call }

pub type Morning {
  pub readonly date: time.Date,
  pub readonly arrive_by: Moment,
  pub readonly lines: Int,
  pub readonly policy: Policy,
  pub readonly people: List<Person>,
}
  claim every person in @people {
    if person.ride.driver is some(driver) { driver < @people.size }
  }
  // A passenger has no passengers of their own.
  claim every person in @people { person.ride.driver is none or person.ride.seats == 0 }
  // A car never has more passengers than seats.
  // allow(slow-guard): it's tested once, on the worker's own file, for one congregation.
  claim every driver in 0..@people.size {
    @people.count(person => person.ride.driver == some(driver)) <= @people[driver].ride.seats
  }
  // Nor does it with their guests and the driver's, unless it stays at home for a day off. Someone
  // who comes alone has no seats, and needs none for their guest.
  // allow(slow-guard): as above.
  claim every at, driver in @people {
    own_guests = if driver.member.guest_dates.has(@date) and not driver.has_unseated_guest {
      1
    } else {
      0
    }

    driver.wakeup.is_day_off
      or driver.ride.seats == 0
      or @people.sum(person => {
        if person.ride.driver != some(at) {
          0
        } else if person.member.guest_dates.has(@date) and not person.has_unseated_guest {
          2
        } else {
          1
        }
      }) <= driver.ride.seats - own_guests
  }
  // No more calls are in progress than there are lines.
  claim @people.count(person => person.wakeup.is_on_call()) <= @lines
  // Only a driver who hasn't confirmed can be given up on.
  claim every person in @people {
    if person.is_silent {
      person.ride.seats > 0 and person.wakeup.stage is not :awake(_)
    }
  }
  // Someone who has dropped out holds no seat.
  claim every person in @people {
    if person.wakeup.has_dropped_out() { person.ride.driver is none }
  }
  // Only a passenger who hasn't confirmed can be missing.
  claim every person in @people {
    if person.is_missing {
      person.ride.driver is not none and not person.wakeup.is_awake()
    }
  }
  // What the group and each member asked for stays as it was, and so does the plan.
  claim every method {
    was = old self
    (@date, @arrive_by, @lines, @policy) == (was.date, was.arrive_by, was.lines, was.policy)
  }
  claim every method { keeps_wishes((old self).people, @people) }
  claim every method {
    every at, was in (old self).people { @people[at].planned == was.planned }
  }
  // A guest who had no seat to begin with never gets one, and no other guest is left behind.
  claim every method {
    every at, was in (old self).people { @people[at].has_unseated_guest == was.has_unseated_guest }
  }
  // It's never forgotten that a driver was given up on, and nobody else counts as having come back.
  claim every method {
    every at, was in (old self).people {
      now = @people[at]
      now.has_come_back == (was.has_come_back or (was.is_silent and not now.is_silent))
    }
  }
  // Nobody has to be ready sooner than they were told.
  claim every method {
    every at, was in (old self).people { @people[at].ride.pickup >= was.ride.pickup }
  }
  // A passenger is only moved to a driver who is awake, only from one who can't take them, and
  // never while they're missing.
  claim every method {
    every at, was in (old self).people {
      now = @people[at].ride.driver
      now == was.ride.driver
        or @people[at].wakeup.has_dropped_out()
        or ((old self).needs_seat(was)
          and not was.is_missing
          and now is some(driver)
          and @people[driver].wakeup.stage is :awake(_))
    }
  }
  // Someone who has confirmed stays awake, and only loses a passenger who drops out.
  claim every method {
    every at, was in (old self).people {
      (was.wakeup.stage is not :awake(_) or @people[at].wakeup == was.wakeup)
        and if was.ride.driver is some(driver)
            and (old self).people[driver].wakeup.stage is :awake(_) {
              @people[at].ride.driver == some(driver) or @people[at].wakeup.has_dropped_out()
            }
    }
  }
  // Someone who has dropped out is never rung again, and is given no passenger.
  claim every method {
    every at, was in (old self).people {
      if was.wakeup.has_dropped_out() {
        @people[at].wakeup == was.wakeup and every other, passenger in @people {
          passenger.ride.driver != some(at) or (old self).people[other].ride.driver == some(at)
        }
      }
    }
  }
  // Whoever's ride changes is owed a text, and any call that they're on is out of date.
  claim every method {
    every at in 0..@people.size {
      if has_new_ride((old self).people, @people, at) { is_owed_news(@people[at]) }
    }
  }
  // So is a driver who's being counted on, when a passenger drops out, goes missing or turns up.
  claim every method {
    every at, was in (old self).people {
      if was.ride.driver is some(driver) and @people[driver].can_drive() {
        (@people[at].wakeup.has_dropped_out() == was.wakeup.has_dropped_out()
            and @people[at].is_missing == was.is_missing)
          or is_owed_news(@people[driver])
      }
    }
  }
  // Whoever drops out is listed for the car that they were in, and nobody else is.
  claim every method {
    every at, was in (old self).people {
      has_just_left = @people[at].wakeup.has_dropped_out() and not was.wakeup.has_dropped_out()
      @people[at].left_car == if has_just_left { was.ride.driver } else { was.left_car }
    }
  }
  // An outdated call is followed by a text, so that it's never the last that someone hears.
  claim every method {
    every at, was in (old self).people {
      now = @people[at]
      if was.is_call_outdated and was.wakeup.is_on_call() {
        if now.wakeup.is_on_call() { now.is_call_outdated } else { now.texts.has_news }
      }
    }
  }
  // A text is owed until it has been written.
  claim every method except [start_text] {
    every at, was in (old self).people {
      if was.texts.has_news { @people[at].texts.has_news }
    }
  }
  // Someone who has dropped out is owed nothing after their last text.
  claim every method {
    every at, was in (old self).people {
      if was.wakeup.has_dropped_out() and not was.texts.has_news { not @people[at].texts.has_news }
    }
  }
  // A lost text stays on the record until another is started.
  claim every method except [start_text, end_text] {
    every at, was in (old self).people { @people[at].texts.was_lost == was.texts.was_lost }
  }
  // Only the end of a text puts someone out of reach, or back in it.
  claim every method except [end_text] {
    every at, was in (old self).people { @people[at].is_out_of_reach == was.is_out_of_reach }
  }
  // Only the outcome of a call makes someone count as awake, drops them or gives back an attempt.
  claim every method except [end_call] {
    every at, was in (old self).people {
      now = @people[at].wakeup
      (now.stage is :awake(_)) == (was.wakeup.stage is :awake(_))
        and now.has_dropped_out() == was.wakeup.has_dropped_out()
        and now.attempts.size >= was.wakeup.attempts.size
    }
  }
  // Nor does anything else make a passenger missing, or end that.
  claim every method except [end_call] {
    every at, was in (old self).people { @people[at].is_missing == was.is_missing }
  }
  // Only its own end takes a call or a text off the books.
  claim every method except [end_call, end_text] { carries_on((old self).people, @people) }

pub Morning is Json

// This and `has_new_ride` are only pub because check would otherwise take them to be unused. It
// overlooks an `every method` claim whose methods are all in parts, though the prover doesn't.
pub spec fn keeps_wishes(before: [Person], after: [Person]) -> Bool {
  before.size == after.size and every at, was in before {
    now = after[at]
    now.member == was.member
      and now.ride.seats == was.ride.seats
      and now.wakeup.earliest == was.wakeup.earliest
      and now.wakeup.is_day_off == was.wakeup.is_day_off
      and now.wakeup.max_attempts == was.wakeup.max_attempts
  }
}

// Each call and text that was in progress still is.
pub spec fn carries_on(before: [Person], after: [Person]) -> Bool {
  before.size == after.size and every at, was in before {
    now = after[at]
    now.member == was.member
      and (was.wakeup.stage is not :on_call(_) or now.wakeup == was.wakeup)
      and (was.texts.sending is none or now.texts.sending == was.texts.sending)
  }
}

// Someone's ride has changed if they have a new driver or time, if they or their driver have been
// given up on, have come back or have dropped out, if a warning about their driver begins or ends,
// or if one of their passengers is new or has a new time.
pub spec fn has_new_ride(before: [Person], after: [Person], at: Int) -> Bool {
  before.size == after.size and 0 <= at < after.size and {
    (was, now) = (before[at], after[at])
    now.ride != was.ride
      or now.is_silent != was.is_silent
      or now.wakeup.has_dropped_out() != was.wakeup.has_dropped_out()
      or (now.ride.driver is some(driver)
        and driver < after.size
        and (after[driver].is_silent != before[driver].is_silent
          or after[driver].can_drive() != before[driver].can_drive()
          or (now.is_new_to(after[driver])
            and after[driver].is_out_of_reach != before[driver].is_out_of_reach)))
      or any other, passenger in after {
        passenger.ride.driver == some(at) and passenger.ride != before[other].ride
      }
  }
}

spec fn is_owed_news(person: Person) -> Bool {
  person.texts.has_news and (person.is_call_outdated or person.wakeup.stage is not :on_call(_))
}

pub fn Morning.new(group: Group, date: time.Date) -> Morning {
  // The morning is held to what the group asked for.
  claim result.date == date and result.arrive_by == group.area.moment(date, group.roster.arrive_by)
  claim result.lines == group.roster.lines and result.policy == group.roster.policy

  // Each wake-up is held to what its member asked for.
  claim result.people.size == group.roster.members.size
  claim every at, member in group.roster.members {
    wakeup = result.people[at].wakeup
    result.people[at].member == member
      and wakeup.earliest == group.area.moment(date, member.earliest)
      and wakeup.max_attempts == member.max_attempts
      and wakeup.is_day_off == (member.days_off.has(date) or group.roster.days_off.has(date))
  }

  // Everyone begins asleep, with no calls behind them, and nobody is missing or given up on.
  claim every person in result.people {
    person.wakeup.stage is :asleep(_)
      and person.wakeup.attempts.is_empty()
      and not person.wakeup.was_not_placed
      and not person.is_silent
      and not person.has_come_back
      and not person.is_missing
      and person.left_car is none
  }

  // These first rides are the plan, and no text has been refused.
  claim every person in result.people {
    person.planned == some(person.ride) and not person.is_out_of_reach
  }

  // Each car has the roster's seats, and those of its passengers who are coming.
  claim every at, member in group.roster.members {
    carpools.are_listed_seats(group.roster, member, result.people[at].ride.seats)
      and carpools.is_listed_driver(group.roster, member, result.people[at].ride.driver)
      and (result.people[at].ride.driver is not none)
        == carpools.wants_ride(group.roster, group.roster.carpools, member, date)
  }

  (roster, area) = (group.roster, group.area)
  rides = carpools.usual_rides(roster, area, date)
  with_unseated_guests = roster.members_with_unseated_guests(date)
  people = List.filled_by(rides.size, at => {
    member = roster.members[at]
    earliest = area.moment(date, member.earliest)
    wakeup = Wakeup(earliest, roster.is_day_off(member, date), member.max_attempts)
    has_unseated_guest = with_unseated_guests.has(member.name)
    Person { member, wakeup, ride: rides[at], planned: rides[at], has_unseated_guest }
  })

  if not passengers_fit(people) { panic("a roster with an overfull car is refused") }
  if not coming_guests_fit(people, date) { panic("guests only get spare seats") }

  arrive_by = area.moment(date, roster.arrive_by)
  Morning { date, arrive_by, lines: roster.lines, policy: roster.policy, people }
}
