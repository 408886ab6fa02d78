// The state of one morning, and the only ways in which it can change.
import json { Json }
import time
import ./carpools { Ride }
import ./group { Group }
import ./roster { Member, Policy }
import ./wakeup { Wakeup }

pub data Person { member: Member, wakeup: Wakeup, ride: Ride }
pub Person is Json

pub type Morning {
  pub readonly date: time.Date,
  pub readonly arrive_by: Moment,
  pub readonly lines: Int,
  pub readonly policy: Policy,
  pub readonly people: List<Person>,
}
  // A car never has more passengers than seats.
  // allow(slow-guard): it's tested once, on the worker's own file, for one congregation.
  claim every driver in 0..@people.size {
    @people.count(person => person.ride.driver == some(driver)) <= @people[driver].ride.seats
  }

pub Morning is Json

fn everyone_has_a_seat(people: [Person]) -> Bool {
  every driver in 0..people.size {
    people.count(person => person.ride.driver == some(driver)) <= people[driver].ride.seats
  }
}

pub fn Morning.new(group: Group, date: time.Date) -> Morning {
  // Each wake-up is held to what its member asked for.
  claim result.people.size == group.roster.members.size
  claim every at, member in group.roster.members {
    wakeup = result.people[at].wakeup
    result.people[at].member == member
      and wakeup.earliest == group.area.moment(date, member.earliest)
      and wakeup.max_attempts == member.max_attempts
      and wakeup.is_day_off == (member.days_off.has(date) or group.roster.days_off.has(date))
  }

  (roster, area) = (group.roster, group.area)
  rides = carpools.usual_rides(roster, area, date)
  people = List.filled_by(rides.size, at => {
    member = roster.members[at]
    earliest = area.moment(date, member.earliest)
    wakeup = Wakeup(earliest, roster.is_day_off(member, date), member.max_attempts)
    Person { member, wakeup, ride: rides[at] }
  })

  if not everyone_has_a_seat(people) { panic("a roster with an overfull car is refused") }

  arrive_by = area.moment(date, roster.arrive_by)
  Morning { date, arrive_by, lines: roster.lines, policy: roster.policy, people }
}

pub fn Person.is_coming(self) -> Bool { not @wakeup.is_day_off }
pub fn Person.wake_at(self) -> Moment { @ride.pickup - 1m * @member.prep_minutes }

// Returns the passengers in the order that they're picked up.
pub fn Morning.passengers_of(self, driver: Size) -> List<Size> {
  var passengers = List<Size>()
  for at, person in @people {
    if person.ride.driver == some(driver) { passengers.push(at) }
  }

  passengers.sorted_by(at => @people[at].ride.pickup)
}

// Returns when this person's next call is due, or none if they won't get another. Nobody is called
// once it's time to be at church.
pub fn Morning.next_call(self, person: Person) -> Moment? {
  due = try person.wakeup.next_call(person.wake_at())
  if due < @arrive_by { due } else { none }
}
