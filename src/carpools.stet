// Times each carpool of the roster backward from the church.
import json { Json }
import time
import ./area { Area, church }
import ./roster { Carpool, Member, Roster }

// How one member gets to church. People are identified by their position among the members.
pub data Ride {
  driver: Size? = none,  // none for a driver, and for someone who comes alone or not at all
  seats: Size = 0,       // how many passengers this member can take
  pickup: Moment,        // for someone with no driver, when they leave
}

pub Ride is Json

// A carpool's driver has its seats, and nobody else has any.
pub spec fn are_listed_seats(roster: Roster, member: Member, seats: Int) -> Bool {
  (seats == 0 or any carpool in roster.carpools { carpool.driver == member.name })
    and every carpool in roster.carpools {
      if carpool.driver == member.name { seats == carpool.seats }
    }
}

// If the member has a driver, it's the one whose carpool lists them.
pub spec fn is_listed_driver(roster: Roster, member: Member, driver: Size?) -> Bool {
  if driver is some(at) {
    at < roster.members.size and any carpool in roster.carpools {
      carpool.driver == roster.members[at].name and carpool.passengers.has(member.name)
    }
  } else {
    true
  }
}

// Whether one of these carpools is to pick the member up on that date.
pub spec fn wants_ride(
  roster: Roster,
  carpools: [Carpool],
  member: Member,
  date: time.Date,
) -> Bool {
  not roster.is_day_off(member, date)
    and any carpool in carpools { carpool.passengers.has(member.name) }
}

// Returns a ride for each member. A passenger with the day off has none, and the car skips their
// stop. A driver with the day off keeps their passengers until other seats are found.
pub fn usual_rides(roster: Roster, area: Area, date: time.Date) -> List<Ride> {
  proved require roster.is_unambiguous()
  claim result.size == roster.members.size
  claim every at, member in roster.members { are_listed_seats(roster, member, result[at].seats) }
  claim every at, member in roster.members { is_listed_driver(roster, member, result[at].driver) }
  claim every at, member in roster.members {
    (result[at].driver is not none) == wants_ride(roster, roster.carpools, member, date)
  }

  claim every ride in result {
    if ride.driver is some(driver) { driver < result.size and ride.seats == 0 }
  }

  arrive_by = area.moment(date, roster.arrive_by)
  var rides =
    roster.members.map(member => Ride { pickup: arrive_by - area.drive(member.place, church) })
  for carpool in roster.carpools {
    invariant every at, member in roster.members {
      is_listed_driver(roster, member, rides[at].driver)
    }

    driver = roster.position_of(carpool.driver)
    passengers = passengers_coming(roster, carpool, date)
    fill_car(edit rides, driver, carpool.seats, passengers)
    time_stops(edit rides, [driver] + passengers, roster, area)
  }

  rides
}

fn passengers_coming(roster: Roster, carpool: Carpool, date: time.Date) -> List<Size> {
  proved require roster.is_unambiguous()
  claim every at, member in roster.members {
    result.has(at) == (carpool.passengers.has(member.name) and not roster.is_day_off(member, date))
  }

  carpool.passengers
    .map(name => roster.position_of(name))
    .filter(passenger => not roster.is_day_off(roster.members[passenger], date))
}

fn fill_car(edit rides: List<Ride>, driver: Size, seats: Size, passengers: [Size]) {
  claim rides.size == (old rides).size and every at, was in old rides {
    rides[at].seats == (if at == driver { seats } else { was.seats })
      and rides[at].driver == (if passengers.has(at) { some(driver) } else { was.driver })
  }

  rides[driver].seats = seats
  for passenger in passengers { rides[passenger].driver = driver }
}

// Times each stop so that the car is on time for the next.
fn time_stops(edit rides: List<Ride>, stops: [Size], roster: Roster, area: Area) {
  claim rides.size == (old rides).size and every at, was in old rides {
    rides[at].seats == was.seats and rides[at].driver == was.driver
  }

  for at in reverse 1..stops.size {
    (from, to) = (stops[at - 1], stops[at])
    rides[from].pickup =
      rides[to].pickup - area.drive(roster.members[from].place, roster.members[to].place)
  }
}
