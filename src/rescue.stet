// Finds spare seats for the passengers whose driver is silent, has declined or has the day off.
import ./area { Area, church }
import ./morning { Detour, Morning, Person, carries_on, pickups_after, positions_where }

// The least notice that a driver or a passenger gets of a new pickup. A car that leaves sooner
// than this is left alone, since its driver mustn't have to read a text on the road.
const notice = 2m

// `added` is how much later the detour brings its car to church.
data Offer { detour: Detour, arrival: Moment, added: Duration }

// Moves each passenger who needs a seat and isn't missing, if there is one, and returns those who
// were moved. Those who are awake choose first, since a seat may be wasted on the others.
pub fn seat_passengers(edit morning: Morning, area: Area, now: Moment) -> List<Size> {
  claim carries_on((old morning).people, morning.people)

  waiting = positions_where(morning.people, person => morning.needs_seat(person))
    .sorted_by(at => (not morning.people[at].wakeup.is_awake(), morning.people[at].ride.pickup))
  var moved = List<Size>()
  for passenger in waiting {
    if seat_passenger(edit morning, area, passenger, now) { moved.push(passenger) }
  }

  moved
}

fn seat_passenger(edit morning: Morning, area: Area, passenger: Size, now: Moment) -> Bool {
  require passenger < morning.people.size and morning.needs_seat(morning.people[passenger])

  if morning.people[passenger].is_missing { return false }
  offer = best_offer(morning, area, morning.people[passenger], now) else return false
  morning.move(area, passenger, offer.detour)
  true
}

// Tries every gap in the route of every car that could take the passenger.
fn best_offer(morning: Morning, area: Area, passenger: Person, now: Moment) -> Offer? {
  claim if result is some(offer) {
    morning.can_take_passenger(offer.detour.driver, passenger)
      and offer.detour.pickup >= passenger.ride.pickup
  }

  soonest = now.round_up(1m) + notice
  ready = max(passenger.ride.pickup, max(soonest, passenger.wakeup.earliest + notice))
  var best: Offer? = none
  for driver, person in morning.people {
    if person.ride.pickup < soonest or not morning.can_take_passenger(driver, passenger) {
      continue
    }

    route = [driver] + morning.passengers_of(driver)
    for gap in 0..route.size {
      offer = offer_after(morning, area, route, gap, passenger, ready) else continue
      if offer.arrival <= morning.latest_arrival() and is_better(offer, best) { best = offer }
    }
  }

  best
}

fn is_better(offer: Offer, best: Offer?) -> Bool {
  other = best else return true
  (offer.added, offer.arrival) < (other.added, other.arrival)
}

// Works out the detour that picks the passenger up after `route[gap]`, where the driver is first
// in `route`. Returns none if that would split up people who wait at the same place.
fn offer_after(
  morning: Morning,
  area: Area,
  route: [Size],
  gap: Size,
  passenger: Person,
  ready: Moment,
) -> Offer? {
  claim if result is some(offer) {
    offer.detour.driver == route[0] and offer.detour.pickup >= ready
  }

  place = passenger.member.place
  (previous, last) = (morning.people[route[gap]], morning.people[route[route.size - 1]])
  pickup = max(previous.ride.pickup + area.drive(previous.member.place, place), ready)
  usual_arrival = last.ride.pickup + area.drive(last.member.place, church)

  later_stops = route[gap + 1..]
  if later_stops.first() is some(next)
      and morning.people[next].ride.pickup == previous.ride.pickup {
    return none
  }

  arrival = match pickups_after(morning.people, area, place, pickup, later_stops).last() {
    some(last_pickup) => last_pickup + area.drive(last.member.place, church)
    none => pickup + area.drive(place, church)
  }

  Offer {
    detour: Detour { driver: route[0], stops_before: gap, pickup },
    arrival,
    added: arrival - usual_arrival,
  }
}
