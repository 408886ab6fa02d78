// Who rides with whom and when: seats, silent and late drivers, and moves.
part of morning

// A driver who confirms at the last moment gets this long to leave, unless they need less.
const hurried_prep = 5m

// Returns the latest that a detour may bring a car to church.
pub fn Morning.latest_arrival(self) -> Moment { @arrive_by + 1m * @policy.late_minutes }

// Returns the passengers in the order that they're picked up.
pub fn Morning.passengers_of(self, driver: Size) -> List<Size> {
  claim every at in result {
    at < @people.size and @people[at].ride.driver == some(driver)
  }

  stops_of(@people, driver)
}

fn stops_of(people: [Person], driver: Size) -> List<Size> {
  positions_where(people, person => person.ride.driver == some(driver))
    .sorted_by(at => people[at].ride.pickup)
}

// Counts a driver's passengers and their guests, and the driver's own guest.
fn seats_taken(people: [Person], date: time.Date, driver: Size) -> Int {
  people[driver].guests(date) + people.sum(person => {
    if person.ride.driver == some(driver) { 1 + person.guests(date) } else { 0 }
  })
}

fn passengers_fit(people: [Person]) -> Bool {
  every driver in 0..people.size {
    people.count(person => person.ride.driver == some(driver)) <= people[driver].ride.seats
  }
}

// An unseated guest isn't coming, and so isn't counted.
fn coming_guests_fit(people: [Person], date: time.Date) -> Bool {
  every at, driver in people {
    not driver.is_expected()
      or driver.ride.seats == 0
      or seats_taken(people, date, at) <= driver.ride.seats
  }
}

// A driver who's on a call gets the chance to finish it.
fn Morning.has_gone_silent(self, driver: Person, now: Moment) -> Bool {
  if not driver.is_expected() or driver.wakeup.stage is not :asleep(_) { return false }
  patience = if driver.wakeup.attempts.is_empty() { 0m } else { 1m * @policy.silent_minutes }
  @next_call(driver) is none or now >= driver.ride.pickup - patience
}

// Gives up on the drivers who have gone silent since the last time, and returns them.
pub fn Morning.give_up_on_drivers(edit self, now: Moment) -> List<Size> {
  drivers = positions_where(
    @people,
    person => not person.is_silent and @has_gone_silent(person, now),
  ).filter(at => @people[at].ride.seats > 0 and not @passengers_of(at).is_empty())
  for driver in drivers {
    invariant every at in drivers {
      at < @people.size and @people[at].ride.seats > 0 and @people[at].wakeup.stage is :asleep(_)
    }

    @people[driver].is_silent = true
    notify_car(edit @people, driver)
  }

  drivers
}

pub fn Morning.needs_seat(self, person: Person) -> Bool {
  claim result == any driver, other in @people {
    person.ride.driver == some(driver)
      and (other.is_silent or other.wakeup.is_day_off or other.wakeup.has_dropped_out())
  }

  person.ride.driver is some(driver) and not @people[driver].can_drive()
}

// A stop to add to a driver's route, after the first `stops_before` of their passengers.
pub data Detour { driver: Size, stops_before: Size, pickup: Moment }

// A passenger and their guest are never split up, so the car needs room for both.
pub fn Morning.can_take_passenger(self, driver: Size, passenger: Person) -> Bool {
  driver < @people.size
    and @people[driver].wakeup.is_awake()
    and seats_taken(@people, @date, driver) + 1 + passenger.guests(@date)
      <= @people[driver].ride.seats
}

pub fn Morning.move(edit self, area: Area, passenger: Size, detour: Detour) {
  proved require passenger < @people.size and @needs_seat(@people[passenger])
  proved require not @people[passenger].is_missing
  proved require @can_take_passenger(detour.driver, @people[passenger])
  proved require detour.pickup >= @people[passenger].ride.pickup
  claim @people[passenger].ride.driver == some(detour.driver)

  stops = @passengers_of(detour.driver)
  @people[passenger].ride.pickup = detour.pickup
  put_back(edit @people, area, passenger, stops[detour.stops_before..])
  @people[passenger].ride.driver = detour.driver
  @people[passenger].note_news()
  @people[detour.driver].note_news()
}

// This is for a driver whose confirmation is learned `now`, from a call that had `ended` by then.
fn confirm_driver(edit people: List<Person>, area: Area, driver: Size, ended: Moment, now: Moment) {
  proved require driver < people.size and people[driver].ride.seats > 0
  claim people.size == (old people).size and every at, was in old people {
    people[at].wakeup == was.wakeup
      and people[at].is_missing == was.is_missing
      and people[at].ride.driver == was.ride.driver
  }

  // A driver who had been given up on keeps the passengers who haven't been moved. Such a driver
  // only now hears when to leave, while any other heard it on the call.
  was_silent = replace(edit people[driver].is_silent, false)
  if was_silent {
    people[driver].has_come_back = true
    notify_car(edit people, driver)
  }

  delay = people[driver].delay_if_woken(if was_silent { now } else { ended })
  if delay == 0m { return }
  people[driver].ride.pickup += delay
  people[driver].note_news()
  stops = stops_of(people, driver)
  put_back(edit people, area, driver, stops)
}

// Returns how late a driver who confirms now will leave.
fn Person.delay_if_woken(self, now: Moment) -> Duration {
  ready = now.round_down(1m) + min(1m * @member.prep_minutes, hurried_prep)
  max(ready - @ride.pickup, 0m)
}

// Returns when each of `stops` is picked up by a car that leaves `place` at `leaves`. That's the
// later of their own time and when the car can get there from the stop before.
pub fn pickups_after(
  people: [Person],
  area: Area,
  place: Str,
  leaves: Moment,
  stops: [Size],
) -> List<Moment> {
  var pickups = List<Moment>(), from = place, pickup = leaves
  for at in stops {
    pickup = max(people[at].ride.pickup, pickup + area.drive(from, people[at].member.place))
    from = people[at].member.place
    pickups.push(pickup)
  }

  pickups
}

// This passenger has a later pickup and is owed news of it, and is otherwise as they were.
spec fn is_put_back(was: Person, now: Person) -> Bool {
  ride = Ride { ..was.ride, pickup: now.ride.pickup }
  texts = Texts { ..was.texts, has_news: true }
  is_call_outdated = was.is_call_outdated or was.wakeup.is_on_call()
  now.ride.pickup > was.ride.pickup and now == Person { ..was, ride, texts, is_call_outdated }
}

// Puts back each of these stops that a car can't reach in time, as it goes on from `start`'s.
fn put_back(edit people: List<Person>, area: Area, start: Size, stops: [Size]) {
  claim people.size == (old people).size and every at, was in old people {
    people[at] == was or (stops.has(at) and is_put_back(was, people[at]))
  }

  pickups =
    pickups_after(people, area, people[start].member.place, people[start].ride.pickup, stops)
  for stop, at in stops {
    if pickups[stop] > people[at].ride.pickup {
      people[at].ride.pickup = pickups[stop]
      people[at].note_news()
    }
  }
}
