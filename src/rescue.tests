import ./drawn { DrawnGroup }
import ./roster { Member, Policy, Road, Roster }
import ./samples {
  at, date, example, grace, group_of, jung, kim, kims_car, lee, park, parks_car, with_day_off,
  with_guests, with_passengers, with_policy, with_seats, with_skip,
}
import ./wakeup { Outcome }

// Goes through the morning a minute at a time, from 04:00 to `until`. In each minute, `end_call`
// ends the call of whoever is due, silent drivers are given up on, and then `each_minute` is run.
fn step_through(
  edit morning: Morning,
  until: Str,
  end_call: fn(edit Morning, Size, Moment),
  each_minute: fn(edit Morning, Moment),
) {
  var now = at("04:00")
  while now <= at(until) {
    while morning.start_call(now) is some(who) { end_call(edit morning, who, now) }
    _ = morning.give_up_on_drivers(now)
    each_minute(edit morning, now)
    now += 1m
  }
}

// Returns the morning as it is at `until`. Those in `silent` never answer, and the others confirm.
fn morning_at(listed: Roster, silent: [Size], until: Str) -> Morning {
  group = group_of(listed)
  var monday = Morning(group, date("2027-03-01"))
  step_through(
    edit monday,
    until,
    end_call: (edit morning, who, now) => {
      outcome = if silent.has(who) { Outcome.unanswered } else { :confirmed }
      morning.end_call(group.area, who, outcome, now)
    },
    each_minute: (edit morning, now) => _ = seat_passengers(edit morning, group.area, now),
  )

  monday
}

fn ride(morning: Morning, who: Size) -> (Size?, Moment) {
  (morning.people[who].ride.driver, morning.people[who].ride.pickup)
}

test "a silent driver's passenger is added where the detour is shortest" {
  morning = morning_at(example, [kim], "04:48")
  expect ride(morning, grace) == (park, at("05:15"))
  expect ride(morning, lee) == (park, at("05:20"))
}

test "a detour puts back the stops after it" {
  var listed = copy example
  listed.roads.retain(road => road.between != ("Oak Street", "church"))
  listed.roads.push(Road { between: ("Oak Street", "Harbor View"), minutes: 7 })
  listed.roads.push(Road { between: ("Pine Hill", "Oak Street"), minutes: 2 })
  morning = morning_at(listed, [kim], "04:48")
  expect ride(morning, lee) == (park, at("05:14"))
  expect ride(morning, grace) == (park, at("05:16"))
}

test "a detour doesn't put back a stop that the car still reaches in time" {
  // Park is to pick up Grace at 05:09, Jung at 05:12, and Yoon at Grace's place at 05:15.
  var listed = with_skip(example, [jung])
  yoon = listed.members.size
  listed.members.push(Member { ..listed.members[jung], name: "Yoon", phone: "+1" })
  listed.members[jung].place = "Far Farm"
  listed.members[jung].prep_minutes = 45
  listed.members[lee].place = "Dock"
  listed.roads.push(Road { between: ("Far Farm", "Pine Hill"), minutes: 3 })
  listed.roads.push(Road { between: ("Dock", "Harbor View"), minutes: 1 })
  listed.carpools[parks_car].seats = 3
  listed.carpools[parks_car].passengers = ["Grace Choi", "Jung Hana", "Yoon"]

  morning = morning_at(listed, [kim, jung], "04:50")
  expect [lee, grace, yoon].map(who => ride(morning, who))
    == [(park, at("05:06")), (park, at("05:15")), (park, at("05:15"))]
}

test "a passenger waits for a driver to confirm" {
  listed = with_day_off(example, kim)
  expect ride(morning_at(listed, [], "04:46"), lee) == (kim, at("05:13"))
  expect ride(morning_at(listed, [], "04:47"), lee) == (park, at("05:20"))
  expect ride(morning_at(listed, [park], "05:25"), lee) == (kim, at("05:13"))
}

test "a full car, or one that would be too late, takes nobody" {
  listed = each(with_seats(example, parks_car, 1), with_policy(Policy { late_minutes: 6 }))
  expect ride(morning_at(listed, [kim], "05:25"), lee) == (kim, at("05:13"))
}

test "a car that's about to leave takes nobody" {
  // Kim is given up on at 05:06, and Park leaves at 05:07.
  var listed = with_policy(Policy { silent_minutes: 1, retry_minutes: 20 })
  expect ride(morning_at(listed, [kim], "05:25"), lee) == (kim, at("05:13"))
  listed.policy.silent_minutes = 2
  expect ride(morning_at(listed, [kim], "05:25"), lee) == (park, at("05:20"))
}

test "all who fit are seated at once" {
  listed = with_seats(with_passengers(example, kims_car, [lee, jung]), parks_car, 3)
  morning = morning_at(listed, [kim], "04:47")  // That's when Park confirms.
  expect ride(morning, lee).0 == park and ride(morning, jung).0 == park
}

test "the last seat goes to a passenger who is awake" {
  var listed = with_passengers(example, kims_car, [lee, jung])
  listed.members[jung].prep_minutes = 45
  expect ride(morning_at(listed, [kim, lee], "05:25"), jung).0 == park
  expect ride(morning_at(listed, [kim], "05:25"), lee).0 == park
}

test "a move needs a seat for each guest: the passenger's, the driver's and another passenger's" {
  listed = with_guests(example, [each(lee, park, grace)])
  expect ride(morning_at(listed, [kim], "05:25"), lee) == (kim, at("05:13"))

  // A guest adds no time to a stop.
  larger = with_seats(listed, parks_car, 3)
  expect ride(morning_at(larger, [kim], "05:25"), lee) == (park, at("05:20"))
}

test "a guest on another date takes no seat" {
  listed = with_guests(example, [lee, park, grace], ["2027-03-02"])
  expect ride(morning_at(listed, [kim], "05:25"), lee) == (park, at("05:20"))
}

test "a single seat goes past a passenger with a guest, to one without" {
  listed = with_passengers(example, kims_car, [lee, jung])
  morning = morning_at(with_guests(listed, [lee]), [kim], "05:25")
  expect ride(morning, lee).0 == kim and ride(morning, jung).0 == park
}

// ## Generated mornings

// How each member's calls end, in turn. Unlike their drawn answers, these cover the service's
// failures.
type Outcomes = [[Outcome; 3]; 9]

// Returns how the call that this member is on ends.
fn outcome_of(outcomes: Outcomes, morning: Morning, who: Size) -> Outcome {
  outcomes[who][(morning.people[who].wakeup.calls_started - 1) % 3]
}

// Drives the car's route, and returns when it reaches the church.
fn arrival(morning: Morning, area: Area, driver: Size) -> Moment {
  var previous = morning.people[driver]
  for passenger in morning.passengers_of(driver) {
    next = morning.people[passenger]
    expect next.ride.pickup
      >= previous.ride.pickup + area.drive(previous.member.place, next.member.place)
    previous = next
  }

  previous.ride.pickup + area.drive(previous.member.place, church)
}

fn free_seats(drawn: DrawnGroup, morning: Morning, driver: Size) -> Int {
  aboard = morning.passengers_of(driver)
  morning.people[driver].ride.seats - aboard.size - drawn.guests_of([driver] + aboard)
}

// Returns whether this car, if it has room, could still fetch the passenger as its last stop, and
// be at church by 05:40.
fn could_fetch(morning: Morning, area: Area, driver: Size, passenger: Person, now: Moment) -> Bool {
  (car, aboard) = (morning.people[driver], morning.passengers_of(driver))
  last = morning.people[aboard.last() else driver]
  reached = last.ride.pickup + area.drive(last.member.place, passenger.member.place)
  ready = max(passenger.ride.pickup, max(now, passenger.wakeup.earliest) + 2m)
  car.wakeup.is_awake()
    and car.ride.pickup >= now + 2m
    and max(reached, ready) + area.drive(passenger.member.place, church) <= at("05:40")
}

test "every route can be driven, and a move leaves time to read of it and to get to church" (
  drawn: DrawnGroup,
  outcomes: Outcomes,
) {
  group = group_of(drawn.roster())
  var monday = Morning(group, date("2027-03-01"))
  for driver in 0..3 { expect arrival(monday, group.area, driver) == at("05:25") }

  step_through(
    edit monday,
    until: "05:29",
    end_call: (edit morning, who, now) => {
      morning.end_call(group.area, who, outcome_of(outcomes, morning, who), now)
    },
    each_minute: (edit morning, now) => {
      for moved in seat_passengers(edit morning, group.area, now) {
        passenger = morning.people[moved]
        driver = passenger.ride.driver else panic("they have a driver")
        expect not drawn.off().has(moved)
          and not drawn.off().has(driver)
          and not passenger.is_missing
        expect morning.people[driver].ride.pickup >= now + 2m
        expect passenger.ride.pickup >= max(now, passenger.wakeup.earliest) + 2m
        expect arrival(morning, group.area, driver) <= at("05:40")
      }

      for driver in 0..3 {
        _ = arrival(morning, group.area, driver)
        room = free_seats(drawn, morning, driver)

        // No guest is left out of a car that stays at home, even if it has no seats for them.
        is_excused = drawn.off().has(driver) and not drawn.members[driver].allows_for_guests
        expect room >= 0 or is_excused

        // Nobody is left without a seat while there's one that would do, unless they're missing.
        for who, person in morning.people {
          expect not (morning.needs_seat(person)
            and not person.is_missing
            and room >= 1 + drawn.guests_of([who])
            and could_fetch(morning, group.area, driver, person, now))
        }
      }
    },
  )
}

// Each passenger whose pickup has been put back is reached without a wait from the stop before.
fn expect_no_needless_delay(before: Morning, after: Morning, area: Area) {
  for driver in 0..3 {
    var previous = after.people[driver]

    // Of those who share a stop, one who has just been moved there comes first, and sets its time.
    route = after.passengers_of(driver)
      .sorted_by(who => (after.people[who].ride.pickup, before.people[who].ride.driver == driver))
    for who in route {
      (was, next) = (before.people[who].ride, after.people[who])
      if next.ride.driver == was.driver and next.ride.pickup != was.pickup {
        expect next.ride.pickup
          == previous.ride.pickup + area.drive(previous.member.place, next.member.place)
      }

      previous = next
    }
  }
}

// The first car has five stops and seats to spare, and often has time too once someone has
// declined. Its driver is coming, and so is the one passenger of the second, whose driver isn't.
fn with_a_long_route(take drawn: DrawnGroup) -> DrawnGroup {
  for who in 3..8 { drawn.members[who].car = :zero }
  drawn.members[8].car = :one
  for driver in 0..3 {
    drawn.members[driver].spare_seats = :two
    drawn.members[driver].allows_for_guests = true
  }

  for (who, is_off) in [(0, false), (1, true), (8, false)] {
    drawn.members[who].days_off = (:zero, is_off)
  }

  drawn
}

test "neither a late driver nor a detour puts a pickup back further than the drive needs" (
  drawn: DrawnGroup,
  outcomes: Outcomes,
  declines: [Bool; 5],
) {
  group = group_of(with_a_long_route(drawn).roster())
  var monday = Morning(group, date("2027-03-01"))
  step_through(
    edit monday,
    until: "05:29",
    end_call: (edit morning, who, now) => {
      before = copy morning
      has_declined = declines.get(who - 3) == true
      outcome = if has_declined { Outcome.declined } else { outcome_of(outcomes, morning, who) }
      morning.end_call(group.area, who, outcome, now)
      expect_no_needless_delay(before, morning, group.area)
    },
    each_minute: (edit morning, _) => {
      for driver in 0..3 { _ = arrival(morning, group.area, driver) }
    },
  )

  // The other car's passenger is tried in every gap of the long route, and not just the best.
  stranded = monday.people[8]
  if not monday.needs_seat(stranded) or stranded.is_missing { return }
  if not monday.can_take_passenger(0, stranded) { return }
  route = [Size(0)] + monday.passengers_of(0)
  for gap in 0..route.size {
    offer =
      offer_after(monday, group.area, route, gap, stranded, stranded.ride.pickup) else continue
    var moved = copy monday
    moved.move(group.area, 8, offer.detour)
    expect_no_needless_delay(monday, moved, group.area)
    expect offer.arrival == arrival(moved, group.area, 0)
  }
}
