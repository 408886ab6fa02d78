import ./roster { Roster }
import ./samples {
  at, date, example, example_area, grace, group_of, jung, kim, kims_car, lee, park, parks_car,
  with_passengers, with_policy, with_seats,
}

fn monday(listed: Roster) -> Morning { Morning(group_of(listed), date("2027-03-01")) }

fn Morning.ring(edit self, who: Size, clock: Str, outcome: Outcome) {
  expect @start_call(at(clock)) == who
  @end_call(example_area(), who, outcome, at(clock))
}

test "a call starts when it's due, and not before" {
  var morning = monday(example)
  expect morning.start_call(at("04:32")) is none
  expect morning.start_call(at("04:33")) == lee
  expect morning.start_call(at("04:33")) is none
}

test "when lines are short, drivers go first, and then whoever has waited longest" {
  var morning = monday(example)
  now = at("05:00")
  expect morning.start_call(now) == kim
  expect morning.start_call(now) == park
  expect morning.start_call(now) is none

  for (finished, next) in [(kim, lee), (park, grace), (lee, jung)] {
    morning.end_call(example_area(), finished, :confirmed, now)
    expect morning.start_call(now) == next
  }
}

test "a driver whose call wasn't placed waits their turn, until a call counts as an attempt" {
  var morning = monday(example)
  morning.ring(kim, "04:51", :not_placed)
  for who in [park, lee, grace] { morning.ring(who, "05:01", :confirmed) }

  // Jung has been due since 05:00. That's after Kim's second call fell due, and before his third.
  morning.ring(kim, "05:01", each(:unanswered, :snoozed))
  expect morning.start_call(at("05:06")) == kim
}

test "a group with one line gets one call at a time" {
  var morning = monday(Roster { ..example, lines: 1 })
  expect morning.start_call(at("05:00")) == kim
  expect morning.start_call(at("05:00")) is none
}

test "members who share a phone take turns" {
  var listed = copy example
  listed.members[lee].phone = example.members[kim].phone
  var morning = monday(listed)
  expect morning.start_call(at("04:42")) == kim
  expect morning.start_call(at("04:42")) is none
  morning.end_call(example_area(), kim, :confirmed, at("04:43"))
  expect morning.start_call(at("04:43")) == lee
}

test "a snooze and a retry each have their own pause" {
  (outcome, next) = each((Outcome.snoozed, "04:39"), (Outcome.unanswered, "04:37"))
  var morning = monday(example)
  expect morning.start_call(at("04:33")) == lee
  morning.end_call(example_area(), lee, outcome, at("04:34"))
  expect morning.next_call(morning.people[lee]) == at(next)
}

test "calls stop when it's time to be at church" {
  var morning = monday(example)
  expect morning.has_calls_left(at("05:24")) and not morning.has_calls_left(at("05:25"))
  expect morning.start_call(at("05:25")) is none
}

// ## Silent drivers

test "a driver whose calls have run out is silent at once" {
  var morning = monday(example)
  for clock in ["04:42", "04:45"] { morning.ring(kim, clock, :unanswered) }
  expect morning.give_up_on_drivers(at("04:45")).is_empty()

  morning.ring(park, "04:47", :confirmed)
  expect morning.start_call(at("04:48")) == kim
  expect morning.give_up_on_drivers(at("04:48")).is_empty()
  morning.end_call(example_area(), kim, :unanswered, at("04:48"))
  expect morning.give_up_on_drivers(at("04:48")) == [kim]
  expect morning.give_up_on_drivers(at("04:48")).is_empty()
  expect morning.needs_seat(morning.people[lee]) and not morning.needs_seat(morning.people[grace])
}

test "a driver is silent shortly before it's time to leave, or at that time if never reached" {
  var morning = monday(example)
  morning.ring(kim, "04:42", each(:snoozed, :unanswered))
  expect morning.give_up_on_drivers(at("04:56")).is_empty()
  expect morning.give_up_on_drivers(at("04:57")) == [kim]
  expect morning.give_up_on_drivers(at("05:06")).is_empty()
  expect morning.give_up_on_drivers(at("05:07")) == [park]
}

test "a silent driver who confirms late keeps their passengers, at later times" {
  var morning = monday(example)
  expect morning.give_up_on_drivers(at("05:10")) == [kim, park]
  morning.ring(kim, "05:10", :confirmed)
  expect not morning.needs_seat(morning.people[lee])
  expect morning.people.map(person => person.ride.pickup)
    == [at("05:15"), at("05:21"), at("05:07"), at("05:15"), at("05:15")]
}

test "a silent driver whose confirmation is learned late still gets time to leave" {
  var morning = monday(example)
  morning.ring(kim, "04:42", :snoozed)
  expect morning.give_up_on_drivers(at("04:57")) == [kim]
  expect morning.start_call(at("04:57")) == kim
  morning.end_call(example_area(), kim, :confirmed, at("05:10"))
  expect morning.people[kim].ride.pickup == at("05:15")
}

test "a passenger whose pickup is put back past the time to be at church is still called" {
  var listed = copy example
  listed.members[lee].prep_minutes = 0
  var morning = monday(listed)
  morning.ring(kim, "05:19", :confirmed)
  expect morning.people[lee].ride.pickup == at("05:30")
  expect morning.next_call(morning.people[lee]) == at("05:20")
}

// ## Drivers who can't be texted

// Texts whoever is owed one, and returns them. The service takes all but Park's.
fn Morning.send_texts(edit self, to_park: Delivery) -> List<Size> {
  owed = positions_where(@people, person => person.is_text_due(at("05:00")))
  for who in owed { @start_text(who, "news", at("05:00")) }
  for who in owed {
    @end_text(who, if who == park { to_park } else { :taken })
  }

  owed
}

fn Morning.warned(self) -> List<Size> { positions_where(@people, person => @needs_warning(person)) }

// Kim has been given up on. Lee has been moved to Park's car, and Jung still needs a seat.
fn after_a_move() -> Morning {
  listed = with_passengers(example, kims_car, [lee, jung])
  var morning = monday(with_seats(listed, parks_car, 3))
  morning.ring(kim, "04:57", :unanswered)
  morning.ring(park, "04:57", :confirmed)
  expect morning.give_up_on_drivers(at("04:57")) == [kim]
  morning.move(example_area(), lee, Detour { driver: park, stops_before: 1, pickup: at("05:20") })

  morning
}

test "a warning lasts until a later text is taken, and covers rides that change meanwhile" {
  var morning = after_a_move()
  expect morning.warned().is_empty()
  _ = morning.send_texts(to_park: :refused)
  expect morning.warned() == [lee] and morning.send_texts(to_park: :refused) == [lee]

  // Jung's stop puts Grace's back.
  morning.move(example_area(), jung, Detour { driver: park, stops_before: 0, pickup: at("05:16") })

  expect morning.send_texts(to_park: each(:refused, :given_up)).size == 4
  expect morning.warned() == [lee, grace, jung] and not morning.has_texts_left()
}

test "the end of a warning is texted" {
  var morning = after_a_move()
  _ = morning.send_texts(to_park: :refused)
  morning.move(example_area(), jung, Detour { driver: park, stops_before: 2, pickup: at("05:25") })

  expect morning.send_texts(to_park: :taken) == [lee, park, jung]
  expect morning.warned().is_empty() and morning.send_texts(to_park: :taken) == [lee, jung]
}

test "a text that runs out of time brings no warning" {
  var morning = after_a_move()
  _ = morning.send_texts(to_park: :given_up)
  expect morning.warned().is_empty() and not morning.has_texts_left()
}

test "a driver whose text was refused before they confirmed is texted again, and that decides" {
  var morning = monday(example)
  morning.ring(kim, "04:42", :confirmed)
  expect morning.give_up_on_drivers(at("05:10")) == [park]
  _ = morning.send_texts(to_park: :refused)
  morning.ring(park, "05:10", :confirmed)
  expect morning.warned().is_empty()
  expect morning.send_texts(to_park: :refused) == [park, grace]
  expect morning.warned() == [grace]
}

test "a moved passenger is warned in a morning that was recorded without its plan" {
  var morning = after_a_move()
  for edit person in morning.people { person.planned = none }
  _ = morning.send_texts(to_park: :refused)
  expect morning.warned() == [lee] and morning.send_texts(to_park: :refused) == [lee]
}

// ## Declining

test "a passenger who declines frees their seat, and nobody's time changes" {
  var morning = monday(with_passengers(example, kims_car, [lee, jung]))
  pickups = morning.people.map(person => person.ride.pickup)
  morning.ring(kim, "04:42", :confirmed)
  morning.ring(lee, "04:42", :declined)
  expect morning.passengers_of(kim) == [jung]
  expect morning.people.map(person => person.ride.pickup) == pickups
}

test "a declining driver's passengers are told that they need seats, unless they know" {
  is_silent = each(false, true)
  var morning = monday(example)
  morning.ring(kim, "04:42", :snoozed)
  if is_silent { expect morning.give_up_on_drivers(at("04:57")) == [kim] }
  _ = morning.send_texts(to_park: :taken)

  morning.ring(kim, "04:57", :declined)
  expect morning.needs_seat(morning.people[lee])
    and not morning.can_take_passenger(kim, morning.people[grace])
  expect morning.give_up_on_drivers(at("04:57")).is_empty()
  expect morning.send_texts(to_park: :taken) == if is_silent { [kim] } else { [kim, lee] }
}

// ## Missing passengers

test "a call that's due at the very moment of the pickup isn't before it" {
  // Lee's pickup is at 05:13.
  (outcome, clock, is_missing) = each(
    (Outcome.unanswered, "05:09", false),
    (Outcome.unanswered, "05:10", true),
    (Outcome.unreported, "05:09", false),
    (Outcome.unreported, "05:10", true),
    (Outcome.snoozed, "05:07", false),
    (Outcome.snoozed, "05:08", true),
    (Outcome.not_placed, "05:13", false),
  )
  var morning = monday(example)
  for who in [kim, park] { morning.ring(who, "04:47", :confirmed) }
  morning.ring(lee, clock, outcome)
  expect morning.people[lee].is_missing == is_missing
  expect morning.people[kim].texts.has_news == is_missing
}

test "a passenger stays missing when their pickup is put back past their next call" {
  var morning = monday(with_policy(Policy { retry_minutes: 41 }))
  morning.ring(lee, "04:33", :unanswered)
  morning.ring(kim, "05:10", :confirmed)
  expect morning.next_call(morning.people[lee]) == at("05:14")
  expect morning.people[lee].ride.pickup == at("05:21") and morning.people[lee].is_missing
}
