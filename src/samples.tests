// The example roster, and the ways in which tests vary it.
import json
import time
import ./area { Area }
import ./group { Group }
import ./roster { Language, Policy, Roster }

pub const example_file: [u8] = embed "../examples/roster.json"
pub const example: Roster = roster.parse(example_file)

// The example's members and carpools, by position.
pub const kim: Size = 0
pub const lee: Size = 1
pub const park: Size = 2
pub const grace: Size = 3
pub const jung: Size = 4
pub const everyone = [kim, lee, park, grace, jung]
pub const kims_car: Size = 0
pub const parks_car: Size = 1

pub fn date(text: Str) -> time.Date { time.Date.parse(text) else panic("that's a date") }

pub fn time_of_day(clock: Str) -> time.TimeOfDay {
  time.TimeOfDay.parse(clock) else panic("that's a time")
}

// Returns a time on Monday 2027-03-01 in the example's time zone.
pub fn at(clock: Str) -> Moment {
  time.parse("2027-03-01T{clock}:00-08:00") else panic("that's a time")
}

pub fn group_of(listed: Roster) -> Group { Group.parse(json.encode(listed)) }
pub fn example_area() -> Area { Group.parse(example_file).area }

pub fn arriving_by(clock: Str) -> Roster { Roster { ..example, arrive_by: time_of_day(clock) } }
pub fn with_policy(policy: Policy) -> Roster { Roster { ..example, policy } }

pub fn with_seats(take listed: Roster, car: Size, seats: Size) -> Roster {
  listed.carpools[car].seats = seats
  listed
}

pub fn with_passengers(take listed: Roster, car: Size, passengers: [Size]) -> Roster {
  names = passengers.map(who => listed.members[who].name)
  listed.carpools[car].passengers = names
  listed
}

pub fn with_language(take listed: Roster, who: Size, language: Language) -> Roster {
  listed.members[who].language = language
  listed
}

pub fn with_earliest(take listed: Roster, who: Size, clock: Str) -> Roster {
  listed.members[who].earliest = time_of_day(clock)
  listed
}

pub fn with_day_off(take listed: Roster, who: Size, day: Str = "2027-03-01") -> Roster {
  listed.members[who].days_off.dates.push(date(day))
  listed
}

pub fn with_skip(take listed: Roster, members: [Size]) -> Roster {
  for who in members { listed.members[who].if_missing = :skip }
  listed
}

pub fn with_guests(take listed: Roster, members: [Size], days: [Str] = ["2027-03-01"]) -> Roster {
  for who in members { listed.members[who].guest_dates = days.map(day => date(day)) }
  listed
}

// Park has two seats, for Grace and two guests.
pub fn overfull_on(day: Str) -> Roster { with_guests(example, [park, grace], [day]) }

// Returns the example with Lee's street mistyped, which is refused with the message `slip`.
pub fn with_a_slip() -> Roster {
  var listed = copy example
  listed.members[lee].place = "Oak St"
  listed
}

pub const slip = "no roads lead from Oak St to church"

// Returns the example's file with `value`, which is JSON, at `path`. This is for what a Roster
// can't hold, and for how its fields are spelled.
pub fn file_with(path: [Str], value: Str) -> Text {
  var tree = json.decode<json.Tree>(example_file)
  expect tree.put_at(path, json.decode<json.Tree>(value))
  tree.json()
}

pub fn file_with_member(who: Size, field: Str, value: Str) -> Text {
  file_with(["members", "{who}", field], value)
}
