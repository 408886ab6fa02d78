// The roster file: the members, their wishes, the carpools and the roads.
import json { Json }
import system
import time

// Everything happens within one morning, so no span is longer than a day.
pub type Minutes = Int where 0 <= it <= 24 * 60
pub type PositiveMinutes = Int where 1 <= it <= 24 * 60
pub type Positive = Int where it >= 1
pub type Name = Text where not it.is_blank(), "can't be blank"
pub type PhoneNumber = Text where is_phone_number(it), "must be + and digits, as in +12135550101"

pub data Roster {
  time_zone: Text,
  arrive_by: time.TimeOfDay,
  lines: Positive,
  days_off: DaysOff = DaysOff {},
  policy: Policy = Policy {},
  roads: List<Road>,
  members: List<Member>,
  carpools: List<Carpool> = [],
}

pub Roster is Json

pub data Policy {
  retry_minutes: PositiveMinutes = 3,
  snooze_minutes: PositiveMinutes = 5,
  // A driver who hasn't confirmed this long before it's time to leave loses their passengers.
  silent_minutes: Minutes = 10,
  // How late a detour may make a car.
  late_minutes: Minutes = 15,
}

pub Policy is Json

pub data Member {
  name: Name,
  phone: PhoneNumber,
  place: Name,
  prep_minutes: Minutes,
  earliest: time.TimeOfDay,
  max_attempts: Positive,
  language: Language = :en,
  days_off: DaysOff = DaysOff {},
  if_missing: IfMissing = :stop,
  guest_dates: List<time.Date> = [],
}

pub Member is Json

pub type Language = en | ko

// What a passenger wants their car to do if they don't answer in time.
pub type IfMissing = stop | skip

// `seats` doesn't count the driver's. The passengers are in the order that they're picked up.
pub data Carpool { driver: Name, seats: Size, passengers: List<Name> = [] }

// A road takes the same time in both directions.
pub data Road { between: (Name, Name), minutes: PositiveMinutes }
pub Road is Json

pub type Weekday = mon | tue | wed | thu | fri | sat | sun
pub data DaysOff { weekdays: List<Weekday> = [], dates: List<time.Date> = [] }

// Why a roster can't be read or used. The message is for whoever keeps the roster.
pub data Invalid { message: Text, is_missing: Bool = false }

pub Invalid is Shown {
  fn text(self) -> LogLine { system.unquoted_line(@message) }
}

fn is_phone_number(text: Str) -> Bool {
  digits = text.strip_prefix("+") else return false
  not digits.is_empty() and digits.bytes.all(byte => byte.is_digit())
}

table weekday_number(weekday: Weekday) -> Int {
  :mon => 1
  :tue => 2
  :wed => 3
  :thu => 4
  :fri => 5
  :sat => 6
  :sun => 7
}

pub fn DaysOff.has(self, date: time.Date) -> Bool {
  claim result == (@dates.has(date) or any day in @weekdays { Int(day) + 1 == date.weekday() })

  @dates.has(date) or @weekdays.any(weekday => weekday_number(weekday) == date.weekday())
}

pub fn Roster.is_day_off(self, member: Member, date: time.Date) -> Bool {
  @days_off.has(date) or member.days_off.has(date)
}

pub fn Roster.position_of(self, name: Str) -> Size {
  @members.find_where(member => member.name == name) else panic("carpools only name members")
}

// A name stands for one member, who drives at most one car and is then nobody's passenger.
pub spec fn Roster.is_unambiguous(self) -> Bool {
  @has_unique_names() and has_distinct_drivers(@carpools)
}

spec fn Roster.has_unique_names(self) -> Bool {
  every at, member in @members {
    every earlier in @members[..at] { earlier.name != member.name }
  }
}

spec fn has_distinct_drivers(carpools: [Carpool]) -> Bool {
  every at, carpool in carpools {
    every other_at, other in carpools {
      (other_at == at or other.driver != carpool.driver)
        and not other.passengers.has(carpool.driver)
    }
  }
}

// An unknown field is refused, since a misspelled `days_off` would wake someone on their day off.
pub fn parse(source: [u8]) -> Roster {
  claim if succeeds { result.is_unambiguous() }

  roster = json.decode_strict<Roster>(source) catch e { fail Invalid { message: "{e}" } }
  roster.check_carpools(roster.unique_names())
  roster
}

fn Roster.unique_names(self) -> Set<Text> {
  claim if succeeds { @has_unique_names() }

  var names = Set<Text>()
  for member in @members {
    if not names.add(member.name) {
      fail Invalid { message: "two members are named {member.name}" }
    }
  }

  names
}

fn Roster.check_carpools(self, members: Set<Text>) {
  claim if succeeds { has_distinct_drivers(@carpools) }

  var seated = Set<Text>()
  for done, carpool in @carpools {
    invariant every earlier in @carpools[..done] {
      seated.has(earlier.driver) and every name in earlier.passengers { seated.has(name) }
    }

    carpool.check(members, edit seated)
  }
}

// Adds the driver and the passengers to `seated`.
fn Carpool.check(self, members: Set<Text>, edit seated: Set<Text>) {
  claim every name in old seated { seated.has(name) }
  claim if succeeds {
    seated.has(@driver) and not (old seated).has(@driver) and every name in @passengers {
      seated.has(name) and not (old seated).has(name) and name != @driver
    }
  }

  if @passengers.size > @seats {
    fail Invalid { message: "{@driver}'s car has more passengers than seats" }
  }

  seat(@driver, members, edit seated)
  for name in @passengers { seat(name, members, edit seated) }
}

fn seat(name: Str, members: Set<Text>, edit seated: Set<Text>) {
  if not members.has(name) {
    fail Invalid { message: "{name} is in a carpool but isn't a member" }
  }

  if not seated.add(name) { fail Invalid { message: "{name} is in the carpools twice" } }
}

pub fn Roster.members_with_unseated_guests(self, date: time.Date) -> Set<Text> {
  Set.of(@carpools.flat_map(carpool => @unseated_by_date(carpool).get(date) else []))
}

// Returns a line for each car and date, from `from` on, that has a guest with no seat.
pub fn Roster.unseated_guest_lines(self, from: time.Date) -> List<Text> {
  @carpools.flat_map(carpool => {
    @unseated_by_date(carpool).keys().filter(date => date >= from).sorted().map(date => {
      "with guest_dates, {carpool.driver}'s car has more passengers than seats on {date}"
    })
  })
}

// For each date on which this car sets out and can't hold every guest, returns the members whose
// guests are unseated. The spare seats go to the driver's guest first, and then in pickup order.
fn Roster.unseated_by_date(self, carpool: Carpool) -> Map<time.Date, List<Text>> {
  driver = @members[@position_of(carpool.driver)]
  passengers = carpool.passengers.map(name => @members[@position_of(name)])
  var unseated = Map<time.Date, List<Text>>()
  for date, hosts in @hosts_by_date([driver] + passengers) {
    if @is_day_off(driver, date) { continue }
    spare = carpool.seats - passengers.count(member => not @is_day_off(member, date))
    if hosts.size > spare { unseated[date] = copy hosts[spare..] }
  }

  unseated
}

fn Roster.hosts_by_date(self, members: [Member]) -> Map<time.Date, List<Text>> {
  var hosts = Map<time.Date, List<Text>>()
  for member in members {
    for date in Set.of(member.guest_dates) {
      if not @is_day_off(member, date) { hosts.get_or_insert(date, []).push(member.name) }
    }
  }

  hosts
}
