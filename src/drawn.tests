// Generated groups, and what their members should have heard by the end.
import time
import ./fake_phone { Answer, Wishes }
import ./morning { Person }
import ./roster { Carpool, DaysOff, IfMissing, Language, Member, Minutes, Policy, Roster }
import ./samples { at, date, example }

// The first members drive. Each of the others rides with one of them, or comes alone.
const cars = 3

// These are cases and not numbers, since generated numbers lean toward the ends of their range.
pub table Few | value: Size {
  zero        | 0
  one         | 1
  two         | 2
  three       | 3
}

pub table Place | text: Str {
  maple         | "Maple Court"
  oak           | "Oak Street"
  harbor        | "Harbor View"
  pine          | "Pine Hill"
  church        | "church"
}

pub table Prep | minutes: Minutes {
  instant      | 0
  hurried      | 10
  brisk        | 15
  usual        | 20
  slow         | 30
  leisurely    | 45
}

pub table Earliest | clock: Str {
  at_04_00         | "04:00"
  at_04_25         | "04:25"
  at_04_45         | "04:45"
  at_04_50         | "04:50"
  at_04_55         | "04:55"
  at_05_10         | "05:10"
  at_05_15         | "05:15"
}

// A member's days off and guests from Monday to Wednesday, and one of those days.
pub data Diary { is_off: [Bool; 3], has_guest: [Bool; 3] }
pub type Day = Int where 0 <= it <= 2

pub data DrawnMember {
  place: Place,
  prep: Prep,
  earliest: Earliest,
  attempts: Few,
  days_off: (Few, Bool),
  language: Language,
  if_missing: IfMissing,
  guest_day: Few,
  answers: [Answer; 4],
  car: Few,
  spare_seats: Few,
  allows_for_guests: Bool,  // Their car has a seat for each guest, besides the spare ones.
}

pub data DrawnGroup { members: [DrawnMember; 9], lines: Few, retry: Few, snooze: Few, silent: Few }

fn DrawnMember.is_off(self) -> Bool { @days_off == (:zero, true) }
fn DrawnMember.has_guest(self) -> Bool { @guest_day is :zero }

fn local_time(moment: Moment) -> time.TimeOfDay { time.time_of_day(moment - 8h) }
fn clock(moment: Moment) -> Text { "{local_time(moment)}".first_bytes(5) }

pub fn DrawnGroup.off(self) -> List<Size> { @positions(n => @members[n].is_off()) }

pub fn DrawnGroup.guests_of(self, members: [Size]) -> Int {
  members.count(n => @members[n].has_guest() and not @has_unseated_guest(n))
}

// Returns the driver and then the passengers.
fn DrawnGroup.carpool(self, car: Size) -> List<Size> {
  [car] + @positions(n => n >= cars and @members[n].car.value == car)
}

fn DrawnGroup.seats(self, car: Size) -> Size {
  (driver, listed) = (@members[car], @carpool(car))
  guests = if driver.allows_for_guests { listed.count(n => @members[n].has_guest()) } else { 0 }
  listed.size - 1 + guests + driver.spare_seats.value
}

// Returns whether the members and the guests ahead of this one's have filled their usual car.
pub fn DrawnGroup.has_unseated_guest(self, who: Size) -> Bool {
  car = if who < cars { who } else { @members[who].car.value }
  if car == cars or @members[car].is_off() or @members[who].is_off() { return false }
  coming = @carpool(car).filter(n => not @members[n].is_off())
  guests_ahead = coming.count(n => n < who and @members[n].has_guest())
  @members[who].has_guest() and coming.size - 1 + guests_ahead >= @seats(car)
}

pub fn DrawnGroup.line_count(self) -> Int { max(@lines.value, 1) }

fn DrawnGroup.positions(self, matches: fn(Size) -> Bool) -> List<Size> {
  List.filled_by(@members.size, n => Size(n)).filter(n => matches(n))
}

pub fn DrawnGroup.wishes(self) -> List<Wishes> {
  List.filled_by(@members.size, n => Wishes {
    number: "+{n}",
    earliest: at(@members[n].earliest.clock),
    max_attempts: 1 + @members[n].attempts.value,
  })
}

pub fn DrawnGroup.roster(self) -> Roster {
  wishes = @wishes()
  members = List.filled_by(@members.size, n => Member {
    name: "m{n}",
    phone: wishes[n].number,
    place: @members[n].place.text,
    prep_minutes: @members[n].prep.minutes,
    earliest: local_time(wishes[n].earliest),
    max_attempts: wishes[n].max_attempts,
    language: @members[n].language,
    if_missing: @members[n].if_missing,
    days_off: DaysOff { weekdays: if @members[n].is_off() { [:mon] } else { [] } },
    guest_dates: [date("2027-03-01"), date("2027-02-26")][min(@members[n].guest_day.value, 2)..],
  })

  carpools = List.filled_by(cars, car => Carpool {
    driver: "m{car}",
    seats: @seats(car),
    passengers: @carpool(car)[1..].map(n => "m{n}"),
  })

  policy = Policy {
    retry_minutes: 1 + 2 * @retry.value,
    snooze_minutes: 1 + 5 * @snooze.value,
    silent_minutes: 5 * @silent.value,
  }

  Roster { ..example, lines: @line_count(), policy, members, carpools }
}

pub fn is_stranded(people: [Person], person: Person) -> Bool {
  person.ride.driver is some(driver)
    and (people[driver].is_silent
      or people[driver].wakeup.is_day_off
      or people[driver].wakeup.stage is :declined)
}

// Returns the words that tell this member's ride. They're written out again here, and not taken
// from wording.stet, so that a wrong name or time there is noticed.
pub fn ride_words(people: [Person], who: Size, has_passed: Bool = false) -> Text {
  person = people[who]
  (is_english, pickup) = (person.member.language is :en, clock(person.ride.pickup))
  if person.wakeup.has_dropped_out() {
    return if is_english { "marked as not coming today" } else { "불참으로 처리되어" }
  }

  if person.ride.driver is some(position) {
    (name, phone) = (people[position].member.name, people[position].member.phone)
    return match (is_english, is_stranded(people, person)) {
      (true, false) if has_passed =>
        "Your pickup with {name} was at {pickup}. Please phone {phone} before you go out."
      (false, false) if has_passed => "{name} 님 차량의 탑승 시간({pickup})이 지났습니다. 나가시기 전에 {phone} 번호로 전화해 주세요."
      (true, false) => "{name} will pick you up at {pickup}."
      (false, false) => "{name} 님이 {pickup}에 모시러 갑니다."
      (true, true) => "{name} isn't available"
      (false, true) => "{name} 님의 차량 운행이 어려워"
    }
  }

  if person.is_silent {
    return if is_english {
      "finding your passengers other seats"
    } else {
      "동승자분들의 다른 자리를"
    }
  }

  stops = people
    .filter(other => other.ride.driver == some(who))
    .sorted_by(other => other.ride.pickup)
    .map(other => stop_words(other, person.member.language))
    .join(", ")
  route = match (is_english, stops.is_empty(), person.ride.seats > 0) {
    (true, false, _) => "leave at {pickup}, and pick up {stops}."
    (false, false, _) => "{pickup}에 출발해 주세요. 탑승 순서: {stops}."
    (true, true, true) => "leave at {pickup}. You have no passengers."
    (false, true, true) => "{pickup}에 출발해 주세요. 동승자는 없습니다."
    (true, true, false) => "leave at {pickup}."
    (false, true, false) => "{pickup}에 출발해 주세요."
  }

  route + list_words(people, who)
}

// Returns whether these words tell this member's ride, followed by `rest`. Another test checks when
// a pickup is said to have passed.
pub fn tells_ride(words: Str, people: [Person], who: Size, rest: Str = "") -> Bool {
  words.contains(ride_words(people, who, has_passed: passed_pickup(words) is not none) + rest)
}

pub fn stop_words(passenger: Person, language: Language) -> Text {
  (member, stop) = (passenger.member, clock(passenger.ride.pickup))
  has_guest = member.guest_dates.has(date("2027-03-01")) and not passenger.has_unseated_guest
  match language {
    :en => "{member.name}{if has_guest { " and a guest" } else { "" }} at {member.place} at {stop}"
    :ko => "{stop} {member.place} {member.name} 님{if has_guest { " 외 1명" } else { "" }}"
  }
}

// Returns the lists that follow this driver's route.
fn list_words(people: [Person], who: Size) -> Text {
  is_english = people[who].member.language is :en
  title = if is_english { "" } else { " 님" }
  gone = people
    .filter(other => other.left_car == some(who))
    .map(other => "{other.member.name}{title}")
    .join(", ")
  missing = people
    .filter(other => other.is_missing and other.ride.driver == some(who))
    .map(other => "{other.member.name}{title} ({other.member.phone})")
    .join(", ")
  var words = ""
  if not gone.is_empty() {
    words.add(if is_english { " Not coming: {gone}." } else { " 불참: {gone}." })
  }

  if not missing.is_empty() {
    words.add(if is_english { " Not confirmed: {missing}." } else { " 기상 미확인: {missing}." })
  }

  words
}

pub fn warning_words(language: Language, driver: Member) -> Text {
  (name, phone) = (driver.name, driver.phone)
  match language {
    :en => "We couldn't text {name} about this, so please phone {phone} to check."
    :ko => "{name} 님께 문자가 전달되지 않았습니다. {phone} 번호로 전화해 확인해 주세요."
  }
}

pub fn promised_pickup(words: Str) -> Moment? {
  if words.cut_text("will pick you up at ").1 is some(rest) { return at(rest.first_bytes(5)) }
  (start, some(_)) = words.cut_text("에 모시러 갑니다") else return none
  at(start.last_bytes(5))
}

pub fn passed_pickup(words: Str) -> Moment? {
  rest = words.cut_text(" was at ").1 else words.cut_text("탑승 시간(").1 else return none
  at(rest.first_bytes(5))
}

pub fn says_guest_has_no_seat(words: Str) -> Bool {
  words.contains("no seat for your guest") or words.contains("동행하시는 분의 자리가 없습니다")
}

pub fn has_warning(words: Str) -> Bool {
  words.contains("couldn't text") or words.contains("전달되지 않았습니다")
}

// Returns the names and numbers that these words list as not confirmed.
pub fn unconfirmed_in(words: Str) -> List<Text> {
  list = words.cut_text("Not confirmed: ").1 else words.cut_text("기상 미확인: ").1 else return []
  list.cut('.').0.split_text(", ").map(entry => entry.replace(" 님", ""))
}
