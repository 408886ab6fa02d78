// What members hear and read, in their own language.
import ./area { Area }
import ./morning { Morning, Person }
import ./roster { Language, Member }

pub fn call_script(morning: Morning, area: Area, at: Size, started: Moment) -> Text {
  person = morning.people[at]
  (name, ride) = (person.member.name, describe_ride(morning, area, at, started))
  news = if person.has_unseated_guest {
    "{no_guest_seat(person.member.language)} {ride}"
  } else {
    ride
  }

  keys = describe_keys(
    person.member.language,
    can_snooze: morning.can_snooze(person),
    is_last: not person.wakeup.has_attempts_left(),
  )
  match person.member.language {
    :en => "Good morning, {name}. {news} {keys} Press 3 if you're not coming today."
    :ko => "{name} 님, 새벽기도 모닝콜입니다. {news} {keys} 오늘 못 오시면 3번을 눌러 주세요."
  }
}

table no_guest_seat(language: Language) -> Str {
  :en => "There's no seat for your guest today."
  :ko => "오늘은 동행하시는 분의 자리가 없습니다."
}

table describe_keys(language: Language, can_snooze: Bool, is_last: Bool) -> Str {
  :en | true  | _     => "Press 1 if you're up, or 2 to snooze."
  :en | false | true  => "This is your last call. Press 1 if you're up."
  :en | false | false => "Press 1 if you're up."
  :ko | true  | _     => "일어나셨으면 1번, 잠시 후 다시 받으시려면 2번을 눌러 주세요."
  :ko | false | true  => "마지막 전화입니다. 일어나셨으면 1번을 눌러 주세요."
  :ko | false | false => "일어나셨으면 1번을 눌러 주세요."
}

pub fn text_body(morning: Morning, area: Area, at: Size, started: Moment) -> Text {
  (member, ride) = (morning.people[at].member, describe_ride(morning, area, at, started))
  match member.language {
    :en => "Dawn prayer update for {member.name}: {ride}"
    :ko => "[새벽기도] {member.name} 님, {ride}"
  }
}

fn describe_ride(morning: Morning, area: Area, at: Size, now: Moment) -> Text {
  person = morning.people[at]
  language = person.member.language
  if person.wakeup.has_dropped_out() { return farewell(language) }
  car = person.ride.driver else return describe_route(morning, area, at)
  driver = morning.people[car].member
  (name, clock) = (driver.name, area.clock(person.ride.pickup))
  has_passed = now.round_down(1m) > person.ride.pickup
  ride = match (language, morning.needs_seat(person)) {
    (:en, false) if has_passed =>
      "Your pickup with {name} was at {clock}. " + "Please phone {driver.phone} before you go out."
    (:ko, false) if has_passed => "{name} 님 차량의 탑승 시간({clock})이 지났습니다. "
      + "나가시기 전에 {driver.phone} 번호로 전화해 주세요."
    (:en, false) => "{name} will pick you up at {clock}."
    (:ko, false) => "{name} 님이 {clock}에 모시러 갑니다."
    (:en, true) => "{name} isn't available, so we're looking for another seat. "
      + "Unless we text you a new time, please find your own way."
    (:ko, true) => "{name} 님의 차량 운행이 어려워 다른 자리를 찾고 있습니다. "
      + "새 탑승 시간 문자가 없으면 다른 교통편을 이용해 주세요."
  }

  if not morning.needs_warning(person) { return ride }
  "{ride} {warning_about(driver, language)}"
}

table farewell(language: Language) -> Str {
  :en => "You're marked as not coming today, so we've canceled your calls and any ride."
  :ko => "오늘은 불참으로 처리되어 모닝콜과 차량 배정을 취소했습니다."
}

fn warning_about(driver: Member, language: Language) -> Text {
  match language {
    :en => "We couldn't text {driver.name} about this, so please phone {driver.phone} to check."
    :ko => "{driver.name} 님께 문자가 전달되지 않았습니다. "
      + "{driver.phone} 번호로 전화해 확인해 주세요."
  }
}

// This is for a driver, or for someone who comes alone.
fn describe_route(morning: Morning, area: Area, at: Size) -> Text {
  driver = morning.people[at]
  language = driver.member.language
  if driver.is_silent {
    return match language {
      :en => "We haven't heard that you're up, so we're finding your passengers other seats."
      :ko => "기상 확인이 되지 않아 동승자분들의 다른 자리를 찾고 있습니다."
    }
  }

  clock = area.clock(driver.ride.pickup)
  stops = morning.passengers_of(at)
    .map(passenger => describe_stop(morning, area, morning.people[passenger], language))
    .join(", ")
  route = match language {
    :en if not stops.is_empty() => "Please leave at {clock}, and pick up {stops}."
    :en if driver.ride.seats > 0 => "Please leave at {clock}. You have no passengers."
    :en => "Please leave at {clock}."
    :ko if not stops.is_empty() => "{clock}에 출발해 주세요. 탑승 순서: {stops}."
    :ko if driver.ride.seats > 0 => "{clock}에 출발해 주세요. 동승자는 없습니다."
    :ko => "{clock}에 출발해 주세요."
  }

  route + describe_absences(morning, at, language)
}

// Returns the lists that follow a driver's route, each after a space.
fn describe_absences(morning: Morning, driver: Size, language: Language) -> Text {
  not_coming = morning.people
    .filter(person => person.left_car == some(driver))
    .map(person => address(person.member, language))
  missing = morning.people
    .filter(person => person.is_missing and person.ride.driver == some(driver))
    .map(person => "{address(person.member, language)} ({person.member.phone})")
  match language {
    :en => listed("Not coming", not_coming) + listed("Not confirmed", missing)
    :ko => listed("불참", not_coming) + listed("기상 미확인", missing)
  }
}

fn listed(heading: Str, names: [Text]) -> Text {
  if names.is_empty() { "" } else { " {heading}: {names.join(", ")}." }
}

fn address(member: Member, language: Language) -> Text {
  match language {
    :en => member.name
    :ko => "{member.name} 님"
  }
}

fn describe_stop(morning: Morning, area: Area, passenger: Person, language: Language) -> Text {
  (member, clock) = (passenger.member, area.clock(passenger.ride.pickup))
  match (language, passenger.brings_guest(morning.date)) {
    (:en, false) => "{member.name} at {member.place} at {clock}"
    (:en, true) => "{member.name} and a guest at {member.place} at {clock}"
    (:ko, false) => "{clock} {member.place} {member.name} 님"
    (:ko, true) => "{clock} {member.place} {member.name} 님 외 1명"
  }
}
