// What members hear and read, in their own language.
import ./area { Area }
import ./morning { Morning, Person }

pub fn call_script(morning: Morning, area: Area, at: Size) -> Text {
  person = morning.people[at]
  (name, ride) = (person.member.name, ride_sentence(morning, area, person))
  can_snooze = person.wakeup.has_attempts_left()
  match (person.member.language, can_snooze) {
    (:en, true) => "Good morning, {name}. {ride} Press 1 if you're up, or 2 to snooze."
    (:en, false) => "Good morning, {name}. {ride} This is your last call. Press 1 if you're up."
    (:ko, true) => "{name} 님, 새벽기도 모닝콜입니다. {ride} 일어나셨으면 1번, 잠시 후 다시 받으시려면 2번을 눌러 주세요."
    (:ko, false) =>
      "{name} 님, 새벽기도 모닝콜입니다. {ride} 마지막 전화입니다. 일어나셨으면 1번을 눌러 주세요."
  }
}

fn ride_sentence(morning: Morning, area: Area, person: Person) -> Text {
  (language, clock) = (person.member.language, area.clock(person.ride.pickup))
  driver = person.ride.driver else return match language {
    :en => "Please leave at {clock}."
    :ko => "{clock}에 출발해 주세요."
  }

  name = morning.people[driver].member.name
  match (language, not morning.needs_seat(person)) {
    (:en, true) => "{name} will pick you up at {clock}."
    (:ko, true) => "{name} 님이 {clock}에 모시러 갑니다."
    (:en, false) => "{name} isn't available, so we're looking for another seat. Unless we text you a new time, please find your own way."
    (:ko, false) => "{name} 님의 차량 운행이 어려워 다른 자리를 찾고 있습니다. 새 탑승 시간 문자가 없으면 다른 교통편을 이용해 주세요."
  }
}
