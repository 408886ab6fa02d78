// Whole mornings with drawn rosters, answers and mishaps. drawn.tests draws the groups.
import json
import server/scenarios {
  Behavior, PeerResponse, Peers, main_host, move_clock, power_loss, set_peer, set_peer_behavior,
  start_command, wait, write_file,
}
import ../drawn {
  DrawnGroup, Few, has_warning, is_stranded, passed_pickup, promised_pickup, ride_words,
  says_guest_has_no_seat, stop_words, tells_ride, unconfirmed_in, warning_words,
}
import ../fake_phone { FakePhone }
import ../morning { Morning, Person, positions_where }
import ../roster { Roster }
import ../samples { at, date, group_of, time_of_day }
import ./scene { black_out, recorded_people, run_morning, with_roster }

with scenarios
with Peers = FakePhone {}

type Mishap = power_cut | service_down | calls_refused | texts_refused | texts_late
type Mishaps = List<(Few, Mishap)> where it.size <= 3

fn serve(group: DrawnGroup, call_length: Few) {
  Peers.members = group.wishes()
  Peers.lines = group.line_count()
  Peers.off = group.off()
  Peers.call_length = 1s + 25s * call_length.value
  for who, member in group.members { Peers.answers[who] = copy member.answers[..] }
}

// Runs the morning to its end, and returns its exit code and its recorded people, unless nothing
// happened. The mishaps are over by 05:22.
fn run_drawn_morning(
  group: DrawnGroup,
  call_length: Few,
  mishaps: [(Few, Mishap)],
) -> (Int?, List<Person>?) {
  serve(group, call_length)
  var result: (Int?, List<Person>?) = (none, none)
  with_roster(group.roster(), () => {
    move_clock(15m)
    var process = start_command(run_morning)
    for (pause, mishap) in mishaps {
      wait(10s + 3m * pause.value)
      match mishap {
        :power_cut => {
          power_loss()
          main_host().start()
          process = start_command(run_morning)
        }
        :service_down => set_peer("phone", :down, optional: true)
        :calls_refused => misbehave("/calls", :status(429))
        :texts_refused => misbehave("/texts", :status(429))
        :texts_late => misbehave("/texts", :late(20s))
      }

      wait(3m)
      set_peer("phone", :ok, optional: true)
    }

    result = (process.wait_for_exit(1h), recorded_people())
  })

  result
}

fn misbehave(path: Str, response: PeerResponse) {
  set_peer_behavior("phone", Behavior { path, response }, optional: true)
}

// The fake checks the earliest times, the days off, the limits and the lines at every call.
test "the last that each member hears is the ride that they have" (
  group: DrawnGroup,
  call_length: Few,
  mishaps: Mishaps,
) {
  set_time_limit(120s)
  listed = group.roster()
  planned = Morning(group_of(listed), date("2027-03-01")).people
  (exit_code, recorded) = run_drawn_morning(group, call_length, mishaps)
  people = recorded else planned
  for who, person in people {
    heard = Peers.heard_by(who)
    if heard.last() is some((_, words)) {
      expect tells_ride(words, people, who)
    } else if not group.off().has(who) {
      expect ride_words(people, who) == ride_words(planned, who)
    }

    // A call that offers a snooze leaves an attempt and the time for another.
    for number, call in Peers.calls_to(who) {
      if call.say.contains("2 to snooze") or call.say.contains("2번") {
        expect number + 1 < listed.members[who].max_attempts
        expect call.ends + 1m * listed.policy.snooze_minutes < at("05:25")
      }
    }

    expect person.has_unseated_guest == group.has_unseated_guest(who)
    expect Peers.calls_to(who)
      .all(call => says_guest_has_no_seat(call.say) == group.has_unseated_guest(who))

    // A confirmation can be missed while the service is failing, but is never made up.
    has_confirmed = Peers.calls_to(who).any(call => call.answer is :confirmed)
    expect if person.wakeup.is_awake() {
      has_confirmed
    } else {
      not has_confirmed or not mishaps.is_empty()
    }

    // The same goes for declining, which leaves them no seat.
    has_declined = Peers.calls_to(who).any(call => call.answer is :declined)
    expect if person.wakeup.has_declined() {
      has_declined and person.ride.driver is none
    } else {
      not has_declined or not mishaps.is_empty()
    }

    // Nobody hears of a new driver before that driver has confirmed.
    if person.ride.driver is some(driver) and driver != planned[who].ride.driver {
      confirmed = Peers.calls_to(driver).first_where(call => call.answer is :confirmed)
      first = heard.first_where(((_, words)) => words.contains("m{driver} "))
      expect confirmed is some(call) and first is some((told, _)) and call.ends <= told
    }
  }

  coming =
    people.filter(person => not person.wakeup.is_day_off and not person.wakeup.has_declined())
  is_all_well = coming.all(person => person.wakeup.is_awake() and not is_stranded(people, person))
  expect exit_code == if is_all_well { 0 } else { 1 }

  for driver, carpool in listed.carpools {
    aboard = positions_where(people, person => person.ride.driver == some(driver))
    expect aboard.size <= carpool.seats

    // If the driver is off, the car stays at home, and its guests wait for seats with their
    // members.
    if group.off().has(driver) { continue }
    expect aboard.size + group.guests_of([Size(driver)] + aboard) <= carpool.seats
  }
}

test "a passenger is left with a warning just if their driver may not know of their ride" (
  group: DrawnGroup,
  refusals: [[Bool; 3]; 3],
  call_length: Few,
  mishaps: Mishaps,
) {
  set_time_limit(120s)
  for driver, drawn in refusals { Peers.refusals[driver] = copy drawn[..] }
  planned = Morning(group_of(group.roster()), date("2027-03-01")).people
  (_, some(people)) = run_drawn_morning(group, call_length, mishaps) else return
  for who, person in people {
    heard = Peers.heard_by(who).map(told => told.1)
    if person.ride.driver is some(driver)
        and (person.ride != planned[who].ride or people[driver].has_come_back) {
      last = heard.last() else panic("a new ride is told")
      if people[driver].wakeup.is_awake() and Peers.refused_last_text(driver) {
        warning = warning_words(person.member.language, people[driver].member)
        expect tells_ride(last, people, who, rest: " {warning}")
      } else {
        expect tells_ride(last, people, who) and not has_warning(last)
      }
    } else if person.wakeup.has_dropped_out() {
      expect not heard.last_items(1).any(words => has_warning(words))
    } else {
      expect not heard.any(words => has_warning(words))
    }
  }
}

// This goes by what was heard, and not by the rule for warnings. Each driver snoozes until their
// last call and then confirms, so that many are given up on and come back.
test "nobody waits unwarned for a confirmed driver who doesn't expect them then" (
  group: DrawnGroup,
  refusals: [[Bool; 3]; 3],
  call_length: Few,
  mishaps: Mishaps,
) {
  set_time_limit(120s)
  var sleepy = copy group
  for driver, drawn in refusals {
    Peers.refusals[driver] = copy drawn[..]
    sleepy.members[driver].answers = [:snoozed; 4]
    sleepy.members[driver].answers[group.members[driver].attempts.value] = :confirmed
  }

  (_, some(people)) = run_drawn_morning(sleepy, call_length, mishaps) else return
  for who, person in people {
    driver = person.ride.driver else continue
    if not people[driver].wakeup.is_awake() { continue }
    (_, route) = Peers.heard_by(driver).last() else panic("they confirmed on a call")
    expect route.contains(stop_words(person, people[driver].member.language))
      or (Peers.heard_by(who).last() is some((_, words)) and has_warning(words))
  }
}

test "a pickup is promised until its minute is over, and only then said to have passed" (
  group: DrawnGroup,
  call_length: Few,
) {
  set_time_limit(120s)
  _ = run_drawn_morning(group, call_length, [])
  said = Peers.calls.values().map(call => (call.started, call.say))
  for (arrived, words) in said + Peers.texts.values().map(text => (text.sent, text.body)) {
    // A request reaches the service a moment after it's worded.
    if promised_pickup(words) is some(pickup) { expect arrived < pickup + 1m + 1s }
    if passed_pickup(words) is some(pickup) { expect arrived >= pickup + 1m }
  }
}

test "a passenger is only skipped as they asked, and a confirmed driver knows who's missing" (
  group: DrawnGroup,
  call_length: Few,
  mishaps: Mishaps,
) {
  set_time_limit(120s)
  listed = group.roster()
  (_, some(people)) = run_drawn_morning(group, call_length, mishaps) else return
  for who, person in people {
    (member, calls, heard) = (listed.members[who], Peers.calls_to(who), Peers.heard_by(who))
    has_had_every_call = person.wakeup.attempts.size == member.max_attempts
    if person.wakeup.stage is :skipped {
      expect member.if_missing is :skip and person.left_car is not none
      last = calls.last() else panic("they were rung")
      expect last.answer is :unanswered

      // A retry's pause counts from when the outcome is learned, which an outage can delay.
      learned = if mishaps.is_empty() { last.ends + 3s } else { last.started + 2m }
      retry = learned + 1m * listed.policy.retry_minutes
      expect has_had_every_call
        or member.prep_minutes == 0
        or retry >= min(person.ride.pickup, at("05:25"))
    }

    if person.wakeup.has_dropped_out() {
      expect person.ride.driver is none and not person.is_missing
      expect heard.count(((_, words)) => words.contains(ride_words(people, who))) == 1
    } else if person.ride.driver is not none and not person.wakeup.is_awake() {
      expect person.is_missing or not has_had_every_call
    }

    if person.wakeup.is_awake() and heard.last() is some((_, words)) {
      missing = people.filter(other => other.ride.driver == some(who) and other.is_missing)
      expect unconfirmed_in(words)
        == missing.map(other => "{other.member.name} ({other.member.phone})")
    }
  }
}

fn is_count(line: Str) -> Bool {
  line.ends_with(" confirmed") or line.ends_with(" not coming")
}

type RosterEdit = unchanged | earlier_arrival | other_zone | nobody_coming | cut_short

fn edited_file(listed: Roster, change: RosterEdit) -> Text {
  whole = json.encode(listed)
  match change {
    :unchanged => whole
    :earlier_arrival => json.encode(Roster { ..listed, arrive_by: time_of_day("04:30") })
    :other_zone => json.encode(Roster { ..listed, time_zone: "Asia/Seoul" })
    :nobody_coming => json.encode(Roster { ..listed, members: [], carpools: [] })
    :cut_short => whole.first_bytes(whole.size / 2)
  }
}

test "a morning that has begun is seen through by a worker that's back while a car may be out" (
  group: DrawnGroup,
  call_length: Few,
  runs_for: Few,
  back_at: Few,
  change: RosterEdit,
) {
  set_time_limit(120s)
  serve(group, call_length)
  with_roster(group.roster(), () => {
    move_clock(15m)
    first = start_command(run_morning)
    for _ in 0..2 { wait(5s + 3m * runs_for.value) }
    if first.exit_code() is not none or recorded_people() is none { return }

    write_file("roster.json", edited_file(group.roster(), change))
    since_04_45 = [20m, 35m, 41m, 53m][back_at.value]
    black_out(since_04_45 - 10s - 6m * runs_for.value)
    second = start_command(run_morning)
    for _ in 0..4 { wait(7m) }
    expect second.stdout().lines().any(line => line.starts_with("2027-03-01: ") and is_count(line))

    people = recorded_people() else panic("it was there")
    for who, person in people {
      if person.ride.driver is some(driver) {
        expect people[driver].wakeup.is_awake() or is_stranded(people, person)
      }

      if Peers.heard_by(who).last() is some((_, words)) { expect tells_ride(words, people, who) }
    }
  })
}
