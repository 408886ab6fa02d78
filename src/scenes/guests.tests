// Guests on a morning that's run. plans.tests has what `plan` says of them.
import server/scenarios { Peers, move_clock, run_command, start_command, wait }
import ../drawn { says_guest_has_no_seat }
import ../fake_phone { FakePhone }
import ../roster { Language, Roster }
import ../samples {
  example, grace, jung, kim, kims_car, lee, overfull_on, park, parks_car, slip, with_a_slip,
  with_day_off, with_guests, with_language, with_seats, with_skip,
}
import ./scene {
  black_out, never_answers, run_morning, run_nightly, run_until_kim_is_on_the_phone, with_example,
  with_roster, write_roster,
}
import ./words { grace_unconfirmed, lee_moved, to_park, unseated_line, usual_keys }

with scenarios
with Peers = FakePhone {}

// ## Guests who come

fn with_lees_guest() -> Roster { with_guests(example, [lee], ["2027-03-01", "2027-03-02"]) }

test "a driver's call mentions a passenger's guest" {
  with_roster(with_lees_guest(), () => {
    result = run_command(run_morning)
    expect Peers.calls_to(kim).map(call => call.say) == [
      "Good morning, Kim Minsu. Please leave at 05:07, and pick up "
        + "Lee Soonja and a guest at Oak Street at 05:13. {usual_keys}",
    ]
    expect Peers.calls.size == 5 and Peers.texts.is_empty()
    expect result.exit_code == 0 and result.stdout.ends_with("\n2027-03-01: 5 of 5 confirmed\n")
  })
}

test "a guest is moved with their member, and the new driver is told in their own language" {
  (language, news) = each(
    (Language.en, "{to_park}, and pick up Lee Soonja and a guest at Oak Street at 05:20."),
    (
      Language.ko,
      "[새벽기도] Park Jiho 님, 05:07에 출발해 주세요. 탑승 순서: 05:20 Oak Street Lee Soonja 님 외 1명.",
    ),
  )
  Peers.days_passed = 1
  Peers.off = [grace]
  Peers.answers[kim] = [:declined]
  listed = with_language(with_lees_guest(), park, language)
  with_roster(listed, () => {
    move_clock(24h)
    printed = run_command(run_morning).stdout
    expect printed.contains("04:42 Kim Minsu isn't coming\n")
    expect printed.contains("is up\n04:47 Lee Soonja now rides with Park Jiho, at 05:20\n")
    expect Peers.texts_to(park).last() == news
    expect printed.ends_with("\n2027-03-02: 3 of 3 confirmed, 1 not coming\n")
  })
}

test "a member and their guest aren't squeezed into one seat, even after a restart" {
  Peers.answers[kim] = [:declined]
  with_roster(with_lees_guest(), () => {
    run_until_kim_is_on_the_phone()
    write_roster(example)
    black_out(1m)
    result = run_command(run_morning)
    expect result.exit_code == 1 and result.stdout.ends_with("coming\nLee Soonja has no ride\n")
    expect Peers.texts_to(park).is_empty()
  })
}

test "a passenger who drops out frees their guest's seat too, and the list doesn't have the guest" {
  Peers.answers[kim] = [:declined]
  Peers.answers[grace] = [:unanswered, each(:declined, :unanswered)]
  with_roster(with_guests(with_skip(with_lees_guest(), [grace]), [grace]), () => {
    expect run_command(run_morning).stdout.contains("04:53 Lee Soonja now rides with Park Jiho")
    expect Peers.texts_to(park) == [
      "{to_park}, and pick up Lee Soonja and a guest at Oak Street at 05:20. "
        + "Not coming: Grace Choi.",
    ]
  })
}

test "only a passenger's stop mentions a guest" {
  Peers.answers[grace] = never_answers
  with_roster(with_guests(example, [kim, grace, jung]), () => {
    printed = run_command(run_morning).stdout
    expect printed.ends_with(grace_unconfirmed) and not printed.contains("guest")
    expect Peers.calls.all((_, call) => call.say.contains("guest") == (call.who == park))
    expect Peers.texts_to(park) == [
      "{to_park}, and pick up Grace Choi and a guest at Pine Hill at 05:15. "
        + "Not confirmed: Grace Choi (+12135550104).",
    ]
  })
}

// ## Guests who don't fit

const grace_rides = "Park Jiho will pick you up at 05:15. {usual_keys}"

test "everyone is called though a guest doesn't fit, and their member is told on the day" {
  (day, news) = each(("2027-03-01", "There's no seat for your guest today. "), ("2027-06-01", ""))
  with_roster(overfull_on(day), () => {
    result = run_command(run_morning)
    expect result.stderr == unseated_line("Park Jiho", day)
    expect result.exit_code == 0 and result.stdout.ends_with("\n2027-03-01: 5 of 5 confirmed\n")
    expect Peers.calls_to(grace).map(call => call.say)
      == ["Good morning, Grace Choi. {news}{grace_rides}"]
    expect Peers.calls.all((_, call) => call.who == grace or not call.say.contains("guest"))
    expect Peers.calls.size == 5 and Peers.texts.is_empty()
  })
}

test "a guest with no seat stays behind when their member is moved, even after a restart" {
  Peers.answers[kim] = [:declined]
  Peers.answers[lee] = [:snoozed]
  listed = with_seats(with_lees_guest(), kims_car, 1)
  with_roster(with_seats(listed, parks_car, each(2, 3)), () => {
    run_until_kim_is_on_the_phone()
    black_out(1m)
    expect run_command(run_morning).exit_code == 0
    opening =
      "Lee Soonja 님, 새벽기도 모닝콜입니다. 오늘은 동행하시는 분의 자리가 없습니다. Kim Minsu 님이"
    expect Peers.calls_to(lee).map(call => call.say.starts_with(opening)) == [true, true]
    expect Peers.texts_to(lee).last() == lee_moved
    expect Peers.texts_to(park) == [
      "{to_park}, and pick up Grace Choi at Pine Hill at 05:15, Lee Soonja at Oak Street at 05:20.",
    ]
  })
}

test "a guest who doesn't fit holds up no edit, and is logged once for each roster" {
  Peers.off = [grace]
  logged = unseated_line("Park Jiho", "2027-06-01")
  with_example(() => {
    move_clock(-10m)
    process = start_command(run_morning)
    wait(1s)
    write_roster(overfull_on("2027-06-01"))
    wait(5m)
    expect process.stderr() == logged
    write_roster(with_day_off(overfull_on("2027-06-01"), grace))
    expect process.wait_for_exit(1h) == 0 and process.stdout().ends_with("4 of 4 confirmed\n")
    expect process.stderr() == logged + logged
  })
}

test "a roster that's taken up after a morning's calls has no guest logged for that morning" {
  with_example(() => {
    process = start_command(run_nightly)
    for _ in 0..4 { wait(8m) }
    days: [Str] = ["2027-03-01", "2027-03-03"]
    write_roster(with_guests(example, [park, grace], days))
    wait(2m)
    expect process.stderr() == unseated_line("Park Jiho", "2027-03-03")
  })
}

test "an edit that overfills a car with guests costs nobody their call, even after a restart" {
  logged = unseated_line("Park Jiho", "2027-03-01")
  with_example(() => {
    first = start_command(run_morning)
    wait(1s)
    write_roster(overfull_on("2027-03-01"))
    wait(1m)
    expect first.stderr() == logged and first.exit_code() is none

    // The restart goes by the copy.
    write_roster(with_a_slip())
    black_out(10s)
    result = run_command(run_morning)
    expect result.stderr == "{logged}dawn-caller: keeping the last good roster: {slip}\n"
    expect result.stdout.ends_with("2027-03-01: 5 of 5 confirmed\n")
  })
}

test "a clock that's set back to a morning with an overfull car doesn't stop the worker" {
  Peers.days_passed = -3
  with_roster(overfull_on("2027-02-26"), () => {
    process = start_command(run_morning)
    wait(1s)
    move_clock(-72h)
    expect process.wait_for_exit(1h) == 0 and Peers.calls.size == 5
    expect says_guest_has_no_seat(Peers.calls_to(grace)[0].say)
  })
}
