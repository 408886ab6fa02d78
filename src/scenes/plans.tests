// What `plan` prints, and which rosters it refuses.
import json
import server/scenarios { CommandResult, Peers, run_command }
import ../drawn { Day, Diary, Few }
import ../fake_phone { FakePhone }
import ../roster { Carpool, DaysOff, Road, Roster }
import ../samples {
  date, everyone, example, example_file, file_with, file_with_member, grace, jung, kim, kims_car,
  lee, overfull_on, park, parks_car, slip, time_of_day, with_a_slip, with_day_off, with_earliest,
  with_guests, with_passengers, with_seats, with_skip,
}
import ./scene { run_morning, with_example, with_file, with_roster }
import ./words { unseated_line }

with scenarios
with Peers = FakePhone {}

fn plan_from(file: [u8], day: Str) -> CommandResult {
  var result = CommandResult {}
  with_file(file, () => result = run_command("plan roster.json --date {day}"))
  result
}

fn plan_for(listed: Roster, day: Str) -> CommandResult { plan_from(json.encode(listed), day) }

// ## Times and days off

test "plan times each call from its carpool" {
  expected = """
    2027-03-01: at church by 05:25
    NAME        CALL   LEAVE  RIDE            NOTE
    Kim Minsu   04:42  05:07  drives
    Lee Soonja  04:33  05:13  with Kim Minsu
    Park Jiho   04:47  05:07  drives
    Grace Choi  04:50  05:15  with Park Jiho  only 25 of 30 minutes to get ready
    Jung Hana   05:00  05:15  alone

    """
  file = each(copy example_file, file_with(["lines"], "1").into_bytes())
  expect plan_from(file, "2027-03-01") == CommandResult { stdout: expected }
}

test "plan goes by the quickest way, even past a direct road or a second one between two places" {
  var listed = copy example
  listed.roads.retain(road => road.between != ("Oak Street", "church"))
  listed.roads.push(Road { between: ("Oak Street", "church"), minutes: 20 })
  listed.roads.push(Road { between: ("Pine Hill", "Harbor View"), minutes: 6 })
  expected = """
    2027-03-01: at church by 05:25
    NAME        CALL   LEAVE  RIDE            NOTE
    Kim Minsu   04:39  05:04  drives
    Lee Soonja  04:30  05:10  with Kim Minsu
    Park Jiho   04:49  05:09  drives
    Grace Choi  04:50  05:15  with Park Jiho  only 25 of 30 minutes to get ready
    Jung Hana   05:00  05:15  alone

    """
  expect plan_for(listed, "2027-03-01") == CommandResult { stdout: expected }
}

test "someone who lives at the church, and needs no time, is still called 5 minutes before" {
  var listed = copy example
  listed.members[jung].place = "church"
  listed.members[jung].prep_minutes = 0
  expected = """
    2027-03-01: at church by 05:25
    NAME        CALL   LEAVE  RIDE            NOTE
    Kim Minsu   04:42  05:07  drives
    Lee Soonja  04:33  05:13  with Kim Minsu
    Park Jiho   04:47  05:07  drives
    Grace Choi  04:50  05:15  with Park Jiho  only 25 of 30 minutes to get ready
    Jung Hana   05:20  05:25  alone

    """
  expect plan_for(listed, "2027-03-01") == CommandResult { stdout: expected }
}

test "plan counts real minutes on the morning that the clocks go forward" {
  // The clocks skip from 02:00 to 03:00, so Grace's 02:30 is taken as 03:30.
  var listed = Roster { ..example, arrive_by: time_of_day("03:10"), days_off: DaysOff {} }
  for who in everyone { listed.members[who].earliest = time_of_day("01:00") }
  listed.members[grace].earliest = time_of_day("02:30")
  expected = """
    2027-03-14: at church by 03:10
    NAME        CALL   LEAVE  RIDE            NOTE
    Kim Minsu   01:27  01:52  drives
    Lee Soonja  01:18  01:58  with Kim Minsu
    Park Jiho   01:32  01:52  drives
    Grace Choi  none   03:00  with Park Jiho  earliest time is too late for a call
    Jung Hana   01:45  03:00  alone

    """
  expect plan_for(listed, "2027-03-14") == CommandResult { stdout: expected }
}

test "plan lines up names in Korean" {
  var listed = copy example
  listed.members[kim].name = "김민수"
  listed.members[lee].name = "이순자"
  listed.carpools[kims_car].driver = "김민수"
  listed.carpools[kims_car].passengers = ["이순자"]
  expected = """
    2027-03-01: at church by 05:25
    NAME        CALL   LEAVE  RIDE            NOTE
    김민수      04:42  05:07  drives
    이순자      04:33  05:13  with 김민수
    Park Jiho   04:47  05:07  drives
    Grace Choi  04:50  05:15  with Park Jiho  only 25 of 30 minutes to get ready
    Jung Hana   05:00  05:15  alone

    """
  expect plan_for(listed, "2027-03-01") == CommandResult { stdout: expected }
}

test "a day off is one member's, even if another shares their phone" {
  (number, prep, call) = each(("+12135550105", 15, "05:00"), ("+12135550104", 35, "04:40"))
  var listed = with_day_off(example, grace)
  listed.members[jung].phone = number
  listed.members[jung].prep_minutes = prep
  expected = """
    2027-03-01: at church by 05:25
    NAME        CALL   LEAVE  RIDE            NOTE
    Kim Minsu   04:42  05:07  drives
    Lee Soonja  04:33  05:13  with Kim Minsu
    Park Jiho   04:47  05:07  alone
    Jung Hana   {call}  05:15  alone

    """
  expect plan_for(listed, "2027-03-01") == CommandResult { stdout: expected }
}

test "plan leaves out whoever has the day off" {
  printed = plan_for(example, each("2027-03-02", "2027-03-06")).stdout
  expect not printed.contains("Grace") and printed.contains("Park Jiho   04:47  05:07  alone")
}

test "plan says when there's no prayer" {
  expect plan_for(example, "2027-03-07")
    == CommandResult { stdout: "2027-03-07: nobody is coming\n" }
}

test "plan shows a passenger whose driver has the day off" {
  var listed = copy example
  listed.members[kim].days_off.weekdays = [:mon]
  printed = plan_for(listed, "2027-03-01").stdout
  expect not printed.contains("Kim") and printed.contains("Lee Soonja  04:33  05:13  needs a seat")
}

test "plan notes an earliest time that defeats the call" {
  (earliest, note) = each(("05:20", "after it's time to leave"), ("05:25", "too late for a call"))
  expect plan_for(with_earliest(example, grace, earliest), "2027-03-01").stdout.contains(note)
}

// ## Skipping

test "plan notes each passenger who's skipped if missing, after any other note" {
  expected = """
    2027-03-01: at church by 05:25
    NAME        CALL   LEAVE  RIDE            NOTE
    Kim Minsu   04:42  05:07  drives
    Lee Soonja  04:33  05:13  with Kim Minsu  skipped if missing
    Park Jiho   04:47  05:07  drives
    Grace Choi  04:50  05:15  with Park Jiho  only 25 of 30 minutes to get ready; skipped if missing
    Jung Hana   05:00  05:15  alone

    """
  expect plan_for(with_skip(example, [lee, grace]), "2027-03-01")
    == CommandResult { stdout: expected }
}

test "plan has no note for stop, or for a driver or someone who comes alone" {
  var listed = with_skip(example, [kim, jung])
  listed.members[lee].if_missing = :stop
  expect plan_for(listed, "2027-03-01") == plan_for(example, "2027-03-01")
}

test "plan notes skip for a passenger who needs a seat" {
  var listed = copy example
  listed.members[kim].days_off.weekdays = [:tue]
  expected = """
    2027-03-02: at church by 05:25
    NAME        CALL   LEAVE  RIDE          NOTE
    Lee Soonja  04:33  05:13  needs a seat  skipped if missing
    Park Jiho   04:47  05:07  alone
    Jung Hana   05:00  05:15  alone

    """
  expect plan_for(with_skip(listed, [lee, grace]), "2027-03-02")
    == CommandResult { stdout: expected }
}

test "plan doesn't note skip for a passenger who won't be called" {
  listed = with_earliest(with_earliest(example, lee, "05:20"), grace, "05:25")
  expected = """
    2027-03-01: at church by 05:25
    NAME        CALL   LEAVE  RIDE            NOTE
    Kim Minsu   04:42  05:07  drives
    Lee Soonja  05:20  05:13  with Kim Minsu  earliest time is after it's time to leave; skipped if missing
    Park Jiho   04:47  05:07  drives
    Grace Choi  none   05:15  with Park Jiho  earliest time is too late for a call
    Jung Hana   05:00  05:15  alone

    """
  expect plan_for(with_skip(listed, [lee, grace]), "2027-03-01")
    == CommandResult { stdout: expected }
}

// ## Guests

test "plan notes who brings a guest" {
  expected = """
    2027-03-01: at church by 05:25
    NAME        CALL   LEAVE  RIDE            NOTE
    Kim Minsu   04:42  05:07  drives
    Lee Soonja  04:33  05:13  with Kim Minsu  brings a guest
    Park Jiho   04:47  05:07  drives
    Grace Choi  04:50  05:15  with Park Jiho  only 25 of 30 minutes to get ready
    Jung Hana   05:00  05:15  alone

    """
  expect plan_for(with_guests(example, [lee], ["2027-03-01", "2027-03-02"]), "2027-03-01")
    == CommandResult { stdout: expected }
}

test "plan notes a guest last, and only on their date" {
  var listed = with_guests(with_skip(example, [grace]), [grace])
  listed = with_guests(listed, [lee], ["2027-03-02"])
  listed = with_guests(listed, [jung], [])
  expected = """
    2027-03-01: at church by 05:25
    NAME        CALL   LEAVE  RIDE            NOTE
    Kim Minsu   04:42  05:07  drives
    Lee Soonja  04:33  05:13  with Kim Minsu
    Park Jiho   04:47  05:07  drives
    Grace Choi  04:50  05:15  with Park Jiho  only 25 of 30 minutes to get ready; skipped if missing; brings a guest
    Jung Hana   05:00  05:15  alone

    """
  expect plan_for(listed, "2027-03-01") == CommandResult { stdout: expected }
}

test "plan notes one guest for a date that's listed twice, and one whose member won't be called" {
  var listed = with_earliest(example, jung, "05:30")
  listed = with_guests(listed, [kim], ["2027-03-01", "2027-03-01"])
  listed = with_guests(listed, [jung])
  expected = """
    2027-03-01: at church by 05:25
    NAME        CALL   LEAVE  RIDE            NOTE
    Kim Minsu   04:42  05:07  drives          brings a guest
    Lee Soonja  04:33  05:13  with Kim Minsu
    Park Jiho   04:47  05:07  drives
    Grace Choi  04:50  05:15  with Park Jiho  only 25 of 30 minutes to get ready
    Jung Hana   none   05:15  alone           earliest time is too late for a call; brings a guest

    """
  expect plan_for(listed, "2027-03-01") == CommandResult { stdout: expected }
}

test "the guest of a member with the day off doesn't come" {
  listed = with_guests(example, [park, grace], ["2027-03-02"])
  expected = """
    2027-03-02: at church by 05:25
    NAME        CALL   LEAVE  RIDE            NOTE
    Kim Minsu   04:42  05:07  drives
    Lee Soonja  04:33  05:13  with Kim Minsu
    Park Jiho   04:47  05:07  alone           brings a guest
    Jung Hana   05:00  05:15  alone

    """
  expect plan_for(with_guests(listed, [lee]), "2027-03-02") == CommandResult { stdout: expected }
}

// ## Guests who don't fit

test "plan logs a guest who won't fit on a later morning, and plans this one as usual" {
  day = each("2027-03-03", "2027-06-01", "9999-12-31")
  usual = plan_for(example, "2027-03-01")
  expect plan_for(overfull_on(day), "2027-03-01")
    == CommandResult { ..usual, stderr: unseated_line("Park Jiho", day) }
}

test "the last seat goes to the driver's guest" {
  expected = """
    2027-06-01: at church by 05:25
    NAME        CALL   LEAVE  RIDE            NOTE
    Kim Minsu   04:42  05:07  drives
    Lee Soonja  04:33  05:13  with Kim Minsu  brings a guest
    Park Jiho   04:47  05:07  drives          brings a guest
    Grace Choi  04:50  05:15  with Park Jiho  only 25 of 30 minutes to get ready; no seat for a guest
    Jung Hana   05:00  05:15  alone

    """
  listed = with_guests(overfull_on("2027-06-01"), [lee], ["2027-06-01"])
  expect plan_for(listed, "2027-06-01")
    == CommandResult { stdout: expected, stderr: unseated_line("Park Jiho", "2027-06-01") }
}

test "passengers' guests get seats in the carpool's order" {
  expected = """
    2027-03-01: at church by 05:25
    NAME        CALL   LEAVE  RIDE            NOTE
    Kim Minsu   04:32  04:57  drives
    Jung Hana   04:53  05:08  with Kim Minsu  brings a guest
    Lee Soonja  04:33  05:13  with Kim Minsu  no seat for a guest
    Park Jiho   04:47  05:07  drives
    Grace Choi  04:50  05:15  with Park Jiho  only 25 of 30 minutes to get ready

    """
  listed = with_passengers(example, kims_car, [jung, lee])
  expect plan_for(with_guests(listed, [lee, jung]), "2027-03-01")
    == CommandResult { stdout: expected, stderr: unseated_line("Kim Minsu", "2027-03-01") }
}

test "a carpool with no seats has none for its driver's guest" {
  expected = """
    2027-03-01: at church by 05:25
    NAME        CALL   LEAVE  RIDE            NOTE
    Kim Minsu   04:42  05:07  drives
    Lee Soonja  04:33  05:13  with Kim Minsu
    Park Jiho   04:47  05:07  drives
    Grace Choi  04:50  05:15  with Park Jiho  only 25 of 30 minutes to get ready
    Jung Hana   05:00  05:15  alone           no seat for a guest

    """
  var listed = copy example
  listed.carpools.insert(0, Carpool { driver: "Jung Hana", seats: 0 })
  expect plan_for(with_guests(listed, [jung]), "2027-03-01")
    == CommandResult { stdout: expected, stderr: unseated_line("Jung Hana", "2027-03-01") }
}

test "a guest can have the seat of a passenger with the day off" {
  listed = with_guests(with_passengers(example, parks_car, [grace, jung]), [jung], ["2027-03-02"])
  expected = """
    2027-03-02: at church by 05:25
    NAME        CALL   LEAVE  RIDE            NOTE
    Kim Minsu   04:42  05:07  drives
    Lee Soonja  04:33  05:13  with Kim Minsu
    Park Jiho   04:47  05:07  drives
    Jung Hana   05:00  05:15  with Park Jiho  brings a guest

    """
  expect plan_for(listed, "2027-03-02") == CommandResult { stdout: expected }
}

test "guests can't overfill a car on a day with no prayer" {
  expect plan_for(overfull_on("2027-03-07"), "2027-03-07")
    == CommandResult { stdout: "2027-03-07: nobody is coming\n" }
}

test "a passenger whose driver is off keeps their guest, however small that car is" {
  expected = """
    2027-03-01: at church by 05:25
    NAME        CALL   LEAVE  RIDE            NOTE
    Lee Soonja  04:33  05:13  needs a seat    brings a guest
    Park Jiho   04:47  05:07  drives
    Grace Choi  04:50  05:15  with Park Jiho  only 25 of 30 minutes to get ready
    Jung Hana   05:00  05:15  alone

    """
  listed = with_seats(with_day_off(with_guests(example, [lee]), kim), kims_car, 1)
  expect plan_for(listed, "2027-03-01") == CommandResult { stdout: expected }
}

test "guests who have come and gone aren't logged" {
  expect plan_for(overfull_on("2027-03-03"), "2027-03-04") == plan_for(example, "2027-03-04")
  with_roster(overfull_on("2027-02-26"), () => {
    expect run_command("plan roster.json --date 2027-02-26").stderr
      == unseated_line("Park Jiho", "2027-02-26")
    result = run_command(run_morning)
    expect result.stderr == "" and result.stdout.ends_with("2027-03-01: 5 of 5 confirmed\n")
  })
}

// Seats a car's members, and then their guests one by one. Returns those whose guests are left
// over.
fn left_over(diaries: [Diary], car: [Size], seats: Int, day: Int) -> List<Size> {
  if diaries[car[0]].is_off[day] { return [] }
  coming = car.filter(who => not diaries[who].is_off[day])
  var aboard = coming.size - 1, hosts = List<Size>()
  for who in coming.filter(member => diaries[member].has_guest[day]) {
    if aboard < seats { aboard += 1 } else { hosts.push(who) }
  }

  hosts
}

test "guests change nothing in a plan but their own notes, and a line for each overfull car" (
  diaries: [Diary; 5],
  spare: [Few; 2],
  day: Day,
) {
  days = date("2027-03-01").through(date("2027-03-03"))
  cars: List<List<Size>> = [[kim, jung, lee], [park, grace]]
  var listed = copy example
  names = listed.members.map(member => member.name)
  listed.carpools = List.filled_by(2, n => Carpool {
    driver: names[cars[n][0]],
    seats: cars[n].size - 1 + spare[n].value,
    passengers: cars[n][1..].map(who => names[who]),
  })

  for who, diary in diaries {
    listed.members[who].days_off.dates = days.filter(other => diary.is_off[other.weekday() - 1])
  }

  usual = plan_for(listed, "{days[day]}").stdout.lines().map(line => "{line}")
  for who, diary in diaries {
    listed.members[who].guest_dates =
      days.reversed().filter(other => diary.has_guest[other.weekday() - 1])
  }

  var logged = "", unseated = List<Size>()
  for n, carpool in listed.carpools {
    unseated.append(left_over(diaries, cars[n], carpool.seats, day))
    for later in day..3 {
      if left_over(diaries, cars[n], carpool.seats, later).is_empty() { continue }
      logged.add(unseated_line(carpool.driver, "{days[later]}"))
    }
  }

  result = plan_for(listed, "{days[day]}")
  expect result.exit_code == 0 and result.stderr == logged
  expect result.stdout.lines().size == usual.size
  for row, line in result.stdout.lines() {
    rest = line.strip_prefix(usual[row]) else panic("\"{line}\" has changed")
    note = match names.find_where(name => line.starts_with(name)) {
      some(who) if unseated.has(who) => "no seat for a guest"
      some(who) if diaries[who].has_guest[day] => "brings a guest"
      else => ""
    }

    expect rest.trim_prefix(";").trim() == note
  }
}

// ## Rosters that are refused

test "a misspelled days_off is refused, and not passed over" {
  days = `{"weekdays": ["sat"], "dates": ["2027-03-02"]}`
  result = plan_from(file_with_member(grace, "day_off", days), "2027-03-02")
  expect result.exit_code == 2 and result.stdout == "" and result.stderr.contains("day_off")
}

test "a passenger who's in two carpools is refused" {
  expect plan_for(with_passengers(example, parks_car, [grace, lee]), "2027-03-01")
    == CommandResult { exit_code: 2, stderr: "dawn-caller: Lee Soonja is in the carpools twice\n" }
}

test "any other if_missing is refused" {
  result = plan_from(file_with_member(lee, "if_missing", `"wait"`), "2027-03-01")
  expect result.exit_code == 2 and result.stdout == "" and result.stderr.contains("if_missing")
}

test "a member who can't reach the church is refused" {
  expect plan_for(with_a_slip(), "2027-03-01")
    == CommandResult { exit_code: 2, stderr: "dawn-caller: {slip}\n" }
}

test "a missing roster is reported" {
  with_example(() => {
    expect run_command("plan x --date 2027-03-02")
      == CommandResult { exit_code: 2, stderr: "dawn-caller: \"x\": no such file or folder\n" }
  })
}

test "guest_dates that aren't a list of dates are refused" {
  value = each(`["2027-02-30"]`, `"2027-03-01"`)
  result = plan_from(file_with_member(lee, "guest_dates", value), "2027-03-01")
  expect result.exit_code == 2 and result.stdout == "" and result.stderr.contains("guest_dates")
}

test "a car that's too small for its members is still refused" {
  expect plan_for(with_seats(example, parks_car, 0), "2027-03-01") == CommandResult {
    exit_code: 2,
    stderr: "dawn-caller: Park Jiho's car has more passengers than seats\n",
  }
}
