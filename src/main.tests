// These tests run the real main on a simulated machine.
import server/scenarios { CommandResult, run_command }
import ./samples { example, example_with }

with scenarios

fn with_roster(source: [u8], scene: fn()) {
  scenarios.run(main, autostart: false, files: [("roster.json", source)], scene)
}

fn plan(source: [u8], date: Str) -> CommandResult {
  var result = CommandResult {}
  with_roster(source, () => result = run_command("plan roster.json --date {date}"))
  result
}

test "plan times each call from its carpool" {
  expected = """
    2027-03-01: at church by 05:25
    NAME        CALL   LEAVE  RIDE            NOTE
    Kim Minsu   04:42  05:07  drives
    Lee Soonja  04:33  05:13  with Kim Minsu
    Park Jiho   04:47  05:07  drives
    Grace Choi  04:50  05:15  with Park Jiho  only 25 of 30 minutes to get ready
    Jung Hana   05:00  05:15  alone

    """
  expect plan(example, "2027-03-01") == CommandResult { stdout: expected }
}

test "plan leaves out whoever has the day off" {
  printed = plan(example, each("2027-03-02", "2027-03-06")).stdout
  expect not printed.contains("Grace") and printed.contains("Park Jiho   04:47  05:07  alone")
}

test "plan says when there's no prayer" {
  expect plan(example, "2027-03-07") == CommandResult { stdout: "2027-03-07: nobody is coming\n" }
}

test "plan shows a passenger whose driver has the day off" {
  source =
    example_with(`"prep_minutes": 25,`, `"prep_minutes": 25, "days_off": {"weekdays": ["mon"]},`)
  printed = plan(source, "2027-03-01").stdout
  expect not printed.contains("Kim") and printed.contains("Lee Soonja  04:33  05:13  needs a seat")
}

test "plan warns of an earliest time that defeats the call" {
  (earliest, warning) =
    each(("05:20", "after it's time to leave"), ("05:25", "too late for a call"))
  expect plan(example_with("04:50", earliest), "2027-03-01").stdout.contains(warning)
}

test "a member who can't reach the church is refused" {
  expect plan(example_with(`"place": "Oak Street"`, `"place": "Oak St"`), "2027-03-01")
    == CommandResult { exit_code: 2, stderr: "dawn-caller: no roads lead from Oak St to church\n" }
}

test "a missing roster is reported" {
  with_roster(example, () => {
    expect run_command("plan x --date 2027-03-02")
      == CommandResult { exit_code: 2, stderr: "dawn-caller: \"x\": no such file or folder\n" }
  })
}
