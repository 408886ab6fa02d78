// A scene runs the real main on a simulated machine, against a fake phone service. These set one
// up, and are the steps that scenes of more than one subject take.
import json { Json }
import server/scenarios {
  Peers, main_host, move_clock, peer_address, power_loss, read_file, start_command, wait,
  write_file,
}
import ../fake_phone { Answer, FakePhone }
import ../main
import ../morning { Morning, Person }
import ../roster { Road, Roster }
import ../samples { example_file, kim }

with scenarios
with Peers = FakePhone {}

pub const run_morning = "run roster.json --state state --once"
pub const run_nightly = "run roster.json --state state"

// The scene begins at 04:30 on Monday 2027-03-01, just before the example's first call.
pub fn with_file(source: [u8], scene: fn()) {
  settings: [Str] = ["PHONE_URL={peer_address("phone")}", "PHONE_TOKEN=placeholder-token"]
  scenarios.run(
    main.main,
    autostart: false,
    settings: settings,
    files: [("roster.json", source)],
    () => {
      move_clock(3h + 30m)
      scene()
    },
  )
}

pub fn with_example(scene: fn()) { with_file(example_file, scene) }
pub fn with_roster(listed: Roster, scene: fn()) { with_file(json.encode(listed), scene) }
pub fn write_roster(listed: Roster) { write_file("roster.json", json.encode(listed)) }

// A morning's file in the state folder. It's described again here, and not taken from records.stet,
// so that a change to what's saved is noticed.
data SavedFile is Json { time_zone: Text, roads: List<Road>, morning: Morning }

pub const mondays_record = "state/2027-03-01.json"

pub fn write_record(listed: Roster, morning: Morning) {
  saved = SavedFile { time_zone: listed.time_zone, roads: listed.roads, morning }
  write_file(mondays_record, json.encode(saved))
}

// Returns Monday's people as they were last saved, or none if that morning has no record.
pub fn recorded_people() -> List<Person>? {
  json.decode<SavedFile>(try read_file(mondays_record)).morning.people
}

// Cuts the power, and leaves it off for this long.
pub fn black_out(duration: Duration) {
  power_loss()
  move_clock(duration)
  main_host().start()
}

// Runs the example until 04:42:20, in the middle of Kim's first call.
pub fn run_until_kim_is_on_the_phone() {
  Peers.call_length = 30s
  _ = start_command(run_morning)
  for _ in 0..2 { wait(6m + 10s) }
  expect Peers.times(kim) == ["04:42"]
}

pub const never_answers: List<Answer> = [:unanswered, :unanswered, :unanswered]
