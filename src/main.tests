// These tests run the real main on a simulated machine.
import server/scenarios { CommandResult, run_command }
import ./samples { example }

with scenarios

fn with_roster(source: [u8], scene: fn()) {
  scenarios.run(main, autostart: false, files: [("roster.json", source)], scene)
}

test "plan lists who is coming" {
  with_roster(example, () => {
    expect run_command("plan roster.json --date 2027-03-02")
      == CommandResult { stdout: "Kim Minsu\nLee Soonja\nPark Jiho\nJung Hana\n" }
    expect run_command("plan roster.json --date 2027-03-07") == CommandResult {}
    expect run_command("plan x --date 2027-03-02")
      == CommandResult { exit_code: 2, stderr: "dawn-caller: \"x\": no such file or folder\n" }
  })
}
