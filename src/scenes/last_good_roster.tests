// The copy of the roster that the worker keeps, and goes by when the roster itself is no good.
import json
import server/scenarios {
  CommandResult, Peers, count_files_containing, read_file, read_file_bytes, remove_file,
  run_command, set_disk_fault, start_command, wait, write_file,
}
import ../drawn { Few }
import ../fake_phone { FakePhone }
import ../roster { Roster }
import ../samples { arriving_by, example, example_file, grace, slip, with_a_slip, with_day_off }
import ./scene { black_out, run_morning, with_example, with_roster, write_roster }

with scenarios
with Peers = FakePhone {}

test "a restart after a slip goes by the last good roster" {
  Peers.off = [grace]
  with_example(() => {
    _ = start_command(run_morning)
    wait(1s)
    write_roster(with_day_off(example, grace))
    wait(1m)
    write_roster(with_a_slip())
    wait(1m)
    black_out(10s)
    result = run_command(run_morning)
    expect result.stderr == "dawn-caller: keeping the last good roster: {slip}\n"
    expect result.exit_code == 0 and result.stdout.ends_with("2027-03-01: 4 of 4 confirmed\n")
    expect Peers.calls.size == 4
  })
}

test "with an empty state folder, a slip stops the worker" {
  with_roster(with_a_slip(), () => {
    expect run_command(run_morning)
      == CommandResult { exit_code: 2, stderr: "dawn-caller: {slip}\n" }
  })
}

const roster_copy = "state/last-good-roster.json"

// Leaves a copy of the roster in the state folder, and no worker running.
fn run_briefly() {
  _ = start_command(run_morning)
  wait(1s)
  black_out(1s)
}

test "a worker that starts from the copy takes up the roster once it's back" {
  Peers.off = [grace]
  with_example(() => {
    run_briefly()
    remove_file("roster.json")
    process = start_command(run_morning)
    wait(1m + 1s)
    mended = json.encode(with_day_off(example, grace)).into_bytes()
    write_file("roster.json", mended)
    expect process.wait_for_exit(1h) == 0 and read_file_bytes(roster_copy) == mended
    expect process.stderr()
      == "dawn-caller: keeping the last good roster: \"roster.json\": no such file or folder\n"
  })
}

test "a damaged copy isn't used, and is replaced when the roster is good" {
  with_roster(with_a_slip(), () => {
    write_file(roster_copy, "[")
    result = run_command(run_morning)
    expect result.exit_code == 2 and result.stderr.ends_with("\ndawn-caller: {slip}\n")
    expect result.stderr.contains("dawn-caller: can't use the copy of the roster: ")

    write_file("roster.json", example_file)
    expect run_command(run_morning).exit_code == 0 and read_file_bytes(roster_copy) == example_file
  })
}

test "a copy that can't be written stops the worker, and only one that's up to date is left" {
  file = each(copy example_file, json.encode(with_day_off(example, grace)).into_bytes())
  with_example(() => {
    run_briefly()
    write_file("roster.json", file)
    set_disk_fault(:full)
    result = run_command(run_morning)
    expect result.exit_code == 3 and result.stderr.contains("can't keep a copy of the roster")
    expect (read_file(roster_copy) is not none) == (file == example_file)
  })
}

test "plan neither writes a copy nor uses one" {
  with_example(() => {
    expect run_command("plan roster.json").exit_code == 0
    expect count_files_containing("+12135550101") == 1
    run_briefly()
    write_roster(with_a_slip())
    expect run_command("plan roster.json")
      == CommandResult { exit_code: 2, stderr: "dawn-caller: {slip}\n" }
  })
}

type NightStep = edited(Few) | mistyped | removed | minute_passes | restarted | disk_fills_up

// Each version has its first call at a different minute, hours from now.
fn roster_version(version: Few) -> Roster { arriving_by("09:2{version.value}") }

test "the worker goes by the newest valid roster that it has read, and never by an older one" (
  steps: [NightStep; 20],
) {
  with_roster(roster_version(:zero), () => {
    var in_file: Few? = Few.zero, newest: Few? = Few.zero
    var process = start_command(run_morning)
    wait(1s)
    for step in steps {
      match step {
        :edited(version) => {
          write_roster(roster_version(version))
          in_file = version
        }
        :mistyped | :removed => {
          if step is :removed { remove_file("roster.json") } else { write_roster(with_a_slip()) }

          in_file = none
        }
        :minute_passes => {
          wait(1m)
          if process.exit_code() is none { newest = in_file else newest }
        }
        :restarted => {
          black_out(1s)
          process = start_command(run_morning)
          wait(1s)
          newest = in_file else newest
          if newest is none { expect process.exit_code() == 2 }
        }
        :disk_fills_up => {
          set_disk_fault(:full, optional: true)
          wait(1m)
          set_disk_fault(:ok, optional: true)

          // An edit that was read and couldn't be kept leaves nothing to go by.
          if newest is not none and in_file is not none and in_file != newest {
            expect process.exit_code() == 3
            newest = none
          }
        }
      }

      if newest is some(version) {
        expect process.exit_code() is none
        expect process.stdout().ends_with("first call at 08:{28 + version.value}\n")
      }
    }
  })
}
