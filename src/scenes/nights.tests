// How the worker gets from one morning to the next, and which edits it takes up meanwhile.
import server/scenarios { CommandResult, Peers, move_clock, run_command, start_command, wait }
import ../drawn { Few }
import ../fake_phone { FakePhone }
import ../morning { Morning }
import ../roster { DaysOff, Roster }
import ../samples {
  arriving_by, at, date, everyone, example, grace, group_of, kim, slip, with_a_slip, with_day_off,
}
import ./scene {
  black_out, never_answers, run_morning, run_nightly, with_example, with_roster, write_record,
  write_roster,
}

with scenarios
with Peers = FakePhone {}

// ## Night after night

fn with_no_prayer() -> Roster { Roster { ..example, days_off: DaysOff { weekdays: [:mon] } } }

test "no id is used on two mornings, since the service would act on it only once" {
  Peers.answers[kim] = never_answers
  with_example(() => {
    _ = run_command(run_morning)
    monday = Set.of(Peers.calls.keys() + Peers.texts.keys())

    Peers.calls = Map()
    Peers.texts = Map()
    Peers.days_passed = 1
    move_clock(23h + 28m)
    _ = run_command(run_morning)
    expect Peers.calls.size == 6 and Peers.texts.size == 3
    expect not (Peers.calls.keys() + Peers.texts.keys()).any(id => monday.has(id))
  })
}

test "the worker carries on to the next morning" {
  with_example(() => {
    process = start_command(run_nightly)
    for _ in 0..4 { wait(8m) }
    expect process.stdout().ends_with("5 of 5 confirmed\n2027-03-02: first call at 04:33\n")

    Peers.calls = Map()
    Peers.days_passed = 1
    Peers.off = [grace]
    move_clock(23h + 28m)
    for _ in 0..4 { wait(8m) }
    expect process.stdout().contains("2027-03-02: 4 of 4 confirmed\n") and Peers.calls.size == 4
  })
}

test "a day with no prayer has no calls" {
  with_roster(with_no_prayer(), () => {
    expect run_command(run_morning)
      == CommandResult { stdout: "2027-03-01: no calls\n2027-03-01: 0 of 0 confirmed\n" }

    process = start_command(run_nightly)
    wait(1h)
    expect process.stdout() == "2027-03-01: no calls\n2027-03-02: first call at 04:33\n"
    expect Peers.calls.is_empty()
  })
}

test "a day off that's added in the night counts, and a later slip doesn't undo it" {
  Peers.off = [grace]
  with_example(() => {
    process = start_command(run_morning)
    wait(1s)
    write_roster(with_day_off(example, grace))
    wait(1m)
    write_roster(with_a_slip())
    for _ in 0..4 { wait(8m) }
    expect process.exit_code() == 0 and process.stdout().ends_with("4 of 4 confirmed\n")
    expect process.stderr() == "dawn-caller: keeping the last good roster: {slip}\n"
  })
}

// ## Mornings with no calls

const usual_times: List<Text> = ["04:42", "04:33", "04:47", "04:50", "05:00"]

test "mending a roster that had no calls brings them back" {
  // At 03:55, a car may still be out by Kim's earliest time, so he could be texted.
  with_roster(arriving_by(each("03:25", "03:55")), () => {
    move_clock(-150m)
    first = start_command(run_morning)
    expect first.wait_for_exit(1s) == 1 and Peers.calls.is_empty() and Peers.texts.is_empty()
    expect first.stdout().starts_with("2027-03-01: no calls\n2027-03-01: 0 of 5 confirmed\n")

    write_roster(example)
    second = start_command(run_morning)
    wait(1s)
    move_clock(150m)
    expect second.wait_for_exit(1h) == 0
    expect second.stdout().ends_with("\n2027-03-01: 5 of 5 confirmed\n")
    expect everyone.flat_map(who => Peers.times(who)) == usual_times
  })
}

test "the record that an earlier release left of a morning with no calls holds up no call" {
  group = group_of(arriving_by("03:25"))
  var empty = Morning(group, date("2027-03-01"))
  _ = empty.give_up_on_drivers(at("02:00"))
  with_example(() => {
    write_record(group.roster, empty)
    move_clock(-70m)  // That's 03:20, when the recorded morning would still be under way.
    process = start_command(run_morning)
    wait(1s)
    move_clock(70m)
    expect process.wait_for_exit(1h) == 0
    expect everyone.flat_map(who => Peers.times(who)) == usual_times
  })
}

// All but the last of these leave the morning with no calls.
type Mistake = far_too_early | just_too_early | afternoon_calls | no_prayer | no_members | too_late

fn with_mistake(mistake: Mistake) -> Roster {
  match mistake {
    :far_too_early => arriving_by("03:25")
    :just_too_early => arriving_by("03:55")
    :afternoon_calls => {
      var listed = copy example
      for edit member in listed.members { member.earliest = member.earliest.plus(12h) }
      listed
    }
    :no_prayer => with_no_prayer()
    :no_members => Roster { ..example, members: [], carpools: [] }
    :too_late => arriving_by("09:25")
  }
}

data NightRun { mistake: Mistake, is_once: Bool, length: Few }

test "whatever was run before a morning's first call, it goes by the roster as it is by then" (
  runs: [NightRun; 3],
) {
  with_example(() => {
    move_clock(-75m)
    for earlier in runs {
      write_roster(with_mistake(earlier.mistake))
      _ = start_command(if earlier.is_once { run_morning } else { run_nightly })
      for _ in 0..earlier.length.value { wait(8m) }
      wait(1s)
      black_out(24m - 8m * earlier.length.value)
      expect Peers.calls.is_empty() and Peers.texts.is_empty()
    }

    write_roster(example)
    expect run_command(run_morning).stdout.ends_with("\n2027-03-01: 5 of 5 confirmed\n")
    expect everyone.flat_map(who => Peers.times(who)) == usual_times and Peers.texts.is_empty()
  })
}
