// These tests run the real main on a simulated machine, against a fake phone service.
import json
import server/scenarios {
  Behavior, CommandResult, PeerResponse, Peers, checkpoint, count_files_containing, main_host,
  move_clock, power_loss, read_file, read_file_bytes, remove_file, run_command, set_disk_fault,
  set_peer, set_peer_behavior, start_command, wait, write_file,
}
import ./drawn {
  DrawnGroup, Few, has_warning, is_stranded, passed_pickup, promised_pickup, recorded_people,
  ride_words, says_guest_has_no_seat, stop_words, tells_ride, unconfirmed_in, warning_words,
}
import ./fake_phone { FakePhone, Wishes }
import ./group { Group }
import ./roster { Roster }
import ./samples { at, date, everyone, grace, kim, lee, park, slip }
import ./scenes/scene {
  black_out, never_answers, run_morning, run_until_kim_is_on_the_phone, with_file,
}
import ./scenes/words { lee_canceled, lee_warned }

const example: [u8] = embed "../examples/roster.json"

// Returns the example roster with one piece of its text replaced.
fn example_with(before: Str, after: Str) -> List<u8> {
  expect example.contains(before)
  example.replace(before, after)
}

// Returns the roster with one more field for each of these members.
fn with_field(source: [u8], names: [Str], added: Str) -> List<u8> {
  var edited = copy source
  for name in names {
    field = `"name": "` + name + `",`
    expect edited.contains(field)
    edited = edited.replace(field, "{field} {added},")
  }

  edited
}

fn with_skip(source: [u8], names: [Str]) -> List<u8> {
  with_field(source, names, `"if_missing": "skip"`)
}

fn with_guests(source: [u8], names: [Str], dates: [Str] = ["2027-03-01"]) -> List<u8> {
  listed = dates.map(day => `"` + day + `"`).join(", ")
  with_field(source, names, `"guest_dates": [` + listed + "]")
}

with scenarios
with Peers = FakePhone {}

fn with_roster(source: [u8], scene: fn()) { with_file(source, scene) }

// ## Calls

test "a missing setting is reported before anything else" {
  scenarios.run(main, autostart: false, () => {
    result = run_command(run_morning)
    expect result.exit_code == 2 and result.stderr.contains("PHONE_URL")
  })
}

// ## Night after night

test "no id is used on two mornings, since the service would act on it only once" {
  Peers.answers[kim] = never_answers
  with_roster(example, () => {
    _ = run_command(run_morning)
    monday = Set.of(Peers.calls.keys() + Peers.texts.keys())

    Peers.calls = Map()
    Peers.texts = Map()
    Peers.days_passed = 1
    move_clock(23h + 28m)
    _ = run_command(run_morning)
    expect Peers.calls.size == 6 and Peers.texts.size == 3
    expect not (Peers.calls.keys() + Peers.texts.keys()).any(id => monday.has(id))
  })
}

test "the worker carries on to the next morning" {
  with_roster(example, () => {
    process = start_command("run roster.json --state state")
    for _ in 0..4 { wait(8m) }
    expect process.stdout().ends_with("5 of 5 confirmed\n2027-03-02: first call at 04:33\n")

    Peers.calls = Map()
    Peers.days_passed = 1
    Peers.off = [grace]
    move_clock(23h + 28m)
    for _ in 0..4 { wait(8m) }
    expect process.stdout().contains("2027-03-02: 4 of 4 confirmed\n") and Peers.calls.size == 4
  })
}

test "a day with no prayer has no calls" {
  with_roster(example_with(`["sun"]`, `["mon"]`), () => {
    expect run_command(run_morning)
      == CommandResult { stdout: "2027-03-01: no calls\n2027-03-01: 0 of 0 confirmed\n" }

    process = start_command("run roster.json --state state")
    wait(1h)
    expect process.stdout() == "2027-03-01: no calls\n2027-03-02: first call at 04:33\n"
    expect Peers.calls.is_empty()
  })
}

test "a day off that's added in the night counts, and a later slip doesn't undo it" {
  Peers.off = [grace]
  with_roster(example, () => {
    process = start_command(run_morning)
    wait(1s)
    write_file("roster.json", example_with("2027-03-02", "2027-03-01"))
    wait(1m)
    write_file("roster.json", example_with("Oak Street\",\n", "Oak St\",\n"))
    for _ in 0..4 { wait(8m) }
    expect process.exit_code() == 0 and process.stdout().ends_with("4 of 4 confirmed\n")
    expect process.stderr()
      == "dawn-caller: keeping the last good roster: no roads lead from Oak St to church\n"
  })
}

// ## Mornings with no calls

const usual_times: List<Text> = ["04:42", "04:33", "04:47", "04:50", "05:00"]

test "mending a roster that had no calls brings them back" {
  // At 03:55, a car may still be out by Kim's earliest time, so he could be texted.
  with_roster(example_with("05:25", each("03:25", "03:55")), () => {
    move_clock(-150m)
    first = start_command(run_morning)
    expect first.wait_for_exit(1s) == 1 and Peers.calls.is_empty() and Peers.texts.is_empty()
    expect first.stdout().starts_with("2027-03-01: no calls\n2027-03-01: 0 of 5 confirmed\n")

    write_file("roster.json", example)
    second = start_command(run_morning)
    wait(1s)
    move_clock(150m)
    expect second.wait_for_exit(1h) == 0
    expect second.stdout().ends_with("\n2027-03-01: 5 of 5 confirmed\n")
    expect everyone.flat_map(who => Peers.times(who)) == usual_times
  })
}

data OldRecord is json.Json { time_zone: Text, roads: List<roster.Road>, morning: Morning }

test "the record that an earlier release left of a morning with no calls holds up no call" {
  group = Group.parse(example_with("05:25", "03:25"))
  var empty = Morning(group, date("2027-03-01"))
  _ = empty.give_up_on_drivers(at("02:00"))
  record = OldRecord {
    time_zone: group.roster.time_zone,
    roads: group.roster.roads,
    morning: empty,
  }

  with_roster(example, () => {
    write_file("state/2027-03-01.json", json.encode(record))
    move_clock(-70m)  // That's 03:20, when the recorded morning would still be under way.
    process = start_command(run_morning)
    wait(1s)
    move_clock(70m)
    expect process.wait_for_exit(1h) == 0
    expect everyone.flat_map(who => Peers.times(who)) == usual_times
  })
}

// All but the last of these leave the morning with no calls.
type Mistake = far_too_early | just_too_early | afternoon_calls | no_prayer | no_members | too_late

fn with_mistake(mistake: Mistake) -> List<u8> {
  match mistake {
    :far_too_early => example_with("05:25", "03:25")
    :just_too_early => example_with("05:25", "03:55")
    :afternoon_calls => example_with(`"earliest": "04`, `"earliest": "16`)
    :no_prayer => example_with(`["sun"]`, `["mon"]`)
    :no_members => {
      copy json.encode(Roster { ..roster.parse(example), members: [], carpools: [] }).bytes
    }
    :too_late => example_with("05:25", "09:25")
  }
}

data NightRun { mistake: Mistake, is_once: Bool, length: Few }

test "whatever was run before a morning's first call, it goes by the roster as it is by then" (
  runs: [NightRun; 3],
) {
  with_roster(example, () => {
    move_clock(-75m)
    for earlier in runs {
      write_file("roster.json", with_mistake(earlier.mistake))
      _ = start_command(if earlier.is_once { run_morning } else { "run roster.json --state state" })
      for _ in 0..earlier.length.value { wait(8m) }
      wait(1s)
      black_out(24m - 8m * earlier.length.value)
      expect Peers.calls.is_empty() and Peers.texts.is_empty()
    }

    write_file("roster.json", example)
    expect run_command(run_morning).stdout.ends_with("\n2027-03-01: 5 of 5 confirmed\n")
    expect everyone.flat_map(who => Peers.times(who)) == usual_times and Peers.texts.is_empty()
  })
}

// ## Restarts and failures

test "a restart picks up the call in progress, and repeats none" {
  Peers.call_length = 1m
  Peers.answers[lee] = [:unanswered, :unanswered, :unanswered, :unanswered]
  with_roster(example, () => {
    first = start_command(run_morning)
    wait(7m + 30s)
    expect Peers.times(lee) == ["04:33", "04:37"] and first.exit_code() is none
    power_loss()
    main_host().start()

    since = checkpoint()
    expect run_command(run_morning).stdout.ends_with("Lee Soonja didn't confirm after 4 calls\n")
    expect Peers.times(lee) == ["04:33", "04:37", "04:41", "04:45"]
    expect not since.outgoing_calls("POST").any(call => call.contains("Lee Soonja/call-1"))
  })
}

test "a call that rang before a restart counts, even if the service is then down" {
  Peers.call_length = 1m
  Peers.answers[grace] = [:unanswered, :unanswered]
  with_roster(example, () => {
    move_clock(19m)
    _ = start_command(run_morning)
    wait(1m + 30s)
    expect Peers.times(grace) == ["04:50"]
    power_loss()
    main_host().start()

    set_peer("phone", each(:down, :status(429)))
    second = start_command(run_morning)
    wait(3m)
    set_peer("phone", :ok)
    for _ in 0..2 { wait(8m) }
    expect Peers.times(grace) == ["04:50", "04:55"]
    expect second.stdout().ends_with("Grace Choi didn't confirm after 2 calls\n")
  })
}

test "a driver who confirmed in time keeps their times, however late the worker learns of it" {
  with_roster(example, () => {
    run_until_kim_is_on_the_phone()
    black_out(32m)
    expect run_command(run_morning).stdout.contains("05:14 Kim Minsu is up\n")
    expect Peers.texts_to(kim).is_empty() and Peers.texts_to(lee).is_empty()
  })
}

test "a snooze that ran out while the worker was down is followed up at once" {
  Peers.answers[kim] = [:snoozed]
  with_roster(example, () => {
    run_until_kim_is_on_the_phone()
    black_out(12m)
    expect run_command(run_morning).exit_code == 0
    expect Peers.times(kim) == ["04:42", "04:54"] and Peers.texts.is_empty()
  })
}

test "a morning that has begun is resumed, whatever the roster has become" {
  edited = each(example_with("05:25", "04:30"), example_with("Oak Street\",\n", "Oak St\",\n"))
  with_roster(example, () => {
    run_until_kim_is_on_the_phone()
    write_file("roster.json", edited)
    black_out(1m)
    process = start_command(run_morning)
    expect process.wait_for_exit(1h) == 0
    expect process.stdout().ends_with("2027-03-01: 5 of 5 confirmed\n")
  })
}

test "a worker that's back just after the time to be at church tells those who are still waiting" {
  with_roster(example, () => {
    _ = start_command(run_morning)
    wait(5m)  // Lee has been told that Kim will come, and Kim hasn't been called.
    black_out(51m)
    process = start_command(each(run_morning, "run roster.json --state state"))
    wait(1m)
    expect Peers.texts_to(lee).last() is some(text) and text.contains("차량 운행이 어려워")
    expect process.stdout().contains("Lee Soonja has no ride\n")
    expect process.stdout().ends_with("2027-03-02: first call at 04:33\n")
    expect Peers.calls.size == 1
  })
}

test "running a finished morning again calls nobody" {
  with_roster(example, () => {
    _ = run_command(run_morning)
    since = checkpoint()
    expect run_command(run_morning) == CommandResult { stdout: "2027-03-01: 5 of 5 confirmed\n" }
    expect since.outgoing_calls("POST").is_empty()
  })
}

test "a second worker is turned away" {
  with_roster(example, () => {
    _ = start_command(run_morning)
    wait(1s)
    expect run_command(run_morning) == CommandResult {
      exit_code: 3,
      stderr: "dawn-caller: another worker is using the state folder\n",
    }
  })
}

test "a call that can't be recorded isn't placed" {
  with_roster(example, () => {
    process = start_command(run_morning)
    wait(1s)
    set_disk_fault(:full)
    wait(5m)
    expect process.exit_code() == 3 and process.stderr().contains("can't record the calls")
    expect Peers.calls.is_empty()
  })
}

test "a damaged record isn't taken for a fresh morning" {
  with_roster(example, () => {
    write_file("state/2027-03-01.json", "[")
    result = run_command(run_morning)
    expect result.exit_code == 3 and result.stderr.contains("the record of 2027-03-01 is damaged")
    expect Peers.calls.is_empty()
  })
}

test "yesterday's damaged record doesn't cost today's calls" {
  with_roster(example, () => {
    write_file("state/2027-02-28.json", "[")
    result = run_command(run_morning)
    expect result.exit_code == 0 and result.stderr.contains("the record of 2027-02-28 is damaged")
  })
}

test "a morning is resumed in a zone whose date isn't UTC's" {
  // It's 04:30 on Tuesday in Seoul, and still Monday in UTC.
  Peers.members = Peers.members.map(member => Wishes { ..member, earliest: member.earliest + 7h })
  with_roster(example_with("America/Los_Angeles", "Asia/Seoul"), () => {
    move_clock(7h)
    _ = start_command(run_morning)
    wait(5m)
    write_file("roster.json", "")
    black_out(1m)
    expect run_command(run_morning).stdout.ends_with("2027-03-02: 4 of 4 confirmed\n")
  })
}

// The fake checks the earliest times, the limits and the lines at every call.
test "whatever fails, the rules hold and everyone is called" {
  set_time_limit(120s)
  Peers.call_length = 1s
  Peers.answers[grace] = [:unanswered, :unanswered]
  with_roster(example, () => {
    move_clock(30m)
    _ = simulate(() => run_command(run_morning))
    _ = run_command(run_morning)
    expect everyone.all(who => not Peers.calls_to(who).is_empty())
  })
}

test "whatever fails, a passenger and their new driver are told the same time" {
  set_time_limit(120s)
  Peers.call_length = 1s
  Peers.answers[kim] = never_answers
  with_roster(example, () => {
    move_clock(27m)
    _ = simulate(() => run_command(run_morning))
    _ = run_command(run_morning)
    expect Peers.texts_to(lee).last() is some(text) and text.contains("Park Jiho 님이 05:20에")
    expect Peers.texts_to(park).last() is some(text) and text.contains("Oak Street at 05:20")
  })
}

test "whatever fails, the passenger of a driver who can't be texted is left with the warning" {
  set_time_limit(120s)
  Peers.call_length = 1s
  Peers.answers[kim] = never_answers
  Peers.refusals[park] = [true]
  with_roster(example, () => {
    move_clock(27m)
    _ = simulate(() => run_command(run_morning))
    _ = run_command(run_morning)
    expect Peers.heard_by(lee).last() is some((_, words)) and has_warning(words)
    expect Peers.texts_to(lee).last() == lee_warned
  })
}

test "whatever fails, those who drop out aren't rung again, and their drivers are told" {
  set_time_limit(120s)
  Peers.call_length = 1s
  Peers.answers[lee] = [:declined]
  Peers.answers[grace] = [:unanswered]
  with_roster(
    with_skip(example_with(`"lines": 2,`, `"lines": 2, "policy": {"retry_minutes": 30},`), [
      "Grace Choi",
    ]),
    () => {
      move_clock(30m)
      _ = simulate(() => run_command(run_morning))
      _ = run_command(run_morning)
      expect Peers.calls_to(lee).size == 1 and Peers.texts_to(lee) == [lee_canceled]
      expect Peers.calls_to(grace).size == 1 and Peers.texts_to(grace).size == 1
      for (driver, name) in [(kim, "Lee Soonja"), (park, "Grace Choi")] {
        expect Peers.heard_by(driver).last() is some((_, words))
          and words.contains("You have no passengers. Not coming: {name}.")
      }
    },
  )
}

// ## The last good roster

fn with_a_slip() -> List<u8> { example_with(`"place": "Oak Street"`, `"place": "Oak St"`) }

test "a restart after a slip goes by the last good roster" {
  Peers.off = [grace]
  with_roster(example, () => {
    _ = start_command(run_morning)
    wait(1s)
    write_file("roster.json", example_with("2027-03-02", "2027-03-01"))
    wait(1m)
    write_file("roster.json", with_a_slip())
    wait(1m)
    black_out(10s)
    result = run_command(run_morning)
    expect result.stderr == "dawn-caller: keeping the last good roster: {slip}\n"
    expect result.exit_code == 0 and result.stdout.ends_with("2027-03-01: 4 of 4 confirmed\n")
    expect Peers.calls.size == 4
  })
}

test "with an empty state folder, a slip stops the worker" {
  with_roster(with_a_slip(), () => {
    expect run_command(run_morning)
      == CommandResult { exit_code: 2, stderr: "dawn-caller: {slip}\n" }
  })
}

const roster_copy = "state/last-good-roster.json"

// Leaves a copy of the roster in the state folder, and no worker running.
fn run_briefly() {
  _ = start_command(run_morning)
  wait(1s)
  black_out(1s)
}

test "a worker that starts from the copy takes up the roster once it's back" {
  Peers.off = [grace]
  with_roster(example, () => {
    run_briefly()
    remove_file("roster.json")
    process = start_command(run_morning)
    wait(1m + 1s)
    mended = example_with("2027-03-02", "2027-03-01")
    write_file("roster.json", mended)
    expect process.wait_for_exit(1h) == 0 and read_file_bytes(roster_copy) == mended
    expect process.stderr()
      == "dawn-caller: keeping the last good roster: \"roster.json\": no such file or folder\n"
  })
}

test "a damaged copy isn't used, and is replaced when the roster is good" {
  with_roster(with_a_slip(), () => {
    write_file(roster_copy, "[")
    result = run_command(run_morning)
    expect result.exit_code == 2 and result.stderr.ends_with("\ndawn-caller: {slip}\n")
    expect result.stderr.contains("dawn-caller: can't use the copy of the roster: ")

    write_file("roster.json", example)
    expect run_command(run_morning).exit_code == 0 and read_file_bytes(roster_copy) == example
  })
}

test "a copy that can't be written stops the worker, and only one that's up to date is left" {
  source = each(copy example, example_with("2027-03-02", "2027-03-01"))
  with_roster(example, () => {
    run_briefly()
    write_file("roster.json", source)
    set_disk_fault(:full)
    result = run_command(run_morning)
    expect result.exit_code == 3 and result.stderr.contains("can't keep a copy of the roster")
    expect (read_file(roster_copy) is not none) == (source == example)
  })
}

test "plan neither writes a copy nor uses one" {
  with_roster(example, () => {
    expect run_command("plan roster.json").exit_code == 0
    expect count_files_containing("+12135550101") == 1
    run_briefly()
    write_file("roster.json", with_a_slip())
    expect run_command("plan roster.json")
      == CommandResult { exit_code: 2, stderr: "dawn-caller: {slip}\n" }
  })
}

type NightStep = edited(Few) | mistyped | removed | minute_passes | restarted | disk_fills_up

// Each version has its first call at a different minute, hours from now.
fn roster_version(version: Few) -> List<u8> { example_with("05:25", "09:2{version.value}") }

test "the worker goes by the newest valid roster that it has read, and never by an older one" (
  steps: [NightStep; 20],
) {
  with_roster(roster_version(:zero), () => {
    var in_file: Few? = Few.zero, newest: Few? = Few.zero
    var process = start_command(run_morning)
    wait(1s)
    for step in steps {
      match step {
        :edited(version) => {
          write_file("roster.json", roster_version(version))
          in_file = version
        }
        :mistyped | :removed => {
          if step is :removed {
            remove_file("roster.json")
          } else {
            write_file("roster.json", with_a_slip())
          }

          in_file = none
        }
        :minute_passes => {
          wait(1m)
          if process.exit_code() is none { newest = in_file else newest }
        }
        :restarted => {
          black_out(1s)
          process = start_command(run_morning)
          wait(1s)
          newest = in_file else newest
          if newest is none { expect process.exit_code() == 2 }
        }
        :disk_fills_up => {
          set_disk_fault(:full, optional: true)
          wait(1m)
          set_disk_fault(:ok, optional: true)

          // An edit that was read and couldn't be kept leaves nothing to go by.
          if newest is not none and in_file is not none and in_file != newest {
            expect process.exit_code() == 3
            newest = none
          }
        }
      }

      if newest is some(version) {
        expect process.exit_code() is none
        expect process.stdout().ends_with("first call at 08:{28 + version.value}\n")
      }
    }
  })
}

// ## Generated mornings

type Mishap = power_cut | service_down | calls_refused | texts_refused | texts_late
type Mishaps = List<(Few, Mishap)> where it.size <= 3

fn serve(group: DrawnGroup, call_length: Few) {
  Peers.members = group.wishes()
  Peers.lines = group.line_count()
  Peers.off = group.off()
  Peers.call_length = 1s + 25s * call_length.value
  for who, member in group.members { Peers.answers[who] = copy member.answers[..] }
}

// Runs the morning to its end, and returns its exit code and its record, unless nothing happened.
// The mishaps are over by 05:22.
fn play(group: DrawnGroup, call_length: Few, mishaps: [(Few, Mishap)]) -> (Int?, Text?) {
  serve(group, call_length)
  var result: (Int?, Text?) = (none, none)
  with_roster(json.encode(group.roster()), () => {
    move_clock(15m)
    var process = start_command(run_morning)
    for (pause, mishap) in mishaps {
      wait(10s + 3m * pause.value)
      match mishap {
        :power_cut => {
          power_loss()
          main_host().start()
          process = start_command(run_morning)
        }
        :service_down => set_peer("phone", :down, optional: true)
        :calls_refused => misbehave("/calls", :status(429))
        :texts_refused => misbehave("/texts", :status(429))
        :texts_late => misbehave("/texts", :late(20s))
      }

      wait(3m)
      set_peer("phone", :ok, optional: true)
    }

    result = (process.wait_for_exit(1h), read_file("state/2027-03-01.json"))
  })

  result
}

fn misbehave(path: Str, response: PeerResponse) {
  set_peer_behavior("phone", Behavior { path, response }, optional: true)
}

// The fake checks the earliest times, the days off, the limits and the lines at every call.
test "the last that each member hears is the ride that they have" (
  group: DrawnGroup,
  call_length: Few,
  mishaps: Mishaps,
) {
  set_time_limit(120s)
  listed = group.roster()
  planned = Morning(Group.parse(json.encode(listed)), date("2027-03-01")).people
  (exit_code, record) = play(group, call_length, mishaps)
  people = if record is some(text) { recorded_people(text) } else { planned }
  for who, person in people {
    heard = Peers.heard_by(who)
    if heard.last() is some((_, words)) {
      expect tells_ride(words, people, who)
    } else if not group.off().has(who) {
      expect ride_words(people, who) == ride_words(planned, who)
    }

    // A call that offers a snooze leaves an attempt and the time for another.
    for number, call in Peers.calls_to(who) {
      if call.say.contains("2 to snooze") or call.say.contains("2번") {
        expect number + 1 < listed.members[who].max_attempts
        expect call.ends + 1m * listed.policy.snooze_minutes < at("05:25")
      }
    }

    expect person.has_unseated_guest == group.has_unseated_guest(who)
    expect Peers.calls_to(who)
      .all(call => says_guest_has_no_seat(call.say) == group.has_unseated_guest(who))

    // A confirmation can be missed while the service is failing, but is never made up.
    has_confirmed = Peers.calls_to(who).any(call => call.answer is :confirmed)
    expect if person.wakeup.is_awake() {
      has_confirmed
    } else {
      not has_confirmed or not mishaps.is_empty()
    }

    // The same goes for declining, which leaves them no seat.
    has_declined = Peers.calls_to(who).any(call => call.answer is :declined)
    expect if person.wakeup.has_declined() {
      has_declined and person.ride.driver is none
    } else {
      not has_declined or not mishaps.is_empty()
    }

    // Nobody hears of a new driver before that driver has confirmed.
    if person.ride.driver is some(driver) and driver != planned[who].ride.driver {
      confirmed = Peers.calls_to(driver).first_where(call => call.answer is :confirmed)
      first = heard.first_where(((_, words)) => words.contains("m{driver} "))
      expect confirmed is some(call) and first is some((told, _)) and call.ends <= told
    }
  }

  coming =
    people.filter(person => not person.wakeup.is_day_off and not person.wakeup.has_declined())
  is_all_well = coming.all(person => person.wakeup.is_awake() and not is_stranded(people, person))
  expect exit_code == if is_all_well { 0 } else { 1 }

  for driver, carpool in listed.carpools {
    aboard = morning.positions_where(people, person => person.ride.driver == some(driver))
    expect aboard.size <= carpool.seats

    // If the driver is off, the car stays at home, and its guests wait for seats with their
    // members.
    if group.off().has(driver) { continue }
    expect aboard.size + group.guests_of([Size(driver)] + aboard) <= carpool.seats
  }
}

test "a passenger is left with a warning just if their driver may not know of their ride" (
  group: DrawnGroup,
  refusals: [[Bool; 3]; 3],
  call_length: Few,
  mishaps: Mishaps,
) {
  set_time_limit(120s)
  for driver, drawn in refusals { Peers.refusals[driver] = copy drawn[..] }
  planned = Morning(Group.parse(json.encode(group.roster())), date("2027-03-01")).people
  (_, some(record)) = play(group, call_length, mishaps) else return
  people = recorded_people(record)
  for who, person in people {
    heard = Peers.heard_by(who).map(told => told.1)
    if person.ride.driver is some(driver)
        and (person.ride != planned[who].ride or people[driver].has_come_back) {
      last = heard.last() else panic("a new ride is told")
      if people[driver].wakeup.is_awake() and Peers.refused_last_text(driver) {
        warning = warning_words(person.member.language, people[driver].member)
        expect tells_ride(last, people, who, rest: " {warning}")
      } else {
        expect tells_ride(last, people, who) and not has_warning(last)
      }
    } else if person.wakeup.has_dropped_out() {
      expect not heard.last_items(1).any(words => has_warning(words))
    } else {
      expect not heard.any(words => has_warning(words))
    }
  }
}

// This goes by what was heard, and not by the rule for warnings. Each driver snoozes until their
// last call and then confirms, so that many are given up on and come back.
test "nobody waits unwarned for a confirmed driver who doesn't expect them then" (
  group: DrawnGroup,
  refusals: [[Bool; 3]; 3],
  call_length: Few,
  mishaps: Mishaps,
) {
  set_time_limit(120s)
  var sleepy = copy group
  for driver, drawn in refusals {
    Peers.refusals[driver] = copy drawn[..]
    sleepy.members[driver].answers = [:snoozed; 4]
    sleepy.members[driver].answers[group.members[driver].attempts.value] = :confirmed
  }

  (_, some(record)) = play(sleepy, call_length, mishaps) else return
  people = recorded_people(record)
  for who, person in people {
    driver = person.ride.driver else continue
    if not people[driver].wakeup.is_awake() { continue }
    (_, route) = Peers.heard_by(driver).last() else panic("they confirmed on a call")
    expect route.contains(stop_words(person, people[driver].member.language))
      or (Peers.heard_by(who).last() is some((_, words)) and has_warning(words))
  }
}

test "a pickup is promised until its minute is over, and only then said to have passed" (
  group: DrawnGroup,
  call_length: Few,
) {
  set_time_limit(120s)
  _ = play(group, call_length, [])
  said = Peers.calls.values().map(call => (call.started, call.say))
  for (arrived, words) in said + Peers.texts.values().map(text => (text.sent, text.body)) {
    // A request reaches the service a moment after it's worded.
    if promised_pickup(words) is some(pickup) { expect arrived < pickup + 1m + 1s }
    if passed_pickup(words) is some(pickup) { expect arrived >= pickup + 1m }
  }
}

test "a passenger is only skipped as they asked, and a confirmed driver knows who's missing" (
  group: DrawnGroup,
  call_length: Few,
  mishaps: Mishaps,
) {
  set_time_limit(120s)
  listed = group.roster()
  (_, some(record)) = play(group, call_length, mishaps) else return
  people = recorded_people(record)
  for who, person in people {
    (member, calls, heard) = (listed.members[who], Peers.calls_to(who), Peers.heard_by(who))
    has_had_every_call = person.wakeup.attempts.size == member.max_attempts
    if person.wakeup.stage is :skipped {
      expect member.if_missing is :skip and person.left_car is not none
      last = calls.last() else panic("they were rung")
      expect last.answer is :unanswered

      // A retry's pause counts from when the outcome is learned, which an outage can delay.
      learned = if mishaps.is_empty() { last.ends + 3s } else { last.started + 2m }
      retry = learned + 1m * listed.policy.retry_minutes
      expect has_had_every_call
        or member.prep_minutes == 0
        or retry >= min(person.ride.pickup, at("05:25"))
    }

    if person.wakeup.has_dropped_out() {
      expect person.ride.driver is none and not person.is_missing
      expect heard.count(((_, words)) => words.contains(ride_words(people, who))) == 1
    } else if person.ride.driver is not none and not person.wakeup.is_awake() {
      expect person.is_missing or not has_had_every_call
    }

    if person.wakeup.is_awake() and heard.last() is some((_, words)) {
      missing = people.filter(other => other.ride.driver == some(who) and other.is_missing)
      expect unconfirmed_in(words)
        == missing.map(other => "{other.member.name} ({other.member.phone})")
    }
  }
}

fn is_count(line: Str) -> Bool {
  line.ends_with(" confirmed") or line.ends_with(" not coming")
}

type RosterEdit = unchanged | earlier_arrival | other_zone | nobody_coming | cut_short

fn edited_roster(listed: Roster, change: RosterEdit) -> Text {
  source = "{json.encode(listed)}"
  match change {
    :unchanged => source
    :earlier_arrival => source.replace("05:25", "04:30")
    :other_zone => source.replace("America/Los_Angeles", "Asia/Seoul")
    :nobody_coming => "{json.encode(Roster { ..listed, members: [], carpools: [] })}"
    :cut_short => source.first_bytes(source.size / 2)
  }
}

test "a morning that has begun is seen through by a worker that's back while a car may be out" (
  group: DrawnGroup,
  call_length: Few,
  runs_for: Few,
  back_at: Few,
  change: RosterEdit,
) {
  set_time_limit(120s)
  serve(group, call_length)
  with_roster(json.encode(group.roster()), () => {
    move_clock(15m)
    first = start_command(run_morning)
    for _ in 0..2 { wait(5s + 3m * runs_for.value) }
    if first.exit_code() is not none or read_file("state/2027-03-01.json") is none { return }

    write_file("roster.json", edited_roster(group.roster(), change))
    since_04_45 = [20m, 35m, 41m, 53m][back_at.value]
    black_out(since_04_45 - 10s - 6m * runs_for.value)
    second = start_command(run_morning)
    for _ in 0..4 { wait(7m) }
    expect second.stdout().lines().any(line => line.starts_with("2027-03-01: ") and is_count(line))

    people = recorded_people(read_file("state/2027-03-01.json") else panic("it was there"))
    for who, person in people {
      if person.ride.driver is some(driver) {
        expect people[driver].wakeup.is_awake() or is_stranded(people, person)
      }

      if Peers.heard_by(who).last() is some((_, words)) { expect tells_ride(words, people, who) }
    }
  })
}
