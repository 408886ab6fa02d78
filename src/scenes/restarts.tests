// What survives a restart, a power cut, a failing disk or a failing phone service.
import server/scenarios {
  CommandResult, Peers, checkpoint, main_host, move_clock, power_loss, run_command, set_disk_fault,
  set_peer, start_command, wait, write_file,
}
import ../drawn { has_warning }
import ../fake_phone { FakePhone, Wishes }
import ../roster { Policy, Roster }
import ../samples {
  arriving_by, everyone, example, grace, kim, lee, park, with_a_slip, with_policy, with_skip,
}
import ./scene {
  black_out, mondays_record, never_answers, run_morning, run_nightly, run_until_kim_is_on_the_phone,
  with_example, with_roster, write_roster,
}
import ./words { lee_canceled, lee_warned }

with scenarios
with Peers = FakePhone {}

// ## Restarts

test "a restart picks up the call in progress, and repeats none" {
  Peers.call_length = 1m
  Peers.answers[lee] = [:unanswered, :unanswered, :unanswered, :unanswered]
  with_example(() => {
    first = start_command(run_morning)
    wait(7m + 30s)
    expect Peers.times(lee) == ["04:33", "04:37"] and first.exit_code() is none
    power_loss()
    main_host().start()

    since = checkpoint()
    expect run_command(run_morning).stdout.ends_with("Lee Soonja didn't confirm after 4 calls\n")
    expect Peers.times(lee) == ["04:33", "04:37", "04:41", "04:45"]
    expect not since.outgoing_calls("POST").any(call => call.contains("Lee Soonja/call-1"))
  })
}

test "a call that rang before a restart counts, even if the service is then down" {
  Peers.call_length = 1m
  Peers.answers[grace] = [:unanswered, :unanswered]
  with_example(() => {
    move_clock(19m)
    _ = start_command(run_morning)
    wait(1m + 30s)
    expect Peers.times(grace) == ["04:50"]
    power_loss()
    main_host().start()

    set_peer("phone", each(:down, :status(429)))
    second = start_command(run_morning)
    wait(3m)
    set_peer("phone", :ok)
    for _ in 0..2 { wait(8m) }
    expect Peers.times(grace) == ["04:50", "04:55"]
    expect second.stdout().ends_with("Grace Choi didn't confirm after 2 calls\n")
  })
}

test "a driver who confirmed in time keeps their times, however late the worker learns of it" {
  with_example(() => {
    run_until_kim_is_on_the_phone()
    black_out(32m)
    expect run_command(run_morning).stdout.contains("05:14 Kim Minsu is up\n")
    expect Peers.texts_to(kim).is_empty() and Peers.texts_to(lee).is_empty()
  })
}

test "a snooze that ran out while the worker was down is followed up at once" {
  Peers.answers[kim] = [:snoozed]
  with_example(() => {
    run_until_kim_is_on_the_phone()
    black_out(12m)
    expect run_command(run_morning).exit_code == 0
    expect Peers.times(kim) == ["04:42", "04:54"] and Peers.texts.is_empty()
  })
}

test "a morning that has begun is resumed, whatever the roster has become" {
  edited = each(arriving_by("04:30"), with_a_slip())
  with_example(() => {
    run_until_kim_is_on_the_phone()
    write_roster(edited)
    black_out(1m)
    process = start_command(run_morning)
    expect process.wait_for_exit(1h) == 0
    expect process.stdout().ends_with("2027-03-01: 5 of 5 confirmed\n")
  })
}

test "a worker that's back just after the time to be at church tells those who are still waiting" {
  with_example(() => {
    _ = start_command(run_morning)
    wait(5m)  // Lee has been told that Kim will come, and Kim hasn't been called.
    black_out(51m)
    process = start_command(each(run_morning, run_nightly))
    wait(1m)
    expect Peers.texts_to(lee).last() is some(text) and text.contains("차량 운행이 어려워")
    expect process.stdout().contains("Lee Soonja has no ride\n")
    expect process.stdout().ends_with("2027-03-02: first call at 04:33\n")
    expect Peers.calls.size == 1
  })
}

test "running a finished morning again calls nobody" {
  with_example(() => {
    _ = run_command(run_morning)
    since = checkpoint()
    expect run_command(run_morning) == CommandResult { stdout: "2027-03-01: 5 of 5 confirmed\n" }
    expect since.outgoing_calls("POST").is_empty()
  })
}

test "a morning is resumed in a zone whose date isn't UTC's" {
  // It's 04:30 on Tuesday in Seoul, and still Monday in UTC.
  Peers.members = Peers.members.map(member => Wishes { ..member, earliest: member.earliest + 7h })
  with_roster(Roster { ..example, time_zone: "Asia/Seoul" }, () => {
    move_clock(7h)
    _ = start_command(run_morning)
    wait(5m)
    write_file("roster.json", "")
    black_out(1m)
    expect run_command(run_morning).stdout.ends_with("2027-03-02: 4 of 4 confirmed\n")
  })
}

// ## The state folder

test "a second worker is turned away" {
  with_example(() => {
    _ = start_command(run_morning)
    wait(1s)
    expect run_command(run_morning) == CommandResult {
      exit_code: 3,
      stderr: "dawn-caller: another worker is using the state folder\n",
    }
  })
}

test "a call that can't be recorded isn't placed" {
  with_example(() => {
    process = start_command(run_morning)
    wait(1s)
    set_disk_fault(:full)
    wait(5m)
    expect process.exit_code() == 3 and process.stderr().contains("can't record the calls")
    expect Peers.calls.is_empty()
  })
}

test "a damaged record isn't taken for a fresh morning" {
  with_example(() => {
    write_file(mondays_record, "[")
    result = run_command(run_morning)
    expect result.exit_code == 3 and result.stderr.contains("the record of 2027-03-01 is damaged")
    expect Peers.calls.is_empty()
  })
}

test "yesterday's damaged record doesn't cost today's calls" {
  with_example(() => {
    write_file("state/2027-02-28.json", "[")
    result = run_command(run_morning)
    expect result.exit_code == 0 and result.stderr.contains("the record of 2027-02-28 is damaged")
  })
}

// ## Any failure

// The fake checks the earliest times, the limits and the lines at every call.
test "whatever fails, the rules hold and everyone is called" {
  set_time_limit(120s)
  Peers.call_length = 1s
  Peers.answers[grace] = [:unanswered, :unanswered]
  with_example(() => {
    move_clock(30m)
    _ = simulate(() => run_command(run_morning))
    _ = run_command(run_morning)
    expect everyone.all(who => not Peers.calls_to(who).is_empty())
  })
}

test "whatever fails, a passenger and their new driver are told the same time" {
  set_time_limit(120s)
  Peers.call_length = 1s
  Peers.answers[kim] = never_answers
  with_example(() => {
    move_clock(27m)
    _ = simulate(() => run_command(run_morning))
    _ = run_command(run_morning)
    expect Peers.texts_to(lee).last() is some(text) and text.contains("Park Jiho 님이 05:20에")
    expect Peers.texts_to(park).last() is some(text) and text.contains("Oak Street at 05:20")
  })
}

test "whatever fails, the passenger of a driver who can't be texted is left with the warning" {
  set_time_limit(120s)
  Peers.call_length = 1s
  Peers.answers[kim] = never_answers
  Peers.refusals[park] = [true]
  with_example(() => {
    move_clock(27m)
    _ = simulate(() => run_command(run_morning))
    _ = run_command(run_morning)
    expect Peers.heard_by(lee).last() is some((_, words)) and has_warning(words)
    expect Peers.texts_to(lee).last() == lee_warned
  })
}

test "whatever fails, those who drop out aren't rung again, and their drivers are told" {
  set_time_limit(120s)
  Peers.call_length = 1s
  Peers.answers[lee] = [:declined]
  Peers.answers[grace] = [:unanswered]
  with_roster(with_skip(with_policy(Policy { retry_minutes: 30 }), [grace]), () => {
    move_clock(30m)
    _ = simulate(() => run_command(run_morning))
    _ = run_command(run_morning)
    expect Peers.calls_to(lee).size == 1 and Peers.texts_to(lee) == [lee_canceled]
    expect Peers.calls_to(grace).size == 1 and Peers.texts_to(grace).size == 1
    for (driver, name) in [(kim, "Lee Soonja"), (park, "Grace Choi")] {
      expect Peers.heard_by(driver).last() is some((_, words))
        and words.contains("You have no passengers. Not coming: {name}.")
    }
  })
}
