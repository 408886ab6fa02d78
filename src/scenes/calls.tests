// When members are called, and how the calls share the lines and outlast an outage.
import server/scenarios {
  CommandResult, PeerResponse, Peers, move_clock, run_command, set_peer, start_command, wait,
}
import ../fake_phone { Answer, FakePhone }
import ../roster { Policy, Roster }
import ../samples { everyone, example, grace, jung, kim, lee, park, with_day_off, with_policy }
import ./scene { never_answers, run_morning, with_example, with_roster }
import ./words { press_3, usual_keys }

with scenarios
with Peers = FakePhone {}

// ## Times, snoozes and retries

test "everyone is called once, at their own time" {
  with_example(() => {
    expected = """
      2027-03-01: first call at 04:33
      04:33 calling Lee Soonja
      04:33 Lee Soonja is up
      04:42 calling Kim Minsu
      04:42 Kim Minsu is up
      04:47 calling Park Jiho
      04:47 Park Jiho is up
      04:50 calling Grace Choi
      04:50 Grace Choi is up
      05:00 calling Jung Hana
      05:00 Jung Hana is up
      2027-03-01: 5 of 5 confirmed

      """
    expect run_command(run_morning) == CommandResult { stdout: expected }
    expect Peers.calls_to(grace).map(call => call.say)
      == ["Good morning, Grace Choi. Park Jiho will pick you up at 05:15. {usual_keys}"]
    expect Peers.calls_to(lee)[0].say.contains("Kim Minsu 님이 05:13에 모시러 갑니다.")
    expect Peers.calls_to(kim)[0].say
      .contains("Please leave at 05:07, and pick up Lee Soonja at Oak Street at 05:13.")
  })
}

test "snoozes and retries go on until a confirmation or the limit" {
  Peers.answers[lee] = [:snoozed, :unanswered]
  Peers.answers[grace] = [:snoozed, :snoozed]
  with_example(() => {
    result = run_command(run_morning)
    expect Peers.times(lee) == ["04:33", "04:38", "04:41"]
    expect Peers.times(grace) == ["04:50", "04:55"]
    expect Peers.calls_to(grace)[1].say
      .ends_with("This is your last call. Press 1 if you're up. {press_3}")
    expect result.exit_code == 1
    expect result.stdout.ends_with("4 of 5 confirmed\nGrace Choi didn't confirm after 2 calls\n")
  })
}

test "a snooze that would outlast the calls isn't offered" {
  Peers.answers[jung] = [:unanswered]
  var listed = with_policy(Policy { snooze_minutes: 22 })
  listed.members[jung].max_attempts = 3
  with_roster(listed, () => {
    _ = run_command(run_morning)
    expect Peers.times(jung) == ["05:00", "05:03"]  // Calls stop at 05:25.
    expect Peers.calls_to(jung).map(call => call.say) == [
      "Good morning, Jung Hana. Please leave at 05:15. {usual_keys}",
      "Good morning, Jung Hana. Please leave at 05:15. Press 1 if you're up. {press_3}",
    ]
  })
}

test "nobody is called on their day off" {
  Peers.off = [grace]
  with_roster(with_day_off(example, grace), () => {
    expect run_command(run_morning).stdout.ends_with("4 of 4 confirmed\n")
  })
}

// ## Lines and phones

test "when everyone is due at once, the calls overlap and share the lines" {
  Peers.call_length = 1m
  with_example(() => {
    move_clock(30m)
    expect run_command(run_morning).exit_code == 0
    expect everyone.flat_map(who => Peers.times(who))
      == ["05:00", "05:01", "05:00", "05:01", "05:02"]
  })
}

test "a group with one line gets its calls one after another" {
  Peers.lines = 1
  Peers.call_length = 1m
  with_roster(Roster { ..example, lines: 1 }, () => {
    move_clock(30m)
    expect run_command(run_morning).exit_code == 0
    expect everyone.flat_map(who => Peers.times(who))
      == ["05:00", "05:02", "05:01", "05:03", "05:04"]
  })
}

test "drivers whose calls keep failing leave the one line to the others in turn" {
  Peers.lines = 1
  Peers.unplaceable = [kim, park]
  with_roster(Roster { ..example, lines: 1 }, () => {
    printed = run_command(run_morning).stdout
    expect Peers.times(grace) == ["04:54"] and Peers.times(jung) == ["05:03"]
    expect printed.contains("Grace Choi is up\n") and printed.contains("Jung Hana is up\n")
  })
}

test "members who share a phone each get their own calls and texts" {
  // The fake takes all of these to be Kim's. Lee's call is the first.
  Peers.members[kim].max_attempts = 4
  Peers.answers[kim] = [Answer.confirmed] + never_answers
  var listed = copy example
  listed.members[lee].phone = example.members[kim].phone
  with_roster(listed, () => {
    _ = run_command(run_morning)
    expect Peers.times(kim) == ["04:33", "04:42", "04:45", "04:48"]
    expect Peers.texts_to(kim).map(text => text.contains("Lee Soonja 님,")).sorted()
      == [false, true]
  })
}

// ## A failing service

test "an outage of the phone service uses up nobody's attempts" {
  with_example(() => {
    move_clock(30m)
    set_peer("phone", :down)
    process = start_command(run_morning)
    wait(9m)
    set_peer("phone", :ok)
    wait(9m)
    expect process.exit_code() == 0 and Peers.calls.size == 5
  })
}

test "a call that expired without ringing is placed again half a minute later" {
  with_example(() => {
    set_peer("phone", :status(429))
    process = start_command(run_morning)
    wait(5m + 10s)
    set_peer("phone", :ok)
    expect process.wait_for_exit(1h) == 0
    expect Peers.expired.size == 1 and Peers.times(lee) == ["04:35"]
  })
}

test "an outage that ends just before a call has to be over doesn't waste the attempt" {
  var listed = copy example
  listed.members[lee].max_attempts = 1
  with_roster(listed, () => {
    set_peer("phone", each(:down, :status(500)))
    process = start_command(run_morning)
    wait(4m + 57s)  // Lee's call is due at 04:33.
    set_peer("phone", :ok)
    expect process.wait_for_exit(1h) == 0
    expect Peers.calls_to(lee).map(call => call.ends - call.started) == [Peers.call_length]
  })
}

test "a wrong token can be told from an outage" {
  (response, reason) =
    each((PeerResponse.status(401), "last HTTP status 401"), (PeerResponse.down, "no reply came"))
  with_example(() => {
    set_peer("phone", response)
    result = run_command(run_morning)
    for id in ["2027-03-01/Lee Soonja/call-1", "2027-03-01/Lee Soonja/text-1"] {
      expect result.stderr.lines().any(line => line.contains(id) and line.ends_with(reason))
    }

    expect not (result.stdout + result.stderr).contains("placeholder-token")
  })
}
