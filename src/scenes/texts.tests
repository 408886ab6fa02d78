// When texts are sent, and what a passenger is told if a text is refused or a pickup has passed.
import server/scenarios {
  Behavior, Peers, move_clock, run_command, set_peer, set_peer_behavior, start_command, wait,
}
import ../drawn { has_warning }
import ../fake_phone { FakePhone }
import ../roster { Policy }
import ../samples {
  example, grace, jung, kim, lee, park, parks_car, time_of_day, with_earliest, with_language,
  with_policy, with_seats,
}
import ./scene { black_out, never_answers, run_morning, with_example, with_roster }
import ./words { lee_moved, lee_warned, usual_keys }

with scenarios
with Peers = FakePhone {}

// ## When a text is sent

test "a passenger whose ride changes during their call is texted at once, and again after it" {
  // Kim's third call ends at about 04:49:30, and Lee's begins at 04:49 and ends after that.
  Peers.call_length = 30s
  Peers.answers[kim] = never_answers
  with_roster(with_earliest(example, lee, "04:49:20"), () => {
    _ = run_command(run_morning)
    [first, call, last] = Peers.heard_by(lee).map(told => told.1) else {
      panic("Lee hears three things")
    }

    expect call.contains("모닝콜입니다. Kim Minsu 님이 05:13에")
    expect first.contains("Park Jiho 님이 05:20에") and last == first
  })
}

test "a text waits for its reader's earliest time" {
  Peers.answers[park] = never_answers

  // Park gets one call, at 04:47, and Grace mustn't be disturbed before 04:50.
  var listed = copy example
  listed.members[park].max_attempts = 1
  with_roster(listed, () => {
    printed = run_command(run_morning).stdout
    expect printed.contains("04:47 Grace Choi now rides with Kim Minsu, at 05:18\n")
    expect printed.contains("04:50 texted Grace Choi\n")
    expect Peers.calls_to(grace)[0].say.contains("Kim Minsu will pick you up at 05:18.")
  })
}

test "texts that don't get through hold up no call, and are reported" {
  Peers.answers[kim] = never_answers
  with_example(() => {
    set_peer_behavior("phone", Behavior { path: "/texts", response: each(:stall, :status(400)) })
    result = run_command(run_morning)
    expect Peers.times(grace) == ["04:50"] and Peers.times(jung) == ["05:00"]
    expect result.stdout.contains("Park Jiho wasn't told of a change to their ride\n")
  })
}

test "a text is offered for as long as a car may be late" {
  (outage, is_sent) = each((69m, true), (71m, false))  // That's 05:40, give or take a minute.
  Peers.answers[kim] = never_answers
  with_example(() => {
    set_peer_behavior("phone", Behavior { path: "/texts", response: :status(429) })
    process = start_command(run_morning)
    for _ in 0..10 { wait(outage / 10) }
    set_peer("phone", :ok, optional: true)
    expect process.wait_for_exit(1m) == 1
    expect Peers.texts.size == if is_sent { 3 } else { 0 }
    expect process.stdout().contains("Lee Soonja wasn't told") == not is_sent
  })
}

test "a ride that's changed by the last call is texted, even if no car may be late" {
  Peers.call_length = 1m + 50s
  with_roster(with_policy(Policy { late_minutes: 0 }), () => {
    move_clock(54m + 50s)
    expect run_command(run_morning).stdout.contains("05:26 Kim Minsu is up\n")
    expect Peers.texts_to(lee).last() is some(text) and text.contains("Kim Minsu 님이 05:37에")
  })
}

test "a machine that slept through the morning texts nobody when it wakes" {
  with_example(() => {
    process = start_command(run_morning)
    wait(5m)
    move_clock(each(8h, 5 * 24h + 21h))  // That's lunchtime, or 01:35 on Sunday.
    expect process.wait_for_exit(1m) == 1
    expect Peers.texts.is_empty()
    expect process.stdout().contains("Lee Soonja wasn't told of a change to their ride\n")
  })
}

test "a text isn't offered after midnight, however late a car may be" {
  Peers.answers[kim] = never_answers
  with_roster(with_policy(Policy { late_minutes: 1440 }), () => {
    set_peer_behavior("phone", Behavior { path: "/texts", response: :status(429) })
    process = start_command(run_morning)
    for _ in 0..4 { wait(8m) }
    move_clock(18h + 56m)
    wait(2m + 10s)
    set_peer("phone", :ok, optional: true)
    expect process.wait_for_exit(1m) == 1
    expect Peers.texts.is_empty()
  })
}

// ## Drivers who can't be texted

test "a passenger is warned when their new driver's text is refused" {
  Peers.answers[kim] = never_answers
  Peers.refusals[park] = [true]
  with_example(() => {
    result = run_command(run_morning)
    expect Peers.texts_to(lee) == [lee_moved, lee_warned]
    expect result.stderr
      == "the phone service rejected the text \"2027-03-01/Park Jiho/text-1\": last HTTP status 400\n"
    expect Peers.heard_by(grace).map(told => told.1)
      == ["Good morning, Grace Choi. Park Jiho will pick you up at 05:15. {usual_keys}"]
    expect result.exit_code == 1
    expect result.stdout.ends_with(
      "after 3 calls\nPark Jiho wasn't told of a change to their ride\n"
    )
  })
}

test "a call has the warning after the ride, even if the power has failed since the refusal" {
  Peers.answers[park] = never_answers
  Peers.refusals[kim] = [true]
  var listed = copy example
  listed.members[park].max_attempts = 1
  with_roster(listed, () => {
    _ = start_command(run_morning)
    for _ in 0..2 { wait(9m) }
    black_out(1m)
    _ = run_command(run_morning)
    ride = "Kim Minsu will pick you up at 05:18. "
      + "We couldn't text Kim Minsu about this, so please phone +12135550101 to check."
    expect Peers.heard_by(grace).map(told => told.1) == [
      "Dawn prayer update for Grace Choi: {ride}",
      "Good morning, Grace Choi. {ride} {usual_keys}",
    ]
  })
}

const kim_comes = "Kim Minsu will pick you up at 05:13."

const check_with_kim =
  "We couldn't text Kim Minsu about this, so please phone +12135550101 to check."

test "a passenger is warned if their driver comes back in time, but can't be told so" {
  (is_refused, warning) = each((true, " {check_with_kim}"), (false, ""))
  Peers.members[kim].max_attempts = 4
  Peers.answers[kim] = [:snoozed, :snoozed, :snoozed]
  Peers.refusals[kim] = [is_refused]
  var listed = with_seats(with_language(example, lee, :en), parks_car, 1)
  listed.members[kim].max_attempts = 4
  with_roster(listed, () => {
    printed = run_command(run_morning).stdout
    expect printed.contains("04:57 Kim Minsu is silent")
      and printed.contains("04:57 Kim Minsu is up")
    expect Peers.texts_to(lee).last() == "Dawn prayer update for Lee Soonja: {kim_comes}{warning}"
    expect Peers.texts_to(lee).any(text => has_warning(text)) == is_refused
  })
}

// ## Pickups that have passed

const kim_came =
  "Your pickup with Kim Minsu was at 05:13. Please phone +12135550101 before you go out."

test "a call after the pickup doesn't promise it, and no text is sent about that" {
  Peers.answers[lee] = [:snoozed, :snoozed]
  var listed = with_language(example, lee, :en)
  listed.members[lee].prep_minutes = 8
  with_roster(listed, () => {
    _ = run_command(run_morning)
    expect Peers.times(lee) == ["05:05", "05:10", "05:15"] and Peers.texts_to(lee).is_empty()
    expect Peers.calls_to(lee).map(call => call.say) == [kim_comes, kim_comes, kim_came].map(
      ride => "Good morning, Lee Soonja. {ride} {usual_keys}"
    )
  })
}

test "a pickup has only passed once its minute is over" {
  passed = "Kim Minsu 님 차량의 탑승 시간(05:13)이 지났습니다. 나가시기 전에 +12135550101 번호로 전화해 주세요."
  (earliest, ride) = each(("05:13:50", "Kim Minsu 님이 05:13에 모시러 갑니다."), ("05:14", passed))
  with_roster(with_earliest(example, lee, earliest), () => {
    _ = run_command(run_morning)
    expect Peers.calls_to(lee)[0].say.contains("모닝콜입니다. {ride} 일어나셨으면")
  })
}

test "a text after the pickup doesn't promise it either, and any warning follows" {
  // Kim is given up on at 04:42 and confirms at 04:47, but Lee can't be told until 05:14.
  Peers.answers[kim] = [:snoozed]
  Peers.refusals[kim] = [true]
  var listed = with_seats(with_language(example, lee, :en), parks_car, 1)
  listed.members[lee].earliest = time_of_day("05:14")
  listed.policy.silent_minutes = 25
  with_roster(listed, () => {
    _ = run_command(run_morning)
    expect Peers.texts_to(lee) == ["Dawn prayer update for Lee Soonja: {kim_came} {check_with_kim}"]
  })
}
