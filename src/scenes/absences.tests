// Members who decline, go missing or are skipped, and what their drivers hear.
import server/scenarios {
  PeerResponse, Peers, move_clock, run_command, set_peer, start_command, wait,
}
import ../fake_phone { Answer, FakePhone }
import ../roster { Carpool, Language, Policy, Roster }
import ../samples {
  example, grace, jung, kim, kims_car, lee, park, parks_car, time_of_day, with_earliest,
  with_language, with_policy, with_seats, with_skip,
}
import ./scene { black_out, never_answers, run_morning, with_example, with_roster }
import ./words {
  canceled, fetch_grace, grace_gone, grace_missing, grace_unconfirmed, lee_canceled, lee_moved,
  usual_keys,
}

with scenarios
with Peers = FakePhone {}

// ## Declining

test "a passenger who declines gets one text and no other call, and leaves their car" {
  Peers.answers[lee] = [:declined]
  with_example(() => {
    result = run_command(run_morning)
    expect result.stdout.contains("04:33 Lee Soonja isn't coming\n")
    expect Peers.times(lee) == ["04:33"] and Peers.texts_to(lee) == [lee_canceled]
    expect Peers.calls_to(lee)[0].say.ends_with("눌러 주세요. 오늘 못 오시면 3번을 눌러 주세요.")

    route = "Please leave at 05:07. You have no passengers. Not coming: Lee Soonja."
    expect Peers.calls_to(kim).map(call => call.say)
      == ["Good morning, Kim Minsu. {route} {usual_keys}"]
    expect Peers.texts_to(kim) == ["Dawn prayer update for Kim Minsu: {route}"]
    expect result.stdout.ends_with("2027-03-01: 4 of 4 confirmed, 1 not coming\n")
    expect result.exit_code == 0
  })
}

test "a declining driver's passenger takes the seat that another gives up" {
  Peers.answers[kim] = [:declined]
  Peers.answers[grace] = [:declined]
  with_roster(with_seats(example, parks_car, 1), () => {
    result = run_command(run_morning)
    [looking, moved] = Peers.texts_to(lee) else { panic("Lee gets two texts") }
    expect looking.contains("다른 자리를 찾고 있습니다") and moved == lee_moved
    expect result.stdout.contains("04:42 texted Lee Soonja\n")
    expect result.stdout.contains("04:50 Lee Soonja now rides with Park Jiho, at 05:20\n")
    expect Peers.texts_to(kim) == ["Dawn prayer update for Kim Minsu: {canceled}"]
    expect Peers.texts_to(park) == [
      "Dawn prayer update for Park Jiho: Please leave at 05:07, and pick up "
        + "Lee Soonja at Oak Street at 05:20. Not coming: Grace Choi.",
    ]
    expect result.stdout.ends_with("2027-03-01: 3 of 3 confirmed, 2 not coming\n")
    expect result.exit_code == 0 and not result.stdout.contains("silent")
  })
}

test "a silent driver only hears who isn't coming on confirming, and one who declines never does" {
  answer = each(Answer.confirmed, Answer.declined)
  Peers.answers[park] = [:snoozed, answer]
  Peers.answers[grace] = [:snoozed, :declined]
  var listed = with_policy(Policy { snooze_minutes: 12 })
  listed.members[park].earliest = time_of_day("04:52")
  listed.carpools[kims_car].seats = 1
  with_roster(listed, () => {
    // Park is given up on at 04:57, Grace declines at 05:02, and he's called again at 05:04.
    _ = run_command(run_morning)
    [silent, last] = Peers.texts_to(park) else { panic("Park gets two texts") }
    expect silent.ends_with("finding your passengers other seats.")
    expect not Peers.calls_to(park).any(call => call.say.contains("Not coming"))
    expect last.ends_with(if answer is :confirmed { "Not coming: Grace Choi." } else { canceled })
  })
}

test "a last text that isn't taken is reported" {
  Peers.answers[jung] = [:declined]
  Peers.refusals[jung] = [true]
  with_example(() => {
    result = run_command(run_morning)
    expect result.exit_code == 1
    expect result.stdout.ends_with(
      "1 not coming\nJung Hana wasn't told of a change to their ride\n"
    )
  })
}

test "declining outlasts a restart, but not the morning" {
  Peers.answers[lee] = [:declined]
  with_example(() => {
    _ = start_command(run_morning)
    wait(4m)
    black_out(1m)
    expect run_command(run_morning).stdout.ends_with("4 of 4 confirmed, 1 not coming\n")
    expect Peers.times(lee) == ["04:33"] and Peers.texts_to(lee) == [lee_canceled]

    Peers.calls = Map()
    Peers.answers = Map()
    Peers.declined = Set()
    Peers.days_passed = 1
    move_clock(23h + 28m)
    expect run_command(run_morning).stdout.ends_with("2027-03-02: 4 of 4 confirmed\n")
    expect Peers.times(lee) == ["04:33"]
  })
}

// ## Missing passengers

fn with_slow_retries() -> Roster { with_policy(Policy { retry_minutes: 30 }) }

test "a driver is told of a passenger who misses their last call before the pickup" {
  Peers.answers[grace] = never_answers
  with_example(() => {
    result = run_command(run_morning)
    expect Peers.times(grace) == ["04:50", "04:53"] and Peers.texts_to(park) == [grace_missing]
    expect result.stdout.contains("04:53 Grace Choi didn't answer\n04:53 texted Park Jiho\n")
    expect result.exit_code == 1 and result.stdout.ends_with(grace_unconfirmed)
  })
}

test "a missing passenger is still called, and their driver is told the answer on the road" {
  (answer, news) = each((Answer.confirmed, fetch_grace), (Answer.declined, grace_gone))
  Peers.answers[grace] = [:unanswered, answer]
  with_roster(with_slow_retries(), () => {
    result = run_command(run_morning)
    expect Peers.times(grace) == ["04:50", "05:20"] and result.exit_code == 0
    expect result.stdout.contains("04:50 texted Park Jiho\n")
    expect Peers.texts_to(park) == [grace_missing, news]
  })
}

test "a missing passenger isn't moved" {
  Peers.answers[lee] = never_answers + [:unanswered]
  Peers.answers[kim] = never_answers
  with_example(() => {
    expect run_command(run_morning).stdout.contains("Lee Soonja has no ride\n")
    expect Peers.texts_to(park).is_empty()
  })
}

test "a driver's lists are in their own language, and in the roster's order" {
  (language, lists) = each(
    (
      Language.en,
      ". Not coming: Kim Minsu, Jung Hana. "
        + "Not confirmed: Lee Soonja (+12135550102), Grace Choi (+12135550104).",
    ),
    (
      Language.ko,
      ". 불참: Kim Minsu 님, Jung Hana 님. "
        + "기상 미확인: Lee Soonja 님 (+12135550102), Grace Choi 님 (+12135550104).",
    ),
  )
  for who in [kim, jung] { Peers.answers[who] = [:declined] }
  for who in [lee, grace] { Peers.answers[who] = never_answers + [:unanswered] }
  var listed = with_language(example, park, language)
  passengers: List<roster.Name> = ["Jung Hana", "Grace Choi", "Lee Soonja", "Kim Minsu"]
  listed.carpools = [Carpool { driver: "Park Jiho", seats: 4, passengers }]
  with_roster(listed, () => {
    _ = run_command(run_morning)
    expect Peers.texts_to(park).last() is some(text) and text.ends_with(lists)
  })
}

// ## Skipping

test "a passenger with skip is dropped after their last call, and counts as unconfirmed" {
  Peers.answers[grace] = never_answers
  with_roster(with_skip(example, [grace]), () => {
    result = run_command(run_morning)
    expect result.stdout.contains("04:50 Grace Choi didn't answer\n")
    expect result.stdout.contains("04:53 Grace Choi is skipped\n")
    expect Peers.texts_to(park) == [grace_gone]
    expect Peers.texts_to(grace) == ["Dawn prayer update for Grace Choi: {canceled}"]
    expect result.exit_code == 1 and result.stdout.ends_with(grace_unconfirmed)
  })
}

test "a skipped passenger loses their remaining calls, even after a restart" {
  Peers.answers[grace] = [:unanswered]
  with_roster(with_skip(with_slow_retries(), [grace]), () => {
    _ = start_command(run_morning)
    for _ in 0..3 { wait(7m) }
    black_out(1m)
    expect run_command(run_morning).stdout.ends_with("Grace Choi didn't confirm after 1 call\n")
    expect Peers.times(grace) == ["04:50"] and Peers.texts_to(park) == [grace_gone]
  })
}

test "a snooze never skips anyone, but a call that they miss after it does" {
  (answer, news) = each((Answer.confirmed, fetch_grace), (Answer.unanswered, grace_gone))
  Peers.answers[grace] = [:snoozed, answer]
  listed = with_policy(Policy { snooze_minutes: 30 })
  with_roster(with_skip(listed, [grace]), () => {
    _ = run_command(run_morning)
    expect Peers.times(grace) == ["04:50", "05:20"]
    expect Peers.texts_to(park) == [grace_missing, news]
  })
}

test "a passenger isn't skipped if their confirmation is lost, or their number is rejected" {
  (since_04_47, response) = each((3m + 5s, PeerResponse.down), (2m, PeerResponse.status(400)))
  with_roster(with_skip(with_slow_retries(), [grace]), () => {
    process = start_command(run_morning)
    for _ in 0..2 { wait(8m + 30s) }
    wait(since_04_47)  // Grace's call is from 04:50:00 to 04:50:10.
    set_peer("phone", response)
    wait(3m)
    set_peer("phone", :ok)
    expect process.wait_for_exit(1h) == 0
    expect Peers.texts_to(park).last() == fetch_grace and Peers.texts_to(grace).is_empty()
    expect process.stdout().contains("Grace Choi didn't answer\n")
  })
}

test "skip does nothing for a driver, or for someone who comes alone" {
  for who in [kim, jung] { Peers.answers[who] = never_answers }
  with_roster(with_skip(example, [kim, jung]), () => {
    expect not run_command(run_morning).stdout.contains("skipped")
    expect not Peers.texts.any((_, text) => text.body.contains(canceled))
  })
}

test "a skipped passenger of a silent driver isn't reported as having no ride" {
  for who in [kim, lee] { Peers.answers[who] = never_answers + [:unanswered] }
  listed = with_seats(with_earliest(example, lee, "04:45"), parks_car, 1)
  with_roster(with_skip(listed, [lee]), () => {
    printed = run_command(run_morning).stdout
    expect printed.contains("04:48 Kim Minsu is silent") and printed.contains("Soonja is skipped")
    expect printed.ends_with("after 3 calls\nLee Soonja didn't confirm after 4 calls\n")
  })
}
