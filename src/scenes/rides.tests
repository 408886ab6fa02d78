// How rides are rearranged when a driver is silent or late.
import server/scenarios { Peers, move_clock, run_command }
import ../fake_phone { FakePhone }
import ../roster { Policy, Road, Roster }
import ../samples {
  example, grace, jung, kim, kims_car, lee, park, parks_car, time_of_day, with_earliest,
  with_language, with_passengers, with_policy, with_seats,
}
import ./scene { never_answers, run_morning, with_example, with_roster }

with scenarios
with Peers = FakePhone {}

// ## Silent drivers

test "a silent driver's passenger is moved, and everyone concerned is told" {
  Peers.answers[kim] = never_answers
  with_example(() => {
    result = run_command(run_morning)
    expect result.exit_code == 1
    expect result.stdout.contains("04:48 Lee Soonja now rides with Park Jiho, at 05:20\n")
    expect result.stdout.ends_with("4 of 5 confirmed\nKim Minsu didn't confirm after 3 calls\n")
    expect Peers.texts_to(lee)
      == ["[새벽기도] Lee Soonja 님, Park Jiho 님이 05:20에 모시러 갑니다."]
    expect Peers.texts_to(park) == [
      "Dawn prayer update for Park Jiho: Please leave at 05:07, and pick up "
        + "Grace Choi at Pine Hill at 05:15, Lee Soonja at Oak Street at 05:20.",
    ]
    expect Peers.texts_to(kim)[0].contains("finding your passengers other seats")
    expect Peers.texts.size == 3
  })
}

test "a passenger is told when there's no seat" {
  Peers.answers[kim] = never_answers
  Peers.answers[park] = never_answers
  with_example(() => {
    result = run_command(run_morning)
    expect result.stdout.contains("Lee Soonja has no ride\n")
      and result.stdout.contains("Grace Choi has no ride\n")
    expect Peers.texts_to(grace)[0].contains("Park Jiho isn't available")
  })
}

test "a passenger who was left with no seat is told when their driver comes back" {
  Peers.answers[kim] = never_answers
  Peers.answers[park] = [:snoozed]
  with_roster(with_policy(Policy { snooze_minutes: 12 }), () => {
    _ = run_command(run_morning)
    [left, back] = Peers.texts_to(grace) else { panic("Grace gets two texts") }
    expect left.contains("Park Jiho isn't available")
    expect back.ends_with("Park Jiho will pick you up at 05:15.")
  })
}

test "a call that takes a silent driver's line tells the new ride" {
  Peers.lines = 1
  Peers.call_length = 1m
  Peers.answers[kim] = never_answers
  var listed = Roster { ..example, lines: 1 }
  listed.members[lee].earliest = time_of_day("04:51")
  listed.members[grace].earliest = time_of_day("05:00")
  with_roster(listed, () => {
    _ = run_command(run_morning)
    expect Peers.calls_to(lee)[0].say.contains("Park Jiho 님이 05:20에")
  })
}

test "a driver who wakes after losing their passenger is told so" {
  Peers.answers[kim] = [:snoozed]
  with_roster(with_policy(Policy { snooze_minutes: 18 }), () => {
    expect run_command(run_morning).exit_code == 0
    expect Peers.texts_to(kim).last() is some(text) and text.ends_with("You have no passengers.")
  })
}

// ## Late drivers

// Kim is to leave at 04:37, and pick up Jung at 04:52 and Lee at 05:13. Park has no seat to spare.
fn with_far_farm() -> Roster {
  var listed = with_language(example, lee, :en)
  listed.roads.push(Road { between: ("Far Farm", "Maple Court"), minutes: 15 })
  listed.members[jung].place = "Far Farm"
  with_seats(with_passengers(listed, kims_car, [jung, lee]), parks_car, 1)
}

fn fetch_lee(leave: Str, pickup: Str) -> Text {
  "Dawn prayer update for Kim Minsu: Please leave at {leave}, and pick up "
    + "Lee Soonja at Oak Street at {pickup}. Not coming: Jung Hana."
}

test "a late driver's pickup is only put back as far as the drive needs" {
  (snooze, leave, pickup) = each((5, "04:50", "05:13"), (25, "05:10", "05:16"))
  Peers.answers[jung] = [:declined]
  Peers.answers[kim] = [:snoozed]
  var listed = with_far_farm()
  listed.policy.snooze_minutes = snooze
  with_roster(listed, () => {
    move_clock(10m)
    expect run_command(run_morning).exit_code == 0
    expect Peers.texts_to(kim).last() == fetch_lee(leave, pickup)
    expect Peers.texts_to(lee).last()
      == "Dawn prayer update for Lee Soonja: Kim Minsu will pick you up at {pickup}."
  })
}

test "a passenger whose time stays isn't texted, if their late driver was never given up on" {
  Peers.answers[jung] = [:declined]
  var listed = with_earliest(with_far_farm(), kim, "04:36")
  listed.members[jung].prep_minutes = 20
  with_roster(listed, () => {
    expect run_command(run_morning).exit_code == 0
    expect Peers.texts_to(kim).last() == fetch_lee("04:41", "05:13")
    expect Peers.texts_to(lee).is_empty()
  })
}
