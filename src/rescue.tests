import ./group { Group }
import ./samples { at, date, example, example_with, grace, jung, kim, lee, park }
import ./wakeup { Outcome }

// Rings whoever is due, minute by minute until `until`. Those in `silent` never answer.
fn play(source: [u8], silent: [Size], until: Str) -> Morning {
  group = Group.parse(source)
  var morning = Morning(group, date("2027-03-01")), now = at("04:00")
  while now <= at(until) {
    while morning.start_call(now) is some(who) {
      morning.end_call(who, if silent.has(who) { Outcome.unanswered } else { :confirmed }, now)
    }

    _ = morning.give_up_on_drivers(now)
    _ = seat_passengers(edit morning, group.area, now)
    now += 1m
  }

  morning
}

fn ride(morning: Morning, who: Size) -> (Size?, Moment) {
  (morning.people[who].ride.driver, morning.people[who].ride.pickup)
}

test "a silent driver's passenger is added where the detour is shortest" {
  morning = play(example, [kim], "04:48")
  expect ride(morning, grace) == (park, at("05:15"))
  expect ride(morning, lee) == (park, at("05:20"))
}

test "a detour puts back the stops after it" {
  morning = play(
    example_with(
      `"Pine Hill", "Oak Street"], "minutes": 5`,
      `"Pine Hill", "Oak Street"], "minutes": 2`,
    )
      .replace(
        `"Oak Street", "church"], "minutes": 12`,
        `"Oak Street", "Harbor View"], "minutes": 7`,
      ),
    [kim],
    "04:48",
  )
  expect ride(morning, lee) == (park, at("05:14"))
  expect ride(morning, grace) == (park, at("05:16"))
}

test "a passenger waits for a driver to confirm" {
  source =
    example_with(`"prep_minutes": 25,`, `"prep_minutes": 25, "days_off": {"weekdays": ["mon"]},`)
  expect ride(play(source, [], "04:46"), lee) == (kim, at("05:13"))
  expect ride(play(source, [], "04:47"), lee) == (park, at("05:20"))
  expect ride(play(source, [park], "05:25"), lee) == (kim, at("05:13"))
}

test "a full car, or one that would be too late, takes nobody" {
  source = each(
    example_with(`"seats": 2`, `"seats": 1`),
    example_with(`"lines": 2,`, `"lines": 2, "policy": {"late_minutes": 6},`),
  )
  expect ride(play(source, [kim], "05:25"), lee) == (kim, at("05:13"))
}

test "a car that's about to leave takes nobody" {
  // Kim is given up on at 05:06, and Park leaves at 05:07.
  source =
    example_with(`"lines": 2,`, `"lines": 2, "policy": {"silent_minutes": 1, "retry_minutes": 20},`)
  expect ride(play(source, [kim], "05:25"), lee) == (kim, at("05:13"))
  sooner = source.replace(`"silent_minutes": 1`, `"silent_minutes": 2`)
  expect ride(play(sooner, [kim], "05:25"), lee) == (park, at("05:20"))
}

test "the last seat goes to a passenger who is awake" {
  source = example_with(`["Lee Soonja"]`, `["Lee Soonja", "Jung Hana"]`)
  early = source.replace(`"prep_minutes": 15`, `"prep_minutes": 45`)
  expect ride(play(early, [kim, lee], "05:25"), jung).0 == park
  expect ride(play(early, [kim], "05:25"), lee).0 == park
}
