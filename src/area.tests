import ./samples { date, example_area, time_of_day }

test "a drive takes the quickest roads, in either direction" {
  area = example_area()
  expect area.drive("Maple Court", church) == 18m
  expect area.drive("Harbor View", "Maple Court") == 19m
  expect area.drive("Maple Court", "Harbor View") == 19m
  expect area.drive("Pine Hill", "Pine Hill") == 0m
}

test "a place with no road to the church is noticed" {
  area = Area("UTC", [Road { between: ("Island", "Lighthouse"), minutes: 3 }])
  expect area.reaches_church(church)
  expect not area.reaches_church("Island") and not area.reaches_church("Nowhere")
}

test "an unknown time zone is refused" {
  expect Area("Korea/Seoul", []) fails Invalid { message: "Korea/Seoul isn't a time zone", .. }
}

fn utc(day: Str, clock: Str) -> Text { "{example_area().moment(date(day), time_of_day(clock))}" }

test "a local time is never read too early when the clocks change" {
  expect utc("2027-03-13", "04:30") == "2027-03-13T12:30:00.000Z"
  expect utc("2027-03-14", "04:30") == "2027-03-14T11:30:00.000Z"
  expect utc("2027-03-14", "02:30") == "2027-03-14T10:30:00.000Z"  // The clocks show 03:30.
  expect utc("2027-11-07", "01:30") == "2027-11-07T09:30:00.000Z"  // The second 01:30.
}
