import ./drawn { Day, Diary, Few }
import ./samples {
  date, example, example_file, file_with, file_with_member, grace, jung, kim, kims_car, lee, park,
  parks_car, time_of_day, with_day_off, with_guests, with_passengers, with_seats,
}

fn refusal(source: [u8]) -> Text {
  _ = parse(source) catch e { return e.message }
  "accepted"
}

test "the example is read, with defaults for what it leaves out" {
  roster = parse(example_file)
  expect roster.members.size == 5 and roster.lines == 2 and roster.policy == Policy {}
  expect roster.members.map(member => member.language) == [:en, :ko, :en, :en, :en]
}

// Other tests encode a Roster, so they wouldn't notice if a field were spelled differently.
test "what the example leaves out is read as README.md spells it" {
  (written, policy) = each(
    (`{"retry_minutes": 30}`, Policy { retry_minutes: 30 }),
    (`{"snooze_minutes": 22}`, Policy { snooze_minutes: 22 }),
    (`{"silent_minutes": 25}`, Policy { silent_minutes: 25 }),
    (`{"late_minutes": 0}`, Policy { late_minutes: 0 }),
  )
  expect parse(file_with(["policy"], written)).policy == policy
  expect lee_with("if_missing", `"skip"`).if_missing == :skip
  expect lee_with("if_missing", `"stop"`).if_missing == :stop
  expect lee_with("language", `"en"`).language == :en
  expect lee_with("earliest", `"04:49:20"`).earliest == time_of_day("04:49:20")
  expect lee_with("guest_dates", `["2027-03-01"]`).guest_dates == [date("2027-03-01")]
  expect lee_with("days_off", `{"weekdays": ["mon", "tue"]}`).days_off
    == DaysOff { weekdays: [:mon, :tue] }
  expect lee_with("days_off", `{"dates": ["2027-03-01"]}`).days_off
    == DaysOff { dates: [date("2027-03-01")] }
  expect parse(file_with(["carpools"], `[{"driver": "Jung Hana", "seats": 0}]`)).carpools
    == [Carpool { driver: "Jung Hana", seats: 0 }]
}

fn lee_with(field: Str, value: Str) -> Member {
  parse(file_with_member(lee, field, value)).members[lee]
}

test "each weekday off is that day of the week and no other" {
  week = date("2027-03-01").through(date("2027-03-07"))  // Monday to Sunday
  for position, weekday in Weekday.all {
    expect week.filter(day => DaysOff { weekdays: [weekday] }.has(day)) == [week[position]]
  }
}

test "carpools that can't be driven are refused" {
  var stranger = copy example, namesake = copy example
  stranger.carpools[kims_car].passengers = ["Lee"]
  namesake.members[jung].name = "Kim Minsu"
  (listed, why) = each(
    (with_seats(example, kims_car, 0), "Kim Minsu's car has more passengers than seats"),
    (stranger, "Lee is in a carpool but isn't a member"),
    (with_passengers(example, kims_car, [park]), "Park Jiho is in the carpools twice"),
    (with_passengers(example, kims_car, [kim]), "Kim Minsu is in the carpools twice"),
    (namesake, "two members are named Kim Minsu"),
  )
  expect refusal(json.encode(listed)) == why
}

test "a bad value is refused, with where it is" {
  expect refusal(file_with(["lines"], "0")).contains("lines")
  expect refusal(file_with_member(lee, "max_attempts", "0")).contains("members[1].max_attempts")
  expect refusal(file_with_member(park, "phone", `"555-0103"`)).contains("members[2].phone")
  expect refusal(file_with_member(grace, "earliest", `"24:50"`)).contains("members[3].earliest")
  expect refusal(file_with_member(grace, "days_off", `{"date": ["2027-03-02"]}`))
    .contains("members[3].days_off")
}

test "if_missing is stop or skip, and nothing else" {
  value = each(`"wait"`, `"Skip"`, `""`, "null", "true", "1", `["skip"]`, `{"skip": {}}`)
  expect refusal(file_with_member(lee, "if_missing", value)).contains("members[1].if_missing")
}

test "guest_dates is a list of dates, and nothing else" {
  value = each(
    `"2027-03-01"`,
    `""`,
    "null",
    "true",
    "1",
    `{}`,
    "[null]",
    "[20270301]",
    `["mon"]`,
    `["2027-02-30"]`,
    `["2027-03-01T05:00:00Z"]`,
    `[["2027-03-01"]]`,
    `["2027-03-01", ""]`,
  )
  expect refusal(file_with_member(lee, "guest_dates", value)).contains("members[1].guest_dates")
}

test "a damaged roster is read or refused, and never panics" (position: u16, byte: u8) {
  var source = copy example_file
  source[Int(position) % source.size] = byte
  _ = parse(source) catch Invalid(_) { return }
}

// ## Seats for guests

fn guests_fit(listed: Roster, from: Str = "2027-03-01") -> Bool {
  parse(json.encode(listed)).unseated_guest_lines(date(from)).is_empty()
}

test "a guest takes one seat, whether they're a passenger's or the driver's" {
  listed = with_guests(example, [each(park, grace)], ["2027-03-01", "2027-03-01"])
  expect guests_fit(listed) and not guests_fit(with_seats(listed, parks_car, 1))
}

test "guests only compete for seats on the same date, and not once it has passed" {
  apart = with_guests(with_guests(example, [park]), [grace], ["2027-03-03"])
  expect guests_fit(apart)

  together = with_guests(example, [park, grace], ["2027-03-03", "2026-12-25"])
  expect not guests_fit(together, from: each("2027-03-01", "2027-03-03"))
  expect guests_fit(together, from: "2027-03-04")
}

test "a day off frees seats, and a car that stays at home can't be overfull" {
  // Grace has Tuesday off, and everyone has Sunday off.
  small = with_seats(example, parks_car, 1)
  expect guests_fit(with_guests(small, [park, grace], ["2027-03-02", "2027-03-07"]))
  expect guests_fit(with_guests(with_day_off(small, park), [grace]))
}

test "a guest needs no seat outside the carpools, but a carpool with no seats has none for them" {
  var listed = with_guests(example, [jung])
  expect guests_fit(listed)
  listed.carpools.insert(0, Carpool { driver: "Jung Hana", seats: 0 })
  expect not guests_fit(listed)
}

test "an unseated guest is logged just if a car would set out with more people than it holds" (
  diaries: [Diary; 3],
  spare: Few,
  first_day: Day,
) {
  days = date("2027-03-01").through(date("2027-03-03"))
  var roster = copy example
  passengers: List<Name> = ["Lee Soonja", "Park Jiho"]
  roster.carpools = [Carpool { driver: "Kim Minsu", seats: 2 + spare.value, passengers }]
  var is_overfull = false
  for day in reverse 0..3 {
    var people = 0
    for who, diary in diaries {
      if diary.has_guest[day] { roster.members[who].guest_dates.push(days[day]) }
      if diary.is_off[day] {
        roster.members[who].days_off.dates.push(days[day])
      } else {
        people += if diary.has_guest[day] { 2 } else { 1 }
      }
    }

    if day >= first_day and not diaries[0].is_off[day] and people > 3 + spare.value {
      is_overfull = true
    }
  }

  expect guests_fit(roster, from: "{days[first_day]}") == not is_overfull
}
