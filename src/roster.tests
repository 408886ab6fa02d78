import ./samples { date, example, example_with, with_guests }

fn refusal(before: Str, after: Str) -> Text {
  _ = parse(example_with(before, after)) catch e { return e.message }
  "accepted"
}

test "the example is read, with defaults for what it leaves out" {
  roster = parse(example)
  expect roster.members.size == 5 and roster.lines == 2 and roster.policy == Policy {}
  expect roster.members.map(member => member.language) == [:en, :ko, :en, :en, :en]
}

test "each weekday off is that day of the week and no other" {
  week = date("2027-03-01").through(date("2027-03-07"))  // Monday to Sunday
  for position, weekday in Weekday.all {
    expect week.filter(day => DaysOff { weekdays: [weekday] }.has(day)) == [week[position]]
  }
}

test "carpools that can't be driven are refused" {
  expect refusal(`"seats": 3`, `"seats": 0`) == "Kim Minsu's car has more passengers than seats"
  expect refusal(`["Lee Soonja"]`, `["Lee"]`) == "Lee is in a carpool but isn't a member"
  expect refusal(`["Lee Soonja"]`, `["Park Jiho"]`) == "Park Jiho is in the carpools twice"
  expect refusal(`["Lee Soonja"]`, `["Kim Minsu"]`) == "Kim Minsu is in the carpools twice"
  expect refusal("Jung Hana", "Kim Minsu") == "two members are named Kim Minsu"
}

test "a bad value is refused, with where it is" {
  expect refusal(`"lines": 2`, `"lines": 0`).contains("lines")
  expect refusal(`"max_attempts": 4`, `"max_attempts": 0`).contains("members[1].max_attempts")
  expect refusal("+12135550103", "555-0103").contains("members[2].phone")
  expect refusal("04:50", "24:50").contains("members[3].earliest")
  expect refusal(`"dates"`, `"date"`).contains("members[3].days_off")
}

test "if_missing is stop or skip, and nothing else" {
  with_value = `"ko", "if_missing": `
    + each(`"wait"`, `"Skip"`, `""`, "null", "true", "1", `["skip"]`, `{"skip": {}}`)
  expect refusal(`"ko"`, with_value).contains("members[1].if_missing")
}

test "guest_dates is a list of dates, and nothing else" {
  value = each(
    `"2027-03-01"`,
    `""`,
    "null",
    "true",
    "1",
    `{}`,
    "[null]",
    "[20270301]",
    `["mon"]`,
    `["2027-02-30"]`,
    `["2027-03-01T05:00:00Z"]`,
    `[["2027-03-01"]]`,
    `["2027-03-01", ""]`,
  )
  expect refusal(`"ko"`, `"ko", "guest_dates": ` + value).contains("members[1].guest_dates")
}

test "a damaged roster is read or refused, and never panics" (position: u16, byte: u8) {
  var source = copy example
  source[Int(position) % source.size] = byte
  _ = parse(source) catch Invalid(_) { return }
}

// ## Seats for guests

fn guests_fit(source: [u8], from: Str = "2027-03-01") -> Bool {
  parse(source).unseated_guest_lines(date(from)).is_empty()
}

test "a guest takes one seat, whether they're a passenger's or the driver's" {
  name = each("Park Jiho", "Grace Choi")
  source = with_guests(example, [name], ["2027-03-01", "2027-03-01"])
  expect guests_fit(source) and not guests_fit(source.replace(`"seats": 2`, `"seats": 1`))
}

test "guests only compete for seats on the same date, and not once it has passed" {
  apart = with_guests(with_guests(example, ["Park Jiho"]), ["Grace Choi"], ["2027-03-03"])
  expect guests_fit(apart)

  together = with_guests(example, ["Park Jiho", "Grace Choi"], ["2027-03-03", "2026-12-25"])
  expect not guests_fit(together, from: each("2027-03-01", "2027-03-03"))
  expect guests_fit(together, from: "2027-03-04")
}

test "a day off frees seats, and a car that stays at home can't be overfull" {
  // Grace has Tuesday off, and everyone has Sunday off.
  small = example_with(`"seats": 2`, `"seats": 1`)
  expect guests_fit(with_guests(small, ["Park Jiho", "Grace Choi"], ["2027-03-02", "2027-03-07"]))

  park_is_off = small.replace(`"04:30",`, `"04:30", "days_off": {"weekdays": ["mon"]},`)
  expect guests_fit(with_guests(park_is_off, ["Grace Choi"]))
}

test "a guest needs no seat outside the carpools, but a carpool with no seats has none for them" {
  source = with_guests(example, ["Jung Hana"])
  no_seats = `"carpools": [{"driver": "Jung Hana", "seats": 0},`
  expect guests_fit(source) and not guests_fit(source.replace(`"carpools": [`, no_seats))
}

// These are for Monday to Wednesday.
data Diary { is_off: [Bool; 3], has_guest: [Bool; 3] }
type Spare = Int where 0 <= it <= 3
type Day = Int where 0 <= it <= 2

test "an unseated guest is logged just if a car would set out with more people than it holds" (
  diaries: [Diary; 3],
  spare: Spare,
  first_day: Day,
) {
  days = date("2027-03-01").through(date("2027-03-03"))
  var roster = parse(example)
  passengers: List<Name> = ["Lee Soonja", "Park Jiho"]
  roster.carpools = [Carpool { driver: "Kim Minsu", seats: 2 + spare, passengers }]
  var is_overfull = false
  for day in reverse 0..3 {
    var people = 0
    for who, diary in diaries {
      if diary.has_guest[day] { roster.members[who].guest_dates.push(days[day]) }
      if diary.is_off[day] {
        roster.members[who].days_off.dates.push(days[day])
      } else {
        people += if diary.has_guest[day] { 2 } else { 1 }
      }
    }

    if day >= first_day and not diaries[0].is_off[day] and people > 3 + spare { is_overfull = true }
  }

  expect guests_fit(json.encode(roster), from: "{days[first_day]}") == not is_overfull
}
