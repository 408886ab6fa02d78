// What several files of tests share.
import time

pub const example: [u8] = embed "../examples/roster.json"

// Returns the example roster with one piece of its text replaced.
pub fn example_with(before: Str, after: Str) -> List<u8> {
  expect example.contains(before)
  example.replace(before, after)
}

pub fn date(text: Str) -> time.Date { time.Date.parse(text) else panic("that's a date") }

// The example's members, by position.
pub const kim: Size = 0
pub const lee: Size = 1
pub const park: Size = 2
pub const grace: Size = 3
pub const jung: Size = 4
pub const everyone = [kim, lee, park, grace, jung]

// Returns a time on Monday 2027-03-01 in the example's time zone.
pub fn at(clock: Str) -> Moment {
  time.parse("2027-03-01T{clock}:00-08:00") else panic("that's a time")
}

// Returns the roster with one more field for each of these members.
fn with_field(source: [u8], names: [Str], added: Str) -> List<u8> {
  var edited = copy source
  for name in names {
    field = `"name": "` + name + `",`
    expect edited.contains(field)
    edited = edited.replace(field, "{field} {added},")
  }

  edited
}

pub fn with_skip(source: [u8], names: [Str]) -> List<u8> {
  with_field(source, names, `"if_missing": "skip"`)
}

pub fn with_guests(source: [u8], names: [Str], dates: [Str] = ["2027-03-01"]) -> List<u8> {
  listed = dates.map(day => `"` + day + `"`).join(", ")
  with_field(source, names, `"guest_dates": [` + listed + "]")
}
