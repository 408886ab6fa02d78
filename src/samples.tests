// What several files of tests share.
import time

pub const example: [u8] = embed "../examples/roster.json"

// Returns the example roster with one piece of its text replaced.
pub fn example_with(before: Str, after: Str) -> List<u8> {
  expect example.contains(before)
  example.replace(before, after)
}

pub fn date(text: Str) -> time.Date { time.Date.parse(text) else panic("that's a date") }
