// What the command prints for whoever looks after the group.
import unicode
import ./area { Area }
import ./morning { Morning, Person }

// Returns a table of the people who are coming, car by car.
pub fn plan(morning: Morning, area: Area) -> Text {
  var rows: List<List<Text>> = [["NAME", "CALL", "LEAVE", "RIDE", "NOTE"]]
  for at, person in morning.people {
    if person.ride.driver is not none { continue }
    passengers = morning.passengers_of(at)
    if person.is_expected() {
      rows.push(
        plan_row(morning, area, person, if passengers.is_empty() { "alone" } else { "drives" })
      )
    }

    ride = if person.is_expected() { "with {person.member.name}" } else { "needs a seat" }
    for passenger in passengers {
      rows.push(plan_row(morning, area, morning.people[passenger], ride))
    }
  }

  if rows.size == 1 { return "{morning.date}: nobody is coming\n" }
  "{morning.date}: at church by {area.clock(morning.arrive_by)}\n{unicode.format_table(rows, [])}"
}

fn plan_row(morning: Morning, area: Area, person: Person, ride: Str) -> List<Text> {
  call = morning.next_call(person)
  var notes = call_notes(person, call)
  if person.brings_guest(morning.date) { notes.push("brings a guest") }
  if person.has_unseated_guest { notes.push("no seat for a guest") }

  clock = call.map(due => area.clock(due)) else "none"
  [person.member.name, clock, area.clock(person.ride.pickup), ride, notes.join("; ")]
}

fn call_notes(person: Person, first_call: Moment?) -> List<Text> {
  call = first_call else return ["earliest time is too late for a call"]
  var notes = List<Text>()
  if call > person.ride.pickup {
    notes.push("earliest time is after it's time to leave")
  } else if call > person.wake_at() {
    minutes = (person.ride.pickup - call) / 1m
    notes.push("only {minutes} of {person.member.prep_minutes} minutes to get ready")
  }

  if person.ride.driver is not none and person.member.if_missing is :skip {
    notes.push("skipped if missing")
  }

  notes
}

// Returns a line for each thing that went wrong in a finished morning.
pub fn problems(morning: Morning) -> List<Text> {
  claim result.is_empty() == every person in morning.people {
    person.wakeup.is_day_off
      or (person.wakeup.stage is :awake(_) | :declined
        and not morning.needs_seat(person)
        and not person.texts.has_news
        and not person.texts.was_lost)
  }

  var lines = List<Text>()
  for person in morning.people {
    if not person.is_expected() { continue }
    if not person.wakeup.is_awake() and not person.wakeup.has_declined() {
      calls = person.wakeup.attempts.size.with_noun("call", "calls")
      lines.push("{person.member.name} didn't confirm after {calls}")
    }

    if morning.needs_seat(person) { lines.push("{person.member.name} has no ride") }
    if person.texts.has_news or person.texts.was_lost {
      lines.push("{person.member.name} wasn't told of a change to their ride")
    }
  }

  lines
}

pub fn summary(morning: Morning) -> List<Text> {
  declined = morning.people.count(person => person.wakeup.has_declined())
  coming = morning.people.count(person => person.is_expected()) - declined
  awake = morning.people.count(person => person.wakeup.is_awake())
  not_coming = if declined > 0 { ", {declined} not coming" } else { "" }
  ["{morning.date}: {awake} of {coming} confirmed{not_coming}"] + problems(morning)
}
