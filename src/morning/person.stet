// What a morning keeps about each member.
part of morning

pub data Person {
  member: Member,
  wakeup: Wakeup,
  ride: Ride,
  planned: Ride? = none,  // The ride that the morning began with. Older records don't have it.
  has_unseated_guest: Bool = false,  // Their guest didn't fit in the usual car, and isn't coming.
  left_car: Size? = none,  // The driver whose car they were in when they dropped out.
  is_missing: Bool = false,  // This passenger's calls didn't wake them in time for their pickup.
  is_silent: Bool = false,  // This driver has been given up on, until they confirm.
  has_come_back: Bool = false,  // This driver confirmed after being given up on.
  is_call_outdated: Bool = false,  // News has come since the call in progress was started.
  is_out_of_reach: Bool = false,  // A text was refused after they confirmed, and none taken since.
  texts: Texts = Texts {},
}

// News is any change to what a person would be told: their ride, a warning about their driver, or a
// driver's lists of who isn't coming or hasn't confirmed.
//
// Each text tells all of that, so one covers any amount of news. A person has one on its way at a
// time, so that an old one can't arrive after a new one.
pub data Texts {
  has_news: Bool = false,  // News has come since the last text was written.
  started: Int = 0,
  sending: Text? = none,
  was_lost: Bool = false,  // The service didn't take the last one.
}

pub Person is Json

pub fn Person.is_expected(self) -> Bool { not @wakeup.is_day_off }

pub fn Person.wake_at(self) -> Moment { @ride.pickup - 1m * @member.prep_minutes }

// Returns whether this driver is still being counted on.
fn Person.can_drive(self) -> Bool {
  @is_expected() and not @is_silent and not @wakeup.has_dropped_out()
}

// The guest only comes if the member does.
pub fn Person.brings_guest(self, date: time.Date) -> Bool {
  @member.guest_dates.has(date) and not @has_unseated_guest
}

fn Person.guests(self, date: time.Date) -> Int {
  if @brings_guest(date) { 1 } else { 0 }
}

// Owes this person a text, which goes at once. A call in progress can't be reworded, and may be
// heard after that text, so another one follows the call.
fn Person.note_news(edit self) {
  @texts.has_news = true
  if @wakeup.is_on_call() { @is_call_outdated = true }
}

pub fn positions_where(people: [Person], matches: fn(Person) -> Bool) -> List<Size> {
  claim every at in result { at < people.size and matches(people[at]) }
  claim every at, person in people { result.has(at) or not matches(person) }

  var positions = List<Size>()
  for at, person in people {
    if matches(person) { positions.push(at) }
  }

  positions
}
