// Who is owed a text, when it may go, and the warning that follows a refused one.
part of morning

// The last calls can end after it's time to be at church, and can change rides. So texts go on for
// at least this long after that time.
const last_texts = 5m

// How a text ended. It's `given_up` if its time ran out before the service took or refused it.
pub type Delivery = taken | refused | given_up

// Owes a driver and each of their passengers a text.
fn notify_car(edit people: List<Person>, driver: Size) {
  proved require driver < people.size and people[driver].ride.seats > 0
  claim people.size == (old people).size and every at, was in old people {
    now = people[at]
    now.wakeup == was.wakeup
      and now.is_silent == was.is_silent
      and now.ride == was.ride
      and if at == driver or was.ride.driver == some(driver) {
        is_owed_news(now)
      } else {
        now == was
      }
  }

  for at in 0..people.size {
    edit person = people[at]
    if at == driver or person.ride.driver == some(driver) { person.note_news() }
  }
}

// Owes this person's driver a text, if they have one who's still being counted on.
fn notify_driver_of(edit people: List<Person>, at: Size) {
  if people[at].ride.driver is some(driver) and people[driver].can_drive() {
    people[driver].note_news()
  }
}

// Returns when it's too late to text anyone about this morning.
pub fn Morning.texts_until(self, area: Area) -> Moment {
  min(max(@latest_arrival(), @arrive_by + last_texts), area.end_of_day(@date))
}

// A text could wake someone, so it keeps to their earliest time and their days off.
pub fn Person.is_text_due(self, now: Moment) -> Bool {
  claim if result { not @wakeup.is_day_off and now >= @wakeup.earliest }

  // Nothing else holds up a text that's owed, but for one that's on its way.
  claim if @texts.has_news and not @wakeup.is_day_off and now >= @wakeup.earliest {
    result == (@texts.sending is none)
  }

  @texts.has_news and @texts.sending is none and @is_expected() and now >= @wakeup.earliest
}

// A text isn't waited for if its person's earliest time is after every car has arrived.
pub fn Morning.has_texts_left(self) -> Bool {
  @people.any(person => person.texts.sending is not none or person.is_text_due(@latest_arrival()))
}

pub fn Morning.start_text(edit self, at: Size, body: Str, now: Moment) {
  proved require at < @people.size and @people[at].is_text_due(now)

  // It only settles what this person is owed.
  claim @people[at].texts.sending == some(body)
  claim every other, was in (old self).people { other == at or @people[other] == was }

  @people[at].texts = Texts { started: @people[at].texts.started + 1, sending: body }
}

pub fn Morning.end_text(edit self, at: Size, delivery: Delivery) {
  claim @people[at].texts.was_lost == (delivery is not :taken)

  // A confirmed driver's refused text warns those of their passengers whose ride isn't as planned,
  // or all of them if the driver had been given up on. Only a text that's taken ends that.
  claim every other, was in (old self).people {
    if was.ride.driver == some(at) and was.planned is some(planned) {
      is_new = (was.ride.driver, was.ride.pickup) != (planned.driver, planned.pickup)
        or @people[at].has_come_back
      @needs_warning(@people[other]) == match delivery {
        :taken => false
        :refused => is_new and @people[at].wakeup.stage is :awake(_)
        :given_up => (old self).needs_warning(was)
      }
    }
  }

  // Nothing changes for anyone else, except that a warning which begins or ends is news.
  claim every other, was in (old self).people {
    now = @people[other]
    other == at
      or if @needs_warning(now) == (old self).needs_warning(was) {
        now == was
      } else {
        texts = Texts { ..was.texts, has_news: true }
        now == Person { ..was, texts, is_call_outdated: now.is_call_outdated }
      }
  }

  @people[at].texts.sending = none
  @people[at].texts.was_lost = delivery is not :taken
  if delivery is :given_up { return }

  is_out_of_reach = delivery is :refused and @people[at].wakeup.is_awake()
  if replace(edit @people[at].is_out_of_reach, is_out_of_reach) == is_out_of_reach { return }
  for other in 0..@people.size {
    if @people[other].ride.driver == some(at) and @people[other].is_new_to(@people[at]) {
      @people[other].note_news()
    }
  }
}

// Returns whether this passenger's driver may not know of their ride.
pub fn Morning.needs_warning(self, person: Person) -> Bool {
  person.ride.driver is some(driver)
    and @people[driver].is_out_of_reach
    and person.is_new_to(@people[driver])
}

// A driver who was given up on has heard that their passengers are leaving, so they're all new.
fn Person.is_new_to(self, driver: Person) -> Bool { driver.has_come_back or @is_off_plan() }

// If the record has no plan, anyone who has been owed a text may have a new driver or time.
fn Person.is_off_plan(self) -> Bool {
  planned = @planned else return @texts.has_news or @texts.started > 0
  @ride.driver != planned.driver or @ride.pickup != planned.pickup
}
