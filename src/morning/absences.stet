// Members who aren't coming or can't be woken, and who has to hear of it.
//
// Each of these is a step of `Morning.end_call`. They take the people and not the Morning, whose
// claims only hold again once the whole change is made.
part of morning

// This is for a passenger whose last call before their pickup has ended without a confirmation.
// An unreported call skips nobody, since they may have confirmed on it, or never have been rung.
fn miss_last_call(edit people: List<Person>, at: Size, outcome: Outcome) {
  proved require at < people.size and people[at].wakeup.stage is :asleep(_)

  if outcome is :unanswered and people[at].member.if_missing is :skip {
    people[at].wakeup.skip()
    drop_out(edit people, at)
  } else {
    set_missing(edit people, at, true)
  }
}

fn set_missing(edit people: List<Person>, at: Size, is_missing: Bool) {
  if people[at].is_missing == is_missing { return }
  people[at].is_missing = is_missing
  notify_driver_of(edit people, at)
}

// Gives up any seat, and owes this person their last text.
fn drop_out(edit people: List<Person>, at: Size) {
  notify_driver_of(edit people, at)
  edit person = people[at]
  person.left_car = person.ride.driver.take()
  person.is_missing = false
  person.note_news()
}

// A silent driver's passengers have already been told that they need seats.
fn withdraw_driver(edit people: List<Person>, driver: Size) {
  proved require driver < people.size and people[driver].ride.seats > 0

  drop_out(edit people, driver)
  if not people[driver].is_silent { notify_car(edit people, driver) }
}
