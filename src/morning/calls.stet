// Who is called when, and what follows from each call's outcome.
part of morning

// How soon to try again when the phone service didn't place a call.
const redial_pause = 30s

// Calls stop when it's time to be at church, so a first call is due at least this long before, even
// for someone whose pickup has been put back past that time.
const last_chance = 5m

fn Morning.call_from(self, person: Person) -> Moment {
  min(person.wake_at(), @arrive_by - last_chance)
}

// Returns when this person's next call is due, or none if they won't get another. Nobody is called
// once it's time to be at church.
pub fn Morning.next_call(self, person: Person) -> Moment? {
  due = try person.wakeup.next_call(@call_from(person))
  if due < @arrive_by { due } else { none }
}

pub fn Morning.first_call(self) -> Moment? {
  @people.filter_map(person => @next_call(person)).min()
}

pub fn Morning.has_begun(self) -> Bool { @people.any(person => person.wakeup.calls_started > 0) }

pub fn Morning.has_calls_left(self, now: Moment) -> Bool {
  @people.any(
    person => person.wakeup.is_on_call() or (now < @arrive_by and @next_call(person) is not none)
  )
}

// Returns whether the call that this person is on should offer a snooze. That takes another
// attempt, and time for it before the calls stop.
pub fn Morning.can_snooze(self, person: Person) -> Bool {
  person.wakeup.stage is :on_call(since)
    and person.wakeup.has_attempts_left()
    and since + longest_call + 1m * @policy.snooze_minutes < @arrive_by
}

// This person's call is due, and nobody is on a call to their phone.
pub spec fn Morning.is_waiting(self, person: Person, now: Moment) -> Bool {
  person.wakeup.is_due(@call_from(person), now) and every other in @people {
    other.wakeup.stage is not :on_call(_) or other.member.phone != person.member.phone
  }
}

// Drivers go first, since others depend on them. But a call that isn't placed uses no attempt, so
// drivers whose calls keep failing would hold the lines all morning.
fn Person.goes_first(self) -> Bool { @ride.seats > 0 and not @wakeup.was_not_placed }

// Returns who should be called now, if a line is free. Members who share a phone take turns.
fn Morning.next_to_call(self, now: Moment) -> Size? {
  claim if result is some(at) {
    at < @people.size and @people[at].wakeup.is_due(@call_from(@people[at]), now)
  }

  claim (result is none) == every person in @people { not @is_waiting(person, now) }

  busy_phones =
    @people.filter(person => person.wakeup.is_on_call()).map(person => person.member.phone)
  prove every person in @people {
    busy_phones.has(person.member.phone) == any other in @people {
      other.wakeup.stage is :on_call(_) and other.member.phone == person.member.phone
    }
  }

  due = positions_where(@people, person => {
    person.wakeup.is_due(@call_from(person), now) and not busy_phones.has(person.member.phone)
  })

  due.min_by(at => (not @people[at].goes_first(), @next_call(@people[at]) else @arrive_by))
}

// Starts the next call that's due, and returns who it's for.
pub fn Morning.start_call(edit self, now: Moment) -> Size? {
  claim if result is some(at) {
    @people[at].wakeup.attempts == (old self).people[at].wakeup.attempts + [now]
  }

  // Until it's time to be at church, nobody is kept waiting while a line is free.
  claim (result is not none)
    == (now < @arrive_by
      and (old self).people.count(person => person.wakeup.is_on_call()) < @lines
      and any person in (old self).people { (old self).is_waiting(person, now) })

  // A passenger, or anyone whose last call couldn't be placed, waits their turn. They never get a
  // line ahead of the other drivers, or of someone who has waited longer and could take it.
  claim if result is some(at) {
    (was, called) = (old self, (old self).people[at])
    every other in was.people {
      if was.is_waiting(other, now) and (called.ride.seats == 0 or called.wakeup.was_not_placed) {
        (other.ride.seats == 0 or other.wakeup.was_not_placed)
          and was.next_call(called) is some(due)
          and was.next_call(other) is some(other_due)
          and due <= other_due
      }
    }
  }

  if now >= @arrive_by or @people.count(person => person.wakeup.is_on_call()) >= @lines {
    return none
  }

  at = try @next_to_call(now)
  @people[at].wakeup.start_call(now)
  at
}

pub fn Morning.end_call(edit self, area: Area, at: Size, outcome: Outcome, now: Moment) {
  claim (@people[at].wakeup.stage is :awake(_)) == (outcome is :confirmed)
  claim (@people[at].wakeup.stage is :declined) == (outcome is :declined)
  claim @people[at].wakeup.was_not_placed == (outcome is :not_placed)
  claim @people[at].wakeup.attempts.size >= (old self).people[at].wakeup.attempts.size - 1
  claim every other, was in (old self).people {
    wakeup = @people[other].wakeup
    (other == at or wakeup == was.wakeup)
      and (outcome is :not_placed or wakeup.attempts == was.wakeup.attempts)
  }

  // Whoever takes a snooze that they were offered has another call coming.
  claim if outcome is :snoozed and (old self).can_snooze((old self).people[at]) {
    @next_call(@people[at]) is not none
  }

  // A passenger whose call doesn't wake them, with no other due before their pickup, is skipped if
  // they asked for that and didn't answer. Otherwise they're missing, until they confirm or
  // decline.
  claim if (old self).people[at].wakeup.stage is :on_call(since) {
    (was, after) = ((old self).people[at], @people[at])
    minutes = if outcome is :snoozed { @policy.snooze_minutes } else { @policy.retry_minutes }
    due = max(
      min(now, since + longest_call) + 1m * minutes,
      max(@call_from(was), was.wakeup.earliest),
    )
    was_last = was.ride.driver is not none
      and outcome is :snoozed | :unanswered | :unreported
      and (was.wakeup.attempts.size >= was.wakeup.max_attempts
        or due >= min(was.ride.pickup, @arrive_by))
    is_skipped = was_last and outcome is :unanswered and was.member.if_missing is :skip
    (after.wakeup.stage is :skipped) == is_skipped
      and after.is_missing == (after.wakeup.stage is :asleep(_) and (was.is_missing or was_last))
  }

  claim every other, was in (old self).people {
    other == at or @people[other].is_missing == was.is_missing
  }

  // Nobody loses their seat by confirming or snoozing, or for a failure of the phone service.
  claim every other, was in (old self).people {
    @people[other].ride.driver == was.ride.driver
      or (other == at and outcome is :declined | :unanswered)
  }

  // Only a driver's confirmation changes anyone's time, so nobody's does when someone drops out.
  claim if outcome is not :confirmed or @people[at].ride.seats == 0 {
    every other, was in (old self).people { @people[other].ride.pickup == was.ride.pickup }
  }

  // It only changes times in that driver's car. Unless they had been given up on, it's no news to a
  // passenger whose time stays.
  claim if outcome is :confirmed {
    every other, was in (old self).people {
      if other != at and was.ride.driver != some(at) {
        @people[other].ride == was.ride
      } else if other != at and not (old self).people[at].is_silent {
        @people[other].ride.pickup != was.ride.pickup or @people[other] == was
      }
    }
  }

  // However late the outcome is learned, it delays no call, and no car that's being counted on, by
  // more than if it had come as the call had to end.
  claim if (old self).people[at].wakeup.stage is :on_call(since) {
    (was, after) = ((old self).people[at], @people[at])
    longest_pause = 1m * max(@policy.snooze_minutes, @policy.retry_minutes)
    (if after.wakeup.stage is :asleep(next) { next <= since + longest_call + longest_pause })
      and (was.is_silent
        or after.ride.pickup <= max(was.ride.pickup, since + longest_call + hurried_prep))
  }

  // After a restart, the call may have been over for a long time.
  :on_call(started) = @people[at].wakeup.stage else panic("only a call in progress can end")
  ended = min(now, started + longest_call)
  @people[at].hang_up(outcome, ended, pause_after(outcome, @policy))

  is_driver = @people[at].ride.seats > 0
  match outcome {
    :confirmed if is_driver => confirm_driver(edit @people, area, at, ended, now)
    :confirmed => set_missing(edit @people, at, false)
    :declined if is_driver => withdraw_driver(edit @people, at)
    :declined => drop_out(edit @people, at)
    :snoozed | :unanswered | :unreported => if @is_out_of_calls(@people[at]) {
      miss_last_call(edit @people, at, outcome)
    }
    :not_placed => {}
  }
}

// Returns how long any next call has to wait.
fn pause_after(outcome: Outcome, policy: Policy) -> Duration {
  match outcome {
    :snoozed => 1m * policy.snooze_minutes
    :unanswered | :unreported | :confirmed | :declined => 1m * policy.retry_minutes
    :not_placed => redial_pause
  }
}

fn Person.hang_up(edit self, outcome: Outcome, ended: Moment, pause: Duration) {
  @wakeup.end_call(outcome, ended, pause)
  if replace(edit @is_call_outdated, false) { @texts.has_news = true }
}

// Returns whether this is a passenger who has no call due before their pickup.
fn Morning.is_out_of_calls(self, person: Person) -> Bool {
  person.ride.driver is not none
    and not (@next_call(person) is some(due) and due < person.ride.pickup)
}
