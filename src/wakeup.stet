// One person's wake-up: the calls that they've had, and when the next may be made.
import json { Json }

// The phone service hangs up this long after a call was started, if the call hasn't ended by then.
pub const longest_call = 2m

pub type Stage =
  | asleep(next_call: Moment)  // A snooze or a retry puts the next call off until then.
  | on_call(since: Moment)
  | awake(since: Moment)
  | declined
  | skipped  // A passenger didn't answer in time, and had asked not to be waited for.

// How a call ended. `not_placed` means that the phone is known not to have rung.
// `unreported` means that the service rejected the number, or never said how the call ended.
pub type Outcome = confirmed | snoozed | declined | unanswered | unreported | not_placed

pub type Wakeup {
  pub readonly earliest: Moment,
  pub readonly is_day_off: Bool,
  pub readonly max_attempts: Int,
  // When each call that may have rung was started.
  pub readonly attempts: List<Moment>,
  // This also counts the calls that weren't placed, so it gives each call a number of its own.
  pub readonly calls_started: Int,
  pub readonly stage: Stage,
  // The last call that ended couldn't be placed.
  pub readonly was_not_placed: Bool = false,
}
  claim every attempt in @attempts { attempt >= @earliest }
  claim if @is_day_off { @attempts.is_empty() }
  claim @attempts.is_empty() or @attempts.size <= @max_attempts
  claim if @stage is :on_call(since) { @attempts.last() == some(since) }
  // Nobody counts as awake without having been rung, so nobody does on a day off.
  claim if @stage is :awake(_) { not @attempts.is_empty() }

pub Wakeup is Json

pub fn Wakeup.new(earliest: Moment, is_day_off: Bool, max_attempts: Int) -> Wakeup {
  Wakeup {
    earliest,
    is_day_off,
    max_attempts,
    attempts: [],
    calls_started: 0,
    stage: :asleep(earliest),
  }
}

pub fn Wakeup.is_awake(self) -> Bool { @stage is :awake(_) }
pub fn Wakeup.is_on_call(self) -> Bool { @stage is :on_call(_) }
pub fn Wakeup.has_declined(self) -> Bool { @stage is :declined }
pub fn Wakeup.has_attempts_left(self) -> Bool { not @is_day_off and @attempts.size < @max_attempts }

pub fn Wakeup.has_dropped_out(self) -> Bool {
  // The morning's claims rely on this, so it's said the other way round too.
  claim result == (@stage is not :asleep(_) | :on_call(_) | :awake(_))

  @stage is :declined | :skipped
}

// Returns when to call someone who should be up at `wake_at`, or none if no call is to be started.
pub fn Wakeup.next_call(self, wake_at: Moment) -> Moment? {
  :asleep(put_off_until) = @stage else return none
  if not @has_attempts_left() { return none }
  max(max(wake_at, put_off_until), @earliest)
}

pub fn Wakeup.is_due(self, wake_at: Moment, now: Moment) -> Bool {
  // Someone who wants a call gets one.
  claim if @stage is :asleep(put_off_until) and not @is_day_off and @attempts.size < @max_attempts {
    result == (now >= wake_at and now >= put_off_until and now >= @earliest)
  } else {
    not result
  }

  @next_call(wake_at) is some(due) and due <= now
}

pub fn Wakeup.start_call(edit self, now: Moment) {
  proved require @stage is :asleep(_) and @has_attempts_left() and now >= @earliest
  claim @attempts == old @attempts + [now]
  claim @was_not_placed == old @was_not_placed

  @attempts.push(now)
  @calls_started += 1
  @stage = :on_call(now)
}

// The next call, if one is needed, waits for `pause`.
pub fn Wakeup.end_call(edit self, outcome: Outcome, now: Moment, pause: Duration) {
  require @stage is :on_call(_)
  claim @is_awake() == (outcome is :confirmed)
  claim (@stage is :declined) == (outcome is :declined)
  claim if outcome is not :not_placed { @attempts == old @attempts }
  claim @attempts.size >= (old @attempts).size - 1
  claim @was_not_placed == (@attempts.size < (old @attempts).size)

  @stage = match outcome {
    :confirmed => :awake(now)
    :declined => :declined
    :snoozed | :unanswered | :unreported | :not_placed => :asleep(now + pause)
  }

  @was_not_placed = outcome is :not_placed
  if @was_not_placed { _ = @attempts.pop() }
}

pub fn Wakeup.skip(edit self) {
  proved require @stage is :asleep(_)

  @stage = :skipped
}
