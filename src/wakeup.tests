fn minute(n: Int) -> Moment { Moment.epoch() + 1m * n }

fn Wakeup.ring(edit self, at: Int, outcome: Outcome) {
  expect @is_due(minute(0), minute(at))
  @start_call(minute(at))
  expect @next_call(minute(0)) is none
  @end_call(outcome, minute(at + 1), 5m)
}

test "the first call is at the later of the time to get up and the earliest time" {
  wakeup = Wakeup(minute(10), false, 3)
  expect wakeup.next_call(minute(20)) == minute(20)
  expect wakeup.next_call(minute(5)) == minute(10)
  expect not wakeup.is_due(minute(5), minute(10) - 1ms)
}

test "there's no call on a day off" {
  expect Wakeup(minute(0), true, 3).next_call(minute(0)) is none
}

test "snoozes and missed calls are followed up until the attempts run out" {
  var wakeup = Wakeup(minute(0), false, 2)
  wakeup.ring(0, each(:snoozed, :unanswered))
  expect wakeup.next_call(minute(0)) == minute(6)
  wakeup.ring(6, each(:snoozed, :unanswered))
  expect wakeup.next_call(minute(0)) is none and not wakeup.is_awake()
}

test "a confirmation ends the calls" {
  var wakeup = Wakeup(minute(0), false, 3)
  wakeup.ring(0, :confirmed)
  expect wakeup.is_awake() and wakeup.next_call(minute(0)) is none
}

test "a call that wasn't placed doesn't use an attempt" {
  var wakeup = Wakeup(minute(0), false, 1)
  wakeup.ring(0, :not_placed)
  wakeup.ring(6, :unanswered)
  expect wakeup.attempts == [minute(6)] and wakeup.calls_started == 2
}

test "declining uses an attempt, and ends the calls" {
  var wakeup = Wakeup(minute(0), false, 3)
  wakeup.ring(0, :declined)
  expect wakeup.attempts == [minute(0)] and wakeup.next_call(minute(0)) is none
  expect wakeup.has_declined() and not wakeup.is_awake()
}
