import system { FakeLog }
import ./wakeup { longest_call }

fn status(word: Str) -> web.SendResult { web.reply(200, `{"status":"` + word + `"}`) }

// Rings against a service that gives these replies in turn, and returns how many it was asked for.
fn ring(take replies: List<web.SendResult>, was_sent: Bool = false) -> (Outcome, Int) {
  phone = Phone { api: web.Client { site: web.site("https://phone.example") } }
  call = Call { id: "a", to: "+1", language: :en, say: "Hi", end_by: Clock.now() + longest_call }
  var http = web.FakeHttp { replies }, outcome = Outcome.confirmed
  with Http = edit http { outcome = phone.ring(call, was_sent) }
  (outcome, http.sent.size)
}

test "a call is followed until it ends" {
  (word, outcome) = each(
    ("confirmed", Outcome.confirmed),
    ("snoozed", Outcome.snoozed),
    ("declined", Outcome.declined),
    ("unanswered", Outcome.unanswered),
    ("expired", Outcome.not_placed),
  )
  expect ring([status("calling"), web.reply(500), status("garbled"), status(word)]) == (outcome, 4)
}

test "a resumed call that's nearly out of time isn't asked for until it has expired" {
  phone = Phone { api: web.Client { site: web.site("https://phone.example") } }
  call = Call { id: "a", to: "+1", language: :en, say: "Hi", end_by: Clock.now() + each(1s, 29s) }
  (word, outcome) = each(("confirmed", Outcome.confirmed), ("expired", Outcome.not_placed))
  with Http = web.FakeHttp { replies: [status(word)] } {
    expect phone.ring(call, was_sent: true) == outcome
  }

  expect Clock.now() > call.end_by
}

test "a rejected number uses an attempt, and isn't asked for again" {
  expect ring([web.reply(each(400, 422))]) == (:unreported, 1)
}

test "a rejection doesn't free the line of a call that's in progress" {
  expect ring([status("calling"), web.reply(400), status("confirmed")]) == (:confirmed, 3)
}

test "a call that the service never took wasn't placed" {
  expect ring(List.filled(100, web.reply(each(401, 429)))).0 == :not_placed
}

test "a call that may have rung counts, and holds its line for as long as it could last" {
  started = Clock.now()
  expect ring([web.reply(500)] + List.filled(100, web.reply(429))).0 == :unreported
  expect Clock.now() - started > longest_call
  expect ring(List.filled(100, web.reply(429)), was_sent: true).0 == :unreported
}

// ## The log

table Drawn   | code: u16? | body: Str {
  silence     | none       | ""
  calling     | 200        | `{"status":"calling"}`
  confirmed   | 200        | `{"status":"confirmed"}`
  bad_request | 400        | ""
  wrong_token | 401        | "placeholder-token isn't a token"
  bad_number  | 422        | ""
  too_many    | 429        | ""
  broken      | 500        | ""
}

fn Drawn.sent(self) -> web.SendResult {
  if @code is some(code) { web.reply(code, @body) } else { :timed_out }
}

test "whatever is refused or given up on is logged once, with its id and the last status" (
  is_call: Bool,
  first: [Drawn; 2],
  from_then_on: Drawn,
) with Log = FakeLog.new() {
  phone = Phone { api: web.Client { site: web.site("https://phone.example") } }
  (id, end_by) = ("the-id", Clock.now() + longest_call)
  replies = first[..] + List.filled(100, from_then_on)
  var http = web.FakeHttp { replies: replies.map(reply => reply.sent()) }, has_worked = false
  with Http = edit http {
    has_worked = if is_call {
      phone.ring(Call { id, to: "+1", language: :en, say: "Hi", end_by }, false) is :confirmed
    } else {
      phone.text(Message { id, to: "+1", body: "Hi" }, end_by) is :taken
    }
  }

  expect Log.lines.size == if has_worked { 0 } else { 1 }
  given = replies[..http.sent.size]
  for line in Log.lines {
    expect line.contains(id) and not line.contains("placeholder-token")
    expect line.contains("no reply came") == (given.last() == :silence)
    if given.filter_map(reply => reply.code).last() is some(code) {
      expect line.contains("last HTTP status {code}")
    }
  }
}
