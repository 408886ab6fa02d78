// A phone service for the example's members, which fails the test if a call breaks a rule.
import time
import server/scenarios { FakeResponse, PeerRequest, Peers }
import ./samples { at }

// These repeat examples/roster.json, so that the program's reading of it is tested too.
pub table Who | number: Str    | earliest: Str | max_attempts: Int {
  kim         | "+12135550101" | "04:00"       | 3
  lee         | "+12135550102" | "04:15"       | 4
  park        | "+12135550103" | "04:30"       | 3
  grace       | "+12135550104" | "04:50"       | 2
  jung        | "+12135550105" | "04:00"       | 2
}

const line_count = 2

pub type Answer = confirmed | snoozed | unanswered
pub data PlacedCall { who: Who, say: Text, started: Moment, ends: Moment, answer: Answer }

pub shared data FakePhone {
  // How each member answers their first calls. After those, they confirm.
  answers: Map<Who, List<Answer>> = Map(),
  off: List<Who> = [],
  days_passed: Int = 0,
  call_length: Duration = 10s,
  calls: Map<Text, PlacedCall> = Map(),
  texts: Map<Text, (Who, Text)> = Map(),
}

pub FakePhone is Peers {
  fn respond(edit self, request: PeerRequest) -> FakeResponse {
    expect request.header("authorization") == "Bearer placeholder-token"
    match request.route {
      ["POST", "calls"] => FakeResponse { body: `{"status":"` + @call_status(request) + `"}` }
      ["POST", "texts"] => {
        text = (@recipient(request), request.text_at("body"))
        expect @texts.get_or_insert(request.text_at("id"), text) == text
        FakeResponse {}
      }
      else => FakeResponse { status: 404 }
    }
  }
}

// Returns who the request is for, who mustn't be off or want to sleep on.
fn FakePhone.recipient(self, request: PeerRequest) -> Who {
  who = Who.all.first_where(who => who.number == request.text_at("to")) else panic("a wrong number")
  expect not @off.has(who)
  expect request.at >= at(who.earliest) + 24h * @days_passed
  who
}

fn FakePhone.call_status(edit self, request: PeerRequest) -> Text {
  id = request.text_at("id")
  if @calls.get(id) is some(call) {
    return if request.at < call.ends { "calling" } else { call.answer.name }
  }

  end_by = time.parse(request.text_at("end_by")) else panic("end_by is a time")
  if request.at >= end_by { return "expired" }

  who = @recipient(request)
  earlier = @calls_to(who)
  expect earlier.size < who.max_attempts
  expect earlier.all(call => call.ends <= request.at)
  expect @calls.count((_, call) => request.at < call.ends) < line_count

  answer = (@answers.get(who) else []).get(earlier.size) else :confirmed
  ends = min(request.at + @call_length, end_by)
  @calls[id] = PlacedCall { who, say: request.text_at("say"), started: request.at, ends, answer }
  "calling"
}

pub fn FakePhone.calls_to(self, who: Who) -> List<PlacedCall> {
  @calls.values().filter(call => call.who == who)
}

// Returns the minute in which each of this member's calls began, in the example's local time.
pub fn FakePhone.times(self, who: Who) -> List<Text> {
  @calls_to(who).map(call => "{time.time_of_day(call.started - 8h)}".first_bytes(5))
}

pub fn FakePhone.texts_to(self, who: Who) -> List<Text> {
  @texts.values().filter(text => text.0 == who).map(text => text.1)
}
