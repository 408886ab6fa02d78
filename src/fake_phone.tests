// A phone service which fails the test if a call breaks a rule. By default it serves the example.
import time
import server/scenarios { FakeResponse, PeerRequest, Peers }
import ./samples { at }

// What a member has asked for. Members are identified by their position, as in the roster.
pub data Wishes { number: Text, earliest: Moment, max_attempts: Int }

// These repeat examples/roster.json, so that the program's reading of it is tested too.
fn example_wishes() -> List<Wishes> {
  [
    Wishes { number: "+12135550101", earliest: at("04:00"), max_attempts: 3 },
    Wishes { number: "+12135550102", earliest: at("04:15"), max_attempts: 4 },
    Wishes { number: "+12135550103", earliest: at("04:30"), max_attempts: 3 },
    Wishes { number: "+12135550104", earliest: at("04:50"), max_attempts: 2 },
    Wishes { number: "+12135550105", earliest: at("04:00"), max_attempts: 2 },
  ]
}

pub type Answer = confirmed | snoozed | declined | unanswered
pub data PlacedCall { who: Size, say: Text, started: Moment, ends: Moment, answer: Answer }
pub data SentText { who: Size, body: Text, sent: Moment }

pub shared data FakePhone {
  members: List<Wishes> = example_wishes(),
  lines: Int = 2,
  // How each member answers their first calls. After those, they confirm.
  answers: Map<Size, List<Answer>> = Map(),
  // Whether each of a member's texts is refused. The last entry goes for any later ones too.
  refusals: Map<Size, List<Bool>> = Map(),
  unplaceable: List<Size> = [],  // Every call for these members gets a 429.
  off: List<Size> = [],
  days_passed: Int = 0,
  call_length: Duration = 10s,
  calls: Map<Text, PlacedCall> = Map(),
  expired: Set<Text> = Set(),
  declined: Set<Size> = Set(),  // The worker has been told that these members aren't coming.
  texts: Map<Text, SentText> = Map(),
  // The ids of each member's texts, in order, whether they were taken or refused.
  text_ids: Map<Size, List<Text>> = Map(),
}

pub FakePhone is Peers {
  fn respond(edit self, request: PeerRequest) -> FakeResponse {
    expect request.header("authorization") == "Bearer placeholder-token"
    match request.route {
      ["POST", "calls"]
        if @unplaceable.any(who => @members[who].number == request.text_at("to")) => FakeResponse {
          status: 429,
        }
      ["POST", "calls"] => FakeResponse { body: `{"status":"` + @call_status(request) + `"}` }
      ["POST", "texts"] => FakeResponse { status: if @takes_text(request) { 200 } else { 400 } }
      else => FakeResponse { status: 404 }
    }
  }
}

// Returns who the request is for, who mustn't be off or want to sleep on.
fn FakePhone.recipient(self, request: PeerRequest) -> Size {
  who = @members.find_where(member => member.number == request.text_at("to"))
    else panic("a wrong number")
  expect not @off.has(who)
  expect @members[who].earliest <= request.at - 24h * @days_passed < at("00:00") + 24h
  who
}

fn FakePhone.call_status(edit self, request: PeerRequest) -> Text {
  id = request.text_at("id")
  if @calls.get(id) is some(call) {
    if request.at < call.ends { return "calling" }
    if call.answer is :declined { _ = @declined.add(call.who) }
    return call.answer.name
  }

  end_by = time.parse(request.text_at("end_by")) else panic("end_by is a time")
  if request.at >= end_by { _ = @expired.add(id) }
  if @expired.has(id) { return "expired" }

  who = @recipient(request)
  earlier = @calls_to(who)
  expect request.text_at("language") == if request.text_at("say").is_ascii() { "en" } else { "ko" }
  expect earlier.size < @members[who].max_attempts and not @declined.has(who)
  expect earlier.all(call => call.ends <= request.at)
  expect @calls.count((_, call) => request.at < call.ends) < @lines

  answer = (@answers.get(who) else []).get(earlier.size) else :confirmed
  ends = min(request.at + @call_length, end_by)
  @calls[id] = PlacedCall { who, say: request.text_at("say"), started: request.at, ends, answer }
  "calling"
}

fn FakePhone.takes_text(edit self, request: PeerRequest) -> Bool {
  (id, who, body) = (request.text_at("id"), @recipient(request), request.text_at("body"))
  edit ids = @text_ids.get_or_insert(who, [])
  _ = ids.push_unique(id)
  number = ids.find(id) else panic("it has been added")
  if (@refusals.get(who) else []).first_items(number + 1).last() == true { return false }

  first = @texts.get_or_insert(id, SentText { who, body, sent: request.at })
  expect first.who == who and first.body == body
  true
}

pub fn FakePhone.calls_to(self, who: Size) -> List<PlacedCall> {
  @calls.values().filter(call => call.who == who)
}

// Returns the minute in which each of this member's calls began, in the example's local time.
pub fn FakePhone.times(self, who: Size) -> List<Text> {
  @calls_to(who).map(call => "{time.time_of_day(call.started - 8h)}".first_bytes(5))
}

pub fn FakePhone.texts_to(self, who: Size) -> List<Text> {
  @texts.values().filter(text => text.who == who).map(text => text.body)
}

pub fn FakePhone.refused_last_text(self, who: Size) -> Bool {
  (@text_ids.get(who) else []).last() is some(id) and not @texts.has(id)
}

// Returns what this member has been told, and when, in that order. They may hear a call as late as
// its end, and hear nothing of one that they don't answer.
pub fn FakePhone.heard_by(self, who: Size) -> List<(Moment, Text)> {
  said =
    @calls_to(who).filter(call => call.answer is not :unanswered).map(call => (call.ends, call.say))
  texted = @texts.values().filter(text => text.who == who).map(text => (text.sent, text.body))
  (said + texted).sorted_by(told => told.0)
}
