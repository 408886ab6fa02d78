// The phone service, whose interface README.md describes.
import json { Json }
import tasks
import web
import ./morning { Delivery }
import ./roster { Language }
import ./wakeup { Outcome }

// How far the service's clock may be behind.
const clock_skew = 10s

// How long to keep asking after a call has to be over, in case the service is behind or slow.
const grace = 20s

// A call that has less than this left could use up an attempt without waking anyone.
const shortest_call = 30s

const poll_interval = 2s
const resend_interval = 5s

pub type Phone { api: web.Client }

// The service places one call for each id, however often it's asked.
pub data Call { id: Text, to: Text, language: Language, say: Text, end_by: Moment }

Call is Json

// The service sends one text for each id, however often it's asked.
pub data Message is Json { id: Text, to: Text, body: Text }

type Status = calling | confirmed | snoozed | declined | unanswered | expired
data Progress is Json { status: Status }

type Reply =
  | status(Status)
  | rejected  // The service won't ever take this request, as for a number that doesn't exist.
  | not_done
  | unknown  // The service may have acted on the request, or may yet.

// What the log says of the requests for one call or text. A reply's body is left out, since it
// could repeat the token.
type Replies { last_status: u16? = none, is_silent: Bool = true }

fn Replies.note(edit self, sent: web.SendResult) {
  @last_status = sent.status() else @last_status
  @is_silent = sent.status() is none
}

fn Replies.describe(self) -> LogLine {
  status = @last_status else return "no reply came"
  if @is_silent { return "last HTTP status {status}, and then no reply came" }
  "last HTTP status {status}"
}

pub fn Phone.from_env() -> Phone {
  Phone { api: web.Client { ..web.from_env(url: "PHONE_URL", bearer: "PHONE_TOKEN"), timeout: 5s } }
}

// Places the call, and returns once it has ended and its line is free. `was_sent` says that an
// earlier run may have placed it already. If the outcome can't be learned, the call still counts
// as an attempt, since the phone may have rung.
pub fn Phone.ring(self, call: Call, was_sent: Bool) -> Outcome {
  claim before Phone.ask(_, asked, _) { asked == call }

  // A request that could start the call leaves it time to be answered, or else comes too late to.
  claim before Phone.ask(_, _, _) {
    Phone.ask returned :status(:calling)
      or (last time_until(moment) returned left
        and moment == call.end_by
        and (left >= shortest_call or left <= 0s))
  }

  // Only the service can say that someone is up, has snoozed, isn't coming or didn't answer.
  claim (result is :confirmed) == Phone.ask returned :status(:confirmed)
  claim (result is :snoozed) == Phone.ask returned :status(:snoozed)
  claim (result is :declined) == Phone.ask returned :status(:declined)
  claim (result is :unanswered) == Phone.ask returned :status(:unanswered)

  // An attempt is only given back if the phone can't have rung.
  claim if result is :not_placed {
    Phone.ask returned :status(:expired)
      or (not was_sent and every Phone.ask(_, _, _) returned reply { reply is :not_done })
  }

  give_up_at = max(call.end_by, Clock.now()) + grace
  var may_have_rung = was_sent, is_placed = false, replies = Replies {}
  loop {
    invariant if is_placed { Phone.ask returned :status(:calling) }

    // To ask about a call is also to ask for it. So unless the service is known to have it, a call
    // that's nearly out of time is left to expire.
    left = time_until(call.end_by)
    if not is_placed and -clock_skew < left < shortest_call {
      if tasks.sleep(left + clock_skew) is not :woke { return :unreported }
      continue
    }

    match @ask(call, edit replies) {
      :status(:confirmed) => return :confirmed
      :status(:snoozed) => return :snoozed
      :status(:declined) => return :declined
      :status(:unanswered) => return :unanswered
      :status(:expired) => return :not_placed
      :status(:calling) => {
        may_have_rung = true
        is_placed = true
      }
      :unknown => may_have_rung = true
      :rejected => if not may_have_rung {
        Log.line("the phone service rejected the call {call.id}: {replies.describe()}")
        return :unreported
      }
      :not_done => {}
    }

    if time_until(give_up_at) <= 0s or tasks.sleep(poll_interval) is not :woke {
      Log.line("the phone service gave no outcome for the call {call.id}: {replies.describe()}")
      return if may_have_rung { :unreported } else { :not_placed }
    }
  }
}

fn Phone.ask(self, call: Call, edit replies: Replies) -> Reply {
  sent = @api.send("/calls", web.Request { method: "POST", body: :json(json.encode(call)) })
  replies.note(sent)
  if sent is :response(response) and 200 <= response.status <= 299 {
    progress = response.parse_json<Progress>() catch _ { return :unknown }
    return :status(progress.status)
  }

  if is_rejection(sent) { :rejected } else if sent.shows_not_done() { :not_done } else { :unknown }
}

// Offers the text until the service takes or refuses it, but never after `useful_until`.
pub fn Phone.text(self, message: Message, useful_until: Moment) -> Delivery {
  claim web.Client.send called or (last time_until(useful_until) returned left and left <= 0s)
  claim before web.Client.send(_, _, _) {
    last time_until(moment) returned left and moment == useful_until and left > 0s
  }

  claim (result is :taken)
    == any web.Client.send(_, _, _) returned sent { sent.status() is some(200..=299) }
  claim (result is :refused)
    == any web.Client.send(_, _, _) returned sent { sent.status() is some(400 | 422) }

  var replies = Replies {}
  while time_until(useful_until) > 0s {
    sent = @api.send("/texts", web.Request { method: "POST", body: :json(json.encode(message)) })
    replies.note(sent)
    if sent.status() is some(200..=299) { return :taken }
    if is_rejection(sent) {
      Log.line("the phone service rejected the text {message.id}: {replies.describe()}")
      return :refused
    }

    if tasks.sleep(resend_interval) is not :woke { break }
  }

  Log.line("time ran out for the text {message.id}: {replies.describe()}")
  :given_up
}

fn is_rejection(sent: web.SendResult) -> Bool { sent.status() is some(400 | 422) }

// This has a name so that a claim can tell it from the HTTP client's own looks at the clock.
fn time_until(moment: Moment) -> Duration { moment - Clock.now() }
