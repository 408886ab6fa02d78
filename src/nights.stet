// Waits through the night for the next morning, and follows edits to the roster meanwhile.
import tasks
import time
import ./area { Area }
import ./group { Group }
import ./morning { Morning }
import ./records { Records }
import ./roster { Invalid }
import ./stderr

const reread_interval = 1m

pub type Watch {
  path: Path,
  source: List<u8>,
  group: Group,
  complaint: Text? = none,  // what was last said about a bad edit
  last_due: time.Date?,     // the last morning that fell due in this run, so that it isn't repeated
}

pub type NextMorning =
  | due(Morning, Area)  // Its first call is due, or an earlier run began it.
  | without_calls(Morning)

// If the roster is no good, this starts from the copy. The first `reread` then says what's wrong.
pub fn Watch.new(take path: Path, records: Records, last_due: time.Date?) -> Watch {
  claim if succeeds { Records.keep_roster(_, result.source) returned _ }

  (newest, source) = group.load(path) catch failure { records.kept_roster() else fail failure }

  // Even the copy is saved again, since the run that wrote it may have died before it was synced.
  records.keep_roster(source)
  watch = Watch { path, group: newest, source, last_due }
  watch.log_unseated_guests()
  watch
}

// Waits until a morning is due. One with no calls is waited out if `skips_empty`, and is otherwise
// returned at once.
pub fn Watch.next_morning(edit self, records: Records, skips_empty: Bool) -> NextMorning {
  // A morning is only begun afresh if there's no record that it has begun.
  claim before Morning.new(_, date) { last Records.load(_, date) returned none }

  var announced = ""
  loop {
    @reread(records)
    now = Clock.now()
    date = @next_date(now)
    if records.load(date) is some((begun, area)) {
      @last_due = date
      return :due(begun, area)
    }

    morning = Morning(@group, date)
    first_call = morning.first_call()
    outlook = if first_call is some(due) {
      "first call at {@group.area.clock(due)}"
    } else {
      "no calls"
    }

    if announced != "{date}: {outlook}" {
      announced = "{date}: {outlook}"
      Console.print(announced)
    }

    pause = match first_call {
      some(due) if due <= now => {
        @last_due = date
        return :due(morning, @group.area)
      }
      some(due) => min(due - now, reread_interval)
      none if skips_empty => reread_interval
      none => return :without_calls(morning)
    }

    if tasks.sleep(pause) is not :woke { panic("nothing cancels the wait") }
  }
}

// A morning's calls can be over while its time to be at church is still ahead.
fn Watch.next_date(self, now: Moment) -> time.Date {
  date = @group.next_date(now)
  if @last_due != date { return date }
  date.plus_days(1) else panic("the clock is before the year 9999")
}

// A slip in the roster mustn't leave the whole group asleep, so the last good one stays in use.
fn Watch.reread(edit self, records: Records) {
  @load(records) catch Invalid(invalid) {
    if @complaint != invalid.message { stderr.say("keeping the last good roster: {invalid}") }
    @complaint = invalid.message
    return
  }

  @complaint = none
}

fn Watch.load(edit self, records: Records) {
  // An edit is only taken up once a restart would go by it too.
  claim @source == old @source or Records.keep_roster(_, @source) returned _

  source = group.read_source(@path)
  if source == @source { return }
  edited = Group.parse(source)
  records.keep_roster(source)
  @group = edited
  @source = source
  @log_unseated_guests()
}

fn Watch.log_unseated_guests(self) { @group.log_unseated_guests(from: @next_date(Clock.now())) }
