// Waits through the night for the next morning, and follows edits to the roster meanwhile.
import tasks
import time
import ./area { Area }
import ./group { Group }
import ./morning { Morning }
import ./records { Records }
import ./roster { Invalid }
import ./stderr

const reread_interval = 1m

pub type Watch {
  path: Path,
  source: List<u8>,
  group: Group,
  complaint: Text? = none,  // what was last said about a bad edit
  last_begun: time.Date?,
}

// If the roster is no good, this starts from the copy. The first `reread` then says what's wrong.
pub fn Watch.new(take path: Path, records: Records, last_begun: time.Date?) -> Watch {
  claim if succeeds { Records.keep_roster(_, result.source) returned _ }

  (newest, source) = group.load(path) catch failure { records.kept_roster() else fail failure }

  // Even the copy is saved again, since the run that wrote it may have died before it was synced.
  records.keep_roster(source)
  watch = Watch { path, group: newest, source, last_begun }
  watch.log_unseated_guests()
  watch
}

// Returns the next morning once its first call is due, or at once if an earlier run began it. A
// morning with no calls is waited out if `skips_empty`, and is otherwise returned at once.
pub fn Watch.next_morning(edit self, records: Records, skips_empty: Bool) -> (Morning, Area) {
  // A morning is only begun afresh if there's no record that it has begun.
  claim before Morning.new(_, date) { last Records.load(_, date) returned none }

  var announced = ""
  loop {
    @reread(records)
    now = Clock.now()
    date = @next_date(now)
    if records.load(date) is some(begun) {
      @last_begun = date
      return begun
    }

    morning = Morning(@group, date)
    first_call = morning.first_call()
    outlook = if first_call is some(due) {
      "first call at {@group.area.clock(due)}"
    } else {
      "no calls"
    }

    if announced != "{date}: {outlook}" {
      announced = "{date}: {outlook}"
      Console.print(announced)
    }

    pause = if first_call is some(due) {
      due - now
    } else if skips_empty {
      reread_interval
    } else {
      0m
    }

    if pause <= 0m {
      @last_begun = date
      return (morning, @group.area)
    }

    if tasks.sleep(min(pause, reread_interval)) is not :woke { panic("nothing cancels the wait") }
  }
}

// A morning's calls can be over while its time to be at church is still ahead.
fn Watch.next_date(self, now: Moment) -> time.Date {
  date = @group.next_date(now)
  if @last_begun != date { return date }
  date.plus_days(1) else panic("the clock is before the year 9999")
}

// A slip in the roster mustn't leave the whole group asleep, so the last good one stays in use.
fn Watch.reread(edit self, records: Records) {
  @load(records) catch Invalid(invalid) {
    if @complaint != invalid.message { stderr.say("keeping the last good roster: {invalid}") }
    @complaint = invalid.message
    return
  }

  @complaint = none
}

fn Watch.load(edit self, records: Records) {
  // An edit is only taken up once a restart would go by it too.
  claim @source == old @source or Records.keep_roster(_, @source) returned _

  source = group.read_source(@path)
  if source == @source { return }
  edited = Group.parse(source)
  records.keep_roster(source)
  @group = edited
  @source = source
  @log_unseated_guests()
}

fn Watch.log_unseated_guests(self) { @group.log_unseated_guests(from: @next_date(Clock.now())) }
