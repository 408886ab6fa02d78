// The state folder. It has a file for each morning and a copy of the last good roster, from which a
// restarted worker carries on.
import io
import json { Json }
import system
import time
import ./area { Area }
import ./group { Group }
import ./morning { Morning }
import ./roster { Road }
import ./stderr

// The map is saved too, so that an edit of the roster can't pull it from under a morning.
data Record { time_zone: Text, roads: List<Road>, morning: Morning }
Record is Json { is_saved = true }

// The worker stops at this failure, since a restart could otherwise lose an attempt or a day off.
pub data Unavailable { message: Text }

pub Unavailable is Shown {
  fn text(self) -> LogLine { system.unquoted_line(@message) }
}

// Holding this keeps other workers out of the folder.
pub type Records { folder: Path, lock: io.Lock }

pub fn Records.open(folder: Path) -> Records {
  io.make_private_folders(folder) catch e { fail Unavailable { message: "{e}" } }
  lock = io.lock("{folder}/", 0s) catch e {
    fail Unavailable {
      message: if e.reason is :busy { "another worker is using the state folder" } else { "{e}" },
    }
  }

  Records { folder, lock }
}

fn Records.file(self, date: time.Date) -> Path { "{@folder}/{date}.json" }

// Returns none if that morning hasn't begun. This is the one place that decides it: a morning has
// begun once a call of it is on record.
pub fn Records.load(self, date: time.Date) -> (Morning, Area)? {
  saved = io.read(@file(date)) catch e {
    if e.reason is :missing { return none }
    fail Unavailable { message: "{e}" }
  }

  record = json.decode_saved<Record>(saved) catch e { fail damaged(date, "{e}") }

  // Earlier releases recorded even a morning with no calls.
  if not record.morning.has_begun() { return none }
  area = Area(record.time_zone, record.roads) catch e { fail damaged(date, e.message) }
  (record.morning, area)
}

// Returns the morning that an earlier run began today, unless it's too late even for its texts.
// Only a record says which zone it's in, so this tries each date that it can be somewhere.
pub fn Records.under_way(self, now: Moment) -> (Morning, Area)? {
  for date in [time.date(now - 24h), time.date(now), time.date(now + 24h)] {
    // Yesterday's damage mustn't cost today's calls. If this is the date that's to be begun next,
    // it's read again then, and that stops the worker.
    record = @load(date) catch e {
      stderr.say("not resuming {date}: {e}")
      continue
    }

    if record is some((morning, area))
        and area.date(now) == date
        and now < morning.texts_until(area) {
      return record
    }
  }

  none
}

fn damaged(date: time.Date, why: Str) -> Unavailable {
  Unavailable { message: "the record of {date} is damaged: {why}" }
}

pub fn Records.save(self, morning: Morning, area: Area) {
  record = Record { time_zone: area.time_zone, roads: area.roads, morning }
  io.save(@file(morning.date), json.encode(record)) catch e {
    fail Unavailable { message: "can't record the calls: {e}" }
  }
}

fn Records.roster_copy(self) -> Path { "{@folder}/last-good-roster.json" }

// Returns the roster that was last kept, and its source, or none if there's no usable copy.
pub fn Records.kept_roster(self) -> (Group, List<u8>)? {
  group.load(@roster_copy()) catch invalid {
    if not invalid.is_missing { stderr.say("can't use the copy of the roster: {invalid}") }
    return none
  }
}

// If the copy can't be written, any older one is removed, so that a restart can't go by that.
pub fn Records.keep_roster(self, source: [u8]) {
  io.save_private(@roster_copy(), source) catch e {
    message = "can't keep a copy of the roster: {e}"
    if @kept_roster() is some((_, kept)) and kept == source { fail Unavailable { message } }
    io.remove(@roster_copy()) catch stuck {
      fail Unavailable { message: "{message}, or remove an older one: {stuck}" }
    }

    fail Unavailable { message }
  }
}
