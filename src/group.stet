// A roster that has passed every check, with its map.
import io
import system
import time
import ./area { Area }
import ./roster { Invalid, Roster }
import ./stderr

pub type Group { pub readonly roster: Roster, pub readonly area: Area }
  claim @roster.is_unambiguous()

pub fn Group.parse(source: [u8]) -> Group {
  listed = roster.parse(source)
  map = Area(listed.time_zone, listed.roads)
  for member in listed.members {
    if not map.reaches_church(member.place) {
      fail Invalid { message: "no roads lead from {member.place} to {area.church}" }
    }
  }

  Group { roster: listed, area: map }
}

pub fn read_source(path: Path) -> List<u8> {
  io.read(path) catch e {
    fail Invalid { message: "{e}", is_missing: e.reason is :missing }
  }
}

// Returns the group that a file describes, and the file's bytes.
pub fn load(path: Path) -> (Group, List<u8>) {
  source = read_source(path)
  (Group.parse(source), source)
}

// Returns the date of the first morning whose time to be at church is still ahead.
pub fn Group.next_date(self, now: Moment) -> time.Date {
  today = @area.date(now)
  if now < @area.moment(today, @roster.arrive_by) { return today }
  today.plus_days(1) else panic("the clock is before the year 9999")
}

pub fn Group.log_unseated_guests(self, from: time.Date) {
  for line in @roster.unseated_guest_lines(from) { stderr.say(system.unquoted_line(line)) }
}
