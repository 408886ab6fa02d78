// dawn-caller plan ROSTER [--date DATE]
// dawn-caller run ROSTER --state FOLDER [--once]
//
// PHONE_URL says where the phone service is, and PHONE_TOKEN is its token.
import cli
import printf
import time
import ./area { Area }
import ./group
import ./morning { Morning }
import ./nights { Watch }
import ./phone { Phone }
import ./records { Records }
import ./report
import ./roster
import ./stderr
import ./worker

// Only the worker's jobs reach the phone service.
claim never uses network except [worker.perform]

// Places wake-up calls for a dawn prayer group.
type Command =
  | plan(roster: cli.File, PlanOptions)  // print a morning's calls and rides
  | run(roster: cli.File, RunOptions)    // place the calls, morning after morning

data PlanOptions {
  date: time.Date?,  // the morning to plan, if not the next
}

data RunOptions {
  state: cli.File,  // the folder in which to record each morning
  once: Bool,       // stop after the next morning
}

Command is cli.Cli
RunOptions is cli.Cli { state as "--state FOLDER" }
PlanOptions is cli.Cli { date as "--date DATE" }

fn plan(file: Path, options: PlanOptions) -> u8 {
  (group, _) = group.load(file)
  date = options.date else group.next_date(Clock.now())
  group.log_unseated_guests(from: date)
  morning = Morning(group, date)
  Console.print(report.plan(morning, group.area).trim_end())
  0
}

fn run(file: Path, options: RunOptions) -> u8 {
  phone = Phone.from_env() catch e { return stop(2, "{e}") }
  folder = Records.open(options.state.path())

  // A morning that has begun no longer depends on the roster, so it's finished before that's read.
  now = Clock.now()
  var resumed: time.Date? = none
  if folder.under_way(now) is some((begun, area)) {
    exit_code = see_through(begun, area, phone, folder)

    // `--once` is for the next morning whose time to be at church is still ahead.
    if options.once and now < begun.arrive_by { return exit_code }
    resumed = begun.date
  }

  var watch = Watch(file, folder, last_due: resumed)
  loop {
    match watch.next_morning(folder, skips_empty: not options.once) {
      :due(morning, area) => {
        exit_code = see_through(morning, area, phone, folder)
        if options.once { return exit_code }
      }
      // Nothing is sent or recorded, so that the morning is left open to an edit of the roster.
      :without_calls(morning) => return summarize(morning)
    }
  }
}

// Works through the morning, and returns the exit code that it has earned.
fn see_through(due: Morning, area: Area, phone: Phone, folder: Records) -> u8 {
  var morning = copy due
  worker.work(edit morning, area, phone, folder)
  summarize(morning)
}

// Prints how the morning went, and returns its exit code.
fn summarize(morning: Morning) -> u8 {
  for line in report.summary(morning) { Console.print(printf.replace_control_chars(line)) }
  if report.problems(morning).is_empty() { 0 } else { 1 }
}

fn stop(exit_code: u8, reason: LogLine) -> u8 {
  stderr.say(reason)
  exit_code
}

fn main() -> u8 {
  command = cli.read<Command>("dawn-caller") catch e { return cli.report(e) }
  {
    match command {
      :plan(file, options) => plan(file.path(), options)
      :run(file, options) => run(file.path(), options)
    }
  } catch failure {
    match failure {
      roster.Invalid(invalid) => stop(2, "{invalid}")
      records.Unavailable(unavailable) => stop(3, "{unavailable}")
    }
  }
}
