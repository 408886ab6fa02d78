// dawn-caller plan ROSTER --date DATE
import cli
import io
import system
import time
import ./roster

// Places wake-up calls for a dawn prayer group.
type Command =
  | plan(roster: cli.File, PlanOptions)  // print who is coming

data PlanOptions {
  date: time.Date,  // the morning to plan
}

Command is cli.Cli
PlanOptions is cli.Cli { date as "--date DATE" }

fn print_plan(file: Path, date: time.Date) {
  group = roster.parse(io.read(file))
  for member in group.members {
    if not group.days_off.has(date) and not member.days_off.has(date) { Console.print(member.name) }
  }
}

fn report(exit_code: u8, message: Str) -> u8 {
  io.report(exit_code, "dawn-caller: {system.unquoted_line(message)}")
}

fn main() -> u8 {
  :plan(file, options) = cli.read<Command>("dawn-caller") catch e { return cli.report(e) }
  print_plan(file.path(), options.date) catch failure {
    return match failure {
      roster.Invalid(invalid) => report(2, invalid.message)
      io.Error(e) => report(2, "{e}")
    }
  }

  0
}
