// dawn-caller plan ROSTER --date DATE
import cli
import io
import system
import time
import ./group { Group }
import ./morning { Morning }
import ./report
import ./roster

// Places wake-up calls for a dawn prayer group.
type Command =
  | plan(roster: cli.File, PlanOptions)  // print a morning's calls and rides

data PlanOptions {
  date: time.Date,  // the morning to plan
}

Command is cli.Cli
PlanOptions is cli.Cli { date as "--date DATE" }

fn print_plan(file: Path, date: time.Date) {
  group = Group.parse(io.read(file))
  Console.print(report.plan(Morning(group, date), group.area).trim_end())
}

fn complain(exit_code: u8, message: Str) -> u8 {
  io.report(exit_code, "dawn-caller: {system.unquoted_line(message)}")
}

fn main() -> u8 {
  :plan(file, options) = cli.read<Command>("dawn-caller") catch e { return cli.report(e) }
  print_plan(file.path(), options.date) catch failure {
    return match failure {
      roster.Invalid(invalid) => complain(2, invalid.message)
      io.Error(e) => complain(2, "{e}")
    }
  }

  0
}
