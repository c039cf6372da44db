// which-way [--plan] [--csv] TELESCOPE [NIGHT]
//
// Reads the two files, compares the rules over the night, and prints the report or the CSV.
import cli
import io
import system
import ./comparisons
import ./inputs/descriptions { read_telescope }
import ./inputs/lists { read_night }
import ./reports
import ./schedules

// Chooses which way to turn a telescope, and compares that with taking the shortest turn.
data Options {
  telescope: cli.File,  // JSON with each axis's low, high, speed and parked position
  night: cli.File?,     // CSV with target, seconds, azimuth and rotator (default: standard input)
  plan: Bool,           // also plan the whole night, and show each rule's sequence breaks
  csv: Bool,            // print just the new rule's choices, or the plan's, for the control system
}

Options is cli.Cli { telescope as "TELESCOPE", night as "NIGHT" }

table Cause | exit_code: u8 {
  old_rule  | 1
  input     | 2
  output    | 3
}

data Failure { cause: Cause, message: Text }

fn source_name(file: cli.File?) -> Text { file?.text() else "standard input" }

fn bad_input(file: cli.File?, reason: Str) -> Failure {
  Failure { cause: :input, message: "{source_name(file)}: {reason}" }
}

fn read_text(file: cli.File?) -> Text {
  bytes = io.reader_or_stdin(file?.path()).read_all() catch e {
    fail Failure { cause: :input, message: "{e.unquoted()}" }
  }

  if bytes.find_invalid_utf8() is some(at) {
    line_number = bytes[..at].count(byte => byte == '\n') + 1
    fail bad_input(file, "line {line_number}: it isn't UTF-8 text")
  }

  bytes.into_text() else panic("every byte is valid")
}

fn run(options: Options) {
  description = read_text(options.telescope)
  (telescope, parked) = read_telescope(description) catch e {
    fail bad_input(options.telescope, "{e}")
  }

  list = read_text(options.night)
  night = read_night(list) catch e { fail bad_input(options.night, "{e}") }
  comparison = comparisons.compare(telescope, parked, night, options.plan) catch e {
    fail Failure {
      cause: :old_rule,
      message: "the C function's answer for {e.target} is impossible",
    }
  }

  // This is kept apart from the report, so that the tracks are freed before that's laid out.
  choices = if options.csv {
    outcomes = comparison.by_plan else comparison.by_new
    schedules.schedule(telescope, night, outcomes)
  } else {
    none
  }

  output = choices else reports.report(comparison)
  io.with_stdout(print => print(output)) catch e {
    fail Failure { cause: :output, message: "the report is incomplete: {e}" }
  }
}

fn main() -> u8 {
  options = cli.read<Options>("which-way") catch e { return cli.report(e) }
  run(options) catch failure {
    return io.report(failure.cause.exit_code, "which-way: {system.unquoted_line(failure.message)}")
  }

  0
}
