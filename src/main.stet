// Reads one commercial's dossier, and prints its report. The other modules are the library, and
// use no ports.
import cli
import io
import json
import system
import time { Date }
import zone
import ./dossier { Dossier }
import ./layout
import ./report { Report }

// Lists a commercial's usable edits, who is still bound to it, and what keeping it alive would
// cost.
data Options {
  file: cli.File?,
  on: Date?,       // report as of this date (default: today)
  through: Date?,  // quote through this date (default: until each edit expires)
  due: Bool,       // list the fees that keeping every edit takes, and anyone else's next one
  json: Bool,      // print JSON, which also lists each fee and cycle
}

Options is cli.Cli {
  file as "FILE", on as "--on DATE", through as "--through DATE"
}

// Each failure holds the message for the user.
type Failure = bad_dossier(Text) | cannot_start(Text) | write_failed(Text)

// Deadlines are calendar dates, so UTC would release people early or late for most users.
fn local_today() -> Date {
  here = zone.local(system.time_zone()) catch _ {
    fail Failure.cannot_start("the local time zone is unknown, so give a date with --on")
  }

  here.to_local(Clock.now()).date
}

fn render(
  file: Dossier,
  date: Date,
  horizon: Date?,
  as_json: Bool,
  lists_due: Bool = false,
) -> Text {
  summary = Report.of(file, date, horizon, lists_fees: as_json, lists_due: lists_due)
  if as_json { json.pretty(json.encode(summary)) + "\n" } else { layout.text(summary) }
}

fn run(options: Options) {
  date = options.on else local_today()
  if options.through is some(horizon) and horizon < date {
    fail Failure.cannot_start("--through is before the report's date, {date}")
  }

  source = io.reader_or_stdin(options.file?.path()).read_all() catch e {
    fail Failure.cannot_start("{e}")
  }

  file = Dossier.parse(source) catch e { fail Failure.bad_dossier("{e}") }
  output = render(file, date, options.through, options.json, options.due) catch e {
    fail Failure.bad_dossier("{e}")
  }

  io.with_stdout(add => add(output)) catch e {
    fail Failure.write_failed("the output is incomplete: {e.text()}")
  }
}

// Prints the message on standard error, with any control characters escaped, and returns the code.
fn report_error(exit_code: u8, message: Str) -> u8 {
  io.report(exit_code, "holdfee: {system.unquoted_line(message)}")
}

fn main() -> u8 {
  options = cli.read<Options>("holdfee") catch e { return cli.report(e) }
  run(options) catch failure {
    return match failure {
      :bad_dossier(message) => report_error(1, message)
      :cannot_start(message) => report_error(2, message)
      :write_failed(message) => report_error(3, message)
    }
  }

  0
}
