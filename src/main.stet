// trackdefects REPORT POLICY RECORDS... [--as-of TIME] [--shortest METERS]
//
// Reads the files, replays them through the library in track/, and prints one report.
import cli
import io
import json { Json }
import system
import ./reports
import ./track/policy { Policy }
import ./track/register { Register }
import ./track/replay { Records }
import ./track/stretch { Length }

// Works out a line's defects and speed restrictions from its inspection runs, clamps and repairs.
data Options {
  report: Report,  // speeds, restrictions, work, history or clamps
  policy: cli.File,  // a JSON file of tolerances, severity bands and deadlines
  records: Files,  // JSON files of runs, clamps and repairs, in any order
  as_of: Moment?,  // leave out later records, and judge deadlines and clamps at this time, not now
  shortest: Length?,  // in speeds, join each stretch that's shorter than this to a slower neighbor
} where shortest is none or report is :speeds, "--shortest is only for the speeds report"

Options is cli.Cli {
  report as "REPORT",
  policy as "POLICY",
  records as "RECORDS",
  as_of as "--as-of TIME",
  shortest as "--shortest METERS"
}

type Report = speeds | restrictions | work | history | clamps

// With no records at all, a slip on the command line would show a line that's clear throughout.
type Files = List<cli.File> where it.size > 0

// Each one holds the message for the user.
type Failure = refused(Text) | read_failed(Text) | write_failed(Text)

fn read_json<T: Json + Owned>(file: cli.File) -> T {
  contents = io.read(file.path()) catch e { fail Failure.read_failed("{e}") }
  json.decode_strict<T>(contents) catch e { fail Failure.refused("{file.path()}: {e}") }
}

fn load_register(options: Options, now: Moment) -> Register {
  policy = read_json<Policy>(options.policy)
  var records = Records {}
  for file in options.records { records.append(read_json<Records>(file)) }

  if options.as_of is not none { records.drop_after(now) }

  records.replay(policy, now) catch e { fail Failure.refused(e.text()) }
}

fn run(options: Options) {
  now = options.as_of else Clock.now()
  register = load_register(options, now)
  for warning in register.warnings { _ = report_problem(0, "warning: {warning}") }

  report = match options.report {
    :speeds => reports.speed_table(register, now, options.shortest)
    :restrictions => reports.restriction_list(register, now)
    :work => reports.work_list(register, now)
    :history => reports.histories(register)
    :clamps => reports.clamp_list(register, now)
  }

  io.with_stdout(print => print(report)) catch e {
    fail Failure.write_failed("the output is incomplete: {e.text()}")
  }
}

// Prints the message on standard error, with any control characters escaped, and returns the code.
fn report_problem(exit_code: u8, message: Str) -> u8 {
  io.report(exit_code, "trackdefects: {system.unquoted_line(message)}")
}

fn main() -> u8 {
  options = cli.read<Options>("trackdefects") catch e { return cli.report(e) }
  run(options) catch failure {
    return match failure {
      :refused(message) => report_problem(1, message)
      :read_failed(message) => report_problem(2, message)
      :write_failed(message) => report_problem(3, message)
    }
  }

  0
}
