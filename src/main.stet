// pipefreeze [--hours N] STATION
//
// Exits with 0 if the round saves every run that would block, 1 if it doesn't, 2 if the input is
// wrong and 3 if the report couldn't be written.
import cli
import io
import system
import ./freezing
import ./planner
import ./report
import ./station
import ./survey { Survey }

type Hours = Int where 1 <= it <= 8760

// Says how long each pipe run has after its heating fails, and suggests a draining round.
data Options {
  file: cli.FileOrDash,  // the station, as JSON, or - for standard input
  hours: Hours = 72,     // how far to look ahead
}

Options is cli.Cli { file as "STATION" }

fn complain(exit_code: u8, message: Str) -> u8 {
  io.report(exit_code, "pipefreeze: {system.unquoted_line(message)}")
}

fn main() -> u8 {
  options = cli.read<Options>("pipefreeze") catch e { return cli.report(e) }
  source = io.reader_or_stdin(options.file.path()).read_all() catch e { return complain(2, "{e}") }
  site = station.parse(source) catch e { return complain(2, e.message) }
  outlook = freezing.forecast(site, options.hours)
  surveyed = Survey(site, outlook)
  plan = planner.plan(surveyed)
  text = report.text(site, outlook, plan)
  io.write_stdout(text) catch e { return complain(3, "the report is incomplete: {e}") }

  if plan.round.score() < surveyed.count_at_risk() { 1 } else { 0 }
}
