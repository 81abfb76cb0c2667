// pipefreeze [--hours N] STATION
import cli
import io
import system
import ./freezing
import ./report
import ./station

type Hours = Int where 1 <= it <= 8760

// Says how long each pipe run has after its heating fails, and suggests a draining round.
data Options {
  file: cli.FileOrDash,  // the station, as JSON, or - for standard input
  hours: Hours = 72,     // how far to look ahead
}

Options is cli.Cli { file as "STATION" }

fn complain(exit_code: u8, message: Str) -> u8 {
  io.report(exit_code, "pipefreeze: {system.unquoted_line(message)}")
}

fn main() -> u8 {
  options = cli.read<Options>("pipefreeze") catch e { return cli.report(e) }
  source = io.reader_or_stdin(options.file.path()).read_all() catch e { return complain(2, "{e}") }
  site = station.parse(source) catch e { return complain(2, e.message) }
  text = report.blockage_times(site, freezing.forecast(site, options.hours))
  io.write_stdout(text) catch e { return complain(3, "the report is incomplete: {e}") }

  0
}
