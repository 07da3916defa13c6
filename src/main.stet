// panelcast PANELS LOG
//
// Exits with 1 for a mistake in a file, 2 for a wrong argument or a file that can't be read, 3 if
// output was lost, and quietly with 141 if its reader has gone.
import cli
import io
import system
import ./batch
import ./humidity_log
import ./parts
import ./report
import ./sheet { Mistake }

// Forecasts the gaps, binding and splits in an antique's wooden panels.
data Options {
  panels: cli.File,  // a CSV file with a row for each panel
  log: cli.File,     // a CSV file with the columns time and humidity
}

Options is cli.Cli { panels as "PANELS", log as "LOG" }

data Failure { exit_code: u8, message: Text? }

fn load<T: Owned>(file: cli.File, parse: fn(Str) -> T fails Mistake) -> T {
  text = io.read_text(file.path()) catch e { fail Failure { exit_code: 2, message: "{e}" } }
  parse(text) catch mistake {
    fail Failure { exit_code: 1, message: "{file.text()}:{mistake.line}: {mistake.message}" }
  }
}

fn run(options: Options) {
  batches = batch.split(load(options.panels, parts.read))
  log = load(options.log, humidity_log.read)
  report.print(batches, log) catch e {
    if e.reason is :closed { fail Failure { exit_code: 141, message: none } }
    fail Failure { exit_code: 3, message: "the output is incomplete: {e.text()}" }
  }
}

fn main() -> u8 {
  options = cli.read<Options>("panelcast") catch e { return cli.report(e) }
  run(options) catch failure {
    message = failure.message else return failure.exit_code
    return io.report(failure.exit_code, "panelcast: {system.unquoted_line(message)}")
  }

  0
}
