// panelcast PANELS LOG
//
// Exits with 1 for a mistake in a file, 2 for a wrong argument or a file that can't be read, and 3
// if output was lost.
import cli
import io
import system
import ./humidity_log
import ./parts
import ./report
import ./sheet { Mistake }

// Forecasts the gaps, binding and splits in an antique's wooden panels.
data Options {
  panels: cli.File,  // a CSV file with a row for each panel
  log: cli.File,     // a CSV file with the columns time and humidity
}

Options is cli.Cli { panels as "PANELS", log as "LOG" }

data Failure { exit_code: u8, message: Text }

fn load<T: Owned>(file: cli.File, parse: fn(Str) -> T fails Mistake) -> T {
  text = io.read_text(file.path()) catch e { fail Failure { exit_code: 2, message: "{e}" } }
  parse(text) catch mistake {
    fail Failure { exit_code: 1, message: "{file.text()}:{mistake.line}: {mistake.message}" }
  }
}

fn run(options: Options) {
  text = report.write(load(options.panels, parts.read), load(options.log, humidity_log.read))
  io.with_stdout(print => print(text)) catch e {
    fail Failure { exit_code: 3, message: "the output is incomplete: {e.text()}" }
  }
}

fn main() -> u8 {
  options = cli.read<Options>("panelcast") catch e { return cli.report(e) }
  run(options) catch failure {
    return io.report(failure.exit_code, "panelcast: {system.unquoted_line(failure.message)}")
  }

  0
}
