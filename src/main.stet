// panelcast PANELS LOG [--from DATE] [--years N] [--humidistat]
//
// Exits with 1 for a mistake in a file, 2 for a wrong argument, a stay that's refused or a file
// that can't be read, 3 if output was lost, and quietly with 141 if its reader has gone.
import cli
import io
import system
import time
import ./batch
import ./humidity_log { HumidityLog }
import ./parts
import ./pieces { Doubt, Source }
import ./quick_list
import ./quick_log
import ./report
import ./sheet { Mistake }
import ./stay { Stay, Years }

// Forecasts the gaps, binding and splits in an antique's wooden panels.
// One year can mislead: a panel that's crushed in summer may only split in the winter after it.
// Give --from or --years to forecast a stay, with the log's air repeated from year to year.
data Options {
  panels: cli.File,  // a CSV file with a row for each panel
  log: cli.File,     // a CSV file with the columns time and humidity
  from: time.Date?,  // the stay's first day, like 2027-03-15, or the log's first by default
  years: Years?,     // how many years it lasts, or 1 by default
  humidistat: Bool,  // recommend a range that can be set on a dial with steps of 5%
}

Options is cli.Cli {
  panels as "PANELS", log as "LOG", from as "--from DATE", years as "--years N"
}

data Failure { exit_code: u8, message: Text? }

fn refusal_of(file: cli.File, mistake: Mistake) -> Failure {
  Failure { exit_code: 1, message: "{file.text()}:{mistake.line}: {mistake.message}" }
}

// Returns none unless the path is a regular file that's read without a doubt, and doesn't change.
fn load_in_pieces<T: Owned>(path: Path, quickly: fn(Source) -> T fails Doubt) -> T? {
  {
    if io.stat(path)?.kind != :file { return none }
    source = Source.file(io.open(path))
    :file(file) = source else panic("it was just opened")
    file.fail_if_changed(() => quickly(source))
  } catch _ {
    none
  }
}

// What the quick reader can't do, the plain one does, and only it says what's wrong.
fn load<T: Owned>(
  file: cli.File,
  quickly: fn(Source) -> T fails Doubt,
  plainly: fn(Str) -> T fails Mistake,
) -> T {
  if load_in_pieces(file.path(), quickly) is some(loaded) { return loaded }

  // It may be a pipe, which can only be read once.
  bytes = io.read(file.path()) catch e { fail Failure { exit_code: 2, message: "{e}" } }
  whole = Source.text(sheet.decode(bytes) catch mistake { fail refusal_of(file, mistake) })
  if (quickly(whole) catch _ { none }) is some(loaded) { return loaded }

  :text(text) = whole else panic("it was just read")
  plainly(text) catch mistake { fail refusal_of(file, mistake) }
}

fn stay_of(options: Options, log: HumidityLog) -> Stay? {
  claim if stay.of never failed { succeeds }

  if options.from is none and options.years is none { return none }
  stay.of(log, options.from else log.first_day, options.years else 1) catch refusal {
    fail Failure { exit_code: 2, message: refusal.message }
  }
}

fn run(options: Options) {
  // Once a plain reader has found a mistake, nothing is forecast.
  claim before report.print(_, _, _, _) {
    parts.read never failed and humidity_log.read never failed
  }

  // The report is of the stay that was asked for, if any was.
  claim before report.print(_, log, asked, _) {
    match asked {
      none => options.from is none and options.years is none
      some(found) => (options.from is not none or options.years is not none)
        and found.is_of(log, options.from else log.first_day, options.years else 1)
    }
  }

  // Its range is for a humidistat just when that was asked for.
  claim before report.print(_, _, _, for_humidistat) { for_humidistat == options.humidistat }

  batches =
    load(options.panels, source => quick_list.read(source), text => batch.split(parts.read(text)))
  log = load(options.log, source => quick_log.read(source), humidity_log.read)
  asked = stay_of(options, log)
  report.print(batches, log, asked, options.humidistat) catch e {
    if e.reason is :closed { fail Failure { exit_code: 141, message: none } }
    fail Failure { exit_code: 3, message: "the output is incomplete: {e.text()}" }
  }
}

fn main() -> u8 {
  options = cli.read<Options>("panelcast") catch e { return cli.report(e) }
  run(options) catch failure {
    message = failure.message else return failure.exit_code
    return io.report(failure.exit_code, "panelcast: {system.unquoted_line(message)}")
  }

  0
}
