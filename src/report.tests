import system { FakeStdout }
import ./fixtures { headings_without_wood }
import ./parts
import ./plain
import ./plain_report
import ./printed { Report }
import ./risks as plain_risks
import ./samples
import ./sorption { Moisture }

with Stdout = FakeStdout.new()

fn expect_plain_report(list: Str, readings: Str, batch_size: Size) {
  (panels, log) = (parts.read(list), humidity_log.read(readings))
  print(batch.split(panels, batch_size), log)
  expect Stdout.out.utf8_lossy() == plain_report.write(panels, log)
}

test "the report is the same however the list is cut into batches" (
  seed: u64,
  count: u8,
  size: u8,
) {
  expect_plain_report(samples.list(seed, 1 + count % 20), samples.log(seed, 4), 1 + size % 7)
}

test "the largest and smallest figures and odd names keep their columns" {
  list = """
    {headings_without_wood},crush_limit,strain_limit
    free,0.01,1,1,1000,paint,paint,fixed,0.001,0.01,50,,
    {each("\u{feff}x", "\u{feff}\u{feff}x", "e\u{301}", "\u{1f469}\u{200d}\u{1f527}")},0.8,100,10000,0.1,bare,bare,fixed,0,0,50,0.01,0.01
    \u{feff}y,0.8,100,10000,0.1,bare,bare,{each("fixed", "floating")},0.12,9999.999,1,0.01,100
    z,0.8,100,10000,0.1,bare,bare,fixed,10000,0,100,100,0.01
    """
  expect_plain_report(list, "time,humidity\n0000-01-01,100\n0000-01-09,1\n", each(1, 9))
}

test "a report grows no faster than its list, however long a name is" (seed: u64, size: u16) {
  var rows = samples.list(seed, 30).lines().map(line => "{line}\n")
  long = 1 + Int(seed % 30)
  rows[long] = each("x", "\u{5929}").repeat(size % 5000) + rows[long]
  list = rows.join("")
  print(batch.split(parts.read(list), 7), humidity_log.read(samples.log(seed, 2)))

  // A panel has at most six lines, and is named at most five times.
  expect Stdout.out.size <= 1000 + 30 * 6 * 160 + 5 * list.size
}

test "a long name is printed whole, and only moves its own line" {
  name = each("x", "\u{5929}").repeat(each(39, 40, 41, 79, 80, 81, 500))
  list = samples.list(1, 5) + "{name},oak,flat,500,1,bare,bare,floating,0,0,50,,,,\n"
  expect_plain_report(list, samples.log(1, 4), each(1, 9))
}

test "a stay's report is the same however the list is cut into batches" (seed: u64, size: u8) {
  (panels, log) = (parts.read(samples.list(seed, 5)), humidity_log.read(samples.long_log(seed)))
  print(batch.split(panels, 2 + size % 3), log, stay.of(log, log.first_day, 2))
  expect Stdout.out.utf8_lossy() == plain_report.write(panels, log, years: 2)
}

test "a long name only moves its own line among the joints that get worse" {
  name = "\u{5929}".repeat(each(40, 41))
  list = samples.list(1, 5) + "{name},oak,flat,500,1,bare,bare,fixed,0,0,40,,,,\n"
  log = humidity_log.read("time,humidity\n9998-01-01,30\n9998-07-01,70\n9998-12-31,70\n")
  print(batch.split(parts.read(list), 4), log, stay.of(log, log.first_day, 2))
  expect Stdout.out.utf8_lossy().contains("{name}  strain rises")
  expect Stdout.out.utf8_lossy() == plain_report.write(parts.read(list), log, years: 2)
}

test "a humidistat's report is the same however the list is cut into batches" (
  seed: u64,
  count: u8,
  size: u8,
) {
  (panels, log) =
    (parts.read(samples.list(seed, 1 + count % 12)), humidity_log.read(samples.log(seed, 4)))
  print(batch.split(panels, 1 + size % 7), log, for_humidistat: true)
  expect Stdout.out.utf8_lossy() == plain_report.write(panels, log, humidistat: true)
}

fn is_strained(part: parts.Part, air: [Moisture]) -> Bool {
  plain.simulate(part.panel, air).most_tension * 5 > part.panel.strain_limit * 4
}

test "an owner who takes up the range too late to keep a panel safe has been warned" (
  seed: u64,
  for_humidistat: Bool,
) {
  (panels, log) = (parts.read(samples.list(seed, 4)), humidity_log.read(samples.log(seed, 8)))
  print(batch.split(panels, 2), log, for_humidistat: for_humidistat)
  report = Report(Stdout.out.utf8_lossy())
  range = report.range() else return
  logged = log.hours.map(sorption.settled_moisture)
  and_after = logged + List.filled(60 * 24, sorption.settled_at(range.low))
  for part in panels {
    if is_strained(part, and_after) and not is_strained(part, logged) {
      expect report.advice.contains("Once crushed, a panel may split inside it.")
    }
  }
}

test "a joint that isn't listed after the range comes to no harm in any weather inside it" (
  seed: u64,
  for_humidistat: Bool,
) {
  (panels, log) = (parts.read(samples.list(seed, 8)), humidity_log.read(samples.log(seed, 2)))
  print(batch.split(panels, 3), log, for_humidistat: for_humidistat)
  report = Report(Stdout.out.utf8_lossy())
  range = report.range() else return
  (low, high) = (sorption.settled_at(range.low), sorption.settled_at(range.high))
  air = samples.air(seed, 200, low, high) + List.filled(1000, high) + List.filled(1000, low)
  for part in panels {
    if not report.lists_after_the_range(part.name) {
      expect plain_risks.of(part.panel, plain.simulate(part.panel, air)) == []
    }
  }
}
