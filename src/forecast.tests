import ./humidity_log
import ./parts
import ./plain
import ./samples
import ./sorption

test "every finding is the plain simulation's, whether or not the estimate settled it" (seed: u64) {
  list = parts.read(samples.list(seed, 12))
  log = humidity_log.read(samples.log(seed, 6))
  one = batch.split(list)[0]
  air = log.hours.map(sorption.settled_moisture)
  found = of(one, samples.whole_days(air), Range { low: 0, high: 100 }).findings
  for i, part in list {
    expect found.get(i) == finding.of(one.rows()[i], plain.simulate(part.panel, air))
  }
}
