import sim
import tasks
import ./fixtures { headings_without_wood }
import ./humidity_log
import ./parts
import ./plain
import ./samples
import ./sorption

test "every finding is the plain simulation's, whether or not the estimate settled it" (seed: u64) {
  list = parts.read(samples.list(seed, 12))
  log = humidity_log.read(samples.log(seed, 6))
  one = batch.split(list)[0]
  air = log.hours.map(sorption.settled_moisture)
  found = of(one, samples.whole_days(air), Range { low: 0, high: 100 }).findings
  for i, part in list {
    expect found.get(i) == finding.of(one.rows()[i], plain.simulate(part.panel, air))
  }
}

test "there's no Replay for air that would split or crush a panel" {
  list = """
    {headings_without_wood}
    loose,0.3,1,100,0.1,bare,bare,floating,5,5,50
    glued,0.3,1,1000,0.1,bare,bare,fixed,0,0,50
    """
  one = batch.split(parts.read(list))[0]
  range = Range { low: 40, high: 55 }
  mild = Held { range, weather: samples.whole_days([9243, 8000, 10_000]) }
  expect replay(one, mild).at_risk == []

  sim.allow_panics(1)
  harsh = Held { range, weather: samples.whole_days([9243, each(6000, 13_000), 9243]) }
  expect tasks.isolated(() => replay(one, harsh).tally) fails tasks.StopReport { .. }
}
