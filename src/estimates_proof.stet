// What the vectors hold, a lane at a time.
part of estimates

spec fn gauge_of(panel: Panel, frame: Frame) -> Gauge {
  Gauge { panel, frame: frame.taking_in(panel.start) }
}

spec fn Block.has(self, k: Size, gauged: Gauge) -> Bool {
  k < lane_count
    and (every share in 0..4 {
      identical(@rates[share][k], F32(gauged.panel.rates[share]))
        and identical(@gains[share][k], F32(gauged.panel.gains[share]))
    })
    and identical(@start[k], gauged.start())
    and identical(@reach[k], F32(gauged.frame.reach))
    and identical(@presses_above[k], F32(gauged.panel.swell_room))
    and identical(@crushes_above[k], F32(extremes.crushes_above(gauged.panel)))
    and identical(@fails_above[k], F32(extremes.fails_above(gauged.panel)))
}

spec fn Setup.has_share(self, k: Size, gauged: Gauge, share: Share) -> Bool {
  paced = pace.of(gauged.panel.rates[share])
  k < lane_count
    and identical(@levels[share][k], gauged.start() * paced.lag)
    and identical(@keeps[share][k], paced.keeps)
    and identical(@keeps_in_a_day[share][k], paced.keeps_in_a_day)
    and identical(@takes_in_a_day[share][k], paced.takes_in_a_day)
    and identical(@lags[share][k], paced.lag)
    and identical(@weights[share][k], gauged.weight(share))
}

// The lane's numbers have been worked out for its first few shares.
spec fn Setup.has_shares(self, k: Size, gauged: Gauge, count: Int) -> Bool {
  0 <= count <= 4
    and k < lane_count
    and (every share in 0..count { @has_share(k, gauged, share) })
    and identical(@scale[k], gauged.scale())
    and identical(@offset[k], offset_of_first(gauged, count))
    and identical(@doubt[k], doubt_of_first(gauged, count))
}

spec fn Setup.has(self, k: Size, gauged: Gauge) -> Bool {
  @has_share(k, gauged, 0)
    and @has_share(k, gauged, 1)
    and @has_share(k, gauged, 2)
    and @has_share(k, gauged, 3)
    and identical(@scale[k], gauged.scale())
    and identical(@offset[k], gauged.offset())
    and identical(@doubt[k], gauged.doubt())
}

spec fn offset_of_first(gauged: Gauge, count: Int) -> F32 {
  if 0 < count <= 4 {
    offset_of_first(gauged, count - 1) - gauged.gain(count - 1) * gauged.start()
  } else {
    -0.5
  }
}

spec fn doubt_of_first(gauged: Gauge, count: Int) -> F32 {
  if 0 < count <= 4 {
    doubt_of_first(gauged, count - 1) + gauged.doubt_of(count - 1)
  } else {
    least_doubt
  }
}

spec fn Setup.is_as_before(self, before: Setup, share: Share) -> Bool {
  identical(@levels[share], before.levels[share])
    and identical(@keeps[share], before.keeps[share])
    and identical(@keeps_in_a_day[share], before.keeps_in_a_day[share])
    and identical(@takes_in_a_day[share], before.takes_in_a_day[share])
    and identical(@lags[share], before.lags[share])
    and identical(@weights[share], before.weights[share])
}

spec fn Setup.has_added(self, before: Setup, block: Block, share: Share, k: Size) -> Bool {
  require k < lane_count

  (paced, gain) = (Pace.of(block.rates[share][k]), block.gains[share][k] / 2048.0)
  identical(@levels[share][k], block.start[k] * paced.lag)
    and identical(@keeps[share][k], paced.keeps)
    and identical(@keeps_in_a_day[share][k], paced.keeps_in_a_day)
    and identical(@takes_in_a_day[share][k], paced.takes_in_a_day)
    and identical(@lags[share][k], paced.lag)
    and identical(@weights[share][k], gain * paced.rate / before.scale[k])
    and identical(@offset[k], before.offset[k] - gain * block.start[k])
    and identical(@doubt[k], before.doubt[k] + doubt_of_share(gain, paced.lag, block.reach[k]))
}

proof fn adds_its_share(
  before: Setup,
  setup: Setup,
  block: Block,
  share: Share,
  k: Size,
  gauged: Gauge,
) {
  require block.has(k, gauged), before.has_shares(k, gauged, share)
  require setup.has_added(before, block, share, k), identical(setup.scale, before.scale)
  require every other in 0..4 { other == share or setup.is_as_before(before, other) }
  claim setup.has_shares(k, gauged, share + 1)
}

proof fn has_all_shares(setup: Setup, k: Size, gauged: Gauge) {
  require setup.has_shares(k, gauged, 4)
  claim setup.has(k, gauged)
}
