// Chooses the range to recommend for the whole list, from the ends that each batch can bear.
import parallel
import ./advice { Ends, Range }
import ./batch { Batch, panels_in }
import ./exposure { Exposure }
import ./humidistat
import ./sorption

pub fn range_to_search(batches: [Batch], exposed: Exposure) -> Range {
  claim result.has_starts(panels_in(batches))
  claim result.low <= 40 and 60 <= result.high
  claim every humidity in exposed.log.hours { result.has(humidity) }

  (driest, dampest) = (batches.map(batch => batch.driest), batches.map(batch => batch.dampest))
  logged = [exposed.logged.driest, exposed.logged.dampest]
  searched = advice.range_around(driest + dampest + logged)

  proof has_every_start(batches, searched)
  searched
}

proof fn has_every_start(batches: [Batch], searched: Range) {
  require every batch in batches {
    searched.driest() <= batch.driest and batch.dampest <= searched.dampest()
  }

  claim searched.has_starts(panels_in(batches))

  if batches.last() is some(last) {
    has_every_start(batches[..batches.size - 1], searched)
    prove every row in last.listed {
      sorption.settled_at(searched.low) <= row.panel().start <= sorption.settled_at(searched.high)
    } by {
      // It was measured in air that's no drier than the low end,
      sorption.damper_air_wets_more(searched.driest(), row.measured_at)

      // and no damper than the high one.
      sorption.damper_air_wets_more(row.measured_at, searched.dampest())
    }
  }
}

fn common_ends(batches: [Batch], found: [Ends], searched: Range) -> Ends {
  proved require found.size == batches.size
  proved require every i in 0..batches.size { found[i].are_for(batches[i].panels(), searched) }

  claim result.are_for(panels_in(batches), searched)

  var ends = advice.ends([], searched), before: Size = 0
  for i, later in found {
    invariant before == panels_in(batches[..i]).size,
      ends.are_for(panels_in(batches[..i]), searched)

    spec earlier = ends
    ends.narrow(later, before)
    before += batches[i].size
    proof advice.narrowing_joins_lists(
      earlier,
      panels_in(batches[..i]),
      later,
      batches[i].panels(),
      searched,
    )
  }

  ends
}

pub spec fn is_to_give(given: Range?, batches: [Batch], ends: Ends, for_humidistat: Bool) -> Bool {
  if not ends.is_range() { return given is none }

  exact = Range { low: ends.low.percent, high: ends.high.percent }
  if for_humidistat {
    humidistat.is_rounded(given, exact, panels_in(batches))
  } else {
    given == exact
  }
}

fn range_to_give(
  batches: [Batch],
  ends: Ends,
  for_humidistat: Bool,
  searched: ProofOnly<Range>,
) -> Range? {
  proved require ends.are_for(panels_in(batches), searched)
  claim is_to_give(result, batches, ends, for_humidistat)
  claim if result is some(range) { range.suits(panels_in(batches)) }

  exact = try ends.range()

  // Every panel bears its low end,
  proof advice.range_is_the_widest(panels_in(batches), searched, ends, exact.low)

  // and its high one.
  proof advice.range_is_the_widest(panels_in(batches), searched, ends, exact.high)
  if not for_humidistat { return exact }

  found = parallel.map(batches, batch => {
    advice.ends(batch.rows().map(row => row.panel()), humidistat.any_air)
  })

  bearable = common_ends(batches, found, humidistat.any_air)
  proof humidistat.rounding_is_nearest_and_safe(exact, bearable, panels_in(batches))
  humidistat.round(exact, bearable)
}

// There's no range if no air suits every panel, or if no setting of a humidistat does.
pub data Choice { ends: Ends, range: Range? }

// `found` has each batch's own ends.
pub fn of(batches: [Batch], found: [Ends], searched: Range, for_humidistat: Bool) -> Choice {
  proved require found.size == batches.size
  proved require every i in 0..batches.size { found[i].are_for(batches[i].panels(), searched) }

  claim result.ends.are_for(panels_in(batches), searched)
  claim is_to_give(result.range, batches, result.ends, for_humidistat)
  claim if result.range is some(range) { range.suits(panels_in(batches)) }

  ends = common_ends(batches, found, searched)
  Choice { ends, range: range_to_give(batches, ends, for_humidistat, proof_only(searched)) }
}
