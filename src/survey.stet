// Forecasts the whole list, with the batches shared among the cores.
import parallel
import ./advice { Range }
import ./batch { Batch, Row, panels_in }
import ./choice { Choice }
import ./clearances { Widths }
import ./exposure { Exposure }
import ./finding { Findings }
import ./forecast { FirstYear, Forecast, Tally }
import ./sorption { Humidity, Moisture, settled_moisture }
import ./weather

pub spec fn air_of(hours: [Humidity]) -> [Moisture] {
  hours.map(humidity => settled_moisture(humidity))
}

// They're what the plain simulation finds of this batch in these hours.
pub spec fn are_plain(findings: Findings, batch: Batch, hours: [Humidity]) -> Bool {
  findings.listed == batch.listed.map(row => finding.plainly(row, air_of(hours)))
}

// Each batch with its forecast.
pub type Survey {
  pub readonly batches: [Batch],
  pub readonly exposed: Exposure,
  pub readonly searched: Range,
  pub readonly forecasts: List<Forecast>,
}
  claim @searched.has_starts(panels_in(@batches))
  claim @forecasts.size == @batches.size and every i in 0..@batches.size {
    are_plain(@forecasts[i].findings, @batches[i], @exposed.hours)
      and @forecasts[i].ends.are_for(@batches[i].panels(), @searched)
  }

pub spec fn Survey.is_of(self, batches: [Batch], exposed: Exposure) -> Bool {
  identical(@batches, batches) and @exposed == exposed
}

pub fn of(batches: [Batch], exposed: Exposure) -> Survey {
  claim result.is_of(batches, exposed)

  searched = choice.range_to_search(batches, exposed)
  indoors = weather.of(exposed.hours, settled_moisture)
  prove indoors.air() == air_of(exposed.hours)
  forecasts = parallel.map(batches, batch => forecast.of(batch, indoors, searched))
  Survey { batches, exposed, searched, forecasts }
}

pub fn Survey.panel_count(self) -> Size { Size(@batches.sum(batch => batch.size)) }

pub fn Survey.at_risk(self) -> Tally { Tally.total(@forecasts.map(forecast => forecast.tally)) }

pub fn Survey.widths(self) -> Widths {
  var widths = Widths {}
  for forecast in @forecasts { widths.widen(forecast.widths) }
  widths
}

pub fn Survey.choose_range(self, for_humidistat: Bool) -> Choice {
  choice.of(@batches, @forecasts.map(forecast => forecast.ends), @searched, for_humidistat)
}

// Forecasts each batch again, through just the hours of a stay's first year.
pub fn Survey.first_years(self, hours: [Humidity]) -> List<FirstYear> {
  claim result.size == @batches.size
  claim every i in 0..@batches.size { are_plain(result[i].findings, @batches[i], hours) }

  indoors = weather.of(hours, settled_moisture)
  prove indoors.air() == air_of(hours)
  parallel.map(
    List.filled_by(@batches.size, i => Size(i)),
    i => forecast.first_year(@batches[i], indoors, @forecasts[i].findings),
  )
}

spec fn is_fixed_and_crushed(row: Row, air: [Moisture]) -> Bool {
  row.joint is :fixed and finding.plainly(row, air).harm.crushed > 0
}

pub spec fn plainly_crushes_fixed_panel(batches: [Batch], hours: [Humidity]) -> Bool {
  any batch in batches {
    any row in batch.listed { is_fixed_and_crushed(row, air_of(hours)) }
  }
}

pub fn Survey.has_crushed_fixed_panel(self) -> Bool {
  claim result == plainly_crushes_fixed_panel(@batches, @exposed.hours)

  spec air = air_of(@exposed.hours)
  for i, batch in @batches {
    for position in 0..batch.size {
      invariant every row in batch.listed[..position] { not is_fixed_and_crushed(row, air) }

      if batch.joint(position) is :fixed and @forecasts[i].findings.get(position).harm.crushed > 0 {
        return true
      }
    }
  }

  false
}
