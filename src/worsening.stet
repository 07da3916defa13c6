// Compares a whole stay with its first year, by the figures as they're printed.
import ./finding { Findings, Harm }

// In the order that they're printed.
pub type Way = strain | binding | gap | crushing

// A panel's harm at those two times, by its position in its batch.
pub data Change { position: Size, first_year: Harm, whole_stay: Harm }

pub inline fn Change.is_worse_in(self, way: Way) -> Bool {
  match way {
    :strain => @whole_stay.tension > @first_year.tension and @whole_stay.is_near_limit()
    :binding => @first_year.binds_on is none and @whole_stay.binds_on is not none
    :gap => @whole_stay.gap > @first_year.gap
    :crushing => @whole_stay.crushed > @first_year.crushed
  }
}

// The panels that get worse in any way, in order.
pub fn between(first_year: Findings, whole_stay: Findings) -> List<Change> {
  require first_year.size == whole_stay.size

  var found = List<Change>()
  for position in 0..whole_stay.size {
    change = Change {
      position,
      first_year: first_year.get(position).harm,
      whole_stay: whole_stay.get(position).harm,
    }

    if Way.all.any(way => change.is_worse_in(way)) { found.push(change) }
  }

  found
}
