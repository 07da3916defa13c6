// Compares a whole stay with its first year, by the figures as they're printed.
import ./finding { Finding, Findings, Harm }

// In the order that they're printed.
pub type Way = strain | binding | gap | crushing

// A panel's harm at those two times, by its position in its batch.
pub data Change { position: Size, first_year: Harm, whole_stay: Harm }

pub inline fn Change.is_worse_in(self, way: Way) -> Bool {
  match way {
    :strain => @whole_stay.tension > @first_year.tension and @whole_stay.is_near_limit()
    :binding => @first_year.binds_on is none and @whole_stay.binds_on is not none
    :gap => @whole_stay.gap > @first_year.gap
    :crushing => @whole_stay.crushed > @first_year.crushed
  }
}

spec fn gets_worse(early: Harm, late: Harm) -> Bool {
  late.tension > max(early.tension, 80)
    or (early.binds_on is none and late.binds_on is not none)
    or late.gap > early.gap
    or late.crushed > early.crushed
}

// So a joint that one year would have passed is never left out, if the stay puts it at risk.
pub proof fn a_new_risk_is_worse(early: Harm, late: Harm) {
  claim if not early.is_risk() { gets_worse(early, late) == late.is_risk() }
}

// `found` is just the panels that get worse, in order.
pub spec fn are_worse(found: [Change], first_year: [Finding], whole_stay: [Finding]) -> Bool {
  first_year.size == whole_stay.size
    and (every change in found {
      change.position < whole_stay.size
        and change.first_year == first_year[change.position].harm
        and change.whole_stay == whole_stay[change.position].harm
        and gets_worse(change.first_year, change.whole_stay)
    })
    and (every i in 0..whole_stay.size {
      if gets_worse(first_year[i].harm, whole_stay[i].harm) {
        found.any(change => change.position == i)
      }
    })
    and every n in 1..found.size { found[n - 1].position < found[n].position }
}

pub fn between(first_year: Findings, whole_stay: Findings) -> List<Change> {
  require first_year.size == whole_stay.size
  claim are_worse(result, first_year.listed, whole_stay.listed)

  var found = List<Change>()
  for position in 0..whole_stay.size {
    change = Change {
      position,
      first_year: first_year.get(position).harm,
      whole_stay: whole_stay.get(position).harm,
    }

    if Way.all.any(way => change.is_worse_in(way)) { found.push(change) }
  }

  found
}
