// Searches for a layout. The same orchard always gets the same one.
import random
import ./draft { Draft }
import ./orchard { Orchard }
import ./plan { Plan }
import ./rows
import ./singles

// The search is bounded by steps and not by the clock, so that it's repeatable.
const max_row_work = 500_000_000

pub fn lay_out(site: Orchard) -> Plan {
  claim identical(result.site, site)

  var layout = Draft(site), rng = random.new(0)
  rows.assign(edit layout, 2, max_row_work, edit rng)
  singles.close_gaps(edit layout, edit rng)
  Plan(site, layout.trees)
}
