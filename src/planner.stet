// Searches for a layout. The same orchard always gets the same one.
import random
import ./balance
import ./draft { Draft }
import ./orchard { Orchard }
import ./plan { Plan }
import ./rows
import ./singles
import ./thinning

// The search is bounded by steps and not by the clock, so that it's repeatable.
const max_stage_work = 500_000_000

fn provide_pollen(edit layout: Draft, edit rng: random.Rng) {
  singles.close_gaps(edit layout, edit rng)
  thinning.thin(edit layout, max_stage_work, edit rng)
  balance.settle(edit layout)
}

// Closes the gaps that whole rows left. That displaces some wanted trees, so while there's room,
// they are planted again and provided for in their turn.
fn mend(edit layout: Draft, edit rng: random.Rng) {
  provide_pollen(edit layout, edit rng)
  while layout.score().short > 0 and layout.trees.has(none) {
    before = layout.score()
    mark = layout.mark()
    balance.plant_missing(edit layout)
    provide_pollen(edit layout, edit rng)
    if not layout.keep_if_better(mark, before) { return }
  }
}

pub fn lay_out(site: Orchard) -> Plan {
  claim identical(result.site, site)

  var layout = Draft(site), rng = random.new(0)
  rows.assign(edit layout, 2, max_stage_work, edit rng)
  mend(edit layout, edit rng)
  Plan(site, layout.trees)
}
