// Searches for a layout. The same orchard always gets the same one.
import random
import ./backups
import ./balance
import ./draft { Draft }
import ./orchard { Orchard }
import ./plan { Plan }
import ./rows
import ./singles
import ./thinning
import ./waste

// The search is bounded by steps and not by the clock, so that it's repeatable.
const max_attempts = 40
const max_stage_work = 500_000_000
const max_retry_work = 500_000_000

// How many gaps a mixed row is worth depends on the orchard, so the attempts take turns with these.
const mixed_row_costs = [2, 10, 0, 50]

fn provide_pollen(edit layout: Draft, edit rng: random.Rng) {
  singles.close_gaps(edit layout, edit rng)
  thinning.thin(edit layout, max_stage_work, edit rng)
  balance.settle(edit layout)
  balance.regroup(edit layout, max_stage_work)
  balance.settle(edit layout)
}

// Closes the gaps that whole rows left. That displaces some wanted trees, so while there's room,
// they are planted again and provided for in their turn.
fn mend(edit layout: Draft, edit rng: random.Rng) {
  provide_pollen(edit layout, edit rng)
  while layout.score().short > 0 and layout.trees.has(none) {
    before = layout.score()
    mark = layout.mark()
    balance.plant_missing(edit layout)
    provide_pollen(edit layout, edit rng)
    if not layout.keep_if_better(mark, before) { return }
  }
}

// Adds backups, and mends what they displace, for as long as that leaves fewer trees at risk.
fn insure(edit layout: Draft, edit rng: random.Rng) {
  while layout.score().at_risk > 0 {
    before = layout.score()
    mark = layout.mark()
    backups.provide(edit layout, max_stage_work, edit rng)
    mend(edit layout, edit rng)
    if not backups.is_gain(before, layout.score()) { return layout.undo_to(mark) }
  }
}

fn attempt(take layout: Draft, number: Int) -> Draft {
  var rng = random.new(number)
  mixed_row_cost = mixed_row_costs[number % mixed_row_costs.size]
  rows.assign(edit layout, mixed_row_cost, max_stage_work, edit rng)
  mend(edit layout, edit rng)
  layout
}

// Pollen comes first, then meeting every target, and then doing so with few donors that have no
// pollen themselves. After that, a mixed row weighs as much as one wanted tree giving way to a
// pollen tree, so that several rows aren't broken up to save a tree.
fn faults(layout: Draft) -> (Int, Int, Bool, Int, Int) {
  score = layout.score()
  is_short = score.short > 0
  last_resorts = if is_short { 0 } else { score.last_resorts }
  (
    score.gaps,
    score.barren,
    is_short,
    last_resorts,
    score.short + score.extra + 2 * score.mixed_rows,
  )
}

// Returns the best of several attempts. A large orchard gets fewer of them.
fn search(site: Orchard, attempts: Int) -> Draft {
  blank = Draft(site)
  var best = attempt(blank, 0), work = best.work
  for number in 1..attempts {
    if work > max_retry_work or faults(best) == (0, 0, false, 0, 0) { break }
    layout = attempt(blank, number)
    work += layout.work
    if (faults(layout), layout.score()) < (faults(best), best.score()) { best = layout }
  }

  best
}

// Starts from `plain`, the plan with no backups, and never leaves more trees uncovered than it
// does.
fn search_with_backups(site: Orchard, plain: Plan) -> Draft {
  var best = Draft(site, plain.uncovered_count()), rng = random.new(0)
  for at, cell in plain.cells {
    if cell is :new(variety) { best.set(at, variety) }
  }

  insure(edit best, edit rng)
  best
}

fn plain_plan(site: Orchard, attempts: Int) -> Plan {
  waste.trim(Plan(site, search(site, attempts).trees))
}

pub fn lay_out(site: Orchard, attempts: Int = max_attempts) -> Plan {
  claim identical(result.site, site)

  // No tree is ordered beyond the wanted counts unless some tree needs it for cover or backup.
  claim every at in 0..result.cells.size { not waste.is_wasted(result, at) }

  if not site.needs_backup() { return plain_plan(site, attempts) }
  plain = plain_plan(site.without_backups(), attempts)
  made = waste.trim(Plan(site, search_with_backups(site, plain).trees))
  if made.uncovered_count() > plain.uncovered_count() { panic("backups never cost cover") }
  made
}

// Asking for a backup never leaves more trees uncovered than the same orchard gets with none.
pub proof fn backups_cost_no_cover(site: Orchard, attempts: Int) {
  claim if site.needs_backup() {
    lay_out(site, attempts).uncovered_count()
      <= lay_out(site.without_backups(), attempts).uncovered_count()
  }
}
