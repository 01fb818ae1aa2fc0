// Searches for a layout. The same orchard always gets the same one.
import random
import ./backups
import ./balance
import ./draft { Draft }
import ./given
import ./holdings
import ./orchard { Orchard }
import ./plan { Plan }
import ./rescue
import ./rows
import ./scoring
import ./singles
import ./thinning
import ./waste

// The search is bounded by steps and not by the clock, so that it's repeatable.
const max_attempts = 40
const max_stage_work = 500_000_000
const max_retry_work = 500_000_000
const max_final_work = 2_000_000_000

// How many gaps a mixed row is worth depends on the orchard, so the attempts take turns with these.
const mixed_row_costs = [2, 10, 0, 50]

fn provide_pollen(edit layout: Draft, edit rng: random.Rng) {
  given.move_to_pollen(edit layout)
  singles.close_gaps(edit layout, edit rng)
  thinning.thin(edit layout, max_stage_work, edit rng)
  balance.settle(edit layout)
  rescue.small_varieties(edit layout, max_stage_work, edit rng)
  balance.regroup(edit layout, max_stage_work)
  balance.settle(edit layout)
}

// Closes the gaps that whole rows left. That displaces some wanted trees, so while there's room,
// they are planted again and provided for in their turn.
fn mend(edit layout: Draft, edit rng: random.Rng) {
  provide_pollen(edit layout, edit rng)
  while layout.score().short > 0 and layout.empty_count > 0 {
    before = layout.score()
    mark = layout.mark()
    balance.plant_missing(edit layout)
    provide_pollen(edit layout, edit rng)

    // This isn't `keep_if_better`, as missing trees are planted however many are then at risk.
    if layout.score() >= before { return layout.undo_to(mark) }
  }
}

// Adds backups, and mends what they displace, for as long as that leaves fewer trees at risk. In a
// large orchard each round may gain a tree or two, so none is begun after `max_work`.
fn insure(edit layout: Draft, max_work: Int, edit rng: random.Rng) {
  start = layout.work
  while layout.score().at_risk > 0 and layout.work - start <= max_work {
    before = layout.outcome()
    mark = layout.mark()
    backups.provide(edit layout, max_stage_work, edit rng)
    mend(edit layout, edit rng)
    if not scoring.is_backup_gain_once_mended(layout.outcome(), before) {
      return layout.undo_to(mark)
    }
  }
}

// Gives one tree a backup. If that displaces a wanted tree, it's mended and judged as in `insure`,
// or else undone if there's no work left for that. Mending passes over every spot many times.
fn insure_one(edit layout: Draft, at: Size, edit work_left: Int, edit rng: random.Rng) -> Bool {
  before = layout.outcome()
  mark = layout.mark()
  if not backups.back_up(edit layout, at, singles.max_chain, edit rng) { return false }
  if layout.score().unplanted <= before.score.unplanted { return true }

  if work_left > 0 {
    start = layout.work
    mend(edit layout, edit rng)
    work_left -= layout.work - start + 100 * layout.trees.size
    if scoring.is_backup_gain_once_mended(layout.outcome(), before) { return true }
    if layout.score().cover() < before.score.cover() { return true }
  }

  layout.undo_to(mark)
  false
}

// `insure` keeps or undoes the whole orchard's backups together, so one field can lose its own
// through a fault in another. This judges each by itself.
fn insure_singly(edit layout: Draft, edit rng: random.Rng) {
  mark = layout.mark()
  var work_left = max_stage_work
  backups.each_at_risk(
    edit layout,
    max_stage_work,
    (edit now, at) => insure_one(edit now, at, edit work_left, edit rng),
  )
  if layout.mark() > mark { balance.settle(edit layout) }
}

fn attempt(take layout: Draft, number: Int) -> Draft {
  var rng = random.new(number)
  mixed_row_cost = mixed_row_costs[number % mixed_row_costs.size]
  given.fill(edit layout)
  rows.assign(edit layout, mixed_row_cost, max_stage_work, edit rng)
  mend(edit layout, edit rng)
  insure(edit layout, max_stage_work, edit rng)
  layout
}

// Returns the best of several attempts. A large orchard gets fewer of them.
fn search(site: Orchard, attempts: Int) -> Draft {
  blank = Draft(site)
  var best = attempt(blank, 0), work = best.work
  for number in 1..attempts {
    if work > max_retry_work or best.score().is_faultless() { break }
    layout = attempt(blank, number)
    work += layout.work
    if scoring.is_better_attempt(layout.score(), best.score()) { best = layout }
  }

  best
}

fn planted_as(take layout: Draft, made: Plan) -> Draft {
  for at, cell in made.cells {
    if cell is :new(variety) { layout.set(at, variety) }
  }

  layout
}

// The first attempt adds backups to `plain`, the plan with none, so that one is sure to cover as
// well. The others start again, and choose their rows with backups in mind.
fn search_with_backups(site: Orchard, plain: Plan, attempts: Int) -> Draft {
  blank = Draft(site, plain.uncovered_count())
  var best = planted_as(blank, plain), rng = random.new(0)

  // Starting again would only shuffle a plan that has every backup that it can have.
  is_worth_retrying = backups.has_avoidable_risk(best)
  insure(edit best, max_stage_work, edit rng)

  var work = 0
  for number in 0..attempts {
    if not is_worth_retrying { break }
    if work > max_retry_work or best.score().is_faultless() { break }
    layout = attempt(blank, number)
    work += layout.work
    if scoring.is_better_attempt_with_backups(layout.outcome(), best.outcome()) { best = layout }
  }

  // Only the best attempt is worth the many rounds that a large orchard can use.
  if is_worth_retrying { insure(edit best, max_final_work, edit rng) }
  insure_singly(edit best, edit rng)
  best
}

fn finish(site: Orchard, layout: Draft) -> Plan {
  made = waste.trim(Plan(site, layout.trees))
  if holdings.has_unfilled_spot(made) { panic("given rows get all that their variety lacks") }
  made
}

fn plain_plan(site: Orchard, attempts: Int) -> Plan { finish(site, search(site, attempts)) }

pub fn lay_out(site: Orchard, attempts: Int = max_attempts) -> Plan {
  claim identical(result.site, site)

  // No extra tree is ordered unless some tree needs it for cover or backup.
  claim every at in 0..result.cells.size { not waste.is_wasted(result, at) }

  // A given row has an empty spot only if its variety's given rows hold all that it lacked.
  claim every at in 0..result.cells.size { not holdings.is_unfilled(result, at) }

  // Asking for a backup never leaves more trees uncovered than the same orchard gets with none.
  claim if not site.needs_backup() { identical(result, plain_plan(site, attempts)) }
  claim if site.needs_backup() {
    result.uncovered_count() <= plain_plan(site.without_backups(), attempts).uncovered_count()
  }

  if not site.needs_backup() { return plain_plan(site, attempts) }
  plain = plain_plan(site.without_backups(), attempts)
  made = finish(site, search_with_backups(site, plain, attempts))
  if made.uncovered_count() > plain.uncovered_count() { panic("backups never cost cover") }
  made
}
