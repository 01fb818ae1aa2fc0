// Searches for a layout, by making several attempts and keeping the best. The same orchard always
// gets the same one.
import random
import ./backups
import ./budget
import ./draft { Draft }
import ./given
import ./mending
import ./orchard { Orchard }
import ./plan { Plan }
import ./rows
import ./scoring

// How many gaps a mixed row is worth depends on the orchard, so the attempts take turns with these.
const mixed_row_costs = [2, 10, 0, 50]

// Runs the stages, in their order. The attempt's number decides all that it leaves to chance.
fn attempt(take layout: Draft, number: Int) -> Draft {
  var rng = random.new(number)
  mixed_row_cost = mixed_row_costs[number % mixed_row_costs.size]
  given.fill(edit layout)
  rows.assign(edit layout, mixed_row_cost, budget.max_stage_work, edit rng)
  mending.mend(edit layout, edit rng)
  backups.add_in_rounds(edit layout, budget.max_stage_work, edit rng)
  layout
}

// Returns the best of several attempts. A large orchard gets fewer of them.
pub fn without_backups(site: Orchard, attempts: Int) -> Draft {
  blank = Draft(site)
  var best = attempt(blank, 0), work = best.work
  for number in 1..attempts {
    if work > budget.max_retry_work or best.score().is_faultless() { break }
    layout = attempt(blank, number)
    work += layout.work
    if scoring.is_better_attempt(layout.score(), best.score()) { best = layout }
  }

  best
}

fn planted_as(take layout: Draft, made: Plan) -> Draft {
  for at, cell in made.cells {
    if cell is :new(variety) { layout.set(at, variety) }
  }

  layout
}

// The first attempt adds backups to `plain`, the plan with none, so that one is sure to cover as
// well. The others start again, and choose their rows with backups in mind.
pub fn with_backups(site: Orchard, plain: Plan, attempts: Int) -> Draft {
  blank = Draft(site, plain.uncovered_count())
  var best = planted_as(blank, plain), rng = random.new(0)

  // Starting again would only shuffle a plan that has every backup that it can have.
  is_worth_retrying = backups.has_avoidable_risk(best)
  backups.add_in_rounds(edit best, budget.max_stage_work, edit rng)

  if is_worth_retrying {
    var work = 0
    for number in 0..attempts {
      if work > budget.max_retry_work or best.score().is_faultless() { break }
      layout = attempt(blank, number)
      work += layout.work
      if scoring.is_better_attempt_with_backups(layout.outcome(), best.outcome()) { best = layout }
    }

    // Only the best attempt is worth the many rounds that a large orchard can use.
    backups.add_in_rounds(edit best, budget.max_final_work, edit rng)
  }

  backups.add_one_by_one(edit best, edit rng)
  best
}
