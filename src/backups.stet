// Puts in single pollen trees as backups for the trees that are at risk. This is the only stage
// that accepts worse counts for less risk, and only for a tree that it really backs up.
//
// A backup may displace a wanted tree, so whether it was a gain only shows once the layout has been
// mended, and that's slow. There are two ways to pay for it:
// - `add_in_rounds` mends once for all of a round's backups, and so keeps or undoes them together.
//   It's quick enough for the bulk of the work.
// - `add_one_by_one` mends for each backup, so that no field loses its own through a fault in
//   another. It's for the trees that the rounds leave at risk.
import random
import ./balance
import ./budget { max_stage_work }
import ./candidates { Prospect, max_chain }
import ./draft { Draft }
import ./mending
import ./orchard { VarietyId }
import ./rescue
import ./scoring { Outcome, Score }
import ./singles

// A variety's last tree only gives way to a backup if this much work finds it another spot.
const max_rescue_work = 1_000_000

fn prospect_at(layout: Draft, at: Size) -> Prospect {
  if layout.is_gap(at) { return :needs_a_donor }
  if layout.is_at_risk(at) { :needs_a_backup } else { :provided_for }
}

// Cover comes first, so no tree is added as a backup if it can't be covered itself.
fn can_back_up(layout: Draft, at: Size, donor: VarietyId) -> Bool {
  layout.would_back_up(at, donor) and layout.needs[donor] is :nothing | :coverable
}

// Says whether any tree at risk could have a backup, wherever that had to stand.
pub fn has_avoidable_risk(layout: Draft) -> Bool {
  any at in 0..layout.trees.size {
    layout.is_at_risk(at) and any donor in 0..layout.counts.size { layout.would_back_up(at, donor) }
  }
}

// Lower is better.
type Rank = (Int, Int, Int, Score)

// A wanted tree that gives way counts as one at risk, so that an empty spot is preferred to it.
fn rank(before: Score, after: Score) -> Rank {
  added = (after.at_risk + after.short) - (before.at_risk + before.short)
  (after.gaps, after.absent, added * candidates.weight(before, after), after)
}

// Gives a new backup a donor and a backup of its own, if it needs them and the chain may go on.
fn provide_for(edit layout: Draft, at: Size, chain: Int, edit rng: random.Rng) {
  if chain == 0 { return }
  if layout.is_gap(at) { singles.close(edit layout, at, chain, edit rng) }
  if layout.is_at_risk(at) { _ = back_up(edit layout, at, chain, edit rng) }
}

// Plants the backup that does most good around a tree at risk, if any is a gain.
fn back_up(edit layout: Draft, at: Size, chain: Int, edit rng: random.Rng) -> Bool {
  receiver = layout.trees[at]
  before = layout.score()
  choices = candidates.around(layout, at, edit rng, donor => can_back_up(layout, at, donor))
  candidates.plant_best(
    edit layout,
    choices,
    (now, planted) => {
      if prospect_at(now, at) is not :provided_for { return none }
      some((prospect_at(now, planted.spot), rank(before, now.score())))
    },
    (edit now, chosen) => {
      provide_for(edit now, chosen.spot, chain - 1, edit rng)
      if now.score().absent > before.absent {
        rescue.small_varieties(edit now, max_rescue_work, edit rng)
      }

      is_backed_up = now.trees[at] == receiver and prospect_at(now, at) is :provided_for
      is_backed_up and scoring.is_backup_gain(now.score(), before)
    },
  )
}

// Works across the orchard once, and tries `attend` on each tree at risk. Where that fails, it
// often does all around, so after `max_work` in vain it passes over the same variety within reach.
fn each_at_risk(edit layout: Draft, max_work: Int, attend: fn(edit Draft, Size) -> Bool) {
  var work_in_vain = 0, is_passed_over = List.filled(layout.trees.size, false)
  for row in orchard.in_map_order(layout.site.rows) {
    for at in row.first..row.end() {
      if not layout.is_at_risk(at) or is_passed_over[at] { continue }
      start = layout.work
      if attend(edit layout, at) { continue }
      work_in_vain += layout.work - start
      if work_in_vain <= max_work { continue }
      for spot in layout.near.list(at) {
        if layout.trees[spot] == layout.trees[at] { is_passed_over[spot] = true }
      }
    }
  }
}

fn back_up_all(edit layout: Draft, max_work: Int, edit rng: random.Rng) {
  each_at_risk(edit layout, max_work, (edit now, at) => back_up(edit now, at, max_chain, edit rng))
}

// Mends what some backups displaced, and says whether they're still a gain.
fn mend_and_judge(edit layout: Draft, before: Outcome, edit rng: random.Rng) -> Bool {
  mending.mend(edit layout, edit rng)
  scoring.is_backup_gain_once_mended(layout.outcome(), before)
}

// Goes on for as long as each round leaves fewer trees at risk. In a large orchard each may gain a
// tree or two, so none is begun after `max_work`.
pub fn add_in_rounds(edit layout: Draft, max_work: Int, edit rng: random.Rng) {
  start = layout.work
  while layout.score().at_risk > 0 and layout.work - start <= max_work {
    before = layout.outcome()
    mark = layout.mark()
    back_up_all(edit layout, max_stage_work, edit rng)
    if not mend_and_judge(edit layout, before, edit rng) { return layout.undo_to(mark) }
  }
}

// Gives one tree a backup. One that displaces a wanted tree is undone if there's no work left for
// mending, or if after mending it's no gain and the cover is no better.
fn add_one(edit layout: Draft, at: Size, edit work_left: Int, edit rng: random.Rng) -> Bool {
  before = layout.outcome()
  mark = layout.mark()
  if not back_up(edit layout, at, max_chain, edit rng) { return false }
  if layout.score().unplanted <= before.score.unplanted { return true }

  if work_left > 0 {
    start = layout.work
    is_gain = mend_and_judge(edit layout, before, edit rng)
    work_left -= layout.work - start + budget.mending_steps_per_spot * layout.trees.size
    if is_gain or layout.score().cover() < before.score.cover() { return true }
  }

  layout.undo_to(mark)
  false
}

// Gives each tree at risk one more try.
pub fn add_one_by_one(edit layout: Draft, edit rng: random.Rng) {
  mark = layout.mark()
  var work_left = max_stage_work
  each_at_risk(
    edit layout,
    max_stage_work,
    (edit now, at) => add_one(edit now, at, edit work_left, edit rng),
  )
  if layout.mark() > mark { balance.settle(edit layout) }
}
