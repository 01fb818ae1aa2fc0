// Puts in single pollen trees as backups for the trees that are at risk. This is the only stage
// that accepts worse counts for less risk, and only for a tree that it really backs up.
import random
import ./draft { Draft }
import ./orchard { VarietyId }
import ./rescue
import ./scoring { Score }
import ./singles { Candidate, max_chain }

// A variety's last tree only gives way to a backup if this much work finds it another spot.
const max_rescue_work = 1_000_000

// What a backup would lack itself. They are tried in this order.
type Lack = nothing | backup | donor

fn lack_at(layout: Draft, at: Size) -> Lack {
  if layout.is_gap(at) { :donor } else if layout.is_at_risk(at) { :backup } else { :nothing }
}

// Cover comes first, so no tree is added as a backup if it can't be covered itself.
fn can_back_up(layout: Draft, at: Size, donor: VarietyId) -> Bool {
  layout.would_back_up(at, donor) and layout.needs[donor] is :nothing | :coverable
}

// Says whether any tree at risk could have a backup, wherever that had to stand.
pub fn has_avoidable_risk(layout: Draft) -> Bool {
  any at in 0..layout.trees.size {
    layout.is_at_risk(at) and any donor in 0..layout.counts.size { layout.would_back_up(at, donor) }
  }
}

// Lower is better.
type Rank = (Int, Int, Int, Score)

// A wanted tree that gives way counts as one at risk, so that an empty spot is preferred to it.
fn rank(before: Score, after: Score) -> Rank {
  added = (after.at_risk + after.short) - (before.at_risk + before.short)
  (after.gaps, after.absent, added * singles.weight(before, after), after)
}

// Plants the backup that does most good around a tree at risk, if any is a gain.
pub fn back_up(edit layout: Draft, at: Size, chain: Int, edit rng: random.Rng) -> Bool {
  receiver = layout.trees[at]
  before = layout.score()
  mark = layout.mark()
  var best = List<(Rank, Candidate)?>.filled(Lack.all.size, none)
  for candidate in singles.candidates(
    layout,
    at,
    edit rng,
    donor => can_back_up(layout, at, donor),
  ) {
    layout.set(candidate.spot, candidate.variety)
    if lack_at(layout, at) is :nothing {
      ranking = rank(before, layout.score())
      edit rival = best[Int(lack_at(layout, candidate.spot))]
      if rival is not some((to_beat, _)) or ranking < to_beat { rival = (ranking, candidate) }
    }

    layout.undo_to(mark)
  }

  for (_, chosen) in best.filter_map(entry => entry) {
    layout.set(chosen.spot, chosen.variety)
    if chain > 1 {
      if layout.is_gap(chosen.spot) { singles.close(edit layout, chosen.spot, chain - 1, edit rng) }
      if layout.is_at_risk(chosen.spot) {
        _ = back_up(edit layout, chosen.spot, chain - 1, edit rng)
      }
    }

    if layout.score().absent > before.absent {
      rescue.small_varieties(edit layout, max_rescue_work, edit rng)
    }

    is_backed_up = layout.trees[at] == receiver and lack_at(layout, at) is :nothing
    if is_backed_up and scoring.is_backup_gain(layout.score(), before) { return true }
    layout.undo_to(mark)
  }

  false
}

// Works across the orchard once, and tries `attend` on each tree at risk. Where that fails, it
// often does all around, so after `max_work` in vain it passes over the same variety within reach.
pub fn each_at_risk(edit layout: Draft, max_work: Int, attend: fn(edit Draft, Size) -> Bool) {
  var work_in_vain = 0, is_passed_over = List.filled(layout.trees.size, false)
  for row in layout.site.rows.sorted_by(row => (row.x, row.y)) {
    for at in row.first..row.end() {
      if not layout.is_at_risk(at) or is_passed_over[at] { continue }
      start = layout.work
      if attend(edit layout, at) { continue }
      work_in_vain += layout.work - start
      if work_in_vain <= max_work { continue }
      for spot in layout.near.list(at) {
        if layout.trees[spot] == layout.trees[at] { is_passed_over[spot] = true }
      }
    }
  }
}

pub fn provide(edit layout: Draft, max_work: Int, edit rng: random.Rng) {
  each_at_risk(edit layout, max_work, (edit now, at) => back_up(edit now, at, max_chain, edit rng))
}
