// Puts in single pollen trees where whole rows left gaps.
import random
import ./candidates { Candidate, Prospect, max_chain }
import ./draft { Draft }
import ./orchard
import ./scoring { Score }

// Backups come later, so a pollen tree that would be at risk counts as provided for.
fn prospect_of(layout: Draft, planted: Candidate) -> Prospect {
  if layout.needs[planted.variety] is :hopeless | :last_resort { return :never_covered }
  if layout.is_gap(planted.spot) { :needs_a_donor } else { :provided_for }
}

// Lower is better.
type Rank = (Int, Int, Score)

// Of those that close as many gaps, one that takes no other tree's backup away is preferred.
fn rank(before: Score, layout: Draft, planted: Candidate) -> Rank {
  after = layout.score()
  newly_covered = max(before.gaps - after.gaps, 0) + Int(layout.is_at_risk(planted.spot))
  exposed = max(after.at_risk - before.at_risk - newly_covered, 0)
  ((after.gaps - before.gaps) * candidates.weight(before, after), exposed, after)
}

// Plants the pollen tree that does most good around a gap, if any makes the layout better.
pub fn close(edit layout: Draft, gap: Size, chain: Int, edit rng: random.Rng) {
  receiver = layout.trees[gap] else panic("a gap is a tree")
  before = layout.score()
  choices = candidates.around(layout, gap, edit rng, donor => layout.suits[donor][receiver])
  _ = candidates.plant_best(
    edit layout,
    choices,
    (now, planted) => some((prospect_of(now, planted), rank(before, now, planted))),
    (edit now, chosen) => {
      if now.is_gap(chosen.spot) and chain > 1 { close(edit now, chosen.spot, chain - 1, edit rng) }
      now.score().beats(before)
    },
  )
}

// Works across the orchard, so that each pollen tree takes up where the last one's reach ends.
pub fn close_gaps(edit layout: Draft, edit rng: random.Rng) {
  rows = orchard.in_map_order(layout.site.rows)
  loop {
    before = layout.score().gaps
    for row in rows {
      for at in row.first..row.end() {
        if layout.is_gap(at) { close(edit layout, at, max_chain, edit rng) }
      }
    }

    if layout.score().gaps == before or layout.score().gaps == 0 { return }
  }
}
