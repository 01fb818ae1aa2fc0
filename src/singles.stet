// The second stage of a layout: putting in single pollen trees where whole rows left gaps.
import random
import ./draft { Draft }
import ./orchard { VarietyId }
import ./scoring { Score }

// In a dense orchard, a sample of the spots around a gap does nearly as well as all of them.
const max_candidates = 150

// A pollen tree may need a donor of its own, and so may that one.
pub const max_chain = 3

// Whether a pollen tree would get pollen itself. They are tried in this order.
type Prospect = provided_for | needs_a_donor | never_covered

pub data Candidate { spot: Size, variety: VarietyId }

pub fn candidates(
  layout: Draft,
  at: Size,
  edit rng: random.Rng,
  would_help: fn(VarietyId) -> Bool,
) -> List<Candidate> {
  spots = layout.near.list(at)
  var found = List<Candidate>()
  for variety in 0..layout.suits.size {
    if not would_help(variety) { continue }
    for spot in spots {
      if layout.allows(spot, variety) { found.push(Candidate { spot, variety }) }
    }
  }

  rng.sample(found, min(found.size, max_candidates))
}

fn prospect_of(layout: Draft, planted: Candidate) -> Prospect {
  if layout.needs[planted.variety] is :hopeless | :last_resort { return :never_covered }
  if layout.is_gap(planted.spot) { :needs_a_donor } else { :provided_for }
}

// Lower is better.
type Rank = (Int, Int, Score)

// A tree that would mix a whole row has to help four times as many trees as one that wouldn't.
// Pollen trees then line up in a few rows, which also takes fewer of them.
pub fn weight(before: Score, after: Score) -> Int {
  if after.mixed_rows > before.mixed_rows { 1 } else { 4 }
}

// Of those that close as many gaps, one that takes no other tree's backup away is preferred.
fn rank(before: Score, layout: Draft, planted: Candidate) -> Rank {
  after = layout.score()
  newly_covered = max(before.gaps - after.gaps, 0) + Int(layout.is_at_risk(planted.spot))
  exposed = max(after.at_risk - before.at_risk - newly_covered, 0)
  ((after.gaps - before.gaps) * weight(before, after), exposed, after)
}

// Plants the pollen tree that does most good around a gap, if any makes the layout better.
pub fn close(edit layout: Draft, gap: Size, chain: Int, edit rng: random.Rng) {
  receiver = layout.trees[gap] else panic("a gap is a tree")
  before = layout.score()
  mark = layout.mark()
  var best = List<(Rank, Candidate)?>.filled(Prospect.all.size, none)
  for candidate in candidates(layout, gap, edit rng, donor => layout.suits[donor][receiver]) {
    layout.set(candidate.spot, candidate.variety)
    ranking = rank(before, layout, candidate)
    edit rival = best[Int(prospect_of(layout, candidate))]
    if rival is not some((to_beat, _)) or ranking < to_beat { rival = (ranking, candidate) }
    layout.undo_to(mark)
  }

  for (_, chosen) in best.filter_map(entry => entry) {
    layout.set(chosen.spot, chosen.variety)
    if layout.is_gap(chosen.spot) and chain > 1 {
      close(edit layout, chosen.spot, chain - 1, edit rng)
    }

    if layout.keep_if_better(mark, before) { return }
  }
}

// Works across the orchard, so that each pollen tree takes up where the last one's reach ends.
pub fn close_gaps(edit layout: Draft, edit rng: random.Rng) {
  rows = layout.site.rows.sorted_by(row => (row.x, row.y))
  loop {
    before = layout.score().gaps
    for row in rows {
      for at in row.first..row.end() {
        if layout.is_gap(at) { close(edit layout, at, max_chain, edit rng) }
      }
    }

    if layout.score().gaps == before or layout.score().gaps == 0 { return }
  }
}
