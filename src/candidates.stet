// Chooses a single pollen tree for a tree that's in want of one, whether for cover or as a backup.
import random
import ./draft { Draft }
import ./orchard { VarietyId }
import ./scoring { Score }

// In a dense orchard, a sample of the spots around a tree does nearly as well as all of them.
const max_candidates = 150

// A pollen tree may need a donor of its own, and so may that one.
pub const max_chain = 3

pub data Candidate { spot: Size, variety: VarietyId }

// How a pollen tree would fare itself. They are tried in this order.
pub type Prospect = provided_for | needs_a_backup | needs_a_donor | never_covered

// Returns the trees that could be planted within reach of `at`, of the varieties that would help.
pub fn around(
  layout: Draft,
  at: Size,
  edit rng: random.Rng,
  would_help: fn(VarietyId) -> Bool,
) -> List<Candidate> {
  spots = layout.near.list(at)
  var found = List<Candidate>()
  for variety in 0..layout.suits.size {
    if not would_help(variety) { continue }
    for spot in spots {
      if layout.allows(spot, variety) { found.push(Candidate { spot, variety }) }
    }
  }

  rng.sample(found, min(found.size, max_candidates))
}

// A tree that would mix a whole row has to help four times as many trees as one that wouldn't.
// Pollen trees then line up in a few rows, which also takes fewer of them.
pub fn weight(before: Score, after: Score) -> Int {
  if after.mixed_rows > before.mixed_rows { 1 } else { 4 }
}

// Plants one of the candidates, or returns false and leaves the layout as it was.
//
// `assess` sees each one planted, and gives its prospect and its rank, in which lower is better, or
// none if it's of no use. The best of each prospect is then planted in turn, until `follow_up`,
// which may plant more for its sake, returns true to keep it.
pub fn plant_best<Rank: Ordered + Plain>(
  edit layout: Draft,
  choices: [Candidate],
  assess: fn(Draft, Candidate) -> (Prospect, Rank)?,
  follow_up: fn(edit Draft, Candidate) -> Bool,
) -> Bool {
  mark = layout.mark()
  var best = List<(Rank, Candidate)?>.filled(Prospect.all.size, none)
  for candidate in choices {
    layout.set(candidate.spot, candidate.variety)
    if assess(layout, candidate) is some((prospect, rank)) {
      edit rival = best[Int(prospect)]
      if rival is not some((to_beat, _)) or rank < to_beat { rival = (rank, candidate) }
    }

    layout.undo_to(mark)
  }

  for (_, chosen) in best.filter_map(entry => entry) {
    layout.set(chosen.spot, chosen.variety)
    if follow_up(edit layout, chosen) { return true }
    layout.undo_to(mark)
  }

  false
}
