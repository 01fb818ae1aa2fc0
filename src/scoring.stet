// Says what makes one layout better than another. Which judgment applies depends on what is being
// compared:
// - `Score.beats` is the usual judgment of a change to a draft. It puts the counts before risk, but
//   doesn't let a backup be traded for them. A stage that departs from it says why.
// - `is_backup_gain` judges a backup. That's often an extra tree, so it ignores the counts.
// - `is_backup_gain_once_mended` judges backups again, when the wanted trees that they displaced
//   have had their chance to be planted elsewhere.
// - `is_better_attempt` chooses between two finished attempts with no backups. A Score would break
//   up any number of rows to save one tree, so this weighs the two against each other.
// - `is_better_attempt_with_backups` does that with backups, and puts risk before the counts.

// Lower is better, and an earlier field outweighs all of the later ones. `at_risk` comes after the
// counts, or the search would lower it by leaving wanted trees out. `gives_up_backups` is what
// stops a backup from being traded for better counts.
pub data Score {
  overdrawn: Int = 0,  // Uncovered trees beyond the draft's `max_uncovered`.
  gaps: Int,  // Trees that have no donor, though some variety would suit them.
  barren: Int,  // Trees beyond the target, of `:hopeless` varieties.
  absent: Int = 0,  // Wanted varieties that have no tree.
  crowded_out: Int = 0,  // Trees that are missing from the minimums.
  short: Int,  // Trees that are missing from the targets.
  last_resorts: Int,  // Trees beyond the target, of `:last_resort` varieties.
  strays: Int = 0,  // Trees outside their variety's given rows, beyond what those leave lacking.
  extra: Int,  // Trees that nobody wanted.
  unplanted: Int,  // Wanted trees that are missing, including those that there's no room for.
  at_risk: Int = 0,  // See `Draft.risk_count`.
  mixed_rows: Int,
  breaks: Int,  // Places along a row where one spot differs from the next.
}

pub Score is Ordered

// The fields that count trees with no pollen.
pub fn Score.cover(self) -> (Int, Int, Int, Int) { (@overdrawn, @gaps, @barren, @last_resorts) }

// Says whether a change put more trees at risk than it added to the orchard, and not for cover. It
// may put `excused` more at risk than that. A caller that plants wanted trees excuses their own
// risk, since a wanted tree is never left out for being at risk.
pub fn Score.gives_up_backups(self, before: Score, excused: Int = 0) -> Bool {
  added = (@extra - @unplanted) - (before.extra - before.unplanted)
  @at_risk - before.at_risk > max(added, 0) + excused and @cover() >= before.cover()
}

pub fn Score.beats(self, before: Score, excused: Int = 0) -> Bool {
  self < before and not @gives_up_backups(before, excused)
}

// Says whether a backup left fewer trees at risk, at no cost in cover or of a whole variety.
pub fn is_backup_gain(after: Score, before: Score) -> Bool {
  after.at_risk < before.at_risk
    and after.cover() <= before.cover()
    and after.absent <= before.absent
}

// A layout's score, and how many spots it leaves empty outside the given rows.
pub data Outcome { score: Score, empty_count: Int }

// How many wanted trees are missing, of those that the empty spots would hold.
fn Outcome.left_out(self) -> Int { min(@score.unplanted, @empty_count) }

// Wanted trees that are newly left out count as at risk, or dropping them would pass for a gain.
pub fn is_backup_gain_once_mended(after: Outcome, before: Outcome) -> Bool {
  var score = after.score
  dropped = after.left_out() - before.left_out()
  if dropped > 0 {
    score.at_risk += max(dropped, after.empty_count - before.empty_count)
  }

  is_backup_gain(score, before.score)
}

// What's wrong with a finished attempt, apart from risk. As in a Score, an earlier field outweighs
// the later ones: pollen, then keeping the small varieties, then meeting every target, and then
// doing so with few donors that have no pollen themselves.
data Faults {
  gaps: Int = 0,
  barren: Int = 0,
  absent: Int = 0,
  crowded_out: Int = 0,
  is_short: Bool = false,
  last_resorts: Int = 0,  // These only count once every target is met.
  cost: Int = 0,          // Short trees, extra trees and mixed rows, weighed together.
}

Faults is Ordered

fn Score.faults(self) -> Faults {
  Faults {
    gaps: @gaps,
    barren: @barren,
    absent: @absent,
    crowded_out: @crowded_out,
    is_short: @short > 0,
    last_resorts: if @short > 0 { 0 } else { @last_resorts },

    // A mixed row weighs as much as one wanted tree giving way to a pollen tree, which is one short
    // and one extra, so that several rows aren't broken up to save a tree.
    cost: @short + @extra + 2 * @mixed_rows,
  }
}

// Says whether the attempt leaves no reason to make another.
pub fn Score.is_faultless(self) -> Bool { @at_risk == 0 and @faults() == Faults {} }

pub fn is_better_attempt(attempt: Score, rival: Score) -> Bool {
  (attempt.faults(), attempt) < (rival.faults(), rival)
}

// These outweigh any number of trees at risk: poor cover, a small variety that's crowded out, and
// wanted trees that are left out while spots are empty. Again, an earlier field comes first.
data GraveFaults {
  overdrawn: Int,
  gaps: Int,
  barren: Int,
  absent: Int,
  crowded_out: Int,
  left_out: Int,
  last_resorts: Int,
}

GraveFaults is Ordered

fn Outcome.grave_faults(self) -> GraveFaults {
  GraveFaults {
    overdrawn: @score.overdrawn,
    gaps: @score.gaps,
    barren: @score.barren,
    absent: @score.absent,
    crowded_out: @score.crowded_out,
    left_out: @left_out(),
    last_resorts: @score.last_resorts,
  }
}

// Says whether `a` has fewer trees at risk than `b`, and not just for having fewer wanted trees.
fn is_safer(a: Score, b: Score) -> Bool {
  a.at_risk < b.at_risk and (a.at_risk == 0 or a.at_risk + a.short < b.at_risk + b.short)
}

// Grave faults decide first, then risk, and then all that would decide with no backups.
pub fn is_better_attempt_with_backups(attempt: Outcome, rival: Outcome) -> Bool {
  if attempt.grave_faults() != rival.grave_faults() {
    return attempt.grave_faults() < rival.grave_faults()
  }

  if is_safer(attempt.score, rival.score) { return true }
  if is_safer(rival.score, attempt.score) { return false }
  is_better_attempt(attempt.score, rival.score)
}
