import random
import ./samples { block, variety }

test "the score counts each kind of fault" {
  var draft = Draft(block([3, 2, 1], 2, [
    variety("Cox", 1, [1]),
    variety("Gala", 4, []),
    variety("Fuji", 0, []),
  ]))
  for at, tree in [0, 0, 1, 1] { draft.set(at, tree) }
  draft.set(5, 2)
  expect draft.score() == Score {
    gaps: 1,
    barren: 1,
    short: 2,
    last_resorts: 1,
    extra: 2,
    unplanted: 2,
    mixed_rows: 1,
    breaks: 2,
  }
}

test "the running score matches a recount, and undoing restores it" (seed: u32) {
  site = samples.awkward(seed)
  var rng = random.new(seed), draft = Draft(site)
  before = draft.score()
  for _ in 0..100 {
    at = rng.below(site.spots.size)
    tree: Size? = if rng.chance(0.3) { none } else { rng.below(site.varieties.size) }
    if draft.is_free(at) { draft.set(at, tree) }
  }

  trees = copy draft.trees
  gaps = samples.model_uncovered(site, trees)
    .count(at => trees[at] is some(id) and draft.needs[id] is :coverable)
  rows = site.rows.map(row => copy trees[row.first..row.end()])
  expect draft.score().gaps == gaps
  expect draft.empty_count == trees.count(tree => tree is none)
  expect draft.score().mixed_rows
    == rows.count(row => Set.of(row.filter_map(tree => tree)).size > 1)
  expect draft.score().breaks == rows.sum(row => row.chunks_by(tree => tree).size - 1)

  draft.undo_to(0)
  expect draft.score() == before
  expect draft.trees == site.spots.map(spot => spot.existing)
}

test "the trees at risk match a recount, and undoing restores them" (seed: u32) {
  site = samples.awkward_with_backups(seed)
  var rng = random.new(seed), draft = Draft(site)
  before = draft.score()
  for _ in 0..100 {
    at = rng.below(site.spots.size)
    tree: Size? = if rng.chance(0.3) { none } else { rng.below(site.varieties.size) }
    if draft.is_free(at) { draft.set(at, tree) }
  }

  at_risk = samples.model_at_risk(site, draft.trees)
  var missing_beyond_backup = 0
  for id, target in draft.targets {
    if not draft.is_beyond_backup[id] { continue }
    missing_beyond_backup += max(target.limit - draft.trees.count(tree => tree == id), 0)
  }

  expect draft.score().at_risk == at_risk.size + missing_beyond_backup
  for at in 0..site.spots.size { expect draft.is_at_risk(at) == at_risk.has(at) }

  draft.undo_to(0)
  expect draft.score() == before
}
