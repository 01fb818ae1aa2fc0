const perfect = Score {
  gaps: 0,
  barren: 0,
  short: 0,
  last_resorts: 0,
  extra: 0,
  unplanted: 0,
  mixed_rows: 0,
  breaks: 0,
}

// A full orchard in which this many wanted trees have given way to pollen trees.
fn displaced(trees: Int, at_risk: Int = 0) -> Score {
  Score { ..perfect, short: trees, extra: trees, unplanted: trees, at_risk }
}

fn full(score: Score) -> Outcome { Outcome { score, empty_count: 0 } }

test "a backup that displaces a tree is a gain, and neither it nor undoing it beats the other" {
  (exposed, backed_up) = (displaced(1, at_risk: 5), displaced(2))
  expect is_backup_gain(backed_up, exposed)
  expect not backed_up.beats(exposed) and not exposed.beats(backed_up)
}

test "trading one tree for another may put only the excused trees at risk" {
  before = Score { ..perfect, short: 1 }
  after = Score { ..perfect, at_risk: 2 }
  expect after.beats(before, excused: 2) and not after.beats(before, excused: 1)
}

test "a backup is no gain if it costs cover or a whole variety" {
  after = each(Score { ..perfect, gaps: 1 }, Score { ..perfect, absent: 1 })
  expect not is_backup_gain(after, displaced(0, at_risk: 5))
}

test "while spots are empty, backups must save more trees than they leave out" {
  before = Outcome { score: displaced(0, at_risk: 3), empty_count: 9 }
  expect is_backup_gain_once_mended(Outcome { ..before, score: displaced(2) }, before)
  expect not is_backup_gain_once_mended(Outcome { ..before, score: displaced(3) }, before)
  expect is_backup_gain_once_mended(full(displaced(3)), full(before.score))
}

test "between attempts, a tree is worth less than two mixed rows, and a row less than two trees" {
  expect is_better_attempt(displaced(2), Score { ..displaced(1), mixed_rows: 2 })
  expect is_better_attempt(Score { ..displaced(1), mixed_rows: 1 }, displaced(3))
}

test "between attempts with backups, cover comes before risk, and risk before the counts" {
  (better, worse) = each(
    (displaced(0, at_risk: 9), Score { ..perfect, gaps: 1 }),
    (displaced(3), displaced(1, at_risk: 1)),
    (displaced(1, at_risk: 5), displaced(3, at_risk: 4)),  // This one only has fewer wanted trees.
  )
  expect is_better_attempt_with_backups(full(better), full(worse))
  expect not is_better_attempt_with_backups(full(worse), full(better))
}
