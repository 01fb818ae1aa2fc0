// How much work the search may do, and what each kind of work is charged. It counts steps and not
// time, so that it's repeatable. A step is about what it takes to look at one neighbour of a spot.
//
// The charges are rough, and only have to grow as the time does. But they decide where the search
// stops, so changing any figure here changes the plans of large orchards.

// For one run of a stage that could otherwise go on for long.
pub const max_stage_work = 500_000_000

// No attempt is begun once the earlier ones have taken this much.
pub const max_retry_work = 500_000_000

// For the last rounds of backups, which only the best attempt gets.
pub const max_final_work = 2_000_000_000

// Changing a spot keeps the history and its row's counts up to date, however little is near it.
const steps_per_change = 50

// With backups, each neighbour's tally of donors is kept up to date as well as its count.
const backup_factor = 2

// A change also visits each neighbour, and the score that judges it visits each variety.
pub fn change_work(neighbours: Size, varieties: Size, has_backups: Bool) -> Int {
  steps = steps_per_change + varieties + neighbours
  if has_backups { backup_factor * steps } else { steps }
}

// A draft counts only its changes. The passes below take time even if they change nothing, so their
// callers add these charges, or a large orchard could repeat them almost for free.

// A trial of `rows.assign` builds every row's runs afresh, and compares them with the last.
pub const trial_steps_per_row = 30

// `balance.restore_counts` tries each short variety in each spot, at each level of untidiness.
pub const restoring_steps_per_spot = 20

// `mending.mend` restores the counts at least twice, and its other stages scan every spot too.
pub const mending_steps_per_spot = 100
