// Chooses a variety for each row that isn't given, and keeps those rows whole where it can.
import random
import ./budget
import ./draft { Draft }
import ./orchard { VarietyId }

const trials_per_row = 60

// A row's free spots, and the variety that's already there if it has only one.
data Lane { spots: List<Size>, established: VarietyId? }

// Trees of one variety, side by side.
data Run { variety: VarietyId, size: Int }

fn lanes_of(layout: Draft) -> List<Lane> {
  var lanes = List<Lane>()
  for row in orchard.in_map_order(layout.site.rows) {
    if layout.site.spots[row.first].given is not none { continue }
    spots =
      List.filled_by(row.size, step => Size(row.first + step)).filter(at => layout.is_free(at))
    kinds = Set.of(layout.site.spots[row.first..row.end()].filter_map(spot => spot.existing)).keys()
    established = if kinds.size == 1 { some(kinds[0]) } else { none }
    if not spots.is_empty() { lanes.push(Lane { spots, established }) }
  }

  lanes
}

// Chooses a variety for each lane. A row that has been started is continued, and the others are
// dealt out so that each variety is spread evenly across the orchard.
fn interleave(lanes: [Lane], amounts: [Int]) -> List<VarietyId?> {
  var left = copy amounts, choices = List<VarietyId?>.filled(lanes.size, none)
  for at, lane in lanes {
    variety = lane.established else continue
    if left[variety] <= 0 { continue }
    choices[at] = variety
    left[variety] -= lane.spots.size
  }

  for at, lane in lanes {
    if choices[at] is not none { continue }
    room = lane.spots.size
    waiting = List.filled_by(left.size, id => VarietyId(id)).filter(id => left[id] > 0)
    furthest_behind = waiting.min_by(id => {
      progress = (F64(amounts[id] - left[id]) + F64(room) / 2.0) / F64(amounts[id])
      (left[id] < room, progress)
    }) else break

    choices[at] = furthest_behind
    left[furthest_behind] -= room
  }

  choices
}

// Places exactly these amounts, and follows the choices as far as they allow.
fn pour(lanes: [Lane], choices: [VarietyId?], amounts: [Int]) -> List<List<Run>> {
  var left = copy amounts, runs = List.filled(lanes.size, List<Run>())
  var rooms = lanes.map(lane => Int(lane.spots.size))
  for must_fill in [true, false] {
    for at, choice in choices {
      variety = choice else continue
      if must_fill and left[variety] < rooms[at] { continue }
      add_run(edit runs[at], variety, edit rooms[at], edit left[variety])
    }
  }

  // What's left over has a row to itself if one is free, and otherwise shares.
  for may_share in [false, true] {
    for at in 0..lanes.size {
      while rooms[at] > 0 and (may_share or runs[at].is_empty()) {
        variety = left.find_max_by(amount => amount) else return runs
        if left[variety] == 0 { return runs }
        add_run(edit runs[at], variety, edit rooms[at], edit left[variety])
      }
    }
  }

  runs
}

fn add_run(edit runs: List<Run>, variety: VarietyId, edit room: Int, edit left: Int) {
  size = min(room, left)
  if size > 0 { runs.push(Run { variety, size }) }
  room -= size
  left -= size
}

fn plant(edit layout: Draft, lane: Lane, runs: [Run]) {
  var start = 0
  for run in runs {
    for spot in lane.spots[start..start + run.size] { layout.set(spot, run.variety) }
    start += run.size
  }

  for spot in lane.spots[start..] { layout.set(spot, none) }
}

// Exchanges two lanes' varieties, or gives one lane another.
fn vary(take choices: List<VarietyId?>, kinds: Size, edit rng: random.Rng) -> List<VarietyId?> {
  at = rng.below(choices.size)
  if rng.chance(0.25) {
    choices[at] = if rng.chance(0.2) { none } else { rng.below(kinds) }
  } else {
    choices.swap(at, rng.below(choices.size))
  }

  choices
}

// Plants the rest of every variety's target in the rows that aren't given, which have only existing
// trees so far, and then rearranges those rows to leave fewer gaps and fewer trees at risk. A mixed
// row is taken to be as bad as `mixed_row_cost` gaps, and a gap as bad as two trees at risk, since
// it's two donors short.
pub fn assign(edit layout: Draft, mixed_row_cost: Int, max_work: Int, edit rng: random.Rng) {
  lanes = lanes_of(layout)
  amounts = layout.targets.map(target => target.to_plant - target.in_given_rows())
  var choices = interleave(lanes, amounts), runs = pour(lanes, choices, amounts)
  for at, lane in lanes { plant(edit layout, lane, runs[at]) }

  start = layout.work
  for trial in 0..trials_per_row * lanes.size {
    before = layout.score()
    pouring_work = trial * lanes.size * budget.trial_steps_per_row
    if layout.work - start + pouring_work > max_work { break }
    needs_donors = before.gaps > 0 or before.at_risk > 0
    if not needs_donors and before.mixed_rows == 0 { break }

    mark = layout.mark()
    new_choices = vary(choices, amounts.size, edit rng)
    new_runs = pour(lanes, new_choices, amounts)
    for at, lane in lanes {
      if new_runs[at] != runs[at] { plant(edit layout, lane, new_runs[at]) }
    }

    // Ties help the search to move on, but if no tree needs a donor they would only spoil the even
    // spread. They don't move trees to empty rows either, as scattered rows can't share pollen
    // trees.
    after = layout.score()
    added_gaps = after.gaps - before.gaps + (after.mixed_rows - before.mixed_rows) * mixed_row_cost
    added = 2 * added_gaps + after.at_risk - before.at_risk
    uses_same_rows = every at in 0..lanes.size { new_runs[at].is_empty() == runs[at].is_empty() }
    if added < 0 or (added == 0 and needs_donors and uses_same_rows) {
      (choices, runs) = (new_choices, new_runs)
    } else {
      layout.undo_to(mark)
    }
  }
}
