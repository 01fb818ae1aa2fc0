import ./planner { lay_out }
import ./samples

test "more attempts never make a layout worse for pollen" (seed: u32) {
  site = samples.awkward(seed)
  first = attempt(Draft(site), 0).score().gaps
  var kept = Draft(site)
  for at, cell in lay_out(site, attempts: 3).cells {
    if cell is :new(id) { kept.set(at, id) }
  }

  expect kept.score().gaps <= first
}
