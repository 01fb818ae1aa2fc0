// Runs the stages that give a layout its pollen, once its rows are planted.
import random
import ./balance
import ./budget { max_stage_work }
import ./draft { Draft }
import ./given
import ./rescue
import ./singles
import ./thinning

fn provide_pollen(edit layout: Draft, edit rng: random.Rng) {
  given.move_to_pollen(edit layout)
  singles.close_gaps(edit layout, edit rng)
  thinning.thin(edit layout, max_stage_work, edit rng)
  balance.settle(edit layout)
  rescue.small_varieties(edit layout, max_stage_work, edit rng)
  balance.regroup(edit layout, max_stage_work)
  balance.settle(edit layout)
}

// Closes the gaps that whole rows left. That displaces some wanted trees, so while there's room,
// they are planted again and provided for in their turn.
pub fn mend(edit layout: Draft, edit rng: random.Rng) {
  provide_pollen(edit layout, edit rng)
  while layout.score().short > 0 and layout.empty_count > 0 {
    before = layout.score()
    mark = layout.mark()
    balance.plant_missing(edit layout)
    provide_pollen(edit layout, edit rng)

    // This isn't `keep_if_better`, as missing trees are planted however many are then at risk.
    if layout.score() >= before { return layout.undo_to(mark) }
  }
}
