// Proposes a repair for a whole theme.
import ./contrast { Curve }
import ./distance { Distance, Move }
import ./repair { Repair }
import ./solver { CombinationId, Effort, Solver }
import ./theme { Theme }

pub data Proposal {
  repair: Repair,
  gave_up_on: List<CombinationId>,  // These still fail, though a fix may exist.
}

pub fn propose(
  theme: Theme,
  max_distance: Distance,
  curve: Curve,
  effort: Effort = Effort {},
) -> Proposal {
  claim result.repair.before == theme and result.repair.curve == curve
  claim result.repair.max_distance == max_distance

  var solver = Solver(theme, max_distance, curve, effort), to_retry = List<CombinationId>()
  for id in 0..theme.combinations.size {
    if solver.fix(id) is :gave_up { to_retry.push(id) }
  }

  // A search that gave up often succeeds from where the later fixes have left the palette.
  var gave_up_on = List<CombinationId>()
  for id in to_retry {
    if solver.fix(id) is :gave_up { gave_up_on.push(id) }
  }

  shrink_changes(edit solver, theme.swatches.size)

  shades = solver.shades()
  moves = List.filled_by(shades.size, id => Move(theme.swatches[id].color, shades[id].color, curve))
  repair = Repair.checked(theme, moves, max_distance, curve)
    else panic("the solver keeps every lock, every floor and the distance")
  gave_up_on.retain(id => not repair.after.passes(theme.combinations[id], curve))
  Proposal { repair, gave_up_on }
}

// Each fix was chosen without knowing of the later ones, so together they may change more than they
// need to, as when one lighter background would do in place of several darker texts. This ends,
// since every round but the last lowers the palette's cost.
fn shrink_changes(edit solver: Solver, swatch_count: Size) {
  loop {
    var has_improved = false
    for swatch in 0..swatch_count {
      if solver.improve([swatch]) { has_improved = true }
      if solver.improve(solver.group_around(swatch)) { has_improved = true }
    }

    if not has_improved { return }
  }
}
