// Proposes a repair that fixes the failures in a scope, and spoils nothing in the whole theme.
part lone_failure

import colors { Color }
import ./contrast { Curve }
import ./distance { Distance, Move }
import ./opacity { Points }
import ./repair { Repair }
import ./scope { Scope }
import ./solver { CombinationId, Effort, Fix, Outcome, Solver, unlimited_effort }
import ./theme { Combination, SwatchId, Theme }

// How many steps along its ramps each color may move, in each further try at a fix.
const nearby_steps: List<Size> = [2, 4, 6, 8, 12, 16, 24, 32]

pub type Reason =
  | impossible  // No allowed colors fix it, even if nothing else is fixed.
  | has_rivals  // Some do, but they lose another of the repair's fixes.
  | gave_up     // A fix may exist.

pub data Proposal {
  repair: Repair,
  scope: Scope,
  reasons: Map<Combination, Reason>,  // For each combination in the scope that still fails.
}

pub fn propose(
  theme: Theme,
  max_distance: Distance,
  curve: Curve,
  effort: Effort = Effort {},
  max_opacity: Points = 0,
  scope: Scope = Scope.whole(),
) -> Proposal {
  claim result.repair.before == theme and result.repair.curve == curve
  claim result.repair.max_distance == max_distance and result.repair.max_opacity == max_opacity
  claim identical(result.scope, scope)

  // **If the named controls already pass, no color changes.**
  spec has_nothing_to_fix = every combination in theme.combinations {
    if scope.covers(combination) { theme.passes(combination, curve) }
  }

  claim if has_nothing_to_fix {
    every id, swatch in theme.swatches { result.repair.after.swatches[id].color == swatch.color }
  }

  // The search never sees a repeated state, which would use up its work and add no requirement.
  requirements = theme.requirements()
  distinct = Theme { ..theme, combinations: requirements.keys() }
  failures = scope.failures(theme, curve)
  ids: Map<Combination, CombinationId> = Map.of(failures, failure => {
    (failure, requirements.position(failure.unnamed()) else panic("a failure is the theme's"))
  })

  targets = Set.of(ids.values()).keys()
  leaves_failures = failures.size < theme.failure_count(curve)
  (palette, gave_up_on) = if failures.is_empty() {
    (theme.swatches.map(swatch => swatch.color), Set<CombinationId>())
  } else if targets is [target] {
    lone = LoneFailure { theme: distinct, target, curve, effort, tries_nearby: leaves_failures }
    (lone.palette(max_distance, max_opacity), Set<CombinationId>())
  } else {
    solver = Solver(distinct, max_distance, max_opacity, curve, effort)
    fix_in_order(solver, targets, tries_nearby: leaves_failures)
  }

  moves = List.filled_by(palette.size, id => Move(theme.swatches[id].color, palette[id], curve))
  prove if failures.is_empty() {
    every id, swatch in theme.swatches { moves[id].end == swatch.color }
  }

  repair = Repair.checked(theme, moves, max_distance, max_opacity, curve)
    else panic("the solver keeps every lock, floor, ladder and limit")
  reasons = reasons_for_failures(repair, distinct, targets, gave_up_on, effort)
  unfixed = failures.filter(failure => reasons.has(ids[failure]))
  Proposal { repair, scope, reasons: Map.of(unfixed, failure => (failure, reasons[ids[failure]])) }
}

// Returns the new palette, and the targets that the search gave up on.
fn fix_in_order(
  take solver: Solver,
  targets: [CombinationId],
  tries_nearby: Bool,
) -> (List<Color>, Set<CombinationId>) {
  var to_retry = List<CombinationId>()
  for id in targets {
    if try_to_fix(edit solver, id, tries_nearby) is :gave_up { to_retry.push(id) }
  }

  // A search that gave up often succeeds from where the later fixes have left the palette.
  var gave_up_on = Set<CombinationId>()
  for id in to_retry {
    if try_to_fix(edit solver, id, tries_nearby) is :gave_up { gave_up_on.add(id) }
  }

  solver.shrink_changes()
  (solver.palette(), gave_up_on)
}

// A failure that's left out has no ratio to spare, so each move forces others, and a search of
// whole ramps can get lost in a large theme. One that stays near the current colors often doesn't.
fn try_to_fix(edit solver: Solver, target: CombinationId, tries_nearby: Bool) -> Outcome {
  outcome = solver.fix(target)
  if outcome is not :gave_up or not tries_nearby { return outcome }

  for steps in nearby_steps {
    if solver.fix(target, :nearby(steps)) is :solved { return :solved }
  }

  :gave_up
}

// A fix that was ruled out had to keep the fixes before it, so this tries each one without them.
fn reasons_for_failures(
  repair: Repair,
  distinct: Theme,
  targets: [CombinationId],
  gave_up_on: Set<CombinationId>,
  effort: Effort,
) -> Map<CombinationId, Reason> {
  any_fix_will_do = Effort { ..effort, to_improve: 0 }
  var solver =
    Solver(distinct, repair.max_distance, repair.max_opacity, repair.curve, any_fix_will_do)
  var reasons = Map<CombinationId, Reason>()
  for id in targets {
    if repair.status(distinct.combinations[id]) is not :failing { continue }

    outcome: Outcome = if gave_up_on.has(id) { :gave_up } else { solver.rehearse_fix(id) }
    reasons[id] = match outcome {
      :impossible => :impossible
      :solved => :has_rivals
      :gave_up => :gave_up
    }
  }

  reasons
}
