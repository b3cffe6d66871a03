// Proposes a repair that fixes the failures in a scope, and spoils nothing in the whole theme.
part lone_failure

import colors { Color }
import ./contrast { Curve }
import ./distance { Distance, Move }
import ./opacity { Points }
import ./repair { Repair }
import ./scope { Scope }
import ./solver { CombinationId, Effort, Fix, Outcome, Solver, unlimited_effort }
import ./theme { Combination, SwatchId, Theme }

// How many steps along its ramps each color may move, in each further try at a fix.
const nearby_steps: List<Size> = [2, 4, 6, 8, 12, 16, 24, 32]

pub type Reason =
  | impossible  // No allowed colors fix it, even if nothing else is fixed.
  | has_rivals  // Some do, but they lose another of the repair's fixes.
  | gave_up     // A fix may exist.

pub data Proposal {
  repair: Repair,
  scope: Scope,
  reasons: Map<Combination, Reason>,  // For each combination in the scope that still fails.
}

pub fn propose(
  theme: Theme,
  max_distance: Distance,
  curve: Curve,
  effort: Effort = Effort {},
  max_opacity: Points = 0,
  scope: Scope = Scope.whole(),
) -> Proposal {
  claim result.repair.before == theme and result.repair.curve == curve
  claim result.repair.max_distance == max_distance and result.repair.max_opacity == max_opacity
  claim identical(result.scope, scope)

  // **If the named controls already pass, no color changes.**
  spec has_nothing_to_fix = every combination in theme.combinations {
    if scope.covers(combination) { theme.passes(combination, curve) }
  }

  claim if has_nothing_to_fix {
    every id, swatch in theme.swatches { result.repair.after.swatches[id].color == swatch.color }
  }

  search = Search(theme, scope.failures(theme, curve), max_distance, max_opacity, curve, effort)
  attempt = search.run()
  moves = List.filled_by(theme.swatches.size, id => {
    Move(theme.swatches[id].color, attempt.palette[id], curve)
  })

  repair = Repair.checked(theme, moves, max_distance, max_opacity, curve)
    else panic("the solver keeps every lock, floor, ladder and limit")
  Proposal { repair, scope, reasons: search.explain(scope.failures(repair.after, curve), attempt) }
}

// What to fix, and within what limits.
//
// Its theme has no repeated states, which would use up its work and add no requirement. Every
// CombinationId is a position in that theme, and never in the user's.
type Search {
  theme: Theme,
  requirements: Set<Combination>,  // The same combinations, to look up their ids.
  targets: List<CombinationId>,    // The ones to fix, in the order of the user's failures.
  tries_nearby: Bool,
  max_distance: Distance,
  max_opacity: Points,
  curve: Curve,
  effort: Effort,
}

// `undecided` has the targets that the search gave up on while it had other fixes to keep. Nothing
// shows that those fixes are their rivals, even if they can be fixed alone.
type Attempt { palette: List<Color>, undecided: Set<CombinationId> = Set() }

fn Search.new(
  theme: Theme,
  failures: [read Combination],
  max_distance: Distance,
  max_opacity: Points,
  curve: Curve,
  effort: Effort,
) -> Search {
  claim result.theme.swatches == theme.swatches
  claim if failures.is_empty() { result.targets.is_empty() }

  requirements = theme.requirements()
  targets = Set.of(failures.map(failure => id_among(requirements, failure))).into_list()

  // A failure that's left out has no ratio to spare, so each move forces others, and a search of
  // whole ramps can get lost in a large theme. One near the current colors often doesn't.
  tries_nearby = failures.size < theme.failure_count(curve)
  distinct = Theme { ..theme, combinations: requirements.keys() }
  Search {
    theme: distinct,
    requirements,
    targets,
    tries_nearby,
    max_distance,
    max_opacity,
    curve,
    effort,
  }
}

fn id_among(requirements: Set<Combination>, failure: Combination) -> CombinationId {
  requirements.position(failure.unnamed()) else panic("each failure is one of the theme's states")
}

fn Search.run(self) -> Attempt {
  claim if @targets.is_empty() { result.palette == @theme.palette() }

  match @targets {
    [] => Attempt { palette: @theme.palette() }
    // With no other fix to keep, a lone target is never undecided. If the search gave up on it, so
    // does `explain`, which makes the same search from the same colors.
    [target] => Attempt { palette: @fix_lone(target)?.palette else @theme.palette() }
    else => @fix_in_order()
  }
}

fn Search.fix_in_order(self) -> Attempt {
  var solver = Solver(@theme, @max_distance, @max_opacity, @curve, @effort)
  var to_retry = List<CombinationId>()
  for target in @targets {
    if @try_to_fix(edit solver, target) is :gave_up { to_retry.push(target) }
  }

  // A search that gave up often succeeds from where the later fixes have left the palette.
  var undecided = Set<CombinationId>()
  for target in to_retry {
    if @try_to_fix(edit solver, target) is :gave_up { undecided.add(target) }
  }

  solver.shrink_changes()
  Attempt { palette: solver.palette(), undecided }
}

fn Search.try_to_fix(self, edit solver: Solver, target: CombinationId) -> Outcome {
  outcome = solver.fix(target)
  if outcome is not :gave_up or not @tries_nearby { return outcome }

  for steps in nearby_steps {
    if solver.fix(target, :nearby(steps)) is :solved { return :solved }
  }

  :gave_up
}

// Returns the reason for each of these failures, which the attempt has left.
fn Search.explain(self, unfixed: [read Combination], attempt: Attempt) -> Map<Combination, Reason> {
  if unfixed.is_empty() { return Map() }

  any_fix_will_do = Effort { ..@effort, to_improve: 0 }
  var solver = Solver(@theme, @max_distance, @max_opacity, @curve, any_fix_will_do)
  var reasons = Map.of(attempt.undecided.keys(), target => (target, Reason.gave_up))
  Map.of(unfixed, failure => {
    target = id_among(@requirements, failure)
    if not reasons.has(target) { reasons[target] = reason_alone(solver.rehearse_fix(target)) }
    (failure, reasons[target])
  })
}

// A fix that was ruled out had to keep the fixes before it, so its reason comes from how it fares
// without them.
table reason_alone(outcome: Outcome) -> Reason {
  :solved     => :has_rivals
  :impossible => :impossible
  :gave_up    => :gave_up
}
