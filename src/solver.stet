// Chooses a shade and an opacity for every swatch at once, as it's asked for one fix after another.
part branch_and_bound

import colors { Color }
import ./blend { Bounds }
import ./contrast { Curve, Ratio }
import ./cost { Cost, cost_of_a_change }
import ./distance { Distance }
import ./link { Link }
import ./opacity { Points }
import ./ramp { Position, Ramp, RampId }
import ./repair
import ./span { Span }
import ./theme { Combination, Rung, SwatchId, Theme }

// How many times one search may revisit a combination. Counting work and not time means that a
// theme gets the same repair on every run.
pub data Effort { to_find: Int = 200_000, to_improve: Int = 20_000 }

// With this, a search never gives up, and finds the cheapest fix. Only a small one can afford it.
pub const unlimited_effort = Effort { to_find: Int.max_value(), to_improve: Int.max_value() }

// A position in a theme's combinations.
pub type CombinationId = Size

// Between calls, the colors at `positions` keep every link, and give every combination at least its
// ratio in `floors`.
//
// A swatch's ramp of shades has the swatch's own id, and the ramps of opacities come after those.
pub type Solver {
  curve: Curve,
  effort: Effort,
  swatch_count: Size,
  combinations: List<Combination>,
  members: List<List<RampId>>,      // For each combination.
  floors: List<Ratio>,              // For each combination.
  uses: List<List<CombinationId>>,  // For each ramp.
  ramps: List<Ramp>,
  positions: List<Position>,     // For each ramp.
  opacity_ramps: List<RampId?>,  // For each swatch.
  links: List<Link>,
}

// Where to look for a fix.
pub type Approach =
  | anywhere
  | nearby(steps: Size)  // No ramp's position moves by more than this.
  | one_color(SwatchId)  // No other swatch moves. This search is small, so it's made in full.
  | starting_from(Fix)   // Takes this fix, which is within the limits, unless it finds a better.

// A fix is `impossible` if there's none where the approach looks.
pub type Outcome = solved | impossible | gave_up

pub data Fix { palette: List<Color>, cost: Cost }

pub fn Solver.new(
  theme: Theme,
  max_distance: Distance,
  max_opacity: Points,
  curve: Curve,
  effort: Effort,
) -> Solver {
  var ramps = theme.swatches.map(swatch => Ramp.of_shades(swatch, max_distance, curve))
  opacity_ramps = add_opacity_ramps(edit ramps, theme, max_opacity)
  links = theme.rungs.map(rung => link_for(rung, ramps, opacity_ramps))
  members = theme.combinations.map(combination => ramps_of(combination.swatch_ids(), opacity_ramps))
  var uses = List.filled(ramps.size, List<CombinationId>())
  for combination, its_ramps in members {
    for ramp in its_ramps { uses[ramp].push(combination) }
  }

  positions = ramps.map(ramp => ramp.original)
  floors = theme.combinations.map(combination => repair.ratio_to_keep(theme, combination, curve))
  Solver {
    curve,
    effort,
    swatch_count: theme.swatches.size,
    combinations: theme.combinations,
    members,
    floors,
    uses,
    ramps,
    positions,
    opacity_ramps,
    links,
  }
}

// Each ramp slows every search, so an opacity only gets one if it can move or is in a ladder.
fn add_opacity_ramps(edit ramps: List<Ramp>, theme: Theme, max_opacity: Points) -> List<RampId?> {
  var in_ladders = Set<SwatchId>(), ids = List<RampId?>()
  for rung in theme.rungs { in_ladders.extend([rung.fainter, rung.stronger]) }

  for id, swatch in theme.swatches {
    opacities = Ramp.of_opacities(swatch, max_opacity)
    if opacities.choices.size > 1 or in_ladders.has(id) {
      ids.push(ramps.size)
      ramps.push(opacities)
    } else {
      ids.push(none)
    }
  }

  ids
}

fn ramps_of(swatches: [SwatchId], opacity_ramps: [RampId?]) -> List<RampId> {
  swatches + swatches.filter_map(swatch => opacity_ramps[swatch])
}

fn link_for(rung: Rung, ramps: [Ramp], opacity_ramps: [RampId?]) -> Link {
  (some(fainter), some(stronger)) = (opacity_ramps[rung.fainter], opacity_ramps[rung.stronger])
    else panic("each color in a ladder has a ramp of opacities")
  Link(fainter, stronger, rung.gap, ramps)
}

fn Solver.is_opacity(self, ramp: RampId) -> Bool { ramp >= @swatch_count }

pub fn Solver.palette(self) -> List<Color> {
  List.filled_by(@swatch_count, swatch => @color(swatch, ramp => @positions[ramp]))
}

pub fn Solver.current_fix(self) -> Fix { Fix { palette: @palette(), cost: @cost(@positions) } }

// Moves any swatches that it takes to make this combination pass, and keeps it passing from then
// on. If that can't be done, nothing changes.
pub fn Solver.fix(edit self, target: CombinationId, approach: Approach = :anywhere) -> Outcome {
  earlier_floor = replace(edit @floors[target], @combinations[target].required)
  if @meets_floor(target, @positions) { return :solved }

  outcome = match approach {
    :anywhere => @solve_for(target, @ramps.map(Span.whole), @effort)
    :nearby(steps) => @solve_for(target, @spans_within(steps), @effort)
    :one_color(swatch) => @solve_for(target, @spans_freeing([swatch]), unlimited_effort)
    :starting_from(known) => @solve_from(target, known)
  }

  if outcome is not :solved { @floors[target] = earlier_floor }
  outcome
}

// Returns what `fix` would, and leaves the solver as it was.
pub fn Solver.rehearse_fix(edit self, target: CombinationId) -> Outcome {
  (positions, floor) = (@positions, @floors[target])
  outcome = @fix(target)
  @positions = positions
  @floors[target] = floor
  outcome
}

// Shades alone are far quicker to search, so they're tried first. If they're enough, opacities only
// move for a cheaper fix, and a search of them that runs out of effort loses nothing.
fn Solver.solve_for(
  edit self,
  target: CombinationId,
  take spans: List<Span>,
  effort: Effort,
) -> Outcome {
  (start, watched) = (@positions, Set.of([target]))
  shades_alone = List.filled_by(@ramps.size, ramp => {
    if @is_opacity(ramp) { Span.at(start[ramp]) } else { spans[ramp] }
  })

  if shades_alone == spans or @solve(shades_alone, start, copy watched, effort) is not :solved {
    return @solve(spans, start, watched, effort)
  }

  _ = @solve(spans, start, watched, effort, cheaper_than: @cost(@positions))
  :solved
}

fn Solver.solve_from(edit self, target: CombinationId, known: Fix) -> Outcome {
  for swatch, color in known.palette {
    @positions[swatch] =
      @ramps[swatch].position_where(shade => shade.with_alpha(color.alpha()) == color)
    if @opacity_ramps[swatch] is some(ramp) {
      @positions[ramp] = @ramps[ramp].position_where(moved => moved.alpha() == color.alpha())
    }
  }

  // The extra hundredth leaves a tie to the palette that a search from scratch would choose.
  (spans, originals) = (@ramps.map(Span.whole), @ramps.map(ramp => ramp.original))
  _ = @solve(spans, originals, Set.of([target]), @effort, cheaper_than: known.cost + 0.01)
  :solved
}

// Each fix was chosen without knowing of the later ones, so together they may change more than they
// need to, as when one lighter background would do in place of several darker texts. This ends,
// since every round but the last lowers the palette's cost.
pub fn Solver.shrink_changes(edit self) {
  loop {
    var has_improved = false
    for swatch in 0..@swatch_count {
      if @improve([swatch]) { has_improved = true }
      if @improve(@group_around(swatch)) { has_improved = true }
    }

    if not has_improved { return }
  }
}

// Returns the swatch, and the changed swatches that share a combination with it.
fn Solver.group_around(self, center: SwatchId) -> List<SwatchId> {
  var group = Set.of([center])
  for id in @uses[center] {
    group.extend(@combinations[id].swatch_ids().filter(swatch => @is_changed(swatch, @positions)))
  }

  group.keys()
}

// Chooses these swatches' colors afresh, with the others held still. Returns true if that made the
// palette cheaper.
fn Solver.improve(edit self, group: [SwatchId]) -> Bool {
  spans = @spans_freeing(group)
  originals = @ramps.map(ramp => ramp.original)
  @solve(spans, originals, Set(), @effort, cheaper_than: @cost(@positions)) is :solved
}

fn Solver.spans_freeing(self, group: [SwatchId]) -> List<Span> {
  var spans = @positions.map(Span.at)
  for ramp in ramps_of(group, @opacity_ramps) { spans[ramp] = Span.whole(@ramps[ramp]) }
  spans
}

fn Solver.spans_within(self, steps: Size) -> List<Span> {
  List.filled_by(@ramps.size, ramp => Span.around(@ramps[ramp], @positions[ramp], steps))
}

fn Solver.meets_floor(self, id: CombinationId, positions: [Position]) -> Bool {
  pixels = @combinations[id].paint(swatch => @color(swatch, ramp => positions[ramp]))
  @curve.ratio(pixels.text, pixels.background) >= @floors[id]
}

fn Solver.color(self, swatch: SwatchId, position_of: fn(RampId) -> Position) -> Color {
  shade = @ramps[swatch].choices[position_of(swatch)].color
  opacities = @opacity_ramps[swatch] else return shade
  shade.with_alpha(@ramps[opacities].choices[position_of(opacities)].color.alpha())
}

fn Solver.cost(self, positions: [Position]) -> Cost {
  var total: Cost = 0
  for swatch, opacities in @opacity_ramps {
    if not @is_changed(swatch, positions) { continue }

    total += @ramps[swatch].choices[positions[swatch]].cost + cost_of_a_change
    if opacities is some(ramp) { total += @ramps[ramp].choices[positions[ramp]].cost }
  }

  total
}

fn Solver.is_changed(self, swatch: SwatchId, positions: [Position]) -> Bool {
  positions[swatch] != @ramps[swatch].original
    or (@opacity_ramps[swatch] is some(ramp) and positions[ramp] != @ramps[ramp].original)
}
