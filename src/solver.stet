// Chooses a shade for every swatch at once, by branch and bound.
//
// Lightening a layer never darkens a pixel. So if each swatch is held to a span of its ramp, the
// ends of those spans bound the best ratio that a combination can reach. That rules out whole spans
// at a time, and carries a change in one color on to the colors that it's paired with.
import ./blend { Bounds }
import ./contrast { Curve, Ratio }
import ./distance { Distance }
import ./ramp { Position, Ramp, Shade }
import ./repair
import ./theme { Combination, Pixels, SwatchId, Theme }

// A palette's cost is the sum of its distances, and this for each color that it changes, so that a
// second color isn't touched for a saving that nobody could see.
const cost_of_a_change: Distance = 1

// How many times one search may revisit a combination. Counting work and not time means that a
// theme gets the same repair on every run.
pub data Effort { to_find: Int = 200_000, to_improve: Int = 20_000 }

// A position in a theme's combinations.
pub type CombinationId = Size

type Span { low: Position, high: Position }

// A part of the search that's still to be tried. Its spans have been narrowed by the first
// `watched_count` of the watched combinations, and after that, `split`'s span was halved.
type Branch { spans: List<Span>, watched_count: Size = 0, split: SwatchId? = none }

// Between calls, the shades at `positions` give every combination at least its ratio in `floors`.
pub type Solver {
  curve: Curve,
  effort: Effort,
  combinations: List<Combination>,
  members: List<List<SwatchId>>,    // For each combination.
  floors: List<Ratio>,              // For each combination.
  uses: List<List<CombinationId>>,  // For each swatch.
  ramps: List<Ramp>,                // For each swatch.
  positions: List<Position>,        // For each swatch.
}

pub type Outcome = solved | impossible | gave_up

pub fn Solver.new(theme: Theme, max_distance: Distance, curve: Curve, effort: Effort) -> Solver {
  members = theme.combinations.map(combination => combination.swatch_ids())
  var uses = List.filled(theme.swatches.size, List<CombinationId>())
  for combination, swatches in members {
    for swatch in swatches { uses[swatch].push(combination) }
  }

  ramps = theme.swatches.map(swatch => Ramp(swatch, max_distance, curve))
  positions = ramps.map(ramp => ramp.original)
  floors = theme.combinations.map(combination => repair.ratio_to_keep(theme, combination, curve))
  Solver {
    curve,
    effort,
    combinations: theme.combinations,
    members,
    floors,
    uses,
    ramps,
    positions,
  }
}

pub fn Solver.shades(self) -> List<Shade> {
  List.filled_by(@ramps.size, swatch => @ramps[swatch].shades[@positions[swatch]])
}

// Moves any swatches that it takes to make this combination pass, and keeps it passing from then
// on. If that can't be done, nothing changes.
pub fn Solver.fix(edit self, target: CombinationId) -> Outcome {
  earlier_floor = replace(edit @floors[target], @combinations[target].required)
  if @meets_floor(target, @positions) { return :solved }

  outcome = @solve(@ramps.map(whole_span), preferred: @positions, watched: Set.of([target]))
  if outcome is not :solved { @floors[target] = earlier_floor }
  outcome
}

// Returns what `fix` would, and leaves the solver as it was.
pub fn Solver.rehearse_fix(edit self, target: CombinationId) -> Outcome {
  (positions, floor) = (@positions, @floors[target])
  outcome = @fix(target)
  @positions = positions
  @floors[target] = floor
  outcome
}

// Returns the swatch, and the changed swatches that share a combination with it.
pub fn Solver.group_around(self, center: SwatchId) -> List<SwatchId> {
  var group = Set.of([center])
  for id in @uses[center] {
    group.extend(@members[id].filter(swatch => @positions[swatch] != @ramps[swatch].original))
  }

  group.keys()
}

// Chooses these swatches' shades afresh, with the others held still. Returns true if that made the
// palette cheaper.
pub fn Solver.improve(edit self, group: [SwatchId]) -> Bool {
  var spans = @positions.map(position => Span { low: position, high: position })
  for swatch in group { spans[swatch] = whole_span(@ramps[swatch]) }

  originals = @ramps.map(ramp => ramp.original)
  @solve(spans, preferred: originals, watched: Set(), cheaper_than: @cost(@positions)) is :solved
}

fn whole_span(ramp: Ramp) -> Span { Span { low: 0, high: ramp.shades.size - 1 } }

// Looks within the spans for positions that meet every floor, starting nearest to the preferred
// ones, and adopts the cheapest that it finds.
//
// Only the watched combinations narrow the spans. Another is added once a candidate breaks it, so a
// search stays in the part of the theme that it affects.
fn Solver.solve(
  edit self,
  take start: List<Span>,
  preferred: [Position],
  take watched: Set<CombinationId>,
  cheaper_than: Distance? = none,
) -> Outcome {
  var pending: List<Branch> = [Branch { spans: start }]
  var best: List<Position>? = none, cost_to_beat = cheaper_than, work = 0
  while work < if cost_to_beat is none { @effort.to_find } else { @effort.to_improve } {
    var branch = pending.pop() else break
    if not @narrow(edit branch, watched, edit work) { continue }

    candidate: List<Position> = List.filled_by(preferred.size, swatch => {
      branch.spans[swatch].first_choice(@ramps[swatch], preferred[swatch])
    })

    cost = @cost(candidate)
    if cost_to_beat is some(limit) and cost >= limit { continue }

    if watched.keys().first_where(id => not @meets_floor(id, candidate)) is some(unmet) {
      pending.append(@halves(branch, unmet, candidate))
      continue
    }

    broken = @broken_by(candidate)
    if broken.is_empty() {
      best = candidate
      cost_to_beat = cost
    } else {
      watched.extend(broken)
      pending.push(branch)
    }
  }

  @positions = best else return if pending.is_empty() { :impossible } else { :gave_up }
  :solved
}

// Returns the position to try first, which is the nearest to the preferred one. But if the swatch
// has to go farther out than that, it's the cheapest, since a branch is dropped on its candidate's
// cost.
fn Span.first_choice(self, ramp: Ramp, preferred: Position) -> Position {
  if @low <= preferred <= @high { return preferred }
  if @low <= max(preferred, ramp.original) and min(preferred, ramp.original) <= @high {
    return preferred.clamp(@low, @high)
  }

  cheapest = ramp.shades[@low..=@high].find_min_by(shade => shade.distance)
  @low + (cheapest else panic("a span isn't empty"))
}

// Splits the span of one of the combination's swatches. The half with the candidate comes last, so
// that it's tried first. It takes the most used swatch, since settling that one settles the most.
fn Solver.halves(
  self,
  branch: Branch,
  unmet: CombinationId,
  candidate: [Position],
) -> List<Branch> {
  spans = branch.spans
  unsettled = @members[unmet].filter(id => spans[id].low < spans[id].high)
  swatch = unsettled.max_by(id => @uses[id].size)
    else panic("narrowing is exact once a combination's swatches are settled")

  middle = (spans[swatch].low + spans[swatch].high) / 2
  var darker = Branch { ..branch, split: swatch }, lighter = Branch { ..branch, split: swatch }
  darker.spans[swatch].high = middle
  lighter.spans[swatch].low = middle + 1
  if candidate[swatch] <= middle { [lighter, darker] } else { [darker, lighter] }
}

// Trims the spans until no watched combination rules out any of their ends. Returns false if one of
// those combinations can't be met.
fn Solver.narrow(self, edit branch: Branch, watched: Set<CombinationId>, edit work: Int) -> Bool {
  var to_visit = Set.of(watched.keys()[branch.watched_count..])
  branch.watched_count = watched.size
  if branch.split.take() is some(swatch) { to_visit.extend(@uses[swatch]) }

  edit spans = branch.spans
  while not to_visit.is_empty() {
    for id in replace(edit to_visit, Set()) {
      if not watched.has(id) { continue }

      work += 1
      for swatch in @members[id] {
        trimmed = spans[swatch].trimmed(part => {
          @could_meet_floor(id, each => if each == swatch { part } else { spans[each] })
        }) else return false

        if trimmed != spans[swatch] { to_visit.extend(@uses[swatch]) }
        spans[swatch] = trimmed
      }
    }
  }

  true
}

// Cuts the longest part that isn't possible from each end. Returns none if nothing is left.
fn Span.trimmed(self, is_possible: fn(Span) -> Bool) -> Span? {
  if not is_possible(self) { return none }

  low = @low + first_step(@high - @low, step => is_possible(Span { low: @low, high: @low + step }))
  high =
    @high - first_step(@high - low, step => is_possible(Span { low: @high - step, high: @high }))
  Span { low, high }
}

// Returns the first step before `last` that is far enough, or else `last`.
fn first_step(last: Int, is_far_enough: fn(Int) -> Bool) -> Int {
  if last == 0 or is_far_enough(0) { return 0 }  // This is by far the commonest answer.

  var low = 1, high = last
  while low < high {
    middle = (low + high) / 2
    if is_far_enough(middle) { high = middle } else { low = middle + 1 }
  }

  low
}

// If this is false, no shades within the spans meet the floor.
fn Solver.could_meet_floor(self, id: CombinationId, span_of: fn(SwatchId) -> Span) -> Bool {
  (text, background) = @combinations[id].paint_bounds(swatch => Bounds {
    low: @ramps[swatch].shades[span_of(swatch).low].color,
    high: @ramps[swatch].shades[span_of(swatch).high].color,
  })

  @curve.brightness(text.high).times_brighter(@curve.brightness(background.low)) >= @floors[id]
    or @curve.brightness(background.high).times_brighter(@curve.brightness(text.low)) >= @floors[id]
}

fn Solver.meets_floor(self, id: CombinationId, positions: [Position]) -> Bool {
  pixels = @paint(id, swatch => positions[swatch])
  @curve.ratio(pixels.text, pixels.background) >= @floors[id]
}

fn Solver.paint(self, id: CombinationId, position_of: fn(SwatchId) -> Position) -> Pixels {
  @combinations[id].paint(swatch => @ramps[swatch].shades[position_of(swatch)].color)
}

// Returns the combinations that would fall below their floors if the swatches moved there.
fn Solver.broken_by(self, candidate: [Position]) -> List<CombinationId> {
  var broken = Set<CombinationId>()
  for swatch, position in candidate {
    if position == @positions[swatch] { continue }
    broken.extend(@uses[swatch].filter(id => not @meets_floor(id, candidate)))
  }

  broken.keys()
}

fn Solver.cost(self, positions: [Position]) -> Distance {
  var total: Distance = 0
  for swatch, ramp in @ramps {
    position = positions[swatch]
    if position != ramp.original { total += ramp.shades[position].distance + cost_of_a_change }
  }

  total
}
