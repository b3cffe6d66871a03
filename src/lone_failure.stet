// Fixes a failure that's the only one in its scope.
//
// A search's work is limited, so wider limits can lose it a fix that narrower ones find at once.
// This works outward from the narrowest limits, and never trades a fix for a costlier one.
part of search

// Once a fix changes this few colors, a search from scratch seldom beats it, and can take seconds.
const few_colors = 3

// A theme with no more colors than this, all opaque, is searched in full up to the default
// distance.
const tiny_theme_size = 4

// Returns none if it finds no fix.
//
// On the way, this works out exactly what it would return with a distance of 0, with the default
// one and with no opacities. So a stage must never depend on the limits of a wider one.
fn Search.fix_lone(self, target: CombinationId) -> Fix? {
  usual = min(distance.default_limit, @max_distance)
  var distances: List<Distance> = [0, usual, @max_distance]
  distances.dedup()
  if is_tiny(@theme) {
    @work_outward(target, @exact_fix(target, usual), distances.filter(limit => limit > usual))
  } else {
    @work_outward(target, none, distances)
  }
}

// Tries to beat `start` at each distance in turn, first by shades alone and then with opacities.
fn Search.work_outward(self, target: CombinationId, start: Fix?, distances: [Distance]) -> Fix? {
  var by_shades = start, best = start
  for limit in distances {
    by_shades = @cheapest_fix(target, limit, 0, known: [by_shades])
    best = if @max_opacity == 0 {
      by_shades
    } else {
      @cheapest_fix(target, limit, @max_opacity, known: [copy by_shades, best])
    }
  }

  best
}

// Returns a fix that costs no more than any known one, or than any that changes a single color.
fn Search.cheapest_fix(
  self,
  target: CombinationId,
  max_distance: Distance,
  max_opacity: Points,
  known: [Fix?],
) -> Fix? {
  solver = Solver(@theme, max_distance, max_opacity, @curve, @effort)
  layers = @theme.combinations[target].swatch_ids()
  fixes = known.filter_map(fix => fix)
    + layers.filter_map(swatch => fix_by_one_color(solver, target, swatch))

  cheapest = fixes.min_by(fix => fix.cost) else return @fix_from_scratch(solver, target)
  may_be_beaten = @changed_count(cheapest) > few_colors
  if may_be_beaten
      and @fix_from_scratch(solver, target) is some(fresh)
      and fresh.cost <= cheapest.cost {
    fresh
  } else {
    refined(solver, target, cheapest)
  }
}

fn fix_by_one_color(take solver: Solver, target: CombinationId, swatch: SwatchId) -> Fix? {
  if solver.fix(target, :one_color(swatch)) is :solved { solver.current_fix() } else { none }
}

fn Search.fix_from_scratch(self, take solver: Solver, target: CombinationId) -> Fix? {
  if @try_to_fix(edit solver, target) is not :solved { return none }

  solver.shrink_changes()
  solver.current_fix()
}

fn refined(take solver: Solver, target: CombinationId, known: Fix) -> Fix {
  _ = solver.fix(target, :starting_from(known))
  solver.shrink_changes()
  solver.current_fix()
}

fn Search.changed_count(self, fix: Fix) -> Int {
  var count = 0
  for id, swatch in @theme.swatches {
    if fix.palette[id] != swatch.color { count += 1 }
  }

  count
}

fn is_tiny(theme: Theme) -> Bool {
  theme.swatches.size <= tiny_theme_size
    and theme.swatches.all(swatch => swatch.color.alpha() == 255)
}

fn Search.exact_fix(self, target: CombinationId, max_distance: Distance) -> Fix? {
  // The solver would otherwise try each shade of a hidden layer with each shade of the others.
  visible = Theme { ..@theme, combinations: @theme.combinations.map(top_layers) }
  var solver = Solver(visible, max_distance, 0, @curve, unlimited_effort)
  if solver.fix(target) is :solved { solver.current_fix() } else { none }
}

// Returns just the layers that show, if they're all opaque.
fn top_layers(combination: Combination) -> Combination {
  overlay = combination.above_text.last()
  Combination {
    ..combination,
    base: overlay else combination.below_text.last() else combination.base,
    below_text: [],
    text: overlay else combination.text,
    above_text: [],
  }
}
