// Tests that a lone failure's fix is as small as README.md promises.
import random
import ./contrast { Ratio }
import ./cost { Cost }
import ./drawn_themes { Reach, opaque_theme, single_out_a_failure, tight_theme, with_hidden_layers }
import ./model { best_variants, can_pass_for_less, cost_of, harmless_variants, mixes_within }
import ./opacity { Hundredths }
import ./samples { free, locked, text_on }

test "a lone failure gets the cheapest repair that there is" (seed: u64) {
  curve = Curve()
  for reach in Reach.all {
    var theme = reach.theme(seed)
    failing = theme.combinations.filter(combination => not theme.passes(combination, curve))
    passing = theme.combinations.filter(combination => theme.passes(combination, curve))
    theme.combinations = passing + failing.first_items(1)

    repaired =
      propose(theme, reach.max_distance, curve, max_opacity: reach.max_opacity).repair.after
    harmless = harmless_variants(theme, reach.max_distance, curve, reach.max_opacity)
    best = best_variants(harmless, theme.combinations, curve)
    expect best.first_where(variant => variant.theme == repaired)?.cost
      == best.map(variant => variant.cost).min()
  }
}

test "a mix isn't overlooked for being no farther than the one before it" {
  theme = Theme {
    swatches: [free("#fe83d4"), locked("black")],
    combinations: [text_on(0, 1, 18.979)],
  }

  expect palette(propose(theme, each(24.87, 25, 100), Curve())) == "#ffeffa #000000"
  expect palette(propose(theme, 24.86, Curve())) == "#fe83d4 #000000"
}

// Each of these colors has mixes that are nearer than the mix before them.
test "whatever ratio a mix reaches, text gets the nearest mix that does" {
  (ink, paper) = each(("#fe83d4", "black"), ("#e1fc67", "black"), ("#01310a", "white"))
  (swatches, curve) = ([free(ink), locked(paper)], Curve())
  mixes = mixes_within(swatches[0].color, 25, curve)
  for required in mixes.map(mix => curve.ratio(mix.color, swatches[1].color)) {
    passing = mixes.filter(mix => curve.ratio(mix.color, swatches[1].color) >= required)
    proposal = propose(Theme { swatches, combinations: [text_on(0, 1, required)] }, 25, curve)
    expect proposal.repair.moves[0].distance.units == passing.map(mix => mix.cost.units).min()
  }
}

// Makes a theme of one state, from its base, a tint on that, its text and an overlay.
fn veiled_theme(layers: [Str], required: Ratio) -> Theme {
  combination = Combination { ..text_on(2, 0, required), below_text: [1], above_text: [3] }
  Theme { swatches: layers.map(free), combinations: [combination] }
}

fn cost_of_full_repair(theme: Theme, max_opacity: Points) -> Cost {
  repair = propose(theme, 25, Curve(), max_opacity: max_opacity).repair
  expect repair.after.failure_count(Curve()) == 0
  cost_of(repair)
}

test "the search doesn't lose its way among many opacities" {
  theme = each(
    veiled_theme(["#9dac88", "#7f81721a", "#bd821e", "#ffffff1f"], 1.52),
    veiled_theme(["#28d2d0", "#ffffff2f", "#ffffffcc", "#b717fe0d"], 2.4),
    veiled_theme(["#ffffff", "#0000001a", "#ffffff48", "#ffffff6e"], 1.13),
    veiled_theme(["#a5c86c", "#ffffff6e", "#ffffffd3", "#66f82674"], 1.45),
  )
  expect cost_of_full_repair(theme, 25) <= cost_of_full_repair(theme, 0)
}

// Returns none if that failure isn't fixed.
fn cost_of_lone_fix(
  theme: Theme,
  max_distance: Distance,
  max_opacity: Points,
  effort: Effort,
) -> Cost? {
  repair = propose(theme, max_distance, Curve(), effort, max_opacity, Scope(theme, ["lone"])).repair
  if repair.status(theme.combinations[0]) is :failing { none } else { cost_of(repair) }
}

// This runs out on a small theme, as the usual effort does on a large one.
fn scant_effort(edit rng: random.Rng) -> Effort {
  Effort { to_find: 1 + rng.below(100), to_improve: rng.below(100) }
}

test "a lone failure's fix is no larger than any that changes a single color" (seed: u64) {
  var rng = random.new(seed), theme = tight_theme(seed, 40, is_faint: seed % 2 == 0)
  single_out_a_failure(edit theme, 20, edit rng)
  limits: List<(Distance, Points)> = [(100, 0), (25, 2), (8, 8), (1, 100)]
  ((max_distance, max_opacity), curve) = (limits[rng.below(limits.size)], Curve())
  found = cost_of_lone_fix(theme, max_distance, max_opacity, scant_effort(edit rng))

  for free_id in 0..theme.swatches.size {
    var others_locked = copy theme
    for id, edit swatch in others_locked.swatches {
      if id != free_id { swatch.is_locked = true }
    }

    for variant in harmless_variants(others_locked, max_distance, curve, max_opacity) {
      if variant.theme.passes(theme.combinations[0], curve) {
        expect found is some(cost) and cost <= variant.cost
      }
    }
  }
}

test "a lone failure's fix is no larger than it is under narrower limits" (seed: u64) {
  var rng = random.new(seed), theme = tight_theme(seed, 20, is_faint: seed % 2 == 0)
  single_out_a_failure(edit theme, 100, edit rng)
  effort = scant_effort(edit rng)
  max_distance = Distance(rng.below(60))
  max_opacity: Points = Hundredths(rng.below(40))
  found = cost_of_lone_fix(theme, max_distance, max_opacity, effort)

  narrower = [
    cost_of_lone_fix(theme, 0, max_opacity, effort),
    cost_of_lone_fix(theme, max_distance, 0, effort),
    cost_of_lone_fix(theme, min(max_distance, 25), max_opacity, effort),
  ]

  if narrower.filter_map(cost => cost).min() is some(least) {
    expect found is some(cost) and cost <= least
  }
}

test "a lone failure among up to four opaque colors gets the cheapest repair" (seed: u64) {
  var rng = random.new(seed), theme = opaque_theme(edit rng)
  single_out_a_failure(edit theme, 300, edit rng)
  effort = scant_effort(edit rng)
  found = cost_of_lone_fix(theme, 25, 0, effort)
  expect cost_of_lone_fix(with_hidden_layers(theme, edit rng), 25, 0, effort) == found

  // From here on, the others only require what a repair has to leave them.
  curve = Curve()
  for id in 1..theme.combinations.size {
    actual = theme.ratio(theme.combinations[id], curve)
    theme.combinations[id].required = min(actual, theme.combinations[id].required)
  }

  choices = theme.swatches.map(swatch => mixes_within(swatch.color, 25, curve))
  expect not can_pass_for_less(theme.combinations, found else 1000, choices, curve)
  if found is some(cost) {
    expect can_pass_for_less(theme.combinations, cost + 0.01, choices, curve)
  }
}

test "text under an opaque overlay can't be fixed, and doesn't hold back another fix" {
  covered = Combination { ..text_on(0, 1, 3), control: "covered", below_text: [2], above_text: [3] }
  theme = Theme {
    swatches: [free("#999999"), free("white"), free("#808080"), free("#606060")],
    combinations: [covered, text_on(0, 1, 4.5)],
  }

  expect palette(propose(theme, 25, Curve(), scope: Scope(theme, ["covered"])))
    == "#999999 #ffffff #808080 #606060"
  expect palette(propose(theme, 25, Curve(), scope: Scope(theme, ["label"])))
    == "#767676 #ffffff #808080 #606060"
}
