import colors
import random
import ./distance
import ./report
import ./samples { free, locked, mixes_within, text_on }
import ./contrast { Ratio, Thousandths }
import ./theme { Combination, Swatch }

fn palette(proposal: Proposal) -> Text {
  proposal.repair.after.swatches.map(swatch => "{swatch.color}").join(" ")
}

test "a theme that passes is left alone" {
  theme = Theme { swatches: [free("#767676"), free("white")], combinations: [text_on(0, 1, 4.5)] }
  expect palette(propose(theme, 25, Curve())) == "#767676 #ffffff"
}

test "one failure isn't fixed by making another worse" {
  theme = Theme {
    swatches: [free("#767676"), locked("white"), locked("black")],
    combinations: [text_on(0, 1, 5), text_on(0, 2, 5)],
  }

  expect palette(propose(theme, 25, Curve())) == "#767676 #ffffff #000000"
}

test "of two fixes that rule each other out, the first wins" {
  var theme = Theme {
    swatches: [free("#999999"), locked("white"), free("#555555"), locked("black")],
    combinations: [text_on(0, 1, 3), text_on(2, 3, 3), text_on(0, 2, 2.4)],
  }

  expect palette(propose(theme, 5, Curve())) == "#949494 #ffffff #555555 #000000"
  theme.combinations.swap(0, 1)
  expect palette(propose(theme, 5, Curve())) == "#999999 #ffffff #5a5a5a #000000"

  // With room for the two grays to trade places, both are fixed.
  expect propose(theme, 25, Curve()).repair.after.failure_count(Curve()) == 0
}

test "one lighter background is preferred to three darker texts" {
  theme = Theme {
    swatches: [free("#f0f0f0"), free("#707070"), free("#707070"), free("#707070")],
    combinations: [text_on(1, 0, 4.5), text_on(2, 0, 4.5), text_on(3, 0, 4.5)],
  }

  expect palette(propose(theme, 25, Curve())) == "#f4f4f4 #707070 #707070 #707070"
}

test "a mix isn't overlooked for being no farther than the one before it" {
  theme = Theme {
    swatches: [free("#fe83d4"), locked("black")],
    combinations: [text_on(0, 1, 18.979)],
  }

  expect palette(propose(theme, each(24.87, 25, 100), Curve())) == "#ffeffa #000000"
  expect palette(propose(theme, 24.86, Curve())) == "#fe83d4 #000000"
}

// Makes a theme of three colors, which may share any roles. It requires nothing of them yet.
fn small_theme(edit rng: random.Rng) -> Theme {
  var theme = Theme { swatches: [], combinations: [] }
  for id in 0..3 {
    opaque = colors.rgb(u8(rng.below(256)), u8(rng.below(256)), u8(rng.below(256)))
    color = if id < 2 { opaque } else { opaque.with_alpha(u8(rng.below(256))) }
    theme.swatches.push(Swatch { name: "{id}", color, is_locked: rng.below(4) == 0 })
  }

  for _ in 0..4 {
    var combination = text_on(rng.below(3), rng.below(2), 1)
    if rng.below(2) == 0 { combination.below_text.push(2) }
    if rng.below(4) == 0 { combination.above_text.push(2) }
    theme.combinations.push(combination)
  }

  theme
}

// Each required ratio is within `percent` of the actual one, so that most failures can be fixed,
// and a fix often threatens another combination.
fn tight_theme(seed: u64, percent: Int = 8) -> Theme {
  var rng = random.new(seed), theme = small_theme(edit rng)
  curve = Curve()
  for id in 0..theme.combinations.size {
    actual = theme.ratio(theme.combinations[id], curve)
    nearby = Thousandths.units(actual.units * (100 - percent + rng.below(2 * percent)) / 100)
    theme.combinations[id].required = nearby.clamp(1, 21)
  }

  theme
}

// A recolored theme, and its total distance, counting 1 more for each changed color.
data Variant { theme: Theme, cost: Distance }

// Lists the theme in every choice of mixes that spoils no combination.
fn harmless_variants(theme: Theme, max_distance: Distance, curve: Curve) -> List<Variant> {
  var variants: List<Variant> = [Variant { theme, cost: 0 }]
  for id, swatch in theme.swatches {
    if swatch.is_locked { continue }

    mixes = mixes_within(swatch.color, max_distance, curve)
    variants = variants.flat_map(variant => mixes.map(mix => {
      var recolored = variant
      recolored.theme.swatches[id].color = mix.color
      if mix.color != swatch.color { recolored.cost += mix.distance + 1 }
      recolored
    }))
  }

  variants.filter(variant => theme.combinations.all(combination => {
    variant.theme.passes(combination, curve)
      or variant.theme.ratio(combination, curve) >= theme.ratio(combination, curve)
  }))
}

// Keeps the variants that fix each combination that can still be fixed, in the theme's order.
fn best_variants(theme: Theme, max_distance: Distance, curve: Curve) -> List<Variant> {
  var best = harmless_variants(theme, max_distance, curve)
  for combination in theme.combinations {
    passing = best.filter(variant => variant.theme.passes(combination, curve))
    if not passing.is_empty() { best = passing }
  }

  best
}

// The farther the colors may go, the fewer can be free if every palette is to be tried.
table Reach | free_count: Size | max_distance: Distance | percent: Int {
  short     | 3                | 1                      | 8
  middle    | 2                | 5                      | 25
  usual     | 1                | 25                     | 80
  unlimited | 1                | 100                    | 200
}

fn Reach.theme(self, seed: u64) -> Theme {
  var theme = tight_theme(seed, @percent)
  for extra in @free_count..3 { theme.swatches[(Int(seed % 3) + extra) % 3].is_locked = true }
  theme
}

test "the search fixes whatever trying every palette would" (seed: u64) {
  curve = Curve()
  for reach in Reach.all {
    theme = reach.theme(seed)
    proposal = propose(theme, reach.max_distance, curve)
    best = best_variants(theme, reach.max_distance, curve)
    expect best.any(variant => variant.theme == proposal.repair.after)
    expect not proposal.reasons.values().has(:gave_up)
  }
}

fn is_fixed_or_explained(proposal: Proposal, combination: Combination, reason: Str) -> Bool {
  proposal.repair.status(combination) is not :failing
    or report.of_repair(proposal).contains("{combination.state}  {reason}\n")
}

fn expect_true_reasons(take theme: Theme, max_distance: Distance, little_effort: Effort) {
  for id, edit combination in theme.combinations { combination.state = "state{id}" }

  curve = Curve()
  harmless = harmless_variants(theme, max_distance, curve)
  proposal = propose(theme, max_distance, curve)

  // A search that's cut short may give up, and then a later failure is fixed ahead of its turn.
  hurried = propose(theme, max_distance, curve, little_effort)
  for combination in theme.combinations {
    reason: Text = if harmless.any(variant => variant.theme.passes(combination, curve)) {
      "it can be fixed, but only in place of another fix"
    } else {
      "no shades within {max_distance} fix it and spoil nothing else"
    }

    expect is_fixed_or_explained(proposal, combination, reason)
    expect is_fixed_or_explained(hurried, combination, reason)
      or is_fixed_or_explained(hurried, combination, "the search gave up, so a fix may exist")
  }
}

// Makes a theme whose light ink has to darken and whose dark ink has to lighten, though they must
// stay apart. So one fix often rules out the other.
fn rival_theme(seed: u64) -> Theme {
  var rng = random.new(seed), theme = Theme { swatches: [], combinations: [] }
  for darkest in [140, 60] {
    channels = List.filled_by(3, _ => u8(darkest + rng.below(30)))
    theme.swatches.push(free("{colors.rgb(channels[0], channels[1], channels[2])}"))
  }

  theme.swatches.extend([locked("white"), locked("black")])
  curve = Curve()
  for (text, base, least_percent) in [(0, 2, 100), (1, 3, 100), (0, 1, 75)] {
    actual = theme.ratio(text_on(text, base, 1), curve)
    required = Thousandths.units(actual.units * (least_percent + rng.below(25)) / 100)
    theme.combinations.push(text_on(text, base, required))
  }

  rng.shuffle(edit theme.combinations)
  theme
}

test "the reason that's given for each failure is what trying every palette shows" (seed: u64) {
  little_effort = Effort { to_find: 1 + Int(seed % 30) }
  expect_true_reasons(rival_theme(seed), 5, little_effort)
  for reach in Reach.all {
    expect_true_reasons(reach.theme(seed), reach.max_distance, little_effort)
  }
}

test "of rival fixes, the search makes the ones that trying every palette would" (seed: u64) {
  (theme, curve) = (rival_theme(seed), Curve())
  repaired = propose(theme, 5, curve).repair.after
  expect best_variants(theme, 5, curve).any(variant => variant.theme == repaired)
}

test "a lone failure gets the cheapest repair that there is" (seed: u64) {
  curve = Curve()
  for reach in Reach.all {
    var theme = reach.theme(seed)
    failing = theme.combinations.filter(combination => not theme.passes(combination, curve))
    passing = theme.combinations.filter(combination => theme.passes(combination, curve))
    theme.combinations = passing + failing.first_items(1)

    repaired = propose(theme, reach.max_distance, curve).repair.after
    best = best_variants(theme, reach.max_distance, curve)
    expect best.first_where(variant => variant.theme == repaired)?.cost
      == best.map(variant => variant.cost).min()
  }
}

// Each of these colors has mixes that are nearer than the mix before them.
test "whatever ratio a mix reaches, text gets the nearest mix that does" {
  (ink, paper) = each(("#fe83d4", "black"), ("#e1fc67", "black"), ("#01310a", "white"))
  (swatches, curve) = ([free(ink), locked(paper)], Curve())
  mixes = mixes_within(swatches[0].color, 25, curve)
  for required in mixes.map(mix => curve.ratio(mix.color, swatches[1].color)) {
    passing = mixes.filter(mix => curve.ratio(mix.color, swatches[1].color) >= required)
    proposal = propose(Theme { swatches, combinations: [text_on(0, 1, required)] }, 25, curve)
    expect proposal.repair.moves[0].distance == passing.map(mix => mix.distance).min()
  }
}

// Picks a mix for each free color, and has the theme require exactly the ratios that those give.
// Returns how far the farthest of them is.
fn plant_a_repair(edit theme: Theme, edit rng: random.Rng, curve: Curve) -> Distance {
  var repaired = copy theme, farthest: Distance = 0
  for edit swatch in repaired.swatches {
    if swatch.is_locked { continue }

    mixes = mixes_within(swatch.color, 40, curve)
    mix = mixes[rng.below(mixes.size)]
    swatch.color = mix.color
    farthest = max(farthest, mix.distance)
  }

  for edit combination in theme.combinations {
    combination.required = repaired.ratio(combination, curve)
  }

  farthest
}

test "a repair that has no ratio or distance to spare is found" (seed: u64) {
  curve = Curve()
  var rng = random.new(seed), theme = small_theme(edit rng)
  max_distance = plant_a_repair(edit theme, edit rng, curve)
  expect propose(theme, max_distance, curve).repair.after.failure_count(curve) == 0
}

test "each distance is the real one, and within the limit" (seed: u64, limit: u8) {
  (theme, curve) = (tight_theme(seed), Curve())
  proposal = propose(theme, Distance(limit), curve)
  for id, swatch in proposal.repair.after.swatches {
    expect [proposal.repair.moves[id].distance]
      == distance.from(theme.swatches[id].color, [swatch.color], curve)
    expect proposal.repair.moves[id].distance <= Distance(limit)
  }
}
