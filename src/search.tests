import colors
import random
import ./distance
import ./ramp { Ramp }
import ./samples { free, locked, text_on }
import ./contrast { Ratio, Thousandths }
import ./theme { Combination, Swatch }

fn palette(proposal: Proposal) -> Text {
  proposal.repair.after.swatches.map(swatch => "{swatch.color}").join(" ")
}

test "a theme that passes is left alone" {
  theme = Theme { swatches: [free("#767676"), free("white")], combinations: [text_on(0, 1, 4.5)] }
  expect palette(propose(theme, 25, Curve())) == "#767676 #ffffff"
}

test "one failure isn't fixed by making another worse" {
  theme = Theme {
    swatches: [free("#767676"), locked("white"), locked("black")],
    combinations: [text_on(0, 1, 5), text_on(0, 2, 5)],
  }

  expect palette(propose(theme, 25, Curve())) == "#767676 #ffffff #000000"
}

test "of two fixes that rule each other out, the first wins" {
  var theme = Theme {
    swatches: [free("#999999"), locked("white"), free("#555555"), locked("black")],
    combinations: [text_on(0, 1, 3), text_on(2, 3, 3), text_on(0, 2, 2.4)],
  }

  expect palette(propose(theme, 5, Curve())) == "#949494 #ffffff #555555 #000000"
  theme.combinations.swap(0, 1)
  expect palette(propose(theme, 5, Curve())) == "#999999 #ffffff #5a5a5a #000000"

  // With room for the two grays to trade places, both are fixed.
  expect propose(theme, 25, Curve()).repair.after.failure_count(Curve()) == 0
}

test "one lighter background is preferred to three darker texts" {
  theme = Theme {
    swatches: [free("#f0f0f0"), free("#707070"), free("#707070"), free("#707070")],
    combinations: [text_on(1, 0, 4.5), text_on(2, 0, 4.5), text_on(3, 0, 4.5)],
  }

  expect palette(propose(theme, 25, Curve())) == "#f4f4f4 #707070 #707070 #707070"
}

test "a mix isn't overlooked for being no farther than the one before it" {
  theme = Theme {
    swatches: [free("#fe83d4"), locked("black")],
    combinations: [text_on(0, 1, 18.979)],
  }

  expect palette(propose(theme, each(24.87, 25, 100), Curve())) == "#ffeffa #000000"
  expect palette(propose(theme, 24.86, Curve())) == "#fe83d4 #000000"
}

// Makes a theme of three colors, which may share any roles. Each required ratio is close to the
// actual one, so that most failures can be fixed, and a fix often threatens another combination.
fn tight_theme(seed: u64) -> Theme {
  var rng = random.new(seed), theme = Theme { swatches: [], combinations: [] }
  for id in 0..3 {
    opaque = colors.rgb(u8(rng.below(256)), u8(rng.below(256)), u8(rng.below(256)))
    color = if id < 2 { opaque } else { opaque.with_alpha(u8(rng.below(256))) }
    theme.swatches.push(Swatch { name: "{id}", color, is_locked: rng.below(4) == 0 })
  }

  curve = Curve()
  for _ in 0..4 {
    var combination = text_on(rng.below(3), rng.below(2), 1)
    if rng.below(2) == 0 { combination.below_text.push(2) }
    if rng.below(4) == 0 { combination.above_text.push(2) }
    nearby = Thousandths.units(theme.ratio(combination, curve).units * (92 + rng.below(16)) / 100)
    combination.required = nearby.clamp(1, 21)
    theme.combinations.push(combination)
  }

  theme
}

// Lists the theme in every choice of shades that spoils no combination.
fn harmless_variants(theme: Theme, max_distance: Distance, curve: Curve) -> List<Theme> {
  var variants: List<Theme> = [theme]
  for id, swatch in theme.swatches {
    shades = Ramp(swatch, max_distance, curve).shades
    variants = variants.flat_map(variant => shades.map(shade => {
      var recolored = variant
      recolored.swatches[id].color = shade.color
      recolored
    }))
  }

  variants.filter(variant => theme.combinations.all(combination => {
    variant.passes(combination, curve)
      or variant.ratio(combination, curve) >= theme.ratio(combination, curve)
  }))
}

test "the search fixes whatever trying every palette would" (seed: u64) {
  (theme, curve) = (tight_theme(seed), Curve())
  var best = harmless_variants(theme, 1, curve)
  for combination in theme.combinations {
    passing = best.filter(variant => variant.passes(combination, curve))
    if not passing.is_empty() { best = passing }
  }

  proposal = propose(theme, 1, curve)
  expect best.has(proposal.repair.after) and proposal.gave_up_on.is_empty()
}

test "each distance is the real one, and within the limit" (seed: u64, limit: u8) {
  (theme, curve) = (tight_theme(seed), Curve())
  proposal = propose(theme, Distance(limit), curve)
  for id, swatch in proposal.repair.after.swatches {
    expect [proposal.distances[id]]
      == distance.from(theme.swatches[id].color, [swatch.color], curve)
    expect proposal.distances[id] <= Distance(limit)
  }
}
