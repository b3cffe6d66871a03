// A slow model of a repair, which tries every palette. It judges the ramps, the solver and the
// search, so it mustn't call them.
import colors { Color }
import ./contrast { Curve }
import ./cost { Cost }
import ./distance { Distance }
import ./opacity { Hundredths, Points }
import ./ramp { Choice }
import ./repair { Repair }
import ./search { Reason }
import ./theme { Combination, Rung, Theme }

// Lists a color's shades within the distance, from the darkest to the lightest. It judges their
// blending too, so it mustn't use the blend module.
pub fn mixes_within(original: Color, max_distance: Distance, curve: Curve) -> List<Choice> {
  var mixes = List<Color>()
  for step in -255..=255 {
    (end, share) = (if step < 0 { 0.0 } else { 255.0 }, F64(step.abs()) / 255.0)
    channels = [original.red(), original.green(), original.blue()].map(value => {
      u8((F64(value) + share * (end - F64(value))).round().to_int_clamped(0, 255))
    })

    mixes.push(colors.rgb(channels[0], channels[1], channels[2]).with_alpha(original.alpha()))
  }

  mixes.dedup()
  distances = distance.from(original, mixes, curve)
  List
    .filled_by(mixes.size, at => Choice { color: mixes[at], cost: Cost.units(distances[at].units) })
    .filter(mix => mix.cost.units <= max_distance.units)
}

// Lists the color at each opacity that NOTES.md lets it have, with the points of that move. It
// judges the opacity module too, so it mustn't call it.
pub fn opacities_within(original: Color, max_opacity: Points) -> List<Choice> {
  if original.alpha() is 0 | 255 { return [Choice { color: original, cost: 0 }] }

  var opacities = List<Choice>()
  for alpha in 1..=254 {
    points = Cost(100 * (alpha - original.alpha()).abs()).div(255, :up)
    if points.units <= max_opacity.units {
      opacities.push(Choice { color: original.with_alpha(u8(alpha)), cost: points })
    }
  }

  opacities
}

// Lists every mix at every opacity, with the total of its distance and its points.
pub fn colors_within(
  original: Color,
  max_distance: Distance,
  max_opacity: Points,
  curve: Curve,
) -> List<Choice> {
  mixes_within(original, max_distance, curve).flat_map(mix => {
    opacities_within(mix.color, max_opacity)
      .map(moved => Choice { ..moved, cost: mix.cost + moved.cost })
  })
}

// Returns the total of the distances and the points, counting 1 more for each changed color.
pub fn cost_of(repair: Repair) -> Cost {
  repair.moves.filter(move => move.end != move.start).sum(move => {
    alpha_difference = (Int(move.end.alpha()) - move.start.alpha()).abs()
    Cost.units(move.distance.units) + Cost(100 * alpha_difference).div(255, :up) + 1
  })
}

// Returns how many points more opaque the stronger color is, rounded down.
pub fn actual_gap(theme: Theme, rung: Rung) -> Hundredths {
  alpha_difference =
    Int(theme.swatches[rung.stronger].color.alpha()) - theme.swatches[rung.fainter].color.alpha()
  Hundredths.units((10_000 * alpha_difference).floor_div(255))
}

// A recolored theme, and its total of distances and points, counting 1 more for each changed color.
pub data Variant { theme: Theme, cost: Cost }

// Lists the theme in every choice of colors that spoils no combination and no ladder.
pub fn harmless_variants(
  theme: Theme,
  max_distance: Distance,
  curve: Curve,
  max_opacity: Points,
) -> List<Variant> {
  var variants: List<Variant> = [Variant { theme, cost: 0 }]
  for id, swatch in theme.swatches {
    if swatch.is_locked { continue }

    mixes = colors_within(swatch.color, max_distance, max_opacity, curve)
    variants = variants.flat_map(variant => mixes.map(mix => {
      var recolored = variant
      recolored.theme.swatches[id].color = mix.color
      if mix.color != swatch.color { recolored.cost += mix.cost + 1 }
      recolored
    }))
  }

  variants.retain(variant => theme.rungs.all(rung => {
    actual_gap(variant.theme, rung) >= rung.gap or [rung.fainter, rung.stronger].all(id => {
      variant.theme.swatches[id].color.alpha() == theme.swatches[id].color.alpha()
    })
  }))

  variants.filter(variant => theme.combinations.all(combination => {
    variant.theme.passes(combination, curve)
      or variant.theme.ratio(combination, curve) >= theme.ratio(combination, curve)
  }))
}

// Keeps the variants that fix each of these combinations that can still be fixed, in their order.
pub fn best_variants(
  take variants: List<Variant>,
  selected: [Combination],
  curve: Curve,
) -> List<Variant> {
  for combination in selected {
    passing = variants.filter(variant => variant.theme.passes(combination, curve))
    if not passing.is_empty() { variants = passing }
  }

  variants
}

// Returns the true reason for a combination that a repair leaves failing.
pub fn true_reason(harmless: [Variant], combination: Combination, curve: Curve) -> Reason {
  can_be_fixed = harmless.any(variant => variant.theme.passes(combination, curve))
  if can_be_fixed { :has_rivals } else { :impossible }
}

// Returns true if some palette that costs less than the budget gives each pair its required ratio.
// It tries every choice for the next color, with the later colors' choices that suit it.
pub fn can_pass_for_less(
  pairs: [Combination],
  budget: Cost,
  choices: [List<Choice>],
  curve: Curve,
  next: Size = 0,
) -> Bool {
  if next == choices.size { return true }

  choices[next].any(choice => {
    cost: Cost = if choice.cost == 0 { 0 } else { choice.cost + 1 }
    if cost >= budget { return false }

    var suited = copy choices
    for pair in pairs {
      if min(pair.text, pair.base) != next { continue }
      suited[max(pair.text, pair.base)].retain(
        other => curve.ratio(choice.color, other.color) >= pair.required
      )
    }

    suited.all(left => not left.is_empty())
      and can_pass_for_less(pairs, budget - cost, suited, curve, next + 1)
  })
}
