// Draws themes for the search's tests, which are small enough for the model to judge.
import colors
import random
import ./contrast { Curve, Ratio, Thousandths }
import ./distance { Distance }
import ./model { actual_gap, mixes_within }
import ./opacity { Hundredths, Points }
import ./samples { free, locked, text_on }
import ./theme { Rung, Swatch, Theme }

// Makes a theme of three colors, which may share any roles. It requires nothing of them yet.
pub fn small_theme(edit rng: random.Rng) -> Theme {
  var theme = Theme { swatches: [], combinations: [] }
  for id in 0..3 {
    opaque = colors.rgb(u8(rng.below(256)), u8(rng.below(256)), u8(rng.below(256)))
    color = if id < 2 { opaque } else { opaque.with_alpha(u8(rng.below(256))) }
    theme.swatches.push(Swatch { name: "{id}", color, is_locked: rng.below(4) == 0 })
  }

  for _ in 0..4 {
    var combination = text_on(rng.below(3), rng.below(2), 1)
    if rng.below(2) == 0 { combination.below_text.push(2) }
    if rng.below(4) == 0 { combination.above_text.push(2) }
    theme.combinations.push(combination)
  }

  theme
}

// The same, for three colors of any opacity on a locked base.
pub fn faint_theme(edit rng: random.Rng) -> Theme {
  var theme = Theme { swatches: [], combinations: [] }
  for id in 0..4 {
    opaque = colors.rgb(u8(rng.below(256)), u8(rng.below(256)), u8(rng.below(256)))
    alpha = if rng.below(6) == 0 { [0, 1, 254, 255][rng.below(4)] } else { rng.below(256) }
    color = if id < 3 { opaque.with_alpha(u8(alpha)) } else { opaque }
    theme.swatches.push(Swatch { name: "{id}", color, is_locked: id == 3 })
  }

  for _ in 0..3 {
    var combination = text_on(rng.below(3), 3, 1)
    if rng.below(2) == 0 { combination.below_text.push(rng.below(3)) }
    if rng.below(4) == 0 { combination.above_text.push(rng.below(3)) }
    theme.combinations.push(combination)
  }

  theme
}

// Each required ratio is within `percent` of the actual one, so that most failures can be fixed,
// and a fix often threatens another combination.
pub fn tight_theme(seed: u64, percent: Int = 8, is_faint: Bool = false) -> Theme {
  var rng = random.new(seed)
  var theme = if is_faint { faint_theme(edit rng) } else { small_theme(edit rng) }
  if is_faint {
    for _ in 0..2 { add_tight_ladder(edit theme, edit rng) }
  }

  curve = Curve()
  for id in 0..theme.combinations.size {
    actual = theme.ratio(theme.combinations[id], curve)
    nearby = Thousandths.units(actual.units * (100 - percent + rng.below(2 * percent)) / 100)
    theme.combinations[id].required = nearby.clamp(1, 21)
  }

  theme
}

// Adds a ladder of up to three of the first four colors, whose gaps have at most 1 point to spare.
// Some fall just short in 255ths, as one may that holds as it's written.
fn add_tight_ladder(edit theme: Theme, edit rng: random.Rng) {
  var ids: List<Size> = [0, 1, 2, 3]
  rng.shuffle(edit ids)
  ladder = ids[..1 + rng.below(3)].sorted_by(id => theme.swatches[id].color.alpha())
  for at in 1..ladder.size {
    var rung = Rung { fainter: ladder[at - 1], stronger: ladder[at], gap: 0 }
    spare = Hundredths.units(if rng.below(3) == 0 { -1 } else { rng.below(101) })
    rung.gap = (actual_gap(theme, rung) - spare).clamp(0, 100)
    theme.rungs.push(rung)
  }
}

// The farther the colors may go, the fewer can be free if every palette is to be tried.
pub table Reach     | free_count: Size | max_distance: Distance | percent: Int | max_opacity: Points {
  short             | 3                | 1                      | 8            | 0
  middle            | 2                | 5                      | 25           | 0
  usual             | 1                | 25                     | 80           | 0
  unlimited         | 1                | 100                    | 200          | 0
  short_opacity     | 3                | 0                      | 3            | 2
  middle_opacity    | 2                | 0                      | 8            | 7.5
  unlimited_opacity | 1                | 0                      | 60           | 100
  short_both        | 2                | 0.6                    | 3            | 1.18
  middle_both       | 1                | 5                      | 10           | 5
}

pub fn Reach.theme(self, seed: u64) -> Theme {
  var theme = tight_theme(seed, @percent, is_faint: @max_opacity > 0)
  for extra in @free_count..3 { theme.swatches[(Int(seed % 3) + extra) % 3].is_locked = true }
  theme
}

// Makes a theme whose light ink has to darken and whose dark ink has to lighten, though they must
// stay apart. So one fix often rules out the other.
pub fn rival_theme(seed: u64) -> Theme {
  var rng = random.new(seed), theme = Theme { swatches: [], combinations: [] }
  for darkest in [140, 60] {
    channels = List.filled_by(3, _ => u8(darkest + rng.below(30)))
    theme.swatches.push(free("{colors.rgb(channels[0], channels[1], channels[2])}"))
  }

  theme.swatches.extend([locked("white"), locked("black")])
  curve = Curve()
  for (text, base, least_percent) in [(0, 2, 100), (1, 3, 100), (0, 1, 75)] {
    actual = theme.ratio(text_on(text, base, 1), curve)
    required = Thousandths.units(actual.units * (least_percent + rng.below(25)) / 100)
    theme.combinations.push(text_on(text, base, required))
  }

  rng.shuffle(edit theme.combinations)
  theme
}

// Makes a theme of two to four opaque colors, in which each state is one of them on another.
pub fn opaque_theme(edit rng: random.Rng) -> Theme {
  var theme = Theme { swatches: [], combinations: [text_on(0, 1, 1)] }
  color_count = min(2 + rng.below(8), 4)
  for _ in 0..color_count {
    channels = List.filled_by(3, _ => u8(50 + rng.below(160)))
    theme.swatches.push(free("{colors.rgb(channels[0], channels[1], channels[2])}"))
  }

  ratios: List<Ratio> = [1.2, 2, 3, 4.5]
  for _ in 0..rng.below(8) {
    text = rng.below(color_count)
    base = (text + 1 + rng.below(color_count - 1)) % color_count
    theme.combinations.push(text_on(text, base, ratios[rng.below(ratios.size)]))
  }

  theme
}

// Puts two more colors under each state's background, where they can't be seen.
pub fn with_hidden_layers(take theme: Theme, edit rng: random.Rng) -> Theme {
  color_count = theme.swatches.size
  for edit combination in theme.combinations {
    combination.below_text = [rng.below(color_count), combination.base]
    combination.base = rng.below(color_count)
  }

  theme
}

// Makes the first combination fail by up to this much, in a control of its own. Others may fail
// too.
pub fn single_out_a_failure(edit theme: Theme, percent: Int, edit rng: random.Rng) {
  actual = theme.ratio(theme.combinations[0], Curve())
  required = Thousandths.units(actual.units * (101 + rng.below(percent)) / 100)
  theme.combinations[0].required = min(required, 21)
  theme.combinations[0].control = "lone"
}

// Picks a mix for each free color, and has the theme require exactly the ratios that those give.
// Returns how far the farthest of them is.
pub fn plant_a_repair(edit theme: Theme, edit rng: random.Rng, curve: Curve) -> Distance {
  var repaired = copy theme, farthest: Distance = 0
  for edit swatch in repaired.swatches {
    if swatch.is_locked { continue }

    mixes = mixes_within(swatch.color, 40, curve)
    mix = mixes[rng.below(mixes.size)]
    swatch.color = mix.color
    farthest = max(farthest, Distance.units(mix.cost.units))
  }

  for edit combination in theme.combinations {
    combination.required = repaired.ratio(combination, curve)
  }

  farthest
}
