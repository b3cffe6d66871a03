// A theme's named colors, and the combinations in which its controls layer them.
import colors { Color }
import ./blend { Bounds }
import ./contrast { Curve, Ratio }
import ./opacity { Points }

pub data Swatch { name: Text, color: Color, is_locked: Bool }

// A position in a theme's swatches.
pub type SwatchId = Size

// One control in one state. Both lists of layers go from the bottom up.
pub data Combination {
  control: Text,
  state: Text,
  base: SwatchId,  // The opaque layer at the bottom.
  below_text: List<SwatchId>,
  text: SwatchId,
  above_text: List<SwatchId>,
  required: Ratio,
}

// Two colors that are next to each other in a ladder. If they reach the gap only as their opacities
// were written, rounding has left them one 255th short of it.
pub data Rung { fainter: SwatchId, stronger: SwatchId, gap: Points }

pub data Theme { swatches: List<Swatch>, combinations: List<Combination>, rungs: List<Rung> = [] }

// What the screen shows inside a letter, and beside it.
pub data Pixels { text: Color, background: Color }

// The stronger color is at least `gap` points more opaque than the fainter, with no rounding.
pub spec fn are_apart(fainter: Color, stronger: Color, gap: Points) -> Bool {
  10_000 * (Int(stronger.alpha()) - fainter.alpha()) >= 255 * gap.units
}

// A theme is also accepted if a rung holds only as it was written, which theme_file checks.
pub fn Rung.holds_in_255ths(self, swatches: [Swatch]) -> Bool {
  claim result == are_apart(swatches[@fainter].color, swatches[@stronger].color, @gap)

  difference = Int(swatches[@stronger].color.alpha()) - swatches[@fainter].color.alpha()
  difference >= opacity.alpha_to_cover(@gap)
}

pub fn Combination.swatch_ids(self) -> List<SwatchId> {
  var ids = Set.of([@text, @base])
  ids.extend(@below_text)
  ids.extend(@above_text)
  ids.keys()
}

pub fn Combination.paint(self, color_of: fn(SwatchId) -> Color) -> Pixels {
  spec base = color_of(@base)
  spec below = @below_text.map(id => color_of(id))
  spec above = @above_text.map(id => color_of(id))
  claim blend.shows(result.text, base, below + [color_of(@text)] + above)
  claim blend.shows(result.background, base, below + above)

  var background = color_of(@base)
  for at, layer in @below_text {
    invariant blend.shows(background, base, below[..at])

    background = blend.over(color_of(layer), background)
  }

  var text = blend.over(color_of(@text), background)
  for at, layer in @above_text {
    invariant blend.shows(text, base, below + [color_of(@text)] + above[..at])
    invariant blend.shows(background, base, below + above[..at])

    text = blend.over(color_of(layer), text)
    background = blend.over(color_of(layer), background)
  }

  Pixels { text, background }
}

// Returns bounds on the text and the background that `paint` gives, from bounds on each color.
pub fn Combination.paint_bounds(self, bounds_of: fn(SwatchId) -> Bounds) -> (Bounds, Bounds) {
  var background = bounds_of(@base)
  for layer in @below_text { background = bounds_of(layer).over(background) }

  var text = bounds_of(@text).over(background)
  for layer in @above_text {
    overlay = bounds_of(layer)
    text = overlay.over(text)
    background = overlay.over(background)
  }

  (text, background)
}

// One state repeats another if they're the same without their names.
pub fn Combination.unnamed(self) -> Combination { Combination { ..self, control: "", state: "" } }

// Returns the combinations unnamed, and so with only the first of any that repeat each other.
pub fn Theme.requirements(self) -> Set<Combination> {
  Set.of(@combinations.map(combination => combination.unnamed()))
}

pub fn Theme.palette(self) -> List<Color> { @swatches.map(swatch => swatch.color) }

pub fn Theme.pixels(self, combination: Combination) -> Pixels {
  // **The pixels are the layers, blended in order.** Only the text's own layer sets the two apart.
  spec base = @swatches[combination.base].color
  spec below = combination.below_text.map(id => @swatches[id].color)
  spec above = combination.above_text.map(id => @swatches[id].color)
  claim blend.shows(result.text, base, below + [@swatches[combination.text].color] + above)
  claim blend.shows(result.background, base, below + above)

  combination.paint(id => @swatches[id].color)
}

pub fn Theme.ratio(self, combination: Combination, curve: Curve) -> Ratio {
  pixels = @pixels(combination)
  curve.ratio(pixels.text, pixels.background)
}

pub fn Theme.passes(self, combination: Combination, curve: Curve) -> Bool {
  // **A pass is real.** The pixels reach the required ratio with no help from rounding.
  claim if result {
    curve.reaches(@pixels(combination).text, @pixels(combination).background, combination.required)
  }

  // **So is a failure.** It passes whenever the bounds guarantee the ratio, whichever is lighter.
  spec text = curve.brightness(@pixels(combination).text)
  spec background = curve.brightness(@pixels(combination).background)
  claim if text.outshines(background, combination.required)
      or background.outshines(text, combination.required) {
    result
  }

  claim result == (@ratio(combination, curve) >= combination.required)

  @ratio(combination, curve) >= combination.required
}

pub fn Theme.failure_count(self, curve: Curve) -> Int {
  claim (result == 0) == @combinations.all(combination => @passes(combination, curve))

  @combinations.count(combination => not @passes(combination, curve))
}
