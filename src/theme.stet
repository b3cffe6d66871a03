// A theme's named colors, and the combinations in which its controls layer them.
import colors { Color }
import ./blend
import ./contrast { Curve, Ratio }

pub data Swatch { name: Text, color: Color, is_locked: Bool }

// A position in a theme's swatches.
pub type SwatchId = Size

// One control in one state. Both lists of layers go from the bottom up.
pub data Combination {
  control: Text,
  state: Text,
  base: SwatchId,  // The opaque layer at the bottom.
  below_text: List<SwatchId>,
  text: SwatchId,
  above_text: List<SwatchId>,
  required: Ratio,
}

pub data Theme { swatches: List<Swatch>, combinations: List<Combination> }

// What the screen shows inside a letter, and beside it.
pub data Pixels { text: Color, background: Color }

pub fn Combination.swatch_ids(self) -> List<SwatchId> {
  var ids = Set.of([@text, @base])
  ids.extend(@below_text)
  ids.extend(@above_text)
  ids.keys()
}

pub fn Combination.paint(self, color_of: fn(SwatchId) -> Color) -> Pixels {
  var background = color_of(@base)
  for layer in @below_text { background = blend.over(color_of(layer), background) }

  var text = blend.over(color_of(@text), background)
  for layer in @above_text {
    text = blend.over(color_of(layer), text)
    background = blend.over(color_of(layer), background)
  }

  Pixels { text, background }
}

pub fn Theme.pixels(self, combination: Combination) -> Pixels {
  combination.paint(id => @swatches[id].color)
}

pub fn Theme.ratio(self, combination: Combination, curve: Curve) -> Ratio {
  pixels = @pixels(combination)
  curve.ratio(pixels.text, pixels.background)
}

pub fn Theme.passes(self, combination: Combination, curve: Curve) -> Bool {
  // **A pass is real.** The pixels reach the required ratio with no help from rounding.
  claim if result {
    curve.reaches(@pixels(combination).text, @pixels(combination).background, combination.required)
  }

  claim result == (@ratio(combination, curve) >= combination.required)

  @ratio(combination, curve) >= combination.required
}

pub fn Theme.failure_count(self, curve: Curve) -> Int {
  claim (result == 0) == @combinations.all(combination => @passes(combination, curve))

  @combinations.count(combination => not @passes(combination, curve))
}
