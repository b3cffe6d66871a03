// What several modules' tests share.
import colors { Color }
import ./contrast { Curve, Ratio }
import ./distance { Distance }
import ./opacity { Points }
import ./ramp { Shade }
import ./theme { Combination, Swatch, SwatchId }

pub fn color(text: Str) -> Color { colors.parse(text) else panic("a test's color is valid") }

// A Color can't be generated, so tests take one of these.
pub data Rgb { red: u8, green: u8, blue: u8 }

pub fn Rgb.color(self) -> Color { colors.rgb(@red, @green, @blue) }

pub fn free(name: Str) -> Swatch { Swatch { name, color: color(name), is_locked: false } }
pub fn locked(name: Str) -> Swatch { Swatch { ..free(name), is_locked: true } }

pub fn text_on(text: SwatchId, base: SwatchId, required: Ratio) -> Combination {
  Combination {
    control: "label",
    state: "normal",
    base,
    below_text: [],
    text,
    above_text: [],
    required,
  }
}

// Lists the colors that NOTES.md calls nearby, from the darkest to the lightest. It judges Ramp and
// the search, so it mustn't use them or their blending.
pub fn mixes_within(original: Color, max_distance: Distance, curve: Curve) -> List<Shade> {
  var mixes = List<Color>()
  for step in -255..=255 {
    (end, share) = (if step < 0 { 0.0 } else { 255.0 }, F64(step.abs()) / 255.0)
    channels = [original.red(), original.green(), original.blue()].map(value => {
      u8((F64(value) + share * (end - F64(value))).round().to_int_clamped(0, 255))
    })

    mixes.push(colors.rgb(channels[0], channels[1], channels[2]).with_alpha(original.alpha()))
  }

  mixes.dedup()
  distances = distance.from(original, mixes, curve)
  List
    .filled_by(mixes.size, at => Shade { color: mixes[at], distance: distances[at] })
    .filter(shade => shade.distance <= max_distance)
}

// Lists the color at each opacity that NOTES.md lets it have, with the points of that move. It
// judges the opacity module too, so it mustn't call it.
pub fn opacities_within(original: Color, max_opacity: Points) -> List<Shade> {
  if original.alpha() is 0 | 255 { return [Shade { color: original, distance: 0 }] }

  var opacities = List<Shade>()
  for alpha in 1..=254 {
    points = Distance(100 * (alpha - original.alpha()).abs()).div(255, :up)
    if points.units <= max_opacity.units {
      opacities.push(Shade { color: original.with_alpha(u8(alpha)), distance: points })
    }
  }

  opacities
}
