// Measures brightness and contrast as WCAG 2 defines them.
//
// pow is only used to fill a table. From there on the arithmetic is in integers, and each
// brightness is a pair of bounds, so that no rounding can raise a ratio.
import colors { Color }
import ./libm { Libm }

pub type Thousandths = Decimal(3)
pub type Ratio = Thousandths where 1 <= it <= 21

// The light of a channel at 255. The darkest values give multiples of 5/16473 of that, so in these
// units they're exact, and a ratio such as 21 that is right on its threshold passes.
const full_light = 16_473_000_000_000
const last_linear_value = 10

// WCAG adds 0.05 to each luminance. Like the channels' weights, this is in ten-thousandths.
const flare = 500 * full_light

type Light = Int where 0 <= it <= full_light
type Luminance = Int where flare <= it <= 21 * flare

// sRGB's transfer curve: bounds on the light that each channel value gives off.
pub type Curve { low: [Light; 256], high: [Light; 256] }

// Bounds on a pixel's relative luminance, with the flare added.
pub type Brightness { low: Luminance, high: Luminance }

pub fn Curve.new() -> Curve {
  var curve = Curve { low: [full_light; 256], high: [full_light; 256] }
  for value in 0..=last_linear_value {
    curve.low[value] = value * full_light * 100 / (255 * 1292)
    curve.high[value] = curve.low[value]
  }

  powers = Libm.pow(List.filled_by(256, value => (F64(value) / 255.0 + 0.055) / 1.055), 2.4)
  for value in last_linear_value + 1..255 {
    // The floats are off by a few hundredths of a unit at most, and rounding adds up to a half.
    nearest = (powers[value] * F64(full_light)).round().to_int(1, full_light - 1)
      else panic("a power of a fraction is a fraction")
    curve.low[value] = nearest - 1
    curve.high[value] = nearest + 1
  }

  curve
}

// Returns a channel value's light, from 0 to 1.
pub fn Curve.light(self, value: u8) -> F64 { F64(@low[value]) / F64(full_light) }

fn luminance(lights: [Light; 256], pixel: Color) -> Luminance {
  2126 * lights[pixel.red()] + 7152 * lights[pixel.green()] + 722 * lights[pixel.blue()] + flare
}

pub fn Curve.brightness(self, pixel: Color) -> Brightness {
  Brightness { low: luminance(@low, pixel), high: luminance(@high, pixel) }
}

spec fn Brightness.allows(self, exact: Int) -> Bool { @low <= exact <= @high }

// This is at least `ratio` times as bright as `other`, wherever they lie within their bounds.
pub spec fn Brightness.outshines(self, other: Brightness, ratio: Ratio) -> Bool {
  1000 * @low >= ratio.units * other.high
}

// Returns how many times brighter than `other` this is sure to be, or 1 if it may be no brighter.
pub fn Brightness.times_brighter(self, other: Brightness) -> Ratio {
  claim result == 1 or result.units * other.high <= 1000 * @low
  claim (result.units + 1) * other.high > 1000 * @low

  if @low <= other.high { return 1 }
  Thousandths.units(Int(i128(@low) * 1000 / other.high))
}

// Wherever the pixels' exact luminances lie within their bounds, the lighter one is at least
// `ratio` times the darker one.
pub spec fn Curve.reaches(self, text: Color, background: Color, ratio: Ratio) -> Bool {
  every one: Luminance, other: Luminance {
    if @brightness(text).allows(one) and @brightness(background).allows(other) {
      ratio.units * min(one, other) <= 1000 * max(one, other)
    }
  }
}

// Returns the contrast ratio of two pixels, rounded down.
pub fn Curve.ratio(self, text: Color, background: Color) -> Ratio {
  // **Never rounded up.**
  claim @reaches(text, background, result)

  // The bounds don't guarantee even a thousandth more, whichever pixel is lighter.
  claim (result.units + 1) * @brightness(background).high > 1000 * @brightness(text).low
  claim (result.units + 1) * @brightness(text).high > 1000 * @brightness(background).low

  (front, back) = (@brightness(text), @brightness(background))
  max(front.times_brighter(back), back.times_brighter(front))
}
