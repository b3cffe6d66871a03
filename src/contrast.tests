import big { Nat }
import ./samples { Rgb, color }

fn ratio_of(text: Str, background: Str) -> Ratio { Curve().ratio(color(text), color(background)) }

test "well-known ratios" {
  expect ratio_of("black", "white") == 21 and ratio_of("white", "black") == 21
  expect ratio_of("#808080", "#808080") == 1
  expect ratio_of("#767676", "white") == 4.542
  expect ratio_of("#777777", "white") == 4.478
}

test "a ratio that is exactly on a thousandth isn't lowered" {
  expect ratio_of("#ff0000", "black") == 5.252
  expect ratio_of("#00ff00", "black") == 15.304
  expect ratio_of("#0000ff", "black") == 2.444
}

test "the colors that come closest to 4.5 on white fall on the right sides of it" {
  expect ratio_of("#9a6c5a", "white") == 4.499  // 4.49999985
  expect ratio_of("#7c7290", "white") == 4.5    // 4.50000064
}

fn power(base: Int, exponent: Size) -> Nat { Nat.from_u64(u64(base)).pow(exponent) }

// The light is (top / bottom) ^ (12 / 5), so fifth powers can be compared with no rounding at all.
test "the bounds from pow hold the exact light of every channel value" {
  curve = Curve()
  bottom = power(1055 * 255, 12)
  for value in 11..=255 {
    top = power(1000 * value + 55 * 255, 12).mul(power(full_light, 5))
    expect power(curve.low[value], 5).mul(bottom).compare(top) <= 0
    expect power(curve.high[value], 5).mul(bottom).compare(top) >= 0
  }
}

test "the darkest channel values are exact" {
  curve = Curve()
  for value in 0..=10 {
    expect curve.low[value] == curve.high[value]
    expect curve.low[value] * 255 * 1292 == value * 100 * full_light
  }
}

test "a higher channel value is always lighter, as the search needs" {
  curve = Curve()
  for value in 1..=255 {
    expect curve.high[value - 1] < curve.low[value] <= curve.high[value]
  }
}

// Wider bounds would still be true, but would fail ratios that are just above their thresholds.
test "the bounds on a channel value's light are at most two units apart" {
  curve = Curve()
  for value in 0..=255 { expect curve.high[value] - curve.low[value] <= 2 }
}

fn float_luminance(pixel: Rgb) -> F64 {
  light =
    [pixel.red, pixel.green, pixel.blue].map(value => { colors.srgb_to_linear(F64(value) / 255.0) })

  0.2126 * light[0] + 0.7152 * light[1] + 0.0722 * light[2]
}

test "the ratio is WCAG's formula, rounded down" (text: Rgb, background: Rgb) {
  (one, other) = (float_luminance(text), float_luminance(background))
  expected = (max(one, other) + 0.05) / (min(one, other) + 0.05)

  // The 1e-12 is for the rounding of this test's own floats.
  expect -1e-12 < expected - F64(Curve().ratio(text.color(), background.color())) < 0.001
}
