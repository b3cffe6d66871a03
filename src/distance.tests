import ./samples { Rgb, color }

test "black is 100 from white, and a color is 0 from itself at any opacity" {
  others = [color("white"), color("black"), color("#00000080")]
  expect from(color("black"), others, Curve()) == [100, 0, 0]
}

test "a distance is the one by std's Oklab, rounded up" (one: Rgb, other: Rgb) {
  (start, end) = (one.color().to_oklab(), other.color().to_oklab())
  squares = (end.0 - start.0).powi(2) + (end.1 - start.1).powi(2) + (end.2 - start.2).powi(2)
  excess = F64(from(one.color(), [other.color()], Curve())[0]) - 100.0 * squares.sqrt()

  // The 1e-6 is for the rounding of floats.
  expect -1e-6 < excess < 0.01 + 1e-6
}
