// Converts between percentage points, which the user gives and reads, and a color's alpha, which
// is its opacity in whole 255ths.

pub type Hundredths = Decimal(2)
pub type Points = Hundredths where 0 <= it <= 100

// Returns the fewest 255ths that come to at least this many points.
pub fn steps_to_cover(gap: Points) -> Int {
  claim 10_000 * (result - 1) < 255 * gap.units <= 10_000 * result

  (255 * gap.units).ceil_div(10_000)
}
