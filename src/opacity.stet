// Converts between percentage points, which the user gives and reads, and a color's alpha, which
// is its opacity in whole 255ths.

pub type Hundredths = Decimal(2)
pub type Points = Hundredths where 0 <= it <= 100

// Returns the fewest 255ths that come to at least this many points.
pub fn alpha_to_cover(gap: Points) -> Int {
  claim 10_000 * (result - 1) < 255 * gap.units <= 10_000 * result

  (255 * gap.units).ceil_div(10_000)
}

// Returns the size of a move. It rounds up, so that one just beyond a limit isn't taken to be
// within it.
pub fn points_between(start: u8, end: u8) -> Points {
  claim 255 * (result.units - 1) < 10_000 * (Int(end) - start).abs() <= 255 * result.units

  Hundredths.units((10_000 * (Int(end) - start).abs()).ceil_div(255))
}

fn is_translucent(alpha: u8) -> Bool { 0 < alpha < 255 }

// Returns true if an unlocked color's alpha may end up there.
pub fn may_move(start: u8, end: u8, limit: Points) -> Bool {
  end == start
    or (is_translucent(start) and is_translucent(end) and points_between(start, end) <= limit)
}
