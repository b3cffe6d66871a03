// An opacity as it was written, before it's rounded to 255ths. Floats won't do for this, since in
// them 0.6 is less than 0.1 above 0.5.
import big { Nat }
import ./opacity { Points }

pub type ExactOpacity { numerator: Nat, denominator: Nat }

fn fraction(numerator: u64, denominator: u64) -> ExactOpacity {
  ExactOpacity { numerator: Nat.from_u64(numerator), denominator: Nat.from_u64(denominator) }
}

pub fn ExactOpacity.of_alpha(alpha: u8) -> ExactOpacity { fraction(alpha, 255) }

// Takes the opacity of a valid CSS color, which is a number, a percentage or the word none.
pub fn ExactOpacity.of_css(css: Str) -> ExactOpacity {
  number = css.trim_suffix("%").lower_ascii()
  if number == "none" { return fraction(0, 1) }

  // CSS clips an opacity to its range. Dealing with that first also keeps an exponent such as
  // 1e-999999999's from being multiplied out.
  full: u64 = if css.ends_with("%") { 100 } else { 1 }
  roughly = number.to_float() else panic("a valid opacity is a number")
  if roughly <= 0.0 { return fraction(0, 1) }
  if roughly > F64(full) { return fraction(1, 1) }

  (digits, exponent) = digits_and_exponent(number) else panic("a valid opacity is a number")
  ExactOpacity {
    numerator: digits.mul(power_of_ten(max(exponent, 0))),
    denominator: Nat.from_u64(full).mul(power_of_ten(max(-exponent, 0))),
  }
}

// For example, 1.25e-1 is 125 times 10 to the power of -3.
fn digits_and_exponent(number: Str) -> (Nat, Int)? {
  (mantissa, exponent) = number.trim_prefix("+").cut('e')
  (whole, after_point) = mantissa.cut('.')
  places = after_point else ""
  digits = try Nat.parse_decimal(whole + places, max_digits: number.size)
  (digits, (try (exponent else "0").to_int()) - places.size)
}

fn power_of_ten(exponent: Size) -> Nat { Nat.from_u64(10).pow(exponent) }

// Returns true if this is at least `gap` points more opaque than `fainter`.
pub fn ExactOpacity.is_above(self, fainter: ExactOpacity, gap: Points) -> Bool {
  least = fainter.plus(fraction(u64(gap.units), 10_000))
  @numerator.mul(least.denominator).compare(least.numerator.mul(@denominator)) >= 0
}

fn ExactOpacity.plus(self, other: ExactOpacity) -> ExactOpacity {
  ExactOpacity {
    numerator: @numerator.mul(other.denominator).add(other.numerator.mul(@denominator)),
    denominator: @denominator.mul(other.denominator),
  }
}
