// Paints one color over another, as a compositor with 8-bit sRGB channels does.
import colors { Color }

// Returns the whole channel value that's nearest to `alpha` 255ths of `top` and the rest of
// `bottom`. Since 255 is odd, there's never a tie.
fn mix(top: u8, bottom: u8, alpha: u8) -> u8 {
  claim -127 <= 255 * (Int(result) - bottom) - alpha * (Int(top) - bottom) <= 127

  weighted: Int = Int(top) * alpha + Int(bottom) * (255 - alpha)
  u8((weighted + 127) / 255)
}

// Returns the opaque pixel that shows when `top` covers `bottom`, whose own alpha is ignored.
pub fn over(top: Color, bottom: Color) -> Color {
  colors.rgb(
    mix(top.red(), bottom.red(), top.alpha()),
    mix(top.green(), bottom.green(), top.alpha()),
    mix(top.blue(), bottom.blue(), top.alpha()),
  )
}
