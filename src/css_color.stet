// A color as a theme's file has it. CSS can say more than four 8-bit channels can, such as an
// opacity of 0.06 or a color outside sRGB, so the text is kept to be saved again.
import colors { Color }

pub type CssColor { css: Text, pub readonly color: Color }

pub CssColor is Shown {
  fn text(self) -> Text { @css }
}

pub CssColor is FromText {
  misfit = "must be a color, such as #3366cc"

  fn read(css: Str) -> CssColor? { CssColor { css, color: try colors.parse(css) } }
}

// Returns CSS for the new channels, with the opacity as it was written.
pub fn CssColor.recolored(self, color: Color) -> CssColor {
  require color.alpha() == @color.alpha()
  claim result.color == color
  claim if color == @color { result == self }

  if color == @color { return self }

  css = css_with_opacity_of(@css, color)
  if colors.parse(css) != color { panic("an opacity means the same in every color function") }
  CssColor { css, color }
}

// A color function's opacity follows a slash, or in the older syntax, its third comma.
fn css_with_opacity_of(original: Str, color: Color) -> Text {
  (red, green, blue) = (color.red(), color.green(), color.blue())
  unclosed = original.trim_suffix(")")
  if unclosed.split('/').get(1) is some(opacity) {
    "rgb({red} {green} {blue} / {opacity.trim()})"
  } else if unclosed.split(',').get(3) is some(opacity) {
    "rgba({red}, {green}, {blue}, {opacity.trim()})"
  } else {
    "{color}"
  }
}
