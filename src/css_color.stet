// A color as a theme's file has it. CSS can say more than four 8-bit channels can, such as an
// opacity of 0.06 or a color outside sRGB, so the text is kept to be saved again.
import colors { Color }

pub type CssColor { css: Text, pub readonly color: Color }

pub CssColor is Shown {
  fn text(self) -> Text { @css }
}

pub CssColor is FromText {
  misfit = "must be a color, such as #3366cc"

  fn read(css: Str) -> CssColor? { CssColor { css, color: try colors.parse(css) } }
}

// Returns CSS for the new channels. An opacity that hasn't moved stays as it was written.
pub fn CssColor.recolored(self, color: Color) -> CssColor {
  claim result.color == color
  claim if color == @color { result == self }

  if color == @color { return self }

  css = @css_for(color)
  if colors.parse(css) != color { panic("a color reads back as it was written") }
  CssColor { css, color }
}

// A color function's opacity follows a slash, or in the older syntax, its third comma.
fn CssColor.css_for(self, color: Color) -> Text {
  (red, green, blue) = (color.red(), color.green(), color.blue())
  moved: Text? = if color.alpha() == @color.alpha() { none } else { opacity_text(color) }
  unclosed = @css.trim_suffix(")")
  if unclosed.split('/').get(1) is some(opacity) {
    "rgb({red} {green} {blue} / {moved else opacity.trim()})"
  } else if unclosed.split(',').get(3) is some(opacity) {
    "rgba({red}, {green}, {blue}, {moved else opacity.trim()})"
  } else {
    "{color}"
  }
}

// Three places are enough to tell each 255th from the next.
fn opacity_text(color: Color) -> Text { (F64(color.alpha()) / 255.0).to_fixed(3) }
