// A color as a theme's file has it. CSS can say more than four 8-bit channels can, such as an
// opacity of 0.06 or a color outside sRGB, so the text is kept to be saved again.
import colors { Color }
import ./exact_opacity { ExactOpacity }

pub type CssColor { css: Text, pub readonly color: Color }

pub CssColor is Shown {
  fn text(self) -> Text { @css }
}

pub CssColor is FromText {
  misfit = "must be a color, such as #3366cc"

  fn read(css: Str) -> CssColor? { CssColor { css, color: try colors.parse(css) } }
}

pub fn CssColor.exact_opacity(self) -> ExactOpacity {
  written = @written_opacity() else return ExactOpacity.of_alpha(@color.alpha())
  ExactOpacity.of_css(written)
}

// A color function's opacity follows a slash, or in the older syntax, its third comma.
fn CssColor.written_opacity(self) -> Str? {
  unclosed = @css.trim_suffix(")")
  opacity = try (unclosed.split('/').get(1) else unclosed.split(',').get(3))
  opacity.trim()
}

// Returns CSS for the new channels. An opacity that hasn't moved stays as it was written.
pub fn CssColor.recolored(self, color: Color) -> CssColor {
  claim result.color == color
  claim if color == @color { result == self }

  if color == @color { return self }

  css = @css_for(color)
  if colors.parse(css) != color { panic("a color reads back as it was written") }
  CssColor { css, color }
}

fn CssColor.css_for(self, color: Color) -> Text {
  written = @written_opacity() else return "{color}"
  opacity: Text = if color.alpha() == @color.alpha() { written } else { opacity_text(color) }
  (red, green, blue) = (color.red(), color.green(), color.blue())
  if @css.has('/') {
    "rgb({red} {green} {blue} / {opacity})"
  } else {
    "rgba({red}, {green}, {blue}, {opacity})"
  }
}

// Three places are enough to tell each 255th from the next.
fn opacity_text(color: Color) -> Text { (F64(color.alpha()) / 255.0).to_fixed(3) }
