// What several modules' tests share.
import colors { Color }
import ./contrast { Ratio }
import ./theme { Combination, Swatch, SwatchId }

pub fn color(text: Str) -> Color { colors.parse(text) else panic("a test's color is valid") }

// A Color can't be generated, so tests take one of these.
pub data Rgb { red: u8, green: u8, blue: u8 }

pub fn Rgb.color(self) -> Color { colors.rgb(@red, @green, @blue) }

pub fn free(name: Str) -> Swatch { Swatch { name, color: color(name), is_locked: false } }
pub fn locked(name: Str) -> Swatch { Swatch { ..free(name), is_locked: true } }

pub fn text_on(text: SwatchId, base: SwatchId, required: Ratio) -> Combination {
  Combination {
    control: "label",
    state: "normal",
    base,
    below_text: [],
    text,
    above_text: [],
    required,
  }
}
