// What several modules' tests share.
import colors { Color }

pub fn color(text: Str) -> Color { colors.parse(text) else panic("a test's color is valid") }

// A Color can't be generated, so tests take one of these.
pub data Rgb { red: u8, green: u8, blue: u8 }

pub fn Rgb.color(self) -> Color { colors.rgb(@red, @green, @blue) }
