// What several modules' tests share.
import colors { Color }
import ./contrast { Ratio }
import ./theme { Combination, Swatch, SwatchId, Theme }
import ./theme_file

pub fn color(text: Str) -> Color { colors.parse(text) else panic("a test's color is valid") }

// A Color can't be generated, so tests take one of these.
pub data Rgb { red: u8, green: u8, blue: u8 }

pub fn Rgb.color(self) -> Color { colors.rgb(@red, @green, @blue) }

pub fn free(name: Str) -> Swatch { Swatch { name, color: color(name), is_locked: false } }
pub fn locked(name: Str) -> Swatch { Swatch { ..free(name), is_locked: true } }

pub fn text_on(text: SwatchId, base: SwatchId, required: Ratio) -> Combination {
  Combination {
    control: "label",
    state: "normal",
    base,
    below_text: [],
    text,
    above_text: [],
    required,
  }
}

// The hint needs a darker gray and the menu a lighter one, but the badge needs those two to stay
// apart. So within a distance of 5, either fix rules out the other. The tab repeats the menu.
pub table GrayControl | state: Str | layering: Str {
  hint                | "normal"   | `{"background": ["paper"], "text": "light", "ratio": 3}`
  menu                | "disabled" | `{"background": ["panel"], "text": "dark", "ratio": 3}`
  badge               | "normal"   | `{"background": ["dark"], "text": "light", "ratio": 2.4}`
  tab                 | "disabled" | `{"background": ["panel"], "text": "dark", "ratio": 3}`
}

// Returns the file of a theme that has these controls, in this order.
pub fn rival_grays_file(controls: [GrayControl]) -> Text {
  entries =
    controls.map(control => "\"{control.name}\": \{\"{control.state}\": {control.layering}}")
  template = `
    {
      "colors": {"light": "#999999", "paper": "#ffffff", "dark": "#555555", "panel": "#000000"},
      "locked": ["paper", "panel"],
      "controls": {ENTRIES}
    }
    `
  template.replace("ENTRIES", entries.join(", "))
}

pub fn rival_grays(controls: [GrayControl]) -> Theme {
  theme_file.decode(rival_grays_file(controls)).theme
}
