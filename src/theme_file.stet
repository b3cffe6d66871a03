// Reads and writes a theme's JSON file.
import colors { Color }
import json { Json }
import ./contrast { Ratio }
import ./theme { Combination, Swatch, SwatchId, Theme }

data ThemeFile { colors: Map<Text, Color>, locked: List<Text> = [], controls: Controls }

// A theme with nothing to check would pass, so it's refused.
type Controls = Map<Text, States> where it.size > 0, "needs at least one control"
type States = Map<Text, Layering> where it.size > 0, "needs at least one state"

data Layering { background: Background, text: Text, overlay: List<Text>?, ratio: Ratio }
type Background = List<Text> where it.size > 0, "needs at least one layer"

ThemeFile is Json { is_saved = true }

pub data InvalidTheme { message: Text }

pub fn decode(source: [u8]) -> Theme {
  file = json.decode_strict<ThemeFile>(source) catch e {
    // The error's own text is meant for a log, and would hide the names in its path.
    fail if e.path.is_empty() { InvalidTheme { message: "{e}" } } else { invalid(e.path, e.reason) }
  }

  var theme = Theme { swatches: [], combinations: [] }, ids = Map<Text, SwatchId>()
  for name, color in file.colors {
    ids[name] = theme.swatches.size
    theme.swatches.push(Swatch { name, color, is_locked: false })
  }

  for name in file.locked {
    theme.swatches[find_id(ids, name, "locked")].is_locked = true
  }

  for control, states in file.controls {
    for state, layering in states {
      place = "controls.{control}.{state}"
      combination = Combination {
        control,
        state,
        base: find_id(ids, layering.background[0], place),
        below_text: layering.background[1..].map(name => find_id(ids, name, place)),
        text: find_id(ids, layering.text, place),
        above_text: (layering.overlay else []).map(name => find_id(ids, name, place)),
        required: layering.ratio,
      }

      check_opaque(theme.swatches[combination.base], place)
      theme.combinations.push(combination)
    }
  }

  theme
}

fn find_id(ids: Map<Text, SwatchId>, name: Str, place: Str) -> SwatchId {
  ids.get(name) else fail invalid(place, "there's no color named {json.quote(name)}")
}

// Guessing what shows through the bottom layer could pass text that nobody can read.
fn check_opaque(base: Swatch, place: Str) {
  if base.color.alpha() != 255 {
    fail invalid(place, "the bottom layer, {json.quote(base.name)}, must be opaque")
  }
}

fn invalid(place: Str, reason: Str) -> InvalidTheme {
  InvalidTheme { message: "{json.quote(place)}: {reason}" }
}

pub fn encode(theme: Theme) -> Text {
  var controls = Map<Text, States>()
  for combination in theme.combinations {
    layering = layering_of(combination, theme.swatches)
    if edit controls.get(combination.control) is some(states) {
      states[combination.state] = layering
    } else {
      controls[combination.control] = Map.of_pairs([(combination.state, layering)])
    }
  }

  file = ThemeFile {
    colors: Map.of(theme.swatches, swatch => (swatch.name, swatch.color)),
    locked: theme.swatches.filter(swatch => swatch.is_locked).map(swatch => swatch.name),
    controls,
  }

  json.pretty(json.encode(file)) + "\n"
}

fn layering_of(combination: Combination, swatches: [Swatch]) -> Layering {
  overlay = combination.above_text.map(id => swatches[id].name)
  Layering {
    background: ([combination.base] + combination.below_text).map(id => swatches[id].name),
    text: swatches[combination.text].name,
    overlay: if overlay.is_empty() { none } else { overlay },
    ratio: combination.required,
  }
}
