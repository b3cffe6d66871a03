// Reads and writes a theme's JSON file.
import json { Json }
import ./contrast { Ratio }
import ./css_color { CssColor }
import ./opacity { Points }
import ./theme { Combination, Rung, Swatch, SwatchId, Theme }

data ThemeFile {
  colors: Map<Text, CssColor>,
  locked: List<Text> = [],
  ladders: List<Ladder>?,
  controls: Controls,
}

// Its colors go from the faintest to the most opaque.
data Ladder { colors: LadderColors, gap: Points }
type LadderColors = List<Text> where it.size >= 2, "needs at least two colors"

// A theme with nothing to check would pass, so it's refused.
type Controls = Map<Text, States> where it.size > 0, "needs at least one control"
type States = Map<Text, Layering> where it.size > 0, "needs at least one state"

data Layering { background: Background, text: Text, overlay: List<Text>?, ratio: Ratio }
type Background = List<Text> where it.size > 0, "needs at least one layer"

ThemeFile is Json { is_saved = true }

pub data InvalidTheme { message: Text }

// A theme, and the file that it was read from.
pub type Document { file: ThemeFile, pub readonly theme: Theme }

pub fn decode(source: [u8]) -> Document {
  file = json.decode_strict<ThemeFile>(source) catch e {
    // The error's own text is meant for a log, and would hide the names in its path.
    fail if e.path.is_empty() { InvalidTheme { message: "{e}" } } else { invalid(e.path, e.reason) }
  }

  Document { file, theme: file.theme() }
}

// The combination has the layers that the layering names, in their order, and its ratio.
spec fn Layering.describes(self, combination: Combination, swatches: [Swatch]) -> Bool {
  are_named(swatches, [combination.base] + combination.below_text, @background)
    and is_named(swatches, combination.text, @text)
    and are_named(swatches, combination.above_text, @overlay else [])
    and combination.required == @ratio
}

spec fn has_states(
  combinations: [Combination],
  control: Str,
  states: States,
  swatches: [Swatch],
) -> Bool {
  every state, layering in states {
    any combination in combinations {
      combination.control == control
        and combination.state == state
        and layering.describes(combination, swatches)
    }
  }
}

spec fn is_named(swatches: [Swatch], id: SwatchId, name: Str) -> Bool {
  id < swatches.size and swatches[id].name == name
}

spec fn are_named(swatches: [Swatch], ids: [SwatchId], names: [Text]) -> Bool {
  ids.size == names.size and every at, id in ids { is_named(swatches, id, names[at]) }
}

// The file's colors. An id is a position in both `swatches` and `written`.
type Palette { swatches: List<Swatch>, written: List<CssColor>, ids: Map<Text, SwatchId> }
  claim every name, id in @ids { is_named(@swatches, id, name) }

fn Palette.new(colors: Map<Text, CssColor>, locked: Set<Text>) -> Palette {
  var swatches = List<Swatch>(), ids = Map<Text, SwatchId>()
  for name, written in colors {
    ids[name] = swatches.size
    swatches.push(Swatch { name, color: written.color, is_locked: locked.has(name) })
  }

  Palette { swatches, written: colors.values(), ids }
}

fn Palette.find_id(self, name: Str, place: Str) -> SwatchId {
  @ids.get(name) else fail invalid(place, "there's no color named {json.quote(name)}")
}

fn ThemeFile.theme(self) -> Theme {
  // **Each color is the file's, and is locked if the file locks it.**
  claim if succeeds {
    result.swatches.map(swatch => swatch.name) == @colors.keys()
      and every swatch in result.swatches {
        @colors.get(swatch.name)?.color == swatch.color
          and swatch.is_locked == @locked.has(swatch.name)
      }
  }

  // **No state is left out.**
  claim if succeeds {
    every control, states in @controls {
      has_states(result.combinations, control, states, result.swatches)
    }
  }

  // **Nor is any part of a ladder.**
  claim if succeeds {
    every ladder in (@ladders else []) { ladder.is_among(result.rungs, result.swatches) }
  }

  palette = Palette(@colors, Set.of(@locked))
  for name in @locked { _ = palette.find_id(name, "locked") }

  var combinations = List<Combination>()
  for control, states in @controls {
    invariant every done, its_states in @controls {
      if not _rest.has(done) { has_states(combinations, done, its_states, palette.swatches) }
    }

    combinations.append(combinations_of(control, states, palette))
  }

  Theme { swatches: palette.swatches, combinations, rungs: rungs_of(@ladders else [], palette) }
}

// Each of the ladder's colors has a rung from the one before it, with the ladder's gap.
spec fn Ladder.is_among(self, rungs: [Rung], swatches: [Swatch]) -> Bool {
  every at in 1..@colors.size {
    any rung in rungs {
      is_named(swatches, rung.fainter, @colors[at - 1])
        and is_named(swatches, rung.stronger, @colors[at])
        and rung.gap == @gap
    }
  }
}

fn rungs_of(ladders: [Ladder], palette: Palette) -> List<Rung> {
  claim if succeeds {
    every ladder in ladders { ladder.is_among(result, palette.swatches) }
  }

  var rungs = List<Rung>()
  for at, ladder in ladders { rungs.append(ladder.rungs("ladders[{at}]", palette)) }

  rungs
}

fn Ladder.rungs(self, place: Str, palette: Palette) -> List<Rung> {
  claim if succeeds { @is_among(result, palette.swatches) }

  members = @colors.map(name => palette.find_id(name, place))
  check_distinct(@colors, place)
  rungs = List.filled_by(members.size - 1, at => {
    Rung { fainter: members[at], stronger: members[at + 1], gap: @gap }
  })

  prove every at in 1..@colors.size {
    is_named(palette.swatches, rungs[at - 1].fainter, @colors[at - 1])
      and is_named(palette.swatches, rungs[at - 1].stronger, @colors[at])
  }

  for rung in rungs { check_gap(rung, palette, place) }
  rungs
}

fn check_distinct(names: [Text], place: Str) {
  var seen = Set<Text>()
  for name in names {
    if seen.has(name) { fail invalid(place, "{json.quote(name)} appears twice") }
    seen.add(name)
  }
}

fn check_gap(rung: Rung, palette: Palette, place: Str) {
  if rung.holds_in_255ths(palette.swatches) or holds_as_written(rung, palette) { return }

  fainter = json.quote(palette.swatches[rung.fainter].name)
  stronger = json.quote(palette.swatches[rung.stronger].name)
  fail invalid(place, "{stronger} must be at least {rung.gap} points more opaque than {fainter}")
}

fn holds_as_written(rung: Rung, palette: Palette) -> Bool {
  fainter = palette.written[rung.fainter].exact_opacity()
  stronger = palette.written[rung.stronger].exact_opacity()
  stronger.is_above(fainter, rung.gap)
}

fn combinations_of(control: Str, states: States, palette: Palette) -> List<Combination> {
  claim if succeeds { has_states(result, control, states, palette.swatches) }

  states.map((state, layering) => layering.combination(control, state, palette))
}

fn Layering.combination(self, control: Str, state: Str, palette: Palette) -> Combination {
  claim if succeeds { result.control == control and result.state == state }
  claim if succeeds { @describes(result, palette.swatches) }

  place = "controls.{control}.{state}"
  combination = Combination {
    control,
    state,
    base: palette.find_id(@background[0], place),
    below_text: @background[1..].map(name => palette.find_id(name, place)),
    text: palette.find_id(@text, place),
    above_text: (@overlay else []).map(name => palette.find_id(name, place)),
    required: @ratio,
  }

  check_opaque(palette.swatches[combination.base], place)
  combination
}

// Guessing what shows through the bottom layer could pass text that nobody can read.
fn check_opaque(base: Swatch, place: Str) {
  if base.color.alpha() != 255 {
    fail invalid(place, "the bottom layer, {json.quote(base.name)}, must be opaque")
  }
}

fn invalid(place: Str, reason: Str) -> InvalidTheme {
  InvalidTheme { message: "{json.quote(place)}: {reason}" }
}

// Returns the document's file, with the colors of these swatches in place of its own.
pub fn encode(document: Document, swatches: [Swatch]) -> Text {
  claim before json.encode<ThemeFile>(saved) {
    any ThemeFile.recolored(file, palette) returned recolored {
      file == document.file and palette == swatches and saved == recolored
    }
  }

  json.pretty(json.encode(document.file.recolored(swatches))) + "\n"
}

fn ThemeFile.recolored(self, swatches: [Swatch]) -> ThemeFile {
  require swatches.map(swatch => swatch.name) == @colors.keys()
  claim result.locked == @locked and result.ladders == @ladders and result.controls == @controls

  // **Each color is saved under its name, and as it was written if it hasn't changed.**
  claim every swatch in swatches {
    result.colors.get(swatch.name) is some(saved)
      and saved.color == swatch.color
      and if swatch.color == @colors[swatch.name].color { saved == @colors[swatch.name] }
  }

  prove every id, swatch in swatches {
    every earlier in 0..id { swatches[earlier].name != swatch.name }
  }

  colors = Map.of(swatches, swatch => (swatch.name, @colors[swatch.name].recolored(swatch.color)))
  ThemeFile { ..self, colors }
}
