// Draws colors as CSS has them, and makes theme files of those.
import json
import random
import ./opacity { Hundredths }
import ./samples

// A color's CSS, and the part of that which gives its opacity, unless it's in hex or has none.
pub data Ink { css: Text, opacity: Text? = none }

// Draws a color, in any of the syntaxes that CSS has.
pub fn random_ink(edit rng: random.Rng) -> Ink {
  (a, b, c) = (F64(rng.below(1000)) / 10.0, rng.below(100), rng.below(100))
  words: List<Text> = [
    "Gray",
    "transparent",
    "#{rng.below(0x10000).hex(4)}",
    "#{rng.below(0x1000000).hex(6)}",
  ]
  if rng.below(4) == 0 { return Ink { css: words[rng.below(words.size)] } }

  starts: List<Text> = [
    "rgba({a}, {b}, {c}",
    "HSLA({a},{b}%,{c}%",
    "rgb({a}% {b}% {c}%",
    "hwb({a} {b}% {c}%",
    "lab({a} {b} -{c}",
    "oklch({a}% {b}% {c}",
    "color(display-p3 {a}% {b}% {c}%",
  ]

  start = starts[rng.below(starts.size)]
  if rng.below(4) == 0 { return Ink { css: "{start})" } }

  var opacities: List<Text> = ["0.{rng.below(1000)}", "{rng.below(101)}%", ".9995", "7e-1"]
  if not start.contains(",") { opacities.push("none") }
  opacity = opacities[rng.below(opacities.size)]
  (separator, gap) = (if start.contains(",") { "," } else { "/" }, " ".repeat(rng.below(2)))
  Ink { css: "{start}{gap}{separator}{gap}{opacity}{gap})", opacity }
}

// Draws an opacity for a dark gray, which is often a round one, and one of the ways to write it.
pub fn random_gray_ink(edit rng: random.Rng) -> Ink {
  unusual = [
    Ink { css: "#404040{rng.below(256).hex(2)}" },
    Ink { css: "#4446" },
    Ink { css: "rgb(64, 64, 64)" },
    with_opacity("rgb(64 64 64 / _)", "105%"),
    with_opacity("rgb(64 64 64 / _)", "-0.05"),
    with_opacity("rgb(64 64 64 / _)", "none"),
    Ink { css: "transparent" },
  ]

  if rng.below(4) == 0 { return unusual[rng.below(unusual.size)] }

  unit = [1, 100, 1000, 10_000][rng.below(4)]
  digits = unit * rng.below(100_000 / unit)
  usual = [
    with_opacity("rgba(64, 64, 64, _)", "0.{digits.zero_pad(5)}"),
    with_opacity("hsla(0,0%,25%,_)", ".{digits.zero_pad(5)}{"0".repeat(40)}"),
    with_opacity("rgb(64 64 64 / _ )", "{digits / 1000}.{(digits % 1000).zero_pad(3)}%"),
    with_opacity("oklch(37% 0 0/_)", "+{digits}E-5"),
    with_opacity("rgb(64 64 64 / _)", "0.{digits.zero_pad(5)}e+2%"),
  ]

  usual[rng.below(usual.size)]
}

fn with_opacity(template: Str, opacity: Str) -> Ink {
  Ink { css: template.replace("_", opacity), opacity }
}

fn Ink.alpha(self) -> Int { samples.color(@css).alpha() }

// Every opacity that's drawn here is a whole number of these parts, even in hex.
const opacity_parts = 255 * 100_000

// Returns the opacity as it's written. It judges ExactOpacity, so it mustn't use that.
pub fn Ink.parts(self) -> Int {
  written = @opacity else return 100_000 * @alpha()
  if written == "none" { return 0 }

  number = written.trim_suffix("%").to_float() else panic("a drawn opacity is a number")
  fraction = if written.ends_with("%") { number / 100.0 } else { number }
  255 * (100_000.0 * fraction).round().to_int_clamped(0, 100_000)
}

// Returns how many hundredths of a point more opaque the stronger ink is written, rounded down.
pub fn written_gap(fainter: Ink, stronger: Ink) -> Int {
  (10_000 * (stronger.parts() - fainter.parts())).floor_div(opacity_parts)
}

// The same, once both are rounded to 255ths.
pub fn gap_in_255ths(fainter: Ink, stronger: Ink) -> Int {
  (10_000 * (stronger.alpha() - fainter.alpha())).floor_div(255)
}

// Has each ink as text on white. Their names are their positions, and the first is locked.
pub fn theme_of_inks(inks: [Ink]) -> Text {
  var palette = "", states = List<Text>()
  for id, ink in inks {
    palette.add("\"{id}\": \"{ink.css}\", ")
    states.push(`"ID": {"background": ["paper"], "text": "ID", "ratio": 2}`.replace("ID", "{id}"))
  }

  `{"colors": {INKS "paper": "white"}, "locked": ["paper", "0"], "controls": {"label": {STATES}}}`
    .replace("INKS", palette)
    .replace("STATES", states.join(", "))
}

// The same, with the inks in a ladder. The gap is in hundredths of a point.
pub fn ladder_of_inks(inks: [Ink], gap: Int) -> Text {
  names = json.encode(List.filled_by(inks.size, id => "{id}"))
  ladders = "\"ladders\": [\{\"colors\": {names}, \"gap\": {Hundredths.units(gap)}}]"
  theme_of_inks(inks).replace(`"controls"`, "{ladders}, \"controls\"")
}
