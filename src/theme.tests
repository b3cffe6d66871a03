import random
import ./samples { color, free, text_on }

const label = text_on(1, 0, 4.5)

fn theme_of(names: [Str]) -> Theme { Theme { swatches: names.map(free), combinations: [label] } }

test "layers below the text are painted from the bottom up" {
  theme = theme_of(["white", "black", "#ff000080", "#0000ff80"])
  expect theme.pixels(Combination { ..label, below_text: [2, 3] }).background == color("#7f3fbf")
  expect theme.pixels(Combination { ..label, below_text: [3, 2] }).background == color("#bf3f7f")
}

test "the background shows through translucent text" {
  theme = theme_of(["white", "#00000080", "#ff000080"])
  expect theme.pixels(Combination { ..label, below_text: [2] })
    == Pixels { text: color("#7f3f3f"), background: color("#ff7f7f") }
}

test "a layer above the text covers the background too" {
  theme = theme_of(["white", "#404040", "#00000080"])
  dimmed = Combination { ..label, above_text: [2] }
  expect theme.pixels(dimmed) == Pixels { text: color("#202020"), background: color("#7f7f7f") }
  expect theme.passes(label, Curve()) and not theme.passes(dimmed, Curve())
}

test "a ratio passes on its threshold, and fails just below it" {
  expect theme_of(["white", "black"]).passes(Combination { ..label, required: 21 }, Curve())
  expect theme_of(["gray", "gray"]).passes(Combination { ..label, required: 1 }, Curve())
  expect theme_of(["white", "#9a6c5a"]).failure_count(Curve()) == 1  // 4.49999985
}

fn channels(pixel: Color) -> [u8; 3] { [pixel.red(), pixel.green(), pixel.blue()] }

// Returns a color and bounds that have it.
fn bounded_color(edit rng: random.Rng) -> (Color, Bounds) {
  values = List.filled_by(4, _ => List.filled_by(3, _ => u8(rng.below(256))).sorted())
  ordered = List.filled_by(3, at => {
    colors.rgb(values[0][at], values[1][at], values[2][at]).with_alpha(values[3][at])
  })

  (ordered[1], Bounds { low: ordered[0], high: ordered[2] })
}

test "colors within their bounds give pixels within theirs" (seed: u64) {
  var rng = random.new(seed)
  palette = List.filled_by(5, _ => bounded_color(edit rng))
  below_text: List<SwatchId> = List.filled_by(rng.below(3), _ => rng.below(5))
  above_text: List<SwatchId> = List.filled_by(rng.below(3), _ => rng.below(5))
  combination = Combination { ..label, below_text, above_text }

  pixels = combination.paint(id => palette[id].0)
  (text, background) = combination.paint_bounds(id => palette[id].1)
  for (pixel, bounds) in [(pixels.text, text), (pixels.background, background)] {
    for at, value in channels(pixel) {
      expect channels(bounds.low)[at] <= value <= channels(bounds.high)[at]
    }
  }
}

test "a state is a repeat only if its background, text, overlay and ratio are all the same" {
  first = Combination { ..text_on(0, 1, 3), below_text: [2, 3] }
  combinations: List<Combination> = [
    first,
    Combination { ..first, base: 0 },
    Combination { ..first, control: "menu", state: "open" },
    Combination { ..first, below_text: [3, 2] },
    Combination { ..first, below_text: [2], above_text: [3] },
    Combination { ..first, text: 2 },
    Combination { ..first, required: 3.001 },
    Combination { ..first, base: 0 },
  ]

  requirements = Theme { swatches: [], combinations }.requirements()
  positions = combinations.filter_map(combination => requirements.position(combination.unnamed()))
  expect positions == [0, 1, 0, 2, 3, 4, 5, 1] and requirements.size == 6
}
