import ./samples { color, free, text_on }

const label = text_on(1, 0, 4.5)

fn theme_of(names: [Str]) -> Theme { Theme { swatches: names.map(free), combinations: [label] } }

test "layers below the text are painted from the bottom up" {
  theme = theme_of(["white", "black", "#ff000080", "#0000ff80"])
  expect theme.pixels(Combination { ..label, below_text: [2, 3] }).background == color("#7f3fbf")
  expect theme.pixels(Combination { ..label, below_text: [3, 2] }).background == color("#bf3f7f")
}

test "the background shows through translucent text" {
  theme = theme_of(["white", "#00000080", "#ff000080"])
  expect theme.pixels(Combination { ..label, below_text: [2] })
    == Pixels { text: color("#7f3f3f"), background: color("#ff7f7f") }
}

test "a layer above the text covers the background too" {
  theme = theme_of(["white", "#404040", "#00000080"])
  dimmed = Combination { ..label, above_text: [2] }
  expect theme.pixels(dimmed) == Pixels { text: color("#202020"), background: color("#7f7f7f") }
  expect theme.passes(label, Curve()) and not theme.passes(dimmed, Curve())
}

test "a ratio passes on its threshold, and fails just below it" {
  expect theme_of(["white", "black"]).passes(Combination { ..label, required: 21 }, Curve())
  expect theme_of(["gray", "gray"]).passes(Combination { ..label, required: 1 }, Curve())
  expect theme_of(["white", "#9a6c5a"]).failure_count(Curve()) == 1  // 4.49999985
}
