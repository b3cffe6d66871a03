import ./samples { color }

fn saved_as(css: Str, repaired: Color) -> Text {
  written = CssColor.read(css) else panic("a test's color is valid")
  "{written.recolored(repaired)}"
}

test "a new opacity is saved in the color's own form, to three places" {
  expect saved_as("rgba(0, 0, 0, 0.44)", color("#0000008a")) == "rgba(0, 0, 0, 0.541)"
  expect saved_as("hsl(0 0% 0% / 44%)", color("#01020399")) == "rgb(1 2 3 / 0.600)"
  expect saved_as("rgb(0 0 0 / .1)", color("#00000001")) == "rgb(0 0 0 / 0.004)"
  expect saved_as("#0007", color("#0000008a")) == "#0000008a"
}

test "every opacity reads back, and the one that didn't move is as it was written" {
  for alpha in 1..=254 {
    repaired = color("#010203").with_alpha(u8(alpha))
    css = saved_as("rgba(0, 0, 0, 44%)", repaired)
    expect colors.parse(css) == repaired and css.contains("44%") == (alpha == 112)
  }
}
