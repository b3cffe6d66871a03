import ./model { mixes_within, opacities_within }
import ./samples { Rgb, color }

fn ramp_of(original: Color, max_distance: Distance) -> Ramp {
  Ramp.of_shades(Swatch { name: "ink", color: original, is_locked: false }, max_distance, Curve())
}

test "a gray's ramp has every gray" {
  gray: u8 = each(0, 1, 118, 254, 255)
  ramp = ramp_of(colors.rgb(gray, gray, gray), 100)
  expect ramp.original == gray
  expect ramp.choices.map(shade => shade.color)
    == List.filled_by(256, value => colors.rgb(u8(value), u8(value), u8(value)))
}

test "a ramp stops at the distance, on both sides" {
  expect ramp_of(color("#3366cc80"), 0.5).choices.map(shade => "{shade.color}").has("#3366cb80")
  expect ramp_of(color("#808080"), 0.5).choices.map(shade => "{shade.color}")
    == ["#7f7f7f", "#808080", "#818181"]
  expect ramp_of(color("#808080"), 0).choices.size == 1
}

test "a ramp has every mix within the distance, and nothing else" (
  rgb: Rgb,
  alpha: u8,
  limit: u16,
) {
  (original, max_distance) = (rgb.color().with_alpha(alpha), Distance.units(limit % 10_001))
  expect ramp_of(original, max_distance).choices == mixes_within(original, max_distance, Curve())
}

test "a ramp goes on past a mix that's too far, to one that's nearer" {
  // The mix before this one is 8.33 away.
  expect ramp_of(color("#e1fc67"), 8.25).choices.last()
    == Choice { color: color("#f0feb3"), cost: 8.25 }
}

test "a ramp is ordered as the search needs, and keeps its opacity" (
  rgb: Rgb,
  alpha: u8,
  limit: u8,
) {
  original = rgb.color().with_alpha(alpha)
  ramp = ramp_of(original, Distance(limit))
  expect ramp.choices[ramp.original] == Choice { color: original, cost: 0 }
  expect ramp.choices.all(shade => shade.color.alpha() == alpha and shade.cost <= Cost(limit))
  for position in 1..ramp.choices.size {
    (darker, lighter) = (ramp.choices[position - 1], ramp.choices[position])
    expect darker.color.red() <= lighter.color.red()
    expect darker.color.green() <= lighter.color.green()
    expect darker.color.blue() <= lighter.color.blue()
    expect darker.color != lighter.color
  }
}

test "a ramp of opacities has every one within the limit, unless it's locked" (
  rgb: Rgb,
  alpha: u8,
  limit: Points,
) {
  swatch = Swatch { name: "ink", color: rgb.color().with_alpha(alpha), is_locked: false }
  ramp = Ramp.of_opacities(swatch, limit)
  expect ramp.choices == opacities_within(swatch.color, limit)
  expect ramp.choices[ramp.original].color == swatch.color
  expect Ramp.of_opacities(Swatch { ..swatch, is_locked: true }, limit).choices
    == [Choice { color: swatch.color, cost: 0 }]
}
