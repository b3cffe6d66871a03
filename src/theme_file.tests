import random
import ./inks { gap_in_255ths, ladder_of_inks, random_gray_ink, written_gap }
import ./samples { Rgb, color }

const sample = `
  {
    "colors": {"paper": "#fff", "ink": "#777777", "tint": "rgba(0, 0, 0, 0.2)"},
    "locked": ["paper"],
    "controls": {"button": {
      "hover": {"background": ["paper", "tint"], "text": "ink", "overlay": ["tint"], "ratio": 4.5}
    }}
  }
  `

test "a theme is read with its locks and layers" {
  expect decode(sample).theme == Theme {
    swatches: [
      Swatch { name: "paper", color: color("#ffffff"), is_locked: true },
      Swatch { name: "ink", color: color("#777777"), is_locked: false },
      Swatch { name: "tint", color: color("#00000033"), is_locked: false },
    ],
    combinations: [
      Combination {
        control: "button",
        state: "hover",
        base: 0,
        below_text: [2],
        text: 1,
        above_text: [2],
        required: 4.5,
      },
    ],
  }
}

test "a theme reads back as it was written" (ink: Rgb, alpha: u8, name: Text, required: Ratio) {
  plain = `"plain": {"background": ["paper", "tint"], "text": "ink", "ratio": RATIO}, "hover"`
  source = sample
    .replace(`"hover"`, plain.replace("RATIO", "{required}"))
    .replace("#777777", "#777777{alpha.hex(2)}")
    .replace(`"ink"`, json.quote("ink{name}"))
  document = decode(source)
  var theme = copy document.theme
  expect theme.swatches[1].name == "ink{name}" and theme.combinations[0].required == required

  theme.swatches[1].color = ink.color().with_alpha(alpha)
  expect decode(encode(document, theme.swatches)).theme == theme
}

fn refusal(source: Str) -> Text {
  _ = decode(source) catch e { return e.message }
  "accepted"
}

fn refusal_after(original: Str, edited: Str) -> Text { refusal(sample.replace(original, edited)) }

test "a misspelled lock is refused, and doesn't leave its color free" {
  expect refusal_after(`["paper"]`, `["papre"]`) == `"locked": there's no color named "papre"`
  expect refusal_after(`"locked"`, `"lock"`)
    == `"lock": line 3: the name at column 3 isn't allowed here. Did you mean locked?`
}

test "a mistake is refused with its place" {
  expect refusal_after(`"text": "ink"`, `"text": "pen"`)
    == `"controls.button.hover": there's no color named "pen"`
  expect refusal_after(`["paper", "tint"]`, `["tint"]`)
    == `"controls.button.hover": the bottom layer, "tint", must be opaque`
  expect refusal_after(`["paper", "tint"]`, "[]")
    == `"controls.button.hover.background": needs at least one layer`
  expect refusal_after("4.5", each("0.999", "21.001"))
    == `"controls.button.hover.ratio": must be 1 to 21`
  expect refusal_after("4.5", "4.5001")
    == `"controls.button.hover.ratio": must have at most 3 digits after the point`
  expect refusal_after("#fff", "#ff") == `"colors.paper": must be a color, such as #3366cc`
  expect refusal_after(`"ink":`, `"paper":`) == `"colors.paper": appears twice`
  expect refusal_after(`"ink":`, `"ink"`)
    == "must be JSON, but has a syntax error at line 2, column 37"
}

test "a theme with nothing to check is refused" {
  expect refusal(`{"colors": {}, "controls": {}}`) == `"controls": needs at least one control`
  expect refusal(`{"colors": {}, "controls": {"menu": {}}}`)
    == `"controls.menu": needs at least one state`
}

// In the sample, tint's opacity is exactly 20 points, and the other two are opaque.
fn with_ladders(ladders: Str) -> Text {
  sample.replace(`"controls"`, "\"ladders\": [{ladders}], \"controls\"")
}

const two_ladders = `
  {"colors": ["tint", "ink", "paper"], "gap": 0}, {"colors": ["tint", "paper"], "gap": 80}
  `

test "each ladder is read as its pairs of neighbors" {
  expect decode(with_ladders(two_ladders)).theme.rungs == [
    Rung { fainter: 2, stronger: 1, gap: 0 },
    Rung { fainter: 1, stronger: 0, gap: 0 },
    Rung { fainter: 2, stronger: 0, gap: 80 },
  ]
}

test "saving keeps the ladders, and adds none" {
  source: Text = each(Text(sample), with_ladders(""), with_ladders(two_ladders))
  document = decode(source)
  saved = encode(document, document.theme.swatches)
  expect decode(saved) == document and saved.contains("ladders") == source.contains("ladders")
}

fn ladder_refusal(ladders: Str) -> Text { refusal(with_ladders(ladders)) }

test "a malformed ladder is refused" {
  expect ladder_refusal(each(`{"colors": [], "gap": 0}`, `{"colors": ["ink"], "gap": 0}`))
    == `"ladders[0].colors": needs at least two colors`
  expect ladder_refusal(`{"colors": ["tint", "pen"], "gap": 0}`)
    == `"ladders[0]": there's no color named "pen"`
  expect ladder_refusal(`{"colors": ["ink", "paper", "ink"], "gap": 0}`)
    == `"ladders[0]": "ink" appears twice`
  expect ladder_refusal(`{"colors": ["tint", "ink"], "gap": 0, "name": "text"}`)
    .starts_with(`"ladders[0].name": `)
}

fn gap_refusal(gap: Str) -> Text {
  ladder_refusal(`{"colors": ["tint", "ink"], "gap": GAP}`.replace("GAP", gap))
}

test "a bad gap is refused" {
  expect ladder_refusal(`{"colors": ["tint", "ink"]}`) == `"ladders[0].gap": is needed`
  expect gap_refusal(each("-0.01", "100.01")) == `"ladders[0].gap": must be 0 to 100`
  expect gap_refusal("5.001") == `"ladders[0].gap": must have at most 2 digits after the point`
  expect gap_refusal(each("null", `"five"`, "true")).starts_with(`"ladders[0].gap": `)
  expect gap_refusal(`"5"`) == "accepted"  // So is a ratio in quotes.
}

test "a ladder that's broken already is refused, with the two colors" {
  expect gap_refusal("80") == "accepted"
  expect gap_refusal("80.01")
    == `"ladders[0]": "ink" must be at least 80.01 points more opaque than "tint"`
  expect ladder_refusal(two_ladders + `, {"colors": ["paper", "ink", "tint"], "gap": 0}`)
    == `"ladders[2]": "tint" must be at least 0.00 points more opaque than "ink"`
}

test "a rung is accepted exactly when it reaches its gap as written or in 255ths" (seed: u64) {
  var rng = random.new(seed)
  for _ in 0..20 {
    (fainter, stronger) = (random_gray_ink(edit rng), random_gray_ink(edit rng))
    widest = max(written_gap(fainter, stronger), gap_in_255ths(fainter, stronger))
    for gap in [0, widest, widest + 1].filter(gap => 0 <= gap <= 10_000) {
      expect (refusal(ladder_of_inks([fainter, stronger], gap)) == "accepted") == (gap <= widest)
    }
  }
}

test "damaged input is read or refused, with no panic" (position: u16, new_byte: u8?) {
  var source = each(Text(sample), with_ladders(two_ladders)).into_bytes()
  index = Int(position) % source.size
  if new_byte is some(byte) { source[index] = byte } else { source.truncate(index) }
  _ = decode(source) catch e { expect not e.message.is_empty() }
}
