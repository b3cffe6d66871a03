import ./samples { color, free, locked, text_on }
import ./theme { Rung }

// One gray is the text of a light button, where it fails, and of a dark menu, where it's at 3.245.
fn repair_with(palette: [Str], menu_needs: Ratio = 3, max_distance: Distance = 25) -> Repair? {
  theme = Theme {
    swatches: [locked("#f0f0f0"), free("#767676"), free("#282828")],
    combinations: [text_on(1, 0, 4.5), text_on(1, 2, menu_needs)],
  }

  curve = Curve()
  moves = List.filled_by(3, id => Move(theme.swatches[id].color, color(palette[id]), curve))
  Repair.checked(theme, moves, max_distance, 0, curve)
}

test "a palette that serves both uses is accepted" {
  repair = repair_with(["#f0f0f0", "#6d6d6d", "#202020"]) else panic("it was refused")
  expect repair.before.failure_count(Curve()) == 1 and repair.after.failure_count(Curve()) == 0
}

test "a palette that changes nothing is accepted" {
  expect repair_with(["#f0f0f0", "#767676", "#282828"]) is not none
}

test "fixing the button may not ruin the menu, even if the menu fails already" {
  expect repair_with(["#f0f0f0", "#6d6d6d", "#282828"]) is none
  expect repair_with(["#f0f0f0", "#6d6d6d", "#282828"], menu_needs: 4.5) is none
}

test "a change to a locked color is refused, though it would help" {
  expect repair_with(["#ffffff", "#767676", "#282828"]) is none
}

test "a change of opacity is refused" {
  expect repair_with(["#f0f0f0", "#767676fe", "#282828"]) is none
}

test "a color may move by the allowed distance, and not a hundredth more" {
  palette = ["#f0f0f0", "#6d6d6d", "#242424"]
  expect repair_with(palette, max_distance: 3.11) is not none
  expect repair_with(palette, max_distance: 3.1) is none
}

// Gives one color a new alpha. The first two are in a ladder, and are 64 apart. A gap of 20 is 51.
fn accepts_alpha(id: Size, alpha: u8, max_opacity: Points = 100, gap: Points = 20) -> Bool {
  theme = Theme {
    swatches: [
      free("#00000040"),
      free("#00000080"),
      locked("#00000080"),
      free("black"),
      free("transparent"),
    ],
    combinations: [],
    rungs: [Rung { fainter: 0, stronger: 1, gap }],
  }

  curve = Curve()
  var moves = theme.swatches.map(swatch => Move(swatch.color, swatch.color, curve))
  moves[id] = Move(moves[id].start, moves[id].start.with_alpha(alpha), curve)
  Repair.checked(theme, moves, 0, max_opacity, curve) is not none
}

test "an opacity may move by the allowed points, and not a hundredth more" {
  expect accepts_alpha(1, 0x80 + 26, 10.2) and not accepts_alpha(1, 0x80 + 26, 10.19)
  expect accepts_alpha(0, 0x40 - 26, 10.2) and not accepts_alpha(0, 0x40 - 26, 10.19)
  expect not accepts_alpha(1, 0x81, 0)
}

test "a translucent color stays translucent" {
  expect accepts_alpha(0, 1) and not accepts_alpha(0, 0)
  expect accepts_alpha(1, 254) and not accepts_alpha(1, 255)
}

test "a locked, opaque or fully transparent color keeps its opacity" {
  expect not accepts_alpha(2, 0x81) and not accepts_alpha(3, 254) and not accepts_alpha(4, 1)
}

test "a palette that breaks a ladder is refused" {
  expect accepts_alpha(0, 0x80 - 51) and not accepts_alpha(0, 0x80 - 50)
  expect accepts_alpha(1, 0x40 + 51) and not accepts_alpha(1, 0x40 + 50)
}

test "a rung that's short in 255ths may stay as it is, but not move and still be short" {
  gap: Points = 25.1  // This is 65.
  expect accepts_alpha(0, 0x40, gap: gap)
  expect accepts_alpha(0, 0x3f, gap: gap) and not accepts_alpha(0, 0x41, gap: gap)
  expect accepts_alpha(1, 0x81, gap: gap) and not accepts_alpha(1, 0x7f, gap: gap)
}
