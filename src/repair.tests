import ./samples { color, free, locked, text_on }

// One gray is the text of a light button, where it fails, and of a dark menu, where it's at 3.245.
fn repair_with(palette: [Str], menu_needs: Ratio = 3, max_distance: Distance = 25) -> Repair? {
  theme = Theme {
    swatches: [locked("#f0f0f0"), free("#767676"), free("#282828")],
    combinations: [text_on(1, 0, 4.5), text_on(1, 2, menu_needs)],
  }

  curve = Curve()
  moves = List.filled_by(3, id => Move(theme.swatches[id].color, color(palette[id]), curve))
  Repair.checked(theme, moves, max_distance, curve)
}

test "a palette that serves both uses is accepted" {
  repair = repair_with(["#f0f0f0", "#6d6d6d", "#202020"]) else panic("it was refused")
  expect repair.before.failure_count(Curve()) == 1 and repair.after.failure_count(Curve()) == 0
}

test "a palette that changes nothing is accepted" {
  expect repair_with(["#f0f0f0", "#767676", "#282828"]) is not none
}

test "fixing the button may not ruin the menu, even if the menu fails already" {
  expect repair_with(["#f0f0f0", "#6d6d6d", "#282828"]) is none
  expect repair_with(["#f0f0f0", "#6d6d6d", "#282828"], menu_needs: 4.5) is none
}

test "a change to a locked color is refused, though it would help" {
  expect repair_with(["#ffffff", "#767676", "#282828"]) is none
}

test "a change of opacity is refused" {
  expect repair_with(["#f0f0f0", "#767676fe", "#282828"]) is none
}

test "a color may move by the allowed distance, and not a hundredth more" {
  palette = ["#f0f0f0", "#6d6d6d", "#242424"]
  expect repair_with(palette, max_distance: 3.11) is not none
  expect repair_with(palette, max_distance: 3.1) is none
}
