import ./samples { free, locked, text_on }
import ./theme { Swatch }

// Fixes the first combination, and returns the outcome and the palette.
fn fix_first(
  swatches: [Swatch],
  combinations: [Combination],
  max_distance: Distance = 25,
  effort: Effort = Effort {},
) -> (Outcome, Text) {
  var solver = Solver(Theme { swatches, combinations }, max_distance, 0, Curve(), effort)
  outcome = solver.fix(0)
  (outcome, solver.palette().map(color => "{color}").join(" "))
}

test "a gray on white becomes the lightest gray that passes" {
  expect fix_first([free("#999999"), locked("white")], [text_on(0, 1, 4.5)])
    == (:solved, "#767676 #ffffff")
}

test "the menu is darkened along with the gray that it shares with the button" {
  swatches = [locked("#f0f0f0"), free("#767676"), free("#282828")]
  expect fix_first(swatches, [text_on(1, 0, 4.5), text_on(1, 2, 3)])
    == (:solved, "#f0f0f0 #6d6d6d #242424")
}

test "nothing changes if the menu is locked" {
  swatches = [locked("#f0f0f0"), free("#767676"), locked("#282828")]
  expect fix_first(swatches, [text_on(1, 0, 4.5), text_on(1, 2, 3)])
    == (:impossible, "#f0f0f0 #767676 #282828")
}

test "both colors move when neither is enough alone" {
  expect fix_first([free("#111111"), free("#eeeeee")], [text_on(0, 1, 21)])
    == (:solved, "#000000 #ffffff")
}

test "text passes to the other side of its background only if it may go that far" {
  swatches = [free("#cccccc"), locked("#bbbbbb")]
  expect fix_first(swatches, [text_on(0, 1, 3)]) == (:impossible, "#cccccc #bbbbbb")
  expect fix_first(swatches, [text_on(0, 1, 3)], max_distance: 50) == (:solved, "#656565 #bbbbbb")
}

test "a search that runs out of effort doesn't call the fix impossible" {
  expect fix_first([free("#999999"), free("#dddddd")], [text_on(0, 1, 3)], effort: Effort {
    to_find: 1,
  }) == (:gave_up, "#999999 #dddddd")
}

test "a nearby fix takes no more steps than it's given" {
  theme = Theme { swatches: [free("#7a7a7a"), locked("white")], combinations: [text_on(0, 1, 4.5)] }
  var solver = Solver(theme, 25, 0, Curve(), Effort {})
  expect solver.fix(0, :nearby(3)) is :impossible and "{solver.palette()[0]}" == "#7a7a7a"
  expect solver.fix(0, :nearby(4)) is :solved and "{solver.palette()[0]}" == "#767676"
}
