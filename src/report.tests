import ./samples { free, locked, text_on }
import ./solver { Effort }

test "a search that gave up is reported as that" {
  // With a lone failure, the search wouldn't give up on what one color can fix.
  theme = Theme {
    swatches: [free("#999999"), free("#dddddd")],
    combinations: [text_on(0, 1, 3), text_on(1, 0, 3)],
  }

  proposal = search.propose(theme, 25, Curve(), Effort { to_find: 1 })
  expect of_repair(proposal).contains("label    normal  the search gave up, so a fix may exist")
}

test "a fix that lost to another isn't reported as impossible" {
  // Either gray can be fixed, but fixing both would bring them too close together.
  theme = Theme {
    swatches: [free("#999999"), locked("white"), free("#555555"), locked("black")],
    combinations: [text_on(0, 1, 3), text_on(2, 3, 3), text_on(0, 2, 2.4)],
  }

  report = of_repair(search.propose(theme, 5, Curve()))
  expect report.contains("label    normal  it can be fixed, but only in place of another fix")
}
