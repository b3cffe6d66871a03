import ./samples { free, rival_grays, text_on }
import ./solver { Effort }

test "a search that gave up is reported as that" {
  // With a lone failure, the search wouldn't give up on what one color can fix.
  theme = Theme {
    swatches: [free("#999999"), free("#dddddd")],
    combinations: [text_on(0, 1, 3), text_on(1, 0, 3)],
  }

  proposal = search.propose(theme, 25, Curve(), Effort { to_find: 1 })
  expect of_repair(proposal).contains("label    normal  the search gave up, so a fix may exist")
}

test "a fix that lost to another isn't reported as impossible" {
  report = of_repair(search.propose(rival_grays([:hint, :menu, :badge]), 5, Curve()))
  expect report.contains("menu     disabled  it can be fixed, but only in place of another fix")
}
