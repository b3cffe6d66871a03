import ./samples { free, text_on }
import ./solver { Effort }

test "a search that gave up is reported as that" {
  theme = Theme { swatches: [free("#999999"), free("#dddddd")], combinations: [text_on(0, 1, 3)] }
  proposal = search.propose(theme, 25, Curve(), Effort { to_find: 1 })
  expect of_repair(proposal).contains("label    normal  the search gave up, so a fix may exist")
}
