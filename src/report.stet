// Words what the commands print.
import unicode { Align }
import ./contrast { Curve }
import ./distance { Move }
import ./opacity
import ./repair { Repair, Status }
import ./scope { Scope }
import ./search { Proposal }
import ./theme { Combination, Theme }

// Lists the failing combinations, or all of them, and then counts the failures.
pub fn of_check(theme: Theme, scope: Scope, curve: Curve, lists_all: Bool) -> Text {
  (selected, failures) = (scope.selected(theme), scope.failures(theme, curve))
  listed = if lists_all { selected } else { failures }
  var rows = List<List<Text>>()
  for combination in listed {
    pixels = theme.pixels(combination)
    rows.push([
      if theme.passes(combination, curve) { "pass" } else { "FAIL" },
      combination.control,
      combination.state,
      "{pixels.text}",
      "{pixels.background}",
      "{theme.ratio(combination, curve)}",
      "{combination.required}",
    ])
  }

  columns = ["result", "control", "state", "text", "background", "ratio", "needs"]
  section(columns, number_columns: 2, rows: rows) + verdict(failures.size, selected.size) + "\n"
}

// Lists all the new colors, and what they do to the combinations in the scope.
pub fn of_repair(proposal: Proposal) -> Text {
  (repair, scope) = (proposal.repair, proposal.scope)
  selected = scope.selected(repair.before)
  failed = scope.failures(repair.before, repair.curve)
  changed_colors(repair)
    + affected_combinations(repair, selected)
    + unfixed_combinations(proposal)
    + "{verdict(proposal.reasons.size, selected.size)} after the repair, {failed.size} before\n"
}

fn changed_colors(repair: Repair) -> Text {
  shows_opacity = repair.max_opacity > 0
  var rows = List<List<Text>>()
  for id, swatch in repair.before.swatches {
    proposed = repair.after.swatches[id].color
    if proposed != swatch.color {
      var row: List<Text> = [
        swatch.name,
        "{swatch.color}",
        "{proposed}",
        "{repair.moves[id].distance}",
      ]
      if shows_opacity { row.push(opacity_change(repair.moves[id])) }
      rows.push(row)
    }
  }

  var columns: List<Str> = ["color", "from", "to", "distance"]
  if shows_opacity { columns.push("opacity") }
  section(columns, number_columns: if shows_opacity { 2 } else { 1 }, rows: rows)
}

fn opacity_change(move: Move) -> Text {
  (start, end) = (move.start.alpha(), move.end.alpha())
  sign = if end > start { "+" } else if end < start { "-" } else { "" }
  "{sign}{opacity.points_between(start, end)}"
}

// This leaves out only those that pass with the same ratio as before.
fn affected_combinations(repair: Repair, selected: [read Combination]) -> Text {
  var rows = List<List<Text>>()
  for combination in selected {
    before = repair.before.ratio(combination, repair.curve)
    after = repair.after.ratio(combination, repair.curve)
    status = repair.status(combination)
    if status is :still_passes and before == after { continue }

    rows.push([
      label(status),
      combination.control,
      combination.state,
      "{before}",
      "{after}",
      "{combination.required}",
    ])
  }

  section(["result", "control", "state", "before", "after", "needs"], number_columns: 3, rows: rows)
}

table label(status: Status) -> Str {
  :still_passes => "pass"
  :fixed        => "fixed"
  :failing      => "FAIL"
}

fn unfixed_combinations(proposal: Proposal) -> Text {
  var rows = List<List<Text>>()
  for combination, reason in proposal.reasons {
    wording: Text = match reason {
      :impossible => "no {allowed_colors(proposal.repair)} fix it and spoil nothing else"
      :has_rivals => "it can be fixed, but only in place of another fix"
      :gave_up => "the search gave up, so a fix may exist"
    }

    rows.push([combination.control, combination.state, wording])
  }

  section(["control", "state", "why it still fails"], number_columns: 0, rows: rows)
}

fn allowed_colors(repair: Repair) -> Text {
  shades = "shades within {repair.max_distance}"
  if repair.max_opacity > 0 { "{shades} and opacities within {repair.max_opacity}" } else { shades }
}

fn verdict(failure_count: Size, selected_count: Size) -> Text {
  "Failing combinations: {failure_count} of {selected_count}"
}

// Returns a table and a blank line, or nothing if there are no rows. Its numbers come last.
fn section(columns: [Str], number_columns: Size, take rows: List<List<Text>>) -> Text {
  if rows.is_empty() { return "" }

  rows.insert(0, columns.map(title => Text(title)))
  alignments = List.filled(columns.size - number_columns, Align.left)
    + List.filled(number_columns, Align.right)
  unicode.format_table(rows, alignments) + "\n"
}
