// Words what the commands print.
import unicode { Align }
import ./contrast { Curve }
import ./theme { Theme }

// Lists the failing combinations, or all of them, and then counts the failures.
pub fn of_check(theme: Theme, curve: Curve, lists_all: Bool) -> Text {
  var rows = List<List<Text>>()
  for combination in theme.combinations {
    passes = theme.passes(combination, curve)
    if passes and not lists_all { continue }

    pixels = theme.pixels(combination)
    rows.push([
      if passes { "pass" } else { "FAIL" },
      combination.control,
      combination.state,
      "{pixels.text}",
      "{pixels.background}",
      "{theme.ratio(combination, curve)}",
      "{combination.required}",
    ])
  }

  columns = ["result", "control", "state", "text", "background", "ratio", "needs"]
  section(columns, number_columns: 2, rows: rows) + verdict(theme, curve) + "\n"
}

fn verdict(theme: Theme, curve: Curve) -> Text {
  "Failing combinations: {theme.failure_count(curve)} of {theme.combinations.size}"
}

// Returns a table and a blank line, or nothing if there are no rows. Its numbers come last.
fn section(columns: [Str], number_columns: Size, take rows: List<List<Text>>) -> Text {
  if rows.is_empty() { return "" }

  rows.insert(0, columns.map(title => Text(title)))
  alignments = List.filled(columns.size - number_columns, Align.left)
    + List.filled(number_columns, Align.right)
  unicode.format_table(rows, alignments) + "\n"
}
