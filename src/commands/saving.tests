// Runs main with --out.
import colors
import json
import random
import server/scenarios { CommandResult, check_all_or_nothing, read_file, run_command }
import ../contrast { Curve }
import ../inks { random_ink, theme_of_inks }
import ../main { desktop, with_theme }
import ../search
import ../theme_file

test "the saved theme has the proposed colors, and passes" with scenarios {
  repaired = desktop.replace("#181c24f0", "#13161df0").replace("#767676", "#6d6d6d")
  with_theme(desktop, () => {
    expect run_command("repair theme.json --out new.json").exit_code == 0
    expect read_file("new.json") is some(saved)
      and theme_file.decode(saved) == theme_file.decode(repaired)
    expect run_command("check new.json")
      == CommandResult { stdout: "Failing combinations: 0 of 4\n" }
  })
}

// Repairs the theme, and returns the text of each color in the saved file.
fn saved_colors(exit_code: Int = 0) -> Map<Text, Text> {
  expect run_command("repair theme.json --out new.json").exit_code == exit_code
  saved = json.parse(read_file("new.json") else panic("nothing was saved"))
  saved.at("colors").decode<Map<Text, Text>>()
}

test "saving doesn't round or clip a locked color" with scenarios {
  button = each("rgba(0, 0, 0, 0.06)", "color(display-p3 0 1 0 / 20%)")
  with_theme(desktop.replace("#0000000f", button), () => {
    expect saved_colors()["button"] == button
  })
}

test "saving doesn't round a repaired color's opacity" with scenarios {
  with_theme(desktop.replace("#181c24f0", "rgba(24, 28, 36, 0.94)"), () => {
    expect saved_colors()["menu"] == "rgba(19, 22, 29, 0.94)"
  })
}

test "however colors are written, saving changes only the repaired channels" (seed: u64)
    with scenarios {
  var rng = random.new(seed)
  inks = List.filled_by(8, _ => random_ink(edit rng))
  source = theme_of_inks(inks)
  with_theme(source, () => {
    repair = search.propose(theme_file.decode(source).theme, 25, Curve()).repair
    saved = saved_colors(exit_code: min(repair.after.failure_count(Curve()), 1))
    for id, ink in inks {
      (css, move) = (saved["{id}"], repair.moves[id])
      expect colors.parse(css) == move.end
      if move.end == move.start {
        expect css == ink.css
      } else if ink.opacity is some(opacity) {
        expect css.ends_with(" {opacity})")
      }
    }
  })
}

test "the supplied theme isn't overwritten" with scenarios {
  with_theme(desktop, () => {
    expect run_command("repair theme.json --out ./theme.json")
      == CommandResult { exit_code: 2, stderr: "theme-contrast: --out can't be the theme itself\n" }
    expect read_file("theme.json") == desktop
  })
}

test "a theme that can't be saved exits with 3" with scenarios {
  with_theme(desktop, () => {
    expect run_command("repair theme.json --out no/new.json").exit_code == 3
  })
}

test "whatever fails, the saved theme is whole or isn't there" with scenarios {
  with_theme(desktop, () => check_all_or_nothing("repair theme.json --out new.json"))
}
