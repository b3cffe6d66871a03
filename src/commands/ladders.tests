// Runs main on themes that have ladders.
import random
import server/scenarios { CommandResult, run_command }
import ../inks { ladder_of_inks, random_gray_ink, written_gap }
import ../main { with_theme }

const ladder: Str = embed "../../examples/ladder.json"

test "a fix moves the next color of its ladder too" with scenarios {
  stdout = """
    color        from       to         distance  opacity
    placeholder  #00000066  #00000089      0.00   +13.73
    dim          #00000090  #00000097      0.00    +2.75

    result  control  state  before  after  needs
    fixed   entry    empty   2.849  4.542  4.500
    pass    label    dim     5.024  5.572  4.500

    Failing combinations: 0 of 2 after the repair, 1 before

    """
  with_theme(ladder, () => {
    expect run_command("repair theme.json --max-distance 0 --max-opacity 25")
      == CommandResult { stdout }
  })
}

const locked_ladder = `
  {
    "colors": {
      "view": "#ffffff", "placeholder": "#00000066", "dim": "#00000090", "fg": "#000000cc",
      "clear": "#00000000"
    },
    "locked": ["view", "dim"],
    "ladders": [{"colors": ["placeholder", "dim", "fg"], "gap": 5.1}],
    "controls": {
      "entry": {"empty": {"background": ["view"], "text": "placeholder", "ratio": 4.5}},
      "label": {
        "dim": {"background": ["view"], "text": "dim", "ratio": 4.5},
        "hidden": {"background": ["view"], "text": "clear", "ratio": 3}
      }
    }
  }
  `

test "no limit lets a fix break a ladder, or show a fully transparent color" with scenarios {
  stdout = """
    result  control  state   before  after  needs
    FAIL    entry    empty    2.849  2.849  4.500
    FAIL    label    hidden   1.000  1.000  3.000

    control  state   why it still fails
    entry    empty   no shades within 0.00 and opacities within 100.00 fix it and spoil nothing else
    label    hidden  no shades within 0.00 and opacities within 100.00 fix it and spoil nothing else

    Failing combinations: 2 of 3 after the repair, 2 before

    """
  with_theme(locked_ladder, () => {
    expect run_command("repair theme.json --max-distance 0 --max-opacity 100")
      == CommandResult { exit_code: 1, stdout }
  })
}

test "both commands refuse a ladder that's broken already" with scenarios {
  stderr = `theme-contrast: theme.json: "ladders[0]": `
    + `"dim" must be at least 16.48 points more opaque than "placeholder"`
    + "\n"
  with_theme(ladder.replace("5.1", "16.48"), () => {
    for command in ["check", "repair"] {
      expect run_command("{command} theme.json") == CommandResult { exit_code: 2, stderr }
    }
  })
}

// 0.5 and 0.6 are read as 128 and 153, and a gap of 10 is 25.5 of those 255ths.
const tenths = `
  {
    "colors": {
      "page": "#ffffff", "faint": "rgba(0, 0, 0, 0.3)", "hint": "rgba(0, 0, 0, 0.5)",
      "dim": "rgba(0, 0, 0, 0.6)"
    },
    "locked": ["page"],
    "ladders": [{"colors": ["faint", "hint", "dim"], "gap": 10}],
    "controls": {"entry": {
      "disabled": {"background": ["page"], "text": "faint", "ratio": 2.5},
      "empty": {"background": ["page"], "text": "hint", "ratio": 3},
      "caption": {"background": ["page"], "text": "dim", "ratio": 4.5}
    }}
  }
  `

test "a rung that holds only as it's written is accepted, and may stay" with scenarios {
  stdout = """
    color  from       to         distance  opacity
    faint  #0000004d  #0000005c      0.00    +5.89

    result  control  state     before  after  needs
    fixed   entry    disabled   2.120  2.522  2.500

    Failing combinations: 0 of 3 after the repair, 1 before

    """
  with_theme(tenths, () => {
    expect run_command("repair theme.json --max-opacity 25") == CommandResult { stdout }
    expect run_command("check theme.json").exit_code == 1
  })
}

test "a rung whose opacity moves has to reach its gap in 255ths" with scenarios {
  stdout = """
    color  from       to         distance  opacity
    hint   #00000080  #00000089      0.00    +3.53
    dim    #00000099  #000000a3      0.00    +3.93

    result  control  state    before  after  needs
    fixed   entry    empty     4.004  4.542  4.500
    pass    entry    caption   5.741  6.686  4.500

    Failing combinations: 0 of 3 after the repair, 1 before

    """
  with_theme(tenths.replace("2.5", "2").replace(`"ratio": 3`, `"ratio": 4.5`), () => {
    expect run_command("repair theme.json --max-opacity 25") == CommandResult { stdout }
  })
}

test "a rung that falls short both ways is refused" with scenarios {
  stderr = `theme-contrast: theme.json: "ladders[0]": `
    + `"dim" must be at least 10.00 points more opaque than "hint"`
    + "\n"
  with_theme(tenths.replace("2.5", "2").replace("0.6", "0.599"), () => {
    for command in ["check", "repair"] {
      expect run_command("{command} theme.json") == CommandResult { exit_code: 2, stderr }
    }
  })
}

const below_black = `
  {
    "colors": {"paper": "white", "body": "rgb(0 0 0 / 90%)", "title": "black"},
    "ladders": [{"colors": ["body", "title"], "gap": 10}],
    "controls": {"label": {
      "body": {"background": ["paper"], "text": "body", "ratio": 7},
      "title": {"background": ["paper"], "text": "title", "ratio": 7}
    }}
  }
  `

test "90% is 10 points below a color that gives no opacity" with scenarios {
  stdout = """
    result  control  state  text     background   ratio  needs
    pass    label    body   #191919  #ffffff     17.581  7.000
    pass    label    title  #000000  #ffffff     21.000  7.000

    Failing combinations: 0 of 2

    """
  with_theme(below_black, () => {
    expect run_command("check theme.json --all") == CommandResult { stdout }
  })
}

test "a ladder that holds as written is accepted, and so is its saved repair" (seed: u64)
    with scenarios {
  var rng = random.new(seed)
  inks =
    List.filled_by(2 + rng.below(3), _ => random_gray_ink(edit rng)).sorted_by(ink => ink.parts())
  gap = List.filled_by(inks.size - 1, at => written_gap(inks[at], inks[at + 1])).sorted()[0]
  source = ladder_of_inks(inks, gap)
    .replace(`["paper", "0"]`, `["paper"]`)
    .replace(`"ratio": 2`, "\"ratio\": {2 + rng.below(4)}")
  with_theme(source, () => {
    for limits in ["--max-opacity 0", "--max-opacity 5", "--max-opacity 50 --max-distance 0"] {
      repaired = run_command("repair theme.json --out new.json {limits}")
      checked = run_command("check new.json")
      expect repaired.stderr == "" and checked.stderr == ""
      expect checked.exit_code == repaired.exit_code
    }
  })
}
