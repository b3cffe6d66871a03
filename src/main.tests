// These tests run the real main, with the real C library, on a simulated machine.
import colors
import json
import random
import server/scenarios {
  CommandResult, check_all_or_nothing, read_file, run_command, start_command, write_file,
}
import ./inks { ladder_of_inks, random_gray_ink, random_ink, theme_of_inks, written_gap }

const desktop: Str = embed "../examples/desktop.json"

// Runs the scene on a machine that has this theme in theme.json.
fn with_theme(source: Str, scene: fn()) {
  scenarios.run(main, autostart: false, files: [("theme.json", source)], scene)
}

test "check lists the failures" with scenarios {
  stdout = """
    result  control  state   text     background  ratio  needs
    FAIL    button   raised  #767676  #f0f0f0     3.985  4.500

    Failing combinations: 1 of 4

    """
  with_theme(desktop, () => {
    expect run_command("check theme.json") == CommandResult { exit_code: 1, stdout }
  })
}

test "check --all lists every combination" with scenarios {
  stdout = """
    result  control  state     text     background   ratio  needs
    pass    button   flat      #767676  #ffffff      4.542  4.500
    FAIL    button   raised    #767676  #f0f0f0      3.985  4.500
    pass    menu     normal    #ffffff  #262931     14.543  7.000
    pass    menu     disabled  #767676  #262931      3.201  3.000

    Failing combinations: 1 of 4

    """
  with_theme(desktop, () => {
    expect run_command("check theme.json --all") == CommandResult { exit_code: 1, stdout }
  })
}

test "a theme that passes exits with 0" with scenarios {
  with_theme(desktop.replace("4.5", "3"), () => {
    expect run_command("check theme.json")
      == CommandResult { stdout: "Failing combinations: 0 of 4\n" }
  })
}

test "a ratio of 4.49999985 fails, and isn't printed as 4.500" with scenarios {
  with_theme(desktop.replace("#767676", "#9a6c5a"), () => {
    stdout = run_command("check theme.json").stdout
    expect stdout.contains("FAIL    button   flat    #9a6c5a  #ffffff     4.499  4.500")
  })
}

test "a name can't send control characters to the terminal" with scenarios {
  with_theme(desktop.replace("raised", `\u001b[2J`), () => {
    expect run_command("check theme.json").stdout.contains("FAIL    button   \u{fffd}[2J")
  })
}

test "a theme that can't be read exits with 2" with scenarios {
  with_theme(desktop, () => {
    expect run_command("check x")
      == CommandResult { exit_code: 2, stderr: "theme-contrast: x: no such file or folder\n" }

    write_file("x", "")
    expect run_command("check x")
      == CommandResult { exit_code: 2, stderr: "theme-contrast: x: must be JSON, but is empty\n" }
  })
}

test "a reader that goes away ends the tool with 141" with scenarios {
  with_theme(desktop, () => {
    process = start_command("check theme.json")
    process.close_output()
    expect process.wait_for_exit(1m) == 141
  })
}

test "repair fixes the button without ruining the menu" with scenarios {
  stdout = """
    color  from       to         distance
    menu   #181c24f0  #13161df0      2.58
    gray   #767676    #6d6d6d        3.11

    result  control  state     before   after  needs
    pass    button   flat       4.542   5.174  4.500
    fixed   button   raised     3.985   4.540  4.500
    pass    menu     normal    14.543  15.550  7.000
    pass    menu     disabled   3.201   3.005  3.000

    Failing combinations: 0 of 4 after the repair, 1 before

    """
  with_theme(desktop, () => {
    expect run_command("repair theme.json") == CommandResult { stdout }
  })
}

test "repair says what it can't fix, and exits with 1" with scenarios {
  stdout = """
    result  control  state   before  after  needs
    FAIL    button   raised   3.985  3.985  4.500

    control  state   why it still fails
    button   raised  no shades within 3.10 fix it and spoil nothing else

    Failing combinations: 1 of 4 after the repair, 1 before

    """
  with_theme(desktop, () => {
    expect run_command("repair theme.json --max-distance 3.1")
      == CommandResult { exit_code: 1, stdout }
    expect run_command("repair theme.json --max-distance 3.11").exit_code == 0
    expect run_command("repair theme.json --max-distance -1").exit_code == 2
  })
}

test "the saved theme has the proposed colors, and passes" with scenarios {
  repaired = desktop.replace("#181c24f0", "#13161df0").replace("#767676", "#6d6d6d")
  with_theme(desktop, () => {
    expect run_command("repair theme.json --out new.json").exit_code == 0
    expect read_file("new.json") is some(saved)
      and theme_file.decode(saved) == theme_file.decode(repaired)
    expect run_command("check new.json")
      == CommandResult { stdout: "Failing combinations: 0 of 4\n" }
  })
}

// Repairs the theme, and returns the text of each color in the saved file.
fn saved_colors(exit_code: Int = 0) -> Map<Text, Text> {
  expect run_command("repair theme.json --out new.json").exit_code == exit_code
  saved = json.parse(read_file("new.json") else panic("nothing was saved"))
  saved.at("colors").decode<Map<Text, Text>>()
}

test "saving doesn't round or clip a locked color" with scenarios {
  button = each("rgba(0, 0, 0, 0.06)", "color(display-p3 0 1 0 / 20%)")
  with_theme(desktop.replace("#0000000f", button), () => {
    expect saved_colors()["button"] == button
  })
}

test "saving doesn't round a repaired color's opacity" with scenarios {
  with_theme(desktop.replace("#181c24f0", "rgba(24, 28, 36, 0.94)"), () => {
    expect saved_colors()["menu"] == "rgba(19, 22, 29, 0.94)"
  })
}

test "however colors are written, saving changes only the repaired channels" (seed: u64)
    with scenarios {
  var rng = random.new(seed)
  inks = List.filled_by(8, _ => random_ink(edit rng))
  source = theme_of_inks(inks)
  with_theme(source, () => {
    repair = search.propose(theme_file.decode(source).theme, 25, Curve()).repair
    saved = saved_colors(exit_code: min(repair.after.failure_count(Curve()), 1))
    for id, ink in inks {
      (css, move) = (saved["{id}"], repair.moves[id])
      expect colors.parse(css) == move.end
      if move.end == move.start {
        expect css == ink.css
      } else if ink.opacity is some(opacity) {
        expect css.ends_with(" {opacity})")
      }
    }
  })
}

test "the supplied theme isn't overwritten" with scenarios {
  with_theme(desktop, () => {
    expect run_command("repair theme.json --out ./theme.json")
      == CommandResult { exit_code: 2, stderr: "theme-contrast: --out can't be the theme itself\n" }
    expect read_file("theme.json") == desktop
  })
}

test "a theme that can't be saved exits with 3" with scenarios {
  with_theme(desktop, () => {
    expect run_command("repair theme.json --out no/new.json").exit_code == 3
  })
}

test "whatever fails, the saved theme is whole or isn't there" with scenarios {
  with_theme(desktop, () => check_all_or_nothing("repair theme.json --out new.json"))
}

const dim_label = `
  {
    "colors": {"window": "#fafafa", "dim": "rgba(0, 0, 0, 0.44)"},
    "locked": ["window"],
    "controls": {"label": {"dim": {"background": ["window"], "text": "dim", "ratio": 4.5}}}
  }
  `

test "more opacity fixes faint text, and is saved" with scenarios {
  stdout = """
    color  from       to         distance  opacity
    dim    #00000070  #0000008a      0.00   +10.20

    result  control  state  before  after  needs
    fixed   label    dim     3.221  4.542  4.500

    Failing combinations: 0 of 1 after the repair, 1 before

    """
  checked = """
    result  control  state  text     background  ratio  needs
    pass    label    dim    #737373  #fafafa     4.542  4.500

    Failing combinations: 0 of 1

    """
  with_theme(dim_label, () => {
    expect run_command("repair theme.json --max-opacity 25 --out fixed.json")
      == CommandResult { stdout }
    expect read_file("fixed.json") is some(saved) and saved.contains(`"rgba(0, 0, 0, 0.541)"`)
    expect run_command("check fixed.json --all") == CommandResult { stdout: checked }
  })
}

test "a failure that needs a hundredth of a point more names both limits" with scenarios {
  stdout = """
    result  control  state  before  after  needs
    FAIL    label    dim     3.221  3.221  4.500

    control  state  why it still fails
    label    dim    no shades within 25.00 and opacities within 10.19 fix it and spoil nothing else

    Failing combinations: 1 of 1 after the repair, 1 before

    """
  with_theme(dim_label, () => {
    expect run_command("repair theme.json --max-opacity 10.19")
      == CommandResult { exit_code: 1, stdout }
  })
}

test "--max-opacity is from 0 to 100, with up to two places" with scenarios {
  with_theme(desktop, () => {
    for limit in ["-0.01", "100.01", "5.001", "5%", "NaN"] {
      expect run_command("repair theme.json --max-opacity {limit}").exit_code == 2
    }
  })
}

test "--max-opacity is 0 by default, and a reason names it only if it's more" with scenarios {
  with_theme(dim_label, () => {
    expect run_command("repair theme.json --max-opacity 0") == run_command("repair theme.json")
    expect run_command("repair theme.json").stdout.contains("no shades within 25.00 fix it")
    expect run_command("repair theme.json --max-opacity 0.01").stdout.contains("within 0.01 fix it")
  })
}

const dark_button = `
  {
    "colors": {"window": "#303030", "active": "#ffffff3d", "error": "#ffa090", "link": "#5b97e0"},
    "locked": ["window", "error"],
    "controls": {
      "button": {"active": {"background": ["window", "active"], "text": "error", "ratio": 4.5}},
      "label": {"link": {"background": ["window"], "text": "link", "ratio": 4.5}}
    }
  }
  `

test "a background's opacity may fall, while an opaque color changes shade" with scenarios {
  stdout = """
    color   from       to         distance  opacity
    active  #ffffff3d  #ffffff20      0.00   -11.38
    link    #5b97e0    #609ae1        1.02     0.00

    result  control  state   before  after  needs
    fixed   button   active   3.103  4.508  4.500
    fixed   label    link     4.366  4.529  4.500

    Failing combinations: 0 of 2 after the repair, 2 before

    """
  with_theme(dark_button, () => {
    expect run_command("repair theme.json --max-distance 5 --max-opacity 15")
      == CommandResult { stdout }
  })
}

const gray_hint = `
  {
    "colors": {"view": "#ffffff", "hint": "#606060c0"},
    "locked": ["view"],
    "controls": {"entry": {"hint": {"background": ["view"], "text": "hint", "ratio": 4.5}}}
  }
  `

test "one color may change both its shade and its opacity" with scenarios {
  stdout = """
    color  from       to         distance  opacity
    hint   #606060c0  #505050c7      5.78    +2.75

    result  control  state  before  after  needs
    fixed   entry    hint    3.592  4.542  4.500

    Failing combinations: 0 of 1 after the repair, 1 before

    """
  with_theme(gray_hint, () => {
    expect run_command("repair theme.json --max-distance 6 --max-opacity 9.81")
      == CommandResult { stdout }
  })
}

const ladder: Str = embed "../examples/ladder.json"

test "a fix moves the next color of its ladder too" with scenarios {
  stdout = """
    color        from       to         distance  opacity
    placeholder  #00000066  #00000089      0.00   +13.73
    dim          #00000090  #00000097      0.00    +2.75

    result  control  state  before  after  needs
    fixed   entry    empty   2.849  4.542  4.500
    pass    label    dim     5.024  5.572  4.500

    Failing combinations: 0 of 2 after the repair, 1 before

    """
  with_theme(ladder, () => {
    expect run_command("repair theme.json --max-distance 0 --max-opacity 25")
      == CommandResult { stdout }
  })
}

const locked_ladder = `
  {
    "colors": {
      "view": "#ffffff", "placeholder": "#00000066", "dim": "#00000090", "fg": "#000000cc",
      "clear": "#00000000"
    },
    "locked": ["view", "dim"],
    "ladders": [{"colors": ["placeholder", "dim", "fg"], "gap": 5.1}],
    "controls": {
      "entry": {"empty": {"background": ["view"], "text": "placeholder", "ratio": 4.5}},
      "label": {
        "dim": {"background": ["view"], "text": "dim", "ratio": 4.5},
        "hidden": {"background": ["view"], "text": "clear", "ratio": 3}
      }
    }
  }
  `

test "no limit lets a fix break a ladder, or show a fully transparent color" with scenarios {
  stdout = """
    result  control  state   before  after  needs
    FAIL    entry    empty    2.849  2.849  4.500
    FAIL    label    hidden   1.000  1.000  3.000

    control  state   why it still fails
    entry    empty   no shades within 0.00 and opacities within 100.00 fix it and spoil nothing else
    label    hidden  no shades within 0.00 and opacities within 100.00 fix it and spoil nothing else

    Failing combinations: 2 of 3 after the repair, 2 before

    """
  with_theme(locked_ladder, () => {
    expect run_command("repair theme.json --max-distance 0 --max-opacity 100")
      == CommandResult { exit_code: 1, stdout }
  })
}

test "both commands refuse a ladder that's broken already" with scenarios {
  stderr = `theme-contrast: theme.json: "ladders[0]": `
    + `"dim" must be at least 16.48 points more opaque than "placeholder"`
    + "\n"
  with_theme(ladder.replace("5.1", "16.48"), () => {
    for command in ["check", "repair"] {
      expect run_command("{command} theme.json") == CommandResult { exit_code: 2, stderr }
    }
  })
}

// 0.5 and 0.6 are read as 128 and 153, and a gap of 10 is 25.5 of those 255ths.
const tenths = `
  {
    "colors": {
      "page": "#ffffff", "faint": "rgba(0, 0, 0, 0.3)", "hint": "rgba(0, 0, 0, 0.5)",
      "dim": "rgba(0, 0, 0, 0.6)"
    },
    "locked": ["page"],
    "ladders": [{"colors": ["faint", "hint", "dim"], "gap": 10}],
    "controls": {"entry": {
      "disabled": {"background": ["page"], "text": "faint", "ratio": 2.5},
      "empty": {"background": ["page"], "text": "hint", "ratio": 3},
      "caption": {"background": ["page"], "text": "dim", "ratio": 4.5}
    }}
  }
  `

test "a step that holds only as it's written is accepted, and may stay" with scenarios {
  stdout = """
    color  from       to         distance  opacity
    faint  #0000004d  #0000005c      0.00    +5.89

    result  control  state     before  after  needs
    fixed   entry    disabled   2.120  2.522  2.500

    Failing combinations: 0 of 3 after the repair, 1 before

    """
  with_theme(tenths, () => {
    expect run_command("repair theme.json --max-opacity 25") == CommandResult { stdout }
    expect run_command("check theme.json").exit_code == 1
  })
}

test "a step whose opacity moves has to reach its gap in 255ths" with scenarios {
  stdout = """
    color  from       to         distance  opacity
    hint   #00000080  #00000089      0.00    +3.53
    dim    #00000099  #000000a3      0.00    +3.93

    result  control  state    before  after  needs
    fixed   entry    empty     4.004  4.542  4.500
    pass    entry    caption   5.741  6.686  4.500

    Failing combinations: 0 of 3 after the repair, 1 before

    """
  with_theme(tenths.replace("2.5", "2").replace(`"ratio": 3`, `"ratio": 4.5`), () => {
    expect run_command("repair theme.json --max-opacity 25") == CommandResult { stdout }
  })
}

test "a step that falls short both ways is refused" with scenarios {
  stderr = `theme-contrast: theme.json: "ladders[0]": `
    + `"dim" must be at least 10.00 points more opaque than "hint"`
    + "\n"
  with_theme(tenths.replace("2.5", "2").replace("0.6", "0.599"), () => {
    for command in ["check", "repair"] {
      expect run_command("{command} theme.json") == CommandResult { exit_code: 2, stderr }
    }
  })
}

test "a ladder that holds as written is accepted, and so is its saved repair" (seed: u64)
    with scenarios {
  var rng = random.new(seed)
  inks =
    List.filled_by(2 + rng.below(3), _ => random_gray_ink(edit rng)).sorted_by(ink => ink.parts())
  gap = List.filled_by(inks.size - 1, at => written_gap(inks[at], inks[at + 1])).sorted()[0]
  source = ladder_of_inks(inks, gap)
    .replace(`["paper", "0"]`, `["paper"]`)
    .replace(`"ratio": 2`, "\"ratio\": {2 + rng.below(4)}")
  with_theme(source, () => {
    for limits in ["--max-opacity 0", "--max-opacity 5", "--max-opacity 50 --max-distance 0"] {
      repaired = run_command("repair theme.json --out new.json {limits}")
      checked = run_command("check new.json")
      expect repaired.stderr == "" and checked.stderr == ""
      expect checked.exit_code == repaired.exit_code
    }
  })
}

const three_controls: Str = embed "../examples/controls.json"

test "check --only lists and counts just that control" with scenarios {
  stdout = """
    result  control  state   text     background  ratio  needs
    FAIL    link     normal  #3584e4  #ffffff     3.768  4.500

    Failing combinations: 1 of 1

    """
  with_theme(three_controls, () => {
    expect run_command("check theme.json --only link") == CommandResult { exit_code: 1, stdout }
    expect run_command("check theme.json --only link --all")
      == CommandResult { exit_code: 1, stdout }
  })
}

test "check exits with 0 if the named control passes, though another fails" with scenarios {
  with_theme(desktop, () => {
    expect run_command("check theme.json --only menu")
      == CommandResult { stdout: "Failing combinations: 0 of 2\n" }
  })
}

test "check keeps the file's order, however the controls are named" with scenarios {
  stdout = """
    result  control  state   text     background  ratio  needs
    FAIL    link     normal  #3584e4  #ffffff     3.768  4.500
    FAIL    entry    empty   #999999  #ffffff     2.849  4.500

    Failing combinations: 2 of 2

    """
  with_theme(three_controls, () => {
    expect run_command("check theme.json --only entry --only link --only entry")
      == CommandResult { exit_code: 1, stdout }
    expect run_command("check theme.json --all --only link --only entry --only button")
      == run_command("check theme.json --all")
  })
}

test "a control can be named whatever it's called" with scenarios {
  name = each("", "-x", "--all", "a,b", " tool bar ", "é")
  with_theme(three_controls.replace(`"entry"`, json.quote(name)), () => {
    checked = run_command("check theme.json --only '{name}'")
    expect checked.exit_code == 1
      and checked.stdout.ends_with("4.500\n\nFailing combinations: 1 of 1\n")
  })
}

test "a name that isn't exactly a control's is refused" with scenarios {
  name = each("Link", "lin", "link ", "", "gray", "flat", "link,entry")
  stderr = "theme-contrast: --only: there's no control named \"{name}\"\n"
  with_theme(three_controls, () => {
    for command in ["check", "repair", "repair --out new.json"] {
      expect run_command("{command} theme.json --only button --only '{name}'")
        == CommandResult { exit_code: 2, stderr }
    }

    expect read_file("new.json") is none
  })
}

test "each unknown name is given once, whatever their order" with scenarios {
  stderr = "theme-contrast: --only: there's no control named \"menu\" or \"tab\"\n"
  with_theme(three_controls, () => {
    expect run_command("check theme.json --only tab --only link --only menu --only tab")
      == CommandResult { exit_code: 2, stderr }
  })
}

test "a mistake in a control that isn't named is still refused" with scenarios {
  (command, name) = (each("check", "repair"), each("button", "unknown"))
  stderr =
    `theme-contrast: theme.json: "controls.entry.empty": there's no color named "ghost"` + "\n"
  with_theme(three_controls.replace(`"text": "hint"`, `"text": "ghost"`), () => {
    expect run_command("{command} theme.json --only {name}")
      == CommandResult { exit_code: 2, stderr }
  })
}

test "repair --only fixes just that control, and saves the whole theme" with scenarios {
  stdout = """
    color  from     to       distance
    gray   #767676  #6d6d6d      3.11

    result  control  state   before  after  needs
    pass    button   flat     4.542  5.174  4.500
    fixed   button   raised   3.985  4.540  4.500

    Failing combinations: 0 of 2 after the repair, 1 before

    """
  all_checked = """
    result  control  state   text     background  ratio  needs
    pass    button   flat    #6d6d6d  #ffffff     5.174  4.500
    pass    button   raised  #6d6d6d  #f0f0f0     4.540  4.500
    FAIL    link     normal  #3584e4  #ffffff     3.768  4.500
    FAIL    entry    empty   #999999  #ffffff     2.849  4.500

    Failing combinations: 2 of 4

    """
  button_checked = """
    result  control  state   text     background  ratio  needs
    pass    button   flat    #6d6d6d  #ffffff     5.174  4.500
    pass    button   raised  #6d6d6d  #f0f0f0     4.540  4.500

    Failing combinations: 0 of 2

    """
  with_theme(three_controls, () => {
    expect run_command("repair theme.json --only button --out fixed.json")
      == CommandResult { stdout }
    expect read_file("fixed.json") is some(saved)
      and theme_file.decode(saved)
        == theme_file.decode(three_controls.replace("#767676", "#6d6d6d"))
    expect run_command("check fixed.json --all")
      == CommandResult { exit_code: 1, stdout: all_checked }
    expect run_command("check fixed.json --only button --all")
      == CommandResult { stdout: button_checked }
  })
}

test "a repair of several controls is reported in the file's order" with scenarios {
  stdout = """
    color  from     to       distance
    link   #3584e4  #3077ce      4.59

    result  control  state   before  after  needs
    fixed   link     normal   3.768  4.510  4.500
    FAIL    entry    empty    2.849  2.849  4.500

    control  state  why it still fails
    entry    empty  no shades within 25.00 fix it and spoil nothing else

    Failing combinations: 1 of 2 after the repair, 2 before

    """
  with_theme(three_controls, () => {
    expect run_command("repair theme.json --only entry --only link --only entry")
      == CommandResult { exit_code: 1, stdout }
  })
}

test "a named control may be fixed by opacity" with scenarios {
  stdout = """
    color  from       to         distance  opacity
    hint   #00000066  #00000089      0.00   +13.73

    result  control  state  before  after  needs
    fixed   entry    empty   2.849  4.542  4.500

    Failing combinations: 0 of 1 after the repair, 1 before

    """
  with_theme(three_controls, () => {
    expect run_command("repair theme.json --only entry --max-opacity 25")
      == CommandResult { stdout }
  })
}

test "fixing the button alone still doesn't ruin the menu" with scenarios {
  stdout = """
    color  from       to         distance
    menu   #181c24f0  #13161df0      2.58
    gray   #767676    #6d6d6d        3.11

    result  control  state   before  after  needs
    pass    button   flat     4.542  5.174  4.500
    fixed   button   raised   3.985  4.540  4.500

    Failing combinations: 0 of 2 after the repair, 1 before

    """
  with_theme(desktop, () => {
    expect run_command("repair theme.json --only button") == CommandResult { stdout }
  })
}

test "the button stays failing if its fix would spoil a menu that isn't named" with scenarios {
  stdout = """
    result  control  state   before  after  needs
    FAIL    button   raised   3.985  3.985  4.500

    control  state   why it still fails
    button   raised  no shades within 25.00 fix it and spoil nothing else

    Failing combinations: 1 of 2 after the repair, 1 before

    """
  menu_needs = each("3", "4.5")  // The menu passes the first, and fails the second.
  source = desktop
    .replace(`["window", "button"],` + "\n", `["window", "button", "menu"],`)
    .replace(`"ratio": 3`, "\"ratio\": {menu_needs}")
  with_theme(source, () => {
    expect run_command("repair theme.json --only button") == CommandResult { exit_code: 1, stdout }
  })
}

test "a repair of a control that passes changes no color" with scenarios {
  with_theme(desktop, () => {
    expect run_command("repair theme.json --only menu --max-opacity 25 --out new.json")
      == CommandResult { stdout: "Failing combinations: 0 of 2 after the repair, 0 before\n" }
    expect read_file("new.json") is some(saved)
      and theme_file.decode(saved) == theme_file.decode(desktop)
  })
}

test "naming every control repairs and saves as naming none does" with scenarios {
  command = "repair theme.json --max-opacity {each(0, 25)}"
  with_theme(three_controls, () => {
    expect run_command("{command} --only link --only entry --only button --out named.json")
      == run_command("{command} --out whole.json")
    expect read_file("named.json") is some(saved) and read_file("whole.json") == saved
  })
}

const deep_button = `
  {
    "colors": {
      "base": "#f3f3f3", "layer": "#ffffff80", "card": "#ffffffb3", "card2": "#f6f6f680",
      "off": "#f9f9f94d", "ink": "#0000005c"
    },
    "controls": {"button": {
      "disabled": {"background": ["base", "layer", "card", "card2", "off"], "text": "ink", "ratio": 3}
    }}
  }
  `

test "text on many free layers just gets the opacity that it needs" with scenarios {
  stdout = """
    color  from       to         distance  opacity
    ink    #0000005c  #0000006c      0.00    +6.28

    result  control  state     before  after  needs
    fixed   button   disabled   2.513  3.032  3.000

    Failing combinations: 0 of 1 after the repair, 1 before

    """
  with_theme(deep_button, () => {
    expect run_command("repair theme.json --max-opacity 25") == CommandResult { stdout }
  })
}

const teal_link = `
  {
    "colors": {
      "white": "#f7fefa", "page": "#fffcff", "bar": "#5a585a", "veil": "#ffffff37", "teal": "#698f99"
    },
    "controls": {
      "link": {"bar": {"background": ["bar"], "text": "teal", "ratio": 4.5}},
      "title": {
        "big": {"background": ["bar"], "text": "white", "ratio": 3},
        "small": {"background": ["bar"], "text": "white", "ratio": 7}
      },
      "hint": {"page": {"background": ["page", "veil"], "text": "teal", "ratio": 3}}
    }
  }
  `

test "a higher limit doesn't turn the page dark, where a darker bar is enough" with scenarios {
  stdout = """
    color  from     to       distance
    bar    #5a585a  #232223     20.95

    result  control  state  before  after  needs
    fixed   link     bar     2.011  4.522  4.500

    Failing combinations: 0 of 1 after the repair, 1 before

    """
  with_theme(teal_link, () => {
    expect run_command("repair theme.json --max-distance 50 --only link")
      == CommandResult { stdout }
  })
}

const four_colors = `
  {
    "colors": {"k0": "#9da395", "k1": "#a2a2a2", "k2": "#7c6689", "k3": "#bea3d0"},
    "controls": {
      "a": {"s": {"background": ["k0"], "text": "k3", "ratio": 3}},
      "b": {
        "s0": {"background": ["k1"], "text": "k2", "ratio": 3},
        "s2": {"background": ["k2"], "text": "k0", "ratio": 4.5},
        "s3": {"background": ["k1"], "text": "k3", "ratio": 4.5}
      }
    }
  }
  `

test "of four opaque colors, two move where three would cost more" with scenarios {
  stdout = """
    color  from     to       distance
    k0     #9da395  #b5baaf      7.55
    k3     #bea3d0  #6e5e78     24.85

    result  control  state  before  after  needs
    fixed   a        s       1.152  3.000  3.000

    Failing combinations: 0 of 1 after the repair, 1 before

    """
  with_theme(four_colors, () => {
    expect run_command("repair theme.json --only a") == CommandResult { stdout }
  })
}
