// Runs main with --max-opacity.
import server/scenarios { CommandResult, read_file, run_command }
import ../main { desktop, with_theme }

const dim_label = `
  {
    "colors": {"window": "#fafafa", "dim": "rgba(0, 0, 0, 0.44)"},
    "locked": ["window"],
    "controls": {"label": {"dim": {"background": ["window"], "text": "dim", "ratio": 4.5}}}
  }
  `

test "more opacity fixes faint text, and is saved" with scenarios {
  stdout = """
    color  from       to         distance  opacity
    dim    #00000070  #0000008a      0.00   +10.20

    result  control  state  before  after  needs
    fixed   label    dim     3.221  4.542  4.500

    Failing combinations: 0 of 1 after the repair, 1 before

    """
  checked = """
    result  control  state  text     background  ratio  needs
    pass    label    dim    #737373  #fafafa     4.542  4.500

    Failing combinations: 0 of 1

    """
  with_theme(dim_label, () => {
    expect run_command("repair theme.json --max-opacity 25 --out fixed.json")
      == CommandResult { stdout }
    expect read_file("fixed.json") is some(saved) and saved.contains(`"rgba(0, 0, 0, 0.541)"`)
    expect run_command("check fixed.json --all") == CommandResult { stdout: checked }
  })
}

test "a failure that needs a hundredth of a point more names both limits" with scenarios {
  stdout = """
    result  control  state  before  after  needs
    FAIL    label    dim     3.221  3.221  4.500

    control  state  why it still fails
    label    dim    no shades within 25.00 and opacities within 10.19 fix it and spoil nothing else

    Failing combinations: 1 of 1 after the repair, 1 before

    """
  with_theme(dim_label, () => {
    expect run_command("repair theme.json --max-opacity 10.19")
      == CommandResult { exit_code: 1, stdout }
  })
}

test "--max-opacity is from 0 to 100, with up to two places" with scenarios {
  with_theme(desktop, () => {
    for limit in ["-0.01", "100.01", "5.001", "5%", "NaN"] {
      expect run_command("repair theme.json --max-opacity {limit}").exit_code == 2
    }
  })
}

test "--max-opacity is 0 by default, and a reason names it only if it's more" with scenarios {
  with_theme(dim_label, () => {
    expect run_command("repair theme.json --max-opacity 0") == run_command("repair theme.json")
    expect run_command("repair theme.json").stdout.contains("no shades within 25.00 fix it")
    expect run_command("repair theme.json --max-opacity 0.01").stdout.contains("within 0.01 fix it")
  })
}

const dark_button = `
  {
    "colors": {"window": "#303030", "active": "#ffffff3d", "error": "#ffa090", "link": "#5b97e0"},
    "locked": ["window", "error"],
    "controls": {
      "button": {"active": {"background": ["window", "active"], "text": "error", "ratio": 4.5}},
      "label": {"link": {"background": ["window"], "text": "link", "ratio": 4.5}}
    }
  }
  `

test "a background's opacity may fall, while an opaque color changes shade" with scenarios {
  stdout = """
    color   from       to         distance  opacity
    active  #ffffff3d  #ffffff20      0.00   -11.38
    link    #5b97e0    #609ae1        1.02     0.00

    result  control  state   before  after  needs
    fixed   button   active   3.103  4.508  4.500
    fixed   label    link     4.366  4.529  4.500

    Failing combinations: 0 of 2 after the repair, 2 before

    """
  with_theme(dark_button, () => {
    expect run_command("repair theme.json --max-distance 5 --max-opacity 15")
      == CommandResult { stdout }
  })
}

const gray_hint = `
  {
    "colors": {"view": "#ffffff", "hint": "#606060c0"},
    "locked": ["view"],
    "controls": {"entry": {"hint": {"background": ["view"], "text": "hint", "ratio": 4.5}}}
  }
  `

test "one color may change both its shade and its opacity" with scenarios {
  stdout = """
    color  from       to         distance  opacity
    hint   #606060c0  #505050c7      5.78    +2.75

    result  control  state  before  after  needs
    fixed   entry    hint    3.592  4.542  4.500

    Failing combinations: 0 of 1 after the repair, 1 before

    """
  with_theme(gray_hint, () => {
    expect run_command("repair theme.json --max-distance 6 --max-opacity 9.81")
      == CommandResult { stdout }
  })
}
