// These tests run the real main, with the real C library, on a simulated machine. This file has
// a plain check and a plain repair, and commands/ has a file for each further topic.
import server/scenarios { CommandResult, run_command, start_command, write_file }

pub const desktop: Str = embed "../examples/desktop.json"

// Runs the scene on a machine that has this theme in theme.json.
pub fn with_theme(source: Str, scene: fn()) {
  scenarios.run(main, autostart: false, files: [("theme.json", source)], scene)
}

test "check lists the failures" with scenarios {
  stdout = """
    result  control  state   text     background  ratio  needs
    FAIL    button   raised  #767676  #f0f0f0     3.985  4.500

    Failing combinations: 1 of 4

    """
  with_theme(desktop, () => {
    expect run_command("check theme.json") == CommandResult { exit_code: 1, stdout }
  })
}

test "check --all lists every combination" with scenarios {
  stdout = """
    result  control  state     text     background   ratio  needs
    pass    button   flat      #767676  #ffffff      4.542  4.500
    FAIL    button   raised    #767676  #f0f0f0      3.985  4.500
    pass    menu     normal    #ffffff  #262931     14.543  7.000
    pass    menu     disabled  #767676  #262931      3.201  3.000

    Failing combinations: 1 of 4

    """
  with_theme(desktop, () => {
    expect run_command("check theme.json --all") == CommandResult { exit_code: 1, stdout }
  })
}

test "a theme that passes exits with 0" with scenarios {
  with_theme(desktop.replace("4.5", "3"), () => {
    expect run_command("check theme.json")
      == CommandResult { stdout: "Failing combinations: 0 of 4\n" }
  })
}

test "a ratio of 4.49999985 fails, and isn't printed as 4.500" with scenarios {
  with_theme(desktop.replace("#767676", "#9a6c5a"), () => {
    stdout = run_command("check theme.json").stdout
    expect stdout.contains("FAIL    button   flat    #9a6c5a  #ffffff     4.499  4.500")
  })
}

const near_thresholds = `
  {
    "colors": {
      "paper": "#ffffff", "ink": "#000000", "brown": "#9a6c5a", "violet": "#7c7290",
      "gray": "#404040", "scrim": "#00000080"
    },
    "controls": {"label": {
      "strong": {"background": ["paper"], "text": "ink", "ratio": 21},
      "under": {"background": ["paper"], "text": "brown", "ratio": 4.5},
      "over": {"background": ["paper"], "text": "violet", "ratio": 4.5},
      "dimmed": {"background": ["paper"], "text": "gray", "overlay": ["scrim"], "ratio": 4.5}
    }}
  }
  `

test "a ratio passes from its threshold up, and an overlay lowers it" with scenarios {
  stdout = """
    result  control  state   text     background   ratio   needs
    pass    label    strong  #000000  #ffffff     21.000  21.000
    FAIL    label    under   #9a6c5a  #ffffff      4.499   4.500
    pass    label    over    #7c7290  #ffffff      4.500   4.500
    FAIL    label    dimmed  #202020  #7f7f7f      4.069   4.500

    Failing combinations: 2 of 4

    """
  with_theme(near_thresholds, () => {
    expect run_command("check theme.json --all") == CommandResult { exit_code: 1, stdout }
  })
}

test "a name can't send control characters to the terminal" with scenarios {
  with_theme(desktop.replace("raised", `\u001b[2J`), () => {
    expect run_command("check theme.json").stdout.contains("FAIL    button   \u{fffd}[2J")
  })
}

test "a theme that can't be read exits with 2" with scenarios {
  with_theme(desktop, () => {
    expect run_command("check x")
      == CommandResult { exit_code: 2, stderr: "theme-contrast: x: no such file or folder\n" }

    write_file("x", "")
    expect run_command("check x")
      == CommandResult { exit_code: 2, stderr: "theme-contrast: x: must be JSON, but is empty\n" }
  })
}

const glass_panel = `
  {
    "colors": {"glass": "#fffffffe", "ink": "#000000"},
    "controls": {"panel": {"normal": {"background": ["glass"], "text": "ink", "ratio": 4.5}}}
  }
  `

test "a bottom layer that's only nearly opaque is refused" with scenarios {
  stderr = `theme-contrast: theme.json: "controls.panel.normal": `
    + `the bottom layer, "glass", must be opaque`
    + "\n"
  with_theme(glass_panel, () => {
    expect run_command("check theme.json") == CommandResult { exit_code: 2, stderr }
  })
}

test "a reader that goes away ends the tool with 141" with scenarios {
  with_theme(desktop, () => {
    process = start_command("check theme.json")
    process.close_output()
    expect process.wait_for_exit(1m) == 141
  })
}

test "repair fixes the button without ruining the menu" with scenarios {
  stdout = """
    color  from       to         distance
    menu   #181c24f0  #13161df0      2.58
    gray   #767676    #6d6d6d        3.11

    result  control  state     before   after  needs
    pass    button   flat       4.542   5.174  4.500
    fixed   button   raised     3.985   4.540  4.500
    pass    menu     normal    14.543  15.550  7.000
    pass    menu     disabled   3.201   3.005  3.000

    Failing combinations: 0 of 4 after the repair, 1 before

    """
  with_theme(desktop, () => {
    expect run_command("repair theme.json") == CommandResult { stdout }
  })
}

test "repair says what it can't fix, and exits with 1" with scenarios {
  stdout = """
    result  control  state   before  after  needs
    FAIL    button   raised   3.985  3.985  4.500

    control  state   why it still fails
    button   raised  no shades within 3.10 fix it and spoil nothing else

    Failing combinations: 1 of 4 after the repair, 1 before

    """
  with_theme(desktop, () => {
    expect run_command("repair theme.json --max-distance 3.1")
      == CommandResult { exit_code: 1, stdout }
    expect run_command("repair theme.json --max-distance 3.11").exit_code == 0
    expect run_command("repair theme.json --max-distance -1").exit_code == 2
  })
}
