// Runs main with --only.
import json
import server/scenarios { CommandResult, read_file, run_command }
import ../main { desktop, with_theme }
import ../theme_file

const three_controls: Str = embed "../../examples/controls.json"

test "check --only lists and counts just that control" with scenarios {
  stdout = """
    result  control  state   text     background  ratio  needs
    FAIL    link     normal  #3584e4  #ffffff     3.768  4.500

    Failing combinations: 1 of 1

    """
  with_theme(three_controls, () => {
    expect run_command("check theme.json --only link") == CommandResult { exit_code: 1, stdout }
    expect run_command("check theme.json --only link --all")
      == CommandResult { exit_code: 1, stdout }
  })
}

test "check exits with 0 if the named control passes, though another fails" with scenarios {
  with_theme(desktop, () => {
    expect run_command("check theme.json --only menu")
      == CommandResult { stdout: "Failing combinations: 0 of 2\n" }
  })
}

test "check keeps the file's order, however the controls are named" with scenarios {
  stdout = """
    result  control  state   text     background  ratio  needs
    FAIL    link     normal  #3584e4  #ffffff     3.768  4.500
    FAIL    entry    empty   #999999  #ffffff     2.849  4.500

    Failing combinations: 2 of 2

    """
  with_theme(three_controls, () => {
    expect run_command("check theme.json --only entry --only link --only entry")
      == CommandResult { exit_code: 1, stdout }
    expect run_command("check theme.json --all --only link --only entry --only button")
      == run_command("check theme.json --all")
  })
}

test "a control can be named whatever it's called" with scenarios {
  name = each("", "-x", "--all", "a,b", " tool bar ", "é")
  with_theme(three_controls.replace(`"entry"`, json.quote(name)), () => {
    checked = run_command("check theme.json --only '{name}'")
    expect checked.exit_code == 1
      and checked.stdout.ends_with("4.500\n\nFailing combinations: 1 of 1\n")
  })
}

test "a name that isn't exactly a control's is refused" with scenarios {
  name = each("Link", "lin", "link ", "", "gray", "flat", "link,entry")
  stderr = "theme-contrast: --only: there's no control named \"{name}\"\n"
  with_theme(three_controls, () => {
    for command in ["check", "repair", "repair --out new.json"] {
      expect run_command("{command} theme.json --only button --only '{name}'")
        == CommandResult { exit_code: 2, stderr }
    }

    expect read_file("new.json") is none
  })
}

test "each unknown name is given once, whatever their order" with scenarios {
  stderr = "theme-contrast: --only: there's no control named \"menu\" or \"tab\"\n"
  with_theme(three_controls, () => {
    expect run_command("check theme.json --only tab --only link --only menu --only tab")
      == CommandResult { exit_code: 2, stderr }
  })
}

test "a mistake in a control that isn't named is still refused" with scenarios {
  (command, name) = (each("check", "repair"), each("button", "unknown"))
  stderr =
    `theme-contrast: theme.json: "controls.entry.empty": there's no color named "ghost"` + "\n"
  with_theme(three_controls.replace(`"text": "hint"`, `"text": "ghost"`), () => {
    expect run_command("{command} theme.json --only {name}")
      == CommandResult { exit_code: 2, stderr }
  })
}

test "repair --only fixes just that control, and saves the whole theme" with scenarios {
  stdout = """
    color  from     to       distance
    gray   #767676  #6d6d6d      3.11

    result  control  state   before  after  needs
    pass    button   flat     4.542  5.174  4.500
    fixed   button   raised   3.985  4.540  4.500

    Failing combinations: 0 of 2 after the repair, 1 before

    """
  all_checked = """
    result  control  state   text     background  ratio  needs
    pass    button   flat    #6d6d6d  #ffffff     5.174  4.500
    pass    button   raised  #6d6d6d  #f0f0f0     4.540  4.500
    FAIL    link     normal  #3584e4  #ffffff     3.768  4.500
    FAIL    entry    empty   #999999  #ffffff     2.849  4.500

    Failing combinations: 2 of 4

    """
  button_checked = """
    result  control  state   text     background  ratio  needs
    pass    button   flat    #6d6d6d  #ffffff     5.174  4.500
    pass    button   raised  #6d6d6d  #f0f0f0     4.540  4.500

    Failing combinations: 0 of 2

    """
  with_theme(three_controls, () => {
    expect run_command("repair theme.json --only button --out fixed.json")
      == CommandResult { stdout }
    expect read_file("fixed.json") is some(saved)
      and theme_file.decode(saved)
        == theme_file.decode(three_controls.replace("#767676", "#6d6d6d"))
    expect run_command("check fixed.json --all")
      == CommandResult { exit_code: 1, stdout: all_checked }
    expect run_command("check fixed.json --only button --all")
      == CommandResult { stdout: button_checked }
  })
}

test "a repair of several controls is reported in the file's order" with scenarios {
  stdout = """
    color  from     to       distance
    link   #3584e4  #3077ce      4.59

    result  control  state   before  after  needs
    fixed   link     normal   3.768  4.510  4.500
    FAIL    entry    empty    2.849  2.849  4.500

    control  state  why it still fails
    entry    empty  no shades within 25.00 fix it and spoil nothing else

    Failing combinations: 1 of 2 after the repair, 2 before

    """
  with_theme(three_controls, () => {
    expect run_command("repair theme.json --only entry --only link --only entry")
      == CommandResult { exit_code: 1, stdout }
  })
}

test "a named control may be fixed by opacity" with scenarios {
  stdout = """
    color  from       to         distance  opacity
    hint   #00000066  #00000089      0.00   +13.73

    result  control  state  before  after  needs
    fixed   entry    empty   2.849  4.542  4.500

    Failing combinations: 0 of 1 after the repair, 1 before

    """
  with_theme(three_controls, () => {
    expect run_command("repair theme.json --only entry --max-opacity 25")
      == CommandResult { stdout }
  })
}

test "fixing the button alone still doesn't ruin the menu" with scenarios {
  stdout = """
    color  from       to         distance
    menu   #181c24f0  #13161df0      2.58
    gray   #767676    #6d6d6d        3.11

    result  control  state   before  after  needs
    pass    button   flat     4.542  5.174  4.500
    fixed   button   raised   3.985  4.540  4.500

    Failing combinations: 0 of 2 after the repair, 1 before

    """
  with_theme(desktop, () => {
    expect run_command("repair theme.json --only button") == CommandResult { stdout }
  })
}

test "the button stays failing if its fix would spoil a menu that isn't named" with scenarios {
  stdout = """
    result  control  state   before  after  needs
    FAIL    button   raised   3.985  3.985  4.500

    control  state   why it still fails
    button   raised  no shades within 25.00 fix it and spoil nothing else

    Failing combinations: 1 of 2 after the repair, 1 before

    """
  menu_needs = each("3", "4.5")  // The menu passes the first, and fails the second.
  source = desktop
    .replace(`["window", "button"],` + "\n", `["window", "button", "menu"],`)
    .replace(`"ratio": 3`, "\"ratio\": {menu_needs}")
  with_theme(source, () => {
    expect run_command("repair theme.json --only button") == CommandResult { exit_code: 1, stdout }
  })
}

test "a repair of a control that passes changes no color" with scenarios {
  stdout = "Failing combinations: 0 of 2 after the repair, 0 before\n"
  with_theme(desktop, () => {
    expect run_command("repair theme.json --only menu") == CommandResult { stdout }
    expect run_command("repair theme.json --only menu --max-opacity 25 --out new.json")
      == CommandResult { stdout }
    expect read_file("new.json") is some(saved)
      and theme_file.decode(saved) == theme_file.decode(desktop)
  })
}

test "naming every control repairs and saves as naming none does" with scenarios {
  command = "repair theme.json --max-opacity {each(0, 25)}"
  with_theme(three_controls, () => {
    expect run_command("{command} --only link --only entry --only button --out named.json")
      == run_command("{command} --out whole.json")
    expect read_file("named.json") is some(saved) and read_file("whole.json") == saved
  })
}
