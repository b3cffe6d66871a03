// Runs main on a theme whose fixes rule each other out.
import server/scenarios { CommandResult, run_command }
import ../main { with_theme }
import ../samples { rival_grays_file }

test "the first fix in the file wins, and its rival's copy gets the same reason" with scenarios {
  stdout = """
    color  from     to       distance
    light  #999999  #949494      1.65

    result  control  state     before  after  needs
    fixed   hint     normal     2.849  3.033  3.000
    FAIL    menu     disabled   2.816  2.816  3.000
    pass    badge    normal     2.616  2.457  2.400
    FAIL    tab      disabled   2.816  2.816  3.000

    control  state     why it still fails
    menu     disabled  it can be fixed, but only in place of another fix
    tab      disabled  it can be fixed, but only in place of another fix

    Failing combinations: 2 of 4 after the repair, 3 before

    """
  with_theme(rival_grays_file([:hint, :menu, :badge, :tab]), () => {
    expect run_command("repair theme.json --max-distance 5")
      == CommandResult { exit_code: 1, stdout }
  })
}

test "a fix that's put first wins, and its copy is fixed too" with scenarios {
  stdout = """
    color  from     to       distance
    dark   #555555  #5a5a5a      1.81

    result  control  state     before  after  needs
    fixed   menu     disabled   2.816  3.044  3.000
    FAIL    hint     normal     2.849  2.849  3.000
    pass    badge    normal     2.616  2.420  2.400
    fixed   tab      disabled   2.816  3.044  3.000

    control  state   why it still fails
    hint     normal  it can be fixed, but only in place of another fix

    Failing combinations: 1 of 4 after the repair, 3 before

    """
  with_theme(rival_grays_file([:menu, :hint, :badge, :tab]), () => {
    expect run_command("repair theme.json --max-distance 5")
      == CommandResult { exit_code: 1, stdout }
  })
}
