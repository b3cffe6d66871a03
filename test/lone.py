#!/usr/bin/env python3
# Has the built program fix one control of a desktop theme whose panels stack deep.
from program import run
from themes import panel_theme

REPORT = """\
color  from       to         distance  opacity
{}

{}

Failing combinations: 0 of 1 after the repair, 1 before
"""


def fix(theme, control):
    repair = run("repair", theme, "--max-opacity", "25", "--only", control)
    assert repair.exit_code == 0, repair.report
    assert repair.seconds < 5, repair.seconds
    return repair


def size_of_change(repair):
    rows = repair.changed_colors()
    return round(sum(1 + sum(abs(float(cell)) for cell in row[3:]) for row in rows), 2)


repair = fix(panel_theme(False, 4.5), "nested0-off-t4")
assert repair.report == REPORT.format(
    "t3     #00000072  #00000079      0.00    +2.75\n"
    "t4     #0000005c  #0000006c      0.00    +6.28",
    "result  control         state  before  after  needs\n"
    "fixed   nested0-off-t4  s       2.513  3.032  3.000",
), repair.report

repair = fix(panel_theme(True, 4.5), "card0-accent3-on2")
assert repair.report == REPORT.format(
    "on2    #00000080  #000000a4      0.00   +14.12",
    "result  control            state  before  after  needs\n"
    "fixed   card0-accent3-on2  s       3.147  4.553  4.500",
), repair.report

# Moving accent3 by 16.08 points and on2 by 24.71 would do.
repair = fix(panel_theme(True, 7), "page0-accent3-on2")
assert size_of_change(repair) <= 42.79, repair.report
