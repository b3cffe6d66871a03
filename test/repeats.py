#!/usr/bin/env python3
# Has the built program repair a desktop theme in which 20 controls share each state.
from program import run
from themes import panel_theme


def fixed_count(repair):
    return [row[0] for row in repair.combinations()].count("fixed")


once = run("repair", panel_theme(False, 4.5), "--max-opacity", "25")
repeated = run("repair", panel_theme(False, 4.5, copies=20), "--max-opacity", "25")
assert repeated.exit_code == 0
assert repeated.changed_colors() == once.changed_colors() != [], repeated.report
assert fixed_count(repeated) == 20 * fixed_count(once) > 0
assert repeated.verdict().startswith("Failing combinations: 0 of 1920 after the repair")
assert repeated.seconds < 2 * once.seconds + 1, (repeated.seconds, once.seconds)
