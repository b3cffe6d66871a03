#!/usr/bin/env python3
# Has the built program repair a desktop theme in which 20 controls share each state.
from panels import panels, repair

_, once, seconds_once = repair(panels(False, 4.5), "--max-opacity", "25")
code, repeated, seconds = repair(panels(False, 4.5, copies=20), "--max-opacity", "25")
assert code == 0
assert repeated.split("\n\n")[0] == once.split("\n\n")[0], repeated
assert repeated.count("\nfixed ") == 20 * once.count("\nfixed ") > 0
assert "Failing combinations: 0 of 1920 after the repair" in repeated
assert seconds < 2 * seconds_once + 1, (seconds, seconds_once)
