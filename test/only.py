#!/usr/bin/env python3
# Has the built program repair one control of a large theme, by the judgment of model.py. The other
# states share its colors, and hundreds of them fail.
from judge import judge
from themes import disturbed_theme

theme = disturbed_theme(is_layered=False, group_count=1)
states = theme["controls"]["main"]
named = {name: states.pop(name) for name in list(states)[:40]}
theme["controls"] = {"other": states, "main": named}
for max_opacity in [0, 25]:
    unfixed = judge(theme, only="main", max_opacity=max_opacity)
    assert not unfixed, unfixed
