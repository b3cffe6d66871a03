#!/usr/bin/env python3
# Has the built program repair one control of a large theme, by the judgment of model.py. The other
# states share its colors, and hundreds of them fail.
from model import disturbed_theme, judge

colors, locked, states = disturbed_theme(is_layered=False, group_count=1)
named = {name: states.pop(name) for name in list(states)[:40]}
for max_opacity in [0, 25]:
    unfixed = judge(colors, locked, named, max_opacity=max_opacity, other_states=states)
    assert not unfixed, unfixed
