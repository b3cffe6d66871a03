#!/usr/bin/env python3
# Has the built program repair themes with --max-opacity, by the judgment of model.py.
from judge import judge
from themes import desktop_theme, disturbed_theme

for is_dark in [False, True]:
    assert len(judge(desktop_theme(is_dark))) >= 18
    unfixed = judge(desktop_theme(is_dark), max_opacity=25, max_seconds=5)
    assert not unfixed, unfixed

# Shades alone repair all of this one, so more freedom mustn't repair less.
unfixed = judge(disturbed_theme(is_layered=False, group_count=1), max_opacity=25)
assert not unfixed, unfixed
