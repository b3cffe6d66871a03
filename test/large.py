#!/usr/bin/env python3
# Has the built program check and fully repair two large themes, by the judgment of model.py.
from judge import judge
from themes import disturbed_theme

unfixed = judge(disturbed_theme(is_layered=False, group_count=1))
assert not unfixed, unfixed

# slow/tangled.py tries this one with a single group, which is too much for the search.
unfixed = judge(disturbed_theme(is_layered=True, group_count=11))
assert not unfixed, unfixed
