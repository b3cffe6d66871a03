#!/usr/bin/env python3
# Repairs a theme whose overlays and translucent texts tie all of its colors together. It takes over
# a minute, so the gate doesn't run it. Run it in an empty folder, with the program in $PROGRAM.
import os
import sys

sys.path.insert(0, os.path.join(os.path.dirname(__file__), "..", "test"))
from judge import judge
from themes import disturbed_theme

# Of its 723 failures, one is beyond the search's limit on work, and the report has to say that.
unfixed = judge(disturbed_theme(is_layered=True, group_count=1))
assert list(unfixed.values()) == ["the search gave up, so a fix may exist"], unfixed
