#!/usr/bin/env python3
"""More races than the gate has time for. Run `stet build`, and then this with SITE=site/tmp/site."""

import pathlib
import sys

sys.path.insert(0, str(pathlib.Path(__file__).parent.parent / "test"))
import large_file
import two_tabs

two_tabs.check(two_tabs.EVERY_PAIR)
for tenths in range(20):
    large_file.a_day_is_kept(tenths / 10)
