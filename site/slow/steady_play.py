#!/usr/bin/env python3
"""The longer a page goes on saving, the longer Chromium leaves its saves off the disk.

    stet build && SITE=site/tmp/site site/slow/steady_play.py
"""

import pathlib
import sys

sys.path.insert(0, str(pathlib.Path(__file__).parent.parent / "test"))

from support.chromium import Browser
from support.playing import crash_during_a_third_stunt

with Browser() as browser:
    crash_during_a_third_stunt(browser, seconds=60)
