#!/usr/bin/env python3
"""With forced colors, the lamps, the map's key and the Sound button can all be seen."""

import itertools

from support.chromium import Browser
from support.looking import boxes, contrast, pixels, set_colors
from support.playing import FLOPPED, LANDED, open_with

GOLD, GREEN = (0xFF, 0xD9, 0x70), (0x23, 0x86, 0x7D)


def inked(cutting, background):
    """Which pixels stand out, whatever their color."""
    return {at for at, color in enumerate(cutting) if contrast(color, background) >= 3}


def check_the_lamps(browser, background):
    lamps = [inked(lamp, background) for lamp in pixels(browser, boxes(browser, ".lamp"))]
    assert len(lamps) == 12 and all(len(lamp) >= 15 for lamp in lamps), [len(lamp) for lamp in lamps]
    for one, other in itertools.combinations(lamps[:3], 2):
        assert len(one ^ other) >= 25, "two of Itchfield's lamps have the same shape"


def check_the_key(browser):
    (dots,) = pixels(browser, boxes(browser, ".ledger svg"))
    honest, savable = pixels(browser, boxes(browser, ".tally .figure"))
    assert GOLD in dots and honest.count(GOLD) >= 64
    assert GREEN in dots and savable.count(GREEN) >= 64


def check_the_sound_button(browser, background):
    # A button's left end has its outline alone.
    outlines = [{**box, "width": 8} for box in boxes(browser, ".tools button")]
    for parts in (outlines, boxes(browser, ".tools svg")):
        *others, sound = [max(contrast(color, background) for color in part) for part in pixels(browser, parts)]
        assert sound >= 0.9 * min(others), (sound, others)


with Browser() as browser:
    open_with(browser, [FLOPPED, LANDED])
    browser.click("Red shows a 6")
    for scheme, background in [("dark", (0, 0, 0)), ("light", (255, 255, 255))]:
        set_colors(browser, scheme)
        check_the_lamps(browser, background)
        check_the_key(browser)
        for _ in ("on", "off"):
            check_the_sound_button(browser, background)
            browser.click("Sound")
