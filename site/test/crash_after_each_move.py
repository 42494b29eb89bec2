#!/usr/bin/env python3
"""Whatever the last move was, and however the page was left, it's there after a crash."""

from support.chromium import Browser
from support.playing import LANDED, crash, on_show, open_with

# These are the presses that make each kind of move.
MOVES = [
    ["Red beats Blue", "Red shows a 6"],
    ["Swap unused scraps"],
    ["Clear", "Red shows a 6"],
    ["Pedlar", "Buy a fourth pocket for 100 crowns", "Close"],
    ["Announce it!"],
    ["Hop", "Red, 1"],
    ["Take back"],
    ["Accept the flop"],
    ["Learn Seesaw"],
]

with Browser() as browser:
    open_with(browser, [LANDED])
    for presses in MOVES:
        before = on_show(browser)
        for label in presses:
            browser.click(label)

        assert on_show(browser) != before, f"{presses} did nothing"
        crash(browser)

    # A reload can come before the page has finished with a move.
    browser.run("document.querySelector('.scrap').click(); location.reload()")
    crash(browser)
    assert len(browser.texts(".slip")) == 1
