#!/usr/bin/env python3
"""Killing the browser takes back no finished show, announced stunt, new season or record."""

from support.chromium import Browser
from support.playing import LANDED, crash, crash_during_a_third_stunt, open_with, pick_a_boast, record_at_the_finale

# ../slow/steady_play.py plays for a whole minute.
with Browser() as browser:
    crash_during_a_third_stunt(browser, seconds=6)

with Browser() as browser:
    open_with(browser, [LANDED])
    for label in ["Poster", "New season", "Start again"]:
        browser.click(label)

    browser.wait_for("document.querySelector('dialog') == null")
    pick_a_boast(browser)
    crash(browser)
    assert browser.texts("#bill h2") == ["Itchfield, show 1 of 3"] and len(browser.texts(".slip")) == 1
    assert record_at_the_finale(browser).endswith(" 320 crowns.")

# What a crash took comes back a moment after the page opens. A press in that moment can't replace it.
with Browser() as browser:
    open_with(browser, [LANDED])
    browser.click("Red shows a 6")
    browser.click("Announce it!")
    crash(browser, as_it_opens="""new MutationObserver((_, observer) => {
      const scrap = document.querySelector(".scrap")
      scrap?.click()
      if (scrap) observer.disconnect()
    }).observe(document, { subtree: true, childList: true })""")
    crash(browser)
    assert browser.texts("#present")
