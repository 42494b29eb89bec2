"""Seasons to start from, and a player who sees only the page."""

import json
import time

from .chromium import becomes_true

ALL_ODD = {"boast": "all_odd"}
BOASTS = [
    {"boast": {"shows": ["red", 6]}},
    {"boast": {"beats": ["red", "blue"]}},
    {"boast": {"matches": ["red", "blue"]}},
    {"boast": "all_different"},
    {"boast": {"alike": 4}},
    ALL_ODD,
]

# "All five are odd!" is 1 in 32, and pays 320 crowns.
OFFER = {
    "stunt": {"clauses": [{"terms": [{**ALL_ODD, "is_denied": False}]}], "tries": "once"},
    "ways": 7776 * 7776 // 32,
}
LANDED = {"offer": OFFER, "first": {"faces": [1, 3, 5, 3, 1]}}
FLOPPED = {"offer": OFFER, "first": {"faces": [2, 3, 5, 3, 1]}}


def open_with(browser, shows):
    """Opens a season that an earlier page saved after these shows. Its first throws are known:
    1 4 6 5 1, then 1 2 2 5 3, then 2 3 1 3 2."""
    season = {
        "seed": 2027,
        "hand": {"scraps": BOASTS + ["deny", "twice_in_a_row"], "bill": []},
        "may_redraw": True,  # The free swap.
        "sleeve": ["hop", "somersault"],
        "shows": shows,
        "phase": "composing",
    }
    browser.open()
    browser.run(f"localStorage.season = {json.dumps(json.dumps(season))}")
    browser.open()


def pick_a_boast(browser):
    browser.click(browser.texts(".scrap .phrase")[0])


def perform(browser):
    browser.click("Announce it!")
    browser.click("Take a bow!", "Accept the flop")


def go_on(browser):
    if browser.texts("#lesson-prompt")[0].startswith("Your sleeve is full"):
        browser.click("Skip the lessons")
    else:
        browser.click("Learn " + browser.texts(".choices b")[0])


def record_at_the_finale(browser):
    """Plays the season out, since the record is shown only then. A boast has to be on the bill."""
    perform(browser)
    while not browser.texts(".summary"):
        go_on(browser)
        pick_a_boast(browser)
        perform(browser)

    return " ".join(browser.texts(".record"))


def on_show(browser):
    """The tour, the purse, the dice, the bill, the hand and the sleeve."""
    words = browser.texts(".stop, #stage .purse, #bill, .scrap, #sleeve .cards")
    return words + browser.run("[...document.querySelectorAll('.lamp, .performer')].map(it => it.ariaLabel)")


def crash(browser, as_it_opens=""):
    """Kills the browser two seconds from now, and expects the page to open as it was."""
    time.sleep(2)
    before = on_show(browser)
    browser.kill()
    browser.start()
    browser.send("Page.addScriptToEvaluateOnNewDocument", source=as_it_opens)
    browser.open()
    assert becomes_true(lambda: on_show(browser) == before, 10), (before, on_show(browser))


def crash_during_a_third_stunt(browser, seconds):
    """Plays steadily for about this long first."""
    open_with(browser, [])
    for show in range(3):
        for _ in range(seconds // 3):
            for _ in range(2):
                pick_a_boast(browser)
                time.sleep(0.5)

        if show < 2:
            pick_a_boast(browser)
            perform(browser)
            go_on(browser)

    pick_a_boast(browser)
    browser.click("Announce it!")
    crash(browser)
    assert browser.texts("#bill h2") == ["Itchfield, show 3 of 3"] and browser.texts("#present")
    assert on_show(browser)[-5:] == ["Red, 2", "Blue, 3", "Gold, 1", "Green, 3", "Violet, 2"]
