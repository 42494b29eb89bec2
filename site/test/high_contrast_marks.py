#!/usr/bin/env python3
"""Every icon and small mark that shows in the page's own colors also shows in forced ones. Words
are left to the browser, but it paints out any mark that's only a background."""

from support.chromium import Browser
from support.looking import contrast, pixels, set_colors
from support.playing import FLOPPED, LANDED, open_with

WORDLESS = ":is(:empty, svg):not(svg *)"

# A ::before has no box that a script can ask for, so it's looked for in its element's.
FIND_MARKS = f"""(() => {{
  const screen = document.querySelector("dialog") ?? document.body
  return [...screen.querySelectorAll("*")].flatMap(it => {{
    const box = it.getBoundingClientRect(), before = getComputedStyle(it, "::before")
    const height = it.matches("{WORDLESS}") ? box.height : before.content != "none" && parseFloat(before.height)
    const name = it.parentElement.getAttribute("class") + " > " + it.cloneNode().outerHTML.slice(0, 60)
    return 1 <= height && height <= 32 && box.width >= 1 ? [{{ ...box.toJSON(), name }}] : []
  }})
}})()"""

HIDE_MARKS = f"""{{
  const sheet = new CSSStyleSheet()
  sheet.replaceSync("{WORDLESS}, ::before {{ opacity: 0 !important }}")
  document.adoptedStyleSheets.push(sheet)
}}"""


def plainness(browser, scheme):
    """Each mark's name, and its best contrast with what's behind it."""
    set_colors(browser, scheme)
    marks = browser.run(FIND_MARKS)
    with_marks = pixels(browser, marks)
    browser.run(HIDE_MARKS)
    without = pixels(browser, marks)
    browser.run("document.adoptedStyleSheets.pop()")
    return [(mark["name"], max(map(contrast, a, b))) for mark, a, b in zip(marks, with_marks, without)]


SCREENS = [
    ["Red shows a 6", "Red beats Blue"],
    ["Pedlar"],
    ["Close", "Announce it!", "Hop"],
    ["Accept the flop", "Poster"],
    ["Close"],
]

lost = set()
with Browser() as browser:
    set_colors(browser, None)
    open_with(browser, [FLOPPED, LANDED])
    for presses in SCREENS:
        for label in presses:
            browser.click(label)

        browser.wait_for("document.querySelector('.after-the-show[inert]') == null")
        ordinary = plainness(browser, None)
        assert any(ratio >= 2 for _, ratio in ordinary), f"no marks were found after {presses}"
        for scheme in ("dark", "light"):
            for (name, before), (_, after) in zip(ordinary, plainness(browser, scheme), strict=True):
                if before >= 2 > after:
                    lost.add(f"{scheme}: {name}")

assert not lost, "\n".join(["these can't be seen:", *sorted(lost)])
