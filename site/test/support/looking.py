"""What the page looks like, pixel by pixel."""

import json


def set_colors(browser, forced_scheme):
    """Forces the colors of the "dark" or the "light" scheme, or with None leaves the page's own."""
    features = {
        "forced-colors": "active" if forced_scheme else "none",
        "prefers-color-scheme": forced_scheme or "light",
        "prefers-reduced-motion": "reduce",
    }
    browser.send("Emulation.setEmulatedMedia", features=[{"name": k, "value": v} for k, v in features.items()])


def boxes(browser, selector):
    return browser.run(
        f"[...document.querySelectorAll({json.dumps(selector)})].map(it => it.getBoundingClientRect().toJSON())"
    )


def pixels(browser, boxes):
    """A list of (red, green, blue) for each box, as it's on the screen now."""
    picture = browser.send("Page.captureScreenshot")["data"]
    cuttings = browser.run(f"""(async () => {{
      const bytes = Uint8Array.from(atob("{picture}"), letter => letter.charCodeAt(0))
      const bitmap = await createImageBitmap(new Blob([bytes]))
      const pen = new OffscreenCanvas(bitmap.width, bitmap.height).getContext("2d")
      pen.drawImage(bitmap, 0, 0)
      return {json.dumps(boxes)}.map(box =>
        [...pen.getImageData(...[box.x, box.y, box.width, box.height].map(Math.round)).data])
    }})()""")
    return [[tuple(data[at : at + 3]) for at in range(0, len(data), 4)] for data in cuttings]


def contrast(one, other):
    """WCAG's ratio, from 1 to 21."""
    darker, lighter = sorted([luminance(one), luminance(other)])
    return (lighter + 0.05) / (darker + 0.05)


def luminance(color):
    linear = [c / 255 / 12.92 if c <= 10 else ((c / 255 + 0.055) / 1.055) ** 2.4 for c in color]
    return 0.2126 * linear[0] + 0.7152 * linear[1] + 0.0722 * linear[2]
