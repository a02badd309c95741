#!/usr/bin/env -S python3 -B
"""With forced colors on, the night's bar, dawn's charts and every other mark can be seen."""
import sys

from chromium import open_tab

# The page's frames say that it's `clock`, which only `play` moves on.
HAND_CLOCK = """
    clock = 0
    real_frame = requestAnimationFrame.bind(window)
    requestAnimationFrame = draw => real_frame(() => draw(clock))
"""

# WCAG asks this much contrast of a graphic.
PLAIN = 3

faults = []


def play(tab, seconds):
    tab.run(f"""(async () => {{
        for (let frame = 0; frame < {seconds * 4 + 4}; frame++) {{
            if (frame >= 2 && frame < {seconds * 4 + 2}) clock += 250
            await new Promise(real_frame)
        }}
    }})()""")


def force_colors(tab, scheme):
    features = {"forced-colors": "active", "prefers-color-scheme": scheme} if scheme else {}
    tab.call("Emulation.setEmulatedMedia", features=[{"name": k, "value": v} for k, v in features.items()])


def contrast(one, other):
    def brightness(color):
        shares = [part / 255 for part in color]
        red, green, blue = [s / 12.92 if s <= 0.04045 else ((s + 0.055) / 1.055) ** 2.4 for s in shares]
        return 0.2126 * red + 0.7152 * green + 0.0722 * blue + 0.05

    return max(brightness(one), brightness(other)) / min(brightness(one), brightness(other))


def select(tab, selector, within="document"):
    """A script for each match."""
    matches = f"{within}.querySelectorAll(`{selector}`)"
    return [f"{matches}[{i}]" for i in range(tab.run(matches + ".length"))]


def picture(tab, element):
    box = tab.run(f"{element}.getBoundingClientRect().toJSON()")
    return tab.pixels({"x": box["x"] - 1, "y": box["y"] - 1, "width": box["width"] + 2, "height": box["height"] + 2})


def plain_pixels(tab, element, least=PLAIN):
    """Where the element stands out from whatever it covers, and its colors there."""
    shown = picture(tab, element)
    tab.run(f"{element}.style.visibility = 'hidden'")
    hidden = picture(tab, element)
    tab.run(f"{element}.style.visibility = ''")
    return {
        (x, y): color
        for y, row in enumerate(shown) for x, color in enumerate(row)
        if contrast(color, hidden[y][x]) >= least
    }


def expect(what, found, wanted):
    if found != wanted:
        faults.append(f"{what}: found {found}, and wanted {wanted}")


def check_night(tab, scheme):
    rows = picture(tab, "document.querySelector('progress')")
    middle = rows[len(rows) // 2][1:-1]  # The picture's margin has the bar's outline.
    filled = sum(contrast(color, middle[len(middle) // 2]) >= PLAIN for color in middle)
    expect(f"{scheme}: fifths of the night's bar", round(5 * filled / len(middle), 1), 1.0)


def check_charts(tab, scheme):
    found = {}
    for row in select(tab, "figure li"):
        bars, dots = ([plain_pixels(tab, it) for it in select(tab, kind, row)] for kind in [".bar", ".dot"])
        found[tab.run(row + ".firstElementChild.textContent")] = (
            sum(len(bar) >= 10 for bar in bars), sum(len(dot) >= 10 for dot in dots))

    expect(f"{scheme}: bars and dots", found, {
        "Large": (1, 2), "Medium": (0, 0), "Small": (1, 2),
        "Attic": (1, 1), "Upstairs": (1, 2), "Downstairs": (1, 1),
    })


def check(tab, *checks):
    """Whatever shows without words has to stand out with forced colors too. Pictures keep their own."""
    force_colors(tab, None)
    marks = [
        mark for mark in select(tab, ":is(.panel, .slider) :empty:not(.thumbnail *)")
        if tab.run(f"{mark}.checkVisibility()") and plain_pixels(tab, mark, least=1.1)
    ]
    assert marks
    for scheme in ["light", "dark"]:
        force_colors(tab, scheme)
        lost = {tab.run(f"{mark}.getAttribute('class') ?? {mark}.localName") for mark in marks if not plain_pixels(tab, mark)}
        expect(f"{scheme}: marks that don't stand out", sorted(lost), [])
        for one in checks:
            one(tab, scheme)


with open_tab() as tab:
    tab.call("Emulation.setDeviceMetricsOverride", width=1280, height=800, deviceScaleFactor=1, mobile=False)
    tab.call("Page.addScriptToEvaluateOnNewDocument", source=HAND_CLOCK)
    tab.visit("/?night=1")
    tab.click("Lights out")
    for seconds, furnishing in [(10, "stove"), (2, "alarm clock"), (3, "curtains"), (5, "top hat")]:
        play(tab, seconds)
        tab.click(furnishing)

    expect("the night's time", tab.run("document.querySelector('progress').value"), 20_000)
    tab.click("cat")
    check(tab, check_night)
    tab.click("Pause")
    tab.click("Skip to dawn")
    tab.wait_for("document.querySelector('figure')")
    check(tab, check_charts)

    # A week's dusk, with one candle out.
    for label in ["Another night", "Stay a week", "Lights out", "Pause", "Skip to dawn", "Next night"]:
        tab.click(label)

    tab.wait_for("document.querySelector('.steps')")
    check(tab)

sys.exit("\n".join(faults) or None)
