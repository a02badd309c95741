#!/usr/bin/env -S python3 -B
"""A night's link that the browser won't copy is shown instead, until the next night."""
from chromium import open_tab

REFUSE_TO_COPY = """
    navigator.clipboard.writeText = () => Promise.reject(new DOMException('refused', 'NotAllowedError'))
"""


def expect_texts(tab, selector, wanted):
    found = tab.run(f"[...document.querySelectorAll('{selector}')].map(it => it.textContent)")
    assert found == wanted, f"{selector}: found {found}, and wanted {wanted}"


def skip_the_night(tab):
    for label in ["Lights out", "Pause", "Skip to dawn"]:
        tab.click(label)
    tab.wait_for("document.querySelector('.ledger')")


with open_tab() as tab:
    tab.call("Page.addScriptToEvaluateOnNewDocument", source=REFUSE_TO_COPY)
    tab.visit("/?night=007")
    expect_texts(tab, ".eyebrow", ["Night no. 7"])
    skip_the_night(tab)
    tab.click("Dare a friend")
    tab.wait_for("document.querySelector('.link, [data-kind]')")
    expect_texts(tab, ".link", [f"Send them this link: {tab.origin}/?night=7"])

    # There's no notice that it was copied.
    expect_texts(tab, "[data-kind]", [])

    tab.click("Another night")
    skip_the_night(tab)
    expect_texts(tab, ".link", [])
