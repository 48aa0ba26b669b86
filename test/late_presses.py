#!/usr/bin/env python3
"""Checks in Chromium that once the buds are open, no move is within reach of where their button was.

presses.tests makes real presses there, but has time for only a few windows. This measures the page
at every fourth width, until it's so wide that the tray's toolbar no longer wraps.
"""
import chromium

WIDTHS = [*range(320, 800, 4), 900, 1088, 1089, 1400]

IN_PAGE = """
// With no timers, the buds stay shut.
setTimeout = () => 0

// A browser gives a touch to a button that's up to this many pixels away.
const reach = 16

function placeOf(element) {
  const box = element.getBoundingClientRect()
  return { left: box.left, right: box.right, top: box.top + scrollY, bottom: box.bottom + scrollY }
}

const spot = () => placeOf(all("button").find(it => it.textContent == "Open them now"))

// Choosing an order isn't a move.
const movesNear = spot => all("main button:enabled:not(.orders *)").filter(button => {
  const place = placeOf(button)
  return place.left < spot.right + reach && spot.left - reach < place.right &&
    place.top < spot.bottom + reach && spot.top - reach < place.bottom
}).map(button => button.ariaLabel ?? button.textContent)
"""


def faults_in(browser, address):
    def at_each_width(code):
        for width in WIDTHS:
            browser.resize(width, 844)
            yield width, browser.run(code(width))

    faults = []
    browser.open(address)
    browser.run(IN_PAGE)
    for is_touch in [False, True]:
        # Buttons are taller on a touch screen.
        browser.call("Emulation.setTouchEmulationEnabled", enabled=is_touch)
        browser.press("Start over", "This garden again", "Mabel as mother", "Albert as father", "Sow")
        spots = dict(at_each_width(lambda _: "spot()"))
        browser.press("Open them now")
        for width, moves in at_each_width(lambda width: f"movesNear({spots[width]})"):
            faults += [f"{move!r} is near the spot at {width}, with touch: {is_touch}" for move in moves]
    return faults


chromium.check(faults_in)
