#!/usr/bin/env python3
"""Checks in Chromium that a press anywhere on an enabled button that can be seen would reach it.

A page test can only try a few points. This asks the browser what's on top all over each control,
on every screen, with every number of plants on the bench, at many widths.
"""
import chromium

# The bench changes its layout after 704, and the close-up after 1088.
WINDOWS = [(width, 844) for width in [320, 340, 360, 390, 412, 460, 520, 600, 704, 705, 900, 1088, 1089, 1400]]
WINDOWS += [(568, 320), (740, 360)]

IN_PAGE = """
// With no timers, buds stay shut and toasts stay up, however long this takes.
setTimeout = () => 0

const nameOf = element =>
  element.ariaLabel ?? element.getAttribute("class") ?? element.textContent.slice(0, 30)

// Points all over a box, from just inside its edges, apart from those that its corners round off.
function* pointsOn(control) {
  const box = control.getBoundingClientRect(), corner = getComputedStyle(control).borderTopLeftRadius
  const radius = Math.min(corner.endsWith("%") ? Infinity : parseFloat(corner), box.width / 2, box.height / 2)
  const steps = size => {
    const gaps = Math.ceil(size / 9)
    return Array.from({ length: gaps + 1 }, (_, at) => 1.5 + (size - 3) * at / gaps)
  }
  const pastStraight = (at, size) => Math.max(0, radius - at, at - size + radius)
  for (const x of steps(box.width)) for (const y of steps(box.height)) {
    const out = Math.hypot(pastStraight(x, box.width), pastStraight(y, box.height))
    if (out <= Math.max(0, radius - 1.5)) yield [box.x + x, box.y + y]
  }
}

// A toast is solid, so what's under it can't be seen. Behind a dialog, nothing is enabled.
function coveredControls() {
  const controls = all(":is(button, input, select):enabled", document.querySelector("dialog") ?? document)
  if (controls.length == 0) throw Error("There's nothing to press")
  return controls.filter(it => it.checkVisibility()).flatMap(control => {
    control.scrollIntoView({ block: "center", behavior: "instant" })
    const cover = [...pointsOn(control)]
      .map(point => document.elementFromPoint(...point) ?? document.body)
      .find(top => !control.contains(top) && !top.closest(".toast"))
    return cover ? [`"${nameOf(control)}" is under <${cover.localName}> "${nameOf(cover)}"`] : []
  })
}
"""


def screens(browser):
    """Plays a game, and yields the name of each screen once it's showing."""
    press = browser.press
    yield "the first visit"
    press("Mabel as mother", "Albert as father")
    yield "the forecast"
    press("Sow", "Open them now")
    yield "a toast"
    press("Dismiss", "Set Mabel", "Set Albert", "Set Ivy")
    yield "an empty bench"
    for count, name in enumerate(["Alder", "Basil", "Mabel", "Albert", "Ivy"], 1):
        press(f"Keep {name}")
        yield f"choosing with {count} on the bench"

    press("Best carriers", "Go to the show")
    yield "the verdict"
    press("On to year 2")
    yield "crossing with 5 on the bench"
    for count in [4, 3, 2, 1]:
        press("Start over", "This garden again", "Mabel as mother", "Albert as father", "Sow", "Open them now")
        press("Keep Thimble", *[f"Set {name}" for name in ["Thimble", "Ivy", "Albert"][:4 - count]])
        press("Go to the show", "On to year 2")
        yield f"crossing with {count} on the bench"

    browser.resize(390, 844)
    press("Look at Mabel")
    yield "the close-up"
    press("Close", "Mabel as mother", "Mabel as father", "Sow")
    yield "the buds"
    press("Open them now", "Set Mabel", "Go to the show")
    yield "the warning"
    press("Show them anyway", "See how you did", "The head gardener's plan")
    yield "the ending"
    for button in ["Signals", "Album", "Start over"]:
        press(button)
        yield button


def faults_in(browser, address):
    browser.open(address)
    browser.run(IN_PAGE)
    widths = {}
    for screen in screens(browser):
        for width, height in WINDOWS:
            browser.resize(width, height)
            for fault in browser.run("settle().then(coveredControls)"):
                widths.setdefault(f"{screen}: {fault}", []).append(width)
    return [f"{fault}, at {where}" for fault, where in widths.items()]


chromium.check(faults_in)
