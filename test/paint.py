#!/usr/bin/env python3
"""Checks in Chromium that every organ is outlined, and painted the color that it's called.

A page test can't read an SVG's pixels, so this drives the built site itself. It pulls each picture
apart, so that no organ lies over another, and reads each one's color from a screenshot.
"""
import colorsys

import chromium

# What each name means, whatever the style sheets say: a range of hues in degrees, and one of
# lightness in percent. No color fits two of the petals' names.
COLORS = {
    "ivory": ((30, 60), (80, 95)),
    "blush": ((325, 355), (62, 85)),
    "crimson": ((335, 359), (28, 48)),
    "primrose": ((42, 60), (64, 80)),
    "gold": ((30, 50), (44, 58)),
    "coral": ((2, 22), (50, 70)),
    "sky": ((195, 230), (60, 82)),
    "indigo": ((232, 260), (40, 58)),
    "plum": ((288, 320), (30, 46)),
    "dusk": ((265, 300), (47, 62)),
    "sepal": ((95, 140), (25, 40)),
    "stamen": ((32, 55), (52, 80)),
    "carpel": ((148, 178), (50, 70)),
}

# Each of these reaches of A, B and C has one organ in all seven rings.
UNIFORM_FLOWERS = {"sepal": (0, 0, 0), "petal": (7, 7, 0), "stamen": (0, 7, 7), "carpel": (0, 0, 7)}

WINDOW = (1280, 1200)

IN_PAGE = """
async function choose(selector, value) {
  const field = document.querySelector(selector)
  field.value = value
  for (const type of ["input", "change"]) field.dispatchEvent(new Event(type, { bubbles: true }))
  await settle()
}

// Stands each organ upright in a cell of its own picture, and hides what's meant to lie over it.
async function pullApart(pictures) {
  for (const cover of all(".shade, .contender, .tag, .rosette, .toasts")) cover.style.opacity = 0
  for (const picture of all(pictures)) {
    const organs = all(".organ", picture), frame = picture.viewBox.baseVal
    const across = Math.ceil(Math.sqrt(organs.length)), cell = frame.width / across
    organs.forEach((organ, at) => {
      const box = organ.getBBox()
      organ.style.transform =
        `translate(${frame.x + cell * (at % across)}px, ${frame.y + cell * Math.floor(at / across)}px)
        scale(${0.9 * cell / box.width}, ${0.9 * cell / box.height}) translate(${-box.x}px, ${-box.y}px)`
    })
  }
  await settle()
}

// Describes each organ. Its `rgb` is the median of the pixels that are well inside its outline.
async function measure(pictures, png) {
  const shot = await createImageBitmap(new Blob([Uint8Array.from(atob(png), c => c.charCodeAt(0))]))
  const canvas = new OffscreenCanvas(shot.width, shot.height).getContext("2d")
  canvas.drawImage(shot, 0, 0)
  const pixels = canvas.getImageData(0, 0, shot.width, shot.height).data
  canvas.lineWidth = 6
  const named = (element, pattern) => element.getAttribute("class").match(pattern)?.[1]

  return all(pictures).flatMap(picture => all(".organ", picture).map(organ => {
    const outline = new Path2D(organ.getAttribute("d")), box = organ.getBBox(), inside = []
    const toScreen = new DOMMatrix().scale(devicePixelRatio).multiply(organ.getScreenCTM())
    for (let row = 0.5; row < 24; row++) for (let column = 0.5; column < 24; column++) {
      const point = new DOMPoint(box.x + box.width * column / 24, box.y + box.height * row / 24)
      if (!canvas.isPointInPath(outline, point.x, point.y)) continue
      if (canvas.isPointInStroke(outline, point.x, point.y)) continue
      const { x, y } = point.matrixTransform(toScreen)
      inside.push(4 * (Math.floor(y) * shot.width + Math.floor(x)))
    }

    const style = getComputedStyle(organ)
    const median = channel =>
      inside.map(at => pixels[at + channel]).sort((a, b) => a - b)[inside.length >> 1]
    return {
      kind: named(organ, /(sepal|petal|stamen|carpel)/),
      ring: named(organ.parentNode, /ring-(\\d)/),
      hue: named(picture, /tint-(\\w+)/),
      fill: style.fill,
      outline: style.stroke.match(/^rgb\\((.*)\\)/)?.[1].split(",").map(Number),
      outline_strength: style.strokeOpacity * parseFloat(style.strokeWidth),
      shadow: all(".shade", organ.parentNode).map(it => getComputedStyle(it).fill)[0],
      rgb: [0, 1, 2].map(median),
    }
  }))
}
"""


def looks_like(name, rgb):
    hue, lightness, saturation = colorsys.rgb_to_hls(*(value / 255 for value in rgb))
    (first, last), (darkest, lightest) = COLORS[name]
    return first <= 360 * hue <= last and darkest <= 100 * lightness < lightest and saturation > 0.2


def organs_in(browser, pictures):
    browser.run(f"pullApart({pictures!r})")
    png = browser.call("Page.captureScreenshot", optimizeForSpeed=True)["data"]
    return browser.run(f"measure({pictures!r}, {png!r})")


def organs_on_the_page(browser):
    """Yields each place's name and the organs that it draws."""
    browser.run("press('Signals')")
    hues = browser.run("all('option', document.querySelector('select')).map(it => it.value)")
    assert sorted(hues + ["sepal", "stamen", "carpel"]) == sorted(COLORS), "COLORS is out of date"
    for kind, reaches in UNIFORM_FLOWERS.items():
        for letter, reach in zip("ABC", reaches):
            browser.run(f"choose('[aria-label=\"Reach of {letter}\"]', {reach})")
        for hue in hues:
            browser.run(f"choose('select', {hue!r})")
            organs = organs_in(browser, "figure .bloom, .specimen")
            drawn = {(it["kind"], it["ring"], it["hue"]) for it in organs if "ring" in it}
            assert drawn == {(kind, ring, hue) for ring in "1234567"}, f"Signals shows {drawn}"
            yield "Signals", organs

    # The other pictures are too small to read a pollen stalk's color from otherwise.
    browser.resize(*WINDOW, magnified=3)
    for buttons, pictures in [
        (["Glasshouse"], ".bench .bloom"),
        (["Look at Ivy"], ".close-up :is(.bloom, .specimen)"),
        (["Mabel as mother", "Ivy as father"], ".prospects .bloom"),
        (["Sow", "Open them now"], ".tray .bloom"),
        (["Go to the show"], ".verdict .bloom"),
        (["On to year 2", "Album"], ".album li:not(.missing) .bloom"),
    ]:
        for button in buttons:
            browser.run(f"press({button!r})")
        yield pictures, organs_in(browser, pictures)


def fault_in(organ, color):
    if organ["fill"] != f'url("#paint-{color}")':
        return f"is filled with {organ['fill']}"
    if not looks_like(color, organ["rgb"]):
        return f"comes out as rgb{tuple(organ['rgb'])}"

    # Without a darker outline, organs of one kind run together and can't be counted.
    has_outline = "outline" in organ and organ["outline_strength"] >= 0.5
    if not has_outline or sum(organ["outline"]) > 0.9 * sum(organ["rgb"]):
        return "has no outline that shows"
    if "shadow" in organ and organ["shadow"] != f'url("#shade-{organ["hue"]}")':
        return f"casts its shadow in {organ['shadow']}"
    return None


def faults_in(browser, address):
    browser.resize(*WINDOW)
    browser.open(address)
    browser.run(IN_PAGE)
    faults = {}
    for place, organs in organs_on_the_page(browser):
        assert organs, f"{place} has no organs"
        for organ in organs:
            color = organ["hue"] if organ["kind"] == "petal" else organ["kind"]
            if fault := fault_in(organ, color):
                faults.setdefault(f"{place}: a {organ['kind']} ({color})", fault)
    return [f"{organ} {fault}" for organ, fault in faults.items()]


chromium.check(faults_in)
