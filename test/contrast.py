#!/usr/bin/env python3
"""Looks at the page with forced colors, which a page test can't turn on."""
import itertools

import chromium

# WCAG asks for 3 in a picture, and for this in text.
LEAST_CONTRAST = 4.5

# Gives each strip's and each wall's best contrast with the floor, along a line across its middle.
MEASURE = """async png => {
  const bytes = Uint8Array.from(atob(png), it => it.charCodeAt(0))
  const picture = await createImageBitmap(new Blob([bytes]))
  const pen = new OffscreenCanvas(picture.width, picture.height).getContext('2d')
  pen.drawImage(picture, 0, 0)
  const luminance = (x, y) => [0.2126, 0.7152, 0.0722].reduce((sum, weight, channel) =>
    sum + weight * (pen.getImageData(x, y, 1, 1).data[channel] / 255) ** 2.2, 0.05)
  const boxes = it => [...document.querySelectorAll(it)].map(it => it.getBoundingClientRect())
  const [inside] = boxes('.carcass'), [bare] = [...boxes('.compartment'), inside]
  const floor = luminance(bare.left + 5, bare.top + 5)
  const across = (x, y, isUpright) => Math.max(...[-1, 0, 1]
    .map(step => isUpright ? luminance(x + step, y) : luminance(x, y + step))
    .map(it => Math.max(it / floor, floor / it)))
  const [middleX, middleY] = [inside.x + inside.width / 2, inside.y + inside.height / 2]
  return {
    strip: boxes('#floor .strip')
      .map(it => across(it.x + it.width / 2, it.y + it.height / 2, it.height > it.width)),
    wall: [
      across(inside.left - 8, middleY, true), across(inside.right + 8, middleY, true),
      across(middleX, inside.top - 8, false), across(middleX, inside.bottom + 8, false),
    ],
  }
}"""


def faults_in(tab, name, strips):
    for scheme in ["light", "dark"]:
        features = {"forced-colors": "active", "prefers-color-scheme": scheme}
        features = [{"name": name, "value": value} for name, value in features.items()]
        tab.call("Emulation.setEmulatedMedia", features=features)
        tab.run("document.getAnimations().forEach(it => it.finish())")
        png = tab.call("Page.captureScreenshot")["data"]
        found = tab.run(f"({MEASURE})('{png}')")
        assert len(found["strip"]) == strips, f"{name} has {len(found['strip'])} strips"
        for kind, contrasts in found.items():
            if faint := sum(contrast < LEAST_CONTRAST for contrast in contrasts):
                yield f"{name}, {scheme}: {faint} of {len(contrasts)} {kind}s can't be seen"


def three_spaces(side, thickness, has_frame):
    first, second, third = ({"group": {"id": id}} for id in range(3))
    return {
        "drawer": {"width": side, "depth": side},
        "board": {"thickness": thickness, "has_frame": has_frame},
        "layout": {"split": ["x", first, {"split": ["y", second, third]}]},
    }


def check(tab):
    # From strips that are a tenth of a pixel thick to the thickest, on a phone and on a desk.
    for width in [390, 1400]:
        tab.resize(width, 1200)
        for side, thickness, has_frame in itertools.product([1200, 15000], [5, 200], [False, True]):
            tab.open(three_spaces(side, thickness, has_frame))
            name = f"a board of {thickness} in a drawer of {side} at {width} pixels"
            yield from faults_in(tab, name, 6 if has_frame else 2)

    tab.open({"drawer": {}})
    yield from faults_in(tab, "an empty drawer", 0)
    tab.open()
    yield from faults_in(tab, "the kitchen", 10)

    tab.run("document.querySelector('[aria-label=\"New drawer\"]').click()")
    tab.wait_for("[role=menuitem]")
    tab.run("document.querySelectorAll('[role=menuitem]')[3].click()")
    tab.wait_for("[data-thing=Pliers]")
    yield from faults_in(tab, "the workshop", 3)

    # Stet's look gives the current instruction the text color that goes on a highlight.
    tab.run("document.querySelectorAll('.top-bar [role=tab]')[2].click()")
    tab.wait_for("[aria-current=step]")
    instruction, step = tab.run("""document.getAnimations().forEach(it => it.finish());
      ['[aria-current=step]', '[aria-selected=true]']
        .map(it => getComputedStyle(document.querySelector(it)))
        .map(style => `${style.color} on ${style.backgroundColor}`)""")
    if instruction != step:
        yield f"the current instruction is {instruction}, and not {step}"


chromium.run(check)
