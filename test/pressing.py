#!/usr/bin/env -S python3 -B
"""Pressing a lamb, a ewe, bedding or a bottle where it can be seen picks that one.

It draws points from all that shows of each, in crowded sheds, and presses them by mouse and by finger.
"""
import random

from driver.page import ISLA, MOUSE, OLIVE, PEGGY, QUIET_START, carry, finish, open_page, pen

# What shows at each pixel that has only one thing in and around it. This goes by the paint, and
# doesn't ask the browser what's there. Anything that's less than half opaque is seen through, and
# names are left out, since the gaps between their letters aren't known.
IN_SIGHT = """() => {
  const isOpaque = paint => paint != 'none' && !/^rgba.*, 0(\\.[0-4]\\d*)?\\)$/.test(paint)
  const shapes = [...document.querySelectorAll('#shed :is(.piece, .bedding, .bottle)')]
    .flatMap(piece => [...piece.querySelectorAll('path, rect, circle, ellipse, text')].map(shape => {
      const style = getComputedStyle(shape)
      return {
        shape, label: piece.ariaLabel, box: shape.getBoundingClientRect(), inverse: shape.getScreenCTM().inverse(),
        isFilled: isOpaque(style.fill), isStroked: isOpaque(style.stroke), isDrawn: style.display != 'none',
      }
    }))
    .filter(({ isDrawn }) => isDrawn)
    .reverse()

  const seen = (x, y) => {
    for (const { shape, label, box, inverse, isFilled, isStroked } of shapes) {
      if (x < box.left - 3 || x > box.right + 3 || y < box.top - 3 || y > box.bottom + 3) continue
      if (shape.tagName == 'text') return null
      const point = new DOMPoint(x, y).matrixTransform(inverse)
      if ((isFilled && shape.isPointInFill(point)) || (isStroked && shape.isPointInStroke(point))) return label
    }
  }

  const found = {}, shed = document.querySelector('#shed').getBoundingClientRect()
  for (let x = Math.ceil(shed.left); x < shed.right; x += 2) {
    for (let y = Math.ceil(shed.top); y < shed.bottom; y += 2) {
      const label = seen(x, y)
      if (label && [[1, 1], [1, -1], [-1, 1], [-1, -1]].every(([dx, dy]) => seen(x + dx, y + dy) == label)) {
        (found[label] ??= []).push([x, y])
      }
    }
  }

  return found
}"""

# A sheaf is known by its color, and one bottle is as good as another.
IN_HAND = """() => {
  const color = sheaf => sheaf.querySelector('g').style.color
  if (document.querySelector('.carried .glass')) return 'Bottle'
  if (!document.querySelector('.carried .halo')) return document.querySelector('.held')?.ariaLabel
  return [...document.querySelectorAll('.bedding')]
    .find(sheaf => color(sheaf) == color(document.querySelector('.carried'))).ariaLabel
}"""

TEN_EWES = {"flock": {"flock": 0, "year": 1, "taken_names": [], "ewes": [
    {"name": f"Ewe {id}", "face": "brown", "temper": "easy", "litter": 3, "milk": 2} for id in range(10)
]}}

SHEDS = {
    "rows": (QUIET_START, 220, [
        pen(0, ISLA), pen(0, OLIVE, 1), pen(0, PEGGY, 2), *[carry(220, lamb, "lamp") for lamb in range(5)],
    ]),
    "huddles": (TEN_EWES, 240, [
        pen(0, 9), *[carry(240, lamb, "lamp" if lamb < 10 else {"beside": 9}) for lamb in range(17)],
    ]),
}

SCREENS = {(1280, 800): [MOUSE], (390, 800): [MOUSE, 2, 16, 24, 32], (844, 390): [2, 16, 24, 32]}


def escape():
    page.call("Input.dispatchKeyEvent", type="keyDown", key="Escape", code="Escape")
    page.wait_for(".night:not(:has(.held, .carried, #card))")


def dragged(pointer, point):
    away = [point[0], point[1] - 30]
    page.send(pointer, "down", point)
    page.send(pointer, "move", away)
    page.next_frame()
    held = page.run(IN_HAND)
    escape()

    # Lifting a finger after so quick a move would be a fling, and the next tap would only stop that.
    page.send(pointer, "up" if pointer is MOUSE else "cancel", away)
    return held


def opened(pointer, point):
    page.tap(pointer, point)
    name = page.run("() => document.querySelector('#card h2')?.textContent")
    escape()
    return name


dice, faults = random.Random(0), []
with open_page() as page:
    for title, night in SHEDS.items():
        for window, pointers in SCREENS.items():
            page.open_night(window, *night)
            in_sight = page.run(IN_SIGHT)
            assert len(in_sight) >= 22, f"too little is in sight: {list(in_sight)}"
            for label, points in in_sight.items():
                held = "Bottle" if label.startswith("Bottle") else label
                card = None if held == "Bottle" or label.endswith("bedding") else label
                for press, right in [(dragged, held), (opened, card)]:
                    pointer, point = dice.choice(pointers), dice.choice(points)
                    if (got := press(pointer, point)) != right:
                        by = "mouse" if pointer is MOUSE else f"a {pointer} px finger"
                        faults.append(f"in {title} at {window}, {label} at {point} by {by} {press.__name__} {got}")

finish(faults)
