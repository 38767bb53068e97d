#!/usr/bin/env python3
"""Checks in pictures of the page that a high-contrast theme hides nothing."""
import json
import sys
import time

from chromium import open_tab
from pixels import LEAST_CONTRAST, luminance, read_png

# The name and box of each piece of text and each icon that's in full view on a button.
LABELS = """[...document.querySelectorAll('button')].flatMap(button => {
  const parts = [...button.querySelectorAll('svg:not(.postcard > svg)')]
  const texts = document.createTreeWalker(button, NodeFilter.SHOW_TEXT)
  while (texts.nextNode()) {
    parts.push(new Range())
    parts.at(-1).selectNode(texts.currentNode)
  }
  const is_seen = (x, y) => button.contains(document.elementFromPoint(x, y))
  return parts
    .map(part => part.getBoundingClientRect().toJSON())
    .filter(box => box.width > 0 && is_seen(box.left, box.top) && is_seen(box.right, box.bottom))
    .map(box => [button.ariaLabel ?? button.textContent, box])
})"""

SAVE = {
    "entries": [
        [1, {"words": ["REWARD"], "stamps": ["arrived", "express"]}],
        [77, {"stamps": ["express"]}],
    ]
}

RIDE = ["DRIFTING", "GNOCCHI", "Send the train", "Skip to the valley"]

# The parts that a mark picks out, and the like parts that don't have it. The theme tints the border
# under the mouse, which then counts as less ink than it has.
GOLD = (".word.next:not(:hover)", ".word:not(.next)")
HINTED = (".word.hinted", ".word:not(.hinted)")
STAMPS = (".panel .inked", ".panel .seal:not(.inked)")
MAP_STAMPS = (".postcard:first-child .inked", ".postcard:first-child .seal:not(.inked)")
PLAYED_STAMPS = (".played .inked", ".played .seal:not(.inked)")

# These have round ends, so it's the other words that have more ink, in their top left corners.
FOLLOWING = (".word:not(.would-follow, .used)", ".word.would-follow", 5)

# A line, the buttons to press on it, and the marks that then show. Between them, these have every
# kind of button in each of its states.
SCREENS = [
    (1, ["DREDGE", "Take up", "Hint"], [HINTED, STAMPS]),
    (1, ["Take up", "RELAY"], [GOLD, FOLLOWING]),
    (1, ["Help"], []),
    (1, ["Lines"], [MAP_STAMPS]),
    (77, ["Lines", "Open"], [PLAYED_STAMPS]),
    (1000, [], []),
    (1000, ["Couple the car"], []),
    (1000, ["Couple the car", "REPORTER"], []),
    (1, ["DRIFTING", "GNOCCHI"], []),
    (1, RIDE, [STAMPS]),
]


class Picture:
    """The screen in shades of gray, so that no hue can count."""

    def __init__(self, tab, scheme):
        self.tab, self.paper = tab, 1 if scheme == "light" else 0
        self.rows, self.size = read_png(tab.screenshot())

    def boxes(self, selector):
        found = f"[...document.querySelectorAll({json.dumps(selector)})]"
        return self.tab.run(f"{found}.map(e => e.getBoundingClientRect().toJSON())")

    def lights(self, box):
        return [
            luminance(self.rows[y][x * self.size : x * self.size + 3])
            for y in range(round(box["top"]), round(box["bottom"]))
            for x in range(round(box["left"]), round(box["right"]))
        ]

    def contrast(self, box):
        lights = self.lights(box)
        return (max(lights) + 0.05) / (min(lights) + 0.05)

    def ink(self, box):
        lights = self.lights(box)
        return sum(abs(light - self.paper) for light in lights) / len(lights)

    def inks(self, selector, corner):
        boxes = self.boxes(selector)
        if corner:
            boxes = [{**box, "right": box["left"] + corner, "bottom": box["top"] + corner} for box in boxes]
        return map(self.ink, boxes)

    def stands_out(self, marked, plain, corner=None):
        """Whether each that's marked has half as much ink again as any that's plain."""
        return min(self.inks(marked, corner)) > 1.5 * max(self.inks(plain, corner))


def press_each(tab, labels):
    for label in labels:
        # This takes the place of Send the train, so a quick press would count as a double one.
        if label == "Skip to the valley":
            time.sleep(0.6)
        tab.press(label)


def faults_after_a_ride(tab, scheme):
    """Looks at Sound, on and off, and at the gold words and the stamps that a ride has earned."""
    tab.visit("/?line=1", {"entries": []})
    press_each(tab, ["REWARD", *RIDE, "Start over", "REWARD"])
    assert tab.texts(".word.next span") == ["DREDGE", "DRIFTING", "DRIVER"]
    assert tab.texts(".stamp.earned b") == ["Arrived", "Express"]

    for _ in ["on", "off"]:
        picture = Picture(tab, scheme)
        help_icon, sound_icon = map(picture.contrast, picture.boxes("header button.icon svg"))
        if sound_icon < max(LEAST_CONTRAST, help_icon * 0.8):
            yield f"Sound has a contrast of {sound_icon:.1f}, and Help has {help_icon:.1f}"
        tab.press("Sound")
    if not picture.stands_out(".word.next", ".word:not(.next)"):
        yield "gold words look like the rest"
    if not picture.stands_out(".seal.inked", ".seal:not(.inked)"):
        yield "earned stamps look like the rest"


def screen_faults(tab, scheme, number, presses, marks):
    tab.visit(f"/?line={number}", SAVE)
    press_each(tab, presses)
    tab.run("document.querySelector('.played [aria-current=true]')?.scrollIntoView()")
    tab.settle()
    picture, labels = Picture(tab, scheme), tab.run(LABELS)
    assert labels, f"no button shows after {presses}"
    for name, box in labels:
        if picture.contrast(box) < LEAST_CONTRAST:
            yield f"{name} has a contrast of {picture.contrast(box):.1f}"
    for mark in marks:
        if not picture.stands_out(*mark):
            yield f"{mark[0]} looks like {mark[1]}"


with open_tab() as tab:
    faults = []
    tab.resize(480, 720)
    for scheme in ["light", "dark"]:
        tab.set_high_contrast(scheme)
        faults += [f"in {scheme}, {fault}" for fault in faults_after_a_ride(tab, scheme)]
        for screen in SCREENS:
            faults += [f"in {scheme}, {fault}" for fault in screen_faults(tab, scheme, *screen)]
    sys.exit("\n".join(dict.fromkeys(faults)) or None)
