#!/usr/bin/env python3
"""Checks in pictures of the page that a high-contrast theme hides nothing."""
import json
import sys
import time

from chromium import open_tab
from pixels import LEAST_CONTRAST, luminance, read_png


class Picture:
    """The screen in shades of gray, so that no hue can count."""

    def __init__(self, tab, scheme):
        self.tab, self.paper = tab, 1 if scheme == "light" else 0
        self.rows, self.size = read_png(tab.screenshot())

    def boxes(self, selector):
        found = f"[...document.querySelectorAll({json.dumps(selector)})]"
        return self.tab.run(f"{found}.map(e => e.getBoundingClientRect().toJSON())")

    def lights(self, box):
        return [
            luminance(self.rows[y][x * self.size : x * self.size + 3])
            for y in range(round(box["top"]), round(box["bottom"]))
            for x in range(round(box["left"]), round(box["right"]))
        ]

    def contrast(self, box):
        lights = self.lights(box)
        return (max(lights) + 0.05) / (min(lights) + 0.05)

    def ink(self, box):
        lights = self.lights(box)
        return sum(abs(light - self.paper) for light in lights) / len(lights)

    def stands_out(self, marked, plain):
        """Whether each that's marked has half as much ink again as any that's plain."""
        return min(map(self.ink, self.boxes(marked))) > 1.5 * max(map(self.ink, self.boxes(plain)))


def ticket_faults(tab, scheme):
    tab.visit("/?line=1", {"entries": []})
    for label in ["REWARD", "DRIFTING", "GNOCCHI", "Send the train"]:
        tab.press(label)
    time.sleep(0.6)
    for label in ["Skip to the valley", "Start over", "REWARD"]:
        tab.press(label)
    assert tab.texts(".word.next span") == ["DREDGE", "DRIFTING", "DRIVER"]
    assert tab.texts(".stamp.earned b") == ["Arrived", "Express"]

    for _ in ["on", "off"]:
        picture = Picture(tab, scheme)
        help_icon, sound_icon = map(picture.contrast, picture.boxes("header button.icon svg"))
        if sound_icon < max(LEAST_CONTRAST, help_icon * 0.8):
            yield f"Sound has a contrast of {sound_icon:.1f}, and Help has {help_icon:.1f}"
        tab.press("Sound")
    if not picture.stands_out(".word.next", ".word:not(.next)"):
        yield "gold words look like the rest"
    if not picture.stands_out(".seal.inked", ".seal:not(.inked)"):
        yield "earned stamps look like the rest"


with open_tab() as tab:
    faults = []
    tab.resize(480, 720)
    for scheme in ["light", "dark"]:
        tab.set_high_contrast(scheme)
        faults += [f"in {scheme}, {fault}" for fault in ticket_faults(tab, scheme)]
    sys.exit("\n".join(faults) or None)
