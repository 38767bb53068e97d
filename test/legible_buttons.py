#!/usr/bin/env python3
"""Checks in pictures of the page that its buttons can be read.

A page test can't see colors, so this takes screenshots with `stet eval` and reads their pixels.
"""
import re
import subprocess
import sys

from pixels import LEAST_CONTRAST, luminance, read_png

FAILED_SAVE = 'tab.set_storage_full(true); tab.click("REWARD")'

# The steps that lead to each screen, and the buttons to look at there.
SCREENS = [
    (FAILED_SAVE, "button:enabled"),
    (f'{FAILED_SAVE}; tab.hover("Dismiss")', "#notices button"),
    (f"tab.set_dark_mode(true); {FAILED_SAVE}", "button:enabled"),
    (f'{FAILED_SAVE}; tab.click("Lines")', "dialog button:not(.postcard)"),
    ('tab.click("REWARD"); tab.click("DRIFTING"); tab.click("GNOCCHI")', "button:enabled"),
    ('tab.visit("/?line=1000")', ".lever button"),
    ('tab.visit("/?line=1000"); tab.press("s")', ".lever button"),
]


def contrast(rows, size, box):
    """Compares the lightest and darkest pixels in the middle of a box, away from its border."""
    x, y, width, height = box
    lights = [
        luminance(rows[row][column * size : column * size + 3])
        for row in range(int(y + height / 4), int(y + height * 3 / 4))
        for column in range(int(x + 4), int(x + width - 4))
    ]
    return (max(lights) + 0.05) / (min(lights) + 0.05)


def faults(steps, selector):
    script = (
        f'tab = open_tab("/"); {steps}; wait(1s); tab.screenshot("legible"); '
        f'tab.bounding_boxes(css("{selector}"))'
    )
    command = ["stet", "eval", "site/src/app.stet"]
    run = subprocess.run(command, input=script, capture_output=True, text=True)
    boxes = re.findall(r"x: ([\d.]+), y: ([\d.]+), width: ([\d.]+), height: ([\d.]+)", run.stdout)
    if run.returncode != 0 or not boxes:
        sys.exit(f"found no buttons after {steps}:\n{run.stdout}{run.stderr}")

    with open("tmp/screenshots/legible.png", "rb") as file:
        rows, size = read_png(file.read())
    for box in boxes:
        ratio = contrast(rows, size, map(float, box))
        if ratio < LEAST_CONTRAST:
            yield f"after {steps}, the button at {box[0]}, {box[1]} has a contrast of {ratio:.1f}"


sys.exit("\n".join(fault for screen in SCREENS for fault in faults(*screen)) or None)
