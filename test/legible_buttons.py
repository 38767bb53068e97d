#!/usr/bin/env python3
"""Checks in pictures of the page that its buttons can be read.

A page test can't see colors, so this takes screenshots with `stet eval` and reads their pixels.
"""
import re
import struct
import subprocess
import sys
import zlib

# WCAG's least contrast for text.
LEAST_CONTRAST = 4.5

FAILED_SAVE = 'tab.set_storage_full(true); tab.click("REWARD")'

# The steps that lead to each screen, and the buttons to look at there.
SCREENS = [
    (FAILED_SAVE, "button:enabled"),
    (f'{FAILED_SAVE}; tab.hover("Dismiss")', "#notices button"),
    (f"tab.set_dark_mode(true); {FAILED_SAVE}", "button:enabled"),
    (f'{FAILED_SAVE}; tab.click("Lines")', "dialog button:not(.postcard)"),
    ('tab.click("REWARD"); tab.click("DRIFTING"); tab.click("GNOCCHI")', "button:enabled"),
    ('tab.visit("/?line=1000")', ".lever button"),
    ('tab.visit("/?line=1000"); tab.press("s")', ".lever button"),
]


def read_png(path):
    """Gives the rows of an 8-bit RGB or RGBA picture, and the bytes in a pixel."""
    with open(path, "rb") as file:
        data = file.read()
    width, height, _, color_type = struct.unpack(">IIBB", data[16:26])
    size = {2: 3, 6: 4}[color_type]
    packed, at = b"", 8
    while at < len(data):
        length, kind = struct.unpack(">I4s", data[at : at + 8])
        if kind == b"IDAT":
            packed += data[at + 8 : at + 8 + length]
        at += length + 12

    raw, stride = zlib.decompress(packed), width * size + 1
    rows, above = [], bytes(width * size)
    for y in range(height):
        method, row = raw[y * stride], bytearray(raw[y * stride + 1 : (y + 1) * stride])
        for i in range(len(row)):
            left, corner = (row[i - size], above[i - size]) if i >= size else (0, 0)
            row[i] = (row[i] + predict(method, left, above[i], corner)) % 256
        rows.append(row)
        above = row
    return rows, size


def predict(method, left, up, corner):
    if method == 4:
        return min(left, up, corner, key=lambda near: abs(left + up - corner - near))
    return (0, left, up, (left + up) // 2)[method]


def luminance(pixel):
    shares = (channel / 255 for channel in pixel)
    r, g, b = (s / 12.92 if s <= 0.04045 else ((s + 0.055) / 1.055) ** 2.4 for s in shares)
    return 0.2126 * r + 0.7152 * g + 0.0722 * b


def contrast(rows, size, box):
    """Compares the lightest and darkest pixels in the middle of a box, away from its border."""
    x, y, width, height = box
    lights = [
        luminance(rows[row][column * size : column * size + 3])
        for row in range(int(y + height / 4), int(y + height * 3 / 4))
        for column in range(int(x + 4), int(x + width - 4))
    ]
    return (max(lights) + 0.05) / (min(lights) + 0.05)


def faults(steps, selector):
    script = (
        f'tab = open_tab("/"); {steps}; wait(1s); tab.screenshot("legible"); '
        f'tab.bounding_boxes(css("{selector}"))'
    )
    command = ["stet", "eval", "site/src/app.stet"]
    run = subprocess.run(command, input=script, capture_output=True, text=True)
    boxes = re.findall(r"x: ([\d.]+), y: ([\d.]+), width: ([\d.]+), height: ([\d.]+)", run.stdout)
    if run.returncode != 0 or not boxes:
        sys.exit(f"found no buttons after {steps}:\n{run.stdout}{run.stderr}")

    rows, size = read_png("tmp/screenshots/legible.png")
    for box in boxes:
        ratio = contrast(rows, size, map(float, box))
        if ratio < LEAST_CONTRAST:
            yield f"after {steps}, the button at {box[0]}, {box[1]} has a contrast of {ratio:.1f}"


sys.exit("\n".join(fault for screen in SCREENS for fault in faults(*screen)) or None)
