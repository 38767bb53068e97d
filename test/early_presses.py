#!/usr/bin/env python3
"""Checks that what's pressed before a line is on the screen does nothing."""
import sys
import time

from chromium import open_tab

TRACK = ["DETERMINES", "-SENTENCES", "SENATES"]
SAVE = {"entries": [[1, {"words": ["REWARD", "DRIFTING", "GNOCCHI"]}], [1002, {"words": TRACK}]]}

# Opening a line reads the save, so this makes the next one take 1.5 seconds more on any machine.
STALL = """{
  const getItem = Storage.prototype.getItem
  Storage.prototype.getItem = function (...parts) {
    Storage.prototype.getItem = getItem
    for (const end = Date.now() + 1500; Date.now() < end; );
    return getItem.apply(this, parts)
  }
}"""

# All that a press could change, but for the entries that any opening adds to the save.
STATE = """JSON.stringify([
  document.body.innerText,
  [...document.querySelectorAll('[aria-pressed]')].map(e => e.ariaPressed),
  document.querySelectorAll('.outline').length,
  JSON.parse(localStorage.logbook).entries.filter(([, entry]) => entry.words.length).map(([n, entry]) => [n, entry.words]),
])"""


def check_track(tab, words, when):
    laid = sorted(tab.texts(".word.used span"))
    assert laid == sorted(word.lstrip("+-") for word in words), f"{when}, the track has {laid}"


def check_double_tap(tab, slowdown):
    tab.resize(375, 667, has_touch=True)
    tab.visit("/?line=1", SAVE)
    tab.press("Lines")
    tab.middle("Line 1002")
    tab.settle()
    tab.call("Emulation.setCPUThrottlingRate", rate=slowdown)
    tab.press_at((188, 630))
    time.sleep(0.2)
    tab.press_at((188, 630))
    tab.wait_until("location.search == '?line=1002'")
    tab.settle()
    tab.call("Emulation.setCPUThrottlingRate", rate=1)
    check_track(tab, TRACK, "after a double tap")
    saved = tab.run("JSON.parse(localStorage.logbook)")
    time.sleep(1)
    tab.press("Take up")
    check_track(tab, TRACK[:2], "after Take up")
    tab.visit("/?line=1002", saved)
    check_track(tab, TRACK, "after a reload")


def tap_everywhere(tab):
    for y in range(24, 667, 34):
        for x in (60, 188, 295, 345):
            tab.press_at((x, y))


def hold_on_start_over(tab):
    tab.set_pressed((188, 640), True)
    tab.settle()
    tab.set_pressed((188, 640), False)


def press_keys(tab):
    for key in ["Backspace", "s", "ArrowRight", "Enter", "h"]:
        tab.press_key(key)


def prepare(tab, way):
    """Does all but the last press that it takes to open a line this way."""
    if way == "Next line":
        # These are in one place, where the page would take quick presses for a double one.
        for label in ["Send the train", "Skip to the valley"]:
            tab.press(label)
            time.sleep(0.6)
    else:
        tab.press("Lines")
    if way in ["Open", "Enter"]:
        tab.run("document.getElementById('line-number').focus()")
        tab.call("Input.insertText", text="1002")


def has_effect(tab, way, has_touch, meddle):
    """Compares a line that was meddled with as it opened with one that was left alone."""
    tab.resize(375, 667, has_touch)
    tab.visit("/?line=1", SAVE)
    prepare(tab, way)
    point = None if way == "Enter" else tab.middle(way)
    tab.settle()
    tab.run(STALL)
    tab.press_at(point) if point else tab.press_key("Enter")

    # The page's own guard against a double press is over by now.
    time.sleep(0.7)
    meddle(tab)
    tab.settle()
    meddled = tab.run(STATE)
    tab.visit(tab.run("'/' + location.search"), SAVE)
    return meddled != tab.run(STATE)


CASES = [
    ("Line 1002", True, tap_everywhere),
    ("Line 1002", True, hold_on_start_over),
    ("Line 1002", False, hold_on_start_over),
    ("Winter Halt", False, tap_everywhere),
    ("2 cars", False, tap_everywhere),
    ("Yards", True, tap_everywhere),
    ("Open", True, tap_everywhere),
    ("Enter", False, press_keys),
    ("Next line", True, tap_everywhere),
]

with open_tab() as tab:
    faults = [
        f"{meddle.__name__} with {'a finger' if has_touch else 'a mouse'} did something after {way}"
        for way, has_touch, meddle in CASES
        if has_effect(tab, way, has_touch, meddle)
    ]
    if faults:
        sys.exit("\n".join(faults))
    for slowdown in [1, 4]:
        check_double_tap(tab, slowdown)
