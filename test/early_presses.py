#!/usr/bin/env python3
"""Checks that what's pressed before a line is on the screen does nothing."""
import time

from chromium import open_tab

TRACK = ["DETERMINES", "-SENTENCES", "SENATES"]
SAVE = {"entries": [[1002, {"words": TRACK}]]}


def check_track(tab, words, when):
    laid = sorted(tab.texts(".word.used span"))
    assert laid == sorted(word.lstrip("+-") for word in words), f"{when}, the track has {laid}"


def check_double_tap(tab, slowdown):
    tab.resize(375, 667, has_touch=True)
    tab.visit("/?line=1", SAVE)
    tab.press("Lines")
    tab.middle("Line 1002")
    tab.settle()
    tab.call("Emulation.setCPUThrottlingRate", rate=slowdown)
    tab.press_at((188, 630))
    time.sleep(0.2)
    tab.press_at((188, 630))
    tab.wait_until("location.search == '?line=1002'")
    tab.settle()
    tab.call("Emulation.setCPUThrottlingRate", rate=1)
    check_track(tab, TRACK, "after a double tap")
    saved = tab.run("JSON.parse(localStorage.logbook)")
    tab.press("Take up")
    check_track(tab, TRACK[:2], "after Take up")
    tab.visit("/?line=1002", saved)
    check_track(tab, TRACK, "after a reload")


with open_tab() as tab:
    for slowdown in [1, 4]:
        check_double_tap(tab, slowdown)
