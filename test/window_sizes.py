#!/usr/bin/env python3
"""Checks that the style sheets agree on the window sizes that site/style.css names."""
import pathlib
import re
import sys

SITE = pathlib.Path("site")
CONDITIONS = dict(re.findall(r"^ +([a-z ]+): +(\(.*\))$", (SITE / "style.css").read_text(), re.M))


def faults():
    used = set()
    for sheet in sorted((SITE / "src").rglob("*.css")):
        for condition, name in re.findall(r"@media (.*) \{(?: /\* (.*) \*/)?", sheet.read_text()):
            used.add(name)
            if name and CONDITIONS.get(name) != condition:
                yield f"{sheet} has {condition} for {name}, and style.css has {CONDITIONS.get(name)}"
            if not name and condition in CONDITIONS.values():
                yield f"{sheet} has {condition} without its name"
    for name in sorted({"phone", "smallest phone", *CONDITIONS} - used):
        yield f"no style sheet has rules for {name}"


sys.exit("\n".join(faults()) or None)
