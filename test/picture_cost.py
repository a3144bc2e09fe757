#!/usr/bin/env python3
"""Checks that a held key costs about as much on a small top as it does on the Block screen.

That holds for any build and machine. slow/held_keys.py times the real build by the clock.
"""
import os
import sys

sys.dont_write_bytecode = True
from holding import RIGHT, hold


def cost(title, setup, key):
    """Returns the processor time that the program took, and the design that it saved."""
    before = os.times().children_user
    saved = hold(title, setup, key, limit=60)
    return os.times().children_user - before, saved


usual, _ = cost("the Block screen", "", "]")

# Barn raising turns a lone block halfway, and leaves the first of four upright.
for span, turns in [(1, 2), (2, 0)]:
    for key, turned in [(RIGHT, turns), ("r", (turns + 2) % 4)]:
        title = f"{span} × {span}, zoomed"
        taken, saved = cost(title, "\t" + "<" * (6 - span) + "-" * (8 - span) + "z", key)
        assert taken < 8 * usual, f"{title}: {taken / usual:.0f} times the Block screen's work"
        assert saved["rows"][0][0]["turns"] == turned
