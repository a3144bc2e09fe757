#!/usr/bin/env python3
"""Checks that every screen with a picture catches up within 2 seconds of a held key's release.

Run `stet build` first. The scripts in test/ get a development build, which is much slower.
"""
import os
import pathlib
import sys
import tempfile

project = pathlib.Path(__file__).resolve().parent.parent
sys.dont_write_bytecode = True
sys.path.append(str(project / "test"))
from holding import DOWN, END, RIGHT, hold

os.environ.setdefault("PROGRAM", str(project / "tmp/main"))
folder = tempfile.TemporaryDirectory()
os.chdir(folder.name)

TRIANGLES = "n\rc" + DOWN * 2 + "\r" + "c\r]" * 150

# Barn raising turns a lone block halfway, and leaves the first of four upright.
for name, drafting in [("Birds in the Air", ""), ("75 triangles", TRIANGLES)]:
    for span, turns in [(1, 2), (2, 0)]:
        title = f"{span} × {span} of {name}, zoomed"
        setup = drafting + "\t" + "<" * (6 - span) + "-" * (8 - span) + "z"
        moved = hold(title, setup, RIGHT)
        assert len(moved["patches"]) == (75 if drafting else 10) and len(moved["rows"]) == span
        assert moved["rows"][0][0]["turns"] == turns
        assert hold(title, setup, "r")["rows"][0][0]["turns"] == (turns + 2) % 4

# A picture's work grows with the patches' number, their heights or the boxes around them.
GRID = 32
FAN = [[[0, 0], [GRID, i], [GRID, i + 1]] for i in range(GRID)]
FAN += [[[y, x] for x, y in ray] for ray in FAN]
SLIVERS = [[[x, 0], [x + 1, y], [x + 1, y + 1]] for x in range(GRID) for y in range(GRID)]
SLIVERS += [[[GRID - x, GRID - y] for x, y in sliver] for sliver in SLIVERS]

# Every screen that has a picture, with a key that changes it.
VIEWS = [
    ("Block", "", "]"),
    ("Quilt top", "\t", "r"),
    ("Quilt top, zoomed", "\tz", "r"),
    ("Finishing", "\t\t", " "),
    ("Sewing order", "\t\t\t\t" + END, DOWN),
    ("Fabrics", "\t\t\t\t\t", RIGHT),
]

starter = hold("a new design", "", RIGHT)
for name, outlines, span in [("a fan", FAN, 1), ("slivers", SLIVERS, 3)]:
    stamps = [{"turns": i % 4, "is_mirrored": i % 8 >= 4} for i in range(span * span)]
    design = {
        **starter,
        "grid": GRID,
        "patches": [{"fabric": i % 8, "corners": corners} for i, corners in enumerate(outlines)],
        "rows": [stamps[row * span : (row + 1) * span] for row in range(span)],
    }
    for screen, setup, key in VIEWS:
        hold(f"{span} × {span} of {name}, on {screen}", setup, key, design)
