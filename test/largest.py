#!/usr/bin/env python3
"""Runs the largest designs that the limits allow through the built program."""
import json
import os
import re
import subprocess

GRID = 32
SPAN = 60


def triangles(x, y):
    return [[[x, y], [x + 1, y], [x, y + 1]], [[x + 1, y], [x + 1, y + 1], [x, y + 1]]]


def box(left, top, right, bottom):
    return [[left, top], [right, top], [right, bottom], [left, bottom]]


def fill(start, end):
    return [half for x in range(start, end) for y in range(start, end) for half in triangles(x, y)]


def printout(name, outlines):
    stamps = [{"turns": column % 4, "is_mirrored": column % 3 == 0} for column in range(SPAN)]
    design = {
        "block_eighths": 36 * 8,
        "grid": GRID,
        "fabrics": [{"name": f"Print {i}", "color": f"#{i}0{i}0{i}0"} for i in range(8)],
        "patches": [{"fabric": i % 8, "corners": corners} for i, corners in enumerate(outlines)],
        "plain_fabric": 0,
        "rows": [stamps] * SPAN,
    }
    with open(name, "w") as file:
        json.dump(design, file)

    command = [os.environ["PROGRAM"], name, "--print"]
    text = subprocess.run(command, check=True, capture_output=True, timeout=60).stdout.decode()
    pieces = re.findall(r"^  ([\d,]+) \D+ for ", text, re.MULTILINE)
    assert sum(int(count.replace(",", "")) for count in pieces) == len(outlines) * SPAN * SPAN
    return text


# The most patches that a block can have take one seam fewer than that.
text = printout("most.json", fill(0, GRID))
assert "Straight seams all the way" in text
assert f" {2 * GRID * GRID - 1 + SPAN * SPAN - 1}. Sew rows 1-59 to row 60" in text

# Four strips chase each other around the edge, so no seam runs across. The middle is still one unit.
last = GRID - 1
border = [box(0, 0, last, 1), box(last, 0, GRID, last), box(1, last, GRID, GRID), box(0, 1, 1, GRID)]
text = printout("stuck.json", border + fill(1, last))
insets = re.findall(r"Inset seams: set in (.*)", text)
assert [len(parts.split(", ")) for parts in insets] == [5], insets
