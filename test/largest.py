#!/usr/bin/env python3
"""Runs the largest designs that the limits allow through the built program."""
import json
import os
import re
import subprocess

GRID = 32
SPAN = 60


def triangles(x, y):
    return [[[x, y], [x + 1, y], [x, y + 1]], [[x + 1, y], [x + 1, y + 1], [x, y + 1]]]


def box(left, top, right, bottom):
    return [[left, top], [right, top], [right, bottom], [left, bottom]]


def fill(start, end):
    return [half for x in range(start, end) for y in range(start, end) for half in triangles(x, y)]


def chasing_strips(start, end):
    near, far = start + 1, end - 1
    return [
        box(start, start, far, near),
        box(far, start, end, far),
        box(near, far, end, end),
        box(start, near, near, end),
    ]


def inset_sizes(text):
    return [len(parts.split(", ")) for parts in re.findall(r"Inset seams: set in (.*)", text)]


def printout(name, outlines, block_eighths=36 * 8, finishing=None, extra_pieces=0, usable=None):
    stamps = [{"turns": column % 4, "is_mirrored": column % 3 == 0} for column in range(SPAN)]
    design = {
        "block_eighths": block_eighths,
        "grid": GRID,
        "fabrics": [{"name": f"Print {i}", "color": f"#{i}0{i}0{i}0"} for i in range(8)],
        "patches": [{"fabric": i % 8, "corners": corners} for i, corners in enumerate(outlines)],
        "plain_fabric": 0,
        "rows": [stamps] * SPAN,
    }
    for fabric in design["fabrics"] if usable else []:
        fabric["usable_eighths"] = usable * 8
    if finishing:
        design["finishing"] = finishing
    with open(name, "w") as file:
        json.dump(design, file)

    command = [os.environ["PROGRAM"], name, "--print"]
    text = subprocess.run(command, check=True, capture_output=True, timeout=60).stdout.decode()
    pieces = re.findall(r"^  ([\d,]+) \D+ for ", text, re.MULTILINE)
    listed = sum(int(count.replace(",", "")) for count in pieces)
    assert listed == len(outlines) * SPAN * SPAN + extra_pieces
    return text


# The most patches that a block can have take one seam fewer than that.
text = printout("most.json", fill(0, GRID))
assert "Straight seams all the way" in text
assert f'-{2 * GRID * GRID - 1 + SPAN * SPAN - 1}. Join 60 rows, top to bottom (2160")' in text

# With every part on and at its widest, the top has 14,168 steps.
accent = {"is_on": True, "fabric": 1}
band = {**accent, "width": 12 * 8}
everything = {
    "sashing": band,
    "cornerstones": accent,
    "inner_border": band,
    "outer_border": band,
    "binding": accent,
    "has_backing": True,
}
around_squares = (2 * SPAN - 1) ** 2 - SPAN * SPAN + 8
text = printout("finished.json", fill(0, GRID), finishing=everything, extra_pieces=around_squares)
assert '2916" × 2916". Arrows' in text and 'Backing and batting are 2924" × 2924".' in text
assert text.endswith(f' {2 * GRID * GRID - 1 + 14168}. Sew on the bottom outer border (2916")\n')

# On the narrowest fabric its sashing is joined too, and its binding takes 11,674 / 15½ strips.
text = printout("narrow.json", fill(0, GRID), finishing=everything, extra_pieces=around_squares, usable=18)
assert text.count(' yd, with 18" usable\n') == 8 and "too narrow" not in text
assert 'Cut 7080 at 36½" × 12½", from 14,767 strips 12½" wide.\n    Join the strips' in text
assert 'Cut 754 strips 2½" wide' in text

# The largest patch is twice as wide as that fabric.
text = printout("too_narrow.json", [box(0, 0, GRID, GRID)], usable=18)
assert 'is too narrow: it has 18" usable, and a patch needs 37".' in text

# Half an inch smaller, none of those is true.
text = printout("rounded.json", fill(0, GRID), block_eighths=35 * 8 + 4)
assert '35½" doesn\'t suit this block. Try 32" or 36".\nTrim each piece' in text
assert text.count('Its finished legs are 1.11" × 1.11".') == 8

# Four strips chase each other around the edge, so no seam runs across. The middle is still one unit.
assert inset_sizes(printout("stuck.json", chasing_strips(0, GRID) + fill(1, GRID - 1))) == [5]

# Each ring of such strips is an inset of its own.
rings = [strip for start in range(15) for strip in chasing_strips(start, GRID - start)]
assert inset_sizes(printout("rings.json", rings + fill(15, 17))) == [5] * 15

# In a herringbone, hardly anything can be sewn straight, so nearly every merge is tried in vain.
bricks = []
for x in range(-1, GRID):
    for y in range(-1, GRID):
        width, height = {0: (2, 1), 3: (1, 2)}.get((x - y) % 4, (0, 0))
        left, top, right, bottom = (min(max(n, 0), GRID) for n in (x, y, x + width, y + height))
        if left < right and top < bottom:
            bricks.append(box(left, top, right, bottom))
assert len(inset_sizes(printout("herringbone.json", bricks))) == 1
