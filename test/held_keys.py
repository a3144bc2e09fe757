#!/usr/bin/env python3
"""Holds keys down in the built program, in a large terminal, and sees how soon it catches up."""
import fcntl
import json
import os
import pty
import select
import struct
import subprocess
import termios
import time

DOWN, RIGHT, END = "\x1b[B", "\x1b[C", "\x1b[F"
TRIANGLES = "n\rc" + DOWN * 2 + "\r" + "c\r]" * 150


def read_for(terminal, seconds, until=None):
    """Reads until the time is up, the program ends or it has written `until`."""
    deadline, output = time.monotonic() + seconds, b""
    while select.select([terminal], [], [], max(deadline - time.monotonic(), 0))[0]:
        try:
            output += os.read(terminal, 1 << 16)
        except OSError:
            break
        if (until and until in output) or time.monotonic() > deadline:
            break
    return output


def hold(title, setup, key, design=None):
    """Sends 30 of the key in a second and then q, and returns the design that's saved."""
    if design:
        with open("quilt.json", "w") as file:
            json.dump(design, file)

    terminal, theirs = pty.openpty()
    fcntl.ioctl(theirs, termios.TIOCSWINSZ, struct.pack("HHHH", 65, 240, 0, 0))
    colors = {**os.environ, "TERM": "xterm-256color", "COLORTERM": "truecolor"}
    program = subprocess.Popen(
        [os.environ["PROGRAM"]], stdin=theirs, stdout=theirs, env=colors, start_new_session=True
    )
    os.close(theirs)
    try:
        assert b"Block" in read_for(terminal, 20, until=b"Block")

        # There's nothing to redo, and its saying so shows that the setup is done.
        os.write(terminal, (setup + "U").encode())
        assert b"nothing" in read_for(terminal, 20, until=b"nothing"), f"{title}: slow to set up"
        for _ in range(30):
            os.write(terminal, key.encode())
            read_for(terminal, 1 / 30)

        let_go = time.monotonic()
        os.write(terminal, b"q")
        read_for(terminal, 10)
        lag = time.monotonic() - let_go
        print(f"{lag:.2f} s after {key!r}: {title}")
        assert lag < 2, f"{title}: it took over {lag:.1f} s to catch up with {key!r}"
        assert program.wait(5) == 0
    finally:
        program.kill()
        program.wait()
        os.close(terminal)

    with open("quilt.json") as file:
        saved = json.load(file)
    os.remove("quilt.json")
    return saved


# Barn raising turns a lone block halfway, and leaves the first of four upright.
for name, drafting in [("Birds in the Air", ""), ("75 triangles", TRIANGLES)]:
    for span, turns in [(1, 2), (2, 0)]:
        title = f"{span} × {span} of {name}, zoomed"
        setup = drafting + "\t" + "<" * (6 - span) + "-" * (8 - span) + "z"
        moved = hold(title, setup, RIGHT)
        assert len(moved["patches"]) == (75 if drafting else 10) and len(moved["rows"]) == span
        assert moved["rows"][0][0]["turns"] == turns
        assert hold(title, setup, "r")["rows"][0][0]["turns"] == (turns + 2) % 4

# A picture's work grows with the patches' number, their heights or the boxes around them.
GRID = 32
FAN = [[[0, 0], [GRID, i], [GRID, i + 1]] for i in range(GRID)]
FAN += [[[y, x] for x, y in ray] for ray in FAN]
SLIVERS = [[[x, 0], [x + 1, y], [x + 1, y + 1]] for x in range(GRID) for y in range(GRID)]
SLIVERS += [[[GRID - x, GRID - y] for x, y in sliver] for sliver in SLIVERS]

# Every screen that has a picture, with a key that changes it.
VIEWS = [
    ("Block", "", "]"),
    ("Quilt top", "\t", "r"),
    ("Quilt top, zoomed", "\tz", "r"),
    ("Finishing", "\t\t", " "),
    ("Sewing order", "\t\t\t\t" + END, DOWN),
    ("Fabrics", "\t\t\t\t\t", RIGHT),
]

starter = hold("a new design", "", RIGHT)
for name, outlines, span in [("a fan", FAN, 1), ("slivers", SLIVERS, 3)]:
    stamps = [{"turns": i % 4, "is_mirrored": i % 8 >= 4} for i in range(span * span)]
    design = {
        **starter,
        "grid": GRID,
        "patches": [{"fabric": i % 8, "corners": corners} for i, corners in enumerate(outlines)],
        "rows": [stamps[row * span : (row + 1) * span] for row in range(span)],
    }
    for screen, setup, key in VIEWS:
        hold(f"{span} × {span} of {name}, on {screen}", setup, key, design)
