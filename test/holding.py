"""Holds a key down in the built program, in a terminal of 240 × 65."""
import fcntl
import json
import os
import pty
import select
import struct
import subprocess
import termios
import time

DOWN, RIGHT, END = "\x1b[B", "\x1b[C", "\x1b[F"


def read_for(terminal, seconds, until=None):
    """Reads until the time is up, the program ends or it has written `until`."""
    deadline, output = time.monotonic() + seconds, b""
    while select.select([terminal], [], [], max(deadline - time.monotonic(), 0))[0]:
        try:
            output += os.read(terminal, 1 << 16)
        except OSError:
            break
        if (until and until in output) or time.monotonic() > deadline:
            break
    return output


def hold(title, setup, key, design=None, limit=2):
    """Sends 30 of the key in a second and then q, and returns the design that's saved."""
    if design:
        with open("quilt.json", "w") as file:
            json.dump(design, file)

    terminal, theirs = pty.openpty()
    fcntl.ioctl(theirs, termios.TIOCSWINSZ, struct.pack("HHHH", 65, 240, 0, 0))
    colors = {**os.environ, "TERM": "xterm-256color", "COLORTERM": "truecolor"}
    program = subprocess.Popen(
        [os.environ["PROGRAM"]], stdin=theirs, stdout=theirs, env=colors, start_new_session=True
    )
    os.close(theirs)
    try:
        assert b"Block" in read_for(terminal, 120, until=b"Block")

        # There's nothing to redo, and its saying so shows that the setup is done.
        os.write(terminal, (setup + "U").encode())
        assert b"nothing" in read_for(terminal, 120, until=b"nothing"), f"{title}: slow to set up"
        for _ in range(30):
            os.write(terminal, key.encode())
            read_for(terminal, 1 / 30)

        let_go = time.monotonic()
        os.write(terminal, b"q")
        read_for(terminal, limit)
        lag = time.monotonic() - let_go
        print(f"{lag:.2f} s after {key!r}: {title}")
        assert lag < limit, f"{title}: it took over {lag:.1f} s to catch up with {key!r}"
        assert program.wait(5) == 0
    finally:
        program.kill()
        program.wait()
        os.close(terminal)

    with open("quilt.json") as file:
        saved = json.load(file)
    os.remove("quilt.json")
    return saved
