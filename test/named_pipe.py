#!/usr/bin/env python3
"""Puts a named pipe in the place of an open design, which a fake disk can't do."""
import os
import pty
import select
import subprocess
import time

terminal, theirs = pty.openpty()
program = subprocess.Popen([os.environ["PROGRAM"]], stdin=theirs, stdout=theirs, start_new_session=True)
try:
    deadline, output = time.monotonic() + 20, b""
    while b"saved:" not in output:
        assert time.monotonic() < deadline, "she wasn't told that her design isn't saved"
        if select.select([terminal], [], [], 0.1)[0]:
            output += os.read(terminal, 1 << 16)
        if os.path.isfile("quilt.json"):
            os.mkfifo("pipe")
            os.rename("pipe", "quilt.json")
finally:
    program.kill()
    program.wait()
