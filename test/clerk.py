"""Runs the built program on a terminal of its own, for the scripts beside this."""
import contextlib
import fcntl
import json
import os
import pty
import select
import struct
import subprocess
import termios
import time


@contextlib.contextmanager
def open_sheet(deliveries, lots):
    """Starts the program on this sheet, gives the caller `press`, and then quits."""
    os.mkdir("depot")
    with open("depot/sheet.json", "w") as file:
        json.dump({"deliveries": deliveries, "lots": lots}, file)

    with start_program() as (press, _):
        yield press


@contextlib.contextmanager
def start_program():
    """The same for the sheet that's there, and also gives the seconds that it took to start."""
    terminal, child_side = pty.openpty()
    fcntl.ioctl(terminal, termios.TIOCSWINSZ, struct.pack("HHHH", 24, 80, 0, 0))
    program = subprocess.Popen(
        [os.environ["PROGRAM"]],
        stdin=child_side,
        stdout=child_side,
        stderr=child_side,
        env={**os.environ, "TERM": "xterm"},
    )

    def press(keys, expected):
        """Types the keys, waits for the text to be drawn, and returns the seconds that took."""
        start, output = time.monotonic(), b""
        # Ctrl-L has the whole screen drawn, and not just the cells that changed.
        os.write(terminal, keys.encode() + b"\x0c")
        while expected.encode() not in output:
            assert select.select([terminal], [], [], 30)[0], f"no {expected!r} in {output[-2000:]!r}"
            output += os.read(terminal, 65536)
        seconds = time.monotonic() - start
        print(f"{seconds:.3f} s until {expected!r}")
        return seconds

    try:
        yield press, press("", "Lots 1-")
        press("q", "\x1b[?1049l")
        assert program.wait(30) == 0
    finally:
        program.kill()
