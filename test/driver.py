"""Runs the built program, PROGRAM, on a real terminal."""
import contextlib
import fcntl
import os
import pty
import select
import struct
import subprocess
import termios


@contextlib.contextmanager
def editor(*arguments, seconds=60):
    """Gives a function that types keys and waits for some text. Afterward it has to quit cleanly."""
    ours, theirs = pty.openpty()
    fcntl.ioctl(theirs, termios.TIOCSWINSZ, struct.pack("HHHH", 24, 100, 0, 0))
    program = subprocess.Popen(
        [os.environ["PROGRAM"], *arguments],
        stdin=theirs,
        stdout=theirs,
        stderr=theirs,
        start_new_session=True,
        preexec_fn=lambda: fcntl.ioctl(0, termios.TIOCSCTTY, 0),
    )

    def press(keys, expected):
        os.write(ours, keys.encode())
        output = b""
        while expected.encode() not in output:
            assert select.select([ours], [], [], seconds)[0], f"no {expected}, but {output}"
            output += os.read(ours, 65536)

    try:
        yield press
        press("q", "\x1b[?1049l")  # It leaves the full screen.
        assert program.wait(seconds) == 0
    finally:
        program.kill()
