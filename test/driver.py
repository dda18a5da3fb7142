"""Runs the built program, PROGRAM, on a real terminal."""
import contextlib
import fcntl
import os
import pty
import resource
import select
import struct
import subprocess
import termios
import types


@contextlib.contextmanager
def started(*arguments, seconds=60):
    """Gives the program, its terminal, and a function that types keys and waits for some text."""
    ours, theirs = pty.openpty()
    fcntl.ioctl(theirs, termios.TIOCSWINSZ, struct.pack("HHHH", 24, 100, 0, 0))
    program = subprocess.Popen(
        [os.environ["PROGRAM"], *arguments],
        stdin=theirs,
        stdout=theirs,
        stderr=theirs,
        start_new_session=True,
        preexec_fn=lambda: fcntl.ioctl(0, termios.TIOCSCTTY, 0),
    )
    terminal = open(ours, "r+b", buffering=0)

    def press(keys, expected):
        terminal.write(keys.encode())
        output = b""
        while expected.encode() not in output:
            assert select.select([terminal], [], [], seconds)[0], f"no {expected}, but {output}"
            output += terminal.read(65536)

    try:
        yield program, terminal, press
    finally:
        program.kill()


@contextlib.contextmanager
def editor(*arguments, seconds=60):
    """Gives a function that types keys and waits for some text. Afterward it has to quit cleanly."""
    with started(*arguments, seconds=seconds) as (program, _, press):
        yield press
        press("q", "\x1b[?1049l")  # It leaves the full screen.
        assert program.wait(seconds) == 0


@contextlib.contextmanager
def timed():
    """Afterward, `user` and `total` are the seconds used by the programs that ended in the block.

    They count the processor's time and not the clock's, so that a busy machine changes little.
    """
    cost = types.SimpleNamespace()
    before = resource.getrusage(resource.RUSAGE_CHILDREN)
    yield cost
    after = resource.getrusage(resource.RUSAGE_CHILDREN)
    cost.user = after.ru_utime - before.ru_utime
    cost.total = cost.user + after.ru_stime - before.ru_stime
