"""Starts the built program, PROGRAM, on a terminal of its own, and types at it."""
import contextlib
import fcntl
import json
import os
import pathlib
import pty
import struct
import subprocess
import tempfile
import termios
import threading
import time


def rect(left, top, width, height):
    return {"left": left, "top": top, "right": left + width - 1, "bottom": top + height - 1}


def new_file(name, campus):
    """Writes a campus in a new folder, and returns its path. Its maps/ will be beside it."""
    path = pathlib.Path(tempfile.mkdtemp(dir=".")) / name
    path.write_text(json.dumps(campus))
    return path


def names_in(path):
    return [place["name"] for place in json.loads(path.read_text())["places"]]


class Editor:
    def __init__(self, program, keyboard):
        self.program = program
        self.keyboard = keyboard

    def type(self, keys):
        os.write(self.keyboard, keys.encode())

    def press(self, keys, expected):
        """Types the keys, and waits for one word. The program may skip over a space."""
        start, output = time.monotonic(), b""
        self.type(keys + "\x0c")  # Ctrl-L repaints, so each word comes whole.
        while expected.encode() not in output:
            chunk = os.read(self.keyboard, 1 << 16)
            assert chunk, f"it ended without showing {expected!r}"
            output += chunk
        print(f"{keys!r} took {time.monotonic() - start:.2f} s")

    def quit(self):
        """Returns the exit code."""
        self.type("q")
        # On Linux, an error is how a read says that the program has closed the terminal.
        with contextlib.suppress(OSError):
            while os.read(self.keyboard, 1 << 16):
                pass
        return self.program.wait()

    def close_terminal(self):
        """Waits for the program to end by itself."""
        os.close(self.keyboard)
        self.keyboard = None
        self.program.wait()


@contextlib.contextmanager
def open_editor(path, *, rows, columns, time_limit, sends_sighup=True):
    """Yields an Editor once its first screen is up. It's killed after time_limit seconds.

    Closing a user's terminal sends SIGHUP, since it's the program's controlling one. With
    sends_sighup=False it isn't, and the program finds out only because its reads and writes fail.
    """
    keyboard, terminal = pty.openpty()
    fcntl.ioctl(terminal, termios.TIOCSWINSZ, struct.pack("4H", rows, columns, 0, 0))
    program = subprocess.Popen(
        [os.environ["PROGRAM"], path.name],
        stdin=terminal,
        stdout=terminal,
        cwd=path.parent,
        start_new_session=sends_sighup,
        preexec_fn=(lambda: fcntl.ioctl(0, termios.TIOCSCTTY, 0)) if sends_sighup else None,
    )
    os.close(terminal)
    editor = Editor(program, keyboard)
    deadline = time.monotonic() + time_limit
    watchdog = threading.Timer(time_limit, program.kill)
    watchdog.start()
    try:
        editor.press("", "quit")
        yield editor
        assert time.monotonic() < deadline, "it was killed for taking too long"
    finally:
        watchdog.cancel()
        watchdog.join()
        program.kill()
        program.wait()
        if editor.keyboard is not None:
            os.close(keyboard)
