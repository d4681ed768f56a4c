#!/usr/bin/env python3
"""Ends the program while a slow layout has frozen its screen, and checks that the work is kept.

A simulated layout takes no time, so only the built program can show this. To run it:

    stet build && PROGRAM=$PWD/tmp/main slow/frozen.py
"""
import concurrent.futures
import contextlib
import fcntl
import json
import os
import pathlib
import pty
import signal
import struct
import subprocess
import tempfile
import termios
import threading
import time

RENAME = "]n\x15Zed\r"


def slow_campus():
    """Its edition takes about 10 s to lay out."""
    places = []
    for k in range(2000):
        left, top = 16 * (k % 50), 8 * (k // 50)
        places.append({
            "id": k,
            "name": f"Memorial Hall {2000 - k}",
            "importance": "minor" if k % 9 else "major",
            "footprint": [{"left": left, "top": top, "right": left + 3, "bottom": top + 3}],
        })
    crop = {"left": 0, "top": 0, "right": 799, "bottom": 319}
    edition = {"name": "Card", "crop": crop, "scale": 3, "has_directory": True}
    return {"places": places, "editions": [edition]}


@contextlib.contextmanager
def frozen_editor(steps):
    """Types each step's keys and waits for its text. The last step's keys freeze the screen."""
    folder = pathlib.Path(tempfile.mkdtemp(dir="."))
    (folder / "c.json").write_text(json.dumps(slow_campus()))
    keyboard, terminal = pty.openpty()
    fcntl.ioctl(terminal, termios.TIOCSWINSZ, struct.pack("4H", 24, 80, 0, 0))
    program = subprocess.Popen(
        [os.environ["PROGRAM"], "c.json"],
        stdin=terminal,
        stdout=terminal,
        cwd=folder,
        # Closing a terminal sends SIGHUP only to the session that it controls.
        start_new_session=True,
        preexec_fn=lambda: fcntl.ioctl(0, termios.TIOCSCTTY, 0),
    )
    os.close(terminal)
    watchdog = threading.Timer(240, program.kill)
    watchdog.start()
    try:
        for keys, expected in [("", "quit"), *steps]:
            os.write(keyboard, keys.encode())
            output = b""
            while expected.encode() not in output:
                output += os.read(keyboard, 1 << 16)
        time.sleep(1)
        yield folder, keyboard, program
    finally:
        watchdog.cancel()
        program.kill()


def files_with_zed(folder):
    return [path.name for path in folder.rglob("*.json") if '"Zed"' in path.read_text()]


def close_terminal(*steps):
    with frozen_editor(steps) as (folder, keyboard, program):
        os.close(keyboard)
        program.wait()
    assert files_with_zed(folder) == ["c.json"], steps


def signal_twice(number):
    with frozen_editor([(RENAME + "\t", "")]) as (folder, _, program):
        for _ in range(2):
            program.send_signal(number)
            time.sleep(0.5)
        assert program.wait() == -number, number
    assert files_with_zed(folder) == ["c.json"], number


if __name__ == "__main__":
    with tempfile.TemporaryDirectory() as scratch, concurrent.futures.ProcessPoolExecutor() as pool:
        os.chdir(scratch)
        runs = [
            pool.submit(close_terminal, (RENAME + "e", "")),
            pool.submit(close_terminal, (RENAME + "\t", "")),
            pool.submit(close_terminal, ("\t", "unplaced"), (RENAME, "")),
            pool.submit(signal_twice, signal.SIGTERM),
            pool.submit(signal_twice, signal.SIGINT),
        ]
    failures = [run.exception() for run in runs if run.exception()]
    assert not failures, failures
