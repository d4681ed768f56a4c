#!/usr/bin/env python3
"""Ends the program while a slow layout has frozen its screen, and checks that the work is kept.

A simulated layout takes no time, so only the built program can show this. To run it:

    stet build && PROGRAM=$PWD/tmp/main slow/frozen.py
"""
import concurrent.futures
import contextlib
import os
import pathlib
import signal
import sys
import tempfile
import time

sys.path.insert(0, str(pathlib.Path(__file__).resolve().parent.parent / "test"))
from driver import new_file, open_editor, rect

RENAME = "]n\x15Zed\r"


def slow_file():
    """Its edition takes about 10 s to lay out."""
    places = [
        {
            "id": k,
            "name": f"Memorial Hall {2000 - k}",
            "importance": "minor" if k % 9 else "major",
            "footprint": [rect(16 * (k % 50), 8 * (k // 50), 4, 4)],
        }
        for k in range(2000)
    ]
    edition = {"name": "Card", "crop": rect(0, 0, 800, 320), "scale": 3, "has_directory": True}
    return new_file("c.json", {"places": places, "editions": [edition]})


@contextlib.contextmanager
def frozen_editor(path, keys, on_edition=False):
    """Yields the editor a second after these keys have frozen its screen."""
    with open_editor(path, rows=24, columns=80, time_limit=240) as editor:
        if on_edition:
            editor.press("\t", "unplaced")
        editor.type(keys)
        time.sleep(1)
        yield editor


def files_with_zed(path):
    return [file.name for file in path.parent.rglob("*.json") if '"Zed"' in file.read_text()]


def close_terminal(keys, on_edition=False):
    path = slow_file()
    with frozen_editor(path, keys, on_edition) as editor:
        editor.close_terminal()
    assert files_with_zed(path) == ["c.json"], keys


def signal_twice(number):
    path = slow_file()
    with frozen_editor(path, RENAME + "\t") as editor:
        for _ in range(2):
            editor.program.send_signal(number)
            time.sleep(0.5)
        assert editor.program.wait() == -number, number
    assert files_with_zed(path) == ["c.json"], number


if __name__ == "__main__":
    with tempfile.TemporaryDirectory() as scratch, concurrent.futures.ProcessPoolExecutor() as pool:
        os.chdir(scratch)
        runs = [
            pool.submit(close_terminal, RENAME + "e"),
            pool.submit(close_terminal, RENAME + "\t"),
            pool.submit(close_terminal, RENAME, on_edition=True),
            pool.submit(signal_twice, signal.SIGTERM),
            pool.submit(signal_twice, signal.SIGINT),
        ]
    failures = [run.exception() for run in runs if run.exception()]
    assert not failures, failures
