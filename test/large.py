#!/usr/bin/env python3
"""Opens a crowded campus that spans the whole ground, changes it, and checks what's exported.

It does the same with a directory and a star on each edition. Then it closes the terminal on a
change that can't be saved, and checks what's rescued.
"""
import collections
import fcntl
import json
import os
import pty
import random
import re
import signal
import struct
import subprocess
import termios
import time

PLACES_ACROSS, PLACES_DOWN = 40, 50


def rect(left, top, width, height):
    return {"left": left, "top": top, "right": left + width - 1, "bottom": top + height - 1}


def name_for(number):
    return "Hall N" + "".join(chr(ord("a") + int(digit)) for digit in f"{number:04}")


def make_campus():
    rng = random.Random(1)
    parts = [rect(-1200, -1200, 600, 600), rect(1199, 1199, 1, 1)]
    for row in range(PLACES_DOWN):
        for column in range(PLACES_ACROSS):
            parts.append(rect(column * 18, row * 8, rng.randint(3, 15), rng.randint(2, 6)))

    places = [
        {
            "id": number,
            "name": name_for(number),
            "importance": rng.choice(["major", "normal", "minor"]),
            "footprint": [part],
            "entrances": [{"x": (part["left"] + part["right"]) // 2, "y": part["bottom"]}],
        }
        for number, part in enumerate(parts)
    ]
    ground = rect(-1200, -1200, 2400, 2400)
    editions = [{"name": f"Scale {scale}", "crop": ground, "scale": scale} for scale in (1, 2, 3, 4)]
    return {"places": places, "editions": editions}


def open_editor():
    keyboard, terminal = pty.openpty()
    fcntl.ioctl(terminal, termios.TIOCSWINSZ, struct.pack("4H", 50, 160, 0, 0))
    command = [os.environ["PROGRAM"], "large.json"]
    program = subprocess.Popen(command, stdin=terminal, stdout=terminal)
    os.close(terminal)
    return keyboard, program


def names_in(path):
    with open(path) as file:
        return [place["name"] for place in json.load(file)["places"]]


def press(keys, expected):
    start, output = time.monotonic(), b""
    os.write(keyboard, keys.encode() + b"\x0c")  # Ctrl-L repaints, so each word comes whole.
    while expected.encode() not in output:
        output += os.read(keyboard, 1 << 16)
    print(f"{keys!r} took {time.monotonic() - start:.2f} s")


signal.alarm(120)  # Ends the script if the program never shows what it waits for.
campus = make_campus()
with open("large.json", "w") as file:
    json.dump(campus, file)

keyboard, program = open_editor()
try:
    press("", "quit")
    press("]]]n\x15Visitor Center\r", "Center")
    press("\t", "2400×2400")
    press("\t\t", "800×800")
    press("e", "Wrote")
    os.write(keyboard, b"q")
    try:
        while os.read(keyboard, 1 << 16):
            pass
    except OSError:
        pass  # On Linux, this is how a read says that the program has closed the terminal.
    assert program.wait() == 0
finally:
    program.kill()

names = names_in("large.json")
assert names.count("Visitor Center") == 1

for scale in (1, 2, 3, 4):
    with open(f"maps/large-scale-{scale}.txt", encoding="utf-8") as file:
        text = file.read()
    mentions = collections.Counter(re.findall(r"N[a-j]{4}|Center", text))
    assert mentions == collections.Counter(name.split()[1] for name in names), scale
    assert sum(text.count(arrow) for arrow in "▲▼◄►") == len(names), scale
    unplaced = text.count("(no room)")
    print(f"1:{scale} has {unplaced} unplaced")
    assert scale > 2 or unplaced == 0

keyboard, program = open_editor()
try:
    press("", "quit")
    for scale in (1, 2, 3, 4):
        press("\t", f"{2400 // scale}×{2400 // scale}")
        press("g", "┬")
        press("[[y", "★")  # On a label in the crowd, which has to move.
    press(">>>e", "Wrote")
finally:
    program.kill()
    program.wait()
    os.close(keyboard)

for scale in (1, 2, 3, 4):
    with open(f"maps/large-scale-{scale}.txt", encoding="utf-8") as file:
        picture, star_line, directory, *rest = file.read().split("\n\n")
    assert picture.count("★") == 1 and re.fullmatch(r"★ You are here \([A-Z]+\d+\)", star_line), scale
    rows = [re.findall(r"(\d*) *(\w+ \w+) \(([A-Z]+\d+)\)", row) for row in directory.splitlines()[1:]]
    entries = [row[column] for column in range(len(rows[0])) for row in rows if column < len(row)]
    assert [name for _, name, _ in entries] == sorted(names), scale
    assert entries[0][1:] == ("Hall Naaaa", "A1"), scale

    numbers = [int(number) for number, _, _ in entries if number]
    on_map = "\n".join(row[4:] for row in picture.splitlines()[2:])
    assert numbers == list(range(1, len(numbers) + 1)), scale
    assert numbers == sorted(map(int, re.findall(r"\d+", on_map))), scale

    unplaced = "".join(rest)
    mentions = re.findall(r"N[a-j]{4}|Center", on_map + unplaced)
    mentions += [name.split()[1] for number, name, _ in entries if number]
    assert sorted(mentions) == sorted(name.split()[1] for name in names), scale
    print(f"1:{scale} has {unplaced.count('(no room)')} unplaced with a directory")

assert not os.path.exists("maps/large-unsaved.json")
keyboard, program = open_editor()
try:
    press("", "quit")
    with open("large.json", "w") as file:
        file.write("{}")
    press("]]n\x15Annex\r", "large-unsaved.json")
    press("]n\x15Shop\r", "Shop")
    os.close(keyboard)
    program.wait()
finally:
    program.kill()

rescued = names_in("maps/large-unsaved.json")
assert len(rescued) == len(names) and {"Annex", "Shop"} <= set(rescued)
with open("large.json") as file:
    assert file.read() == "{}"
