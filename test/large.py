#!/usr/bin/env python3
"""Runs a crowded campus that spans the whole ground through the built program."""
import collections
import random
import re

from driver import names_in, new_file, open_editor, rect

PLACES_ACROSS, PLACES_DOWN = 40, 50
SCALES = (1, 2, 3, 4)

# The second word of any place's name, which is that place's alone.
MENTION = r"N[a-j]{4}|Center"


def name_for(number):
    return "Hall N" + "".join(chr(ord("a") + int(digit)) for digit in f"{number:04}")


def large_file(**settings):
    """Writes the campus, with these settings on each edition, and returns its path."""
    rng = random.Random(1)
    parts = [rect(-1200, -1200, 600, 600), rect(1199, 1199, 1, 1)]
    for row in range(PLACES_DOWN):
        for column in range(PLACES_ACROSS):
            parts.append(rect(column * 18, row * 8, rng.randint(3, 15), rng.randint(2, 6)))

    places = [
        {
            "id": number,
            "name": name_for(number),
            "importance": rng.choice(["major", "normal", "minor"]),
            "footprint": [part],
            "entrances": [{"x": (part["left"] + part["right"]) // 2, "y": part["bottom"]}],
        }
        for number, part in enumerate(parts)
    ]
    ground = rect(-1200, -1200, 2400, 2400)
    editions = [
        {"name": f"Scale {scale}", "crop": ground, "scale": scale, **settings} for scale in SCALES
    ]
    return new_file("large.json", {"places": places, "editions": editions})


def open_large(path, **options):
    return open_editor(path, rows=50, columns=160, time_limit=120, **options)


def exported(path, scale):
    return (path.parent / f"maps/large-scale-{scale}.txt").read_text(encoding="utf-8")


def rescue_file(path):
    return path.parent / "maps/large-unsaved.json"


def rename_and_export():
    """A change is saved, and each export has every place once, and every entrance."""
    path = large_file()
    with open_large(path) as editor:
        editor.press("]]]n\x15Visitor Center\r", "Center")
        editor.press("\t", "2400×2400")
        editor.press("\t\t", "800×800")
        editor.press("e", "Wrote")
        assert editor.quit() == 0

    names = names_in(path)
    assert names.count("Visitor Center") == 1 and not rescue_file(path).exists()
    with open_large(path) as editor:
        editor.press("[", "Center")

    for scale in SCALES:
        text = exported(path, scale)
        mentions = collections.Counter(re.findall(MENTION, text))
        assert mentions == collections.Counter(name.split()[1] for name in names), scale
        assert sum(text.count(arrow) for arrow in "▲▼◄►") == len(names), scale
        unplaced = text.count("(no room)")
        print(f"1:{scale} has {unplaced} unplaced")
        assert scale > 2 or unplaced == 0


def export_with_directory_and_star():
    """Each export has the star and its line, and a directory that matches its map."""
    path = large_file()
    with open_large(path) as editor:
        editor.press("]]]n\x15Visitor Center\r", "Center")
        for scale in SCALES:
            editor.press("\t", f"{2400 // scale}×{2400 // scale}")
            editor.press("g", "┬")
            editor.press("[[y", "★")  # On a label in the crowd, which has to move.
        editor.press(">>>e", "Wrote")
        assert editor.quit() == 0

    assert not rescue_file(path).exists()
    for scale in SCALES:
        check_directory_and_star(exported(path, scale), names_in(path), scale)


def check_directory_and_star(text, names, scale):
    picture, star_line, directory, *rest = text.split("\n\n")
    assert picture.count("★") == 1, scale
    assert re.fullmatch(r"★ You are here \([A-Z]+\d+\)", star_line), scale

    entry = r"(\d*) *(\w+ \w+) \(([A-Z]+\d+)\)"
    rows = [re.findall(entry, row) for row in directory.splitlines()[1:]]
    entries = [row[column] for column in range(len(rows[0])) for row in rows if column < len(row)]
    assert [name for _, name, _ in entries] == sorted(names), scale
    assert entries[0][1:] == ("Hall Naaaa", "A1"), scale

    numbers = [int(number) for number, _, _ in entries if number]
    on_map = "\n".join(row[4:] for row in picture.splitlines()[2:])
    assert numbers == list(range(1, len(numbers) + 1)), scale
    assert numbers == sorted(map(int, re.findall(r"\d+", on_map))), scale

    unplaced = "".join(rest)
    mentions = re.findall(MENTION, on_map + unplaced)
    mentions += [name.split()[1] for number, name, _ in entries if number]
    assert sorted(mentions) == sorted(name.split()[1] for name in names), scale
    print(f"1:{scale} has {unplaced.count('(no room)')} unplaced with a directory")


def close_terminal_on_unsaved_work(sends_sighup):
    """Work that can't be saved is rescued, and the file that someone else wrote is left alone."""
    path = large_file(has_directory=True, star={"x": 0, "y": 0})
    count = len(names_in(path))
    with open_large(path, sends_sighup=sends_sighup) as editor:
        path.write_text("{}")
        editor.press("]]n\x15Annex\r", "large-unsaved.json")
        editor.press("]n\x15Shop\r", "Shop")
        editor.close_terminal()

    rescued = names_in(rescue_file(path))
    assert len(rescued) == count and {"Annex", "Shop"} <= set(rescued), sends_sighup
    assert path.read_text() == "{}", sends_sighup


if __name__ == "__main__":
    rename_and_export()
    export_with_directory_and_star()
    close_terminal_on_unsaved_work(sends_sighup=True)
    close_terminal_on_unsaved_work(sends_sighup=False)
