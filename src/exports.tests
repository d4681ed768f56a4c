// Exporting with e, on a simulated machine.
import server/scenarios { HostProcess, read_file, wait, write_file }
import ./fixtures {
  chapel_on_path, gym_and_lots, gym_and_pool, gym_at_half_size, kiosk_and_gym, one_building,
  with_edition, with_star,
}
import ./machine { files_in_maps, open_campus, open_editor, press, screen }
import ./main { on_machine }
import ./typing { escape, poster }

const two_editions = poster + "HHKKcLJ\r../Visitor Card\r"

// Returns whether the edition on the screen is, row for row, the map in an exported file.
fn shows_map_of(app: HostProcess, file: Str) -> Bool {
  text = read_file(file) else return false
  rows = text.lines().filter_map(line => (try line.strip_prefix("│")).strip_suffix("│"))
  shown = screen(app)
  on_screen = shown.lines()[1..=rows.size].map(line => "{line.cut_text("·").0}")
  on_screen == rows.map(row => "{row}")
}

// Types the keys, and returns what is then exported for Card and for Poster.
fn exported(app: HostProcess, keys: Str) -> List<Text> {
  press(app, "{keys}h", " named, ")
  press(app, "e", "Wrote")
  ["card", "poster"].map(name => read_file("maps/campus-{name}.txt") else panic("it was written"))
}

test "e exports every edition" with scenarios {
  (arguments, start) = each(("campus.json", "maps/campus"), ("2027.json --out print", "print/2027"))
  on_machine(() => {
    app = open_editor(arguments)
    press(app, "e", "There's nothing to export.")
    press(app, two_editions + "e", "Wrote")
    expect read_file("{start}-poster.txt") is some(large)
      and large.contains("│        ║  Gym  ║        │")
    expect read_file("{start}-visitor-card.txt") is some(small) and small.contains("│║  Gym  ║│")
  })
}

test "each exported file has its own edition's pins and scale, as on the screen" with scenarios {
  on_machine(() => {
    app = open_editor()
    press(app, poster + "lfcLLLJJJ\rCard\re", "Wrote")
    press(app, "\t]pK\r\t-]phhhhh\r", "pinned")
    press(app, "e", "Wrote")
    press(app, "\t\t", "25×13")
    expect shows_map_of(app, "maps/campus-poster.txt")
    expect read_file("maps/campus-poster.txt")?.lines()[4] == "│           Gym           │"

    press(app, "\t", "13×7")
    expect shows_map_of(app, "maps/campus-card.txt")
    expect read_file("maps/campus-card.txt")?.lines()[5] == "│Gym ║   ║    │"
  })
}

test "a directory is exported, saved with its columns, and undone, on its own edition"
    with scenarios {
  drawn = with_edition(gym_and_lots(), "Poster")
  on_machine(() => {
    first = open_campus(drawn)
    press(first, "\t", "24×11")
    plain = exported(first, "")
    two_rows = exported(first, "g")
    expect two_rows[0].ends_with("Directory\nécole (B2)   Lot 2 (B2)\nGym (A1)     Lot 10 (B1)\n")
    expect exported(first, ">") == two_rows and two_rows[1] == plain[1]
    one_row = exported(first, ">")
    expect one_row[0].ends_with("Directory\nécole (B2)   Gym (A1)   Lot 2 (B2)   Lot 10 (B1)\n")
    expect exported(first, "g") == plain and one_row[1] == plain[1]
    press(first, "<", "The directory is off.")
    first.type_text("q")
    expect first.wait_for_exit(2s) == 0

    second = open_editor()
    expect exported(second, "\tg") == one_row
    expect exported(second, "u") == plain
  })
}

test "a star is exported on its own edition, and is still there when the file is opened again"
    with scenarios {
  drawn = with_edition(gym_and_pool(), "Poster")
  on_machine(() => {
    first = open_campus(drawn)
    plain = exported(first, "\t")
    starred = exported(first, "JJjllyyu")
    expect starred[0].lines()[11].starts_with("│  ★ ") and starred[1] == plain[1]
    expect starred[0].ends_with("┘\n\n★ You are here\n")
    first.type_text("q")
    expect first.wait_for_exit(2s) == 0

    second = open_editor()
    expect exported(second, "\t") == starred
    expect exported(second, "JJjlly") == plain
  })
}

test "an export replaces its own file, and leaves that of a renamed edition" with scenarios {
  on_machine(() => {
    write_file("plans/2027.json", "\{}")
    write_file("maps/2027-card.txt", "last week's map")
    app = open_editor("plans/2027.json")
    press(app, "c\rCard\re", "Wrote 2027-card.txt")
    press(app, "ns\re", "Wrote 2027-cards.txt")
    expect read_file("maps/2027-card.txt") == "Card\n┌─┐\n│ │\n└─┘\n"
    expect read_file("maps/2027-cards.txt") == "Cards\n┌─┐\n│ │\n└─┘\n"
  })
}

test "an export says how many places were unplaced, on all the editions together" with scenarios {
  on_machine(() => {
    app = open_editor()
    press(app, "b\rKiosk\rdc\rDot\rc\rSpot\re", "They list 2 as unplaced.")
    expect read_file("maps/campus-spot.txt")
      == "Spot\n┌─┐\n│▲│\n└─┘\n\nUnplaced\n- Kiosk (no room)\n"
  })
}

test "an export says so while a label is without a pointer" with scenarios {
  on_machine(() => {
    app = open_campus(kiosk_and_gym(), "c.json")
    press(app, "\tllllljye", "Wrote c-card.txt in maps. They have 1 without a pointer.")
    press(app, "y", "* Kiosk")
    press(app, "e", "Wrote c-card.txt in maps.\n")
  })
}

test "an export counts the labels without a pointer on all the editions, after the unplaced"
    with scenarios {
  var drawn = with_edition(with_edition(with_star(kiosk_and_gym(), 5, 1), "Sign"), "Tag")
  drawn.editions[2].scale = 4
  on_machine(() => {
    app = open_campus(drawn)
    press(app, "e", "Wrote")
    expect screen(app).replace("\n", " ").contains("1 as unplaced. They have 2 without a pointer.")
  })
}

test "an export drops the question about a path, as any other key does" with scenarios {
  on_machine(() => {
    app = open_campus(chapel_on_path())
    press(app, "JLLx", "A path is under this label.")
    press(app, "e", "Wrote")
    press(app, "x", "A path is under this label.")
  })
}

test "an export that fails says so" with scenarios {
  on_machine(() => {
    write_file("maps", "This is a file, and not a folder.")
    press(open_editor(), two_editions + "e", "The export didn't finish")
  })
}

test "e, q and Tab do nothing during a drag" with scenarios {
  on_machine(() => {
    app = open_campus(gym_at_half_size(), "c.json")
    press(app, "b", "Enter drop")
    dragging = screen(app)
    for keys in ["e", "q", "\t"] {
      app.type_text(keys)
      wait(1s)
      expect screen(app) == dragging and app.exit_code() is none and files_in_maps().is_empty()
    }

    press(app, escape, "e export")
    press(app, "e", "Wrote c-card.txt in maps.")
  })
}

test "an export stops at an edition whose name is too long for a file's" with scenarios {
  var drawn = with_edition(with_edition(one_building("Gym"), "x".repeat(300)), "Last")
  drawn.editions[0].name = "First"
  on_machine(() => {
    press(open_campus(drawn, "c.json"), "e", "The export didn't finish")
    expect files_in_maps() == ["c-first.txt"]
  })
}
