// These tests type at the view, which a Session runs with no terminal.
import random
import unicode
import ./campus { Campus }
import ./fixtures {
  Seed, Small, building, campus_of, example, gym_and_lots, gym_and_pool, is_right_by, kiosk_and_gym,
  page_of, random_campus, rect, visitor_card, with_directory, with_pin, with_star,
}
import ./geometry { Scale }
import ./layout
import ./squares
import ./text_map
import ./typing { click, commands, escape, go, gym, mouse_drag, pinned, poster, poster_and_card }
import ./window { Window, after }

test "each edition is labeled by itself, at its own scale" {
  both = poster + "HHKKnnasium\r" + "cLJ\rCard\r"
  expect after(both + "\t").screen.contains("1 named, 0 in the key")
  small = after(both + "\t\t-")
  expect small.screen.contains("Card 1:2") and small.screen.contains("1 Gymnasium")
  expect after(both + "\t+").screen.contains("The scales go from 1:1 to 1:4.")
}

test "a label is dragged and pinned, gets a pointer, and is let go again" {
  window = after(pinned)
  expect [window.row(3), window.row(4), window.row(5)]
    == ["           Gym", "            │", "        ╔═══╧═══╗"]
  expect window.screen.contains("Gym (normal, pinned)") and window.screen.contains("* Gym")
  expect after(pinned + "x").screen.contains("║  Gym  ║")
  expect after(pinned + "xx").screen.contains("That label isn't pinned.")
}

test "a pinned label stays put when its building moves, and only on its own edition" {
  window = after(pinned + "\t]mHjj\r\t")
  expect window.row(3) == after(pinned).row(3) and window.row(8) == "║       ╟──┘"
  expect after(pinned + "\t").screen.contains("║  Gym  ║")
}

test "a held label can be wrapped" {
  window = after(pinned + "n Hall\rpw\r")
  expect [window.row(3), window.row(4)] == ["           Gym", "           Hall"]
}

test "a label that has just been wrapped can be dragged to the edge of the map" {
  drawn = campus_of([building("School of Fine Art", rect(0, 0, 22, 3))], rect(0, 0, 30, 10))
  expect after("\t]pwwJLLLL\r", drawn).state.page.entries[0].pin == rect(23, 5, 7, 3)
}

test "a label can't be pinned on an entrance or over the edge" {
  expect after(poster + "]jjd\t]pjj\r").screen
    .contains("the pinned label of Gym would run into an entrance.")
  expect after(poster + "\t]pLLL\r").screen.contains("would run into the edge of the crop.")
}

test "a change that would hide a pinned label is refused" {
  expect after(pinned + "nnasium and Pool\r").screen.contains("On Poster, the pinned label of Gym")
  expect after(pinned + "\tfmJ\r").screen.contains("would run into the edge of the crop.")
}

test "g, > and < set one edition's directory, and are undone a step at a time" {
  var window = after(poster_and_card + "g>\t\t")
  steps = [(false, 2), (true, 2), (true, 3), (true, 4), (true, 3), (false, 3), (true, 3)]
  for index, key in ["", "g", ">", ">", "<", "g", "g"] {
    window.press(key)
    expect window.directories() == [(false, 2), steps[index]]
  }

  for step in reverse steps[..6] {
    window.press("u")
    expect window.directories() == [(false, 2), step]
  }
}

test "> and < are refused past 9 and 1, and while the directory is off" {
  (keys, refused, settings, message) = each(
    ("g>>>>>>>", ">", (true, 9), "A directory has from 1 to 9 columns."),
    ("g<", "<", (true, 1), "A directory has from 1 to 9 columns."),
    ("", ">", (false, 2), "The directory is off."),
    ("gg", "<", (false, 2), "The directory is off."),
  )
  var window = after(poster + "\t" + keys)
  expect window.directories() == [settings] and not window.screen.contains(message)
  window.press(refused)
  expect window.directories() == [settings] and window.screen.contains(message)
}

test "a label is unpinned on one edition, and stays pinned on the other" {
  editions = after(poster_and_card + "\t]pK\r\t]pJ\rx").state.campus.editions
  expect editions.map(edition => edition.pins.keys()) == [[1], []]
}

test "a label is pinned just where it's dropped, at any scale and on either side of 0,0" {
  (smaller, drag) = (each("", "-", "--", "---"), each("hhhkk", "llj"))
  var window = after(poster_and_card + "\t\t" + smaller + "]p" + drag)
  some(:label(held)) = window.state.drag else panic("no label is held")
  dropped = window.state.dragged(held.box, held.grabbed)
  window.press("\r")
  expect window.state.drag is none and window.state.page.entries[0].pin == dropped
}

test "a card can be made larger again after a label is pinned in its top row" {
  drawn = campus_of([building("Gym", rect(9, 12, 21, 9))], rect(2, 2, 40, 28), 3)
  window = after("\t]pKk\r+", drawn)
  expect window.screen.contains("Card 1:2") and window.row(1).contains("Gym")
}

test "a place that has only a number is pinned by its whole name, from the cursor" {
  places = [
    building("Chapel", rect(5, 0, 3, 3)),
    building("Gym", rect(8, 0, 5, 3)),
    building("Art", rect(0, 0, 5, 3)),
  ]
  var window = after("\t[", campus_of(places, rect(0, 0, 13, 3)))
  expect window.screen.contains("║Art║║1║║Gym║") and window.screen.contains("Chapel (normal)")
  window.press("p")
  expect window.state.drag is some(:label(held)) and held.box == rect(6, 1, 6, 1)
  window.press("j\r")
  expect window.state.page.entries[0].label?.box == rect(6, 2, 6, 1)
  expect window.screen.contains("╚═══╝╚Chapel╝") and window.screen.contains("3 named, 0 in the key")
}

test "the mouse draws a building, and moves it" {
  drawn = mouse_drag((2, 2), (10, 4)) + "Gym\r"
  expect after(drawn).state.campus.places[0].footprint
    == [Rect { left: 2, top: 1, right: 10, bottom: 3 }]
  expect after(drawn + mouse_drag((3, 3), (4, 5))).state.campus.places[0].footprint[0].top == 3
}

test "the mouse moves a frame by its edge, and resizes it by its corner" {
  card = "cLLJJ\rCard\r"
  expect after(card + mouse_drag((16, 3), (18, 4))).crop()
    == Rect { left: 2, top: 1, right: 18, bottom: 9 }
  expect after(card + mouse_drag((16, 9), (18, 10))).crop()
    == Rect { left: 0, top: 0, right: 18, bottom: 9 }
}

test "the mouse pins a label, and does nothing on open ground" {
  expect after(poster + "\t" + mouse_drag((12, 7), (12, 3))).row(3) == after(pinned).row(3)
  expect after(poster + "\t" + mouse_drag((1, 1), (12, 7))).state.campus.editions[0].pins.is_empty()
}

test "a drag that begins on the tabs, the list or the dots moves nothing" {
  (clicked, from) = each(
    (gym + click((2, 2)), (20, 0)),
    (poster + "\t" + click((12, 7)), (75, 3)),
    (gym + "cHK\rCard\r\t", (4, 15)),
  )
  expect after(clicked + mouse_drag(from, (3, 2))).state.campus.value
    == after(clicked).state.campus.value
}

test "a drag doesn't move a building behind a dialog" {
  window = after(gym + "\x1b[<0;3;3M" + each("n", "?") + "\x1b[<32;20;4M\x1b[<0;20;4m")
  expect window.state.campus.value == after(gym).state.campus.value
}

test "? lists the keys, and they wait until it's closed" {
  expect after("?").screen.contains("drag out a path")
  expect ["g             turn the grid", "> <           give the directory", "The mouse drags"].all(
    line => after("?").screen.contains(line)
  )
  expect after("?b" + escape).state.drag is none and after("?" + escape).screen == after("").screen
}

test "the whole list of keys fits on a screen of 80 by 24" {
  var window = after("?")
  window.resize(80, 24)
  window.press("")
  expect ["On every page", `y             put the "You are here" star`, "The mouse drags"].all(
    line => window.screen.contains(line)
  )
  expect window.screen.contains("? in the list marks a pinned label that is without a pointer")
}

test "the screen shows the map that is exported" {
  window = after(pinned + "\tHkkbhhj\rObservatory\r\t")
  exported = window.exported()
  expect exported.contains("Observatory")
  for row in 0..13 {
    expect exported.lines()[row + 2] == "│{unicode.pad_end(window.row(row + 1), 25)}│"
  }
}

test "wherever it's scrolled to, the screen shows that part of the exported map" (
  seed: Seed,
  scale: Scale,
  pin_count: Small,
) {
  // The export is drawn in bands of 64 rows, and this makes two of them meet among the buildings.
  var drawn = random_campus(seed, scale, pin_count)
  drawn.editions[0].crop = Rect { left: -30, top: -64 * scale, right: 40, bottom: 20 }
  page = page_of(drawn)
  exported = text_map.render("", page)
  map_rows = exported.lines()[2..].map(line => line.trim_prefix("│").char_list())

  var window = after("\t", drawn)
  window.resize(30, 12)
  for keys in ["]", "]", "[[[", "LLJ", "HKK"] {
    window.press(keys)
    (column, row) = window.cursor else panic("the cursor is hidden")
    left = window.state.cursor.x - page.frame.left - column
    top = window.state.cursor.y - page.frame.top - (row - 1)

    // The map has 21 of the columns, and all the rows but the first and the last two.
    width = min(21, page.frame.width())
    for index, line in window.screen.lines()[1..10] {
      expect line.char_list()[..width] == map_rows[top + index][left..left + width]
    }
  }
}

test "a map that fits on the screen has the export's marks along its top and left" {
  window = after("\tg", gym_and_lots())
  exported = text_map.render("Card", window.state.page.value)
  for row in 1..=12 {
    expect window.screen.lines()[row].char_list()[..26] == exported.lines()[row].char_list()[..26]
  }
}

// The gym is in AB11, the last square, and the cursor is on its top left corner.
fn far_corner() -> Window {
  var window = after("\tg", campus_of([building("Gym", rect(271, 51, 6, 3))], rect(0, 0, 280, 55)))
  window.resize(80, 24)
  window.press("L".repeat(33) + "l".repeat(7) + "J".repeat(12) + "jjj")
  window
}

test "a square that has only begun to scroll into view has its letter and its number" {
  var window = far_corner()
  expect window.cursor == (55, 21) and window.screen.contains("Gym (normal)")
  expect window.text_at(44, 1, 12) == "┬────AA───AB" and window.text_at(0, 21, 3) == "11│"

  window.press("LJ")
  expect window.text_at(46, 1, 10) == "┬────AB───" and window.text_at(0, 19, 3) == "11│"
}

test "beside the grid's marks, the mouse pins a label where it's dropped" {
  var window = far_corner()
  window.press("LJ")
  expect window.text_at(48, 19, 3) == "Gym"
  window.press(mouse_drag((48, 19), (30, 10)))
  expect window.text_at(30, 10, 3) == "Gym"
    and window.state.page.entries[0].pin == rect(254, 43, 3, 1)
}

test "a press on the grid's marks isn't on the part of the map that has scrolled under them" {
  var window = far_corner()
  was = copy window.screen
  window.press(mouse_drag(each((2, 10), (30, 1)), (20, 12)))
  expect window.screen == was and window.cursor == (55, 21)
}

test "wherever it's scrolled to, the screen has the exported map, and the marks of its squares" (
  seed: Seed,
  scale: Scale,
) {
  var drawn = with_directory(random_campus(seed, scale, 2)), rng = random.new(u64(seed))
  drawn.editions[0].crop = Rect { left: -280 * scale, top: -50 * scale, right: 40, bottom: 20 }
  var window = after("\t]", drawn)
  window.resize(40, 12)
  frame = window.state.page.frame
  (columns, rows) = (squares.columns_of(frame), squares.rows_of(frame))
  exported = text_map.render("", window.state.page.value)
  for _ in 0..8 {
    window.press(["h", "l", "j", "k", "H", "L", "J", "K"][rng.below(8)].repeat(1 + rng.below(6)))
    (column, row) = window.cursor else panic("the cursor is hidden")
    left = window.state.cursor.x - frame.left - (column - 3)
    top = window.state.cursor.y - frame.top - (row - 2)

    // The map has 25 of the columns, and 8 of the rows.
    for y in 0..8 {
      expect window.screen.lines()[2 + y].char_list()[3..28]
        == exported.lines()[2 + top + y].char_list()[3 + left..28 + left]
    }

    for x in 0..25 {
      square = columns.square_at(left + x)
      from = max(0, columns.first_cell(square) - left)
      to = min(24, columns.last_cell(square) - left)
      start = min(from, to - 1)
      expect window.text_at(3 + start, 1, to - start + 1).contains(squares.column_name(square))
    }

    for y in 0..8 {
      square = rows.square_at(top + y)
      marked = List
        .filled_by(8, at => at)
        .filter(at => window.text_at(0, 2 + at, 2).trim() == "{square + 1}")
      expect marked.map(at => rows.square_at(top + at)) == [square]
    }
  }
}

test "the list beside an edition has the key's numbers, and marks the unplaced" {
  window = after("blljj\rChapel\rlkkbjj\rKiosk\rdkdkdjjchhhkk\rCard\r\t")
  expect window.screen.lines()[2].contains("│  ! Kiosk")
    and window.screen.lines()[3].contains("│  1 Chapel")
  expect window.screen.contains("0 named, 1 in the key, 1 unplaced")
}

test "with a directory, the list follows it, keeps its marks, and has the squares" {
  var window = after("\tg", with_pin(visitor_card(4), 14, 4, 2))
  window.resize(80, 24)
  window.press("]]")
  expect window.list()[..4]
    == ["  1 Admissions (B2)", "  2 Ames Hall (A2)", "  ! Bell Tower (B1)", "  3 Birch Hall (A2)"]
  expect window.list()[6] == "  * Gym (C1)" and window.list()[13].ends_with("Whitcombe Li… (A1)")
}

test "with a directory, the status line has the size of the whole page" {
  (keys, size) = each(("g", "27×18"), ("g>", "27×18"), ("g>>", "48×17"), ("g>>g", "24×11"))
  expect after("\t" + keys, gym_and_lots()).screen.contains("\n{size}  4 named, 0 in the key")
  expect after("\t\t-g", example()).screen.contains("\n44×22  7 named, 7 in the key, 0 unplaced")
}

test "that size is the export's, whichever of its lines is the widest" (
  seed: Seed,
  scale: Scale,
  pin_count: Small,
) {
  var drawn = with_directory(random_campus(seed, scale, pin_count), 1 + seed % 9)
  drawn.editions[0].name = "図書館".repeat(1 + seed % 7)
  window = after("\t", drawn)
  exported = text_map.render(drawn.editions[0].name, window.state.page.value)
  width = exported.lines().map(line => unicode.display_width(line)).max() else panic("it has lines")
  expect window.screen.contains("\n{width}×{exported.lines().size}  ")
}

// Returns the column and the row of a star, counted from the first of these lines.
fn find_star(lines: [Str]) -> (Int, Int)? {
  row = try lines.find_where(line => line.contains("★"))
  (try lines[row].char_list().find('★'), row)
}

test "y puts the star down, moves it and takes it away, and u brings it back" {
  var window = after("\t" + go(11, 5) + "y", gym_and_pool())
  expect window.star() == (11, 5) and window.screen.contains("░░░░░░░░░░░★░░░░░░░░░░░░")
  expect window.screen.contains("\n24×11  2 named, 0 in the key, 0 unplaced")

  window.press("g")
  expect window.screen.contains("\n27×19  2 named, 0 in the key, 0 unplaced")
  expect window.screen.count("★") == 1

  window.press(go(-9, 4) + "y")
  expect window.star() == (2, 9) and window.screen.contains("░".repeat(24))
  expect window.exported().contains("\n★ You are here (A2)\n")

  window.press("y")
  expect window.state.campus.value == with_directory(gym_and_pool())
  expect window.screen.contains("\n27×17  ") and not window.screen.contains("★")

  window.press("u")
  expect window.star() == (2, 9) and find_star(window.screen.lines()[2..]) == (4, 9)
}

test "the star isn't on the campus page or another edition, and y does nothing on the campus" {
  starred = after(poster_and_card + "\t\ty")
  expect starred.screen.contains("★") and starred.star() is none
  for keys in ["\t", "\t\t", "\ty"] {
    window = after(poster_and_card + "\t\ty" + keys)
    expect not window.screen.contains("★")
    expect window.state.campus.value == starred.state.campus.value
  }
}

// Puts the star at 35,17 on an empty card of 60 by 30, with the grid on.
fn far_star() -> Window {
  after("\tg" + go(35, 17) + "y", campus_of([], rect(0, 0, 60, 30)))
}

// Returns the star's column and row on an exported map that has a grid, and the page's last line.
fn Window.exported_star(self) -> ((Int, Int)?, Text) {
  text = @exported()
  lines = text.lines()
  (find_star(lines[2..]).map(((x, y)) => (x - 2, y)), "{lines[lines.size - 1]}")
}

test "the star holds to the ground at every scale" {
  var window = far_star()
  for (keys, cell, square) in [
    ("", (35, 17), "D4"),
    ("-", (17, 8), "B2"),
    ("--", (8, 4), "A1"),
    ("+++", (35, 17), "D4"),
  ] {
    window.press(keys)
    expect window.exported_star() == (cell, "★ You are here ({square})")
    expect find_star(window.screen.lines()[2..]) == (cell.0 + 2, cell.1)
  }
}

test "the star is kept while it's outside the crop, and comes back with its line" {
  var window = far_star()
  window.press("\t" + go(59, 29) + "r" + go(-30, -15) + "\r")
  expect window.crop() == rect(0, 0, 30, 15) and not window.exported().contains("★")
  expect not window.exported().contains("You are here")

  window.press("r" + go(10, 5) + "\r")
  expect window.crop() == rect(0, 0, 40, 20)
  expect window.exported_star() == ((35, 17), "★ You are here (D4)")
}

test "the star takes the top left ground of its cell that's within the crop" {
  corner = each(2, -2)
  var window = after("\ty+++HK", campus_of([], rect(corner, corner, 60, 30), 4))
  expect window.star() == (corner, corner) and window.screen.lines()[1].starts_with("★")
  expect window.screen.contains("Card 1:1")

  window.press("---HKly")
  expect window.star() == (corner + 2, corner)
}

test "y takes away a star that's anywhere in its cell, but brings in one that's outside the crop" {
  drawn = campus_of([], rect(2, 2, 60, 30), 4)
  expect after("\ty", with_star(drawn, 3, 3)).star() is none
  expect after("\ty", with_star(drawn, 1, 3)).star() == (2, 2)
}

test "on the example's card, the star's line comes before the key" {
  window = after("\t\t-HKy", example())
  text = text_map.render("Visitor Card", window.state.page.value)
  expect text.lines()[2].starts_with("│★") and text.contains("┘\n\n★ You are here\n\nKey\n")
}

test "y is refused on a pinned label, and so is a pin on the star" {
  refusal = "On Poster, the pinned label of Gym would run into the star."
  window = after(pinned + "y")
  expect window.screen.contains(refusal) and window.star() is none
  expect after(pinned + "kyjpk\r").screen.contains(refusal)
}

test "a pinned label is reported while the star takes away its pointer" {
  var window = after("\t" + go(5, 1) + "y", kiosk_and_gym())
  expect window.text_at(0, 2, 19) == " █   ★        Kiosk"
  expect window.list()[..2] == ["    Gym", "  ? Kiosk"]
  expect window.screen.contains("2 named, 0 in the key, 0 unplaced, 1 without a pointer")
  expect not window.exported().contains("?") and not window.exported().contains("pointer")

  window.press("y")
  expect window.text_at(0, 2, 19) == " █────────────Kiosk"
  expect window.list()[1] == "  * Kiosk" and not window.screen.contains("pointer")
}

test "so is one whose pointer another pinned label takes away, but not one by its building" {
  expect after("\t", with_pin(kiosk_and_gym(), 2, 8, 1)).list()[..2] == ["  * Gym", "  ? Kiosk"]

  window = after("\t", with_pin(kiosk_and_gym(), 1, 2, 1))
  expect window.text_at(0, 2, 7) == " █Kiosk" and window.list()[1] == "  * Kiosk"
}

test "a pinned label that is shown is right by its building, has a pointer, or is reported" (
  seed: Seed,
  scale: Scale,
) {
  var plain = with_star(random_campus(seed, scale, 11), seed % 48 - 24, seed % 19 - 10)
  if each(true, false) { plain.editions[0].crop = rect(-30, -14, 68, 32) }
  var window = after("\t", each(plain, with_directory(plain)))
  window.resize(100, 30)
  window.press("")

  (page, list) = (window.state.page.value, window.list())
  for row, index in page.listing() {
    entry = page.entries[index]
    if entry.pin is not none and entry.label is some(label) {
      is_clear = is_right_by(label.box, entry.footprint, page.frame) or not label.pointer.is_empty()
      expect list[row].starts_with(if is_clear { "  * " } else { "  ? " })
    } else {
      expect not list[row].contains("?")
    }
  }

  count = list.count(row => row.contains("?"))
  expect window.screen.contains(" unplaced, {count} without a pointer") == (count > 0)
  expect window.screen.contains("pointer") == (count > 0)
}

type ScreenSide = Int where 0 <= it <= 100

test "after any commands the page is up to date, and undo goes back to the start" (
  seed: u32,
  columns: ScreenSide,
  rows: ScreenSide,
) {
  var rng = random.new(seed), window = after(pinned)
  window.resize(columns, rows)
  for _ in 0..40 {
    window.press(commands[rng.below(commands.size)])
    drawn = window.state.campus.value
    drawn.validate()
    edition = if window.state.edition is some(index) {
      drawn.editions[index]
    } else {
      drawn.overview()
    }

    page = layout.lay_out(drawn, edition)
    expect window.state.page.entries == page.entries and window.state.page.star == page.star
  }

  window.press(escape + escape + "u".repeat(window.state.revision))
  expect window.state.campus.value == Campus {}
}

test "after any commands, the mouse acts only from a press on the map, and not behind a dialog" (
  seed: u32,
) {
  var rng = random.new(seed), window = after(pinned)
  for _ in 0..20 {
    window.press(commands[rng.below(commands.size)])
    to = (rng.below(30), 1 + rng.below(14))
    was = window.work()
    if window.state.has_dialog() {
      // The button may still be down from before the dialog opened.
      window.press("\x1b[<32;{to.0 + 1};{to.1 + 1}M\x1b[<0;{to.0 + 1};{to.1 + 1}m")
      expect window.work() == was
      continue
    }

    // The tabs and the status line, and on an edition the list and the dots.
    var off_the_map: List<(Int, Int)> = [(to.0, 0), (to.0, 22)]
    if window.state.edition is not none {
      off_the_map.push((75, to.1))
      if window.state.page.directory is not none { off_the_map.extend([(to.0, 1), (1, to.1)]) }
      if window.state.page.frame.height() + window.state.margins().1 < 20 {
        off_the_map.push((to.0, 20))
      }
    }

    window.press(mouse_drag(off_the_map[rng.below(off_the_map.size)], to))
    expect window.work() == was
    window.press(["", click(to), "\x1b[<0;{to.0 + 1};{to.1 + 1}M?"][rng.below(3)])
  }
}
