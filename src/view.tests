// These tests type at the view, which a Session runs with no terminal.
import random
import unicode
import ./campus { Campus }
import ./fixtures {
  Seed, Small, building, campus_of, example, gym_and_lots, is_right_by, kiosk_and_gym, page_of,
  random_campus, rect, visitor_card, with_directory, with_pin, with_star,
}
import ./geometry { Scale }
import ./layout
import ./squares
import ./text_map
import ./typing { click, commands, escape, go, gym, mouse_drag, pinned, poster }
import ./window { Window, after }

test "the mouse draws a building, and moves it" {
  drawn = mouse_drag((2, 2), (10, 4)) + "Gym\r"
  expect after(drawn).state.campus.places[0].footprint
    == [Rect { left: 2, top: 1, right: 10, bottom: 3 }]
  expect after(drawn + mouse_drag((3, 3), (4, 5))).state.campus.places[0].footprint[0].top == 3
}

test "the mouse moves a frame by its edge, and resizes it by its corner" {
  card = "cLLJJ\rCard\r"
  expect after(card + mouse_drag((16, 3), (18, 4))).crop()
    == Rect { left: 2, top: 1, right: 18, bottom: 9 }
  expect after(card + mouse_drag((16, 9), (18, 10))).crop()
    == Rect { left: 0, top: 0, right: 18, bottom: 9 }
}

test "the mouse pins a label, and does nothing on open ground" {
  expect after(poster + "\t" + mouse_drag((12, 7), (12, 3))).row(3) == after(pinned).row(3)
  expect after(poster + "\t" + mouse_drag((1, 1), (12, 7))).state.campus.editions[0].pins.is_empty()
}

test "a drag that begins on the tabs, the list or the dots moves nothing" {
  (clicked, from) = each(
    (gym + click((2, 2)), (20, 0)),
    (poster + "\t" + click((12, 7)), (75, 3)),
    (gym + "cHK\rCard\r\t", (4, 15)),
  )
  expect after(clicked + mouse_drag(from, (3, 2))).state.campus.value
    == after(clicked).state.campus.value
}

test "a drag doesn't move a building behind a dialog" {
  window = after(gym + "\x1b[<0;3;3M" + each("n", "?") + "\x1b[<32;20;4M\x1b[<0;20;4m")
  expect window.state.campus.value == after(gym).state.campus.value
}

test "? lists the keys, and they wait until it's closed" {
  expect after("?").screen.contains("drag out a path")
  expect ["g             turn the grid", "> <           give the directory", "The mouse drags"].all(
    line => after("?").screen.contains(line)
  )
  expect after("?b" + escape).state.drag is none and after("?" + escape).screen == after("").screen
}

test "the whole list of keys fits on a screen of 80 by 24" {
  var window = after("?")
  window.resize(80, 24)
  window.press("")
  expect ["On every page", `y             put the "You are here" star`, "The mouse drags"].all(
    line => window.screen.contains(line)
  )
  expect window.screen.contains("? in the list marks a pinned label that is without a pointer")
}

test "the screen shows the map that is exported" {
  window = after(pinned + "\tHkkbhhj\rObservatory\r\t")
  exported = window.exported()
  expect exported.contains("Observatory")
  for row in 0..13 {
    expect exported.lines()[row + 2] == "│{unicode.pad_end(window.row(row + 1), 25)}│"
  }
}

test "wherever it's scrolled to, the screen shows that part of the exported map" (
  seed: Seed,
  scale: Scale,
  pin_count: Small,
) {
  // The export is drawn in bands of 64 rows, and this makes two of them meet among the buildings.
  var drawn = random_campus(seed, scale, pin_count)
  drawn.editions[0].crop = Rect { left: -30, top: -64 * scale, right: 40, bottom: 20 }
  page = page_of(drawn)
  exported = text_map.render("", page)
  map_rows = exported.lines()[2..].map(line => line.trim_prefix("│").char_list())

  var window = after("\t", drawn)
  window.resize(30, 12)
  for keys in ["]", "]", "[[[", "LLJ", "HKK"] {
    window.press(keys)
    (column, row) = window.cursor else panic("the cursor is hidden")
    left = window.state.cursor.x - page.frame.left - column
    top = window.state.cursor.y - page.frame.top - (row - 1)

    // The map has 21 of the columns, and all the rows but the first and the last two.
    width = min(21, page.frame.width())
    for index, line in window.screen.lines()[1..10] {
      expect line.char_list()[..width] == map_rows[top + index][left..left + width]
    }
  }
}

test "a map that fits on the screen has the export's marks along its top and left" {
  window = after("\tg", gym_and_lots())
  exported = text_map.render("Card", window.state.page.value)
  for row in 1..=12 {
    expect window.screen.lines()[row].char_list()[..26] == exported.lines()[row].char_list()[..26]
  }
}

// The gym is in AB11, the last square, and the cursor is on its top left corner.
fn far_corner() -> Window {
  var window = after("\tg", campus_of([building("Gym", rect(271, 51, 6, 3))], rect(0, 0, 280, 55)))
  window.resize(80, 24)
  window.press("L".repeat(33) + "l".repeat(7) + "J".repeat(12) + "jjj")
  window
}

test "a square that has only begun to scroll into view has its letter and its number" {
  var window = far_corner()
  expect window.cursor == (55, 21) and window.screen.contains("Gym (normal)")
  expect window.text_at(44, 1, 12) == "┬────AA───AB" and window.text_at(0, 21, 3) == "11│"

  window.press("LJ")
  expect window.text_at(46, 1, 10) == "┬────AB───" and window.text_at(0, 19, 3) == "11│"
}

test "beside the grid's marks, the mouse pins a label where it's dropped" {
  var window = far_corner()
  window.press("LJ")
  expect window.text_at(48, 19, 3) == "Gym"
  window.press(mouse_drag((48, 19), (30, 10)))
  expect window.text_at(30, 10, 3) == "Gym"
    and window.state.page.entries[0].pin == rect(254, 43, 3, 1)
}

test "a press on the grid's marks isn't on the part of the map that has scrolled under them" {
  var window = far_corner()
  was = copy window.screen
  window.press(mouse_drag(each((2, 10), (30, 1)), (20, 12)))
  expect window.screen == was and window.cursor == (55, 21)
}

test "wherever it's scrolled to, the screen has the exported map, and the marks of its squares" (
  seed: Seed,
  scale: Scale,
) {
  var drawn = with_directory(random_campus(seed, scale, 2)), rng = random.new(u64(seed))
  drawn.editions[0].crop = Rect { left: -280 * scale, top: -50 * scale, right: 40, bottom: 20 }
  var window = after("\t]", drawn)
  window.resize(40, 12)
  frame = window.state.page.frame
  (columns, rows) = (squares.columns_of(frame), squares.rows_of(frame))
  exported = text_map.render("", window.state.page.value)
  for _ in 0..8 {
    window.press(["h", "l", "j", "k", "H", "L", "J", "K"][rng.below(8)].repeat(1 + rng.below(6)))
    (column, row) = window.cursor else panic("the cursor is hidden")
    left = window.state.cursor.x - frame.left - (column - 3)
    top = window.state.cursor.y - frame.top - (row - 2)

    // The map has 25 of the columns, and 8 of the rows.
    for y in 0..8 {
      expect window.screen.lines()[2 + y].char_list()[3..28]
        == exported.lines()[2 + top + y].char_list()[3 + left..28 + left]
    }

    for x in 0..25 {
      square = columns.square_at(left + x)
      from = max(0, columns.first_cell(square) - left)
      to = min(24, columns.last_cell(square) - left)
      start = min(from, to - 1)
      expect window.text_at(3 + start, 1, to - start + 1).contains(squares.column_name(square))
    }

    for y in 0..8 {
      square = rows.square_at(top + y)
      marked = List
        .filled_by(8, at => at)
        .filter(at => window.text_at(0, 2 + at, 2).trim() == "{square + 1}")
      expect marked.map(at => rows.square_at(top + at)) == [square]
    }
  }
}

test "the list beside an edition has the key's numbers, and marks the unplaced" {
  window = after("blljj\rChapel\rlkkbjj\rKiosk\rdkdkdjjchhhkk\rCard\r\t")
  expect window.screen.lines()[2].contains("│  ! Kiosk")
    and window.screen.lines()[3].contains("│  1 Chapel")
  expect window.screen.contains("0 named, 1 in the key, 1 unplaced")
}

test "with a directory, the list follows it, keeps its marks, and has the squares" {
  var window = after("\tg", with_pin(visitor_card(4), 14, 4, 2))
  window.resize(80, 24)
  window.press("]]")
  expect window.list()[..4]
    == ["  1 Admissions (B2)", "  2 Ames Hall (A2)", "  ! Bell Tower (B1)", "  3 Birch Hall (A2)"]
  expect window.list()[6] == "  * Gym (C1)" and window.list()[13].ends_with("Whitcombe Li… (A1)")
}

test "with a directory, the status line has the size of the whole page" {
  (keys, size) = each(("g", "27×18"), ("g>", "27×18"), ("g>>", "48×17"), ("g>>g", "24×11"))
  expect after("\t" + keys, gym_and_lots()).screen.contains("\n{size}  4 named, 0 in the key")
  expect after("\t\t-g", example()).screen.contains("\n44×22  7 named, 7 in the key, 0 unplaced")
}

test "that size is the export's, whichever of its lines is the widest" (
  seed: Seed,
  scale: Scale,
  pin_count: Small,
) {
  var drawn = with_directory(random_campus(seed, scale, pin_count), 1 + seed % 9)
  drawn.editions[0].name = "図書館".repeat(1 + seed % 7)
  window = after("\t", drawn)
  exported = text_map.render(drawn.editions[0].name, window.state.page.value)
  width = exported.lines().map(line => unicode.display_width(line)).max() else panic("it has lines")
  expect window.screen.contains("\n{width}×{exported.lines().size}  ")
}

test "a pinned label is reported while the star takes away its pointer" {
  var window = after("\t" + go(5, 1) + "y", kiosk_and_gym())
  expect window.text_at(0, 2, 19) == " █   ★        Kiosk"
  expect window.list()[..2] == ["    Gym", "  ? Kiosk"]
  expect window.screen.contains("2 named, 0 in the key, 0 unplaced, 1 without a pointer")
  expect not window.exported().contains("?") and not window.exported().contains("pointer")

  window.press("y")
  expect window.text_at(0, 2, 19) == " █────────────Kiosk"
  expect window.list()[1] == "  * Kiosk" and not window.screen.contains("pointer")
}

test "so is one whose pointer another pinned label takes away, but not one by its building" {
  expect after("\t", with_pin(kiosk_and_gym(), 2, 8, 1)).list()[..2] == ["  * Gym", "  ? Kiosk"]

  window = after("\t", with_pin(kiosk_and_gym(), 1, 2, 1))
  expect window.text_at(0, 2, 7) == " █Kiosk" and window.list()[1] == "  * Kiosk"
}

test "a pinned label that is shown is right by its building, has a pointer, or is reported" (
  seed: Seed,
  scale: Scale,
) {
  var plain = with_star(random_campus(seed, scale, 11), seed % 48 - 24, seed % 19 - 10)
  if each(true, false) { plain.editions[0].crop = rect(-30, -14, 68, 32) }
  var window = after("\t", each(plain, with_directory(plain)))
  window.resize(100, 30)
  window.press("")

  (page, list) = (window.state.page.value, window.list())
  for row, index in page.listing() {
    entry = page.entries[index]
    if entry.pin is not none and entry.label is some(label) {
      is_clear = is_right_by(label.box, entry.footprint, page.frame) or not label.pointer.is_empty()
      expect list[row].starts_with(if is_clear { "  * " } else { "  ? " })
    } else {
      expect not list[row].contains("?")
    }
  }

  count = list.count(row => row.contains("?"))
  expect window.screen.contains(" unplaced, {count} without a pointer") == (count > 0)
  expect window.screen.contains("pointer") == (count > 0)
}

type ScreenSide = Int where 0 <= it <= 100

test "after any commands the page is up to date, and undo goes back to the start" (
  seed: u32,
  columns: ScreenSide,
  rows: ScreenSide,
) {
  var rng = random.new(seed), window = after(pinned)
  window.resize(columns, rows)
  for _ in 0..40 {
    window.press(commands[rng.below(commands.size)])
    drawn = window.state.campus.value
    drawn.validate()
    edition = if window.state.edition is some(index) {
      drawn.editions[index]
    } else {
      drawn.overview()
    }

    page = layout.lay_out(drawn, edition)
    expect window.state.page.entries == page.entries and window.state.page.star == page.star
  }

  window.press(escape + escape + "u".repeat(window.state.revision))
  expect window.state.campus.value == Campus {}
}

test "after any commands, the mouse acts only from a press on the map, and not behind a dialog" (
  seed: u32,
) {
  var rng = random.new(seed), window = after(pinned)
  for _ in 0..20 {
    window.press(commands[rng.below(commands.size)])
    to = (rng.below(30), 1 + rng.below(14))
    was = window.work()
    if window.state.has_dialog() {
      // The button may still be down from before the dialog opened.
      window.press("\x1b[<32;{to.0 + 1};{to.1 + 1}M\x1b[<0;{to.0 + 1};{to.1 + 1}m")
      expect window.work() == was
      continue
    }

    // The tabs and the status line, and on an edition the list and the dots.
    var off_the_map: List<(Int, Int)> = [(to.0, 0), (to.0, 22)]
    if window.state.edition is not none {
      off_the_map.push((75, to.1))
      if window.state.page.directory is not none { off_the_map.extend([(to.0, 1), (1, to.1)]) }
      if window.state.page.frame.height() + window.state.margins().1 < 20 {
        off_the_map.push((to.0, 20))
      }
    }

    window.press(mouse_drag(off_the_map[rng.below(off_the_map.size)], to))
    expect window.work() == was
    window.press(["", click(to), "\x1b[<0;{to.0 + 1};{to.1 + 1}M?"][rng.below(3)])
  }
}
