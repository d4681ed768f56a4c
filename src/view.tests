// What the screen shows of an edition: its map, its list of places and its status line.
import unicode
import ./fixtures {
  example, gym_and_lots, is_right_by, kiosk_and_gym, page_of, rect, visitor_card, with_directory,
  with_pin, with_star,
}
import ./generated { Seed, Small, random_campus }
import ./geometry { Scale }
import ./text_map
import ./typing { go, pinned }
import ./window { after }

test "the screen shows the map that is exported" {
  window = after(pinned + "\tHkkbhhj\rObservatory\r\t")
  exported = window.exported()
  expect exported.contains("Observatory")
  for row in 0..13 {
    expect exported.lines()[row + 2] == "│{unicode.pad_end(window.row(row + 1), 25)}│"
  }
}

test "wherever it's scrolled to, the screen shows that part of the exported map" (
  seed: Seed,
  scale: Scale,
  pin_count: Small,
) {
  // The export is drawn in bands of 64 rows, and this makes two of them meet among the buildings.
  var drawn = random_campus(seed, scale, pin_count)
  drawn.editions[0].crop = Rect { left: -30, top: -64 * scale, right: 40, bottom: 20 }
  page = page_of(drawn)
  exported = text_map.render("", page)
  map_rows = exported.lines()[2..].map(line => line.trim_prefix("│").char_list())

  var window = after("\t", drawn)
  window.resize(30, 12)
  for keys in ["]", "]", "[[[", "LLJ", "HKK"] {
    window.press(keys)
    (column, row) = window.cursor else panic("the cursor is hidden")
    left = window.state.cursor.x - page.frame.left - column
    top = window.state.cursor.y - page.frame.top - (row - 1)

    // The map has 21 of the columns, and all the rows but the first and the last two.
    width = min(21, page.frame.width())
    for index, line in window.screen.lines()[1..10] {
      expect line.char_list()[..width] == map_rows[top + index][left..left + width]
    }
  }
}

test "the list beside an edition has the key's numbers, and marks the unplaced" {
  window = after("blljj\rChapel\rlkkbjj\rKiosk\rdkdkdjjchhhkk\rCard\r\t")
  expect window.screen.lines()[2].contains("│  ! Kiosk")
    and window.screen.lines()[3].contains("│  1 Chapel")
  expect window.screen.contains("0 named, 1 in the key, 1 unplaced")
}

test "with a directory, the list follows it, keeps its marks, and has the squares" {
  var window = after("\tg", with_pin(visitor_card(4), 14, 4, 2))
  window.resize(80, 24)
  window.press("]]")
  expect window.list()[..4]
    == ["  1 Admissions (B2)", "  2 Ames Hall (A2)", "  ! Bell Tower (B1)", "  3 Birch Hall (A2)"]
  expect window.list()[6] == "  * Gym (C1)" and window.list()[13].ends_with("Whitcombe Li… (A1)")
}

test "with a directory, the status line has the size of the whole page" {
  (keys, size) = each(("g", "27×18"), ("g>", "27×18"), ("g>>", "48×17"), ("g>>g", "24×11"))
  expect after("\t" + keys, gym_and_lots()).screen.contains("\n{size}  4 named, 0 in the key")
  expect after("\t\t-g", example()).screen.contains("\n44×22  7 named, 7 in the key, 0 unplaced")
}

test "the page's size on the status line is the export's, whichever line is the widest" (
  seed: Seed,
  scale: Scale,
  pin_count: Small,
) {
  var drawn = with_directory(random_campus(seed, scale, pin_count), 1 + seed % 9)
  drawn.editions[0].name = "図書館".repeat(1 + seed % 7)
  window = after("\t", drawn)
  exported = text_map.render(drawn.editions[0].name, window.state.page.value)
  width = exported.lines().map(line => unicode.display_width(line)).max() else panic("it has lines")
  expect window.screen.contains("\n{width}×{exported.lines().size}  ")
}

test "a pinned label is reported while the star takes away its pointer" {
  var window = after("\t" + go(5, 1) + "y", kiosk_and_gym())
  expect window.text_at(0, 2, 19) == " █   ★        Kiosk"
  expect window.list()[..2] == ["    Gym", "  ? Kiosk"]
  expect window.screen.contains("2 named, 0 in the key, 0 unplaced, 1 without a pointer")
  expect not window.exported().contains("?") and not window.exported().contains("pointer")

  window.press("y")
  expect window.text_at(0, 2, 19) == " █────────────Kiosk"
  expect window.list()[1] == "  * Kiosk" and not window.screen.contains("pointer")
}

test "a pinned label is reported if another takes away its pointer, but not if it's by its building" {
  expect after("\t", with_pin(kiosk_and_gym(), 2, 8, 1)).list()[..2] == ["  * Gym", "  ? Kiosk"]

  window = after("\t", with_pin(kiosk_and_gym(), 1, 2, 1))
  expect window.text_at(0, 2, 7) == " █Kiosk" and window.list()[1] == "  * Kiosk"
}

test "a pinned label that is shown is right by its building, has a pointer, or is reported" (
  seed: Seed,
  scale: Scale,
) {
  var plain = with_star(random_campus(seed, scale, 11), seed % 48 - 24, seed % 19 - 10)
  if each(true, false) { plain.editions[0].crop = rect(-30, -14, 68, 32) }
  var window = after("\t", each(plain, with_directory(plain)))
  window.resize(100, 30)
  window.press("")

  (page, list) = (window.state.page.value, window.list())
  for row, index in page.listing() {
    entry = page.entries[index]
    if entry.pin is not none and entry.label is some(label) {
      is_clear = is_right_by(label.box, entry.footprint, page.frame) or not label.pointer.is_empty()
      expect list[row].starts_with(if is_clear { "  * " } else { "  ? " })
    } else {
      expect not list[row].contains("?")
    }
  }

  count = list.count(row => row.contains("?"))
  expect window.screen.contains(" unplaced, {count} without a pointer") == (count > 0)
  expect window.screen.contains("pointer") == (count > 0)
}
