// The grid's marks on the screen, wherever the map is scrolled to.
import random
import ./fixtures { building, campus_of, gym_and_lots, rect, with_directory }
import ./generated { Seed, random_campus }
import ./geometry { Scale }
import ./text_map
import ./typing { mouse_drag }
import ./window { Window, after }

// The gym is in AB11, the last square, and the cursor is on its top left corner.
fn far_corner() -> Window {
  var window = after("\tg", campus_of([building("Gym", rect(271, 51, 6, 3))], rect(0, 0, 280, 55)))
  window.resize(80, 24)
  window.press("L".repeat(33) + "l".repeat(7) + "J".repeat(12) + "jjj")
  window
}

test "a map that fits on the screen has the export's marks along its top and left" {
  window = after("\tg", gym_and_lots())
  exported = text_map.render("Card", window.state.page.value)
  for row in 1..=12 {
    expect window.screen.lines()[row].char_list()[..26] == exported.lines()[row].char_list()[..26]
  }
}

test "a square that has only begun to scroll into view has its letter and its number" {
  var window = far_corner()
  expect window.cursor == (55, 21) and window.screen.contains("Gym (normal)")
  expect window.text_at(44, 1, 12) == "┬────AA───AB" and window.text_at(0, 21, 3) == "11│"

  window.press("LJ")
  expect window.text_at(46, 1, 10) == "┬────AB───" and window.text_at(0, 19, 3) == "11│"
}

test "beside the grid's marks, the mouse pins a label where it's dropped" {
  var window = far_corner()
  window.press("LJ")
  expect window.text_at(48, 19, 3) == "Gym"
  window.press(mouse_drag((48, 19), (30, 10)))
  expect window.text_at(30, 10, 3) == "Gym"
    and window.state.page.entries[0].pin == rect(254, 43, 3, 1)
}

test "a press on the grid's marks isn't on the part of the map that has scrolled under them" {
  var window = far_corner()
  was = copy window.screen
  window.press(mouse_drag(each((2, 10), (30, 1)), (20, 12)))
  expect window.screen == was and window.cursor == (55, 21)
}

test "wherever it's scrolled to, the screen has the exported map, and the marks of its squares" (
  seed: Seed,
  scale: Scale,
) {
  var drawn = with_directory(random_campus(seed, scale, 2)), rng = random.new(u64(seed))
  drawn.editions[0].crop = Rect { left: -280 * scale, top: -50 * scale, right: 40, bottom: 20 }
  var window = after("\t]", drawn)
  window.resize(40, 12)
  frame = window.state.page.frame
  (columns, rows) = (squares.columns_of(frame), squares.rows_of(frame))
  exported = text_map.render("", window.state.page.value)
  for _ in 0..8 {
    window.press(["h", "l", "j", "k", "H", "L", "J", "K"][rng.below(8)].repeat(1 + rng.below(6)))
    (column, row) = window.cursor else panic("the cursor is hidden")
    left = window.state.cursor.x - frame.left - (column - 3)
    top = window.state.cursor.y - frame.top - (row - 2)

    // The map has 25 of the columns, and 8 of the rows.
    for y in 0..8 {
      expect window.screen.lines()[2 + y].char_list()[3..28]
        == exported.lines()[2 + top + y].char_list()[3 + left..28 + left]
    }

    for x in 0..25 {
      square = columns.square_at(left + x)
      from = max(0, columns.first_cell(square) - left)
      to = min(24, columns.last_cell(square) - left)
      start = min(from, to - 1)
      expect window.text_at(3 + start, 1, to - start + 1).contains(squares.column_name(square))
    }

    for y in 0..8 {
      square = rows.square_at(top + y)
      marked = List
        .filled_by(8, at => at)
        .filter(at => window.text_at(0, 2 + at, 2).trim() == "{square + 1}")
      expect marked.map(at => rows.square_at(top + at)) == [square]
    }
  }
}
