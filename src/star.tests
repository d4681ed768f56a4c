// Putting the star down, moving it and taking it away.
import ./fixtures { campus_of, example, gym_and_pool, rect, with_directory, with_star }
import ./text_map
import ./typing { go, pinned, poster_and_card }
import ./window { Window, after }

// Returns the column and the row of a star, counted from the first of these lines.
fn find_star(lines: [Str]) -> (Int, Int)? {
  row = try lines.find_where(line => line.contains("★"))
  (try lines[row].char_list().find('★'), row)
}

// Puts the star at 35,17 on an empty card of 60 by 30, with the grid on.
fn far_star() -> Window {
  after("\tg" + go(35, 17) + "y", campus_of([], rect(0, 0, 60, 30)))
}

// Returns the star's column and row on an exported map that has a grid, and the page's last line.
fn exported_star(window: Window) -> ((Int, Int)?, Text) {
  text = window.exported()
  lines = text.lines()
  (find_star(lines[2..]).map(((x, y)) => (x - 2, y)), "{lines[lines.size - 1]}")
}

test "y puts the star down, moves it and takes it away, and u brings it back" {
  var window = after("\t" + go(11, 5) + "y", gym_and_pool())
  expect window.star() == (11, 5) and window.screen.contains("░░░░░░░░░░░★░░░░░░░░░░░░")
  expect window.screen.contains("\n24×11  2 named, 0 in the key, 0 unplaced")

  window.press("g")
  expect window.screen.contains("\n27×19  2 named, 0 in the key, 0 unplaced")
  expect window.screen.count("★") == 1

  window.press(go(-9, 4) + "y")
  expect window.star() == (2, 9) and window.screen.contains("░".repeat(24))
  expect window.exported().contains("\n★ You are here (A2)\n")

  window.press("y")
  expect window.state.campus.value == with_directory(gym_and_pool())
  expect window.screen.contains("\n27×17  ") and not window.screen.contains("★")

  window.press("u")
  expect window.star() == (2, 9) and find_star(window.screen.lines()[2..]) == (4, 9)
}

test "the star isn't on the campus page or another edition, and y does nothing on the campus" {
  starred = after(poster_and_card + "\t\ty")
  expect starred.screen.contains("★") and starred.star() is none
  for keys in ["\t", "\t\t", "\ty"] {
    window = after(poster_and_card + "\t\ty" + keys)
    expect not window.screen.contains("★")
    expect window.state.campus.value == starred.state.campus.value
  }
}

test "the star holds to the ground at every scale" {
  var window = far_star()
  for (keys, cell, square) in [
    ("", (35, 17), "D4"),
    ("-", (17, 8), "B2"),
    ("--", (8, 4), "A1"),
    ("+++", (35, 17), "D4"),
  ] {
    window.press(keys)
    expect exported_star(window) == (cell, "★ You are here ({square})")
    expect find_star(window.screen.lines()[2..]) == (cell.0 + 2, cell.1)
  }
}

test "the star is kept while it's outside the crop, and comes back with its line" {
  var window = far_star()
  window.press("\t" + go(59, 29) + "r" + go(-30, -15) + "\r")
  expect window.crop() == rect(0, 0, 30, 15) and not window.exported().contains("★")
  expect not window.exported().contains("You are here")

  window.press("r" + go(10, 5) + "\r")
  expect window.crop() == rect(0, 0, 40, 20)
  expect exported_star(window) == ((35, 17), "★ You are here (D4)")
}

test "the star takes the top left ground of its cell that's within the crop" {
  corner = each(2, -2)
  var window = after("\ty+++HK", campus_of([], rect(corner, corner, 60, 30), 4))
  expect window.star() == (corner, corner) and window.screen.lines()[1].starts_with("★")
  expect window.screen.contains("Card 1:1")

  window.press("---HKly")
  expect window.star() == (corner + 2, corner)
}

test "y takes away a star that's anywhere in its cell, but brings in one that's outside the crop" {
  drawn = campus_of([], rect(2, 2, 60, 30), 4)
  expect after("\ty", with_star(drawn, 3, 3)).star() is none
  expect after("\ty", with_star(drawn, 1, 3)).star() == (2, 2)
}

test "on the example's card, the star's line comes before the key" {
  window = after("\t\t-HKy", example())
  text = text_map.render("Visitor Card", window.state.page.value)
  expect text.lines()[2].starts_with("│★") and text.contains("┘\n\n★ You are here\n\nKey\n")
}

test "y is refused on a pinned label, and so is a pin on the star" {
  refusal = "On Poster, the pinned label of Gym would run into the star."
  window = after(pinned + "y")
  expect window.screen.contains(refusal) and window.star() is none
  expect after(pinned + "kyjpk\r").screen.contains(refusal)
}
