import ./campus { Campus }
import ./fixtures {
  building, campus_of, gym_and_lots, gym_and_pool, page_of, rect, text_of, visitor_card,
  with_directory, with_pin, with_star,
}

fn directory_of(drawn: Campus, columns: campus.ColumnCount) -> Text {
  "{text_of(with_directory(drawn, columns)).cut_text("┘\n\nDirectory\n").1 else panic("there's none")}"
}

test "a text map has a border, a key and the unplaced" {
  places = [
    building("Gym", rect(0, 0, 7, 3), doors: [(3, 2)]),
    building("Chapel", rect(7, 0, 3, 3)),
    building("Library", rect(10, 0, 3, 3)),
    building("Kiosk", rect(13, 1, 1, 1), doors: [(13, 1)]),
    building("Museum", rect(13, 0, 9, 1)),
    building("Dining", rect(14, 1, 8, 1), :major),
    building("Garage", rect(13, 2, 9, 1), :minor),
  ]
  expect text_of(campus_of(places, rect(0, 0, 22, 3))) == """
    Card
    ┌──────────────────────┐
    │╔═════╗╔═╗╔═╗████4████│
    │║ Gym ║║2║║3║▲███1████│
    │╚══▲══╝╚═╝╚═╝████5████│
    └──────────────────────┘

    Key
    1 Dining    4 Museum
    2 Chapel    5 Garage
    3 Library

    Unplaced
    - Kiosk (no room)

    """
}

test "a key's numbers are right-aligned, in as many columns as fit under the map" {
  halls = List.filled_by(10, index => {
    building("Hall {"ABCDEFGHIJ"[index..index + 1]}", rect(3 * index, 0, 3 + index / 9, 3))
  })

  text = text_of(campus_of(halls, rect(0, 0, 31, 3)))
  expect text.lines()[3] == "│║1║║2║║3║║4║║5║║6║║7║║8║║9║║10║│"
  expect text.ends_with("""
    Key
     1 Hall A    5 Hall E    9 Hall I
     2 Hall B    6 Hall F   10 Hall J
     3 Hall C    7 Hall G
     4 Hall D    8 Hall H

    """)
}

test "an empty crop is an empty box" {
  expect text_of(campus_of([], rect(0, 0, 2, 2))) == "Card\n┌──┐\n│  │\n│  │\n└──┘\n"
}

test "a pin that can't be shown is reported, and not moved" {
  gym = building("Gym", rect(0, 0, 7, 3), doors: [(3, 2)])
  drawn = with_pin(campus_of([gym], rect(0, 0, 9, 5)), 1, 2, 2)
  text = text_of(drawn)
  expect text.ends_with("Unplaced\n- Gym (its pin runs into an entrance)\n")
    and text.count("Gym") == 1
}

test "pins that run into each other, or into the edge, are each reported with the reason" {
  places = [
    building("Art", rect(0, 2, 5, 3)),
    building("Gym", rect(6, 2, 5, 3)),
    building("Lab", rect(12, 2, 5, 3)),
  ]
  var drawn = campus_of(places, rect(0, 0, 17, 5))
  for index, x in [0, 2, 15] { drawn = with_pin(drawn, index + 1, x, 0) }
  expect text_of(drawn) == """
    Card
    ┌─────────────────┐
    │                 │
    │                 │
    │╔═══╗ ╔═══╗ ╔═══╗│
    │║   ║ ║   ║ ║   ║│
    │╚═══╝ ╚═══╝ ╚═══╝│
    └─────────────────┘

    Unplaced
    - Art (its pin runs into the pinned label of Gym)
    - Gym (its pin runs into the pinned label of Art)
    - Lab (its pin runs into the edge of the crop)

    """
}

test "a label that spans two bands is whole" {
  drawn =
    campus_of([building("Old Main", rect(0, band_rows - 2, 6, 4))], rect(0, 0, 6, 3 * band_rows))
  lines = text_of(drawn).lines().map(line => "{line}")
  expect lines.size == 3 * band_rows + 3
  expect lines[band_rows + 1..band_rows + 3] == ["│║Old ║│", "│║Main║│"]
}

test "a title or a name that is wider than the map is written in full, for each place that has it" {
  name = "The Whitcombe Center for the Study of Almost Everything"
  places = [
    building(name, rect(0, 0, 3, 3)),
    building(name, rect(3, 0, 3, 3)),
    building(name, rect(6, 1, 1, 1), doors: [(6, 1)]),
  ]
  drawn = campus_of(places, rect(0, 1, 7, 1))
  expect render("Visitor Card for the Fall of 2027", page_of(drawn)) == """
    Visitor Card for the Fall of 2027
    ┌───────┐
    │║1║║2║▲│
    └───────┘

    Key
    1 {name}
    2 {name}

    Unplaced
    - {name} (no room)

    """
}

test "the border is straight beside wide and accented letters" {
  places = [building("図書館", rect(0, 0, 8, 3)), building("Cafe\u{301}", rect(8, 0, 6, 3))]
  expect text_of(campus_of(places, rect(0, 1, 16, 1))).lines()[2] == "│║図書館║║Cafe\u{301}║  │"
}

test "a directory runs down its columns, in the fewest rows that will do" {
  drawn = gym_and_lots()
  expect directory_of(drawn, 1) == "école (B2)\nGym (A1)\nLot 2 (B2)\nLot 10 (B1)\n"
  expect directory_of(drawn, each(2, 3)) == "école (B2)   Lot 2 (B2)\nGym (A1)     Lot 10 (B1)\n"
  expect directory_of(drawn, each(4, 9)) == "école (B2)   Gym (A1)   Lot 2 (B2)   Lot 10 (B1)\n"
}

test "a directory has the named, the numbered and the unplaced, and lines up beside wide letters" {
  places = [
    building("A図書館", rect(0, 0, 9, 3)),
    building("Chapel", rect(9, 0, 3, 3)),
    building("Kiosk", rect(12, 1, 1, 1), doors: [(12, 1)]),
  ]
  expect directory_of(campus_of(places, rect(0, 1, 13, 1)), 2) == """
      A図書館 (A1)     Kiosk (A1)
    1 Chapel (A1)

    Unplaced
    - Kiosk (no room)

    """
}

test "the grid's marks go on the frame" {
  expect text_of(with_directory(gym_and_lots())) == """
    Card
     ┌─────A────┬──────B──────┐
     │                        │
     │ ╔═════╗        ╔══════╗│
    1│ ║ Gym ║        ║Lot 10║│
     │ ╚═════╝        ╚══════╝│
     │                        │
     ├                        │
     │       ╔══════╗ ╔══════╗│
     │       ║école ║ ║Lot 2 ║│
    2│       ╚══════╝ ╚══════╝│
     │                        │
     │                        │
     └────────────────────────┘

    Directory
    école (B2)   Lot 2 (B2)
    Gym (A1)     Lot 10 (B1)

    """
}

test "with no places there's a grid, however small, but no directory" {
  expect text_of(with_directory(campus_of([], rect(-3, -3, 1, 1)))) == "Card\n ┌A┐\n1│ │\n └─┘\n"
}

test "a large map has squares of two letters, and its numbers are right-aligned" {
  text =
    text_of(with_directory(campus_of([building("Gym", rect(271, 51, 6, 3))], rect(0, 0, 280, 55))))
  lines = text.lines()
  expect lines[1].starts_with("  ┌─────A────┬────B────┬")
    and lines[1].ends_with("┬────Z────┬────AA───┬────AB───┐")
  expect lines[4].starts_with(" 1│ ") and lines[52].starts_with("  ├ ")
  expect lines[54].starts_with("11│ ") and lines[57].starts_with("  └─")
  expect text.ends_with("Directory\nGym (AB11)\n")
}

test "a place's square doesn't go by its label" {
  var drawn = campus_of([building("Gym", rect(9, 0, 1, 15))], rect(0, 0, 30, 15))
  drawn.places[0].footprint.push(rect(9, 14, 21, 1))
  if each(false, true) { drawn = with_pin(drawn, 1, 0, 0) }
  expect directory_of(drawn, 2) == "Gym (B3)\n"
}

test "the star's line comes under the frame" {
  expect text_of(with_star(gym_and_pool(), 11, 5)) == """
    Card
    ┌────────────────────────┐
    │                        │
    │ ╔═════╗                │
    │ ║ Gym ║                │
    │ ╚═════╝                │
    │                        │
    │░░░░░░░░░░░★░░░░░░░░░░░░│
    │                ╔══════╗│
    │                ║ Pool ║│
    │                ╚══════╝│
    │                        │
    │                        │
    └────────────────────────┘

    ★ You are here

    """
}

test "with the grid on, the star's line ends with its square, and comes before the directory" {
  expect text_of(with_directory(with_star(gym_and_pool(), 11, 5))).ends_with("""
     └────────────────────────┘

    ★ You are here (B2)

    Directory
    Gym (A1)   Pool (B2)

    """)
}

test "the star's line counts in the page's size, and may be its widest" {
  drawn = with_directory(with_star(campus_of([], rect(-3, -3, 1, 1)), -3, -3))
  expect text_of(drawn) == "Card\n ┌A┐\n1│★│\n └─┘\n\n★ You are here (A1)\n"
  expect page_size("Card", page_of(drawn)) == (19, 6)
}

test "a pin that is under the star is reported, after the star's line" {
  drawn = with_pin(with_star(gym_and_pool(), 11, 5), 1, 10, 5)
  expect text_of(drawn)
    .ends_with("┘\n\n★ You are here\n\nUnplaced\n- Gym (its pin runs into the star)\n")
}

test "the example's card has its numbers in the order of its directory" {
  text = text_of(with_directory(visitor_card(3)))
  expect text.lines()[1] == " ┌─────A────┬────B────┬────C────┬─D──┐"
  expect text.lines()[11] == " │ 2  4   ╚╝ 1╚══╝░ ╚════╝└─Bookstore│"
  expect text.ends_with("""
    Directory
    1 Admissions (B2)   6 Health Center (C2)
    2 Ames Hall (A2)      Observatory (D1)
    3 Bell Tower (B1)     Old Main (B1)
    4 Birch Hall (A2)   7 Post Office (C2)
      Bookstore (C2)      Science Center (C1)
    5 Chapel (A2)         Student Union (C2)
      Gym (D1)            Whitcombe Library (A1)

    """)

  for row, line in text_of(visitor_card(3)).lines()[2..12] {
    (was, now) = (line.char_list()[1..], text.lines()[2 + row].char_list()[2..])
    for column, char in was {
      expect now[column] == char or (now[column].is_digit() and char.is_digit())
    }
  }
}

test "a place that has no room is in the directory with no number, and in the unplaced list" {
  text = text_of(with_directory(visitor_card(4)))
  rows = (text.cut_text("Directory\n").1 else panic("it's on")).lines()
  expect rows[..4].map(row => "{row.cut(')').0})")
    == ["1 Admissions (B2)", "2 Ames Hall (A2)", "  Bell Tower (B1)", "3 Birch Hall (A2)"]
  expect text.ends_with(")\n\nUnplaced\n- Bell Tower (no room)\n")
}
