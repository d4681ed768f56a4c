import unicode
import extra/tui
import ./campus { Campus, Place }
import ./fixtures {
  building, campus_of, example, page_of, picture, rect, rows_drawn, text_of, visitor_card, with_pin,
  with_star,
}
import ./geometry { Cell, Rect, Scale }
import ./changes
import ./names

fn sheet_of(take places: List<Place>, crop: Rect, scale: Scale = 1) -> Sheet {
  drawn = campus_of(places, crop, scale)
  drawn.validate()
  page_of(drawn)
}

// Art and Gym have room for their names only in the top row. Each pin is an id and a column there.
fn art_and_gym(pins: [(Int, Int)]) -> Sheet {
  places = [building("Art", rect(1, 1, 3, 2), :major), building("Gym", rect(5, 1, 3, 2))]
  var drawn = campus_of(places, rect(1, 0, 7, 3))
  for (id, x) in pins {
    drawn = changes.apply(drawn, :pin(0, id, campus.Pin { at: Cell { x, y: 0 } }))
  }

  page_of(drawn)
}

fn starred_picture(drawn: Campus, x: Int, y: Int) -> List<Text> {
  picture(page_of(with_star(drawn, x, y)))
}

// Letters whose widths are easy to get wrong, alone or together.
const odd_letters: List<Text> = [
  "a",
  " ",
  "図",
  "\u{301}",
  "\u{200c}",
  "\u{200d}",
  "\u{fe0f}",
  "❤",
  "👩",
  "🏽",
  "🇳",
  "ि",
  "क्",
  "ᄀ",
  "ᅡ",
  "ب",
]

test "a name goes inside, and is wrapped if it has to be" {
  expect picture(sheet_of([building("Old Main Hall", rect(0, 0, 12, 4))], rect(0, 0, 30, 9))) == [
    "╔══════════╗",
    "║ Old Main ║",
    "║   Hall   ║",
    "╚══════════╝",
  ]
}

test "a name that doesn't fit goes beside, away from the entrance" {
  page = sheet_of([building("Chapel", rect(1, 1, 4, 3), doors: [(2, 1)])], rect(0, 0, 7, 5))
  expect picture(page) == ["", " ╔▼═╗", " ║  ║", " ╚══╝", "Chapel"]
}

test "with no room for a name there's a number, and with none for that the place is unplaced" {
  numbered = sheet_of([building("Chapel", rect(0, 0, 3, 3))], rect(0, 0, 3, 3))
  expect picture(numbered) == ["╔═╗", "║1║", "╚═╝"] and numbered.key() == [(1, "Chapel")]

  crowded = sheet_of([building("Kiosk", rect(0, 0, 1, 1), doors: [(0, 0)])], rect(0, 0, 1, 1))
  expect picture(crowded) == ["▲"] and crowded.unplaced().map(entry => entry.name) == ["Kiosk"]
}

test "the more important place gets the only spot" {
  is_arts_major = each(true, false)
  arts = building("Arts", rect(0, 1, 1, 1), if is_arts_major { :major } else { :minor })
  page = sheet_of([arts, building("Pool", rect(5, 1, 1, 1))], rect(0, 0, 6, 2))
  expect page.key() == [(1, if is_arts_major { "Pool" } else { "Arts" })]
}

test "a key doesn't use a number that is a building's name" {
  page = sheet_of(
    [building("1", rect(0, 0, 3, 3)), building("Chapel", rect(3, 0, 3, 3))],
    rect(0, 0, 6, 3),
  )
  expect page.key() == [(2, "Chapel")]
}

test "a key skips several numbers that are names, even for a name that gives way to a number" {
  numeric: List<Place> = [building("2", rect(10, 0, 1, 1)), building("3", rect(14, 0, 1, 1))]
  kiosk = building("Kiosk", rect(0, 0, 1, 1), :minor, doors: [(0, 0)])
  page = sheet_of(numeric + [kiosk, building("Arts", rect(6, 0, 4, 1))], rect(0, 0, 19, 1))
  expect page.key() == [(1, "Kiosk"), (4, "Arts")]
}

test "a name takes three lines if it has to, and a number sooner than four" {
  three = sheet_of([building("Old Art Lab", rect(0, 0, 5, 6))], rect(0, 0, 5, 6))
  expect picture(three)[1..4] == ["║Old║", "║Art║", "║Lab║"]

  four = sheet_of([building("Old Art Lab Two", rect(0, 0, 5, 6))], rect(0, 0, 5, 6))
  expect four.key() == [(1, "Old Art Lab Two")]
}

test "a name may cover a path" {
  var drawn = campus_of([building("Gym", rect(1, 1, 3, 1))], rect(0, 0, 5, 2))
  drawn.paths.push(rect(0, 0, 5, 1))
  expect picture(page_of(drawn)) == ["░Gym░", " ███"]
}

test "wide and accented letters take the room that they need" {
  expect picture(sheet_of([building("図書館", rect(0, 0, 8, 3))], rect(0, 0, 8, 3)))[1]
    == "║図書館║"
  expect picture(sheet_of([building("Cafe\u{301}", rect(0, 0, 6, 3))], rect(0, 0, 6, 3)))[1]
    == "║Cafe\u{301}║"
}

test "a name that would touch another building goes at the end of a pointer" {
  row = [
    building("Art", rect(0, 3, 5, 3)),
    building("Music Annex", rect(5, 3, 3, 3)),
    building("Gym", rect(8, 3, 5, 3)),
  ]
  expect picture(sheet_of(row, rect(0, 1, 13, 5))) == [
    " Music Annex",
    "      │",
    "╔═══╗╔╧╗╔═══╗",
    "║Art║║ ║║Gym║",
    "╚═══╝╚═╝╚═══╝",
  ]
}

test "a pointer bends to reach open ground" {
  row = [building("Observatory", rect(0, 1, 3, 3)), building("Gym", rect(3, 1, 12, 3))]
  expect picture(sheet_of(row, rect(0, 0, 15, 4)))[..2] == [" ┌─Observatory", "╔╧╗╔══════════╗"]
}

test "a label moves over to make room for its neighbor's" {
  arts = building("Arts", rect(5, 1, 4, 1), :major)
  expect picture(sheet_of([arts], rect(0, 0, 13, 2))) == ["     Arts", "     ████"]

  pool = building("Pool", rect(10, 1, 1, 1), doors: [(10, 1)])
  expect picture(sheet_of([arts, pool], rect(0, 0, 13, 2))) == ["         Pool", "Arts ████ ▲"]
}

test "a name gives way to a number to keep its neighbor on the map, unless it's a major place's" {
  kiosk = building("Kiosk", rect(0, 0, 1, 1), :minor, doors: [(0, 0)])
  shared_out = sheet_of([kiosk, building("Arts", rect(6, 0, 4, 1))], rect(0, 0, 10, 1))
  expect picture(shared_out) == ["▲1   2████"] and shared_out.key() == [(1, "Kiosk"), (2, "Arts")]

  kept = sheet_of([kiosk, building("Arts", rect(6, 0, 4, 1), :major)], rect(0, 0, 10, 1))
  expect picture(kept) == ["▲Arts─████"] and kept.unplaced().size == 1

  majors = [Place { ..kiosk, importance: :major }, building("Arts", rect(6, 0, 4, 1), :major)]
  expect sheet_of(majors, rect(0, 0, 10, 1)).key() == [(1, "Kiosk"), (2, "Arts")]
}

test "a number is better than a name that is one space from another" {
  page = art_and_gym([])
  expect picture(page)[0] == "Art  1" and page.key() == [(1, "Gym")]
}

test "a label keeps its distance from a pinned one, but two pinned ones can be close" {
  page = art_and_gym([(2, 5)])
  expect picture(page)[0] == " 1  Gym" and page.key() == [(1, "Art")]
  expect picture(art_and_gym([(1, 1), (2, 5)]))[0] == "Art Gym"
  expect picture(art_and_gym([(2, 5), (1, 2)]))[0] == " ArtGym"
}

test "the example's smallest card keeps two names apart, and its larger maps name every place" {
  drawn = example()
  for edition in drawn.editions {
    page = lay_out(drawn, edition)
    expect page.entries.size == 14 and page.key().is_empty() and page.unplaced().is_empty()
  }

  text = text_of(visitor_card(3))
  expect not text.contains("Old Main Observatory") and not text.contains("Observatory Old Main")
  for place in drawn.places { expect text.count(place.name.cut(' ').0) == 1 }
}

test "one cell is enough between two names if it shows a path, a wall or an entrance" {
  places = [building("Art", rect(0, 1, 3, 1)), building("Gym", rect(4, 1, 3, 1))]
  var drawn = with_pin(campus_of(places, rect(0, 0, 7, 2)), 1, 0, 0)
  drawn.paths.push(rect(3, 0, 1, 1))
  expect picture(page_of(drawn))[0] == "Art░Gym"

  drawn.places[1].footprint = [rect(3, -1, 5, 3)]
  drawn.editions[0].crop = rect(0, 0, 8, 2)
  drawn.paths.clear()
  expect picture(page_of(drawn))[0] == "Art║Gym║"

  drawn.places[1].entrances.push(Cell { x: 3, y: 0 })
  expect picture(page_of(drawn))[0] == "Art►Gym║"
}

test "a path doesn't part two names if a building's blank floor hides it" {
  places = [building("Art", rect(0, 2, 3, 1)), building("Gym", rect(-1, -1, 9, 3))]
  var drawn = with_pin(campus_of(places, rect(0, 0, 7, 3)), 1, 0, 0)
  drawn.paths.push(rect(3, 0, 1, 1))
  expect picture(page_of(drawn))[0] == "Art  1"
}

test "two numbers can be one space apart" {
  places = [building("Arts", rect(0, 1, 1, 1)), building("Pool", rect(2, 1, 1, 1))]
  expect picture(sheet_of(places, rect(0, 0, 3, 2)))[0] == "1 2"
}

test "a name keeps its distance from a wrapped name's text on its row, not from the longest line" {
  places = [building("Music Lab", rect(0, 2, 5, 1), :major), building("Gym", rect(6, 2, 3, 1))]
  expect picture(sheet_of(places, rect(0, 0, 9, 3)))[..2] == ["Music", " Lab  Gym"]
}

test "the star hides a wall or an entrance, and a name moves out of its way" {
  drawn = campus_of([building("Gym", rect(0, 0, 7, 3), doors: [(3, 2)])], rect(0, 0, 11, 3))
  expect starred_picture(drawn, 0, 0) == ["★═════╗", "║ Gym ║", "╚══▲══╝"]
  expect starred_picture(drawn, 3, 2) == ["╔═════╗", "║ Gym ║", "╚══★══╝"]
  expect starred_picture(drawn, 2, 1) == ["╔═════╗", "║ ★Gym║", "╚══▲══╝"]
  expect starred_picture(drawn, 3, 1) == ["╔═════╗", "║  ★  ║ Gym", "╚══▲══╝"]
}

test "a path doesn't part two names if the star hides it" {
  places = [building("Art", rect(0, 1, 3, 1)), building("Gym", rect(4, 1, 3, 1))]
  var drawn = campus_of(places, rect(0, 0, 7, 2))
  drawn.paths.push(rect(3, 0, 1, 1))
  expect starred_picture(drawn, 3, 1)[0] == "Art░Gym"
  expect starred_picture(drawn, 3, 0)[0] == "Art★ 1"
}

test "the star shows only if its ground is in the crop, even where the map has its cell" {
  drawn = campus_of([], rect(-2, 0, 4, 1), 4)
  expect starred_picture(drawn, -2, 0) == ["★"] and starred_picture(drawn, 1, 0) == [" ★"]
  (x, y) = each((-3, 0), (2, 0), (0, 1))
  expect page_of(with_star(drawn, x, y)).star is none
}

test "any name is drawn whole, and within its box" (picks: List<u8>, line_count: names.LineCount) {
  name = names.tidy("a" + picks.map(pick => odd_letters[pick % odd_letters.size]).join(""))
  if not names.is_valid(name) { return }
  box = sheet.name_box(name, Cell { x: 1, y: 0 }, line_count)
  rows = rows_drawn(box.grown(1, 0), (edit canvas) => {
    box.grown(1, 0).each_cell(cell => canvas.put(cell, "#", tui.Style {}))
    canvas.label(name, sheet.Label { box }, tui.Style {})
  })

  expect rows.all(row => row.starts_with("#") and row.ends_with("#") and row.count("#") == 2)
  expect rows.all(row => unicode.display_width(row) == box.width() + 2)
  expect names.tidy(rows.join(" ").replace("#", " ")) == name
}

// The placer sizes its boxes by `wrappings`. If one came out wider when drawn, the sheet would
// refuse it, and the layout would panic.
test "a name wraps the same way at the height of its box" (words: List<(u8, u8)>) {
  name = names.tidy(
    words
      .map(((pick, count)) => "a" + odd_letters[pick % odd_letters.size].repeat(count % 9))
      .join(" ")
  )
  if not names.is_valid(name) { return }
  for lines in names.wrappings(name) { expect names.wrap(name, lines.size) == lines }
}
