import ./campus { Campus, Pin, Place }
import ./changes
import ./fixtures { building, campus_of, page_of, rect, rows_drawn, with_directory, with_pin }
import ./generated { Seed, town }
import ./geometry { Cell, Scale }

// A map of one row. Nine barns are left of 0,0, where the zoo is, and Arts is further right. The
// zoo gets the first number in a key, and the last in a directory.
fn zoo_and_arts(arts_at: Int, width: Int, arts: Importance = :normal) -> Campus {
  barns =
    List.filled_by(9, index => building("Barn {index}", rect(3 * index - 27, -1, 3, 3), :minor))
  places = [
    building("Zoological Garden", rect(0, 0, 1, 1), :major, doors: [(0, 0)]),
    building("Arts", rect(arts_at, 0, 1, 1), arts, doors: [(arts_at, 0)]),
  ]
  campus_of(copy places + barns, rect(-27, 0, 27 + width, 1))
}

// Returns the row from the zoo on, with a key and then with a directory.
fn key_and_directory_rows(drawn: Campus) -> List<Text> {
  [drawn, with_directory(drawn)].map(version => {
    page = page_of(version)
    rows_drawn(Rect { ..page.frame, left: 0 }, (edit canvas) => canvas.sheet(page)).join("")
  })
}

fn numbers_down_directory(page: Sheet) -> List<Int> {
  listed = page.directory else panic("it's on")
  listed.items.filter_map(item => page.entries[item.index].label?.number)
}

// Whether a place has a spot for a number of two digits, among only the labels that are kept.
fn has_room(page: Sheet, entry: sheet.Entry, is_kept: fn(sheet.Entry) -> Bool) -> Bool {
  var board = Board.new(page)
  for other in page.entries {
    if other.label is some(label) and is_kept(other) { board.add(label, other.name) }
  }

  request = Request.for_number(entry.footprint, 10)
  number_positions.any(position => spots.find(board, request, position) is not none)
}

// Returns the entries that have a label with a key, and none with a directory.
fn lost_on(page: Sheet, drawn: Campus) -> List<sheet.Entry> {
  plain = page_of(drawn)
  page.unplaced().filter(entry => plain.entry(entry.id)?.label is not none)
}

fn check_last_resort(drawn: Campus) {
  page = page_of(with_directory(drawn))
  expect not lost_on(page, drawn).any(entry => {
    has_room(page, entry, other => Int(other.importance) <= Int(entry.importance))
  })
}

test "a label moves over for a number that has grown" {
  var drawn = zoo_and_arts(9, 15)
  drawn.paths.push(rect(11, 0, 4, 1))
  expect key_and_directory_rows(drawn) == ["▲1  Arts ▲ ░░░░", "▲10      ▲ Arts"]
}

test "a name that can't move for a number that has grown becomes a number itself" {
  expect key_and_directory_rows(zoo_and_arts(9, 10)) == ["▲1  Arts ▲", "▲11     1▲"]
}

test "a pinned label doesn't move for a number that has grown, even if that place goes unplaced" {
  var drawn = with_pin(zoo_and_arts(9, 15), 2, 4, 0)
  expect key_and_directory_rows(drawn) == ["▲1  Arts ▲", "▲   Arts ▲"]
}

test "if there's room for only one of two numbers, the less important place goes unplaced" {
  expect key_and_directory_rows(zoo_and_arts(4, 5)) == ["▲1 2▲", "▲10 ▲"]
  expect key_and_directory_rows(zoo_and_arts(4, 5, :major)) == ["▲1 2▲", "▲  1▲"]
}

test "a major place doesn't give up its name for a lesser one that a major one has displaced" {
  var drawn = zoo_and_arts(4, 13)
  drawn.places.push(Place {
    ..building("Pool", rect(12, 0, 1, 1), :major, doors: [(12, 0)]),
    id: 99,
  })

  expect key_and_directory_rows(drawn) == ["▲1 2▲  Pool ▲", "▲10 ▲  Pool ▲"]
}

test "a number that has shrunk stays by its building, or on its pointer" {
  (box, left_of, right_of) = (rect(4, 0, 3, 1), [rect(0, 0, 4, 1)], [rect(7, 0, 4, 1)])
  expect renumbered(Label { box, number: 100 }, 1, left_of).box == rect(4, 0, 1, 1)
  expect renumbered(Label { box, number: 100 }, 10, right_of).box == rect(5, 0, 2, 1)

  pointer: List<Cell> = [Cell { x: 5, y: 2 }, Cell { x: 5, y: 1 }, Cell { x: 5, y: 0 }]
  expect renumbered(Label { box, number: 100, pointer }, 1, [rect(5, 2, 9, 1)])
    == Label { box: rect(5, 0, 1, 1), number: 1, pointer }
}

test "numbers skip a place's name and leave a pin alone, before and after a rename" {
  var drawn = town(7, 4, 24, 10)
  drawn.places[20].name = "2"
  named = page_of(drawn).entries.first_where(
    entry => entry.name.size > 1 and entry.label is some(label) and label.number is none
  ) else panic("some name is shown")
  box = named.label?.box else panic("it has a label")
  pin = Pin { at: Cell { x: 4 * box.left, y: 4 * box.top }, lines: box.height() }
  drawn = changes.apply(drawn, :pin(0, named.id, pin))
  count = page_of(drawn).key().size
  expect 25 <= count <= 35

  drawn = with_directory(drawn)
  last = page_of(drawn).key().last() else panic("some are numbered")
  last_id = drawn.places.first_where(place => place.name == last.1)?.id else panic("it's a place")
  renamed = changes.apply(drawn, :rename_place(last_id, "1 {last.1}"))
  expect page_of(renamed).key()[0] == (1, "1 {last.1}")

  for page in [page_of(drawn), page_of(renamed)] {
    numbers = numbers_down_directory(page)
    expect numbers.size >= count
      and numbers == List.filled_by(numbers.size, at => if at == 0 { 1 } else { at + 2 })
    expect page.entry(named.id)?.label?.box == box
  }
}

test "a place lost to a directory would have no room even without the less important labels" (
  seed: Seed,
  scale: Scale,
) {
  check_last_resort(town(seed, scale, 4 + 3 * scale, 4 + scale))
}

// In the second town, the only spot is under a number that hides another building's wall.
test "a directory loses a place only as a last resort, where several labels are in the way" {
  check_last_resort(town(each(48, 103), 4, 16, 8))
}

test "on 40 crowded cards, a directory loses a place only if it would have no room all alone" {
  for seed in 0..40 {
    drawn = town(seed, 4)
    page = page_of(with_directory(drawn))
    expect not lost_on(page, drawn).any(entry => has_room(page, entry, _ => false))
  }
}
