// Checks the rules in NOTES.md as a reader of the exported text would, on generated campuses.
import unicode
import ./campus { Campus, Edition, Place }
import ./changes
import ./fixtures { page_of, rect, with_directory }
import ./generated { Seed, Small, numbered_campus, random_campus, with_star_in_the_way }
import ./geometry { Cell, Rect, Scale }
import ./sheet { Entry }
import ./text_map

fn letter_of(place: Place) -> Char { Char(place.name[0]) }

// What can be read from an exported map. The keys of `cells` are cells of the sheet.
data Reading {
  cells: Map<Cell, Char> = Map(),
  numbers: List<Int> = [],
  key: List<(Int, Text)> = [],
  unplaced: List<Text> = [],
  directory: List<Listed> = [],
  // What follows "★ You are here", on each line that begins so.
  star_lines: List<Text> = [],
}

data Listed { number: Int?, name: Text, square: Text }

// Reads down each column in turn.
fn read_directory(rows: [Str]) -> List<Listed> {
  var columns = List.filled(9, List<Listed>())
  for row in rows {
    for column, item in row.trim_suffix(")").split(')').list() {
      (entry, some(square)) = item.trim().cut_text(" (") else panic("an entry has no square")
      (first_word, rest) = entry.cut(' ')
      number = first_word.to_int()
      columns[column].push(Listed {
        number,
        name: if number is none { entry } else { rest else "" },
        square,
      })
    }
  }

  columns.flat_map(column => column)
}

fn read_map(text: Str, top_left: Cell) -> Reading {
  var reading = Reading {}
  for section in text.split_text("\n\n") {
    rows = section.strip_prefix("Directory\n") else continue
    reading.directory = read_directory(rows.lines())
    reading.key = reading.directory.filter_map(listed => (try listed.number, copy listed.name))
  }

  indent = text.lines()[1].cut_text("┌").0.size
  for row, line in text.lines()[2..] {
    if line.ends_with("│") {
      chars = line[indent..].char_list()
      for column, char in chars[1..chars.size - 1] {
        reading.cells[top_left.moved(column, row)] = char
      }

      runs = unicode.split_where(line[indent..], char => not char.is_digit())
      reading.numbers.append(runs.filter_map(run => run.to_int()))
    } else if line.strip_prefix("★ You are here") is some(rest) {
      reading.star_lines.push(rest)
    } else if line.strip_prefix("- ") is some(report) {
      reading.unplaced.push(report.cut_text(" (").0)
    } else if reading.directory.is_empty() {
      for item in line.split_text("  ") {
        (digits, some(name)) = item.trim().cut(' ') else continue
        reading.key.push((digits.to_int() else panic("an item of the key has no number"), name))
      }
    }
  }

  reading
}

// Returns the words in a box, as they're read from left to right and from top to bottom.
fn Reading.words_in(self, box: Rect) -> Text {
  var text = ""
  box.each_cell(cell => {
    text.push_char(@cells.get(cell) else panic("the box goes off the map"))
    if cell.x == box.right { text.push(' ') }
  })

  text.words().list().join(" ")
}

fn has_cell_in_crop(place: Place, crop: Rect) -> Bool {
  var is_found = false
  for part in place.footprint {
    part.each_cell(cell => is_found = is_found or crop.has(cell))
  }

  is_found
}

fn shrunk(cell: Cell, scale: Scale) -> Cell {
  Cell { x: (cell.x + 120) / scale - 120 / scale, y: (cell.y + 120) / scale - 120 / scale }
}

fn shrunk_rect(area: Rect, scale: Scale) -> Rect {
  Rect.between(
    shrunk(area.top_left(), scale),
    shrunk(Cell { x: area.right, y: area.bottom }, scale),
  )
}

fn is_drawn_at(entry: Entry, cell: Cell) -> Bool {
  entry.footprint.any(part => part.has(cell))
    or (entry.label is some(label) and (label.box.has(cell) or label.pointer.has(cell)))
}

const dividers = "║═╔╗╚╝█╧╤╢╟▲▼◄►░"

// Whether these two characters of a map can be close: they're of one name, or both of numbers, or
// both of names that were pinned.
fn may_be_close(drawn: Campus, chars: [Char; 2]) -> Bool {
  pinned = drawn.places.filter(place => drawn.editions[0].pins.has(place.id))
  chars[0] == chars[1]
    or chars.all(char => char.is_digit())
    or chars.all(char => pinned.any(place => letter_of(place) == char))
}

fn check_names_are_apart(drawn: Campus, reading: Reading) {
  text = reading.cells.filter((_, char) => char is 'A'..='Z' | '0'..='9')
  for cell, char in text {
    if text.get(cell.moved(1, 0)) is some(next) {
      expect may_be_close(drawn, [char, next])
    } else if text.get(cell.moved(2, 0)) is some(next) {
      between = reading.cells.get(cell.moved(1, 0)) else panic("the map has a hole")
      expect may_be_close(drawn, [char, next]) or dividers.contains("{between}")
    }
  }
}

// Finds a square by the marks on the frame, as a visitor would.
fn area_of(square: Str, text: Str, frame: Rect) -> Rect {
  top = (text.lines()[1].cut_text("┌").1 else panic("there's no frame")).trim_suffix("┐")
  spans = top.split_text("┬").list()
  column = spans.find_where(span => span.contains(square[..1])) else panic("no such letter")
  left = spans[..column].sum(span => span.char_count() + 1) - 1
  right = left + spans[column].char_count()

  rows = text.lines()[2..2 + frame.height()].map(line => "{line}")
  marked =
    rows.find_where(row => row.trim().starts_with("{square[1..]}│")) else panic("no such number")
  first = rows[..marked].find_last_where(row => row.trim().starts_with("├")) else 0
  below = rows[marked..].find_where(row => row.trim().starts_with("├")) else rows.size - marked
  Rect.between(
    frame.top_left().moved(max(left, 0), first),
    frame.top_left().moved(right, marked + below - 1),
  )
}

fn check_directory(within: [Place], scale: Scale, text: Str, frame: Rect, reading: Reading) {
  expect reading.directory.map(listed => listed.name) == within.map(place => place.name).sorted()
  expect reading.key.map(item => item.0).is_sorted()
  for listed in reading.directory {
    place = within.first_where(place => place.name == listed.name) else panic("it's listed")
    area = area_of(listed.square, text, frame)
    expect place.footprint.any(part => shrunk_rect(part, scale).overlaps(area))
  }
}

// Returns the cell that shows the star, if one does.
fn check_star(edition: Edition, text: Str, frame: Rect, reading: Reading) -> Cell? {
  stars = reading.cells.keys().filter(cell => reading.cells.get(cell) == '★')
  expect reading.star_lines.size == stars.size
  if not (edition.star is some(at) and edition.crop.has(at)) {
    expect stars.is_empty()
    return none
  }

  expect stars == [shrunk(edition.star else panic("it has one"), edition.scale)]
  if edition.has_directory {
    square = reading.star_lines[0].trim_prefix(" (").trim_suffix(")")
    expect area_of(square, text, frame).has(stars[0])
  } else {
    expect reading.star_lines == [""]
  }

  stars[0]
}

fn check_rules(drawn: Campus) {
  edition = drawn.editions[0]
  page = page_of(drawn)
  frame = shrunk_rect(edition.crop, edition.scale)
  text = text_map.render("", page)
  reading = read_map(text, frame.top_left())

  // The map is the whole crop, and no more.
  expect reading.cells.size == frame.width() * frame.height()
  expect reading.cells.all((cell, _) => frame.has(cell))

  // Each label's box holds its place's name, or the number that the key gives for that name.
  for entry in page.entries {
    words = reading.words_in(entry.label?.box else continue)
    expect words == entry.name or (words.to_int() is some(n) and reading.key.has((n, entry.name)))
  }

  check_names_are_apart(drawn, reading)
  star = check_star(edition, text, frame, reading)

  // Each number of the key is on the map once, and the key has no gaps.
  expect reading.numbers.sorted() == List.filled_by(reading.key.size, index => index + 1)
  expect reading.key.map(item => item.0).sorted() == reading.numbers.sorted()

  // A path shows wherever there's no building, label, pointer or star, and the rest of the ground
  // is blank.
  for cell, char in reading.cells {
    if cell == star or page.entries.any(entry => is_drawn_at(entry, cell)) { continue }
    is_path = drawn.paths.any(run => shrunk_rect(run, edition.scale).has(cell))
    expect char == if is_path { '░' } else { ' ' }
  }

  within = drawn.places.filter(place => has_cell_in_crop(place, edition.crop))
  if edition.has_directory { check_directory(within, edition.scale, text, frame, reading) }
  expect reading.unplaced.all(name => within.any(place => place.name == name))
  expect reading.key.all(item => within.any(place => place.name == item.1))

  for place in drawn.places {
    letter = letter_of(place)
    written = reading.cells.keys().filter(cell => reading.cells.get(cell) == letter)
    mentions = min(written.size, 1)
      + reading.key.count(item => item.1 == place.name)
      + reading.unplaced.count(other => other == place.name)
    if not has_cell_in_crop(place, edition.crop) {
      expect mentions == 0
      continue
    }

    expect mentions == 1

    // If anything were drawn over a name, it would lack a letter.
    expect written.is_empty() or written.size == place.name.replace(" ", "").size
    for door in place.entrances {
      if reading.cells.get(shrunk(door, edition.scale)) is some(char) {
        expect char is '▲' | '▼' | '◄' | '►' or shrunk(door, edition.scale) == star
      }
    }

    if edition.pins.get(place.id) is some(pin) and not reading.unplaced.has(place.name) {
      corner = shrunk(pin.at, edition.scale)
      expect written.map(cell => cell.x).min() == corner.x
        and written.map(cell => cell.y).min() == corner.y
    }
  }
}

test "an export with a key keeps the rules" (seed: Seed, scale: Scale, pin_count: Small) {
  check_rules(random_campus(seed, scale, pin_count))
}

test "an export with a directory keeps the rules" (seed: Seed, scale: Scale, pin_count: Small) {
  check_rules(with_directory(random_campus(seed, scale, pin_count), 1 + seed % 9))
}

test "an export with a star keeps the rules" (seed: Seed, scale: Scale, pin_count: Small) {
  drawn = with_star_in_the_way(random_campus(seed, scale, pin_count), seed)
  check_rules(each(drawn, with_directory(drawn)))
}

test "an export whose numbers have two digits keeps the rules" (
  seed: Seed,
  scale: Scale,
  pin_count: Small,
) {
  drawn = numbered_campus(seed, scale, pin_count / 4)
  check_rules(each(drawn, with_star_in_the_way(drawn, seed)))
}

test "if all the numbers have one digit, a directory changes only those digits" (
  seed: Seed,
  scale: Scale,
  pin_count: Small,
) {
  drawn = random_campus(seed, scale, pin_count)
  plain = page_of(drawn)
  if plain.key().size > 9 { return }
  for index, entry in page_of(with_directory(drawn)).entries {
    was = plain.entries[index].label
    expect entry.label?.box == was?.box and entry.label?.pointer == was?.pointer
    expect (entry.label?.number is none) == (was?.number is none)
  }
}

// Short names fit in many spots, so they often meet. Buildings and pointers hide some of the paths
// that would part them.
test "names are kept apart on a crowded map" (seed: Seed, pin_count: Small) {
  var drawn = random_campus(seed, 1, pin_count)
  for edit place in drawn.places {
    place.name = place.name.words().map(word => word.first_bytes(1 + seed % 4)).join(" ")
  }

  for x in -24..32 by 2 + seed % 11 { drawn.paths.push(rect(x, -10, 1, 24)) }
  drawn.editions[0].crop = rect(-24, -10, 56, 24)
  for scale in 1..=4 {
    drawn.editions[0].scale = scale
    check_rules(drawn)
  }

  drawn.editions[0].scale = 1 + seed % 4
  check_rules(with_star_in_the_way(drawn, seed))
}

test "a label that isn't pinned covers no other building" (seed: Seed, scale: Scale) {
  drawn = each(random_campus(seed, scale, 0), numbered_campus(seed, scale, 0))
  page = page_of(drawn)
  for entry in page.entries {
    box = entry.label?.box else continue
    expect page.entries.all(
      other => other.id == entry.id or not other.footprint.any(part => part.overlaps(box))
    )
  }
}

test "a change that's allowed hides no pinned label whose place is still in the crop" (
  seed: Seed,
  scale: Scale,
  dx: Small,
  dy: Small,
) {
  before = random_campus(seed, 1, 6)
  was = page_of(before)
  place = before.places[seed % before.places.size]
  crop = before.editions[0].crop.moved(dx - 5, dy - 5)
  tries: List<changes.Change> = [
    :move_place(place.id, dx - 5, dy - 5),
    :rename_place(place.id, place.name + place.name),
    :set_crop(0, crop),
    :set_scale(0, scale),
    :set_star(0, with_star_in_the_way(before, seed).editions[0].star),
  ]
  for change in tries {
    after = changes.apply(before, change) catch _ { continue }
    check_rules(after)
    for entry in page_of(after).entries {
      if entry.pin is not none and was.entry(entry.id)?.label is not none {
        expect entry.label is not none
      }
    }
  }
}
