// An edition as plain text: its title, its map, the star's line, its key or directory, and the
// places that had no room.
import unicode
import ./directory { Directory }
import ./drawing { Canvas }
import ./geometry { Rect }
import ./names
import ./rulers
import ./sheet { Sheet }
import ./squares { square_of }

const gutter = 3

// A large map is drawn this many rows at a time, since a drawn cell takes far more memory than its
// text does.
const band_rows = 64

pub fn render(title: Str, page: Sheet) -> Text {
  var lines: List<Text> = [title]
  lines.append(framed_map(page))
  lines.append(lists(page))
  lines.join("\n") + "\n"
}

// Returns the columns and the rows that `render` takes, without drawing the map.
pub fn page_size(title: Str, page: Sheet) -> (Int, Int) {
  below = lists(page)
  map_width = indent(page) + page.frame.width() + 2
  (max(map_width, names.width(below + [Text(title)])), 1 + page.frame.height() + 2 + below.size)
}

fn framed_map(page: Sheet) -> List<Text> {
  frame = page.frame
  rule = "─".repeat(frame.width())
  (top, left) = if page.directory is none {
    ("┌{rule}", List.filled(frame.height(), Text("│")))
  } else {
    (rulers.top(frame, frame), rulers.left(frame, frame))
  }

  var lines: List<Text> = ["{top}┐"]
  for index, row in map_rows(page) {
    lines.push("{left[index]}{unicode.pad_end(row, frame.width())}│")
  }

  lines.push("{" ".repeat(indent(page))}└{rule}┘")
  lines
}

fn indent(page: Sheet) -> Int {
  if page.directory is none { 0 } else { rulers.indent(page.frame) }
}

// The lines that go under the map.
fn lists(page: Sheet) -> List<Text> {
  var lines = List<Text>()
  if star_line(page) is some(line) { lines.append(["", line]) }
  if page.directory is some(listed) {
    if not listed.items.is_empty() {
      lines.append(["", "Directory"] + directory_rows(page, listed))
    }
  } else if not page.key().is_empty() {
    lines.append(["", "Key"] + key_rows(page.key(), page.frame.width() + 2))
  }

  if not page.unplaced().is_empty() { lines.append(["", "Unplaced"] + unplaced_rows(page)) }
  lines
}

fn star_line(page: Sheet) -> Text? {
  claim (result is none) == (page.star is none)
  claim if result is some(line) { line.starts_with("★ You are here") }

  cell = try page.star
  if page.directory is none { return "★ You are here" }
  "★ You are here ({square_of([Rect.at(cell, 1, 1)], page.frame).name()})"
}

fn map_rows(page: Sheet) -> List<Text> {
  var rows = List<Text>()
  for top in page.frame.top..=page.frame.bottom by band_rows {
    band = Rect { ..page.frame, top, bottom: min(top + band_rows - 1, page.frame.bottom) }
    var canvas = Canvas.new(band)
    canvas.sheet(page)
    rows.append(canvas.rows())
  }

  rows
}

// The key runs down each column in turn, with as many columns as fit under the map.
fn key_rows(key: [(Int, Text)], width: Int) -> List<Text> {
  digits = names.width(key.map(((number, _)) => "{number}"))
  items = key.map(((number, name)) => "{"{number}".pad_start(digits)} {name}")
  column_width = names.width(items) + gutter
  row_count = items.size.ceil_div(max(1, (width + gutter) / column_width))
  var rows = List.filled(row_count, Text())
  for index, item in items {
    rows[index % row_count].add(unicode.pad_end(item, column_width))
  }

  rows.map(row => "{row.trim_end()}")
}

// The directory runs down each column in turn, and each column is as wide as it needs to be.
fn directory_rows(page: Sheet, listed: Directory) -> List<Text> {
  var rows = List.filled(listed.items.size.ceil_div(listed.columns), Text())
  for column in directory_entries(page, listed).chunks(rows.size) {
    column_width = names.width(column) + gutter
    for row, text in column { rows[row].add(unicode.pad_end(text, column_width)) }
  }

  rows.map(row => "{row.trim_end()}")
}

fn directory_entries(page: Sheet, listed: Directory) -> List<Text> {
  // There's one for each item, and it ends with that place's whole name and its square.
  claim result.size == listed.items.size
  claim every i, item in listed.items {
    item.index < page.entries.size
      and result[i].ends_with("{page.entries[item.index].name} ({item.square.name()})")
  }

  numbers = page.entries.map(entry => if entry.label?.number is some(n) { "{n} " } else { "" })
  number_width = names.width(numbers)
  listed.items.map(item => {
    number = numbers[item.index].pad_start(number_width)
    "{number}{page.entries[item.index].name} ({item.square.name()})"
  })
}

fn unplaced_rows(page: Sheet) -> List<Text> {
  // There's a row for each place that has no label, and it begins with the place's whole name.
  claim result.size == page.entries.count(entry => entry.label is none)
  claim every i, entry in page.entries.filter(entry => entry.label is none) {
    result[i].starts_with("- {entry.name} (")
  }

  var rows = List<Text>()
  for index, entry in page.entries {
    if entry.label is not none { continue }
    reason = page.obstacle(index).map(obstacle => "its pin runs into {obstacle.message()}")
    rows.push("- {entry.name} ({reason else "no room"})")
  }

  rows
}
