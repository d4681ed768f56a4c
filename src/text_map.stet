// An edition as plain text: its title, its map, its key, and the places that had no room.
import unicode
import ./drawing { Canvas }
import ./geometry { Rect }
import ./names
import ./sheet { Sheet }

const key_gutter = 3

// A large map is drawn this many rows at a time, since a drawn cell takes far more memory than its
// text does.
const band_rows = 64

pub fn render(title: Str, page: Sheet) -> Text {
  width = page.frame.width()
  var lines: List<Text> = [title, "┌{"─".repeat(width)}┐"]
  lines.append(map_rows(page).map(row => "│{unicode.pad_end(row, width)}│"))
  lines.push("└{"─".repeat(width)}┘")

  if not page.key().is_empty() { lines.append(["", "Key"] + key_rows(page.key(), width + 2)) }
  if not page.unplaced().is_empty() { lines.append(["", "Unplaced"] + unplaced_rows(page)) }
  lines.join("\n") + "\n"
}

fn map_rows(page: Sheet) -> List<Text> {
  var rows = List<Text>()
  for top in page.frame.top..=page.frame.bottom by band_rows {
    band = Rect { ..page.frame, top, bottom: min(top + band_rows - 1, page.frame.bottom) }
    var canvas = Canvas.new(band)
    canvas.sheet(page)
    rows.append(canvas.rows())
  }

  rows
}

// The key runs down each column in turn, with as many columns as fit under the map.
fn key_rows(key: [(Int, Text)], width: Int) -> List<Text> {
  digits = names.width(key.map(((number, _)) => "{number}"))
  items = key.map(((number, name)) => "{"{number}".pad_start(digits)} {name}")
  column_width = names.width(items) + key_gutter
  row_count = items.size.ceil_div(max(1, (width + key_gutter) / column_width))
  var rows = List.filled(row_count, Text())
  for index, item in items {
    rows[index % row_count].add(unicode.pad_end(item, column_width))
  }

  rows.map(row => "{row.trim_end()}")
}

fn unplaced_rows(page: Sheet) -> List<Text> {
  // There's a row for each place that has no label, and it begins with the place's whole name.
  claim result.size == page.entries.count(entry => entry.label is none)
  claim every i, entry in page.entries.filter(entry => entry.label is none) {
    result[i].starts_with("- {entry.name} (")
  }

  var rows = List<Text>()
  for index, entry in page.entries {
    if entry.label is not none { continue }
    reason = page.obstacle(index).map(obstacle => "its pin runs into {obstacle.message()}")
    rows.push("- {entry.name} ({reason else "no room"})")
  }

  rows
}
