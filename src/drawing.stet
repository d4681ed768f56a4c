// Turns shapes into characters.
import unicode
import extra/tui { Frame, Style }
import ./geometry { Cell, Direction, Rect, covers, is_wall }
import ./sheet { Label, Sheet, line_of }

// A picture of the cells in `area`. Whatever is drawn outside it is left out.
pub type Canvas { pub readonly area: Rect, pub readonly frame: Frame }

pub fn Canvas.new(area: Rect) -> Canvas {
  Canvas { area, frame: Frame.new((area.width(), area.height())) }
}

// Returns each row as text, without the spaces at its end.
pub fn Canvas.rows(self) -> List<Text> {
  @frame.runs().map(runs => "{runs.map(run => copy run.text).join("").trim_end()}")
}

pub fn Canvas.put(edit self, cell: Cell, text: Str, style: Style) {
  @frame.put(cell.x - @area.left, cell.y - @area.top, text, style)
}

// `selected` is the id of a place to highlight.
pub fn Canvas.sheet(edit self, page: Sheet, selected: Int? = none) {
  @paths(page)
  @places(page, selected)
  if page.star is some(cell) { @put(cell, "★", Style { color: :red, bold: true }) }
}

pub fn Canvas.paths(edit self, page: Sheet) {
  for run in page.paths { @path(run, Style { dim: true }) }
}

// Labels go last, so that nothing is drawn over them.
pub fn Canvas.places(edit self, page: Sheet, selected: Int?) {
  for entry in page.entries {
    @footprint(entry.footprint, Style { color: if entry.id == selected { :cyan } else { :usual } })
  }

  for entry in page.entries {
    if entry.label is some(label) {
      @pointer(entry.footprint, label.pointer, Style { color: :cyan })
    }
  }

  for entry in page.entries {
    for cell in entry.entrances { @entrance(entry.footprint, cell, Style { color: :green }) }
  }

  for entry in page.entries {
    label = entry.label else continue
    style = Style {
      color: :cyan,
      bold: entry.importance is :major,
      underline: entry.pin is not none,
      reverse: entry.id == selected,
    }

    @label(entry.name, label, style)
  }
}

fn Canvas.pointer(edit self, parts: [Rect], cells: [Cell], style: Style) {
  [wall, first, ..] = cells else return
  if junction_glyph(footprint_glyph(parts, wall), first.x - wall.x, first.y - wall.y)
      is some(glyph) {
    @put(wall, glyph, style)
  }

  (line, tip) = (line_of(cells), cells[cells.size - 1])
  for index, cell in line {
    ends = [line.get(index - 1) else wall, line.get(index + 1) else tip]
    @put(
      cell,
      line_glyph(ends.has(cell.step(:up)), ends.has(cell.step(:down)), ends.has(cell.step(:left))),
      style,
    )
  }
}

fn junction_glyph(wall: Str, dx: Int, dy: Int) -> Str? {
  match (wall, dx, dy) {
    ("═", 0, -1) => "╧"
    ("═", 0, 1) => "╤"
    ("║", -1, 0) => "╢"
    ("║", 1, 0) => "╟"
    else => none
  }
}

// A line goes on in two directions, so the fourth follows from these three.
table line_glyph(up: Bool, down: Bool, left: Bool) -> Str {
  true  | true  | _     => "│"
  true  | false | true  => "┘"
  true  | false | false => "└"
  false | true  | true  => "┐"
  false | true  | false => "┌"
  false | false | _     => "─"
}

pub fn Canvas.label(edit self, name: Str, label: Label, style: Style) {
  box = label.box
  if not box.overlaps(@area) { return }
  for row, line in label.lines(name) {
    @put(box.top_left().moved(0, row), unicode.center(line, box.width()), style)
  }
}

pub fn Canvas.path(edit self, run: Rect, style: Style) {
  visible = run.intersection(@area) else return
  visible.each_cell(cell => @put(cell, "░", style))
}

// The frame's own cells are part of the crop.
pub fn Canvas.crop_frame(edit self, crop: Rect, title: Str, style: Style) {
  for x in crop.left..=crop.right {
    for y in [crop.top, crop.bottom] { @put(Cell { x, y }, "╌", style) }
  }

  for y in crop.top..=crop.bottom {
    for x in [crop.left, crop.right] { @put(Cell { x, y }, "╎", style) }
  }

  @crop_corners(crop, style)
  @put(crop.top_left().moved(2, 0), unicode.truncate(title, crop.width() - 4), style)
}

pub fn Canvas.crop_corners(edit self, crop: Rect, style: Style) {
  for y in [crop.top, crop.bottom] {
    for x in [crop.left, crop.right] { @put(Cell { x, y }, "+", style) }
  }
}

// An entrance is an arrow that points into its building.
fn Canvas.entrance(edit self, parts: [Rect], cell: Cell, style: Style) {
  glyph = entrance_glyph(
    covers(parts, cell.step(:up)),
    covers(parts, cell.step(:down)),
    covers(parts, cell.step(:left)),
    covers(parts, cell.step(:right)),
  )
  @put(cell, glyph, style)
}

// The columns say on which sides the building goes on.
table entrance_glyph(up: Bool, down: Bool, left: Bool, right: Bool) -> Str {
  false | true  | _     | _     => "▼"
  true  | false | _     | _     => "▲"
  _     | _     | false | true  => "►"
  _     | _     | true  | false => "◄"
  _     | _     | _     | _     => "▲"
}

pub fn Canvas.footprint(edit self, parts: [Rect], style: Style) {
  for part in parts {
    visible = part.intersection(@area) else continue
    visible.each_cell(cell => @put(cell, footprint_glyph(parts, cell), style))
  }
}

fn footprint_glyph(parts: [Rect], cell: Cell) -> Str {
  if not is_wall(parts, cell) { return " " }
  wall_glyph(
    wall_continues(parts, cell, :up),
    wall_continues(parts, cell, :down),
    wall_continues(parts, cell, :left),
    wall_continues(parts, cell, :right),
  )
}

// A wall runs between two cells of a footprint if they have the outside on one side only. A part
// that is one cell thick has it on both, so it's drawn solid.
fn wall_continues(parts: [Rect], cell: Cell, direction: Direction) -> Bool {
  next = cell.step(direction)
  (dx, dy) = (direction.dy, direction.dx)
  is_open_on_one_side =
    not (covers(parts, cell.moved(dx, dy)) and covers(parts, next.moved(dx, dy)))
  is_open_on_the_other =
    not (covers(parts, cell.moved(-dx, -dy)) and covers(parts, next.moved(-dx, -dy)))
  covers(parts, next) and is_open_on_one_side != is_open_on_the_other
}

table wall_glyph(up: Bool, down: Bool, left: Bool, right: Bool) -> Str {
  true  | true  | false | false => "║"
  false | false | true  | true  => "═"
  false | true  | false | true  => "╔"
  false | true  | true  | false => "╗"
  true  | false | false | true  => "╚"
  true  | false | true  | false => "╝"
  _     | _     | _     | _     => "█"
}
