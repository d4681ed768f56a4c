// One label: its box, its text and its pointer line.
part of sheet

pub data Label {
  box: Rect,
  // The place's number in the key, or none if the label is its name.
  number: Int? = none,
  // The cells of a pointer line, from one on the building's wall to one in the box, or else empty.
  pointer: List<Cell> = [],
}

// Returns the lines that are drawn in the box, for a place with this name.
pub fn Label.lines(self, name: Str) -> List<Text> {
  claim if @number is some(number) { result == ["{number}"] } else { result.join(" ") == name }

  if @number is some(number) { ["{number}"] } else { names.wrap(name, @box.height()) }
}

// Returns the cells that each line's text takes. It's centered, and the rest of the box is blank.
pub fn Label.text_rows(self, name: Str) -> List<Rect> {
  lines = @lines(name)
  List.filled_by(lines.size, row => {
    width = tui.display_width(lines[row])
    Rect.at(@box.top_left().moved((@box.width() - width) / 2, row), width, 1)
  })
}

// Returns the box that a name takes, on at most this many lines.
pub fn name_box(name: Str, top_left: Cell, line_count: names.LineCount) -> Rect {
  claim result.left == top_left.x and result.top == top_left.y
  claim has_room_for(Label { box: result }.lines(name), result)

  // A label is wrapped to its box's height, which may be less than `line_count`.
  height = names.wrap(name, line_count).size
  Rect.at(top_left, names.width(names.wrap(name, height)), height)
}

fn Label.clashes_with(self, other: Label) -> Bool {
  @box.overlaps(other.box) or (@number is not none and @number == other.number)
}

// Returns the cells that a pointer's line is drawn over. Those are all but its two ends, which are
// the building's wall and a cell of the label.
pub fn line_of(pointer: [Cell]) -> [Cell] {
  if pointer.size < 2 { [] } else { pointer[1..pointer.size - 1] }
}

pub fn Label.add_line_to(self, edit crossed: Set<Cell>) {
  claim crossed.has_all(old crossed)
    and every i in 1..@pointer.size - 1 { crossed.has(@pointer[i]) }

  crossed.extend(line_of(@pointer))
}
