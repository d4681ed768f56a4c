// The rules that only a finished sheet can be checked for. Each check is proved to pass only if its
// rule in sheet_specs.stet holds, and `lay_out` panics if one doesn't pass.
part of sheet

// This can't be checked label by label, since a later pointer could hide what parts two others.
pub fn Sheet.are_names_apart(self) -> Bool {
  claim if result { keeps_names_apart(self) }

  for i, a in @entries {
    first = a.label else continue
    reach = first.box.grown(2, 0)
    for j, b in @entries {
      second = b.label else continue
      if i == j or not reach.overlaps(second.box) { continue }
      if first.number is not none and second.number is not none { continue }
      if a.pin is not none and b.pin is not none { continue }
      if @runs_into(first.text_rows(a.name), second.text_rows(b.name)) { return false }
    }
  }

  true
}

// Whether some line of one label would be read on into a line of another, to its right.
fn Sheet.runs_into(self, lines: [Rect], others: [Rect]) -> Bool {
  lines.any(line => others.any(next => {
    if line.top != next.top or next.left < line.left { return false }
    gap = next.left - line.right - 1
    gap < 1 or (gap == 1 and not @shows_divider(line.right + 1, line.top))
  }))
}

// Whether the map shows a wall, an entrance or a path here. What is drawn on top comes first.
fn Sheet.shows_divider(self, x: Int, y: Int) -> Bool {
  cell = Cell { x, y }
  if @star == cell { return false }
  if @entrances.has(cell) { return true }
  if @entries.any(entry => entry.label is some(label) and label.hides(cell)) { return false }
  if @entries.last_where(entry => covers(entry.footprint, cell)) is some(built) {
    return is_wall(built.footprint, cell)
  }

  covers(@paths, cell)
}

// A wall still shows where a pointer starts from it.
fn Label.hides(self, cell: Cell) -> Bool {
  @box.has(cell) or (@pointer.has(cell) and @pointer[0] != cell)
}

pub fn Sheet.do_buildings_show(self) -> Bool {
  claim if result { lines_hide_no_building(self) }

  var crossed = Set<Cell>()
  for at, entry in @entries {
    invariant every earlier in @entries[..at] {
      if earlier.label is some(done) {
        every i in 1..done.pointer.size - 1 { crossed.has(done.pointer[i]) }
      }
    }

    if entry.label is some(label) { label.add_line_to(edit crossed) }
  }

  for entry in @entries {
    if not @shows_some_of(entry.footprint, cell => crossed.has(cell)) { return false }
  }

  true
}

// Whether a building has a cell on the map that isn't crossed.
pub fn Sheet.shows_some_of(self, footprint: [Rect], is_crossed: pure fn(Cell) -> Bool) -> Bool {
  claim if result {
    any part in footprint {
      any cell: Cell {
        is_under(cell, part) and is_under(cell, @frame) and not is_crossed(cell)
      }
    }
  }

  for part in footprint {
    on_map = part.intersection(@frame) else continue
    for y in on_map.top..=on_map.bottom {
      for x in on_map.left..=on_map.right {
        if not is_crossed(Cell { x, y }) { return true }
      }
    }
  }

  false
}

pub fn Sheet.do_numbers_rise(self) -> Bool {
  claim if result { has_rising_numbers(self) }

  listed = @directory else return true
  var highest = 0
  for item in listed.items {
    number = @entries[item.index].label?.number else continue
    if number <= highest { return false }
    highest = number
  }

  true
}
