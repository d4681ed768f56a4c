// The terms in which a sheet's rules are claimed. None of this runs. It's kept apart from the code
// that it judges, however alike they look, so that one slip can't change both.
part of sheet

// The claims use these, and not the methods of Rect, so that a slip in one of those can't hide.
pub spec fn is_under(cell: Cell, box: Rect) -> Bool {
  box.left <= cell.x and cell.x <= box.right and box.top <= cell.y and cell.y <= box.bottom
}

pub spec fn share_no_cell(a: Rect, b: Rect) -> Bool {
  max(a.left, b.left) > min(a.right, b.right) or max(a.top, b.top) > min(a.bottom, b.bottom)
}

pub spec fn is_in(box: Rect, frame: Rect) -> Bool {
  is_under(Cell { x: box.left, y: box.top }, frame)
    and is_under(Cell { x: box.right, y: box.bottom }, frame)
}

// tui.display_width is how many columns a line takes when it's drawn.
pub spec fn has_room_for(lines: [Text], box: Rect) -> Bool {
  box.top + lines.size - 1 <= box.bottom
    and every line in lines { box.left + tui.display_width(line) - 1 <= box.right }
}

spec fn is_free_for(
  index: Int,
  pin: Rect,
  frame: Rect,
  entrances: [Cell],
  star: Cell?,
  entries: [Entry],
) -> Bool {
  is_in(pin, frame)
    and (every cell in entrances { not is_under(cell, pin) })
    and not (star is some(cell) and is_under(cell, pin))
    and every i, other in entries {
      if i != index and other.pin is some(other_pin) { share_no_cell(pin, other_pin) }
    }
}

pub spec fn is_within(place: Place, crop: Rect) -> Bool {
  any part in place.footprint { not share_no_cell(part, crop) }
}

// Each place that has a cell in the crop has one entry, and there are no others.
pub spec fn lists_each_place_once(entries: [Entry], drawn: Campus, edition: Edition) -> Bool {
  within = drawn.places.filter(place => is_within(place, edition.crop))
  entries.size == within.size
    and every i in 0..within.size { stands_for(entries[i], within[i], edition.scale) }
}

pub spec fn stands_for(entry: Entry, place: Place, scale: geometry.Scale) -> Bool {
  entry.id == place.id
    and entry.name == place.name
    and entry.importance == place.importance
    and entry.entrances == place.entrances.map(cell => cell.scaled(scale))
    and entry.footprint.size == place.footprint.size
    and every i, part in place.footprint { is_to_scale(entry.footprint[i], part, scale) }
}

pub spec fn has_every_entrance(entrances: [Cell], drawn: Campus, edition: Edition) -> Bool {
  every place in drawn.places {
    if is_within(place, edition.crop) {
      every cell in place.entrances { entrances.has(cell.scaled(edition.scale)) }
    }
  }
}

// An entrance that isn't drawn on the map could be an excuse to leave a pinned label off.
pub spec fn has_no_other_entrance(entrances: [Cell], drawn: Campus, edition: Edition) -> Bool {
  every on_map in entrances {
    any place in drawn.places {
      is_within(place, edition.crop)
        and any cell in place.entrances { cell.scaled(edition.scale) == on_map }
    }
  }
}

pub spec fn keeps_each_pin(entries: [Entry], edition: Edition) -> Bool {
  every entry in entries {
    if edition.pins.get(entry.id) is some(pin) {
      entry.pin is some(box) and Cell { x: box.left, y: box.top } == pin.at.scaled(edition.scale)
    } else {
      entry.pin is none
    }
  }
}

pub spec fn has_directory_of(page: Sheet, edition: Edition) -> Bool {
  if page.directory is some(listed) {
    edition.has_directory and listed.columns == edition.directory_columns
  } else {
    not edition.has_directory
  }
}

// The sheet has the star just when its ground is in the crop, in the cell that shows that ground.
pub spec fn has_star_of(page: Sheet, edition: Edition) -> Bool {
  if edition.star is some(at) and is_under(at, edition.crop) {
    page.star is some(cell)
      and falls_in(at.x, cell.x, edition.scale)
      and falls_in(at.y, cell.y, edition.scale)
  } else {
    page.star is none
  }
}

pub spec fn shows_same_pins(a: Sheet, b: Sheet) -> Bool {
  a.entries.size == b.entries.size and every i, entry in a.entries {
    entry.id == b.entries[i].id
      and entry.pin == b.entries[i].pin
      and if entry.pin is not none { (entry.label is none) == (b.entries[i].label is none) }
  }
}

// On each row, a name and another label have two cells between their text, or one that shows a
// wall, an entrance or a path. Two names that are both pinned needn't.
pub spec fn keeps_names_apart(page: Sheet) -> Bool {
  every i, a in page.entries {
    every j, b in page.entries {
      if i != j
          and a.label is some(first)
          and b.label is some(second)
          and (first.number is none or second.number is none)
          and (a.pin is none or b.pin is none) {
        every left in first.text_rows(a.name) {
          every right in second.text_rows(b.name) {
            if left.top == right.top and left.left <= right.left {
              right.left - left.right > 2
                or (right.left - left.right == 2 and page.shows_divider(left.right + 1, left.top))
            }
          }
        }
      }
    }
  }
}

// Every building has a cell on the map that no pointer's line is drawn over.
pub spec fn lines_hide_no_building(page: Sheet) -> Bool {
  every entry in page.entries {
    any part in entry.footprint {
      any cell: Cell {
        is_under(cell, part)
          and is_under(cell, page.frame)
          and not is_under_line(cell, page.entries)
      }
    }
  }
}

spec fn is_under_line(cell: Cell, entries: [Entry]) -> Bool {
  any entry in entries {
    entry.label is some(label) and any i in 1..label.pointer.size - 1 { label.pointer[i] == cell }
  }
}

// Of any two places in the directory that have numbers, the later has the larger.
pub spec fn has_rising_numbers(page: Sheet) -> Bool {
  if page.directory is some(listed) {
    every j, later in listed.items {
      every i in 0..j {
        if page.entries[listed.items[i].index].label?.number is some(a)
            and page.entries[later.index].label?.number is some(b) {
          a < b
        }
      }
    }
  } else {
    true
  }
}
