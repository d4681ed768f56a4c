// Fixing a label, or the star, to the ground of an edition.
part of editor

// `box` is where the label was when the cursor was at `grabbed`. The cursor can't leave the map, so
// only a label that is held by one of its own cells can be dragged to every part of it.
pub data HeldLabel { edition: Size, id: Int, name: Text, box: Rect, grabbed: Cell }
  where box.has(grabbed)

// A place that has no name on the sheet gets one at the cursor.
pub fn Editor.pick_up_label(edit self, edition: Size) {
  id = @selected_place() else return
  entry = @page.value.entry(id) else panic("the selected place is on the page")
  box = if entry.label is some(label) and label.number is none {
    label.box
  } else {
    sheet.name_box(entry.name, @cursor, 1)
  }

  @cursor = box.nearest(@cursor)
  @drag = :label(HeldLabel { edition, id, name: entry.name, box, grabbed: @cursor })
}

// Changes the label that is held to the next of the ways that its name can be wrapped.
pub fn Editor.rewrap_label(edit self) {
  some(:label(held)) = @drag else return
  heights = names.wrappings(held.name).map(lines => lines.size)
  next = heights.first_where(height => height > held.box.height()) else 1
  box = sheet.name_box(held.name, @dragged(held.box, held.grabbed).top_left(), next)
  grabbed = box.nearest(@cursor)
  @drag = :label(HeldLabel { ..held, box, grabbed })
  @move_cursor(grabbed)
}

// Returns the pin for a label that is dropped in this box of an edition's map.
fn pin_for(box: Rect, edition: Edition) -> Pin {
  claim result.at.scaled(edition.scale) == box.top_left() and result.lines == box.height()

  // A label that starts on the map is pinned within the crop, so it starts on the map at
  // every other scale too.
  claim if sheet.is_under(box.top_left(), edition.crop.scaled(edition.scale)) {
    sheet.is_under(result.at, edition.crop)
  }

  Pin { at: ground_under(box.top_left(), edition), lines: box.height() }
}

// A cell at the map's edge may show ground on both sides of the crop's edge. This returns the top
// left cell of what's within the crop.
fn ground_under(cell: Cell, edition: Edition) -> Cell {
  claim result.scaled(edition.scale) == cell
  claim if sheet.is_under(cell, edition.crop.scaled(edition.scale)) {
    sheet.is_under(result, edition.crop)
  }

  claim every other: Cell {
    if other.scaled(edition.scale) == cell and sheet.is_under(other, edition.crop) {
      result.x <= other.x and result.y <= other.y
    }
  }

  scale = edition.scale
  under = Rect.at(Cell { x: cell.x * scale, y: cell.y * scale }, scale, scale)
  under.nearest(edition.crop.top_left())
}

pub fn Editor.unpin(edit self, edition: Size) {
  id = @selected_place() else return
  if not @campus.editions[edition].pins.has(id) { return @refuse("That label isn't pinned.") }
  @commit(:unpin(edition, id))
}

// Puts the star at the cursor, or takes it away if it's shown there.
pub fn Editor.toggle_star(edit self, edition: Size) {
  if @page.star == @cursor { return @commit(:set_star(edition, none)) }
  @commit(:set_star(edition, ground_under(@cursor, @campus.editions[edition])))
}
