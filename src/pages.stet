// Which page is on the screen, and where the user is on it.
part of editor

// Goes through the campus and then each edition, and around again.
pub fn Editor.turn_page(edit self, step: Int) {
  if @campus.editions.is_empty() {
    return @refuse("There are no editions yet. Press c to drag a crop frame.")
  }

  position = if @edition is some(index) { index + 1 } else { 0 }
  next = (position + step).floor_mod(@campus.editions.size + 1)
  if @edition is none { @left_campus_at = (@cursor, @scroll) }
  @load_page(@campus, if next == 0 { none } else { next - 1 })
  if @edition is none { @return_to_campus() } else { @move_cursor(@page.frame.top_left()) }
}

// The campus and the edition change only here, so that the page is always laid out for them.
fn Editor.load_page(edit self, take version: Frozen<Campus>, edition: Size?) {
  (@page, @campus, @edition) = (page_for(version.value, edition), version, edition)
}

fn page_for(drawn: Campus, edition: Size?) -> Frozen<Sheet> {
  Frozen.of(
    lay_out(drawn, if edition is some(index) { drawn.editions[index] } else { drawn.overview() })
  )
}

fn Editor.return_to_campus(edit self) {
  @scroll = @left_campus_at.1
  @move_cursor(@left_campus_at.0)
}

// The cursor stays within these.
fn Editor.bounds(self) -> Rect {
  if @edition is none { ground } else { @page.frame }
}

// How many columns left of the map, and rows above it, the grid's marks take on the screen.
pub fn Editor.margins(self) -> (Size, Size) {
  if @page.directory is none { (0, 0) } else { (rulers.indent(@page.frame) + 1, 1) }
}

pub fn Editor.move_cursor(edit self, to: Cell) {
  @cursor = @bounds().nearest(to)
  if @drag is none { @selected = @page.value.place_at(@cursor) }
}

// Scrolls as little as it takes to show the cursor, and returns the cells that are then in view.
// A jump to somewhere out of view brings that to the middle.
pub fn Editor.scroll_to_cursor(edit self, columns: Int, rows: Int) -> Rect {
  if replace(edit @has_jumped, false) and not Rect.at(@scroll, columns, rows).has(@cursor) {
    @scroll = @cursor.moved(-columns / 2, -rows / 2)
  }

  @scroll = Rect.between(@cursor.moved(1 - columns, 1 - rows), @cursor).nearest(@scroll)
  bounds = @bounds()
  @scroll = Cell {
    x: max(bounds.left, min(@scroll.x, bounds.right + 1 - columns)),
    y: max(bounds.top, min(@scroll.y, bounds.bottom + 1 - rows)),
  }

  Rect.at(@scroll, columns, rows)
}

// Goes to the next place in the list, or the one before. This reaches a place that is hidden, too.
pub fn Editor.select_next(edit self, step: Int) {
  entries = @page.entries
  listing = @page.value.listing()
  if listing.is_empty() { return @refuse("There are no places here.") }
  current = listing.find_where(index => entries[index].id == @selected)
  position = (current else if step > 0 { -1 } else { 0 }) + step
  entry = entries[listing[position.floor_mod(listing.size)]]
  target = if @edition is not none and entry.label is some(label) {
    label.box
  } else {
    entry.footprint[0]
  }

  @cursor = @bounds().nearest(target.center())
  (@selected, @has_jumped) = (entry.id, true)
}

// Goes to the top left corner of the next crop frame, and raises it over any other that is there.
pub fn Editor.select_next_frame(edit self) {
  if @campus.editions.is_empty() {
    return @refuse("There are no crop frames yet. Press c to drag one.")
  }

  next = if @frame_under_cursor() is some(index) { (index + 1) % @campus.editions.size } else { 0 }
  @move_cursor(@campus.editions[next].crop.top_left())
  (@raised_frame, @has_jumped) = (next, true)
}
