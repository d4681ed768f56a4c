// The grid of squares that a map is divided into, so that a visitor can look a place up.
import ./geometry { Cell, Rect, covers }

// One direction of the grid. Cells and squares are both counted from 0, at the map's top or left.
// A leftover of under `min_size` cells joins the square before it.
pub data Axis { length: Int, square_size: Int, min_size: Int }

pub fn columns_of(frame: Rect) -> Axis {
  Axis { length: frame.width(), square_size: 10, min_size: 5 }
}

pub fn rows_of(frame: Rect) -> Axis { Axis { length: frame.height(), square_size: 5, min_size: 3 } }

pub fn Axis.count(self) -> Int { max(1, (@length + @square_size - @min_size) / @square_size) }

pub fn Axis.square_at(self, cell: Int) -> Int { min(cell / @square_size, @count() - 1) }

pub fn Axis.first_cell(self, square: Int) -> Int { square * @square_size }

pub fn Axis.last_cell(self, square: Int) -> Int {
  if square == @count() - 1 { @length - 1 } else { @first_cell(square + 1) - 1 }
}

// Whether a square starts at this cell, other than the first.
pub fn Axis.is_boundary(self, cell: Int) -> Bool {
  cell > 0 and cell == @first_cell(@square_at(cell))
}

pub data GridSquare { column: Int, row: Int }

pub fn GridSquare.name(self) -> Text { column_name(@column) + row_name(@row) }

pub fn column_name(column: Int) -> Text {
  letter = "ABCDEFGHIJKLMNOPQRSTUVWXYZ"[column % 26..column % 26 + 1]
  if column < 26 { letter } else { column_name(column / 26 - 1) + letter }
}

pub fn row_name(row: Int) -> Text { "{row + 1}" }

// Whether the grid has this square, and some cell of the footprint is in it and on the map.
pub spec fn stands_in(footprint: [Rect], frame: Rect, square: GridSquare) -> Bool {
  any part in footprint { has_cell_in(part, frame, square) }
}

spec fn has_cell_in(part: Rect, frame: Rect, square: GridSquare) -> Bool {
  (width, height) = (frame.right - frame.left + 1, frame.bottom - frame.top + 1)
  meets(part.left - frame.left, part.right - frame.left, width, square.column * 10, 10, 5)
    and meets(part.top - frame.top, part.bottom - frame.top, height, square.row * 5, 5, 3)
}

// Whether a square starts at `start`, on a map of this length, and has a cell from `low` to `high`.
spec fn meets(low: Int, high: Int, length: Int, start: Int, size: Int, min_size: Int) -> Bool {
  end = if length - (start + size) < min_size { length } else { start + size }
  (start == 0 or (start > 0 and length - start >= min_size)) and low < end and start <= high
}

// Returns the square that has most of a footprint's cells on the map. It has to have one there.
pub fn square_of(footprint: [Rect], frame: Rect) -> GridSquare {
  claim stands_in(footprint, frame, result)

  footprint
      .flat_map(part => squares_under(part, frame))
      .min_by(square => (-count_covered(footprint, square.area(frame)), square.column, square.row))
    else panic("a place in the crop has a cell on the map")
}

fn squares_under(part: Rect, frame: Rect) -> List<GridSquare> {
  claim every square in result { has_cell_in(part, frame, square) }

  (columns, rows) = (columns_of(frame), rows_of(frame))
  cells = (part.intersection(frame) else return []).moved(-frame.left, -frame.top)
  var found = List<GridSquare>()
  for column in columns.square_at(cells.left)..=columns.square_at(cells.right) {
    for row in rows.square_at(cells.top)..=rows.square_at(cells.bottom) {
      found.push(GridSquare { column, row })
    }
  }

  found
}

fn GridSquare.area(self, frame: Rect) -> Rect {
  (columns, rows) = (columns_of(frame), rows_of(frame))
  Rect.between(
    frame.top_left().moved(columns.first_cell(@column), rows.first_cell(@row)),
    frame.top_left().moved(columns.last_cell(@column), rows.last_cell(@row)),
  )
}

// A cell counts once, however many parts cover it.
fn count_covered(parts: [Rect], area: Rect) -> Int {
  near = parts.filter(part => part.overlaps(area))
  var count = 0
  area.each_cell(cell => if covers(near, cell) { count += 1 })
  count
}
