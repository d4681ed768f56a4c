// The top and the left side of a map's frame, with the grid's marks on them. `window` is the part
// of the map that is in view, and every square that shows in it gets its letter and its number.
import ./geometry { Rect }
import ./squares { Axis, column_name, columns_of, row_name, rows_of }

// How many columns the numbers take, left of the frame.
pub fn indent(frame: Rect) -> Int { row_name(rows_of(frame).count() - 1).size }

// Returns the frame's top, from the numbers' columns to the window's last.
pub fn top(frame: Rect, window: Rect) -> Text {
  axis = columns_of(frame)
  (first, last) = (window.left - frame.left, window.right - frame.left)
  var marks = List.filled_by(window.width(), column => {
    if axis.is_boundary(first + column) { '┬' } else { '─' }
  })

  marks.insert(0, '┌')
  for square in axis.square_at(first)..=axis.square_at(last) {
    name = column_name(square)
    start = 1 + name_start(axis, square, name.size, first, last) - first
    for offset, letter in name.char_list() { marks[start + offset] = letter }
  }

  var line = " ".repeat(indent(frame))
  for mark in marks { line.push_char(mark) }
  line
}

// Returns what goes left of each row of the window.
pub fn left(frame: Rect, window: Rect) -> List<Text> {
  axis = rows_of(frame)
  (first, last) = (window.top - frame.top, window.bottom - frame.top)
  List.filled_by(window.height(), offset => {
    row = first + offset
    square = axis.square_at(row)
    name = if row == name_start(axis, square, 1, first, last) { row_name(square) } else { "" }
    "{name.pad_start(indent(frame))}{if axis.is_boundary(row) { "├" } else { "│" }}"
  })
}

// A name that is `size` cells long starts halfway through its square, or as near to that as the
// view allows. If too little of the square is in view to hold it, it starts before that part.
fn name_start(axis: Axis, square: Int, size: Int, first: Int, last: Int) -> Int {
  (low, high) = (axis.first_cell(square), axis.last_cell(square))
  halfway = low + (high - low + 1) / 2
  min(max(halfway, first), min(high, last) - size + 1)
}
