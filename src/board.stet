// The placer's working copy of a sheet, cell by cell, so that it can judge a spot quickly.
import ./geometry { Cell, Rect, covers, is_wall }
import ./sheet { Label, Sheet }

// At a small scale, two buildings can share a cell.
pub type Ground = open | path | building | shared_building

// `margin` is a blank cell of a label's box, beside one of its shorter lines.
pub type Mark = clear | entrance | star | name | number | margin | pointer

// Where buildings share a cell, `is_wall` is about the one that is drawn last.
pub data Square { ground: Ground = :open, is_wall: Bool = false, mark: Mark = :clear }

pub fn Square.is_label(self) -> Bool { @mark is :name | :number | :margin }

// Whether it shows a wall, an entrance or a path.
pub fn Square.shows_divider(self) -> Bool {
  @mark is :entrance or (@mark is :clear and (@is_wall or @ground is :path))
}

pub fn Square.is_built(self) -> Bool { @ground is :building | :shared_building }

pub type Board { pub readonly frame: Rect, squares: List<Square> }

pub fn Board.new(page: Sheet) -> Board {
  frame = page.frame
  var grid = Board { frame, squares: List.filled(frame.width() * frame.height(), Square {}) }
  for run in page.paths {
    grid.each_square(run, (_, edit square) => square.ground = :path)
  }

  for entry in page.entries { grid.add_footprint(entry.footprint) }
  for cell in page.entrances {
    if frame.has(cell) { grid.square(cell).mark = :entrance }
  }

  if page.star is some(cell) { grid.square(cell).mark = :star }
  grid
}

// The cell has to be in the frame.
pub fn Board.square(self, cell: Cell) -> edit Square {
  require @frame.has(cell)

  @squares[(cell.y - @frame.top) * @frame.width() + cell.x - @frame.left]
}

fn Board.each_square(edit self, area: Rect, change: fn(Cell, edit Square)) {
  visible = area.intersection(@frame) else return
  visible.each_cell(cell => change(cell, edit @square(cell)))
}

fn Board.add_footprint(edit self, parts: [Rect]) {
  for index, part in parts {
    @each_square(part, (cell, edit square) => {
      if covers(parts[..index], cell) { return }
      square.ground = if square.is_built() { :shared_building } else { :building }
      square.is_wall = part.has_on_edge(cell) and is_wall(parts, cell)
    })
  }
}

pub fn Board.add(edit self, label: Label, name: Str) {
  for cell in label.pointer { @square(cell).mark = :pointer }
  @each_square(label.box, (_, edit square) => square.mark = :margin)
  for text in label.text_rows(name) {
    @each_square(text, (_, edit square) => {
      square.mark = if label.number is none { :name } else { :number }
    })
  }
}

pub fn Board.remove(edit self, label: Label) {
  for cell in label.pointer { @square(cell).mark = :clear }
  @each_square(label.box, (_, edit square) => square.mark = :clear)
}
