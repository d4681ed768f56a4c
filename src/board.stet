// The placer's working copy of a sheet, cell by cell, so that it can judge a spot quickly.
import ./geometry { Cell, Rect, covers }
import ./sheet { Label, Sheet }

// At a small scale, two buildings can share a cell.
pub type Ground = open | path | building | shared_building

pub type Mark = clear | entrance | label | pointer

pub data Square { ground: Ground = :open, mark: Mark = :clear }

pub fn Square.is_built(self) -> Bool { @ground is :building | :shared_building }

pub type Board { pub readonly frame: Rect, squares: List<Square> }

pub fn Board.new(page: Sheet) -> Board {
  frame = page.frame
  var grid = Board { frame, squares: List.filled(frame.width() * frame.height(), Square {}) }
  for run in page.paths {
    grid.each_square(run, (_, edit square) => square.ground = :path)
  }

  for entry in page.entries { grid.add_footprint(entry.footprint) }
  for cell in page.entrances {
    if frame.has(cell) { grid.square(cell).mark = :entrance }
  }

  grid
}

// The cell has to be in the frame.
pub fn Board.square(self, cell: Cell) -> edit Square {
  require @frame.has(cell)

  @squares[(cell.y - @frame.top) * @frame.width() + cell.x - @frame.left]
}

fn Board.each_square(edit self, area: Rect, change: fn(Cell, edit Square)) {
  visible = area.intersection(@frame) else return
  visible.each_cell(cell => change(cell, edit @square(cell)))
}

fn Board.add_footprint(edit self, parts: [Rect]) {
  for index, part in parts {
    @each_square(part, (cell, edit square) => {
      if covers(parts[..index], cell) { return }
      square.ground = if square.is_built() { :shared_building } else { :building }
    })
  }
}

pub fn Board.add(edit self, label: Label) {
  for cell in label.pointer { @square(cell).mark = :pointer }
  @each_square(label.box, (_, edit square) => square.mark = :label)
}

pub fn Board.remove(edit self, label: Label) {
  for cell in label.pointer { @square(cell).mark = :clear }
  @each_square(label.box, (_, edit square) => square.mark = :clear)
}
