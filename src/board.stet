// The placer's working copy of a sheet, cell by cell, so that it can judge a spot quickly.
import ./geometry { Cell, Rect, covers, is_wall }
import ./sheet { Label, Sheet }

// At a small scale, two buildings can share a cell.
pub type Ground = open | path | building | shared_building

// `margin` is a blank cell of a label's box, beside one of its shorter lines.
pub type Mark = clear | entrance | star | name | number | margin | pointer

// What is in one cell. Where buildings share it, `is_wall` is about the one that is drawn last.
pub data Tile { ground: Ground = :open, is_wall: Bool = false, mark: Mark = :clear }

pub fn Tile.is_label(self) -> Bool { @mark is :name | :number | :margin }

// Whether it shows a wall, an entrance or a path.
pub fn Tile.shows_divider(self) -> Bool {
  @mark is :entrance or (@mark is :clear and (@is_wall or @ground is :path))
}

pub fn Tile.is_built(self) -> Bool { @ground is :building | :shared_building }

pub type Board { pub readonly frame: Rect, tiles: List<Tile> }

pub fn Board.new(page: Sheet) -> Board {
  frame = page.frame
  var board = Board { frame, tiles: List.filled(frame.width() * frame.height(), Tile {}) }
  for run in page.paths { board.each_tile(run, (_, edit tile) => tile.ground = :path) }

  for entry in page.entries { board.add_footprint(entry.footprint) }
  for cell in page.entrances {
    if frame.has(cell) { board.tile(cell).mark = :entrance }
  }

  if page.star is some(cell) { board.tile(cell).mark = :star }
  board
}

// The cell has to be in the frame.
pub fn Board.tile(self, cell: Cell) -> edit Tile {
  require @frame.has(cell)

  @tiles[(cell.y - @frame.top) * @frame.width() + cell.x - @frame.left]
}

fn Board.each_tile(edit self, area: Rect, change: fn(Cell, edit Tile)) {
  visible = area.intersection(@frame) else return
  visible.each_cell(cell => change(cell, edit @tile(cell)))
}

fn Board.add_footprint(edit self, parts: [Rect]) {
  for index, part in parts {
    @each_tile(part, (cell, edit tile) => {
      if covers(parts[..index], cell) { return }
      tile.ground = if tile.is_built() { :shared_building } else { :building }
      tile.is_wall = part.has_on_edge(cell) and is_wall(parts, cell)
    })
  }
}

pub fn Board.add(edit self, label: Label, name: Str) {
  for cell in label.pointer { @tile(cell).mark = :pointer }
  @each_tile(label.box, (_, edit tile) => tile.mark = :margin)
  for text in label.text_rows(name) {
    @each_tile(text, (_, edit tile) => {
      tile.mark = if label.number is none { :name } else { :number }
    })
  }
}

pub fn Board.remove(edit self, label: Label) {
  for cell in label.pointer { @tile(cell).mark = :clear }
  @each_tile(label.box, (_, edit tile) => tile.mark = :clear)
}
