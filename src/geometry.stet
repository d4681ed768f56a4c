// Cells and rectangles on a grid of characters. x grows to the right, and y grows downward.

pub data Cell { x: Int, y: Int }

pub table Direction | dx: Int | dy: Int {
  up                | 0       | -1
  down              | 0       | 1
  left              | -1      | 0
  right             | 1       | 0
}

pub fn Direction.opposite(self) -> Direction {
  match self {
    :up => :down
    :down => :up
    :left => :right
    :right => :left
  }
}

pub fn Direction.is_sideways(self) -> Bool { @dy == 0 }

pub fn Direction.turns(self) -> [Direction; 2] {
  if @is_sideways() { [:up, :down] } else { [:right, :left] }
}

// Returns true if `to` is further this way than `from` is.
pub fn Direction.leads(self, from: Cell, to: Cell) -> Bool {
  (to.x - from.x) * @dx + (to.y - from.y) * @dy > 0
}

pub fn Cell.moved(self, dx: Int, dy: Int) -> Cell { Cell { x: @x + dx, y: @y + dy } }

pub fn Cell.step(self, direction: Direction, count: Int = 1) -> Cell {
  @moved(direction.dx * count, direction.dy * count)
}

// How many cells of the ground, across and down, make one cell of a map.
pub type Scale = Int where 1 <= it <= 4

// Whether a column or a row of the ground is one of those that make up a column or a row of a map.
pub spec fn falls_in(on_ground: Int, on_map: Int, scale: Int) -> Bool {
  on_map * scale <= on_ground and on_ground < (on_map + 1) * scale
}

pub fn Cell.scaled(self, scale: Scale) -> Cell {
  claim falls_in(@x, result.x, scale) and falls_in(@y, result.y, scale)

  Cell { x: @x.floor_div(scale), y: @y.floor_div(scale) }
}

// All four edges are part of the rectangle, so it always has at least one cell.
pub data Rect { left: Int, top: Int, right: Int, bottom: Int } where left <= right and top <= bottom

// Returns the rectangle that has these two cells as opposite corners.
pub fn Rect.between(a: Cell, b: Cell) -> Rect {
  Rect { left: min(a.x, b.x), top: min(a.y, b.y), right: max(a.x, b.x), bottom: max(a.y, b.y) }
}

pub fn Rect.at(top_left: Cell, width: Int, height: Int) -> Rect {
  require width >= 1 and height >= 1

  Rect.between(top_left, top_left.moved(width - 1, height - 1))
}

pub fn Rect.width(self) -> Int { @right - @left + 1 }
pub fn Rect.height(self) -> Int { @bottom - @top + 1 }
pub fn Rect.top_left(self) -> Cell { Cell { x: @left, y: @top } }

pub fn Rect.center(self) -> Cell { @top_left().moved(@width() / 2, @height() / 2) }

pub fn Rect.has(self, cell: Cell) -> Bool {
  @left <= cell.x <= @right and @top <= cell.y <= @bottom
}

pub fn Rect.side(self, facing: Direction) -> Rect {
  match facing {
    :up => Rect { ..self, bottom: @top }
    :down => Rect { ..self, top: @bottom }
    :left => Rect { ..self, right: @left }
    :right => Rect { ..self, left: @right }
  }
}

pub fn Rect.has_on_edge(self, cell: Cell) -> Bool {
  @has(cell) and (cell.x == @left or cell.x == @right or cell.y == @top or cell.y == @bottom)
}

pub fn Rect.has_corner(self, cell: Cell) -> Bool { @corners_from(cell).0 == cell }

// Returns the corner that is nearest to `cell`, and then the one opposite it.
pub fn Rect.corners_from(self, cell: Cell) -> (Cell, Cell) {
  (near_x, far_x) = if cell.x - @left < @right - cell.x { (@left, @right) } else { (@right, @left) }
  (near_y, far_y) = if cell.y - @top < @bottom - cell.y { (@top, @bottom) } else { (@bottom, @top) }
  (Cell { x: near_x, y: near_y }, Cell { x: far_x, y: far_y })
}

pub fn Rect.encloses(self, inner: Rect) -> Bool {
  @left <= inner.left and inner.right <= @right and @top <= inner.top and inner.bottom <= @bottom
}

pub fn Rect.overlaps(self, other: Rect) -> Bool {
  @left <= other.right and other.left <= @right and @top <= other.bottom and other.top <= @bottom
}

// Rectangles that meet only at a corner don't touch.
pub fn Rect.touches(self, other: Rect) -> Bool {
  @grown(1, 0).overlaps(other) or @grown(0, 1).overlaps(other)
}

// In columns, where a row counts as two.
pub fn Rect.distance_to(self, other: Rect) -> Int {
  columns = max(0, max(@left - other.right, other.left - @right))
  rows = max(0, max(@top - other.bottom, other.top - @bottom))
  columns + 2 * rows
}

pub fn Rect.grown(self, columns: Size, rows: Size) -> Rect {
  Rect { left: @left - columns, top: @top - rows, right: @right + columns, bottom: @bottom + rows }
}

pub fn Rect.intersection(self, other: Rect) -> Rect? {
  if not @overlaps(other) { return none }
  Rect {
    left: max(@left, other.left),
    top: max(@top, other.top),
    right: min(@right, other.right),
    bottom: min(@bottom, other.bottom),
  }
}

// Returns the smallest rectangle that encloses both.
pub fn Rect.joined(self, other: Rect) -> Rect {
  Rect {
    left: min(@left, other.left),
    top: min(@top, other.top),
    right: max(@right, other.right),
    bottom: max(@bottom, other.bottom),
  }
}

// Returns the cell of this rectangle that is nearest to `cell`.
pub fn Rect.nearest(self, cell: Cell) -> Cell {
  Cell { x: cell.x.clamp(@left, @right), y: cell.y.clamp(@top, @bottom) }
}

pub fn Rect.moved(self, dx: Int, dy: Int) -> Rect {
  Rect { left: @left + dx, top: @top + dy, right: @right + dx, bottom: @bottom + dy }
}

// Whether `on_map` has just those cells of a map that show some part of `on_ground`.
pub spec fn is_to_scale(on_map: Rect, on_ground: Rect, scale: Int) -> Bool {
  falls_in(on_ground.left, on_map.left, scale)
    and falls_in(on_ground.top, on_map.top, scale)
    and falls_in(on_ground.right, on_map.right, scale)
    and falls_in(on_ground.bottom, on_map.bottom, scale)
}

pub fn Rect.scaled(self, scale: Scale) -> Rect {
  claim is_to_scale(result, self, scale)

  Rect.between(@top_left().scaled(scale), Cell { x: @right, y: @bottom }.scaled(scale))
}

pub fn Rect.each_cell(self, visit: fn(Cell)) {
  for y in @top..=@bottom {
    for x in @left..=@right { visit(Cell { x, y }) }
  }
}

// Returns the straight runs that join two cells with at most one bend, the longer run first.
pub fn runs_between(start: Cell, end: Cell) -> List<Rect> {
  if start.x == end.x or start.y == end.y { return [Rect.between(start, end)] }
  is_wide = (end.x - start.x).abs() >= (end.y - start.y).abs()
  bend = if is_wide { Cell { x: end.x, y: start.y } } else { Cell { x: start.x, y: end.y } }
  [Rect.between(start, bend), Rect.between(bend, end)]
}

// A footprint is the union of its parts, which may overlap.
pub fn covers(parts: [Rect], cell: Cell) -> Bool { parts.any(part => part.has(cell)) }

// A wall is a cell of the footprint that touches the outside, even if only at a corner.
pub fn is_wall(parts: [Rect], cell: Cell) -> Bool {
  if not covers(parts, cell) { return false }
  for dy in -1..=1 {
    for dx in -1..=1 {
      if not covers(parts, cell.moved(dx, dy)) { return true }
    }
  }

  false
}

// Returns the positions to try from `low` to `high`: all of a short range, and an even sample of a
// long one, so that a large building takes no longer to label than a small one.
pub fn samples(low: Int, high: Int, max_count: Int = 17) -> List<Int> {
  steps = min(high - low, max_count - 1)
  if steps < 0 { return [] }
  if steps == 0 { return [low] }
  List.filled_by(steps + 1, step => low + (high - low) * step / steps)
}
