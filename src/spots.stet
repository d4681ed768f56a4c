// Finds the best spot of one kind for one label. A lower cost is better.
import ./board { Board }
import ./geometry { Cell, Rect, covers, is_wall }
import ./names
import ./sheet { Label }

pub type Position = inside | beside | over_walls

// What a label needs: its building, and the sizes that its text can be wrapped to.
pub data Request { footprint: List<Rect>, shapes: List<Shape>, number: Int? = none }

pub data Shape { width: Int, height: Int }

pub fn Request.for_name(footprint: [Rect], name: Str) -> Request {
  shapes =
    names.wrappings(name).map(lines => Shape { width: names.width(lines), height: lines.size })
  Request { footprint: copy footprint, shapes }
}

pub fn Request.for_number(footprint: [Rect], number: Int) -> Request {
  Request {
    footprint: copy footprint,
    shapes: [Shape { width: "{number}".size, height: 1 }],
    number,
  }
}

// How many columns away a building can be, and still seem to own the label.
fn Request.reach(self) -> Size {
  if @number is none { 2 } else { 1 }
}

const extra_line_cost = 6
const hidden_path_cost = 5
const near_label_cost = 4
const near_entrance_cost = 6
const near_wall_cost = 2

// The cheapest label that has been seen so far.
type Best { label: Label? = none, cost: Int = Int.max_value() }

pub fn find(grid: Board, request: Request, position: Position) -> Label? {
  var best = Best {}
  for whole_part in request.footprint {
    part = whole_part.intersection(grid.frame) else continue
    for shape in request.shapes {
      boxes = if position is :beside {
        boxes_beside(part, shape, request.reach())
      } else {
        boxes_in(part, shape)
      }

      for box in boxes {
        base_cost = off_center(box, part) + (shape.height - 1) * extra_line_cost
        if base_cost >= best.cost { continue }
        cost = base_cost + (cost_at(grid, request, position, box) else continue)
        if cost < best.cost {
          best = Best { label: Label { box, number: request.number }, cost }
        }
      }
    }
  }

  best.label
}

// Returns the positions to try from `low` to `high`: all of a short range, and a sample of a long
// one, so that a large building takes no longer than a small one.
fn samples(low: Int, high: Int) -> List<Int> {
  steps = min(high - low, 16)
  if steps < 0 { return [] }
  if steps == 0 { return [low] }
  List.filled_by(steps + 1, step => low + (high - low) * step / steps)
}

fn Shape.at(self, x: Int, y: Int) -> Rect { Rect.at(Cell { x, y }, @width, @height) }

fn boxes_in(part: Rect, shape: Shape) -> List<Rect> {
  columns = samples(part.left, part.right - shape.width + 1)
  samples(part.top, part.bottom - shape.height + 1).flat_map(y => columns.map(x => shape.at(x, y)))
}

// A box beside a part shares at least half of the shorter one's length with it.
fn boxes_beside(part: Rect, shape: Shape, reach: Int) -> List<Rect> {
  var boxes = List<Rect>()
  shared_columns = min(shape.width, part.width()).ceil_div(2)
  for x in samples(part.left + shared_columns - shape.width, part.right + 1 - shared_columns) {
    boxes.extend([shape.at(x, part.top - shape.height), shape.at(x, part.bottom + 1)])
  }

  shared_rows = min(shape.height, part.height()).ceil_div(2)
  for y in samples(part.top + shared_rows - shape.height, part.bottom + 1 - shared_rows) {
    boxes.extend([
      shape.at(part.right + reach, y),
      shape.at(part.left - reach - shape.width + 1, y),
    ])
  }

  boxes
}

// How far a box is from the middle of a part, or of the side that it's on, in half columns.
fn off_center(box: Rect, part: Rect) -> Int {
  across = (box.left + box.right - part.left - part.right).abs()
  down = 2 * (box.top + box.bottom - part.top - part.bottom).abs()
  if box.overlaps(part) { return across + down }
  if box.bottom < part.top or box.top > part.bottom { across } else { down }
}

// Returns none if the label can't go in this box.
fn cost_at(grid: Board, request: Request, position: Position, box: Rect) -> Int? {
  if not grid.frame.encloses(box) { return none }
  around = box.grown(2, 1).intersection(grid.frame) else panic("the box is in the frame")
  var total = 0
  for y in around.top..=around.bottom {
    for x in around.left..=around.right {
      cell = Cell { x, y }
      total += if box.has(cell) {
        try cost_of_covering(grid, request, position, cell)
      } else {
        try cost_of_neighbor(grid, request, position, box, cell)
      }
    }
  }

  total
}

fn cost_of_covering(grid: Board, request: Request, position: Position, cell: Cell) -> Int? {
  square = grid.square(cell)
  if square.mark is not :clear { return none }
  is_allowed = match position {
    :inside => square.ground is :building and not is_wall(request.footprint, cell)
    :over_walls => square.ground is :building
    :beside => not square.is_built()
  }

  if not is_allowed { return none }
  if square.ground is :path { hidden_path_cost } else { 0 }
}

fn cost_of_neighbor(
  grid: Board,
  request: Request,
  position: Position,
  box: Rect,
  cell: Cell,
) -> Int? {
  square = grid.square(cell)
  nearest = box.nearest(cell)
  (columns, rows) = ((cell.x - nearest.x).abs(), (cell.y - nearest.y).abs())
  is_next_in_row = rows == 0 and columns == 1

  // Two labels that touched would read as one.
  if square.mark is :label {
    return if is_next_in_row { none } else { near_label_cost }
  }

  if position is not :beside { return 0 }

  // A label that is as near to another building as to its own could belong to either.
  if square.is_built() and not covers(request.footprint, cell) {
    return if columns == 0 or (rows == 0 and columns <= request.reach()) {
      none
    } else {
      near_wall_cost
    }
  }

  if square.mark is :entrance and (columns == 0 or rows == 0) { near_entrance_cost } else { 0 }
}
