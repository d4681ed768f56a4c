// Finds the best spot of one kind for one label. A lower cost is better.
import ./board { Board }
import ./geometry { Cell, Direction, Rect, covers, is_wall, samples }
import ./names
import ./pointers { Route }
import ./sheet { Label }

pub type Position = inside | beside | over_walls | pointed_at

// What a label needs: its building, and the sizes that its text can be wrapped to.
pub data Request { footprint: List<Rect>, shapes: List<Shape>, number: Int? = none }

// `text_rows` are the cells of its text, when its top left corner is at 0,0.
pub data Shape { width: Int, height: Int, text_rows: List<Rect> }

pub fn Request.for_name(footprint: [Rect], name: Str) -> Request {
  shapes = names.wrappings(name).map(lines => {
    box = Rect.at(origin, names.width(lines), lines.size)
    Shape { width: box.width(), height: box.height(), text_rows: Label { box }.text_rows(name) }
  })

  Request { footprint: copy footprint, shapes }
}

pub fn Request.for_number(footprint: [Rect], number: Int) -> Request {
  width = "{number}".size
  Request {
    footprint: copy footprint,
    shapes: [Shape { width, height: 1, text_rows: [Rect.at(origin, width, 1)] }],
    number,
  }
}

const origin = Cell { x: 0, y: 0 }

// How many columns away a building can be, and still seem to own the label.
fn Request.reach(self) -> Size {
  if @number is none { 2 } else { 1 }
}

const extra_line_cost = 6
const hidden_path_cost = 5
const near_label_cost = 4
const near_entrance_cost = 6
const near_wall_cost = 2

// The cheapest label that has been seen so far.
type Best { label: Label? = none, cost: Int = Int.max_value() }

pub fn find(board: Board, request: Request, position: Position) -> Label? {
  if position is :pointed_at {
    find_with_pointer(board, request)
  } else {
    find_by_parts(board, request, position)
  }
}

fn find_by_parts(board: Board, request: Request, position: Position) -> Label? {
  var best = Best {}
  for whole_part in request.footprint {
    part = whole_part.intersection(board.frame) else continue
    for shape in request.shapes {
      boxes = if position is :beside {
        boxes_beside(part, shape, request.reach())
      } else {
        boxes_in(part, shape)
      }

      for box in boxes {
        base_cost = off_center(box, part) + (shape.height - 1) * extra_line_cost
        if base_cost >= best.cost { continue }
        cost = base_cost + (cost_at(board, request, position, shape, box) else continue)
        if cost < best.cost {
          best = Best { label: Label { box, number: request.number }, cost }
        }
      }
    }
  }

  best.label
}

fn find_with_pointer(board: Board, request: Request) -> Label? {
  var best = Best {}
  for route in pointers.short_routes(board, request.footprint) {
    for shape in request.shapes {
      for choice, box in boxes_at_tip(route, shape) {
        base_cost = route.cost + choice + (shape.height - 1) * extra_line_cost
        if base_cost >= best.cost { continue }
        cost = base_cost + (cost_at(board, request, :pointed_at, shape, box) else continue)
        if cost >= best.cost { continue }
        best = Best { label: Label { box, number: request.number, pointer: route.cells() }, cost }
      }
    }
  }

  best.label
}

// Returns the boxes that a line can end at, the best looking first.
fn boxes_at_tip(route: Route, shape: Shape) -> [Rect; 3] {
  (far_x, far_y) = (route.tip.x - shape.width + 1, route.tip.y - shape.height + 1)
  if route.heading.is_sideways() {
    x = if route.heading is :left { far_x } else { route.tip.x }
    [
      shape.at(x, route.tip.y - (shape.height - 1) / 2),
      shape.at(x, route.tip.y),
      shape.at(x, far_y),
    ]
  } else {
    y = if route.heading is :up { far_y } else { route.tip.y }
    [shape.at(route.tip.x - shape.width / 2, y), shape.at(route.tip.x, y), shape.at(far_x, y)]
  }
}

fn Shape.at(self, x: Int, y: Int) -> Rect { Rect.at(Cell { x, y }, @width, @height) }

fn boxes_in(part: Rect, shape: Shape) -> List<Rect> {
  columns = samples(part.left, part.right - shape.width + 1)
  samples(part.top, part.bottom - shape.height + 1).flat_map(y => columns.map(x => shape.at(x, y)))
}

// A box beside a part shares at least half of the shorter one's length with it.
fn boxes_beside(part: Rect, shape: Shape, reach: Int) -> List<Rect> {
  var boxes = List<Rect>()
  shared_columns = min(shape.width, part.width()).ceil_div(2)
  for x in samples(part.left + shared_columns - shape.width, part.right + 1 - shared_columns) {
    boxes.extend([shape.at(x, part.top - shape.height), shape.at(x, part.bottom + 1)])
  }

  shared_rows = min(shape.height, part.height()).ceil_div(2)
  for y in samples(part.top + shared_rows - shape.height, part.bottom + 1 - shared_rows) {
    boxes.extend([
      shape.at(part.right + reach, y),
      shape.at(part.left - reach - shape.width + 1, y),
    ])
  }

  boxes
}

// How far a box is from the middle of a part, or of the side that it's on, in half columns.
fn off_center(box: Rect, part: Rect) -> Int {
  across = (box.left + box.right - part.left - part.right).abs()
  down = 2 * (box.top + box.bottom - part.top - part.bottom).abs()
  if box.overlaps(part) { return across + down }
  if box.bottom < part.top or box.top > part.bottom { across } else { down }
}

// Returns none if the label can't go in this box.
fn cost_at(board: Board, request: Request, position: Position, shape: Shape, box: Rect) -> Int? {
  if not board.frame.encloses(box) { return none }
  around = box.grown(2, 1).intersection(board.frame) else panic("the box is in the frame")
  var total = 0
  for y in around.top..=around.bottom {
    for x in around.left..=around.right {
      cell = Cell { x, y }
      total += if box.has(cell) {
        try cost_of_covering(board, request, position, cell)
      } else {
        try cost_of_neighbor(board, request, position, box, cell)
      }
    }
  }

  if shape.text_rows.any(text => runs_together(board, request, text.moved(box.left, box.top))) {
    return none
  }

  total
}

// A name and another label read as one if there's just one cell between their text, unless that
// shows a wall, an entrance or a path.
fn runs_together(board: Board, request: Request, text: Rect) -> Bool {
  [Direction.left, Direction.right].any(side => {
    between = text.side(side).top_left().step(side)
    beyond = between.step(side)
    if not board.frame.has(beyond) or board.tile(between).shows_divider() { return false }
    mark = board.tile(beyond).mark
    mark is :name or (mark is :number and request.number is none)
  })
}

fn cost_of_covering(board: Board, request: Request, position: Position, cell: Cell) -> Int? {
  tile = board.tile(cell)
  if tile.mark is not :clear { return none }
  is_allowed = match position {
    :inside => tile.ground is :building and not is_wall(request.footprint, cell)
    :over_walls => tile.ground is :building
    :beside | :pointed_at => not tile.is_built()
  }

  if not is_allowed { return none }
  if tile.ground is :path { hidden_path_cost } else { 0 }
}

fn cost_of_neighbor(
  board: Board,
  request: Request,
  position: Position,
  box: Rect,
  cell: Cell,
) -> Int? {
  tile = board.tile(cell)
  nearest = box.nearest(cell)
  (columns, rows) = ((cell.x - nearest.x).abs(), (cell.y - nearest.y).abs())
  is_next_in_row = rows == 0 and columns == 1

  // Two labels that touched would read as one.
  if tile.is_label() {
    return if is_next_in_row { none } else { near_label_cost }
  }

  if position is :inside | :over_walls { return 0 }

  // Another label's line would seem to point at this one.
  if tile.mark is :pointer and not tile.is_built() {
    return if is_next_in_row { none } else { near_label_cost }
  }

  // A label that is as near to another building as to its own could belong to either.
  if tile.is_built() and not covers(request.footprint, cell) {
    is_ambiguous = columns == 0 or (rows == 0 and columns <= request.reach())
    return if is_ambiguous and position is :beside { none } else { near_wall_cost }
  }

  if tile.mark is :entrance and (columns == 0 or rows == 0) { near_entrance_cost } else { 0 }
}
