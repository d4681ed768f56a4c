// Pointer lines. A line leaves a wall at a right angle, and bends at most once.
import ./board { Board }
import ./geometry { Cell, Direction, Rect, covers, samples }
import ./sheet { line_of }

// A cell is about twice as tall as it's wide.
const row_cost = 6
const column_cost = 3
const bend_cost = 6
const crossing_cost = 30
const grazing_cost = 5

// A line that cost more than this would be harder to follow than a number is to look up.
const max_cost = 30

// A line that starts at the cell `wall`, turns at `bend`, and has its label's first cell at `tip`.
// If it's straight, `bend` is `wall`.
pub data Route { wall: Cell, bend: Cell, tip: Cell, heading: Direction, cost: Int }

// Returns the line's cells in order, including the two ends.
pub fn Route.cells(self) -> List<Cell> {
  var cells: List<Cell> = [@wall], cell = @wall
  for target in [@bend, @tip] {
    while cell != target {
      cell = cell.moved((target.x - cell.x).sign(), (target.y - cell.y).sign())
      cells.push(cell)
    }
  }

  cells
}

pub fn Route.legs(self) -> [Rect; 2] { [Rect.between(@wall, @bend), Rect.between(@bend, @tip)] }

// How hard to look for a line. A quick search tries only a few of the cells along each wall and
// each label.
type Effort = quick | exhaustive

fn Effort.positions(self, low: Int, high: Int) -> List<Int> {
  match self {
    :quick => samples(low, high, 5)
    :exhaustive => List.filled_by(high - low + 1, offset => low + offset)
  }
}

// Returns the short lines that can be drawn from a footprint over open ground and paths.
pub fn short_routes(board: Board, footprint: [Rect]) -> List<Route> {
  var routes = List<Route>()
  for start in starts(board, footprint, :quick) {
    stems = extensions(board, start)
    routes.extend(stems)
    for stem in stems {
      bend = stem.tip.step(stem.heading.opposite())
      for heading in stem.heading.turns() {
        turned = Route {
          ..stem,
          bend,
          tip: bend.step(heading),
          heading,
          cost: stem.cost + bend_cost,
        }

        routes.append(extensions(board, turned))
      }
    }
  }

  routes
}

// Returns a line to a label that was pinned, however far away it is, if any is allowed. It may
// cross other buildings, but no label, entrance, star or other line.
pub fn route_to(
  board: Board,
  footprint: [Rect],
  box: Rect,
  is_allowed: fn(Route) -> Bool,
) -> Route? {
  routes_to(board, footprint, box, :quick).first_where(is_allowed)
    else routes_to(board, footprint, box, :exhaustive).first_where(is_allowed)
}

// The cheapest comes first.
fn routes_to(board: Board, footprint: [Rect], box: Rect, effort: Effort) -> List<Route> {
  routes = starts(board, footprint, effort).flat_map(start => aimed_at(start, box, effort))
  routes.filter_map(route => priced(board, footprint, route)).sorted_by(route => route.cost)
}

fn aimed_at(start: Route, box: Rect, effort: Effort) -> List<Route> {
  (wall, heading) = (start.wall, start.heading)
  nearest = box.nearest(wall)
  is_in_line = if heading.is_sideways() { nearest.y == wall.y } else { nearest.x == wall.x }
  if is_in_line {
    return if heading.leads(wall, nearest) { [Route { ..start, tip: nearest }] } else { [] }
  }

  bends = if heading.is_sideways() {
    effort.positions(box.left, box.right).map(x => Cell { x, y: wall.y })
  } else {
    effort.positions(box.top, box.bottom).map(y => Cell { x: wall.x, y })
  }

  bends.filter(bend => heading.leads(wall, bend)).map(bend => {
    tip = box.nearest(bend)
    turn = heading.turns().first_where(side => side.leads(bend, tip))
    Route {
      wall,
      bend,
      tip,
      heading: turn else panic("the box is to one side"),
      cost: start.cost + bend_cost,
    }
  })
}

// Returns the line with the cost of its cells added, or none if something is in its way.
fn priced(board: Board, footprint: [Rect], route: Route) -> Route? {
  cells = route.cells()
  var cost = route.cost, previous = route.wall
  for cell in line_of(cells) {
    tile = board.tile(cell)
    if tile.mark is not :clear or covers(footprint, cell) { return none }
    cost += if cell.y == previous.y { column_cost } else { row_cost }
    if tile.is_built() { cost += crossing_cost }
    previous = cell
  }

  Route { ..route, cost }
}

// Returns lines of no length, from the places on the wall where one can start. Those near the
// middle of a side are cheaper.
fn starts(board: Board, footprint: [Rect], effort: Effort) -> List<Route> {
  var routes = List<Route>()
  for whole_part in footprint {
    part = whole_part.intersection(board.frame) else continue
    for heading in Direction.all {
      side = part.side(heading)
      for y in effort.along_wall(side.top, side.bottom) {
        for x in effort.along_wall(side.left, side.right) {
          wall = Cell { x, y }
          tile = board.tile(wall)
          is_usable = tile.ground is :building and tile.mark is :clear
          if not is_usable or covers(footprint, wall.step(heading)) { continue }
          off_center =
            (2 * x - side.left - side.right).abs() + (2 * y - side.top - side.bottom).abs()
          cost = 4 * off_center / (side.width() + side.height() - 1)
          routes.push(Route { wall, bend: wall, tip: wall.step(heading), heading, cost })
        }
      }
    }
  }

  routes
}

// A line from a corner looks like a stray wall, so a quick search starts one there only if the side
// has no middle.
fn Effort.along_wall(self, low: Int, high: Int) -> List<Int> {
  if self is :quick and high - low >= 2 {
    @positions(low + 1, high - 1)
  } else {
    @positions(low, high)
  }
}

// Returns the line made one cell longer, two cells longer and so on, until something stops it.
fn extensions(board: Board, start: Route) -> List<Route> {
  var routes = List<Route>(), route = start
  while board.frame.has(route.tip) {
    tile = board.tile(route.tip)
    if tile.is_built() or tile.mark is not :clear { break }
    route.cost += cost_of_sides(board, route) else break
    route.tip = route.tip.step(route.heading)
    route.cost += if route.heading.is_sideways() { column_cost } else { row_cost }
    if route.cost > max_cost { break }
    routes.push(route)
  }

  routes
}

// A line that runs along a wall or another line looks like part of it. One that passes right by
// the end of a label would seem to point at that label, so then this returns none.
fn cost_of_sides(board: Board, route: Route) -> Int? {
  var cost = 0
  for side in Direction.all {
    cell = route.tip.step(side)
    if not board.frame.has(cell) or cell == route.wall { continue }
    tile = board.tile(cell)
    if tile.is_label() and side.is_sideways() { return none }
    if tile.is_built() or tile.mark is not :clear { cost += grazing_cost }
  }

  cost
}
