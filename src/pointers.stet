// Pointer lines. A line leaves a wall at a right angle, and bends at most once.
import ./board { Board }
import ./geometry { Cell, Direction, Rect, covers, samples }

// A cell is about twice as tall as it's wide.
const row_cost = 6
const column_cost = 3
const bend_cost = 6
const max_cost = 45

// A line that starts at the cell `wall`, turns at `bend`, and has its label's first cell at `tip`.
// If it's straight, `bend` is `wall`.
pub data Route { wall: Cell, bend: Cell, tip: Cell, heading: Direction, cost: Int }

// Returns the line's cells in order, including the two ends.
pub fn Route.cells(self) -> List<Cell> {
  var cells: List<Cell> = [@wall], cell = @wall
  for target in [@bend, @tip] {
    while cell != target {
      cell = cell.moved((target.x - cell.x).sign(), (target.y - cell.y).sign())
      cells.push(cell)
    }
  }

  cells
}

// Returns the short lines that can be drawn from a footprint over open ground and paths.
pub fn short_routes(grid: Board, footprint: [Rect]) -> List<Route> {
  var routes = List<Route>()
  for start in starts(grid, footprint) {
    stems = extensions(grid, start)
    routes.extend(stems)
    for stem in stems {
      bend = stem.tip.step(stem.heading.opposite())
      for heading in stem.heading.turns() {
        turned = Route {
          ..stem,
          bend,
          tip: bend.step(heading),
          heading,
          cost: stem.cost + bend_cost,
        }

        routes.append(extensions(grid, turned))
      }
    }
  }

  routes
}

// Returns lines of no length, from the places on the wall where one can start. Those near the
// middle of a side are cheaper.
fn starts(grid: Board, footprint: [Rect]) -> List<Route> {
  var routes = List<Route>()
  for whole_part in footprint {
    part = whole_part.intersection(grid.frame) else continue
    for heading in Direction.all {
      side = part.side(heading)
      for y in samples(side.top, side.bottom, 5) {
        for x in samples(side.left, side.right, 5) {
          wall = Cell { x, y }
          square = grid.square(wall)
          is_usable = square.ground is :building and square.mark is :clear
          if not is_usable or covers(footprint, wall.step(heading)) { continue }
          off_center =
            (2 * x - side.left - side.right).abs() + (2 * y - side.top - side.bottom).abs()
          cost = 4 * off_center / (side.width() + side.height() - 1)
          routes.push(Route { wall, bend: wall, tip: wall.step(heading), heading, cost })
        }
      }
    }
  }

  routes
}

// Returns the line made one cell longer, two cells longer and so on, until something stops it.
fn extensions(grid: Board, start: Route) -> List<Route> {
  var routes = List<Route>(), route = start
  while route.cost < max_cost and grid.frame.has(route.tip) {
    square = grid.square(route.tip)
    if square.is_built() or square.mark is not :clear { break }
    route.tip = route.tip.step(route.heading)
    route.cost += if route.heading.is_sideways() { column_cost } else { row_cost }
    routes.push(route)
  }

  routes
}
