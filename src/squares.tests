import ./fixtures { bare_page_of, rect }
import ./generated { Seed, random_campus }
import ./geometry { Scale }

fn Axis.sizes(self) -> List<Int> {
  List.filled_by(@count(), square => @last_cell(square) - @first_cell(square) + 1)
}

fn square_name(footprint: [Rect]) -> Text { square_of(footprint, rect(0, 0, 30, 15)).name() }

// Walks along the map, and starts a new square only if there are enough cells left for one.
fn walk_to(cell: Int, length: Int, size: Int, min_size: Int) -> Int {
  var square = 0
  for passed in 1..=cell {
    if passed % size == 0 and length - passed >= min_size { square += 1 }
  }

  square
}

test "a small leftover joins the square before it, if there is one" {
  expect [1, 4, 10, 14, 15, 24, 25].map(width => columns_of(rect(-7, 3, width, 1)).sizes())
    == [[1], [4], [10], [14], [10, 5], [10, 14], [10, 10, 5]]
  expect [1, 2, 5, 7, 8, 12, 13].map(height => rows_of(rect(-7, 3, 1, height)).sizes())
    == [[1], [2], [5], [7], [5, 3], [5, 7], [5, 5, 3]]
}

expect [0, 25, 26, 27, 51, 52, 239].map(column => column_name(column))
  == ["A", "Z", "AA", "AB", "AZ", "BA", "IF"]

test "a place is in the square that has most of it, or else the earlier letter and lower number" {
  expect square_name([rect(8, 3, 4, 4)]) == "A1"
  expect square_name([rect(8, 3, 5, 4)]) == "B1"
  expect square_name([rect(9, 0, 1, 15), rect(9, 14, 21, 1)]) == "B3"

  // B1 and A2 have three cells each.
  expect square_name([rect(9, 4, 4, 1), rect(9, 4, 1, 4)]) == "A2"
}

test "a cell doesn't count twice where parts overlap, or at all if it's off the map" {
  expect square_name([rect(8, 0, 5, 1), rect(8, 0, 2, 1)]) == "B1"
  expect square_name([rect(8, 0, 5, 1), rect(8, -9, 2, 9)]) == "B1"
}

test "a place's square is the one that counting every cell finds" (seed: Seed, scale: Scale) {
  drawn = random_campus(seed, scale, 0)
  page = bare_page_of(drawn)
  frame = page.frame
  for entry in page.entries {
    var counts = Map<(Int, Int), Int>()
    frame.each_cell(cell => if covers(entry.footprint, cell) {
      column = walk_to(cell.x - frame.left, frame.width(), 10, 5)
      counts.increment((column, walk_to(cell.y - frame.top, frame.height(), 5, 3)))
    })

    most = counts.values().max()
    square = square_of(entry.footprint, frame)
    expect counts.filter((_, count) => count == most).keys().min() == (square.column, square.row)
  }
}
