// Only sheets that the placer would never propose can fail these checks.
import ./fixtures { bare_page_of, rect, west_and_east }

test "two names are apart with two cells between them, or with one that shows a path" {
  var drawn = west_and_east()
  (x, has_path, is_crossed) = (each(4, 5, 6), each(false, true), each(false, true))
  if has_path { drawn.paths.push(rect(0, 0, 30, 1)) }
  var page = bare_page_of(drawn)
  line: List<Cell> = [
    Cell { x: 4, y: 2 },
    Cell { x: 4, y: 1 },
    Cell { x: 4, y: 0 },
    Cell { x: 3, y: 0 },
  ]
  expect page.put(0, Label { box: rect(0, 0, 4, 1), pointer: if is_crossed { line } else { [] } })
  expect page.put(1, Label { box: rect(x, 0, 4, 1) })
  expect page.are_names_apart() == (x == 6 or (x == 5 and has_path and not is_crossed))
}

test "numbers have to rise down a directory, but not down a key" {
  var drawn = west_and_east()
  (has_directory, east) = (each(false, true), each(1, 3))
  drawn.editions[0].has_directory = has_directory
  var page = bare_page_of(drawn)
  expect page.put(0, Label { box: rect(1, 3, 1, 1), number: 2 })
  expect page.put(1, Label { box: rect(21, 3, 1, 1), number: east })
  expect page.do_numbers_rise() == (east == 1 or not has_directory)
}
