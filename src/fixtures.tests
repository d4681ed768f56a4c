// Short ways to write a campus in a test, and to see how it's laid out.
import json
import ./campus { Campus, ColumnCount, Edition, Importance, Pin, Place }
import ./drawing { Canvas }
import ./geometry { Cell, Rect, Scale, covers }
import ./layout { lay_out }
import ./sheet { Sheet }
import ./text_map

pub const example_file: [u8] = embed "../examples/campus.json"

pub fn example() -> Campus { json.decode<Campus>(example_file) }

// The example, with its visitor card as the only edition.
pub fn visitor_card(scale: Scale) -> Campus {
  drawn = example()
  Campus { ..drawn, editions: [Edition { ..drawn.editions[1], scale }] }
}

// These are about the first edition. A bare page has only its pinned labels.
pub fn page_of(drawn: Campus) -> Sheet { lay_out(drawn, drawn.editions[0]) }
pub fn bare_page_of(drawn: Campus) -> Sheet { Sheet.new(drawn, drawn.editions[0]) }
pub fn text_of(drawn: Campus) -> Text { text_map.render(drawn.editions[0].name, page_of(drawn)) }

// Returns what `draw` puts in an area, without the spaces at the right or the blank rows below.
pub fn rows_drawn(area: Rect, draw: fn(edit Canvas)) -> List<Text> {
  var canvas = Canvas.new(area)
  draw(edit canvas)
  canvas.rows().join("\n").trim_end().lines().map(row => "{row}")
}

pub fn picture(page: Sheet) -> List<Text> {
  rows_drawn(page.frame, (edit canvas) => canvas.sheet(page))
}

pub fn rect(x: Int, y: Int, width: Int, height: Int) -> Rect {
  Rect.at(Cell { x, y }, width, height)
}

pub fn building(
  name: Str,
  part: Rect,
  importance: Importance = :normal,
  doors: [(Int, Int)] = [],
) -> Place {
  Place {
    id: 0,
    name,
    importance,
    footprint: [part],
    entrances: doors.map(((x, y)) => Cell { x, y }),
  }
}

// The places get the ids 1, 2 and so on, and there's one edition, named Card.
pub fn campus_of(take places: List<Place>, crop: Rect, scale: Scale = 1) -> Campus {
  for index in 0..places.size { places[index].id = index + 1 }
  Campus { places, editions: [Edition { name: "Card", crop, scale }] }
}

// Turns on the first edition's grid and directory.
pub fn with_directory(take drawn: Campus, columns: ColumnCount = 2) -> Campus {
  (drawn.editions[0].has_directory, drawn.editions[0].directory_columns) = (true, columns)
  drawn
}

// Puts the first edition's star on this cell of the ground.
pub fn with_star(take drawn: Campus, x: Int, y: Int) -> Campus {
  drawn.editions[0].star = Cell { x, y }
  drawn
}

// Pins a place's label to this cell of the ground, on the first edition.
pub fn with_pin(take drawn: Campus, id: Int, x: Int, y: Int) -> Campus {
  drawn.editions[0].pins[id] = Pin { at: Cell { x, y } }
  drawn
}

// Adds a copy of the first edition.
pub fn with_edition(take drawn: Campus, name: Str) -> Campus {
  drawn.editions.push(Edition { ..drawn.editions[0], name })
  drawn
}

// It stands on 0,0 to 4,2.
pub fn one_building(name: Str) -> Campus {
  campus_of([building(name, rect(0, 0, 5, 3))], rect(0, 0, 9, 9))
}

// Gym stands on 0,0 to 6,2, and the card is at 1:2.
pub fn gym_at_half_size() -> Campus {
  campus_of([building("Gym", rect(0, 0, 7, 3))], rect(0, 0, 21, 10), 2)
}

// The top two rows of the map are open ground.
pub fn west_and_east() -> Campus {
  halls = [building("West", rect(0, 2, 5, 4)), building("East", rect(20, 2, 8, 4))]
  campus_of(halls, rect(0, 0, 30, 10))
}

// Kiosk's label is pinned above the gym, at the end of a straight line.
pub fn kiosk_and_gym() -> Campus {
  places = [building("Kiosk", rect(1, 1, 1, 1)), building("Gym", rect(14, 2, 6, 2))]
  with_pin(campus_of(places, rect(0, 0, 21, 6)), 1, 14, 1)
}

// Four named places on a map of two squares by two.
pub fn gym_and_lots() -> Campus {
  places = [
    building("Gym", rect(1, 1, 7, 3)),
    building("Lot 10", rect(16, 1, 8, 3)),
    building("école", rect(7, 6, 8, 3)),
    building("Lot 2", rect(16, 6, 8, 3)),
  ]
  campus_of(places, rect(0, 0, 24, 11))
}

// Two named places, with a path between them along row 5.
pub fn gym_and_pool() -> Campus {
  places = [building("Gym", rect(1, 1, 7, 3)), building("Pool", rect(16, 6, 8, 3))]
  Campus { ..campus_of(places, rect(0, 0, 24, 11)), paths: [rect(0, 5, 24, 1)] }
}

// The chapel is among paths, and its label covers the first of them, from 15,4 to 20,4.
pub fn chapel_on_path() -> Campus {
  chapel = building("Chapel", rect(10, 4, 4, 1), doors: [(12, 4)])
  paths: List<Rect> = [rect(0, 4, 24, 1), rect(0, 3, 20, 1), rect(0, 5, 20, 1)]
  Campus { ..campus_of([chapel], rect(0, 0, 30, 10)), paths }
}

// Whether some of a building is on the map within two columns or one row of a label, cell by cell.
pub fn is_right_by(box: Rect, footprint: [Rect], frame: Rect) -> Bool {
  var is_found = false
  box.each_cell(cell => {
    for (dx, dy) in [(0, -1), (0, 1), (-2, 0), (-1, 0), (0, 0), (1, 0), (2, 0)] {
      near = cell.moved(dx, dy)
      if frame.has(near) and covers(footprint, near) { is_found = true }
    }
  })

  is_found
}
