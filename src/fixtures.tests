// Short ways to write a campus in a test.
import ./campus { Campus, Edition, Importance, Place }
import ./geometry { Cell, Rect, Scale }

pub fn rect(x: Int, y: Int, width: Int, height: Int) -> Rect {
  Rect.at(Cell { x, y }, width, height)
}

pub fn building(
  name: Str,
  part: Rect,
  importance: Importance = :normal,
  doors: [(Int, Int)] = [],
) -> Place {
  Place {
    id: 0,
    name,
    importance,
    footprint: [part],
    entrances: doors.map(((x, y)) => Cell { x, y }),
  }
}

// The places get the ids 1, 2 and so on, and there's one edition, named Card.
pub fn campus_of(take places: List<Place>, crop: Rect, scale: Scale = 1) -> Campus {
  for index in 0..places.size { places[index].id = index + 1 }
  Campus { places, editions: [Edition { name: "Card", crop, scale }] }
}
