// What the user has drawn, and what makes a drawing valid.
import json { Json }
import ./geometry { Cell, Rect, Scale, covers, is_wall }
import ./names

// All that is drawn lies on this ground. It extends on every side of the first screen, so that a
// campus can grow in any direction.
pub const ground = Rect { left: -1200, top: -1200, right: 1199, bottom: 1199 }

// The cases are in the order in which places get their labels.
pub type Importance = major | normal | minor

pub data Place {
  id: Int,
  name: Text,
  importance: Importance = :normal,
  footprint: List<Rect>,
  entrances: List<Cell> = [],
}

// `at` is the cell of the ground under the label's top left corner, so neither the crop nor the
// scale moves it.
pub data Pin { at: Cell, lines: names.LineCount = 1 }

pub type ColumnCount = Int where 1 <= it <= 9

// The keys of `pins` are the ids of places. An edition that has a directory has a grid too.
pub data Edition {
  name: Text,
  crop: Rect,
  scale: Scale = 1,
  pins: Map<Int, Pin> = Map(),
  has_directory: Bool = false,
  directory_columns: ColumnCount = 2,
  // The cell of the ground that is marked "You are here". It may be outside the crop.
  star: Cell? = none,
}

pub data Campus { places: List<Place> = [], paths: List<Rect> = [], editions: List<Edition> = [] }

pub Campus is Json { is_saved = true }

pub type Problem =
  | bad_name
  | off_the_ground
  | overlap(first: Text, second: Text)
  | entrance_off_wall(place: Text)
  | wing_apart(place: Text)
  | repeated_id(Int)
  | stray_pin(edition: Text)
  | edition_names_alike(first: Text, second: Text)

pub fn Problem.message(self) -> Text {
  match self {
    :bad_name => "A name needs some text, and only characters that can be printed."
    :off_the_ground => "That goes past the edge of the ground."
    :overlap(first, second) => "{first} and {second} can't stand on the same ground."
    :entrance_off_wall(place) => "Each entrance of {place} has to be on its wall."
    :wing_apart(place) => "All the parts of {place} have to touch."
    :repeated_id(id) => "Two places have the id {id}."
    :stray_pin(edition) => "{edition} has a pin for a place that doesn't exist."
    :edition_names_alike(first, second) => "{first} and {second} would be exported to one file."
  }
}

pub fn Campus.place(self, id: Int) -> edit Place {
  @places.first_where(place => place.id == id) else panic("an id comes from the campus")
}

pub fn Campus.place_at(self, cell: Cell) -> read Place? {
  @places.first_where(place => covers(place.footprint, cell))
}

// Returns the smallest rectangle around all that is drawn.
pub fn Campus.bounds(self) -> Rect {
  shapes =
    @places.flat_map(place => place.footprint) + @paths + @editions.map(edition => edition.crop)
  var bounds = shapes.first() else Rect { left: 0, top: 0, right: 0, bottom: 0 }
  for shape in shapes { bounds = bounds.joined(shape) }
  bounds
}

// The edition that is shown while drawing: all of the campus at full size, with room around it.
pub fn Campus.overview(self) -> Edition { Edition { name: "Campus", crop: @bounds().grown(40, 8) } }

pub fn Campus.unused_id(self) -> Int {
  used = Set.of(@places.map(place => place.id))
  var id = 1
  while used.has(id) { id += 1 }
  id
}

fn Place.validate(self) {
  if not names.is_valid(@name) { fail Problem.bad_name }
  if not @footprint.all(part => ground.encloses(part)) { fail Problem.off_the_ground }
  if not is_connected(@footprint) { fail Problem.wing_apart(@name) }
  if not @entrances.all(cell => is_wall(@footprint, cell)) { fail Problem.entrance_off_wall(@name) }
}

fn is_connected(parts: [Rect]) -> Bool {
  var apart = copy parts, joined = List<Rect>()
  joined.push(apart.pop() else return false)
  while joined.pop() is some(part) {
    joined.append(apart.filter(other => other.touches(part)))
    apart.retain(other => not other.touches(part))
  }

  apart.is_empty()
}

fn Place.overlaps(self, other: Place) -> Bool {
  @footprint.any(part => other.footprint.any(other_part => part.overlaps(other_part)))
}

fn Edition.validate(self) {
  if not names.is_valid(@name) { fail Problem.bad_name }
  if not ground.encloses(@crop) { fail Problem.off_the_ground }
  if not @pins.all((_, pin) => ground.has(pin.at)) { fail Problem.off_the_ground }
  if @star is some(cell) and not ground.has(cell) { fail Problem.off_the_ground }
}

// Pins and labels go by the ids of places, and exported files by the slugs of editions' names.
pub spec fn Campus.is_unambiguous(self) -> Bool {
  (every i, place in @places {
    every j in 0..i { @places[j].id != place.id }
  })
    and every i, edition in @editions {
      every j in 0..i { names.slug(@editions[j].name) != names.slug(edition.name) }
    }
}

pub fn Campus.validate(self) {
  claim if succeeds { @is_unambiguous() }

  if not @paths.all(run => ground.encloses(run)) { fail Problem.off_the_ground }
  var ids = Set<Int>()
  for index, place in @places {
    place.validate()
    if not ids.add(place.id) { fail Problem.repeated_id(place.id) }
    for earlier in @places[..index] {
      if earlier.overlaps(place) { fail Problem.overlap(earlier.name, place.name) }
    }
  }

  for index, edition in @editions {
    edition.validate()
    if not edition.pins.all((id, _) => ids.has(id)) { fail Problem.stray_pin(edition.name) }
    for other in @editions[..index] {
      if names.slug(other.name) == names.slug(edition.name) {
        fail Problem.edition_names_alike(other.name, edition.name)
      }
    }
  }
}
