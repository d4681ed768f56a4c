// What the user has drawn, and what makes a drawing valid.
import ./geometry { Rect }
import ./names

// All that is drawn lies on this ground. It extends on every side of the first screen, so that a
// campus can grow in any direction.
pub const ground = Rect { left: -1200, top: -1200, right: 1199, bottom: 1199 }

pub data Place { id: Int, name: Text, footprint: List<Rect> }

pub data Campus { places: List<Place> = [] }

pub type Problem = bad_name | off_the_ground | overlap(first: Text, second: Text)

pub fn Problem.message(self) -> Text {
  match self {
    :bad_name => "A name needs some text, and only characters that can be printed."
    :off_the_ground => "That goes past the edge of the ground."
    :overlap(first, second) => "{first} and {second} can't stand on the same ground."
  }
}

pub fn Campus.unused_id(self) -> Int {
  used = Set.of(@places.map(place => place.id))
  var id = 1
  while used.has(id) { id += 1 }
  id
}

fn Place.validate(self) {
  if not names.is_valid(@name) { fail Problem.bad_name }
  if not @footprint.all(part => ground.encloses(part)) { fail Problem.off_the_ground }
}

fn Place.overlaps(self, other: Place) -> Bool {
  @footprint.any(part => other.footprint.any(other_part => part.overlaps(other_part)))
}

pub fn Campus.validate(self) {
  for index, place in @places {
    place.validate()
    for earlier in @places[..index] {
      if earlier.overlaps(place) { fail Problem.overlap(earlier.name, place.name) }
    }
  }
}
