// Whether a pinned label can be shown, and if not, what is in its way.
part of sheet

// What keeps a pinned label from being shown.
pub type Obstacle = edge | entrance | star | other_pin(Text)

pub fn Obstacle.message(self) -> Text {
  match self {
    :edge => "the edge of the crop"
    :entrance => "an entrance"
    :star => "the star"
    :other_pin(name) => "the pinned label of {name}"
  }
}

// All that can be in a pin's way. A new sheet asks this before there's a Sheet to ask.
type Surroundings { frame: Rect, entrances: [Cell], star: Cell?, entries: [Entry] }

// Returns none unless this entry is pinned where it can't be shown.
pub fn Sheet.obstacle(self, index: Size) -> Obstacle? {
  around = Surroundings { frame: @frame, entrances: @entrances, star: @star, entries: @entries }
  around.obstacle(index, try @entries[index].pin)
}

// Returns none unless this entry is pinned where it can be shown.
fn Surroundings.pinned_label(self, index: Size) -> Label? {
  pin = try @entries[index].pin
  if @obstacle(index, pin) is none { Label { box: pin } } else { none }
}

fn Surroundings.obstacle(self, index: Size, pin: Rect) -> Obstacle? {
  claim (result is none) == is_free_for(index, pin, @frame, @entrances, @star, @entries)

  if not @frame.encloses(pin) { return :edge }
  if @entrances.any(cell => pin.has(cell)) { return :entrance }
  if @star is some(cell) and pin.has(cell) { return :star }
  for i, other in @entries {
    if i != index and other.pin is some(other_pin) and pin.overlaps(other_pin) {
      return :other_pin(other.name)
    }
  }

  none
}
