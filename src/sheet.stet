// A sheet is one edition of the map: the places in its crop, at its scale, and their labels. The
// rules about labels are kept here, and no other module can put a label on a sheet.
import ./campus { Campus, Edition, Importance, Place }
import ./geometry { Cell, Rect, covers }

pub data Label {
  box: Rect,
  // The place's number in the key, or none if the label is its name.
  number: Int? = none,
  // The cells of a pointer line, from one on the building's wall to one in the box, or else empty.
  pointer: List<Cell> = [],
}

// A place as it is on a sheet. It's unplaced if it has no label.
pub data Entry {
  id: Int,
  name: Text,
  importance: Importance,
  footprint: List<Rect>,
  entrances: List<Cell>,
  label: Label? = none,
}

pub type Sheet {
  pub readonly frame: Rect,
  pub readonly paths: List<Rect>,
  pub readonly entrances: List<Cell>,
  pub readonly entries: List<Entry>,
}
  // No two labels share a cell or a number.
  claim every i in 0..@entries.size {
    every j in 0..@entries.size {
      if i != j and @entries[i].label is some(a) and @entries[j].label is some(b) {
        share_no_cell(a.box, b.box) and (a.number is none or a.number != b.number)
      }
    }
  }
  // Every label is whole, and off every entrance.
  claim every entry in @entries {
    if entry.label is some(label) {
      is_in(label.box, @frame) and every cell in @entrances { not is_under(cell, label.box) }
    }
  }

// The claims use these, and not the methods of Rect, so that a slip in one of those can't hide.
pub spec fn is_under(cell: Cell, box: Rect) -> Bool {
  box.left <= cell.x and cell.x <= box.right and box.top <= cell.y and cell.y <= box.bottom
}

pub spec fn share_no_cell(a: Rect, b: Rect) -> Bool {
  max(a.left, b.left) > min(a.right, b.right) or max(a.top, b.top) > min(a.bottom, b.bottom)
}

pub spec fn is_in(box: Rect, frame: Rect) -> Bool {
  is_under(Cell { x: box.left, y: box.top }, frame)
    and is_under(Cell { x: box.right, y: box.bottom }, frame)
}

pub spec fn is_within(place: Place, crop: Rect) -> Bool {
  any part in place.footprint { not share_no_cell(part, crop) }
}

// Each place that has a cell in the crop has one entry, and there are no others.
pub spec fn lists_each_place_once(entries: [Entry], drawn: Campus, edition: Edition) -> Bool {
  within = drawn.places.filter(place => is_within(place, edition.crop))
  entries.size == within.size and every i in 0..within.size {
    entries[i].id == within[i].id and entries[i].name == within[i].name
  }
}

pub spec fn has_every_entrance(entrances: [Cell], drawn: Campus, edition: Edition) -> Bool {
  every place in drawn.places {
    every cell in place.entrances { entrances.has(cell.scaled(edition.scale)) }
  }
}

// Returns a sheet with no labels yet.
pub fn Sheet.new(drawn: Campus, edition: Edition) -> Sheet {
  claim lists_each_place_once(result.entries, drawn, edition)
  claim has_every_entrance(result.entrances, drawn, edition)

  scale = edition.scale
  within = drawn.places.filter(place => place.footprint.any(part => part.overlaps(edition.crop)))
  Sheet {
    frame: edition.crop.scaled(scale),
    paths: drawn.paths.map(run => run.scaled(scale)),
    entrances: drawn.places.flat_map(place => place.entrances).map(cell => cell.scaled(scale)),
    entries: within.map(place => entry_for(place, edition)),
  }
}

fn entry_for(place: Place, edition: Edition) -> Entry {
  Entry {
    id: place.id,
    name: place.name,
    importance: place.importance,
    footprint: place.footprint.map(part => part.scaled(edition.scale)),
    entrances: place.entrances.map(cell => cell.scaled(edition.scale)),
  }
}

fn Label.clashes_with(self, other: Label) -> Bool {
  @box.overlaps(other.box) or (@number is not none and @number == other.number)
}

// Gives a label to an entry. Returns false, and changes nothing, if that would break a rule.
pub fn Sheet.put(edit self, index: Size, take label: Label) -> Bool {
  require index < @entries.size

  if not @frame.encloses(label.box) or @entrances.any(cell => label.box.has(cell)) { return false }
  if @entries.any(entry => entry.label is some(other) and label.clashes_with(other)) {
    return false
  }

  @entries[index].label = label
  true
}

// The entries that go by a number, in the order of their numbers.
pub fn Sheet.key(self) -> List<(Int, Text)> {
  @entries.filter_map(entry => (try entry.label?.number, copy entry.name)).sorted()
}

pub fn Sheet.unplaced(self) -> List<Entry> { @entries.filter(entry => entry.label is none) }

// The unplaced come first, then the key in order, and then those that are named.
pub fn Sheet.listing(self) -> List<Int> {
  List.filled_by(@entries.size, index => index).sorted_by(index => {
    entry = @entries[index]
    group = if entry.label is none { 0 } else if entry.label?.number is none { 2 } else { 1 }
    (group, entry.label?.number else 0, entry.name[..])
  })
}

pub fn Sheet.entry(self, id: Int?) -> read Entry? { @entries.first_where(entry => entry.id == id) }

// Returns the id of the place whose label, or else whose footprint, is at a cell.
pub fn Sheet.place_at(self, cell: Cell) -> Int? {
  labeled = @entries.first_where(entry => entry.label is some(label) and label.box.has(cell))
  labeled?.id else @entries.last_where(entry => covers(entry.footprint, cell))?.id
}
