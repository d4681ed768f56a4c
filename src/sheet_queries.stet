// What the screen and the export ask of a sheet. None of this changes it.
part of sheet

// The entries that go by a number, in the order of their numbers.
pub fn Sheet.key(self) -> List<(Int, Text)> {
  // Each entry that has a number is in the key under it, and the key has nothing else.
  claim every entry in @entries {
    if entry.label?.number is some(number) {
      any item in result { item.0 == number and item.1 == entry.name }
    }
  }

  claim result.size == @entries.count(entry => entry.label?.number is not none)

  @entries.filter_map(entry => (try entry.label?.number, copy entry.name)).sorted()
}

pub fn Sheet.unplaced(self) -> List<Entry> { @entries.filter(entry => entry.label is none) }

// Whether a label in this box needs no pointer. Only what's on the map of its building counts.
pub fn Sheet.is_right_by(self, footprint: [Rect], box: Rect) -> Bool {
  on_map = footprint.filter_map(part => part.intersection(@frame))
  on_map.any(part => part.touches(box) or part.grown(2, 0).overlaps(box))
}

pub fn Sheet.is_without_pointer(self, entry: Entry) -> Bool {
  label = entry.label else return false
  entry.pin is not none
    and label.pointer.is_empty()
    and not @is_right_by(entry.footprint, label.box)
}

pub fn Sheet.count_without_pointer(self) -> Int {
  @entries.count(entry => @is_without_pointer(entry))
}

// Without a directory to follow, the unplaced come first, then the key in order, and then those
// that are named.
pub fn Sheet.listing(self) -> List<Int> {
  if @directory is some(listed) { return listed.items.map(item => Int(item.index)) }
  List.filled_by(@entries.size, index => index).sorted_by(index => {
    entry = @entries[index]
    group = if entry.label is none { 0 } else if entry.label?.number is none { 2 } else { 1 }
    (group, entry.label?.number else 0, entry.name[..])
  })
}

pub fn Sheet.entry(self, id: Int?) -> read Entry? { @entries.first_where(entry => entry.id == id) }

// Returns the id of the place whose label is at a cell.
pub fn Sheet.labeled_at(self, cell: Cell) -> Int? {
  @entries.first_where(entry => entry.label is some(label) and label.box.has(cell))?.id
}

// Returns the id of the place whose label, or else whose footprint, is at a cell.
pub fn Sheet.place_at(self, cell: Cell) -> Int? {
  @labeled_at(cell) else @entries.last_where(entry => covers(entry.footprint, cell))?.id
}
