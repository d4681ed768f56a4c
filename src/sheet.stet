// A sheet is one edition of the map: the places in its crop, at its scale, and their labels. Only
// `Sheet.new` and `Sheet.put` can put a label on one. Its rules are claimed in three places:
// - Those that hold of every sheet, however few labels it has so far, are under the type.
// - That it stands for its edition of the campus is claimed by `Sheet.new`.
// - Those that hold only once all the labels are down are in sheet_checks.stet.
part blocked_pins, labels, sheet_checks, sheet_queries, sheet_specs

import extra/tui
import ./campus { Campus, Edition, Importance, Place }
import ./directory { Directory }
import ./geometry { Cell, Rect, covers, falls_in, is_to_scale, is_wall }
import ./names

pub type Sheet {
  pub readonly frame: Rect,
  pub readonly paths: List<Rect>,
  pub readonly entrances: List<Cell>,
  // The cell of the map that shows the star, if its ground is in the crop.
  pub readonly star: Cell?,
  pub readonly entries: List<Entry>,
  // A sheet has a grid just when it has a directory.
  pub readonly directory: Directory?,
}
  // No two labels share a cell or a number.
  claim every i in 0..@entries.size {
    every j in 0..@entries.size {
      if i != j and @entries[i].label is some(a) and @entries[j].label is some(b) {
        share_no_cell(a.box, b.box) and (a.number is none or a.number != b.number)
      }
    }
  }
  // Every label is whole, and off every entrance.
  claim every entry in @entries {
    if entry.label is some(label) {
      is_in(label.box, @frame) and every cell in @entrances { not is_under(cell, label.box) }
    }
  }
  // The star is on the map, and has its cell to itself.
  claim if @star is some(cell) {
    is_under(cell, @frame) and every entry in @entries {
      if entry.label is some(label) { not is_under(cell, label.box) }
    }
  }
  // Every label's text fits in its box, so what holds for the boxes holds for the text.
  claim every entry in @entries {
    if entry.label is some(label) { has_room_for(label.lines(entry.name), label.box) }
  }
  // A pinned place has its name at its pin, and nowhere else. It's unplaced just when that spot is
  // over the edge, on an entrance, on the star or on another pin.
  claim every index, entry in @entries {
    if entry.pin is some(pin) {
      (entry.label is not none) == is_free_for(index, pin, @frame, @entrances, @star, @entries)
        and if entry.label is some(label) { label.box == pin and label.number is none }
    }
  }
  // A directory has each place once, with a square that its building stands in.
  claim if @directory is some(listed) {
    directory.lists_each_entry_once(listed.items, @entries, @frame)
  }

// A place as it is on a sheet. It's unplaced if it has no label.
pub data Entry {
  id: Int,
  name: Text,
  importance: Importance,
  footprint: List<Rect>,
  entrances: List<Cell>,
  // The box that the name takes where it was pinned.
  pin: Rect? = none,
  label: Label? = none,
}

// Returns a sheet that has only its pinned labels so far.
pub fn Sheet.new(drawn: Campus, edition: Edition) -> Sheet {
  claim is_to_scale(result.frame, edition.crop, edition.scale)
  claim lists_each_place_once(result.entries, drawn, edition)
  claim has_every_entrance(result.entrances, drawn, edition)
  claim has_no_other_entrance(result.entrances, drawn, edition)
  claim keeps_each_pin(result.entries, edition)
  claim has_directory_of(result, edition)
  claim has_star_of(result, edition)

  scale = edition.scale
  within = drawn.places.filter(place => is_in_crop(place, edition))
  frame = edition.crop.scaled(scale)
  entrances = entrances_on(drawn, edition)
  star = star_on(edition)
  bare = within.map(place => entry_for(place, edition))
  around = Surroundings { frame, entrances, star, entries: bare }
  entries = List.filled_by(bare.size, index => {
    Entry { ..bare[index], label: around.pinned_label(index) }
  })

  Sheet {
    frame,
    paths: drawn.paths.map(run => run.scaled(scale)),
    entrances,
    star,
    entries,
    directory: if edition.has_directory {
      Directory(entries, frame, edition.directory_columns)
    } else {
      none
    },
  }
}

fn is_in_crop(place: Place, edition: Edition) -> Bool {
  place.footprint.any(part => part.overlaps(edition.crop))
}

fn entrances_on(drawn: Campus, edition: Edition) -> List<Cell> {
  claim has_every_entrance(result, drawn, edition)
  claim has_no_other_entrance(result, drawn, edition)

  var entrances = List<Cell>()
  for place in drawn.places {
    if not is_in_crop(place, edition) { continue }
    for cell in place.entrances { entrances.push(cell.scaled(edition.scale)) }
  }

  entrances
}

// A cell at the map's edge may show ground on both sides of the crop's edge, so this goes by the
// crop, and not by the frame.
fn star_on(edition: Edition) -> Cell? {
  at = try edition.star
  if edition.crop.has(at) { at.scaled(edition.scale) } else { none }
}

fn entry_for(place: Place, edition: Edition) -> Entry {
  Entry {
    id: place.id,
    name: place.name,
    importance: place.importance,
    footprint: place.footprint.map(part => part.scaled(edition.scale)),
    entrances: place.entrances.map(cell => cell.scaled(edition.scale)),
    pin: edition.pins.get(place.id)
      .map(pin => name_box(place.name, pin.at.scaled(edition.scale), pin.lines)),
  }
}

// Gives a label to an entry. Returns false, and changes nothing, if that would break a rule.
pub fn Sheet.put(edit self, index: Size, take label: Label) -> Bool {
  require index < @entries.size
  claim shows_same_pins(self, old self)

  if not @frame.encloses(label.box) or @entrances.any(cell => label.box.has(cell)) { return false }
  if @star is some(cell) and label.box.has(cell) { return false }
  if names.width(label.lines(@entries[index].name)) > label.box.width() { return false }
  if @entries[index].pin is some(pin) {
    if @entries[index].label is none or label.box != pin or label.number is not none {
      return false
    }
  }

  for i, entry in @entries {
    if i != index and entry.label is some(other) and label.clashes_with(other) { return false }
  }

  @entries[index].label = label
  true
}
