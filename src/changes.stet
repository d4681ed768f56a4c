// Every way in which the user can change a campus.
import ./campus { Campus, ColumnCount, Edition, Importance, Pin, Place }
import ./geometry { Cell, Rect, Scale, runs_between }
import ./layout { lay_out }
import ./sheet { Obstacle, Sheet }

pub type Change =
  | add_place(name: Text, part: Rect)
  | add_wing(id: Int, part: Rect)
  | rename_place(id: Int, name: Text)
  | set_importance(id: Int, importance: Importance)
  | toggle_entrance(id: Int, cell: Cell)
  | move_place(id: Int, dx: Int, dy: Int)
  | resize_part(id: Int, index: Size, part: Rect)
  | remove_place(id: Int)
  | add_path(start: Cell, end: Cell)
  | remove_path(index: Size)
  | add_edition(name: Text, crop: Rect)
  | rename_edition(edition: Size, name: Text)
  | set_crop(edition: Size, crop: Rect)
  | set_scale(edition: Size, scale: Scale)
  | toggle_directory(edition: Size)
  | set_directory_columns(edition: Size, columns: ColumnCount)
  | set_star(edition: Size, at: Cell?)
  | remove_edition(edition: Size)
  | pin(edition: Size, id: Int, pin: Pin)
  | unpin(edition: Size, id: Int)

pub data BlockedPin { edition: Text, place: Text, obstacle: Obstacle }

pub fn BlockedPin.message(self) -> Text {
  "On {@edition}, the pinned label of {@place} would run into {@obstacle.message()}."
}

// Returns the campus as it is after the change, or fails with a Problem or a BlockedPin.
pub fn apply(before: Campus, change: Change) -> Campus {
  // No change makes a campus that would be refused when its file is opened.
  claim if succeeds { result.validate() returns _ and result.is_unambiguous() }

  // A pin comes, goes or moves only if it's pinned or unpinned, or its place is deleted.
  claim if succeeds and change is not :remove_edition(_) {
    every index, edition in before.editions {
      every id: Int {
        result.editions[index].pins.get(id) == edition.pins.get(id)
          or may_change_pin(change, index, id)
      }
    }
  }

  claim if succeeds and change is :pin(index, id, pin) {
    result.editions[index].pins.get(id) == pin
  }

  // Deleting an edition takes away nothing else, so the others keep their pins.
  claim if succeeds and change is :remove_edition(index) {
    identical(result, Campus { ..before, editions: before.editions.without(index) })
  }

  // No change loses or alters a place that it isn't about.
  claim if succeeds {
    every place in before.places {
      result.places.has(place) or may_change_place(change, place.id)
    }
  }

  // Nor does it alter another edition's name, crop or scale, or lose another path.
  claim if succeeds and change is not :remove_edition(_) {
    every index, edition in before.editions {
      may_change_edition(change, index) or is_framed_alike(result.editions[index], edition)
    }
  }

  // An edition's directory and its columns change only when that is asked, for that edition.
  claim if succeeds and change is not :remove_edition(_) {
    every index, edition in before.editions {
      is_directory_as_asked(result.editions[index], edition, change, index)
    }
  }

  // An edition's star stays on its ground, unless that very star is put down or taken away.
  claim if succeeds and change is not :remove_edition(_) {
    every index, edition in before.editions {
      result.editions[index].star
        == if change is :set_star(on, at) and on == index { at } else { edition.star }
    }
  }

  claim if succeeds and change is :remove_path(index) {
    result.paths == before.paths.without(index)
  }

  claim if succeeds and change is not :remove_path(_) { before.paths.is_prefix_of(result.paths) }

  // On no edition does a change hide a pinned label whose place is still in the crop.
  claim if succeeds and change is not :remove_edition(_) {
    every index, edition in before.editions {
      if lay_out(before, edition) returns was
          and lay_out(result, result.editions[index]) returns page {
        hides_no_pin(was, page)
      }
    }
  }

  // A label that has just been pinned is shown.
  claim if succeeds
      and change is :pin(index, id, _)
      and lay_out(result, result.editions[index]) returns page {
    is_shown_if_listed(page, id)
  }

  var after = copy before
  make(edit after, change)
  after.validate()

  // Removing an edition renumbers the others, and can't get in the way of their pins.
  if change is not :remove_edition(_) {
    for index in 0..before.editions.size { check_pins(before, after, index, change) }
  }

  after
}

spec fn may_change_pin(change: Change, edition: Int, id: Int) -> Bool {
  match change {
    :pin(on, of, _) | :unpin(on, of) => on == edition and of == id
    :remove_place(removed) => removed == id
    else => false
  }
}

spec fn may_change_place(change: Change, id: Int) -> Bool {
  match change {
    :add_wing(of, _)
      | :rename_place(of, _)
      | :set_importance(of, _)
      | :toggle_entrance(of, _)
      | :move_place(of, _, _)
      | :resize_part(of, _, _)
      | :remove_place(of) => of == id
    else => false
  }
}

spec fn may_change_edition(change: Change, index: Int) -> Bool {
  match change {
    :rename_edition(of, _) | :set_crop(of, _) | :set_scale(of, _) => of == index
    else => false
  }
}

spec fn is_framed_alike(a: Edition, b: Edition) -> Bool {
  a.name == b.name and a.crop == b.crop and a.scale == b.scale
}

spec fn is_directory_as_asked(now: Edition, was: Edition, change: Change, index: Int) -> Bool {
  is_toggled = change is :toggle_directory(on) and on == index
  columns = if change is :set_directory_columns(on, count) and on == index {
    count
  } else {
    was.directory_columns
  }

  (now.has_directory != was.has_directory) == is_toggled and now.directory_columns == columns
}

spec fn hides_no_pin(was: Sheet, page: Sheet) -> Bool {
  every earlier in was.entries {
    every entry in page.entries {
      if earlier.id == entry.id
          and earlier.pin is not none
          and earlier.label is not none
          and entry.pin is not none {
        entry.label is not none
      }
    }
  }
}

spec fn is_shown_if_listed(page: Sheet, id: Int) -> Bool {
  every entry in page.entries {
    if entry.id == id { entry.label is not none }
  }
}

// Fails if a pinned label that was shown, or that has just been pinned, can't be shown. A pin that
// was out of the crop doesn't count, since the user can't see it to unpin it.
fn check_pins(before: Campus, after: Campus, index: Size, change: Change) {
  require index < before.editions.size and index < after.editions.size
  claim if succeeds
      and lay_out(before, before.editions[index]) returns earlier
      and lay_out(after, after.editions[index]) returns later {
    hides_no_pin(earlier, later)
  }

  claim if succeeds
      and change is :pin(on, id, _)
      and on == index
      and after.editions[index].pins.has(id)
      and lay_out(after, after.editions[index]) returns later {
    is_shown_if_listed(later, id)
  }

  // It refuses only if some pinned label can't be shown.
  claim if fails and lay_out(after, after.editions[index]) returns later {
    any entry in later.entries { entry.pin is not none and entry.label is none }
  }

  edition = after.editions[index]
  if edition.pins.is_empty() { return }
  (was, page) = (Sheet.new(before, before.editions[index]), Sheet.new(after, edition))
  for position, entry in page.entries {
    obstacle = page.obstacle(position) else continue
    is_new = change is :pin(on, of, _) and on == index and of == entry.id
    if is_new or was.entries.any(earlier => earlier.id == entry.id and earlier.label is not none) {
      fail BlockedPin { edition: edition.name, place: entry.name, obstacle }
    }
  }

  // These sheets have only their pinned labels, and the finished ones show the same pins.
  prove hides_no_pin(was, page)
  prove if lay_out(before, before.editions[index]) returns earlier {
    sheet.shows_same_pins(earlier, was)
  }

  prove if lay_out(after, edition) returns later { sheet.shows_same_pins(later, page) }
  prove if change is :pin(on, id, _) and on == index and edition.pins.has(id) {
    is_shown_if_listed(page, id)
  }
}

fn make(edit draft: Campus, change: Change) {
  match change {
    :add_place(name, part) =>
      draft.places.push(Place { id: draft.unused_id(), name, footprint: [part] })
    :add_wing(id, part) => draft.place(id).footprint.push(part)
    :rename_place(id, name) => draft.place(id).name = name
    :set_importance(id, importance) => draft.place(id).importance = importance
    :toggle_entrance(id, cell) => {
      edit entrances = draft.place(id).entrances
      if entrances.has(cell) {
        entrances.retain(other => other != cell)
      } else {
        entrances.push(cell)
      }
    }
    :move_place(id, dx, dy) => move_place(edit draft.place(id), dx, dy)
    :resize_part(id, index, part) => resize_part(edit draft.place(id), index, part)
    :remove_place(id) => {
      draft.places.retain(place => place.id != id)
      for edit edition in draft.editions { _ = edition.pins.swap_remove(id) }
    }
    :add_path(start, end) => draft.paths.append(runs_between(start, end))
    :remove_path(index) => _ = draft.paths.remove(index)
    :add_edition(name, crop) => draft.editions.push(Edition { name, crop })
    :rename_edition(edition, name) => draft.editions[edition].name = name
    :set_crop(edition, crop) => draft.editions[edition].crop = crop
    :set_scale(edition, scale) => draft.editions[edition].scale = scale
    :toggle_directory(edition) =>
      draft.editions[edition].has_directory = not draft.editions[edition].has_directory
    :set_directory_columns(edition, columns) => draft.editions[edition].directory_columns = columns
    :set_star(edition, at) => draft.editions[edition].star = at
    :remove_edition(edition) => _ = draft.editions.remove(edition)
    :pin(edition, id, pin) => draft.editions[edition].pins[id] = pin
    :unpin(edition, id) => _ = draft.editions[edition].pins.swap_remove(id)
  }
}

fn move_place(edit place: Place, dx: Int, dy: Int) {
  place.footprint = place.footprint.map(part => part.moved(dx, dy))
  place.entrances = place.entrances.map(cell => cell.moved(dx, dy))
}

// An entrance goes along with the wall that it's in.
fn resize_part(edit place: Place, index: Size, part: Rect) {
  was = replace(edit place.footprint[index], part)
  for edit cell in place.entrances {
    if not was.has_on_edge(cell) { continue }
    if cell.x == was.left { cell.x = part.left } else if cell.x == was.right { cell.x = part.right }
    if cell.y == was.top { cell.y = part.top } else if cell.y == was.bottom { cell.y = part.bottom }
  }

  place.entrances = Set.of(place.entrances).keys()
}
