// Every way in which the user can change a campus.
import ./campus { Campus, Edition, Importance, Place }
import ./geometry { Cell, Rect, Scale, runs_between }

pub type Change =
  | add_place(name: Text, part: Rect)
  | add_wing(id: Int, part: Rect)
  | rename_place(id: Int, name: Text)
  | set_importance(id: Int, importance: Importance)
  | toggle_entrance(id: Int, cell: Cell)
  | move_place(id: Int, dx: Int, dy: Int)
  | resize_part(id: Int, index: Size, part: Rect)
  | remove_place(id: Int)
  | add_path(start: Cell, end: Cell)
  | remove_path(index: Size)
  | add_edition(name: Text, crop: Rect)
  | rename_edition(edition: Size, name: Text)
  | set_crop(edition: Size, crop: Rect)
  | set_scale(edition: Size, scale: Scale)
  | remove_edition(edition: Size)

// Returns the campus as it is after the change, or fails with the Problem that it would have.
pub fn apply(before: Campus, change: Change) -> Campus {
  var after = copy before
  make(edit after, change)
  after.validate()
  after
}

fn make(edit draft: Campus, change: Change) {
  match change {
    :add_place(name, part) =>
      draft.places.push(Place { id: draft.unused_id(), name, footprint: [part] })
    :add_wing(id, part) => draft.place(id).footprint.push(part)
    :rename_place(id, name) => draft.place(id).name = name
    :set_importance(id, importance) => draft.place(id).importance = importance
    :toggle_entrance(id, cell) => {
      edit entrances = draft.place(id).entrances
      if entrances.has(cell) {
        entrances.retain(other => other != cell)
      } else {
        entrances.push(cell)
      }
    }
    :move_place(id, dx, dy) => move_place(edit draft.place(id), dx, dy)
    :resize_part(id, index, part) => resize_part(edit draft.place(id), index, part)
    :remove_place(id) => draft.places.retain(place => place.id != id)
    :add_path(start, end) => draft.paths.append(runs_between(start, end))
    :remove_path(index) => _ = draft.paths.remove(index)
    :add_edition(name, crop) => draft.editions.push(Edition { name, crop })
    :rename_edition(edition, name) => draft.editions[edition].name = name
    :set_crop(edition, crop) => draft.editions[edition].crop = crop
    :set_scale(edition, scale) => draft.editions[edition].scale = scale
    :remove_edition(edition) => _ = draft.editions.remove(edition)
  }
}

fn move_place(edit place: Place, dx: Int, dy: Int) {
  place.footprint = place.footprint.map(part => part.moved(dx, dy))
  place.entrances = place.entrances.map(cell => cell.moved(dx, dy))
}

// An entrance goes along with the wall that it's in.
fn resize_part(edit place: Place, index: Size, part: Rect) {
  was = replace(edit place.footprint[index], part)
  for edit cell in place.entrances {
    if not was.has_on_edge(cell) { continue }
    if cell.x == was.left { cell.x = part.left } else if cell.x == was.right { cell.x = part.right }
    if cell.y == was.top { cell.y = part.top } else if cell.y == was.bottom { cell.y = part.bottom }
  }

  place.entrances = Set.of(place.entrances).keys()
}
