// Every way in which the user can change a campus.
import ./campus { Campus, Importance, Place }
import ./geometry { Cell, Rect, runs_between }

pub type Change =
  | add_place(name: Text, part: Rect)
  | add_wing(id: Int, part: Rect)
  | rename_place(id: Int, name: Text)
  | set_importance(id: Int, importance: Importance)
  | toggle_entrance(id: Int, cell: Cell)
  | remove_place(id: Int)
  | add_path(start: Cell, end: Cell)
  | remove_path(index: Size)

// Returns the campus as it is after the change, or fails with the Problem that it would have.
pub fn apply(before: Campus, change: Change) -> Campus {
  var after = copy before
  make(edit after, change)
  after.validate()
  after
}

fn make(edit draft: Campus, change: Change) {
  match change {
    :add_place(name, part) =>
      draft.places.push(Place { id: draft.unused_id(), name, footprint: [part] })
    :add_wing(id, part) => draft.place(id).footprint.push(part)
    :rename_place(id, name) => draft.place(id).name = name
    :set_importance(id, importance) => draft.place(id).importance = importance
    :toggle_entrance(id, cell) => {
      edit entrances = draft.place(id).entrances
      if entrances.has(cell) {
        entrances.retain(other => other != cell)
      } else {
        entrances.push(cell)
      }
    }
    :remove_place(id) => draft.places.retain(place => place.id != id)
    :add_path(start, end) => draft.paths.append(runs_between(start, end))
    :remove_path(index) => _ = draft.paths.remove(index)
  }
}
