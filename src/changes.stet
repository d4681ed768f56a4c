// Every way in which the user can change a campus.
import ./campus { Campus, Place }
import ./geometry { Rect }

pub type Change = add_place(name: Text, part: Rect)

// Returns the campus as it is after the change, or fails with the Problem that it would have.
pub fn apply(before: Campus, change: Change) -> Campus {
  var after = copy before
  make(edit after, change)
  after.validate()
  after
}

fn make(edit draft: Campus, change: Change) {
  match change {
    :add_place(name, part) =>
      draft.places.push(Place { id: draft.unused_id(), name, footprint: [part] })
  }
}
