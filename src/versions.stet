// Compares two versions of a campus that are one change apart, in either direction.
import ./campus { Campus }

// Names what the change was about. A deleted place takes its pins along, so places come first.
pub fn subject(from: Campus, to: Campus) -> Text {
  changed_item(from.places, to.places)?.name
    else changed_item(from.editions, to.editions)?.name
    else "a path"
}

// Returns the item as it is in `to`, or as it was if it's gone.
fn changed_item<T: Equal>(from: [T], to: [T]) -> read T? {
  longer = if from.size > to.size { from } else { to }
  for index, item in longer {
    if index == min(from.size, to.size) or from[index] != to[index] { return item }
  }

  none
}

// Returns where an edition of `from` is in `to`, or none if it's gone. No two share a name, and a
// change that adds or deletes one renames none.
pub fn follow_edition(from: Campus, to: Campus, index: Size) -> Size? {
  if from.editions.size == to.editions.size { return index }
  to.editions.find_where(edition => edition.name == from.editions[index].name)
}
