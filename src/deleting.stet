// Deleting things from the campus, and the question that comes first if a label hides the path
// that would go.
part of editor

spec fn Editor.is_on_label(self) -> Bool {
  any entry in @page.entries {
    entry.label is some(label) and sheet.is_under(@cursor, label.box)
  }
}

// Removes the topmost thing under the cursor, or asks first if that's a path that a label hides.
pub fn Editor.remove(edit self) {
  // It takes no path away while the cursor is on a label.
  claim if (old self).is_on_label() { (old @campus).paths.is_prefix_of(@campus.paths) }

  if @frame_under_cursor() is some(edition) {
    @commit(:remove_edition(edition))
  } else if @campus.value.place_at(@cursor) is some(place) {
    is_entrance = place.entrances.has(@cursor)
    @commit(if is_entrance { :toggle_entrance(place.id, @cursor) } else { :remove_place(place.id) })
  } else if @page.value.labeled_at(@cursor) is not none and covers(@campus.paths, @cursor) {
    @is_asking_about_path = true
  } else {
    @remove_path()
  }
}

// Ends the question, and deletes the path if the answer is yes.
pub fn Editor.answer_about_path(edit self, is_yes: Bool) {
  require @is_asking_about_path

  @is_asking_about_path = false
  if is_yes { @remove_path() }
}

fn Editor.remove_path(edit self) {
  index = @campus.paths.find_last_where(run => run.has(@cursor))
    else return @refuse("There's nothing here to delete.")
  @commit(:remove_path(index))
}
