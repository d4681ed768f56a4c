// Joins the editor to its files.
import io
import extra/term_ui as ui
import extra/tui { Style }
import ./editor { Editor }
import ./exports { Destination }
import ./storage { CampusFile, RescueFile }
import ./view

const save_delay = 250ms

// Why the campus file can't be saved, and what became of the work.
pub data SaveProblem { reason: Text, rescue: Rescue }

pub type Rescue = kept(file_name: Text, folder: Text) | failed(reason: Text)

pub fn SaveProblem.message(self) -> Text {
  match @rescue {
    :kept(file_name, folder) => "{@reason}. Rescued as {file_name} in {folder}."
    :failed(reason) => "{@reason}. No rescue file could be written ({reason})."
  }
}

pub type Session {
  pub readonly state: Editor,
  file: CampusFile,
  rescue_file: RescueFile,
  destination: Destination,
  saved_revision: Int = 0,
  // Why the last save failed, until one succeeds.
  pub readonly save_problem: SaveProblem? = none,
}

pub fn Session.open(path: Path, take destination: Destination) -> Session {
  (file, drawn) = storage.open(path)
  rescue_file = RescueFile.new(destination.folder, destination.prefix)
  Session { state: Editor.new(drawn), file, rescue_file, destination }
}

pub fn Session.show(edit self) {
  view.show(edit @state)
  if replace(edit @state.wants_export, false) { @export() }
  if @save_problem is some(problem) {
    ui.text("NOT SAVED: {problem.message()}", style: Style { color: :red, reverse: true })
  }

  if @has_unsaved_changes() and ui.every("save", save_delay) { @save() }
}

fn Session.has_unsaved_changes(self) -> Bool { @saved_revision != @state.revision }

// The file may have been replaced or deleted since the last save, and then this is the only copy.
pub fn Session.finish(edit self) {
  // A run that changed anything ends by finding its campus in the file, or else by saving it.
  claim before storage.CampusFile.holds(_, drawn) { identical(drawn, old @state.campus.value) }
  claim if old @state.revision == 0 {
    Session.save never called
  } else {
    storage.CampusFile.holds returned true or Session.save called
  }

  if @state.revision == 0 { return }
  if @has_unsaved_changes() or not @file.holds(@state.campus.value) { @save() }
}

fn Session.save(edit self) {
  // The campus that is being edited is saved, or else the user is told and it's still unsaved.
  claim before storage.CampusFile.save(_, drawn) { identical(drawn, old @state.campus.value) }
  claim if storage.CampusFile.save returned _ {
    @save_problem is none and not @has_unsaved_changes()
  } else {
    @save_problem is not none and @saved_revision == old @saved_revision
  }

  // The same campus goes to the rescue file, just when its own file can't be saved.
  claim before storage.RescueFile.save(_, drawn) {
    storage.CampusFile.save failed and identical(drawn, old @state.campus.value)
  }

  claim storage.CampusFile.save returned _ or storage.RescueFile.save called

  // The user is told of a rescue file just when this campus went into it.
  claim (@save_problem?.rescue is some(:kept(_, _))) == storage.RescueFile.save returned _

  @file.save(@state.campus.value) catch failure {
    reason = match failure {
      storage.ChangedElsewhere(_) => "the file was changed by someone else"
      io.Error(error) => "{error.unquoted()}"
    }

    @save_problem = SaveProblem { reason, rescue: @rescue() }
    return
  }

  (@saved_revision, @save_problem) = (@state.revision, none)
}

fn Session.rescue(edit self) -> Rescue {
  file_name = @rescue_file.save(@state.campus.value) catch e { return :failed(e.unquoted()) }
  :kept(file_name, @destination.folder.display())
}

fn Session.export(edit self) {
  claim before exports.export_all(drawn, _) { identical(drawn, old @state.campus.value) }

  editions = @state.campus.editions
  if editions.is_empty() {
    return @state.refuse("There's nothing to export. Press c to drag a crop frame.")
  }

  warnings = exports.export_all(@state.campus.value, @destination) catch e {
    return @state.refuse("The export didn't finish: {e.unquoted()}")
  }

  files = editions.map(edition => @destination.file_name(edition)).join(", ")
  var message = "Wrote {files} in {@destination.folder.display()}."
  if warnings.unplaced > 0 { message.add(" They list {warnings.unplaced} as unplaced.") }
  if warnings.without_pointer > 0 {
    message.add(" They have {warnings.without_pointer} without a pointer.")
  }

  @state.notice = :done(message)
}
