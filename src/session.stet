// Joins the editor to its files.
import io
import extra/term_ui as ui
import extra/tui { Style }
import ./editor { Editor }
import ./storage { CampusFile }
import ./view

const save_delay = 250ms

pub type Session {
  pub readonly state: Editor,
  file: CampusFile,
  saved_revision: Int = 0,
  // Why the last save failed, until one succeeds.
  pub readonly save_problem: Text? = none,
}

pub fn Session.open(path: Path) -> Session {
  (file, drawn) = storage.open(path)
  Session { state: Editor.new(drawn), file }
}

pub fn Session.show(edit self) {
  view.show(edit @state)
  if @save_problem is some(problem) {
    ui.text("NOT SAVED: {problem}", style: Style { color: :red, reverse: true })
  }

  if @has_unsaved_changes() and ui.every("save", save_delay) { @save() }
}

pub fn Session.has_unsaved_changes(self) -> Bool { @saved_revision != @state.revision }

pub fn Session.save(edit self) {
  @file.save(@state.campus.value) catch failure {
    @save_problem = match failure {
      storage.ChangedElsewhere(_) => "the file was changed by someone else"
      io.Error(error) => "{error.unquoted()}"
    }

    return
  }

  (@saved_revision, @save_problem) = (@state.revision, none)
}
