// A Window runs the view with no terminal and no files, so that a test can type at it.
import unicode
import extra/term_ui as ui
import ./campus { Campus }
import ./editor { Editor }
import ./fixtures { text_of }
import ./geometry { Rect }
import ./view

pub data Window {
  state: Editor,
  session: ui.Session,
  screen: Text = "",
  cursor: (Int, Int)? = none,
}

pub fn Window.press(edit self, typed: Str) {
  @session.send_keys(typed, uses_alt: false)
  frame =
    @session.render((edit provider) => with ui.View = edit provider { view.show(edit @state) })
  (@screen, @cursor) = (frame.text(), frame.cursor)
}

// Opens a campus on a screen of 100 by 24, and types at it.
pub fn after(typed: Str, take drawn: Campus = Campus {}) -> Window {
  var window = Window { state: Editor.new(drawn), session: ui.Session.new((100, 24)) }
  window.press(typed)
  window
}

// The screen is drawn again at the next press.
pub fn Window.resize(edit self, columns: Int, rows: Int) { @session.resize((columns, rows)) }

// Returns the first 25 columns of a row of the screen, which is as wide as the poster.
pub fn Window.row(self, index: Int) -> Text {
  "{unicode.first_graphemes(@screen.lines()[index], 25).trim_end()}"
}

pub fn Window.text_at(self, column: Int, row: Int, width: Int) -> Text {
  @screen.lines()[row].char_list()[column..column + width].map(char => "{char}").join("")
}

// Returns the rows of the list of places.
pub fn Window.list(self) -> List<Text> {
  @screen.lines()[2..]
    .filter_map(line => "{(try (try line.strip_suffix("│")).split_text("│").last()).trim_end()}")
}

pub fn Window.crop(self) -> Rect { @state.campus.editions[0].crop }

pub fn Window.page_name(self) -> Text? { @state.campus.editions[try @state.edition].name }

pub fn Window.directories(self) -> List<(Bool, Int)> {
  @state.campus.editions.map(edition => (edition.has_directory, edition.directory_columns))
}

pub fn Window.star(self) -> (Int, Int)? { @state.campus.editions[0].star.map(at => (at.x, at.y)) }

pub fn Window.exported(self) -> Text { text_of(@state.campus.value) }

// What a slip could spoil.
pub fn Window.work(self) -> (Campus, editor.Drag?, editor.Naming?, Text) {
  (@state.campus.value, @state.drag, @state.naming, @state.typed_name)
}
