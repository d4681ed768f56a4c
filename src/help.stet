// The list of keys that ? shows.
import extra/term_ui as ui
import extra/tui { Style }

// Each line is a key and what it does. A line with no key is a heading.
const lines: List<(Text, Text)> = [
  ("", "On every page"),
  ("arrows, hjkl", "move the cursor, and further with Shift"),
  ("Enter, Esc", "drop what is being dragged, or put it back"),
  ("Tab, ] [", "go to the next page, or the next or previous place"),
  ("n", "rename the place or the frame"),
  ("1 2 3", "make the place major, normal or minor"),
  ("u, U, e, q", "undo, redo, export every edition, quit"),
  ("", "On the campus"),
  ("b, w", "drag out a building, or a wing of this one"),
  ("d", "add or remove an entrance on this wall"),
  ("p", "drag out a path"),
  ("c, f", "drag out an edition's crop frame, go to the next frame"),
  ("m, r", "move or resize the building or the frame"),
  ("x", "delete what is under the cursor"),
  ("", "On an edition"),
  ("p, x", "drag the label and pin it (w wraps it), unpin it"),
  ("+ -", "make the map larger or smaller"),
  ("y", "put the \"You are here\" star here, or take it away"),
  ("g", "turn the grid and the directory on or off"),
  ("> <", "give the directory one column more or fewer"),
  ("? in the list", "marks a pinned label that is without a pointer"),
  ("", "The mouse drags buildings, labels, frames and frames' corners."),
]

// Returns true when the user closes it.
pub fn show() -> Bool {
  var is_closed = false
  ui.dialog("help", "Keys", width: :fixed(74), () => {
    for (keys, meaning) in lines {
      if keys.is_empty() {
        ui.label(meaning, style: Style { bold: true })
      } else {
        ui.label("  {keys.pad_end(14)}{meaning}")
      }
    }

    is_closed = ui.is_pressed(:escape)
      or ui.is_pressed(:enter)
      or ui.is_pressed(:char('?'))
      or ui.is_pressed(:char('q'))
  })

  is_closed
}
