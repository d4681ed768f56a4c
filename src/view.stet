// What the screen shows.
import extra/term_ui as ui
import extra/tui { Style }
import ./drawing { Canvas }
import ./editor { Editor }
import ./geometry { Rect, runs_between }
import ./keys

const dragged = Style { color: :yellow, bold: true }

// This runs several times for each key, so it changes the state only inside a handler.
pub fn show(edit state: Editor) {
  map(edit state)
  status_line(state)
  ui.label(key_hints(state), style: Style { dim: true })
  if state.naming is not none {
    name_dialog(edit state)
  } else {
    ui.on_event(event => keys.handle(edit state, event))
  }
}

fn map(edit state: Editor) {
  ui.canvas((edit frame) => {
    if frame.columns == 0 or frame.rows == 0 { return }
    var canvas = Canvas.new(state.scroll_to_cursor(frame.columns, frame.rows))
    for run in state.campus.paths { canvas.path(run, Style { dim: true }) }
    for place in state.campus.places {
      canvas.footprint(place.footprint, Style {})
      for cell in place.entrances {
        canvas.entrance(place.footprint, cell, Style { color: :green })
      }
    }

    draw_drag(edit canvas, state)
    frame.put_frame(0, 0, canvas.frame)
    if state.naming is none {
      frame.cursor = (state.cursor.x - canvas.area.left, state.cursor.y - canvas.area.top)
    }
  })
}

fn draw_drag(edit canvas: Canvas, state: Editor) {
  drag = state.drag else return
  match drag {
    :building(anchor) => canvas.footprint([Rect.between(anchor, state.cursor)], dragged)
    :wing(id, anchor) => {
      parts = state.campus.value.place(id).footprint + [Rect.between(anchor, state.cursor)]
      canvas.footprint(parts, dragged)
    }
    :path(start) => for run in runs_between(start, state.cursor) { canvas.path(run, dragged) }
  }
}

fn status_line(state: Editor) {
  match state.notice {
    some(:refused(message)) => ui.text(message, style: Style { color: :red, bold: true })
    some(:done(message)) => ui.text(message, style: Style { color: :green })
    none => ui.label("{state.cursor.x},{state.cursor.y}  {under_cursor(state)}")
  }
}

fn under_cursor(state: Editor) -> Text {
  place = state.campus.value.place_at(state.cursor) else return ""
  "{place.name} ({place.importance.name})"
}

fn key_hints(state: Editor) -> Str {
  if state.naming is not none { return "Enter accept  Esc cancel" }
  if state.drag is not none { return "arrows drag  Enter drop  Esc cancel" }
  "b building  w wing  d door  p path  n name  x delete  u undo  q quit"
}

fn name_dialog(edit state: Editor) {
  ui.dialog("naming", "Name", () => {
    if ui.text_input("name", edit state.typed_name) {
      state.notice = none
      state.submit_name()
    }

    if ui.is_pressed(:escape) { state.cancel() }
  })
}
