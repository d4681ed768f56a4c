// What the screen shows.
import extra/term_ui as ui
import extra/tui { Style }
import ./drawing { Canvas }
import ./editor { Editor }
import ./geometry { Rect, runs_between }
import ./keys

const dragged = Style { color: :yellow, bold: true }

// This runs several times for each key, so it changes the state only inside a handler.
pub fn show(edit state: Editor) {
  map(edit state)
  status_line(state)
  ui.label(key_hints(state), style: Style { dim: true })
  if state.naming is not none {
    name_dialog(edit state)
  } else {
    ui.on_event(event => keys.handle(edit state, event))
  }
}

fn map(edit state: Editor) {
  ui.canvas((edit frame) => {
    if frame.columns == 0 or frame.rows == 0 { return }
    var canvas = Canvas.new(state.scroll_to_cursor(frame.columns, frame.rows))
    canvas.sheet(state.page.value)
    for edition in state.campus.editions {
      canvas.crop_frame(edition.crop, " {edition.name} ", Style { color: :magenta })
    }

    draw_drag(edit canvas, state)
    frame.put_frame(0, 0, canvas.frame)
    if state.naming is none {
      frame.cursor = (state.cursor.x - canvas.area.left, state.cursor.y - canvas.area.top)
    }
  })
}

fn draw_drag(edit canvas: Canvas, state: Editor) {
  drag = state.drag else return
  match drag {
    :building(anchor) | :sizing_part(_, _, anchor) =>
      canvas.footprint([Rect.between(anchor, state.cursor)], dragged)
    :wing(id, anchor) => {
      parts = state.campus.value.place(id).footprint + [Rect.between(anchor, state.cursor)]
      canvas.footprint(parts, dragged)
    }
    :path(start) => for run in runs_between(start, state.cursor) { canvas.path(run, dragged) }
    :new_crop(anchor) | :sizing_crop(_, anchor) =>
      draw_dragged_crop(edit canvas, Rect.between(anchor, state.cursor))
    :moving_crop(edition, grabbed) =>
      draw_dragged_crop(edit canvas, state.dragged(state.campus.editions[edition].crop, grabbed))
    :moving_place(id, grabbed) => {
      parts = state.campus.value.place(id).footprint
      canvas.footprint(parts.map(part => state.dragged(part, grabbed)), dragged)
    }
  }
}

fn draw_dragged_crop(edit canvas: Canvas, crop: Rect) {
  canvas.crop_frame(crop, " {crop.width()}×{crop.height()} ", dragged)
}

fn status_line(state: Editor) {
  match state.notice {
    some(:refused(message)) => ui.text(message, style: Style { color: :red, bold: true })
    some(:done(message)) => ui.text(message, style: Style { color: :green })
    none => ui.label("{state.cursor.x},{state.cursor.y}  {under_cursor(state)}")
  }
}

fn under_cursor(state: Editor) -> Text {
  if state.frame_under_cursor() is some(index) {
    return "The frame of {state.campus.editions[index].name}"
  }

  place = state.campus.value.place_at(state.cursor) else return ""
  "{place.name} ({place.importance.name})"
}

fn key_hints(state: Editor) -> Str {
  if state.naming is not none { return "Enter accept  Esc cancel" }
  if state.drag is not none { return "arrows drag  Enter drop  Esc cancel" }
  "b building  d door  p path  c crop  m move  r resize  n name  x delete  u undo  q quit"
}

fn name_dialog(edit state: Editor) {
  ui.dialog("naming", "Name", () => {
    if ui.text_input("name", edit state.typed_name) {
      state.notice = none
      state.submit_name()
    }

    if ui.is_pressed(:escape) { state.cancel() }
  })
}
