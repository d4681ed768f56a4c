// What the screen shows.
import unicode
import extra/term_ui as ui
import extra/tui { Frame, Style }
import ./drawing { Canvas }
import ./editor { Editor }
import ./geometry { Rect, runs_between }
import ./help
import ./keys
import ./rulers
import ./sheet { Entry, Label, Sheet }
import ./text_map

const crop_style = Style { color: :magenta }
const dragged = Style { color: :yellow, bold: true }

// This runs several times for each key, so it changes the state only inside a handler.
pub fn show(edit state: Editor) {
  page_tabs(state)
  ui.row(height: :fill, () => {
    ui.column(width: :fill, () => {
      map(edit state)
      ui.on_event(event => keys.handle_mouse(edit state, event))
    })

    if state.edition is not none { place_list(state) }
  })

  status_line(state)
  ui.label(key_hints(state), style: Style { dim: true })
  if state.naming is not none {
    name_dialog(edit state)
  } else if state.is_showing_help {
    if help.show() { state.is_showing_help = false }
  } else {
    ui.on_event(event => keys.handle(edit state, event))
  }
}

// Pages before the current one are left out when the row is too short for them.
fn page_tabs(state: Editor) {
  titles = [" Campus "] + state.campus.editions.map(edition => " {edition.name} 1:{edition.scale} ")
  current = if state.edition is some(index) { index + 1 } else { 0 }
  ui.canvas(height: :fixed(1), (edit frame) => {
    var column =
      min(0, frame.columns - titles[..current + 1].sum(title => tui.display_width(title)))
    for index, title in titles {
      frame.put(column, 0, title, Style { reverse: index == current, bold: index == current })
      column += tui.display_width(title)
    }
  })
}

fn map(edit state: Editor) {
  ui.canvas((edit frame) => {
    (left, top) = state.margins()
    if frame.columns <= left or frame.rows <= top { return }
    window = state.scroll_to_cursor(frame.columns - left, frame.rows - top)
    if state.edition is none {
      draw_campus(edit frame, window, state)
    } else {
      draw_edition(edit frame, window, state)
    }

    if not state.has_dialog() {
      frame.cursor = (left + state.cursor.x - window.left, top + state.cursor.y - window.top)
    }
  })
}

fn draw_campus(edit frame: Frame, window: Rect, state: Editor) {
  var canvas = Canvas.new(window)
  canvas.paths(state.page.value)
  for index in state.stacked_frames() {
    edition = state.campus.editions[index]
    canvas.crop_frame(edition.crop, " {edition.name} ", crop_style)
  }

  canvas.places(state.page.value, state.selected)
  for edition in state.campus.editions { canvas.crop_corners(edition.crop, crop_style) }

  draw_drag(edit canvas, state)
  frame.put_frame(0, 0, canvas.frame)
}

// An edition starts at the window's top left corner, and what's past its edges is dotted.
fn draw_edition(edit frame: Frame, window: Rect, state: Editor) {
  for row in 0..frame.rows {
    frame.put(0, row, "·".repeat(frame.columns), Style { dim: true })
  }

  var canvas = Canvas.new(window.intersection(state.page.frame) else panic("both have the cursor"))
  canvas.sheet(state.page.value, state.selected)
  draw_drag(edit canvas, state)
  (left, top) = state.margins()
  frame.put_frame(left, top, canvas.frame)
  if state.page.directory is not none { draw_rulers(edit frame, state.page.frame, canvas.area) }
}

fn draw_rulers(edit frame: Frame, whole: Rect, in_view: Rect) {
  frame.put(0, 0, rulers.top(whole, in_view), Style {})
  for row, marks in rulers.left(whole, in_view) { frame.put(0, 1 + row, marks, Style {}) }
}

fn place_list(state: Editor) {
  page = state.page.value
  ui.panel("Key and places", width: :percent(30), () => ui.canvas((edit frame) => {
    listing = page.listing()
    current = listing.find_where(index => page.entries[index].id == state.selected) else 0
    first = max(0, min(current - frame.rows / 2, listing.size - frame.rows))
    for row, index in listing[first..].first_items(frame.rows) {
      entry = page.entries[index]
      style = Style {
        color: if entry.label is none { :red } else { :usual },
        reverse: entry.id == state.selected,
      }

      // A long name is cut short, and not its square.
      square = if page.directory is some(listed) {
        " ({listed.items[first + row].square.name()})"
      } else {
        ""
      }

      name = unicode.truncate(
        "{list_mark(page, entry).pad_start(3)} {entry.name}",
        frame.columns - square.size,
      )
      frame.put(0, row, unicode.fit(name + square, frame.columns), style)
    }
  }))
}

fn list_mark(page: Sheet, entry: Entry) -> Text {
  label = entry.label else return "!"
  if label.number is some(number) { return "{number}" }
  if page.is_without_pointer(entry) { "?" } else if entry.pin is none { "" } else { "*" }
}

fn draw_drag(edit canvas: Canvas, state: Editor) {
  drag = state.drag else return
  match drag {
    :building(anchor) | :sizing_part(_, _, anchor) =>
      canvas.footprint([Rect.between(anchor, state.cursor)], dragged)
    :wing(id, anchor) => {
      parts = state.campus.value.place(id).footprint + [Rect.between(anchor, state.cursor)]
      canvas.footprint(parts, dragged)
    }
    :path(start) => for run in runs_between(start, state.cursor) { canvas.path(run, dragged) }
    :new_crop(anchor) | :sizing_crop(_, anchor) =>
      draw_dragged_crop(edit canvas, Rect.between(anchor, state.cursor))
    :moving_crop(edition, grabbed) =>
      draw_dragged_crop(edit canvas, state.dragged(state.campus.editions[edition].crop, grabbed))
    :label(held) => canvas.label(
      held.name,
      Label { box: state.dragged(held.box, held.grabbed) },
      Style { ..dragged, reverse: true },
    )
    :moving_place(id, grabbed) => {
      parts = state.campus.value.place(id).footprint
      canvas.footprint(parts.map(part => state.dragged(part, grabbed)), dragged)
    }
  }
}

fn draw_dragged_crop(edit canvas: Canvas, crop: Rect) {
  canvas.crop_frame(crop, " {crop.width()}×{crop.height()} ", dragged)
}

fn status_line(state: Editor) {
  if state.is_asking_about_path {
    question = "A path is under this label. Press x again to delete the path."
    return ui.text(question, style: Style { color: :yellow, bold: true })
  }

  match state.notice {
    some(:refused(message)) => ui.text(message, style: Style { color: :red, bold: true })
    some(:done(message)) => ui.text(message, style: Style { color: :green })
    none => ui.label("{whereabouts(state)}  {under_cursor(state)}")
  }
}

fn whereabouts(state: Editor) -> Text {
  edition = state.edition else return "{state.cursor.x},{state.cursor.y}"
  page = state.page.value
  (width, height) = if page.directory is none {
    (page.frame.width(), page.frame.height())
  } else {
    text_map.page_size(state.campus.editions[edition].name, page)
  }

  "{width}×{height}  {tally(page)}"
}

fn tally(page: Sheet) -> Text {
  (numbered, unplaced) = (page.key().size, page.unplaced().size)
  (named, without_pointer) = (page.entries.size - numbered - unplaced, page.count_without_pointer())
  warning = if without_pointer == 0 { "" } else { ", {without_pointer} without a pointer" }
  "{named} named, {numbered} in the key, {unplaced} unplaced{warning}"
}

fn under_cursor(state: Editor) -> Text {
  if state.frame_under_cursor() is some(index) {
    return "The frame of {state.campus.editions[index].name}"
  }

  entry = state.page.value.entry(state.selected) else return ""
  "{entry.name} ({entry.importance.name}{if entry.pin is none { "" } else { ", pinned" }})"
}

fn key_hints(state: Editor) -> Str {
  if state.naming is not none { return "Enter accept  Esc cancel" }
  if state.drag is some(:label(_)) { return "arrows drag  w wrap  Enter pin  Esc cancel" }
  if state.drag is not none { return "arrows drag  Enter drop  Esc cancel" }
  if state.edition is not none {
    return "? help  [ ] places  p pin  x unpin  + - scale  Tab page  e export  q quit"
  }

  "? help  b building  d door  p path  c crop  m move  Tab page  e export  q quit"
}

fn name_dialog(edit state: Editor) {
  ui.dialog("naming", "Name", () => {
    if ui.text_input("name", edit state.typed_name) {
      state.notice = none
      state.submit_name()
    }

    if ui.is_pressed(:escape) { state.cancel() }
  })
}
