// What each key, and the mouse, does.
import extra/term_ui as ui
import extra/tui { Event, Key }
import ./editor { Editor }
import ./geometry { Direction }

// A cell is about twice as tall as it's wide, so these two strides look the same.
const stride_columns = 8
const stride_rows = 4

// Returns false for an event that is left to the terminal library, such as Ctrl-C.
pub fn handle(edit state: Editor, event: Event) -> Bool {
  // The map takes its own presses, so this one is somewhere else.
  is_press = event is :mouse(mouse) and mouse.act is :press(_)
  if is_press { state.forget_press() }

  // The very next key, paste or click answers the question about a path. x again means yes, and
  // anything else means no, and goes on to do its usual job.
  if state.is_asking_about_path and (is_press or event is :key(_, _) | :paste(_)) {
    is_yes = event is :key(:char('x') | :delete, :plain)
    state.answer_about_path(is_yes)
    if is_yes { return true }
  }

  :key(key, mods) = event else return false
  if mods is not :plain | :shift { return false }

  state.notice = none
  if direction_of(key) is some(direction) {
    is_stride = mods is :shift or key is :char('A'..='Z')
    stride = if direction is :left | :right { stride_columns } else { stride_rows }
    state.move_cursor(state.cursor.step(direction, if is_stride { stride } else { 1 }))
  } else if state.drag is not none {
    while_dragging(edit state, key)
  } else if key is :tab {
    state.turn_page(if mods is :shift { -1 } else { 1 })
  } else if state.edition is some(edition) {
    on_edition(edit state, edition, key)
  } else {
    on_campus(edit state, key)
  }

  true
}

pub fn handle_mouse(edit state: Editor, event: Event) -> Bool {
  :mouse(mouse) = event else return false

  // A dialog doesn't hold back the rest of a drag that began before it opened.
  if state.has_dialog() {
    state.forget_press()
    return false
  }

  (left, top) = state.margins()
  match mouse.act {
    :press(:left) => state.press_at(mouse.column - left, mouse.row - top)
    :drag(:left) => state.drag_to(mouse.column - left, mouse.row - top)
    :release(some(:left) | none) => state.release()
    :scroll_up => state.move_cursor(state.cursor.step(:up, stride_rows))
    :scroll_down => state.move_cursor(state.cursor.step(:down, stride_rows))
    else => return false
  }

  // A move of the cursor by the mouse means no as well.
  has_moved = mouse.act is :scroll_up | :scroll_down or state.is_pressed_on_map()
  if state.is_asking_about_path and has_moved { state.answer_about_path(is_yes: false) }
  true
}

fn direction_of(key: Key) -> Direction? {
  match key {
    :up | :char('k' | 'K') => :up
    :down | :char('j' | 'J') => :down
    :left | :char('h' | 'H') => :left
    :right | :char('l' | 'L') => :right
    else => none
  }
}

fn while_dragging(edit state: Editor, key: Key) {
  match key {
    :enter | :char(' ') => state.drop()
    :escape => state.cancel()
    :char('w') => state.rewrap_label()
    else => {}
  }
}

fn on_campus(edit state: Editor, key: Key) {
  match key {
    :char('b') => state.start_building()
    :char('w') => state.start_wing()
    :char('p') => state.start_path()
    :char('c') => state.start_crop()
    :char('m' | ' ') => state.start_moving()
    :char('r') => state.start_sizing()
    :char('f') => state.select_next_frame()
    :char('d') => state.toggle_entrance()
    :char('x') | :delete => state.remove()
    else => on_any_page(edit state, key)
  }
}

fn on_edition(edit state: Editor, edition: Size, key: Key) {
  match key {
    :char('p' | 'm' | ' ') => state.pick_up_label(edition)
    :char('x') | :delete => state.unpin(edition)
    :char('-') => state.change_scale(edition, 1)
    :char('+' | '=') => state.change_scale(edition, -1)
    :char('y') => state.toggle_star(edition)
    :char('g') => state.toggle_directory(edition)
    :char('>') => state.change_directory_columns(edition, 1)
    :char('<') => state.change_directory_columns(edition, -1)
    else => on_any_page(edit state, key)
  }
}

fn on_any_page(edit state: Editor, key: Key) {
  match key {
    :char(']') => state.select_next(1)
    :char('[') => state.select_next(-1)
    :char('n') => state.rename()
    :char('1') => state.set_importance(:major)
    :char('2') => state.set_importance(:normal)
    :char('3') => state.set_importance(:minor)
    :char('u') => state.undo()
    :char('U') => state.redo()
    :char('e') => state.wants_export = true  // Session.show writes the files.
    :char('?') => state.is_showing_help = true
    :char('q') => ui.quit()
    else => {}
  }
}
