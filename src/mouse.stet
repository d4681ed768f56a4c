// What the mouse does on the map. All of it can be done with keys too.
part of editor

// A press of the button on the map. Without one, a drag or a release does nothing.
type Press = may_grab | holding

// The column and row are counted from the map's top left corner on the screen.
pub fn Editor.press_at(edit self, column: Int, row: Int) {
  cell = @scroll.moved(column, row)
  if column < 0 or row < 0 or not @bounds().has(cell) { return @forget_press() }
  @notice = none
  @move_cursor(cell)
  @press = if @drag is none { :may_grab } else { :holding }
}

pub fn Editor.forget_press(edit self) { @press = none }

pub fn Editor.is_pressed_on_map(self) -> Bool { @press is not none }

pub fn Editor.drag_to(edit self, column: Int, row: Int) {
  press = @press else return
  if press is :may_grab and @drag is none { @grab() }
  @press = :holding
  @move_cursor(@scroll.moved(column, row))
}

pub fn Editor.release(edit self) {
  if @press.take() is not none { @drop() }
}

fn Editor.grab(edit self) {
  if @edition is some(edition) {
    if @selected is not none { @pick_up_label(edition) }
  } else if @frame_under_cursor() is some(edition) {
    if @campus.editions[edition].crop.has_corner(@cursor) {
      @start_sizing()
    } else {
      @start_moving()
    }
  } else if @campus.value.place_at(@cursor) is not none {
    @start_moving()
  } else {
    @start_building()
  }
}
