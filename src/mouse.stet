// What the mouse does on the map. All of it can be done with keys too.
part of editor

// The column and row are counted from the map's top left corner on the screen.
pub fn Editor.press_at(edit self, column: Int, row: Int) {
  @notice = none
  @move_cursor(@scroll.moved(column, row))
  @may_grab = @drag is none
}

pub fn Editor.drag_to(edit self, column: Int, row: Int) {
  if replace(edit @may_grab, false) and @drag is none { @grab() }
  @move_cursor(@scroll.moved(column, row))
}

fn Editor.grab(edit self) {
  if @edition is some(edition) {
    if @selected is not none { @pick_up_label(edition) }
  } else if @frame_under_cursor() is some(edition) {
    if @campus.editions[edition].crop.has_corner(@cursor) {
      @start_sizing()
    } else {
      @start_moving()
    }
  } else if @campus.value.place_at(@cursor) is not none {
    @start_moving()
  } else {
    @start_building()
  }
}
