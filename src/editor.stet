// The state of an editing session, and what each command does to it. It knows nothing of keys.
import ./campus { Campus, ground }
import ./changes { Change }
import ./geometry { Cell, Rect }
import ./names

// A shape that follows the cursor until it's dropped.
pub type Drag = building(anchor: Cell)

// What the name that is being typed is for.
pub type Naming = new_place(Rect)

pub type Notice = done(Text) | refused(Text)

pub type Editor {
  pub readonly campus: Frozen<Campus>,
  pub readonly cursor: Cell = Cell { x: 0, y: 0 },
  pub readonly drag: Drag? = none,
  pub readonly naming: Naming? = none,
  pub typed_name: Text = "",
  pub notice: Notice? = none,
  // The top left cell of the part that is on the screen.
  scroll: Cell = Cell { x: 0, y: 0 },
}

pub fn Editor.new(take drawn: Campus) -> Editor { Editor { campus: Frozen.of(drawn) } }

pub fn Editor.move_cursor(edit self, to: Cell) { @cursor = ground.nearest(to) }

// Scrolls as little as it takes to show the cursor, and returns the cells that are then in view.
pub fn Editor.scroll_to_cursor(edit self, columns: Int, rows: Int) -> Rect {
  @scroll = Rect.between(@cursor.moved(1 - columns, 1 - rows), @cursor).nearest(@scroll)
  Rect.at(@scroll, columns, rows)
}

// Returns the campus as it would be after a change. If that's refused, the notice says why.
fn Editor.try_out(edit self, change: Change) -> Campus? {
  changes.apply(@campus.value, change) catch problem {
    @notice = :refused(problem.message())
    none
  }
}

// Makes a change, and ends the drag or the naming that led to it. If the change is refused, those
// go on, so that the user can correct them.
fn Editor.commit(edit self, change: Change) {
  changed = @try_out(change) else return
  @campus = Frozen.of(changed)
  @cancel()
}

pub fn Editor.cancel(edit self) { (@drag, @naming) = (none, none) }

pub fn Editor.start_building(edit self) { @drag = :building(@cursor) }

pub fn Editor.drop(edit self) {
  drag = @drag else return
  match drag {
    :building(anchor) => {
      part = Rect.between(anchor, @cursor)
      if @try_out(:add_place("The new building", part)) is not none { @ask_name(:new_place(part)) }
    }
  }
}

fn Editor.ask_name(edit self, naming: Naming, current: Str = "") {
  (@naming, @typed_name) = (naming, "{current}")
}

pub fn Editor.submit_name(edit self) {
  name = names.tidy(@typed_name)
  naming = @naming else return
  @commit(match naming {
    :new_place(part) => :add_place(name, part)
  })
}
