// The state of an editing session, and what each command does to it. It knows nothing of keys.
part deleting, editions, mouse, pages, pinning

import ./campus { Campus, ColumnCount, Edition, Importance, Pin, ground }
import ./changes { Change }
import ./geometry { Cell, Rect, Scale, covers }
import ./layout { lay_out }
import ./names
import ./rulers
import ./sheet { Sheet }
import ./versions

// A shape that follows the cursor until it's dropped.
pub type Drag =
  | building(anchor: Cell)
  | wing(id: Int, anchor: Cell)
  | path(start: Cell)
  | new_crop(anchor: Cell)
  | moving_place(id: Int, grabbed: Cell)
  | moving_crop(edition: Size, grabbed: Cell)
  | sizing_part(id: Int, index: Size, anchor: Cell)
  | sizing_crop(edition: Size, anchor: Cell)
  | label(HeldLabel)

// What the name that is being typed is for.
pub type Naming = new_place(Rect) | place(id: Int) | new_edition(Rect) | edition(Size)

pub type Notice = done(Text) | refused(Text)

pub type Editor {
  pub readonly campus: Frozen<Campus>,
  // Goes up with each change, undo and redo.
  pub readonly revision: Int = 0,
  // The edition that is on the screen, or none for the page where the campus is drawn.
  pub readonly edition: Size? = none,
  // The sheet that is on the screen, which is laid out again after each change.
  pub readonly page: Frozen<Sheet>,
  pub readonly cursor: Cell = Cell { x: 0, y: 0 },
  // The id of the highlighted place.
  pub readonly selected: Int? = none,
  pub readonly drag: Drag? = none,
  pub readonly naming: Naming? = none,
  pub typed_name: Text = "",
  pub notice: Notice? = none,
  pub is_showing_help: Bool = false,
  // Set by the export command. The session, which has the files, carries it out and clears this.
  pub wants_export: Bool = false,
  // Whether the user is being asked to confirm deleting the path under the cursor.
  pub readonly is_asking_about_path: Bool = false,
  // The edition whose frame f last went to. It lies on top of the others.
  raised_frame: Size? = none,
  press: Press? = none,
  past: List<Frozen<Campus>> = [],
  undone: List<Frozen<Campus>> = [],
  // The top left cell of the part that is on the screen.
  scroll: Cell = Cell { x: 0, y: 0 },
  // True from a jump of the cursor until the screen has caught up with it.
  has_jumped: Bool = false,
  // The cursor and the scroll to go back to from an edition.
  left_campus_at: (Cell, Cell) = (Cell { x: 0, y: 0 }, Cell { x: 0, y: 0 }),
}
  // The page is never out of date, and an edition's is laid out just as it is for an export.
  claim if @edition is some(index) {
    index < @campus.editions.size
      and identical(@page.value, lay_out(@campus.value, @campus.editions[index]))
  } else {
    identical(@page.value, lay_out(@campus.value, @campus.value.overview()))
  }
  // No change goes unnoticed by the code that saves.
  claim every pub method {
    @revision > old @revision or (@revision == old @revision and identical(@campus, old @campus))
  }
  // A command either keeps the campus that it found, for undo, or leaves the history as it was.
  claim every pub method except [undo, redo] {
    (identical(@past, old @past + [old @campus]) and @undone.is_empty())
      or identical((@past, @campus, @undone), (old @past, old @campus, old @undone))
  }

pub fn Editor.new(take drawn: Campus) -> Editor {
  page = page_for(drawn, none)
  start = drawn.bounds().top_left()
  var state = Editor { campus: Frozen.of(drawn), page, scroll: start }
  state.move_cursor(start)
  state
}

// Returns the campus as it would be after a change. If that's refused, the notice says why.
fn Editor.try_out(edit self, change: Change) -> Campus? {
  changes.apply(@campus.value, change) catch refusal {
    @refuse(match refusal {
      campus.Problem(problem) => problem.message()
      changes.BlockedPin(blocked) => blocked.message()
    })

    none
  }
}

// Makes a change, and ends the drag or the naming that led to it. If the change is refused, those
// go on, so that the user can correct them.
fn Editor.commit(edit self, change: Change) {
  changed = @try_out(change) else return
  @cancel()
  if changed == @campus.value { return }
  @past.push(@campus)
  @undone.clear()
  @set_campus(Frozen.of(changed))
}

fn Editor.set_campus(edit self, take version: Frozen<Campus>) {
  @revision += 1
  if version.editions.size != @campus.editions.size { @raised_frame = none }
  edition = if @edition is some(index) {
    versions.follow_edition(@campus.value, version.value, index)
  } else {
    none
  }

  is_edition_gone = edition is none and @edition is not none
  @load_page(version, edition)
  if is_edition_gone { return @return_to_campus() }

  // On an edition a change can move the selected label, and the selection goes along with it.
  still_selected = if @edition is none { none } else { @page.value.entry(@selected)?.id }
  @move_cursor(@cursor)
  @selected = still_selected else @selected
}

// Every version of the campus that undo and redo can reach, from the oldest to the newest.
spec fn Editor.timeline(self) -> [Frozen<Campus>] { @past + [@campus] + @undone.reversed() }

pub fn Editor.undo(edit self) {
  claim identical(@timeline(), (old self).timeline()) and @past.size == max(0, (old @past).size - 1)

  earlier = @past.pop() else return @refuse("There's nothing to undo.")
  @undone.push(@campus)
  @notice = :done("Undid a change to {versions.subject(@campus.value, earlier.value)}.")
  @set_campus(earlier)
}

pub fn Editor.redo(edit self) {
  claim identical(@timeline(), (old self).timeline())
    and @undone.size == max(0, (old @undone).size - 1)

  later = @undone.pop() else return @refuse("There's nothing to redo.")
  @past.push(@campus)
  @notice = :done("Redid a change to {versions.subject(@campus.value, later.value)}.")
  @set_campus(later)
}

pub fn Editor.has_dialog(self) -> Bool { @naming is not none or @is_showing_help }

pub fn Editor.refuse(edit self, take message: Text) { @notice = :refused(message) }

// These two return the id of the place that a command is about, or else say that there's none.
fn Editor.selected_place(edit self) -> Int? {
  if @selected is none { @refuse("Put the cursor on a building or its label first.") }
  @selected
}

fn Editor.building_under_cursor(edit self) -> Int? {
  id = @campus.value.place_at(@cursor)?.id
  if id is none { @refuse("Put the cursor on a building first.") }
  id
}

pub fn Editor.toggle_entrance(edit self) {
  if @building_under_cursor() is some(id) { @commit(:toggle_entrance(id, @cursor)) }
}

pub fn Editor.set_importance(edit self, importance: Importance) {
  if @selected_place() is some(id) { @commit(:set_importance(id, importance)) }
}

// Returns the positions of the editions, from the lowest frame to the one on top.
pub fn Editor.stacked_frames(self) -> List<Int> {
  List.filled_by(@campus.editions.size, index => index).sorted_by(index => index == @raised_frame)
}

fn Editor.top_frame_where(self, is_hit: fn(Rect) -> Bool) -> Size? {
  try @stacked_frames().last_where(index => is_hit(@campus.editions[index].crop))
}

// A command is about what is drawn on top: a frame's corner, then a place, and then a frame's edge.
pub fn Editor.frame_under_cursor(self) -> Size? {
  if @edition is not none { return none }
  cornered = @top_frame_where(crop => crop.has_corner(@cursor))
  if cornered is not none or @selected is not none { return cornered }
  @top_frame_where(crop => crop.has_on_edge(@cursor))
}

pub fn Editor.rename(edit self) {
  if @frame_under_cursor() is some(edition) {
    @ask_name(:edition(edition), @campus.editions[edition].name)
  } else if @selected_place() is some(id) {
    @ask_name(:place(id), @campus.value.place(id).name)
  }
}

pub fn Editor.cancel(edit self) {
  (@drag, @naming) = (none, none)
  if @edition is none { @move_cursor(@cursor) }
}

pub fn Editor.start_building(edit self) { @drag = :building(@cursor) }

pub fn Editor.start_path(edit self) { @drag = :path(@cursor) }

pub fn Editor.start_wing(edit self) {
  if @building_under_cursor() is some(id) { @drag = :wing(id, @cursor) }
}

pub fn Editor.start_crop(edit self) { @drag = :new_crop(@cursor) }

pub fn Editor.start_moving(edit self) {
  if @frame_under_cursor() is some(edition) {
    @drag = :moving_crop(edition, @cursor)
  } else if @building_under_cursor() is some(id) {
    @drag = :moving_place(id, @cursor)
  }
}

// Takes hold of the nearest corner.
pub fn Editor.start_sizing(edit self) {
  if @frame_under_cursor() is some(edition) {
    (corner, anchor) = @campus.editions[edition].crop.corners_from(@cursor)
    (@cursor, @drag) = (corner, :sizing_crop(edition, anchor))
  } else if @building_under_cursor() is some(id) {
    parts = @campus.value.place(id).footprint
    index =
      parts.find_last_where(part => part.has(@cursor)) else panic("the cursor is on the place")
    (corner, anchor) = parts[index].corners_from(@cursor)
    (@cursor, @drag) = (corner, :sizing_part(id, index, anchor))
  }
}

// Returns where a shape that was grabbed at this cell has been dragged to.
pub fn Editor.dragged(self, shape: Rect, grabbed: Cell) -> Rect {
  shape.moved(@cursor.x - grabbed.x, @cursor.y - grabbed.y)
}

pub fn Editor.drop(edit self) {
  drag = @drag else return
  match drag {
    :building(anchor) => {
      part = Rect.between(anchor, @cursor)
      if @try_out(:add_place("The new building", part)) is not none { @ask_name(:new_place(part)) }
    }
    :wing(id, anchor) => @commit(:add_wing(id, Rect.between(anchor, @cursor)))
    :path(start) => @commit(:add_path(start, @cursor))
    :label(held) => {
      pin = pin_for(@dragged(held.box, held.grabbed), @campus.editions[held.edition])
      @commit(:pin(held.edition, held.id, pin))
    }
    :new_crop(anchor) => @ask_name(:new_edition(Rect.between(anchor, @cursor)))
    :moving_place(id, grabbed) =>
      @commit(:move_place(id, @cursor.x - grabbed.x, @cursor.y - grabbed.y))
    :moving_crop(edition, grabbed) =>
      @commit(:set_crop(edition, @dragged(@campus.editions[edition].crop, grabbed)))
    :sizing_part(id, index, anchor) =>
      @commit(:resize_part(id, index, Rect.between(anchor, @cursor)))
    :sizing_crop(edition, anchor) => @commit(:set_crop(edition, Rect.between(anchor, @cursor)))
  }
}

fn Editor.ask_name(edit self, naming: Naming, current: Str = "") {
  (@naming, @typed_name) = (naming, "{current}")
}

pub fn Editor.submit_name(edit self) {
  name = names.tidy(@typed_name)
  naming = @naming else return
  @commit(match naming {
    :new_place(part) => :add_place(name, part)
    :place(id) => :rename_place(id, name)
    :new_edition(crop) => :add_edition(name, crop)
    :edition(edition) => :rename_edition(edition, name)
  })
}
