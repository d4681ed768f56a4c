// Undo and redo.
import random
import ./fixtures { example, gym_and_lots, rect, with_pin }
import ./generated { Seed }
import ./typing { escape, gym, poster }
import ./window { after }

// An edition is known here by its crop's left edge, which is its own and never changes.
type Subject = place(id: Int) | path | edition(left: Int)

fn Subject.name_in(self, drawn: Campus) -> Text? {
  match self {
    :place(id) => drawn.places.first_where(place => place.id == id)?.name
    :path => "a path"
    :edition(left) => drawn.editions.first_where(edition => edition.crop.left == left)?.name
  }
}

// Returns a change of each kind that can be made, and what it's about.
fn possible_changes(drawn: Campus, step: Int, edit rng: random.Rng) -> List<(Change, Subject)> {
  cell = Cell { x: rng.below(12), y: rng.below(10) }
  var found: List<(Change, Subject)> = [
    (:add_place("Hall {step}", rect(4 * step, 20, 2, 2)), :place(drawn.unused_id())),
    (:add_path(cell, cell.moved(5, rng.below(2))), :path),
    (:add_edition("Sign {step}", rect(-step, 0, 90, 30)), :edition(-step)),
  ]
  if not drawn.paths.is_empty() { found.push((:remove_path(0), :path)) }

  place = rng.choice(drawn.places) else return found
  (id, part) = (place.id, place.footprint[0])
  to_place: List<Change> = [
    :add_wing(id, part.moved(0, 1)),
    :rename_place(id, "Lab {step}"),
    :set_importance(id, :major),
    :toggle_entrance(id, part.top_left()),
    :move_place(id, 0, 1),
    :resize_part(id, 0, part.grown(0, 1)),
    :remove_place(id),
  ]
  for change in to_place { found.push((change, :place(id))) }

  if drawn.editions.is_empty() { return found }
  index = rng.below(drawn.editions.size)
  crop = drawn.editions[index].crop
  to_edition: List<Change> = [
    :rename_edition(index, "Flyer {step}"),
    :set_crop(index, crop.grown(0, 1)),
    :set_scale(index, 2),
    :toggle_directory(index),
    :set_directory_columns(index, 3),
    :set_star(index, cell),
    :remove_edition(index),
    :pin(index, id, Pin { at: cell }),
    :unpin(index, id),
  ]
  for change in to_edition { found.push((change, :edition(crop.left))) }
  found
}

fn Editor.shown(self) -> Subject? { :edition(@campus.editions[try @edition].crop.left) }

fn check_step(was: Editor, now: Editor, verb: Str, subject: Subject) {
  name = subject.name_in(now.campus.value) else subject.name_in(was.campus.value)
  expect now.notice == :done("{verb} a change to {name else panic("it's in one of them")}.")

  is_kept = was.shown() is some(edition) and edition.name_in(now.campus.value) is not none
  expect now.shown() == if is_kept { was.shown() } else { none }
  if is_kept { expect now.cursor == now.page.frame.nearest(was.cursor) }
}

test "any undo or redo says what it was about, and keeps the page's edition unless that's gone" (
  seed: Seed,
) {
  var drawn = with_pin(gym_and_lots(), 1, 0, 0)
  drawn.editions.push(Edition { ..drawn.editions[0], name: "Poster", crop: rect(-99, 0, 150, 30) })
  var state = Editor.new(drawn), rng = random.new(u64(seed))
  var past = List<Subject>(), undone = List<Subject>()
  for step in 1..=60 {
    was = copy state
    match rng.below(7) {
      0 => state.turn_page(1)
      1 | 2 => {
        subject = past.pop() else continue
        undone.push(subject)
        state.undo()
        check_step(was, state, "Undid", subject)
      }
      3 => {
        subject = undone.pop() else continue
        past.push(subject)
        state.redo()
        check_step(was, state, "Redid", subject)
      }
      else => {
        choices = possible_changes(state.campus.value, step, edit rng)
        (change, subject) = choices[rng.below(choices.size)]
        state.commit(change)
        if state.revision == was.revision { continue }
        past.push(subject)
        undone.clear()
      }
    }
  }
}

test "a deleted building comes back with undo, and goes again with redo" {
  expect after(gym + "x").state.campus.places.is_empty()
  expect after(gym + "xu").state.campus.value == after(gym).state.campus.value
  expect after(gym + "xuU").state.campus.places.is_empty()
  expect after(gym + "xu1U").screen.contains("There's nothing to redo.")
}

test "a command that changes nothing takes no step of undo, and keeps redo" {
  expect after(gym + "m\ru").state.campus.places.is_empty()
  expect after(gym + "1u2U" + escape).screen.contains("Gym (major)")
}

test "undoing the edition that is on the screen goes back to the campus" {
  expect after(poster + "\tu").state.edition is none
}

test "the page stays on its edition when undo brings back an earlier one, or redo deletes it" {
  var window = after("x\tu", example())
  expect window.page_name() == "Visitor Card"
    and window.screen.contains("Undid a change to Poster.")
  window.press("-")
  expect window.screen.contains("Poster 1:1  Visitor Card 1:3")

  window = after("x\tuU", example())
  expect window.page_name() == "Visitor Card"
    and window.screen.contains("Redid a change to Poster.")
}

test "undo and redo say what they were about" {
  (keys, page, message) = each(
    ("\ty\tu", "Visitor Card", "Undid a change to Poster."),
    ("LLLLLJn\x15Zed\ru", "Campus", "Undid a change to Old Main."),
    ("LLLLLJn\x15Zed\ruU", "Campus", "Redid a change to Zed."),
    ("pL\ru", "Campus", "Undid a change to a path."),
    ("cLJ\rSign\r\t\t\tu", "Campus", "Undid a change to Sign."),
  )
  window = after(keys, example())
  expect (window.page_name() else "Campus") == page and window.screen.contains(message)
}
