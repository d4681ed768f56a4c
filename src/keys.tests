// What keys do on every page, and in any order.
import random
import ./campus { Campus }
import ./fixtures { gym_at_half_size, rect }
import ./geometry { Cell }
import ./layout
import ./typing { commands, escape, pinned, wheel_down, wheel_up }
import ./window { after }

type ScreenSide = Int where 0 <= it <= 100

test "on an empty campus, a command says what it lacks" {
  (key, message) = each(
    ("u", "There's nothing to undo."),
    ("]", "There are no places here."),
    ("f", "There are no crop frames yet. Press c to drag one."),
  )
  expect after(key).screen.contains(message)
}

test "d, w, m and r need a building under the cursor" {
  expect after(each("d", "w", "m", "r")).screen.contains("Put the cursor on a building first.")
}

test "Space picks up and drops, = is +, and m picks up a label" {
  var window = after("lj j ", gym_at_half_size())
  expect window.state.campus.places[0].footprint == [rect(0, 1, 7, 3)]
  window.press("\t=")
  expect window.screen.contains("Card 1:1")
  for (keys, x) in [("]mjjj\r", 2), (" l ", 3)] {
    window.press(keys)
    expect window.state.campus.editions[0].pins.get(1)?.at == Cell { x, y: 5 }
  }
}

test "the arrows move the cursor, and further with Shift, as the wheel does" {
  (shift_right, shift_down, left) = ("\x1b[1;2C", "\x1b[1;2B", "\x1b[D")
  var window = after("", gym_at_half_size())
  for (keys, x, y) in [
    ("", 0, 0),
    (shift_right, 8, 0),
    (shift_down, 8, 4),
    (wheel_down, 8, 8),
    (wheel_up, 8, 4),
    (left, 7, 4),
  ] {
    window.press(keys)
    expect window.state.cursor == Cell { x, y }
  }
}

test "after any commands the page is up to date, and undo goes back to the start" (
  seed: u32,
  columns: ScreenSide,
  rows: ScreenSide,
) {
  var rng = random.new(seed), window = after(pinned)
  window.resize(columns, rows)
  for _ in 0..40 {
    window.press(commands[rng.below(commands.size)])
    drawn = window.state.campus.value
    drawn.validate()
    edition = if window.state.edition is some(index) {
      drawn.editions[index]
    } else {
      drawn.overview()
    }

    page = layout.lay_out(drawn, edition)
    expect window.state.page.entries == page.entries and window.state.page.star == page.star
  }

  window.press(escape + escape + "u".repeat(window.state.revision))
  expect window.state.campus.value == Campus {}
}
