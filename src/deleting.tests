// The question that comes before deleting a path that a label hides.
import ./fixtures { chapel_on_path }
import ./typing { click, commands, escape, mouse_move, mouse_press, wheel_down, wheel_up }
import ./window { after }

const to_label = "JLL"
const question = "A path is under this label. Press x again to delete the path."

// Ctrl-A, Ctrl-L, F1, a paste, the wheel, and clicks on the label, on the tabs and with the right
// button.
fn other_input() -> List<Text> {
  ["\x01", "\x0c", "\x1bOP", "\x1b[200~x\x1b[201~", wheel_down + wheel_up]
    + [click((16, 5)), click((40, 0)), "\x1b[<2;17;6M\x1b[<2;17;6m"]
}

test "x asks before it deletes a path that is under a label" {
  drawn = chapel_on_path()
  x = each("x", "\x1b[3~")
  var window = after(to_label, drawn)
  expect window.screen.contains("░Chapel░") and window.screen.contains("16,4  Chapel (normal)")
  for keys in [x, escape + x] {
    window.press(keys)
    expect window.screen.contains(question) and window.state.campus.value == drawn
  }

  window.press(x)
  expect window.state.campus.value == Campus { ..drawn, paths: drawn.paths[1..] }
  expect not window.screen.contains(question)
  window.press("u")
  expect window.state.campus.value == drawn
}

test "x doesn't ask about a path that is in sight, or on a label with no path under it" {
  expect after("Jllx", chapel_on_path()).state.campus.paths.size == 2

  var window = after("bll\rChapel\rlll")
  expect window.screen.contains("5,0  Chapel (normal)")
  window.press("x")
  expect window.screen.contains("There's nothing here to delete.")
}

test "after anything but x, it's as if the question about a path hadn't been asked" {
  keys =
    each(commands.filter(keys => keys != "x" and not keys.starts_with("\x1b[<")) + other_input())
  var asked = after(to_label + "x", chapel_on_path()), plain = after(to_label, chapel_on_path())
  for typed in [keys, "x"] {
    asked.press(typed)
    plain.press(typed)
    expect asked.screen == plain.screen and asked.work() == plain.work()
  }
}

test "a drag of the mouse drops the question about a path only if it moves the cursor" {
  (press, stands) = each((mouse_press((16, 5)), false), (mouse_press((40, 0)), true))
  var window = after(to_label + press + "x", chapel_on_path())
  expect window.screen.contains(question)
  window.press(mouse_move((17, 5)))
  expect window.screen.contains(question) == stands
}
