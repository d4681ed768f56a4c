// Dragging with the mouse, and the drags that must do nothing.
import random
import ./typing {
  click, commands, gym, mouse_drag, mouse_move, mouse_press, mouse_release, pinned, poster,
}
import ./window { after }

test "the mouse draws a building, and moves it" {
  drawn = mouse_drag((2, 2), (10, 4)) + "Gym\r"
  expect after(drawn).state.campus.places[0].footprint
    == [Rect { left: 2, top: 1, right: 10, bottom: 3 }]
  expect after(drawn + mouse_drag((3, 3), (4, 5))).state.campus.places[0].footprint[0].top == 3
}

test "the mouse moves a frame by its edge, and resizes it by its corner" {
  card = "cLLJJ\rCard\r"
  expect after(card + mouse_drag((16, 3), (18, 4))).crop()
    == Rect { left: 2, top: 1, right: 18, bottom: 9 }
  expect after(card + mouse_drag((16, 9), (18, 10))).crop()
    == Rect { left: 0, top: 0, right: 18, bottom: 9 }
}

test "the mouse pins a label, and does nothing on open ground" {
  expect after(poster + "\t" + mouse_drag((12, 7), (12, 3))).row(3) == after(pinned).row(3)
  expect after(poster + "\t" + mouse_drag((1, 1), (12, 7))).state.campus.editions[0].pins.is_empty()
}

test "a drag that begins on the tabs, the list or the dots moves nothing" {
  (clicked, from) = each(
    (gym + click((2, 2)), (20, 0)),
    (poster + "\t" + click((12, 7)), (75, 3)),
    (gym + "cHK\rCard\r\t", (4, 15)),
  )
  expect after(clicked + mouse_drag(from, (3, 2))).state.campus.value
    == after(clicked).state.campus.value
}

test "a drag doesn't move a building behind a dialog" {
  rest_of_drag = mouse_move((19, 3)) + mouse_release((19, 3))
  window = after(gym + mouse_press((2, 2)) + each("n", "?") + rest_of_drag)
  expect window.state.campus.value == after(gym).state.campus.value
}

test "after any commands, the mouse acts only from a press on the map, and not behind a dialog" (
  seed: u32,
) {
  var rng = random.new(seed), window = after(pinned)
  for _ in 0..20 {
    window.press(commands[rng.below(commands.size)])
    to = (rng.below(30), 1 + rng.below(14))
    was = window.work()
    if window.state.has_dialog() {
      // The button may still be down from before the dialog opened.
      window.press(mouse_move(to) + mouse_release(to))
      expect window.work() == was
      continue
    }

    // The tabs and the status line, and on an edition the list and the dots.
    var off_the_map: List<(Int, Int)> = [(to.0, 0), (to.0, 22)]
    if window.state.edition is not none {
      off_the_map.push((75, to.1))
      if window.state.page.directory is not none { off_the_map.extend([(to.0, 1), (1, to.1)]) }
      if window.state.page.frame.height() + window.state.margins().1 < 20 {
        off_the_map.push((to.0, 20))
      }
    }

    window.press(mouse_drag(off_the_map[rng.below(off_the_map.size)], to))
    expect window.work() == was
    window.press(["", click(to), mouse_press(to) + "?"][rng.below(3)])
  }
}
