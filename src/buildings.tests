// Drawing buildings, their wings and entrances, and paths, at the keyboard.
import ./typing { escape, gym }
import ./window { after }

test "a building is dragged out and named" {
  window = after(gym)
  expect window.screen.contains("╔═══════╗") and window.screen.contains("║  Gym  ║")
  expect window.state.campus.places.map(place => place.name) == ["Gym"]
}

test "Esc cancels a building, before or while it's named" {
  window = after(each("bLJ", "bLJ\rGym") + escape)
  expect window.state.campus.places.is_empty() and not window.screen.contains("╔")
}

test "a building needs a name, and ground of its own" {
  expect after("bLJ\r  \r").screen.contains("A name needs some text")
  expect after(gym + "bl\r").screen
    .contains("Gym and The new building can't stand on the same ground.")
}

test "a place is renamed, and given an importance" {
  expect after(gym + "nnasium\r1").screen.contains("Gymnasium (major)")
  expect after(gym + "3").screen.contains("Gym (minor)")
  expect after(gym + "32").screen.contains("Gym (normal)")
  expect after(gym + "L1").screen.contains("Put the cursor on a building or its label first.")
}

test "an entrance goes on a wall, and points inward" {
  expect after(gym + "hhd").screen.contains("╚═════▲═╝")
  expect after(gym + "hhd" + each("d", "x")).screen.contains("╚═══════╝")
  expect after(gym + "hkd").screen.contains("Each entrance of Gym has to be on its wall.")
}

test "entrances go along when a building is moved or resized" {
  expect after(gym + "hhdmlj\r").screen.lines()[6] == " ╚═════▲═╝"
  expect after(gym + "hhdrlj\r").screen.lines()[6] == "╚═════▲══╝"
}

test "a wing joins its building, but can't wall up an entrance" {
  expect after(gym + "wkkL\r").screen.contains("╚═══════════════╝")
  expect after(gym + "kdjwkkL\r").screen.contains("Each entrance of Gym has to be on its wall.")
}

test "a wing can't be cut off from its building" {
  expect after(gym + "wkkL\rHrll\r").screen.contains("All the parts of Gym have to touch.")
}

test "a path bends once, and each run is deleted by itself" {
  expect after("pLjj\r").screen.lines()[1..4] == ["░░░░░░░░░", "        ░", "        ░"]
  expect after("pLjj\rx").screen.lines()[1..3] == ["░░░░░░░░░", ""]
}
