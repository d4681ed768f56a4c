// Turning the page, going from place to place, and scrolling.
import ./fixtures { gym_and_lots }
import ./typing { gym, poster }
import ./window { after }

test "a campus opens at its top left corner, with the place there selected" {
  far_away = after("HHHHKK" + gym).state.campus.value
  window = after("", far_away)
  expect window.row(1) == "╔═══════╗" and window.screen.contains("-32,-8  Gym (normal)")
}

test "the map scrolls to follow the cursor" {
  expect not after(gym + "H".repeat(20)).screen.contains("╔")
  expect after(gym + "H".repeat(20) + "L".repeat(20)).screen.contains("╔═══════╗")
}

test "a jump brings a distant place into view whole" {
  var window = after(gym + "L".repeat(30))
  window.press("]")
  expect window.screen.contains("╔═══════╗") and window.screen.contains("╚═══════╝")
}

test "Tab goes through the editions, and back to where the cursor was" {
  expect after(gym + "\t").screen.contains("There are no editions yet.")
  expect after(poster + "\t").screen.contains("25×13  1 named, 0 in the key, 0 unplaced")
  expect after(poster + "\tjj" + each("\t", "\x1b[Z")).screen == after(poster).screen
}

test "brackets go from place to place, and f from frame to frame" {
  two = poster + "LbLJ\rArt\rL"
  expect after(two + "]").screen.contains("Art (normal)")
  expect after(two + each("]]", "[")).screen.contains("Gym (normal)")
  expect after(two + "f").screen.contains("-8,-4  The frame of Poster")
}

test "brackets go down the directory" {
  var window = after("\tg", gym_and_lots())
  for name in ["école", "Gym", "Lot 2", "Lot 10", "école"] {
    window.press("]")
    expect window.screen.contains("  {name} (normal)")
  }
}
