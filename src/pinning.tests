// Dragging labels and pinning them, at the keyboard.
import ./fixtures { building, campus_of, rect }
import ./typing { pinned, poster, poster_and_card }
import ./window { after }

test "a label is dragged and pinned, gets a pointer, and is let go again" {
  window = after(pinned)
  expect [window.row(3), window.row(4), window.row(5)]
    == ["           Gym", "            │", "        ╔═══╧═══╗"]
  expect window.screen.contains("Gym (normal, pinned)") and window.screen.contains("* Gym")
  expect after(pinned + "x").screen.contains("║  Gym  ║")
  expect after(pinned + "xx").screen.contains("That label isn't pinned.")
}

test "a pinned label stays put when its building moves, and only on its own edition" {
  window = after(pinned + "\t]mHjj\r\t")
  expect window.row(3) == after(pinned).row(3) and window.row(8) == "║       ╟──┘"
  expect after(pinned + "\t").screen.contains("║  Gym  ║")
}

test "a held label can be wrapped" {
  window = after(pinned + "n Hall\rpw\r")
  expect [window.row(3), window.row(4)] == ["           Gym", "           Hall"]
}

test "a label that has just been wrapped can be dragged to the edge of the map" {
  drawn = campus_of([building("School of Fine Art", rect(0, 0, 22, 3))], rect(0, 0, 30, 10))
  expect after("\t]pwwJLLLL\r", drawn).state.page.entries[0].pin == rect(23, 5, 7, 3)
}

test "a label can't be pinned on an entrance or over the edge" {
  expect after(poster + "]jjd\t]pjj\r").screen
    .contains("the pinned label of Gym would run into an entrance.")
  expect after(poster + "\t]pLLL\r").screen.contains("would run into the edge of the crop.")
}

test "a change that would hide a pinned label is refused" {
  expect after(pinned + "nnasium and Pool\r").screen.contains("On Poster, the pinned label of Gym")
  expect after(pinned + "\tfmJ\r").screen.contains("would run into the edge of the crop.")
}

test "a label is unpinned on one edition, and stays pinned on the other" {
  editions = after(poster_and_card + "\t]pK\r\t]pJ\rx").state.campus.editions
  expect editions.map(edition => edition.pins.keys()) == [[1], []]
}

test "a label is pinned just where it's dropped, at any scale and on either side of 0,0" {
  (smaller, drag) = (each("", "-", "--", "---"), each("hhhkk", "llj"))
  var window = after(poster_and_card + "\t\t" + smaller + "]p" + drag)
  some(:label(held)) = window.state.drag else panic("no label is held")
  dropped = window.state.dragged(held.box, held.grabbed)
  window.press("\r")
  expect window.state.drag is none and window.state.page.entries[0].pin == dropped
}

test "a card can be made larger again after a label is pinned in its top row" {
  drawn = campus_of([building("Gym", rect(9, 12, 21, 9))], rect(2, 2, 40, 28), 3)
  window = after("\t]pKk\r+", drawn)
  expect window.screen.contains("Card 1:2") and window.row(1).contains("Gym")
}

test "a place that has only a number is pinned by its whole name, from the cursor" {
  places = [
    building("Chapel", rect(5, 0, 3, 3)),
    building("Gym", rect(8, 0, 5, 3)),
    building("Art", rect(0, 0, 5, 3)),
  ]
  var window = after("\t[", campus_of(places, rect(0, 0, 13, 3)))
  expect window.screen.contains("║Art║║1║║Gym║") and window.screen.contains("Chapel (normal)")
  window.press("p")
  expect window.state.drag is some(:label(held)) and held.box == rect(6, 1, 6, 1)
  window.press("j\r")
  expect window.state.page.entries[0].label?.box == rect(6, 2, 6, 1)
  expect window.screen.contains("╚═══╝╚Chapel╝") and window.screen.contains("3 named, 0 in the key")
}
