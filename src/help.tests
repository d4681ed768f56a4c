// The list of keys, as the screen shows it.
import ./typing { escape }
import ./window { after }

test "? lists the keys, and they wait until it's closed" {
  expect after("?").screen.contains("drag out a path")
  expect ["g             turn the grid", "> <           give the directory", "The mouse drags"].all(
    line => after("?").screen.contains(line)
  )
  expect after("?b" + escape).state.drag is none and after("?" + escape).screen == after("").screen
}

test "the whole list of keys fits on a screen of 80 by 24" {
  var window = after("?")
  window.resize(80, 24)
  window.press("")
  expect ["On every page", `y             put the "You are here" star`, "The mouse drags"].all(
    line => window.screen.contains(line)
  )
  expect window.screen.contains("? in the list marks a pinned label that is without a pointer")
}
