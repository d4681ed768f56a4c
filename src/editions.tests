// Setting an edition's scale and its directory, at the keyboard.
import ./typing { poster, poster_and_card }
import ./window { after }

test "each edition is labeled by itself, at its own scale" {
  both = poster + "HHKKnnasium\r" + "cLJ\rCard\r"
  expect after(both + "\t").screen.contains("1 named, 0 in the key")
  small = after(both + "\t\t-")
  expect small.screen.contains("Card 1:2") and small.screen.contains("1 Gymnasium")
  expect after(both + "\t+").screen.contains("The scales go from 1:1 to 1:4.")
}

test "g, > and < set one edition's directory, and are undone a step at a time" {
  var window = after(poster_and_card + "g>\t\t")
  steps = [(false, 2), (true, 2), (true, 3), (true, 4), (true, 3), (false, 3), (true, 3)]
  for index, key in ["", "g", ">", ">", "<", "g", "g"] {
    window.press(key)
    expect window.directories() == [(false, 2), steps[index]]
  }

  for step in reverse steps[..6] {
    window.press("u")
    expect window.directories() == [(false, 2), step]
  }
}

test "> and < are refused past 9 and 1, and while the directory is off" {
  (keys, refused, settings, message) = each(
    ("g>>>>>>>", ">", (true, 9), "A directory has from 1 to 9 columns."),
    ("g<", "<", (true, 1), "A directory has from 1 to 9 columns."),
    ("", ">", (false, 2), "The directory is off."),
    ("gg", "<", (false, 2), "The directory is off."),
  )
  var window = after(poster + "\t" + keys)
  expect window.directories() == [settings] and not window.screen.contains(message)
  window.press(refused)
  expect window.directories() == [settings] and window.screen.contains(message)
}
