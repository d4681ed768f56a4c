// Drawing crop frames at the keyboard, and which of them a command is about.
import ./campus { Campus, Edition }
import ./fixtures { rect }
import ./generated { Small }
import ./geometry { Rect }
import ./typing { escape, gym, poster, poster_and_card }
import ./window { after }

// The corners are on so coarse a grid that most of these frames have one in common, or all four.
fn frames_from(picks: [u8]) -> List<Edition> {
  List.filled_by(picks.size, index => {
    pick = Int(picks[index])
    (width, height) = (1 + pick / 4 % 3 * 12, 1 + pick / 12 % 3 * 4)
    Edition { name: "No {index}", crop: rect(pick % 2 * 12, pick / 2 % 2 * 4, width, height) }
  })
}

test "a crop frame is dragged out, moved and resized" {
  expect after(poster).screen.contains("+╌ Poster ╌")
  expect after(poster).crop() == Rect { left: -8, top: -4, right: 16, bottom: 8 }
  expect after(poster + "mlj\r").crop() == Rect { left: -7, top: -3, right: 17, bottom: 9 }
  expect after(poster + "hhrlj\r").crop() == Rect { left: -8, top: -4, right: 17, bottom: 9 }
  expect after(poster + "mlj" + escape).crop() == after(poster).crop()
}

test "a frame is renamed and deleted" {
  expect after(poster + "n 27\r").screen.contains("The frame of Poster 27")
  expect after(poster + "x").state.campus.editions.is_empty()
}

test "two editions can't share a file" {
  expect after(poster + "lcl\rposter!\r").screen
    .contains("Poster and poster! would be exported to one file.")
}

test "a command on the second frame changes that edition, and not the first" {
  [first, card] = after(poster_and_card).state.campus.editions else panic("there are two")
  (keys, changed) = each(
    ("ml\r", Edition { ..card, crop: card.crop.moved(1, 0) }),
    ("rl\r", Edition { ..card, crop: Rect { ..card.crop, right: 25 } }),
    ("ns\r", Edition { ..card, name: "Cards" }),
    ("\t\t-", Edition { ..card, scale: 2 }),
  )
  expect after(poster_and_card + keys).state.campus.editions == [first, changed]
  expect after(poster_and_card + "x").state.campus.editions == [first]
}

test "a frame's edge goes under a building, and its corner over one" {
  crossed = gym + "hhcLJ\rCard\rf"
  expect after(crossed).screen.contains("╚═════+═╝")
    and after(crossed + "x").state.campus.editions.is_empty()
  expect after(crossed + "lx").state.campus.places.is_empty()
}

test "f gets to each frame, even if a card has the same crop as the poster" {
  crops = poster + "LLcLJ\rNorth\r" + "fcLLLJJJ\rCard\rl"
  expect after(crops).state.campus.editions[2].crop == after(crops).crop()

  (keys, name) = each(("f", "Poster"), ("ff", "North"), ("fff", "Card"), ("ffff", "Poster"))
  expect after(crops + keys).screen.contains("The frame of {name}")
}

test "f goes through all the frames, and a command is then about the one that it came to" (
  picks: [u8; 4],
  extra_presses: Small,
) {
  frames = frames_from(picks)
  var window = after("Hf" + "f".repeat(extra_presses), Campus { editions: frames })
  index = extra_presses % frames.size
  frame = frames[index]
  expect window.screen.contains("The frame of {frame.name}")
  expect frame.crop.width() == 1 or window.screen.contains(" {frame.name} ╌")

  var expected = copy frames
  for (keys, changed) in [
    ("ns\r", Edition { ..frame, name: "{frame.name}s" }),
    ("mL\r", Edition { ..frame, name: "{frame.name}s", crop: frame.crop.moved(8, 0) }),
    ("mH\r", Edition { ..frame, name: "{frame.name}s" }),
  ] {
    window.press(keys)
    expected[index] = changed
    expect window.state.campus.editions == expected
  }

  window.press("x")
  _ = expected.remove(index)
  expect window.state.campus.editions == expected
}
