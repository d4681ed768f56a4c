import ./fixtures { bare_page_of, building, campus_of, rect, west_and_east, with_pin, with_star }

fn two_halls(crop: Rect, scale: geometry.Scale = 1) -> Sheet {
  east = building("East", rect(20, 2, 8, 4))
  drawn = campus_of([building("West", rect(-4, 2, 8, 4), doors: [(-1, 5)]), east], crop, scale)
  bare_page_of(drawn)
}

test "one cell in the crop is enough to be on the sheet" {
  expect two_halls(rect(3, 5, 18, 1)).entries.map(entry => entry.name) == ["West", "East"]
  expect two_halls(rect(4, 0, 16, 9)).entries.is_empty()
}

test "a scale shrinks the frame, the footprints and the entrances alike" {
  small = two_halls(rect(-6, 0, 36, 10), 2)
  expect small.frame == rect(-3, 0, 18, 5) and small.entries[0].footprint == [rect(-2, 1, 4, 2)]
  expect small.entrances == [Cell { x: -1, y: 2 }]
}

test "a label is refused on another label, on an entrance, over the edge or with a used number" {
  var page = two_halls(rect(-6, 0, 36, 10))
  expect page.put(0, Label { box: rect(5, 3, 1, 1), number: 1 })
  expect not page.put(1, Label {
    box: each(rect(5, 3, 4, 1), rect(-4, 5, 4, 1), rect(27, 0, 4, 1)),
  })

  expect not page.put(1, Label { box: rect(21, 3, 1, 1), number: 1 })
  expect page.key() == [(1, "West")] and page.unplaced().map(entry => entry.name) == ["East"]

  expect page.put(1, Label { box: rect(26, 0, 4, 1) })
  expect page.key() == [(1, "West")] and page.unplaced().is_empty()
}

test "a label is refused on the star, which doesn't part two names even on a path" {
  var drawn = with_star(west_and_east(), 4, 0)
  drawn.paths.push(rect(0, 0, 30, 1))
  var page = bare_page_of(drawn)
  expect not page.put(0, Label { box: rect(each(1, 4), 0, 4, 1) })
  expect page.put(0, Label { box: rect(0, 0, 4, 1) })
  expect page.put(1, Label { box: rect(5, 0, 4, 1) }) and not page.are_names_apart()
}

test "a label is refused if its box is too small for its name or its number" {
  var page = two_halls(rect(-6, 0, 36, 10))
  expect not page.put(
    0,
    each(
      Label { box: rect(5, 3, 3, 1) },
      Label { box: rect(5, 3, 3, 2) },
      Label { box: rect(5, 3, 1, 1), number: 10 },
    ),
  )

  expect page.put(0, Label { box: rect(5, 3, 4, 1) })
  expect page.put(1, Label { box: rect(5, 5, 2, 1), number: 10 })
}

test "a pinned place takes no label but its name at its pin, and none if its pin is blocked" {
  drawn = with_pin(west_and_east(), 1, 0, 0)
  var page = bare_page_of(drawn)
  expect not page.put(
    0,
    each(Label { box: rect(1, 0, 4, 1) }, Label { box: rect(0, 0, 4, 1), number: 1 }),
  )
  expect page.put(0, Label { box: rect(0, 0, 4, 1) })

  page = bare_page_of(with_pin(drawn, 2, 3, 0))
  expect not page.put(0, Label { box: rect(0, 0, 4, 1) })
}
