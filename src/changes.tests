import ./fixtures { building, campus_of, page_of, rect, with_pin }

fn pin_at(id: Int, x: Int, y: Int) -> Change { :pin(0, id, Pin { at: Cell { x, y } }) }

// Art is pinned at 0,0, and Gym at 10,0.
fn pinned_pair() -> Campus {
  halls = [building("Art", rect(0, 4, 6, 3)), building("Gym", rect(20, 4, 6, 3))]
  apply(apply(campus_of(halls, rect(0, 0, 30, 10)), pin_at(1, 0, 0)), pin_at(2, 10, 0))
}

fn boxes(drawn: Campus) -> List<Rect?> { page_of(drawn).entries.map(entry => entry.label?.box) }

// Art is pinned at 0,0 on Card, at 0,1 on Flyer, and at 0,2 on Poster.
fn three_editions() -> Campus {
  var drawn = pinned_pair()
  for index, name in ["Flyer", "Poster"] {
    drawn = apply(drawn, :add_edition(name, rect(0, 0, 30, 10)))
    drawn = apply(drawn, :pin(index + 1, 1, Pin { at: Cell { x: 0, y: index + 1 } }))
  }

  drawn
}

// Hall stands on 0,0 to 6,4.
fn hall_with(doors: [(Int, Int)]) -> Campus {
  campus_of([building("Hall", rect(0, 0, 7, 5), doors: doors)], rect(0, 0, 30, 10))
}

fn doors_of(drawn: Campus) -> List<(Int, Int)> {
  drawn.places[0].entrances.map(cell => (cell.x, cell.y))
}

test "a pin can't be made to overlap another, by a drag, a longer name or a smaller scale" {
  change = each(pin_at(1, 8, 0), :rename_place(1, "Art Gallery"), :set_scale(0, 4))
  expect apply(pinned_pair(), change) fails BlockedPin { obstacle: :other_pin("Gym"), .. }
}

test "an entrance can't be moved under a pin" {
  with_door = apply(pinned_pair(), :toggle_entrance(2, Cell { x: 21, y: 4 }))
  expect apply(with_door, :move_place(2, -10, -4)) fails BlockedPin { obstacle: :entrance, .. }
}

test "a pin isn't refused for the entrance of a building that isn't on the map" {
  halls = [building("Art", rect(-4, 0, 5, 3), doors: [(0, 0)]), building("Gym", rect(20, 4, 6, 3))]
  drawn = campus_of(halls, rect(1, 0, 30, 10), 2)
  expect boxes(apply(drawn, pin_at(2, 1, 0))) == [rect(0, 0, 3, 1)]
}

test "a pin stays on the same ground at another scale" {
  expect boxes(apply(pinned_pair(), :set_scale(0, 2))) == [rect(0, 0, 3, 1), rect(5, 0, 3, 1)]
}

test "a pin waits while its place is out of the crop, and is reported if it can't come back" {
  without_gym = apply(pinned_pair(), :set_crop(0, rect(0, 0, 8, 10)))
  expect boxes(apply(without_gym, :set_crop(0, rect(0, 0, 30, 10)))) == boxes(pinned_pair())

  without_art = apply(pinned_pair(), :set_crop(0, rect(8, 0, 22, 10)))
  expect boxes(apply(without_art, :set_crop(0, rect(2, 0, 28, 10)))) == [none, rect(10, 0, 3, 1)]
}

test "a place can't come back into the crop while its pin is under one that is shown" {
  without_gym = apply(pinned_pair(), :set_crop(0, rect(0, 0, 18, 10)))
  taken = apply(without_gym, pin_at(1, 11, 0))
  widen: Change = :set_crop(0, rect(0, 0, 30, 10))
  expect apply(taken, widen) fails BlockedPin { place: "Art", obstacle: :other_pin("Gym"), .. }
  expect boxes(apply(apply(taken, :unpin(0, 1)), widen))[1] == rect(10, 0, 3, 1)
}

test "a new place doesn't inherit the pin of a deleted one" {
  replaced = apply(apply(pinned_pair(), :remove_place(1)), :add_place("Pool", rect(0, 4, 6, 3)))
  expect replaced.places[1].id == 1 and replaced.editions[0].pins.keys() == [2]
}

test "a pin that is already blocked doesn't stand in the way of other changes" {
  blocked = with_pin(pinned_pair(), 1, -1, 0)
  expect apply(blocked, :rename_place(2, "Pool")).places[1].name == "Pool"
  expect boxes(apply(blocked, :unpin(0, 1)))[0] == rect(1, 5, 3, 1)
}

test "deleting an edition leaves the others their pins" {
  (removed, rows) = each((0, [1, 2]), (1, [0, 2]), (2, [0, 1]))
  left = apply(three_editions(), :remove_edition(removed)).editions
  expect left.filter_map(edition => edition.pins.get(1)?.at.y) == rows
}

test "a change can't hide a pinned label on any one edition" {
  (index, name) = each((0, "Card"), (1, "Flyer"), (2, "Poster"))
  narrowed = apply(three_editions(), :set_crop(index, rect(0, 0, 5, 10)))
  expect apply(narrowed, :rename_place(1, "Arts")) succeeds
  expect apply(narrowed, :rename_place(1, "Artist")) fails BlockedPin {
    edition: name,
    place: "Artist",
    obstacle: :edge,
  }
}

test "a deleted place takes its pins off every edition" {
  left = apply(three_editions(), :remove_place(1)).editions
  expect left.map(edition => edition.pins.keys()) == [[2], [], []]
}

test "a star is one edition's own, and stays on its ground through other changes" {
  at = Cell { x: 21, y: 5 }
  starred = apply(three_editions(), :set_star(1, at))
  change: Change = each(
    :move_place(2, 1, 1),
    :remove_place(2),
    :set_crop(1, rect(0, 0, 8, 8)),
    :set_scale(1, 3),
    :set_star(0, none),
  )
  expect apply(starred, change).editions.map(edition => edition.star) == [none, at, none]
  expect apply(starred, :set_star(1, none)) == three_editions()
}

test "no change brings the star and a pinned label together" {
  starred = apply(pinned_pair(), :set_star(0, Cell { x: 4, y: 0 }))
  change = each(
    :set_star(0, Cell { x: 2, y: 0 }),
    pin_at(1, 2, 0),
    :rename_place(1, "Artist"),
    :set_scale(0, 2),
  )
  expect apply(starred, change) fails BlockedPin { obstacle: :star, .. }
}

test "the star can't come back into the crop under a pinned label" {
  halved = apply(pinned_pair(), :set_scale(0, 2))
  cropped = apply(halved, :set_crop(0, rect(1, 0, 29, 10)))
  outside = apply(cropped, :set_star(0, Cell { x: 0, y: 0 }))
  expect apply(outside, :set_crop(0, rect(0, 0, 30, 10))) fails BlockedPin {
    place: "Art",
    obstacle: :star,
    ..,
  }
}

test "a place that comes back with its pin under the star is unplaced until the star goes" {
  without_gym = apply(pinned_pair(), :set_crop(0, rect(0, 0, 18, 10)))
  starred = apply(without_gym, :set_star(0, Cell { x: 11, y: 0 }))
  widened = apply(starred, :set_crop(0, rect(0, 0, 30, 10)))
  expect page_of(widened).obstacle(1) == :star and boxes(widened)[1] is none
  expect apply(widened, :set_star(0, none)) == pinned_pair()
}

test "one entrance is added or removed, and the others stay" {
  hall = hall_with([(0, 2), (6, 2)])
  expect doors_of(apply(hall, :toggle_entrance(1, Cell { x: 0, y: 2 }))) == [(6, 2)]
  expect doors_of(apply(hall, :toggle_entrance(1, Cell { x: 3, y: 0 }))) == [(0, 2), (6, 2), (3, 0)]
}

test "an entrance goes along with any wall of the part that is resized, and with no other" {
  winged = apply(hall_with([(0, 2), (6, 2), (3, 0), (3, 4)]), :add_wing(1, rect(7, 4, 4, 3)))
  hall = apply(winged, :toggle_entrance(1, Cell { x: 10, y: 4 }))
  expect doors_of(apply(hall, :resize_part(1, 0, rect(-1, -2, 9, 8))))
    == [(-1, 2), (7, 2), (3, -2), (3, 5), (10, 4)]
}

test "two entrances become one when their walls meet" {
  expect doors_of(apply(hall_with([(0, 2), (6, 2)]), :resize_part(1, 0, rect(0, 0, 1, 5))))
    == [(0, 2)]
}
