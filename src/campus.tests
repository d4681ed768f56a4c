import ./fixtures { one_building, rect, with_pin, with_star }

type Thing = place | path | crop | pin | star

fn with_thing_at(thing: Thing, at: Cell) -> Campus {
  var drawn = one_building("Gym")
  match thing {
    :place => drawn.places[0].footprint = [Rect.at(at, 1, 1)]
    :path => drawn.paths.push(Rect.at(at, 1, 1))
    :crop => drawn.editions[0].crop = Rect.at(at, 1, 1)
    :pin => drawn = with_pin(drawn, 1, at.x, at.y)
    :star => drawn = with_star(drawn, at.x, at.y)
  }

  drawn
}

test "everything may reach the edge of the ground, and nothing may pass it" {
  (thing, way) = (each(Thing.all), each(geometry.Direction.all))
  edge = Cell { x: 0, y: 0 }.step(way, if way is :up | :left { 1200 } else { 1199 })
  expect with_thing_at(thing, edge).validate() succeeds
  expect with_thing_at(thing, edge.step(way)).validate() fails :off_the_ground
}

test "two buildings may share a name and stand wall to wall, but not share a cell" {
  var drawn = one_building("Gym")
  drawn.places.push(Place { id: 2, name: "Gym", footprint: [rect(5, 2, 2, 2)] })
  expect drawn.validate() succeeds

  drawn.places[each(0, 1)].footprint.push(rect(4, 2, 2, 1))
  expect drawn.validate() fails :overlap("Gym", "Gym")
}

test "a building has at least one part, and a corner doesn't join two" {
  var drawn = one_building("Gym")
  drawn.places[0].footprint = [rect(0, 0, 2, 2), rect(4, 2, 2, 2), rect(2, 1, 2, 2)]
  expect drawn.validate() succeeds

  drawn.places[0].footprint = each([], [rect(0, 0, 2, 2), rect(2, 2, 2, 2)])
  expect drawn.validate() fails :wing_apart("Gym")
}

test "an entrance can't be inside its building or outside it" {
  var drawn = one_building("Gym")
  drawn.places[0].entrances = [Cell { x: 4, y: 1 }, Cell { x: each(3, 5), y: 1 }]
  expect drawn.validate() fails :entrance_off_wall("Gym")
}

test "an edition needs a name that can be drawn" {
  var drawn = one_building("Gym")
  drawn.editions[0].name = each("", "Card\nKey")
  expect drawn.validate() fails :bad_name
}
