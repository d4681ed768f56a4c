// Pointer lines, above all those of pinned labels.
import ./fixtures { building, campus_of, is_right_by, page_of, picture, rect, with_pin, with_star }
import ./generated {
  Seed, Small, numbered_campus, pinned_sheds, random_campus, with_star_in_the_way,
}
import ./geometry { Scale, is_wall }
import ./sheet { Entry, Sheet }

// Kiosk is the cell 1,1, and its label is pinned at column 14 of this row.
fn kiosk_and_shed(shed: Rect, row: Int) -> Sheet {
  places = [building("Kiosk", rect(1, 1, 1, 1)), building("Shed", shed)]
  drawn = with_pin(campus_of(places, rect(0, 0, 21, 5)), 1, 14, row)
  page_of(drawn)
}

// Whether the map's lines, with these cells too, are drawn over all that it has of some building.
fn hides_a_building(page: Sheet, more: [Cell]) -> Bool {
  var lines = Set.of(more)
  for entry in page.entries {
    label = entry.label else continue
    for index in 1..label.pointer.size - 1 { lines.add(label.pointer[index]) }
  }

  page.entries.any(entry => {
    var is_seen = false
    for part in entry.footprint {
      part.each_cell(cell => is_seen = is_seen or (page.frame.has(cell) and not lines.has(cell)))
    }

    not is_seen
  })
}

// Pinned labels and their pointers go down first, so only they, the entrances and the star can be
// in the way.
fn is_free(page: Sheet, cell: Cell) -> Bool {
  if cell == page.star { return false }
  page.frame.has(cell) and not page.entrances.has(cell) and page.entries.all(entry => {
    if entry.pin is none { return true }
    label = entry.label else return true
    not label.box.has(cell) and not label.pointer.has(cell)
  })
}

// Whether a line that has come this far from a label can end on a wall that is the place's alone,
// and hide no building.
fn can_reach(page: Sheet, entry: Entry, line: [Cell], heading: Direction, may_bend: Bool) -> Bool {
  cell = line[line.size - 1].step(heading)
  if not is_free(page, cell) { return false }
  if covers(entry.footprint, cell) {
    return page.entries.count(other => covers(other.footprint, cell)) == 1
      and not hides_a_building(page, line[1..])
  }

  longer = line + [cell]
  can_reach(page, entry, longer, heading, may_bend)
    or (may_bend and heading.turns().any(turn => can_reach(page, entry, longer, turn, false)))
}

test "a pinned label may cover a building, and its pointer may cross one" {
  row = [
    building("Gym", rect(0, 0, 1, 1)),
    building("X", rect(4, 0, 1, 2)),
    building("Y", rect(8, 0, 5, 1)),
  ]
  drawn = with_pin(campus_of(row, rect(0, 0, 20, 2)), 1, 9, 0)
  expect picture(page_of(drawn))[0].starts_with("█────────Gym█")
}

test "a pinned label goes without a pointer that would hide a whole building" {
  page = kiosk_and_shed(rect(5, 1, 3, 1), 1)
  expect picture(page)[1] == " █   ███      Kiosk" and page.is_without_pointer(page.entries[0])
}

test "a pinned label's pointer may pass a small building, or cross a larger one" {
  passing = picture(kiosk_and_shed(rect(5, 1, 3, 1), 3))
  expect passing[1..4] == [" █   ███ Shed", " │", " └────────────Kiosk"]
  expect picture(kiosk_and_shed(rect(5, 0, 6, 3), 1))[1] == " █────────────Kiosk"
}

test "a pinned label takes a worse line if the best would hide a building" {
  places = [
    building("Gym", rect(0, 0, 1, 1)),
    building("X", rect(3, 0, 1, 1)),
    building("Y", rect(2, 2, 3, 2)),
  ]
  drawn = with_pin(campus_of(places, rect(0, 0, 12, 4)), 1, 8, 2)
  rows = picture(page_of(drawn))
  expect rows[0].starts_with("█  █") and rows[2] == "└───────Gym"
}

test "two lines don't hide a building between them, even if it goes on outside the crop" {
  places = [
    building("Art", rect(0, 0, 1, 1)),
    building("Gym", rect(0, 1, 1, 1)),
    building("Shed", rect(3, 0, 1, each(2, 9))),
  ]
  drawn = with_pin(with_pin(campus_of(places, rect(0, 0, 9, 2)), 1, 6, 0), 2, 6, 1)
  expect picture(page_of(drawn)) == ["█─────Art", "█ 1█  Gym"]
}

test "a pinned label gets its pointer from a corner, if an entrance is in the middle of the wall" {
  gym = building("Gym", rect(0, 3, 3, 3), doors: [(1, 3)])
  drawn = with_pin(campus_of([gym], rect(0, 0, 9, 6)), 1, 0, 0)
  expect picture(page_of(drawn))[..4] == ["Gym", "│", "│", "╔▼╗"]
}

test "a pinned label gets a pointer if it's beside only a wing that the crop leaves out" {
  var drawn = campus_of([building("Gym", rect(0, 0, 3, 4))], rect(0, 0, 12, 3))
  drawn.places[0].footprint.push(rect(0, 3, 12, 3))
  drawn = with_pin(drawn, 1, 8, 2)
  expect page_of(drawn).entries[0].label?.pointer.last() == Cell { x: 8, y: 2 }
}

test "a pinned label's pointer goes around the star" {
  drawn = with_pin(campus_of([building("Gym", rect(0, 3, 3, 3))], rect(0, 0, 9, 6)), 1, 0, 0)
  expect picture(page_of(with_star(drawn, 1, 2)))[..4] == ["Gym", "│", "│★", "╔═╗"]
}

test "a pointer may cover all that the star leaves of a building" {
  places = [building("Kiosk", rect(1, 1, 1, 1)), building("Shed", rect(5, 1, 1, 2))]
  drawn = with_star(with_pin(campus_of(places, rect(0, 0, 21, 4)), 1, 14, 1), 5, 2)
  expect picture(page_of(drawn))[1..] == [" █────────────Kiosk", "     ★", "   Shed"]
}

test "a pointer joins a building to its own label, and runs under nothing" (
  seed: Seed,
  scale: Scale,
  pin_count: Small,
) {
  plain = random_campus(seed, scale, pin_count)
  drawn =
    each(plain, with_star_in_the_way(plain, seed), numbered_campus(seed, scale, pin_count / 4))
  page = page_of(drawn)
  labels = page.entries.filter_map(entry => copy entry.label)
  var used = Set<Cell>()
  for entry in page.entries {
    label = entry.label else continue
    [wall, .., tip] = label.pointer else continue
    expect is_wall(entry.footprint, wall) and label.box.has(tip)
    for index, cell in label.pointer[..label.pointer.size - 1] {
      next = label.pointer[index + 1]
      expect (next.x - cell.x).abs() + (next.y - cell.y).abs() == 1
      expect used.add(cell)
        and not page.entrances.has(cell)
        and cell != page.star
        and not labels.any(other => other.box.has(cell))
    }
  }
}

test "pointers never hide a whole building, alone or together" (seed: Seed, scale: Scale) {
  drawn = each(pinned_sheds(seed, scale), random_campus(seed, scale, 11))
  expect not hides_a_building(page_of(drawn), [])
}

test "a pinned label has a pointer, unless it's by its building or no line can reach that" (
  seed: Seed,
  scale: Scale,
  pin_count: Small,
) {
  plain = random_campus(seed, scale, pin_count)
  drawn = each(plain, with_star_in_the_way(plain, seed), pinned_sheds(seed, scale))
  page = page_of(drawn)
  for entry in page.entries {
    label = entry.label else continue
    if entry.pin is none or not label.pointer.is_empty() { continue }
    var is_in_reach = false
    label.box.each_cell(cell => {
      if Direction.all.any(way => can_reach(page, entry, [cell], way, true)) { is_in_reach = true }
    })

    expect is_right_by(label.box, entry.footprint, page.frame) or not is_in_reach
  }
}
