// Campuses that are made from a seed.
import random
import ./campus { Campus, Importance, Pin, Place }
import ./fixtures { building, campus_of, page_of, rect, with_directory, with_pin, with_star }
import ./geometry { Cell, Rect, Scale }

pub type Small = Int where 0 <= it <= 11
pub type Seed = Int where 0 <= it <= 1_000_000

// Each place's name is written in a letter of its own, so that every letter on a map has one owner.
const letters = "ABCDEFGHIJLMNOPQRSTVWXYZ"

fn random_place(edit rng: random.Rng, id: Int) -> Place {
  words = List.filled_by(1 + rng.below(3), _ => letters[id - 1..id].repeat(1 + rng.below(7)))
  part = rect(rng.below(48) - 24, rng.below(20) - 10, 1 + rng.below(12), 1 + rng.below(5))
  var footprint: List<Rect> = [part]
  if rng.below(4) == 0 {
    footprint.push(rect(part.right, part.top, 1 + rng.below(5), 1 + rng.below(7)))
  }

  var entrances: List<Cell> = [Cell { x: part.left + rng.below(part.width()), y: part.top }]
  if rng.below(3) == 0 { entrances.push_unique(Cell { x: part.left, y: part.bottom }) }
  importance = Importance.all[rng.below(3)]
  Place { id, name: words.join(" "), importance, footprint, entrances }
}

// The pins are anywhere at all, as they might be in a file that was edited by hand.
pub fn random_campus(seed: Seed, scale: Scale, pin_count: Small) -> Campus {
  var rng = random.new(u64(seed))
  crop = rect(rng.below(24) - 30, rng.below(10) - 14, 1 + rng.below(70), 1 + rng.below(30))
  var drawn = campus_of([], crop, scale)
  for _ in 0..letters.size {
    drawn.places.push(random_place(edit rng, drawn.places.size + 1))
    drawn.validate() catch _ { _ = drawn.places.pop() }
  }

  for _ in 0..3 { drawn.paths.push(rect(-24, rng.below(20) - 10, 48, 1)) }
  for _ in 0..pin_count {
    at = Cell { x: rng.below(48) - 24, y: rng.below(20) - 10 }
    drawn.editions[0].pins[1 + rng.below(drawn.places.size)] = Pin { at, lines: 1 + rng.below(3) }
  }

  drawn
}

// Long names on a map of the whole campus leave most places with a number.
pub fn numbered_campus(seed: Seed, scale: Scale, pin_count: Small) -> Campus {
  var drawn = random_campus(seed, scale, pin_count)
  for edit place in drawn.places {
    if not drawn.editions[0].pins.has(place.id) { place.name = place.name.repeat(5) }
  }

  drawn.editions[0].crop = rect(-30, -14, 68, 32)
  with_directory(drawn)
}

// Sheds of up to 3 by 2 stand close together, some across the crop's edge, and each has a pin.
pub fn pinned_sheds(seed: Seed, scale: Scale) -> Campus {
  var rng = random.new(u64(seed))
  sheds = List.filled_by(20, index => {
    (x, y) = (index % 5 * 4 + rng.below(2), index / 5 * 3 + rng.below(2))
    building(
      "ABCDEFGHIJLMNOPQRSTV"[index..index + 1],
      rect(x, y, 1 + rng.below(3), 1 + rng.below(2)),
    )
  })

  var drawn = campus_of(sheds, rect(1, 1, 30, 16), scale)
  for id in 1..=20 {
    drawn = with_pin(drawn, id, 1 + rng.below(30), 1 + rng.below(16))
  }

  drawn
}

// 48 buildings, eight across, each somewhere on a lot of this size. Their names are in no order.
pub fn town(seed: Seed, scale: Scale, lot_width: Int = 20, lot_height: Int = 10) -> Campus {
  var rng = random.new(u64(seed))
  places = List.filled_by(48, index => {
    (width, height) = (3 + rng.below(lot_width - 4), 2 + rng.below(lot_height - 3))
    x = index % 8 * lot_width + rng.below(lot_width - width)
    y = index / 8 * lot_height + rng.below(lot_height - height)
    first = rng.below(letters.size)
    name = letters[first..first + 1] + "abcdefghij"[..2 + rng.below(8)] + ["", " Hall"][index % 2]
    doors = [(x + rng.below(width), y + height - 1)]
    building(name, rect(x, y, width, height), Importance.all[rng.below(3)], doors)
  })

  campus_of(places, rect(0, 0, 8 * lot_width, 6 * lot_height), scale)
}

// Puts the star where it's most in the way: on a label or right beside one, on a pointer or on an
// entrance. Or else it goes by a corner of the crop, on either side of the edge.
pub fn with_star_in_the_way(drawn: Campus, seed: Seed) -> Campus {
  var rng = random.new(u64(seed))
  (crop, scale) = (drawn.editions[0].crop, drawn.editions[0].scale)
  page = page_of(drawn)
  var cells = copy page.entrances
  for entry in page.entries {
    label = entry.label else continue
    label.box.grown(1, 0).each_cell(cell => cells.push(cell))
    cells.extend(label.pointer)
  }

  if rng.below(4) > 0 and rng.choice(cells) is some(cell) {
    return with_star(drawn, cell.x * scale + rng.below(scale), cell.y * scale + rng.below(scale))
  }

  x = [crop.left - 1, crop.left, crop.right, crop.right + 1][rng.below(4)]
  with_star(drawn, x, [crop.top - 1, crop.top, crop.bottom, crop.bottom + 1][rng.below(4)])
}
