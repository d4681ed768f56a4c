// Gives the numbers out again, in the order of the directory. Which places get a number isn't known
// until all the labels are down, so this starts from the map as it would be with a key.
part of placer

fn Plan.renumber(edit self) {
  labeled = @directory_order
    .filter(index => @labels[index] is not none)
    .sorted_by(index => Int(@page.entries[index].importance))
  loop {
    misfits = @deal_numbers()
    index = labeled.first_where(index => misfits.has(index)) else break
    @set(index, none)
    _ = @find_room(index, misfits)
  }

  // Labels have moved, and numbers have dropped, since these lost their room. Each that finds some
  // takes it only from less important places, so this comes to an end.
  var has_changed = true
  while has_changed {
    has_changed = false
    for index in labeled {
      if @labels[index] is none and @find_room(index, []) { has_changed = true }
    }
  }
}

// Writes each number that fits where its place's old one is. Returns the misfits, which are the
// entries whose labels are too narrow for theirs.
fn Plan.deal_numbers(edit self) -> List<Size> {
  var misfits = List<Size>(), number = 0
  for index in @directory_order {
    label = @labels[index] else continue
    if label.number is none { continue }
    number = @number_after(number)
    if "{number}".size > label.box.width() {
      misfits.push(index)
    } else if label.number != number {
      @set(index, renumbered(label, number, @page.entries[index].footprint))
    }
  }

  misfits
}

// A shorter number keeps the end of the box that has the pointer, or is toward the building.
fn renumbered(label: Label, number: Int, footprint: [Rect]) -> Label {
  (box, width) = (label.box, "{number}".size)
  part = footprint.min_by(part => part.distance_to(box)) else panic("a footprint has a part")
  anchor = label.pointer.last() else box.nearest(part.center())
  left = min(anchor.x, box.right - width + 1)
  Label { ..label, box: Rect { ..box, left, right: left + width - 1 }, number }
}

// Returns the number that an entry would have among those that are numbered now.
fn Plan.number_for(self, index: Size) -> Int {
  var number = @number_after(0)
  for earlier in @directory_order {
    if earlier == index { break }
    if @labels[earlier]?.number is not none { number = @number_after(number) }
  }

  number
}
