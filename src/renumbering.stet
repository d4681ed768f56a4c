// Gives the numbers out again, in the order of the directory. Which places get a number isn't known
// until all the labels are down, so this starts from the map as it would be with a key.
part of placer

// A place whose label is too narrow for the number that it has to have.
type Misfit { index: Size, number: Int }

fn Plan.renumber(edit self, page: Sheet, listed: Directory) {
  while @deal_numbers(page, listed).first() is some(misfit) {
    request = request_for(page, misfit.index, misfit.number)
    @set(page, misfit.index, none)
    _ = @place(page, misfit.index, request, number_positions)
      or @make_room(page, misfit.index, request)
  }
}

// Writes each number that fits where its place's old one is, and returns the rest.
fn Plan.deal_numbers(edit self, page: Sheet, listed: Directory) -> List<Misfit> {
  var misfits = List<Misfit>(), number = 0
  for item in listed.items {
    label = @labels[item.index] else continue
    if label.number is none { continue }
    number = @number_after(number)
    if "{number}".size > label.box.width() {
      misfits.push(Misfit { index: item.index, number })
    } else if label.number != number {
      @set(page, item.index, renumbered(label, number, page.entries[item.index].footprint))
    }
  }

  misfits
}

// A shorter number keeps the end of the box that has the pointer, or is toward the building.
fn renumbered(label: Label, number: Int, footprint: [Rect]) -> Label {
  (box, width) = (label.box, "{number}".size)
  part = footprint.min_by(part => part.distance_to(box)) else panic("a footprint has a part")
  anchor = label.pointer.last() else box.nearest(part.center())
  left = min(anchor.x, box.right - width + 1)
  Label { ..label, box: Rect { ..box, left, right: left + width - 1 }, number }
}
