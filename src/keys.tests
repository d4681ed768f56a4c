// What keys do on every page, and in any order.
import random
import ./campus { Campus }
import ./layout
import ./typing { commands, escape, pinned }
import ./window { after }

type ScreenSide = Int where 0 <= it <= 100

test "after any commands the page is up to date, and undo goes back to the start" (
  seed: u32,
  columns: ScreenSide,
  rows: ScreenSide,
) {
  var rng = random.new(seed), window = after(pinned)
  window.resize(columns, rows)
  for _ in 0..40 {
    window.press(commands[rng.below(commands.size)])
    drawn = window.state.campus.value
    drawn.validate()
    edition = if window.state.edition is some(index) {
      drawn.editions[index]
    } else {
      drawn.overview()
    }

    page = layout.lay_out(drawn, edition)
    expect window.state.page.entries == page.entries and window.state.page.star == page.star
  }

  window.press(escape + escape + "u".repeat(window.state.revision))
  expect window.state.campus.value == Campus {}
}
