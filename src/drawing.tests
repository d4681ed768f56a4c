fn outline(parts: [Rect]) -> List<Text> {
  var canvas = Canvas.new(Rect.at(Cell { x: 0, y: 0 }, 8, 5))
  canvas.footprint(parts, Style {})
  canvas.frame.text().trim_end().lines().map(line => "{line}")
}

fn part(x: Int, y: Int, width: Int, height: Int) -> Rect { Rect.at(Cell { x, y }, width, height) }

test "parts that overlap have one outline" {
  expect outline([part(0, 0, 8, 3), part(0, 0, 4, 5)]) == [
    "╔══════╗",
    "║      ║",
    "║  ╔═══╝",
    "║  ║",
    "╚══╝",
  ]
}

test "a footprint that is one cell thick is solid" {
  expect outline([part(0, 0, 3, 1)]) == ["███"]
  expect outline([part(0, 0, 2, 2)]) == ["╔╗", "╚╝"]
}

test "a footprint is left open where the picture ends" {
  expect outline([part(-5, 0, 8, 3)]) == ["══╗", "  ║", "══╝"]
}
