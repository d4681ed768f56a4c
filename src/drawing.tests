import ./fixtures { rect, rows_drawn }

fn outline(parts: [Rect]) -> List<Text> {
  rows_drawn(rect(0, 0, 8, 5), (edit canvas) => canvas.footprint(parts, Style {}))
}

test "parts that overlap have one outline" {
  expect outline([rect(0, 0, 8, 3), rect(0, 0, 4, 5)]) == [
    "╔══════╗",
    "║      ║",
    "║  ╔═══╝",
    "║  ║",
    "╚══╝",
  ]
}

test "a footprint that is one cell thick is solid" {
  expect outline([rect(0, 0, 3, 1)]) == ["███"]
  expect outline([rect(0, 0, 2, 2)]) == ["╔╗", "╚╝"]
}

test "a footprint is left open where the picture ends" {
  expect outline([rect(-5, 0, 8, 3)]) == ["══╗", "  ║", "══╝"]
}
