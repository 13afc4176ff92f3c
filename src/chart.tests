fn blue_grid(width: Int, height: Int) -> Grid {
  var stitches = Map<Spot, Stitch>()
  for at in 0..width * height {
    spot = Spot { x: at % width - 3, y: -1 - at / width }
    stitches[spot] = Stitch { spot, yarn: :blue }
  }

  Grid(stitches)
}

// 35 stitches are exactly 63.5 mm.
expect [1, 14, 35, 50].map(stitches => centimeters(stitches)) == ["0.2", "2.5", "6.4", "9.1"]

test "a narrow chart has no column to number" {
  expect blue_grid(2, 2).ruled()
    == ["", "   +-----+", " 1 | / / | <", " 2 | / / |", "   +-----+", "     ^"]
}

test "a chart of ten by ten has no line but its edges" {
  ruled = blue_grid(10, 10).ruled()
  expect ruled.count(line => line.contains("+")) == 2
  expect ruled[..3]
    == ["                      10", "   +---------------------+", " 1 | / / / / / / / / / / |"]
}

test "the arrow is under the middle column, on either side of a line" {
  (width, symbols) = each((19, 10), (20, 10), (21, 11), (22, 11), (41, 21))
  [.., row, _, arrow] = blue_grid(width, 1).ruled() else never
  expect row[..arrow.size].count("/") == symbols and row[..arrow.size].ends_with("/")
}

test "the key leaves out a thread that doesn't show, and has room for a thousand" {
  expect blue_grid(40, 25).key() == ["/ blue   1000", "  in all 1000"]
}
