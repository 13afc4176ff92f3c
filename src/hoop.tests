fn picture(hoop: Hoop) -> List<List<Char>> {
  var frame = Frame.new((2 * hoop.size, hoop.size + 1))
  hoop.draw(edit frame)
  frame.text().lines().map(line => line.pad_end(2 * hoop.size).char_list())
}

test "the wood closes around the cloth, and is the same on both sides" {
  hoop = Hoop { size: each(21..=50) }
  cells = picture(hoop)
  for row in 1..=hoop.size {
    expect cells[row] == cells[row].reversed()
    for column in 0..2 * hoop.size {
      if not hoop.is_cloth(column, row) { continue }
      expect cells[row][column] == ' '
      for (x, y) in [(column - 1, row), (column + 1, row), (column, row - 1), (column, row + 1)] {
        expect hoop.is_cloth(x, y) or cells[y][x] != ' '
      }
    }
  }
}

test "the sea begins at y = -1" {
  hoop = Hoop { size: each(21, 34, 50) }
  expect hoop.cloth_color(hoop.cell_of(Spot { x: 0, y: 0 }).1) == sky
  expect hoop.cloth_color(hoop.cell_of(Spot { x: 0, y: -1 }).1) == sea
  expect hoop.holds(Spot { x: 0, y: 0 })
  expect not hoop.holds(Spot { x: hoop.size / 2, y: 0 })
}
