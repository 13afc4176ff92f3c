import random
import ./ice { carve }

test "a thread starts at its stitch, and drifts up to a wave on its own side" {
  hoop = Hoop { size: 31 }
  square = Spot { x: each(-5, 5), y: -15 }
  var sea = Sea(hoop, [])
  sea.release(square, 2, [])
  expect sea.threads[0].cell() == hoop.cell_of(square)
  expect not sea.is_calm()

  for _ in 0..40 { sea.drift() }
  (column, row) = sea.threads[0].cell()
  expect sea.is_calm()
  expect sea.threads[0].seam == 2
  expect row == hoop.cell_of(Spot { x: 0, y: -3 }).1
  expect (column - 31).sign() == square.x.sign()

  sea.drift()
  expect sea.threads[0].cell() == (column, row)
}

test "more threads than ever melt each find a place of their own on the cloth" {
  hoop = Hoop { size: each(21, 22, 35, 50) }
  var sea = Sea(hoop, []), rng = random.new(1)
  ice = carve(hoop.berg_radius(), edit rng)
  for _ in 0..ice.stitches.size * 3 / 4 { sea.release(Spot { x: 0, y: -9 }, none, []) }
  for _ in 0..40 { sea.drift() }
  cells = sea.threads.map(thread => thread.cell())
  expect Set.of(cells).size == cells.size
  expect cells.all(((column, row)) => hoop.is_cloth(column, row))
}

test "no thread settles where the berg will end up" {
  hoop = Hoop { size: each(21, 22) }
  last_berg = List.filled_by(40, at => Spot { x: at % 5 - 2, y: -1 - at / 5 })
  var sea = Sea(hoop, last_berg)
  while sea.room() > 0 { sea.release(Spot { x: 0, y: -9 }, none, []) }
  for _ in 0..40 { sea.drift() }
  cells = sea.threads.map(thread => thread.cell())
  for (column, row) in last_berg.map(square => hoop.cell_of(square)) {
    expect not cells.has((column, row)) and not cells.has((column + 1, row))
  }
}
