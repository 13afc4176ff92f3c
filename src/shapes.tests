// Helpers for the tests that make or inspect shapes.
import ./ice { Ice, Spot }

// Makes ice from rows of # and dots. The last row's first character is at the origin.
pub fn drawn(rows: [Str]) -> Ice {
  var spots = List<Spot>()
  for row, line in rows {
    for x, mark in line.bytes {
      if mark == '#' { spots.push(Spot { x, y: rows.size - 1 - row }) }
    }
  }

  Ice.of(spots)
}

pub fn is_one_piece(stitches: Set<Spot>) -> Bool {
  var waiting = copy stitches.keys().first_items(1), reached = Set<Spot>()
  while waiting.pop() is some(spot) {
    if reached.has(spot) or not stitches.has(spot) { continue }
    reached.add(spot)
    for (across, up) in [(1, 0), (0, 1), (-1, 0), (0, -1)] {
      waiting.push(Spot { x: spot.x + across, y: spot.y + up })
    }
  }

  reached.size == stitches.size
}
