// Tells whether some squares of the cloth make one solid patch.
import ./ice { Spot }

// Whether the squares are all joined, and every other square is joined to the outside. A side or a
// corner will do for either.
pub fn is_solid(squares: [Spot]) -> Bool {
  require not squares.is_empty()

  (left, width) = span(squares.map(square => square.x))
  (bottom, height) = span(squares.map(square => square.y))
  var is_covered = List.filled(width * height, false)
  for square in squares {
    is_covered[(square.y - bottom) * width + square.x - left] = true
  }

  // One region is the patch, and one is the outside. Any other is a crumb or a hole.
  count_regions(is_covered, width, height) == 2
}

// The start and the length of a range that holds some places, with one to spare at each end.
fn span(places: [Int]) -> (Int, Int) {
  require not places.is_empty()

  start = (places.min() else never) - 1
  (start, (places.max() else never) + 2 - start)
}

// How many groups of like squares there are in a grid that's given row by row.
fn count_regions(grid: [Bool], width: Int, height: Int) -> Int {
  var is_reached = List.filled(grid.size, false), regions = 0
  for start, kind in grid {
    if is_reached[start] { continue }
    regions += 1
    is_reached[start] = true
    var waiting: List<(Int, Int)> = [(start % width, start / width)]
    while waiting.pop() is some((x, y)) {
      decreases waiting.size + is_reached.count(is_seen => not is_seen)

      spec left = waiting.size + is_reached.count(is_seen => not is_seen)
      for row in max(y - 1, 0)..min(y + 2, height) {
        invariant waiting.size + is_reached.count(is_seen => not is_seen) == left

        for column in max(x - 1, 0)..min(x + 2, width) {
          invariant waiting.size + is_reached.count(is_seen => not is_seen) == left

          at = row * width + column
          if is_reached[at] or grid[at] != kind { continue }
          is_reached[at] = true
          waiting.push((column, row))
        }
      }
    }
  }

  regions
}
