// Makes frames by hand, to show that each rule turns a wrong one down.
import ./frames { Frame, Square }

// A frame of a resting berg, from rows in which x is plain ice, a digit is a seam and a dot is bare
// cloth. Only the first row is in the air.
pub fn sketch(rows: [Str]) -> Frame {
  var ice = Map<Square, Int?>()
  for y, row in rows {
    for x, mark in row.bytes {
      if mark != '.' { ice[(x, y)] = mark.to_digit(10).map(digit => Int(digit)) }
    }
  }

  count = ice.filter_map((_, seam) => seam).max().map(last => last + 1) else 0
  seams = List.filled_by(count, at => ice.count((_, seam) => seam == at))
  Frame { ice, seams, surface: 1, waves: 0, caption: "It rests, and the sea sews a seam." }
}
