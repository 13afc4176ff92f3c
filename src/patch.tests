import /test/printed { around, is_joined }
import ./shapes { drawn }

fn looks_solid(rows: [Str]) -> Bool { is_solid(drawn(rows).stitches.keys()) }

expect looks_solid(["#"])
expect looks_solid(["#..", ".##", ".##"])
expect looks_solid(["##.", "#.#", "###"])
expect not looks_solid(["#..", "..#", "###"])
expect not looks_solid(["###", "#.#", "###"])
expect not looks_solid(["###.#", "#.#..", "###.."])

test "agrees with the reader of frames on every shape in a box of four by three" {
  for shape in 1..1 << 12 {
    var squares = List<(Int, Int)>()
    for at in 0..12 {
      if (shape >> at) & 1 == 1 { squares.push((at % 4, at / 4)) }
    }

    expect is_solid(squares.map(((x, y)) => Spot { x: x - 2, y: y - 7 }))
      == (is_joined(squares) and is_joined(around(4, squares)))
  }
}
