import codec
import vectors { vec2, vec3 }
import /test/pixels { read_png }
import ./canvas { black, coverage, white }

type Side = Int where 1 <= it <= 40

test "every pixel is read back from its own place" (width: Side, height: Side, blue: u8) {
  file = encode(Canvas(width, height, at => vec3(2.0 * at.x, 6.0 * at.y, F64(blue))))
  pixels = read_png(file) else never
  expect (pixels.width, pixels.height) == (width, height)
  for y in 0..height {
    for x in 0..width {
      expect pixels.at(x, y) == vec3(F64(2 * x + 1), F64(6 * y + 3), F64(blue))
    }
  }

  expect read_png(file[..file.size - 1]) is none
}

test "a file of one pixel begins and ends as any other program's does" {
  file = codec.hex(encode(Canvas(1, 1, _ => white)))
  expect file.starts_with("89504e470d0a1a0a0000000d4948445200000001000000010802000000907753de")
  expect file.ends_with("0000000049454e44ae426082")
}

test "a coat has a smooth edge, and stays between its corners" {
  var canvas = Canvas(5, 1, _ => black)
  canvas.paint(vec2(1.0, 0.0), vec2(4.0, 0.0), at => (white * 2.0, coverage(at.x - 2.25)))
  pixels = read_png(encode(canvas)) else never
  expect [0, 1, 2, 3, 4].map(x => pixels.at(x, 0).y) == [0.0, 255.0, 128.0, 0.0, 0.0]
}
