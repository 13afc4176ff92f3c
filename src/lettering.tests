import ./canvas { black, white }

// The pixels that some text darkens, in the size of a title's second line.
fn inked(text: Str) -> Set<Int> {
  var canvas = Canvas(60, 50, _ => white)
  sew(edit canvas, text, vec2(30.0, 35.0), 3.2, black)
  Set.of(List.filled_by(60 * 50, at => at).filter(at => canvas.levels[3 * at] < 128))
}

test "no digit can be taken for another" {
  digits = List.filled_by(10, digit => inked("{digit}"))
  for at, digit in digits {
    for other in digits[..at] {
      expect digit.difference(other).size + other.difference(digit).size >= 15
    }
  }
}

test "text is centered, and its characters don't touch" {
  columns = Set.of(inked("80").keys().map(at => at % 60)).keys().sorted()
  expect columns[0] + columns[columns.size - 1] == 59
  expect not columns.has(29) and not columns.has(30)
}

// The pixels that a name's character lights, on a canvas whose middle third is its cell.
fn lit(character: Char) -> Set<(Int, Int)> {
  var canvas = Canvas(30, 60, _ => black)
  sew_small(edit canvas, character, vec2(15.0, 30.0), white)
  pixels = List.filled_by(30 * 60, at => at).filter(at => canvas.levels[3 * at] >= 128)
  Set.of(pixels.map(at => (at % 30 - 10, at / 30 - 20)))
}

test "each character of a name keeps to its cell, and can't be taken for another" {
  characters = " ABCDEFGHIJKLMNOPQRSTUVWXYZ0123456789.,'-&".char_list()
  shapes = characters.map(character => lit(character))
  for at, shape in shapes {
    expect shape.all(((x, y)) => 0 <= x < 9 and 1 <= y < 20)

    // The nearest pair is E and F, which differ by one whole stitch.
    for other in shapes[..at] {
      expect shape.difference(other).size + other.difference(shape).size >= 6
    }
  }
}
