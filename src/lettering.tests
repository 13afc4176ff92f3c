import ./canvas { black, white }

// The pixels that some text darkens, in the size of a title's second line.
fn inked(text: Str) -> Set<Int> {
  var canvas = Canvas(60, 50, _ => white)
  sew(edit canvas, text, vec2(30.0, 35.0), 3.2, black)
  Set.of(List.filled_by(60 * 50, at => at).filter(at => canvas.levels[3 * at] < 128))
}

test "no digit can be taken for another" {
  digits = List.filled_by(10, digit => inked("{digit}"))
  for at, digit in digits {
    for other in digits[..at] {
      expect digit.difference(other).size + other.difference(digit).size >= 15
    }
  }
}

test "text is centered, and its characters don't touch" {
  columns = Set.of(inked("80").keys().map(at => at % 60)).keys().sorted()
  expect columns[0] + columns[columns.size - 1] == 59
  expect not columns.has(29) and not columns.has(30)
}
