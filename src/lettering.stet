// Letters a title or a name in backstitch.
import vectors { vec2 }
import ./canvas { Canvas, Paint, Point }
import ./needlework { strand }

// Each word is a run of stitches, through holes that are given as two digits: across, and then up.
// Letters stand on 2, and reach up to 7 or 9. It only has the characters that a title can have.
table pattern(character: Char) -> Str {
  'I'  => "09-29 19-12 02-22"
  'N'  => "02-09-42-49"
  'S'  => "48-39-19-08-07-16-36-45-43-32-12-03"
  'a'  => "06-17-37-46-42 45-15-04-03-12-32-43"
  'b'  => "09-02 06-17-37-46-43-32-12-03"
  'c'  => "46-37-17-06-03-12-32-43"
  'e'  => "43-32-12-03-06-17-37-46-45-05"
  'g'  => "47-41-30-10-01 46-37-17-06-04-13-33-44"
  'i'  => "07-02 09-09"
  'l'  => "09-03-12"
  'm'  => "07-02 06-17-27-36-32 36-47-57-66-62"
  'o'  => "17-37-46-43-32-12-03-06-17"
  'p'  => "07-00 06-17-37-46-43-32-12-03"
  'r'  => "07-02 05-27-37"
  's'  => "46-37-17-06-15-34-43-32-12-03"
  'z'  => "07-47-02-42"
  '0'  => "19-39-48-43-32-12-03-08-19"
  '1'  => "07-29-22 02-42"
  '2'  => "08-19-39-48-46-03-02-42"
  '3'  => "08-19-39-48-47-36-26 36-45-43-32-12-03"
  '4'  => "32-39-04-44"
  '5'  => "49-09-06-36-45-43-32-12-03"
  '6'  => "48-39-19-08-03-12-32-43-45-36-06"
  '7'  => "09-49-12"
  '8'  => "16-07-08-19-39-48-47-36-16-05-03-12-32-43-45-36"
  '9'  => "03-12-32-43-48-39-19-08-06-15-45"
  '.'  => "02-02"
  ','  => "12-00"
  ' '  => ""
  else => panic("a title has a character with no pattern")
}

// A name's characters are small, and each is centered on 2 across. Its zero has a slash.
table small_pattern(character: Char) -> Str {
  'A'  => "02-06-29-46-42 05-45"
  'B'  => "06-36-48-39-09-02-32-43-45-36"
  'C'  => "48-39-19-08-03-12-32-43"
  'D'  => "02-09-29-47-44-22-02"
  'E'  => "49-09-02-42 06-36"
  'F'  => "49-09-02 06-36"
  'G'  => "48-39-19-08-03-12-42-45-25"
  'H'  => "09-02 49-42 06-46"
  'I'  => "19-39 29-22 12-32"
  'J'  => "29-49-43-32-12-03-04"
  'K'  => "09-02 49-05 16-42"
  'L'  => "09-02-42"
  'M'  => "02-09-25-49-42"
  'O'  => "19-39-48-43-32-12-03-08-19"
  'P'  => "02-09-39-48-46-35-05"
  'Q'  => "19-39-48-44-22-12-03-08-19 24-41"
  'R'  => "02-09-39-48-46-35-05 25-42"
  'T'  => "09-49 29-22"
  'U'  => "09-03-12-32-43-49"
  'V'  => "09-22-49"
  'W'  => "09-02-26-42-49"
  'X'  => "09-42 49-02"
  'Y'  => "09-26-49 26-22"
  'Z'  => "09-49-02-42"
  '0'  => "19-39-48-43-32-12-03-08-19 04-47"
  '.'  => "12-22-23-13-12"
  ','  => "33-23-24-34-33-11"
  '\'' => "38-28-29-39-38-16"
  '-'  => "05-45"
  '&'  => "42-17-18-29-38-37-04-03-12-22-45"
  else => pattern(character)
}

// The holes of a run, to the right of its character's left edge and down from the line.
fn holes_of(run: Str) -> List<Point> {
  run.split('-').map(hole => vec2(F64(hole[0] - '0'), 2.0 - F64(hole[1] - '0')))
}

// The holes between two letters, and those that a space adds.
const gap = 1.8
const space = 3.0

// Sews a line of text, given the middle of the line that it stands on and the pixels between holes.
pub fn sew(edit canvas: Canvas, text: Str, middle: Point, pitch: F64, dye: Paint) {
  var runs = List<List<Point>>(), left = 0.0, right = 0.0
  for character in text.chars {
    for run in pattern(character).words() {
      holes = holes_of(run).map(hole => hole + vec2(left, 0.0))
      for hole in holes { right = max(right, hole.x) }
      runs.push(holes)
    }

    left = if character == ' ' { left + space } else { right + gap }
  }

  for run in runs {
    path = run.map(hole => middle + (hole - vec2(right / 2.0, 0.0)) * pitch)
    for end in 1..path.size { strand(edit canvas, path[end - 1..=end], 0.5 * pitch, dye) }
  }
}

// Sews one character of a name, given the middle of a cell of 10 by 20 pixels. Its upright and
// level stitches run along the middles of pixels, which keeps them sharp.
pub fn sew_small(edit canvas: Canvas, character: Char, middle: Point, dye: Paint) {
  for run in small_pattern(character).words() {
    path = holes_of(run).map(hole => middle + vec2(1.5 * hole.x - 3.5, 2.0 * hole.y + 6.5))
    strand(edit canvas, path, 1.0, dye)
  }
}
