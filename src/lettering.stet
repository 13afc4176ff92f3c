// Letters a title in backstitch.
import vectors { vec2 }
import ./canvas { Canvas, Paint, Point }
import ./needlework { strand }

// Each word is a run of stitches, through holes that are given as two digits: across, and then up.
// Letters stand on 2, and reach up to 7 or 9. It only has the characters that a title can have.
table pattern(character: Char) -> Str {
  'I'  => "09-29 19-12 02-22"
  'N'  => "02-09-42-49"
  'S'  => "48-39-19-08-07-16-36-45-43-32-12-03"
  'a'  => "06-17-37-46-42 45-15-04-03-12-32-43"
  'b'  => "09-02 06-17-37-46-43-32-12-03"
  'c'  => "46-37-17-06-03-12-32-43"
  'e'  => "43-32-12-03-06-17-37-46-45-05"
  'g'  => "47-41-30-10-01 46-37-17-06-04-13-33-44"
  'i'  => "07-02 09-09"
  'l'  => "09-03-12"
  'm'  => "07-02 06-17-27-36-32 36-47-57-66-62"
  'o'  => "17-37-46-43-32-12-03-06-17"
  'p'  => "07-00 06-17-37-46-43-32-12-03"
  'r'  => "07-02 05-27-37"
  's'  => "46-37-17-06-15-34-43-32-12-03"
  'z'  => "07-47-02-42"
  '0'  => "19-39-48-43-32-12-03-08-19"
  '1'  => "07-29-22 02-42"
  '2'  => "08-19-39-48-46-03-02-42"
  '3'  => "08-19-39-48-47-36-26 36-45-43-32-12-03"
  '4'  => "32-39-04-44"
  '5'  => "49-09-06-36-45-43-32-12-03"
  '6'  => "48-39-19-08-03-12-32-43-45-36-06"
  '7'  => "09-49-12"
  '8'  => "16-07-08-19-39-48-47-36-16-05-03-12-32-43-45-36"
  '9'  => "03-12-32-43-48-39-19-08-06-15-45"
  '.'  => "02-02"
  ','  => "12-00"
  ' '  => ""
  else => panic("a title has a character with no pattern")
}

// The holes between two letters, and those that a space adds.
const gap = 1.8
const space = 3.0

// Sews a line of text, given the middle of the line that it stands on and the pixels between holes.
pub fn sew(edit canvas: Canvas, text: Str, middle: Point, pitch: F64, dye: Paint) {
  var runs = List<List<Point>>(), left = 0.0, right = 0.0
  for character in text.chars {
    for run in pattern(character).words() {
      holes = run.split('-').map(hole => vec2(left + F64(hole[0] - '0'), 2.0 - F64(hole[1] - '0')))
      for hole in holes { right = max(right, hole.x) }
      runs.push(holes)
    }

    left = if character == ' ' { left + space } else { right + gap }
  }

  for run in runs {
    path = run.map(hole => middle + (hole - vec2(right / 2.0, 0.0)) * pitch)
    for end in 1..path.size { strand(edit canvas, path[end - 1..=end], 0.5 * pitch, dye) }
  }
}
