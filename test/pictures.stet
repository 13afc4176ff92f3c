// Judges a picture by the same frame as it's printed in full color.
import vectors { vec3 }
import ./frames { Rgb, read_colors }
import ./pixels { Pixels, read_png }

// The first thing that's wrong with a picture, if anything is.
pub fn wrong_picture(size: Int, frame_in_color: [Str], file: [u8]) -> Text? {
  pixels = read_png(file) else return "the picture isn't a whole PNG"
  cells = frame_in_color[1..=size].map(line => read_colors(line))
  for row in 0..size {
    // The needle may cover a stitch's left half, so it's the right half that's read.
    for column in 2 - size % 2..2 * size by 2 {
      (mark, ink) = cells[row][column]
      (x, y) = corner(size, pixels, column - 1, row)
      if mark == '×' {
        dye = ink else return "a stitch is printed with no color"
        if not is_cross(pixels, x, y, dye) { return "no cross of {dye} is at {(x, y)}" }
      } else if is_bare(cells[row][column - 1]) and is_bare(cells[row][column]) {
        if is_in_hoop(size, column, row) and not is_cloth(pixels.at(x + 10, y + 10)) {
          return "something is sewn at {(x, y)}"
        }
      }
    }
  }

  none
}

// The top left pixel of a cell, whose row is counted from the top of the hoop.
fn corner(size: Int, pixels: Pixels, column: Int, row: Int) -> (Int, Int) {
  (pixels.width / 2 + 10 * (column - size), 80 + 20 * row)
}

fn is_bare(cell: (Char, Rgb?)) -> Bool { cell.0 == ' ' }

fn is_in_hoop(size: Int, column: Int, row: Int) -> Bool {
  (column - size).pow(2) + (2 * row + 1 - size).pow(2) < (size - 1).pow(2)
}

// Even the sky's cloth is darker than any thread.
fn is_cloth(pixel: Rgb) -> Bool { max(pixel.x, max(pixel.y, pixel.z)) < 125.0 }

// Both diagonals of the square are in the dye, and the cloth shows between their arms.
fn is_cross(pixels: Pixels, x: Int, y: Int, dye: Rgb) -> Bool {
  var crossing = Rgb.zero()
  for step in 6..14 { crossing += pixels.at(x + step, y + step) / 8.0 }
  (crossing - dye).length() < 16.0
    and [(4, 4), (15, 4), (4, 15), (15, 15)].all(((across, down)) => {
      is_shade_of(pixels.at(x + across, y + down), dye)
    })
    and [(10, 1), (1, 10), (18, 10), (10, 18)].all(((across, down)) => {
      is_cloth(pixels.at(x + across, y + down))
    })
}

fn is_shade_of(pixel: Rgb, dye: Rgb) -> Bool {
  light = pixel.dot(dye) / dye.dot(dye)
  light > 0.7 and (pixel - dye * light).length() < 30.0
}
