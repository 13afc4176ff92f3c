// Judges a picture by the same frame as it's printed in full color.
import vectors { vec3 }
import ./frames { Rgb, read_colors }
import ./pixels { Pixels, read_png }

// The first thing that's wrong with a picture, if anything is.
pub fn wrong_picture(size: Int, frame_in_color: [Str], file: [u8]) -> Text? {
  pixels = read_png(file) else return "the picture isn't a whole PNG"
  cells = frame_in_color[1..=size].map(line => read_colors(line))
  needle = find_needle(size, cells)
  for row in 0..size {
    for column in 0..2 * size {
      (mark, ink) = cells[row][column]
      (x, y) = corner(size, pixels, column, row)
      is_crossed = needle is some((left, level))
        and level - 3 <= row <= level
        and left - 1 <= column <= left + 4
      if mark == '×' {
        // The needle may cover a stitch's left half, so it's the right half that's read.
        if (column + size) % 2 == 1 { continue }
        dye = ink else return "a stitch is printed with no color"
        if is_crossed and has_dye(pixels, x - 5, y, dye) { continue }
        if not is_cross(pixels, x - 10, y, dye) { return "no cross of {dye} is at {(x - 10, y)}" }
      } else if "·+━~─(s)".contains("{mark}") or is_in_name(mark) {
        dye = ink else return "a thread is printed with no color"
        if not has_dye(pixels, x, y, dye) { return "no {mark} of {dye} is at {(x, y)}" }
      } else if mark == '/' {
        if not is_steel(pixels.at(x + 19, y - 10)) { return "no needle is at {(x, y)}" }
      } else if mark == ' ' and is_in_hoop(size, column, row) and not is_crossed {
        if not is_bare(pixels, x, y) { return "something is sewn at {(x, y)}" }
      }
    }
  }

  none
}

fn is_in_name(mark: Char) -> Bool { mark is 'A'..='Z' | '0'..='9' | '.' | ',' | '\'' | '-' | '&' }

// Its column and row. In a picture, it and its thread lie over some cells above and to the right.
fn find_needle(size: Int, cells: [List<(Char, Rgb?)>]) -> (Int, Int)? {
  for row in 0..size {
    if cells[row].find_where(cell => cell.0 == '/') is some(column) { return (column, row) }
  }

  none
}

// The top left pixel of a cell, whose row is counted from the top of the hoop.
fn corner(size: Int, pixels: Pixels, column: Int, row: Int) -> (Int, Int) {
  (pixels.width / 2 + 10 * (column - size), 80 + 20 * row)
}

// The pixels of a cell, apart from those at its sides, which a neighbor's thread may just touch.
fn inside(pixels: Pixels, x: Int, y: Int) -> List<Rgb> {
  List.filled_by(8 * 18, at => pixels.at(x + 1 + at % 8, y + 1 + at / 8))
}

fn is_bare(pixels: Pixels, x: Int, y: Int) -> Bool {
  inside(pixels, x, y).all(pixel => is_cloth(pixel))
}

fn has_dye(pixels: Pixels, x: Int, y: Int, dye: Rgb) -> Bool {
  inside(pixels, x, y).count(pixel => (pixel - dye).length() < 25.0) >= 4
}

fn is_steel(pixel: Rgb) -> Bool { is_shade_of(pixel, vec3(176.0, 184.0, 198.0)) }

fn is_in_hoop(size: Int, column: Int, row: Int) -> Bool {
  (2 * (column - size) + 1).pow(2) + (4 * row + 2 - 2 * size).pow(2) < (2 * size - 4).pow(2)
}

// Even the sky's cloth is darker than any thread.
fn is_cloth(pixel: Rgb) -> Bool { max(pixel.x, max(pixel.y, pixel.z)) < 140.0 }

// Both diagonals of the square are in the dye, and the cloth shows between their arms.
fn is_cross(pixels: Pixels, x: Int, y: Int, dye: Rgb) -> Bool {
  var crossing = Rgb.zero()
  for step in 6..14 { crossing += pixels.at(x + step, y + step) / 8.0 }
  (crossing - dye).length() < 16.0
    and [(4, 4), (15, 4), (4, 15), (15, 15)].all(((across, down)) => {
      is_shade_of(pixels.at(x + across, y + down), dye)
    })
    and [(10, 1), (1, 10), (18, 10), (10, 18)].all(((across, down)) => {
      is_cloth(pixels.at(x + across, y + down))
    })
}

fn is_shade_of(pixel: Rgb, dye: Rgb) -> Bool {
  light = pixel.dot(dye) / dye.dot(dye)
  light > 0.7 and (pixel - dye * light).length() < 30.0
}
