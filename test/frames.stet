// Reads the frames of a sampler back from the text that the program prints.
import vectors { Vec3 }

// A square of the cloth, counted from the top left.
pub type Square = (Int, Int)

const seam_symbols: List<Char> = ['@', '#', 'O', '%', '$', '&']

pub data Frame {
  // Each square of the berg, with the seam that shows on it.
  ice: Map<Square, Int?>,
  // How many stitches show of each seam that's in the key.
  seams: List<Int>,
  // The row of the running stitch, which is the first that's underwater.
  surface: Int,
  // How many threads show in the waves.
  waves: Int,
  caption: Text,
}

// The frames in the plain output for a hoop of this size. Each has a title, the hoop and a caption.
pub fn read_all(size: Int, output: Str) -> List<Frame> {
  output.lines().chunks(size + 2).map(lines => read_frame(size, lines))
}

fn read_frame(size: Int, lines: [Str]) -> Frame {
  var ice = Map<Square, Int?>(), stitches = List.filled(seam_symbols.size, 0), keys = 0
  for y, line in lines[1..=size] {
    cells = line.char_list()
    if cells.size > 2 * size + 5 { keys += 1 }

    // The needle may cover a stitch's left half, so it's the right half that's read.
    for column in 2 - size % 2..2 * size by 2 {
      mark = cells[column]
      if mark is ' ' { continue }
      seam = seam_symbols.find(mark)
      if mark is '×' | 'x' | 'X' or seam is not none { ice[(column / 2, y)] = seam }
      if seam is some(at) and cells[column - 1] == mark { stitches[at] += 1 }
    }
  }

  surface = lines[1..].find_where(line => line.contains("━")) else panic("a frame has no sea")
  waves = lines[1..=size].sum(line => line.count("~") + line.count("─"))
  Frame { ice, seams: stitches[..keys], surface, waves, caption: lines[size + 1] }
}

// Red, green and blue, from 0 to 255.
pub type Rgb = Vec3<F64>

// Each character of a line in full color, with its color if it has one.
pub fn read_colors(line: Str) -> List<(Char, Rgb?)> {
  var cells = List<(Char, Rgb?)>()
  for run in line.split_text("\u{1b}[") {
    (codes, after) = run.cut('m')
    (_, color) = codes.cut_text("38;2;")
    levels = (color else "").split(';').filter_map(level => level.to_float())
    rgb = if levels is [x, y, z, ..] { some(Vec3 { x, y, z }) } else { none }
    for mark in (after else run).chars { cells.push((mark, rgb)) }
  }

  cells
}
