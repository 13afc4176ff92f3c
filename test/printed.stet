// Reads a sampler back from the plain text that the program prints. It shares no code with the
// program, so it judges only what a viewer sees.

// A square of the cloth, counted from the top left.
pub type Square = (Int, Int)

type Frame { ice: List<Square> }

// The frames in the output for a hoop of this size. Each has a title, the hoop and a caption.
fn frames(size: Int, output: Str) -> List<Frame> {
  output.lines().chunks(size + 2).map(lines => read_frame(size, lines))
}

fn read_frame(size: Int, lines: [Str]) -> Frame {
  var ice = List<Square>()
  for y, line in lines[1..=size] {
    cells = line.char_list()

    // The needle may cover a stitch's left half, so it's the right half that's read.
    for column in 2 - size % 2..2 * size by 2 {
      if cells[column] is '×' | 'x' | 'X' | '@' | '#' | 'O' | '%' | '$' | '&' {
        ice.push((column / 2, y))
      }
    }
  }

  Frame { ice }
}

// The first thing that's wrong with a whole sampler, if anything is.
pub fn fault(size: Int, output: Str) -> Text? {
  all = frames(size, output)
  for number, frame in all {
    if number > 0 and frame.ice == all[number - 1].ice { continue }
    if not is_joined(frame.ice) { return "the berg is in pieces in frame {number}" }
    if not is_joined(around(size, frame.ice)) { return "the berg has a hole in frame {number}" }
  }

  none
}

// The squares that aren't ice, out to a margin beyond the hoop.
pub fn around(size: Int, ice: [Square]) -> List<Square> {
  covered = Set.of(ice)
  var bare = List<Square>()
  for y in -1..=size {
    for x in -1..=size {
      if not covered.has((x, y)) { bare.push((x, y)) }
    }
  }

  bare
}

// Whether some squares are all joined by their sides or corners.
pub fn is_joined(squares: [Square]) -> Bool {
  var unreached = Set.of(squares[1..]), waiting: List<Square> = [squares[0]]
  while waiting.pop() is some((x, y)) {
    for down in -1..=1 {
      for across in -1..=1 {
        if unreached.swap_remove((x + across, y + down)) { waiting.push((x + across, y + down)) }
      }
    }
  }

  unreached.is_empty()
}
