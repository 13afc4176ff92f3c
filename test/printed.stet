// Reads a sampler back from the plain text that the program prints. It shares no code with the
// program, so it judges only what a viewer sees.

// A square of the cloth, counted from the top left.
pub type Square = (Int, Int)

const seam_symbols: List<Char> = ['@', '#', 'O', '%', '$', '&']

type Frame {
  ice: List<Square>,
  // How many stitches show of each seam that's in the key.
  seams: List<Int>,
  caption: Text,
}

// The frames in the output for a hoop of this size. Each has a title, the hoop and a caption.
fn frames(size: Int, output: Str) -> List<Frame> {
  output.lines().chunks(size + 2).map(lines => read_frame(size, lines))
}

fn read_frame(size: Int, lines: [Str]) -> Frame {
  var ice = List<Square>(), stitches = List.filled(seam_symbols.size, 0), keys = 0
  for y, line in lines[1..=size] {
    cells = line.char_list()
    if cells.size > 2 * size + 5 { keys += 1 }

    // The needle may cover a stitch's left half, so it's the right half that's read.
    for column in 2 - size % 2..2 * size by 2 {
      mark = cells[column]
      if mark is ' ' { continue }
      seam = seam_symbols.find(mark)
      if mark is '×' | 'x' | 'X' or seam is not none { ice.push((column / 2, y)) }
      if seam is some(at) and cells[column - 1] == mark { stitches[at] += 1 }
    }
  }

  Frame { ice, seams: stitches[..keys], caption: lines[size + 1] }
}

// The first thing that's wrong with a whole sampler, if anything is.
pub fn fault(size: Int, output: Str) -> Text? {
  all = frames(size, output)
  tear(size, all) else lost_seam(all) else false_roll(all)
}

fn tear(size: Int, all: [Frame]) -> Text? {
  for number, frame in all {
    if number > 0 and frame.ice == all[number - 1].ice { continue }
    if not is_joined(frame.ice) { return "the berg is in pieces in frame {number}" }
    if not is_joined(around(size, frame.ice)) { return "the berg has a hole in frame {number}" }
  }

  none
}

// A seam is in the key from the start of the rest in which it's sewn. It counts as sewn once it has
// shown three stitches, or once that rest is over.
fn lost_seam(all: [Frame]) -> Text? {
  var sewn = 0
  for number, frame in all {
    if frame.seams.all(stitches => stitches >= 3) or not frame.caption.starts_with("It rests") {
      sewn = frame.seams.size
    }

    if frame.seams[..sewn].find_where(stitches => stitches < 3) is some(seam) {
      return "seam {seam + 1} shows {frame.seams[seam]} stitches in frame {number}"
    }
  }

  none
}

// There are six seams, and each but the first comes after just one "Over it goes!".
fn false_roll(all: [Frame]) -> Text? {
  var story = all.map(frame => (frame.caption == "Over it goes!", frame.seams.size))
  story.dedup()
  rolls = story.filter(((is_rolling, _)) => is_rolling).map(((_, seams)) => seams)
  if rolls == [1, 2, 3, 4, 5] and story.last() == (false, 6) { return none }
  "it goes over when it has {rolls} seams"
}

// The squares that aren't ice, out to a margin beyond the hoop.
pub fn around(size: Int, ice: [Square]) -> List<Square> {
  covered = Set.of(ice)
  var bare = List<Square>()
  for y in -1..=size {
    for x in -1..=size {
      if not covered.has((x, y)) { bare.push((x, y)) }
    }
  }

  bare
}

// Whether some squares are all joined by their sides or corners.
pub fn is_joined(squares: [Square]) -> Bool {
  var unreached = Set.of(squares[1..]), waiting: List<Square> = [squares[0]]
  while waiting.pop() is some((x, y)) {
    for down in -1..=1 {
      for across in -1..=1 {
        if unreached.swap_remove((x + across, y + down)) { waiting.push((x + across, y + down)) }
      }
    }
  }

  unreached.is_empty()
}
