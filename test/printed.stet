// Judges a sampler by the text that the program prints. It shares no code with the program, so it
// knows only what a viewer sees.
import ./frames { Frame, Square }
import ./melting { broken_rest, wrong_depth, wrong_melt }
import ./seams { slipped_seam, wrong_sewing }
import ./waves { lost_thread, miscolored_thread }

// The first thing that's wrong with a whole sampler, if anything is.
pub fn fault(size: Int, output: Str) -> Text? { fault_in(size, frames.read_all(size, output)) }

// The same, given what `--last --color` prints as well.
pub fn fault_with_colors(size: Int, output: Str, last_in_color: Str) -> Text? {
  all = frames.read_all(size, output)
  fault_in(size, all) else miscolored_thread(size, all, last_in_color)
}

fn fault_in(size: Int, all: [Frame]) -> Text? {
  tear(size, all)
    else lost_seam(all)
    else false_roll(all)
    else wrong_melt(all)
    else wrong_depth(all)
    else broken_rest(all)
    else wrong_sewing(all)
    else slipped_seam(all)
    else lost_thread(all)
}

fn tear(size: Int, all: [Frame]) -> Text? {
  for number, frame in all {
    ice = frame.ice.keys()
    if number > 0 and ice == all[number - 1].ice.keys() { continue }
    if not is_joined(ice) { return "the berg is in pieces in frame {number}" }
    if not is_joined(around(size, ice)) { return "the berg has a hole in frame {number}" }
  }

  none
}

// A seam is in the key from the start of the rest in which it's sewn. It counts as sewn once it has
// shown three stitches, or once that rest is over.
fn lost_seam(all: [Frame]) -> Text? {
  var sewn = 0
  for number, frame in all {
    if frame.seams.all(stitches => stitches >= 3) or not frame.caption.starts_with("It rests") {
      sewn = frame.seams.size
    }

    if frame.seams[..sewn].find_where(stitches => stitches < 3) is some(seam) {
      return "seam {seam + 1} shows {frame.seams[seam]} stitches in frame {number}"
    }
  }

  none
}

// There are six seams, and each but the first comes after just one "Over it goes!".
fn false_roll(all: [Frame]) -> Text? {
  var story = all.map(frame => (frame.caption == "Over it goes!", frame.seams.size))
  story.dedup()
  rolls = story.filter(((is_rolling, _)) => is_rolling).map(((_, seams)) => seams)
  if rolls == [1, 2, 3, 4, 5] and story.last() == (false, 6) { return none }
  "it goes over when it has {rolls} seams"
}

// The squares that aren't ice, out to a margin beyond the hoop.
pub fn around(size: Int, ice: [Square]) -> List<Square> {
  covered = Set.of(ice)
  var bare = List<Square>()
  for y in -1..=size {
    for x in -1..=size {
      if not covered.has((x, y)) { bare.push((x, y)) }
    }
  }

  bare
}

// Whether some squares are all joined by their sides or corners.
pub fn is_joined(squares: [Square]) -> Bool {
  var unreached = Set.of(squares[1..]), waiting: List<Square> = [squares[0]]
  while waiting.pop() is some((x, y)) {
    for down in -1..=1 {
      for across in -1..=1 {
        if unreached.swap_remove((x + across, y + down)) { waiting.push((x + across, y + down)) }
      }
    }
  }

  unreached.is_empty()
}
