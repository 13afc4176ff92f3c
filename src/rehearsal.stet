// A berg, and an order in which it can melt with every picture fit to play.
import ./berg { Berg, longest_sway }
import ./hoop { Hoop }
import ./ice { Ice, Spot }
import ./patch { is_solid }
import ./pose { Pose }
import ./seam { Seam, on_top }

pub type Rehearsal {
  pub readonly hoop: Hoop,
  pub readonly start: Berg,
  pub readonly melt: List<Spot>,
  pub readonly end: Berg,
}
  claim @start.is_at_rest and @end.is_at_rest

// Returns none unless the berg is at rest, and fit to open with.
pub fn Rehearsal.new(hoop: Hoop, berg: Berg) -> Rehearsal? {
  if not (berg.is_at_rest and looks_right(hoop, berg) and floats_right(berg)) { return none }
  Rehearsal { hoop, start: berg, melt: [], end: berg }
}

// Melts one more stitch, and returns none if what follows isn't fit to play.
pub fn Rehearsal.after(take self, stitch: Spot) -> Rehearsal? {
  Rehearsal { hoop, start, melt, end } = take self
  var berg = end

  // allow(slow-guard): the berg checks every stitch for itself, which costs little beside a sway.
  berg.unpick(stitch)
  if not settles_well(hoop, edit berg) { return none }
  Rehearsal { hoop, start, melt: melt + [stitch], end: berg }
}

// Lets the berg come to rest, and returns whether that's fit to play. It has to look right all the
// way, gain a seam if and only if it's seen to go over, and then float right.
fn settles_well(hoop: Hoop, edit berg: Berg) -> Bool {
  seams = berg.seams.size
  before = inspect(hoop, berg.ice, berg.shown_angle, berg.seams) else return false
  var went_over = false
  for _ in 0..longest_sway {
    if berg.is_at_rest { break }
    shown_angle = berg.shown_angle
    berg.sway()
    if berg.is_going_over() { went_over = true }
    if berg.shown_angle == shown_angle { continue }

    // A new seam doesn't show until the needle comes.
    after = inspect(hoop, berg.ice, berg.shown_angle, berg.seams[..seams]) else return false
    if not keeps_lengths(before, after) { return false }
  }

  if not berg.is_at_rest or went_over != (berg.seams.size > seams) { return false }
  if went_over and not looks_right(hoop, berg) { return false }
  floats_right(berg)
}

// Whether 85% to 95% of the berg is drawn under the surface. In a small hoop, one row can spoil
// that.
fn floats_right(berg: Berg) -> Bool {
  squares = berg.squares()
  85 * squares.size <= 100 * squares.count(square => square.y < 0) <= 95 * squares.size
}

fn looks_right(hoop: Hoop, berg: Berg) -> Bool {
  inspect(hoop, berg.ice, berg.shown_angle, berg.seams) is not none
}

// Returns the length of each seam in a picture, or none if it doesn't look right. The berg has to
// be clear of the wood, be one piece with no holes, and show at least three stitches of every seam.
// The needle can't hide one of those, since it only passes over the row that the new seam covers.
fn inspect(hoop: Hoop, ice: Ice, angle: F64, seams: [Seam]) -> List<Int>? {
  pose = Pose(ice, angle)
  squares = ice.stitches.map(stitch => pose.on_cloth(stitch))
  if not (squares.all(square => hoop.holds(square)) and is_solid(squares)) { return none }
  lengths = seam_lengths(seams, pose, squares)
  if lengths.all(length => length >= 3) { lengths } else { none }
}

// How many of some squares each seam shows on.
pub fn seam_lengths(seams: [Seam], pose: Pose, squares: [Spot]) -> List<Int> {
  shown = squares.filter_map(square => on_top(seams, pose, square))
  List.filled_by(seams.size, at => shown.count(top => top == at))
}

// Whether each seam is about as long as it was before the berg turned. A diagonal takes three
// tenths fewer stitches than a level line, and a ragged edge may make a difference of four more.
fn keeps_lengths(before: [Int], after: [Int]) -> Bool {
  for at, length in after {
    if 10 * (min(length, before[at]) + 4) < 7 * max(length, before[at]) { return false }
  }

  true
}
