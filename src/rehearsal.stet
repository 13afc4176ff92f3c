// A berg, and an order in which it can melt with every picture fit to play.
import ./berg { Berg, longest_sway, touches_water }
import ./hoop { Hoop }
import ./ice { Ice, Spot }
import ./patch { is_solid }
import ./pose { Pose, is_underwater }
import ./seam { Seam, on_top }

pub type Rehearsal {
  pub readonly hoop: Hoop,
  pub readonly start: Berg,
  pub readonly melt: List<Spot>,
  pub readonly end: Berg,
  // The berg at every moment from the start to the end.
  pub readonly film: ProofOnly<List<Berg>>,
}
  claim @start.is_at_rest and @end.is_at_rest
  claim @end.ice.stitches.size == @start.ice.stitches.size - @melt.size
  claim @film.size > 0 and identical(@film[0], @start) and identical(@film[@film.size - 1], @end)
  claim every at in 1..@film.size { leads_to(@film[at - 1], @film[at], @start, @melt) }
  claim every berg in @film { is_fit(@hoop, berg) }

// A berg that's moving sways, and one that's at rest loses the melt's next stitch.
pub spec fn leads_to(berg: Berg, next: Berg, start: Berg, melt: [Spot]) -> Bool {
  if not berg.is_at_rest { return sways_to(berg, next) }
  melted = start.ice.stitches.size - berg.ice.stitches.size
  0 <= melted < melt.size and melts_to(berg, melt[melted], next)
}

pub spec fn sways_to(berg: Berg, next: Berg) -> Bool {
  berg.swayed() returns _ and identical(berg.swayed(), next)
}

pub spec fn melts_to(berg: Berg, stitch: Spot, next: Berg) -> Bool {
  berg.without(stitch) returns _ and identical(berg.without(stitch), next)
}

pub spec fn is_fit(hoop: Hoop, berg: Berg) -> Bool {
  looks_right(hoop, berg) and (not berg.is_at_rest or floats_right(berg))
}

// The film only ends when the berg is at rest with nothing left to melt.
pub proof fn what_comes_next(rehearsal: Rehearsal, at: Int) {
  require 0 <= at < rehearsal.film.size

  spec berg = rehearsal.film[at]
  spec melted = rehearsal.start.ice.stitches.size - berg.ice.stitches.size
  claim if berg.is_at_rest and melted >= rehearsal.melt.size {
    melted == rehearsal.melt.size and identical(berg, rehearsal.end)
  } else {
    at + 1 < rehearsal.film.size
      and leads_to(berg, rehearsal.film[at + 1], rehearsal.start, rehearsal.melt)
  }
}

// Returns none unless the berg is at rest, and fit to open with.
pub fn Rehearsal.new(hoop: Hoop, berg: Berg) -> Rehearsal? {
  claim if result is some(opening) { opening.hoop == hoop and identical(opening.end, berg) }

  if not (berg.is_at_rest and looks_right(hoop, berg) and floats_right(berg)) { return none }
  Rehearsal { hoop, start: berg, melt: [], end: berg, film: proof_only([berg]) }
}

// Melts one more stitch, and returns none if what follows isn't fit to play.
pub fn Rehearsal.after(take self, stitch: Spot) -> Rehearsal? {
  claim if result is some(next) {
    next.hoop == (old self).hoop and 0 <= next.end.seams.size - (old self).end.seams.size <= 1
  }

  Rehearsal { hoop, start, melt, end, film } = take self
  var berg = end, sways: ProofOnly<List<Berg>> = proof_only([])

  // allow(slow-guard): the berg checks every stitch for itself, which costs little beside a sway.
  berg.unpick(stitch)
  if not settles_well(hoop, edit berg, edit sways) { return none }
  Rehearsal { hoop, start, melt: melt + [stitch], end: berg, film: proof_only(film + sways) }
}

// Plays the melt again, to see whether the water touches each stitch as it goes. Only a finished
// rehearsal is asked, so the search doesn't pay for this at every step.
pub fn Rehearsal.is_all_wet(self) -> Bool {
  claim terminates
  claim if result { melts_only_wet(self) }

  var berg = copy @start
  spec var at = 0
  loop {
    invariant 0 <= at < @film.size and identical(berg, @film[at])
    invariant every earlier in 0..at { melts_wet(self, @film[earlier]) }
    decreases @film.size - at

    proof what_comes_next(self, at)
    if berg.is_at_rest {
      stitch = @melt.get(@start.ice.stitches.size - berg.ice.stitches.size) else return true
      if not berg.wet_underside().has(stitch) { return false }

      // allow(slow-guard): this costs less than finding the underside did.
      berg.unpick(stitch)
    } else {
      berg.sway()
    }

    spec at += 1
  }
}

pub spec fn melts_only_wet(rehearsal: Rehearsal) -> Bool {
  every berg in rehearsal.film { melts_wet(rehearsal, berg) }
}

// If a stitch melts from this berg of the film, the water touches it.
spec fn melts_wet(rehearsal: Rehearsal, berg: Berg) -> Bool {
  melted = rehearsal.start.ice.stitches.size - berg.ice.stitches.size
  if berg.is_at_rest and 0 <= melted < rehearsal.melt.size {
    touches_water(berg, rehearsal.melt[melted])
  } else {
    true
  }
}

// Lets the berg come to rest, and returns whether that's fit to play. It has to look right all the
// way, gain a seam if and only if it's seen to go over, spare the old seams with that one, and
// then float right.
fn settles_well(hoop: Hoop, edit berg: Berg, edit film: ProofOnly<List<Berg>>) -> Bool {
  claim identical(berg.ice, (old berg).ice) and 0 <= berg.seams.size - (old berg).seams.size <= 1
  claim if result { berg.is_at_rest and is_swaying(film, old berg, berg) }
  claim if result {
    every moment in film { is_fit(hoop, moment) }
  }

  film = proof_only([berg])
  seams = berg.seams.size
  before = inspect(hoop, berg.ice, berg.shown_angle, berg.seams) else return false
  var went_over = false
  for _ in 0..longest_sway {
    invariant identical(berg.ice, (old berg).ice) and is_swaying(film, old berg, berg)
    invariant every at in 0..film.size - 1 { is_fit(hoop, film[at]) }
    invariant berg.is_at_rest or berg.seams.size == seams
    invariant berg.seams.size > seams or looks_right(hoop, berg)

    if berg.is_at_rest { break }
    shown_angle = berg.shown_angle
    berg.sway()
    film = proof_only(film + [berg])
    if berg.is_going_over() { went_over = true }

    // Comparing the bits tells the prover that it's the very same picture, as == wouldn't.
    if berg.shown_angle.bits() == shown_angle.bits() { continue }

    // A new seam doesn't show until the needle comes.
    after = inspect(hoop, berg.ice, berg.shown_angle, berg.seams[..seams]) else return false
    if not keeps_lengths(before, after) { return false }
  }

  if not berg.is_at_rest or went_over != (berg.seams.size > seams) { return false }
  if went_over and not (looks_right(hoop, berg) and spares_old_seams(berg)) { return false }
  floats_right(berg)
}

// Whether a film shows one berg swaying until it's another.
spec fn is_swaying(film: [Berg], from: Berg, to: Berg) -> Bool {
  film.size > 0
    and identical(film[0], from)
    and identical(film[film.size - 1], to)
    and every at in 1..film.size {
      not film[at - 1].is_at_rest and sways_to(film[at - 1], film[at])
    }
}

// Whether 85% to 95% of the berg is drawn under the surface. In a small hoop, one row can spoil
// that.
fn floats_right(berg: Berg) -> Bool {
  squares = berg.squares()
  85 * squares.size <= 100 * squares.count(is_underwater) <= 95 * squares.size
}

fn looks_right(hoop: Hoop, berg: Berg) -> Bool {
  inspect(hoop, berg.ice, berg.shown_angle, berg.seams) is not none
}

// Returns the length of each seam in a picture, or none if it doesn't look right. The berg has to
// be clear of the wood, be one piece with no holes, and show at least three stitches of every seam.
// The needle can't hide one of those, since it only passes over the row that the new seam covers.
fn inspect(hoop: Hoop, ice: Ice, angle: F64, seams: [Seam]) -> List<Int>? {
  pose = Pose(ice, angle)
  squares = ice.stitches.map(stitch => pose.on_cloth(stitch))
  if not (squares.all(square => hoop.holds(square)) and is_solid(squares)) { return none }
  lengths = seam_lengths(seams, pose, squares)
  if lengths.all(length => length >= 3) { lengths } else { none }
}

// How many of some squares each seam shows on.
pub fn seam_lengths(seams: [Seam], pose: Pose, squares: [Spot]) -> List<Int> {
  shown = squares.filter_map(square => on_top(seams, pose, square))
  List.filled_by(seams.size, at => shown.count(top => top == at))
}

// Whether each seam is about as long as it was before the berg turned. A diagonal takes three
// tenths fewer stitches than a level line, and a ragged edge may make a difference of four more.
fn keeps_lengths(before: [Int], after: [Int]) -> Bool {
  for at, length in after {
    if 10 * (min(length, before[at]) + 4) < 7 * max(length, before[at]) { return false }
  }

  true
}

// Whether the latest seam only crosses the older ones. If it covers more than three stitches of
// one, it's running along it, and that seam would vanish where nothing has melted.
fn spares_old_seams(berg: Berg) -> Bool {
  (pose, squares) = (berg.pose(), berg.squares())
  sewn = seam_lengths(berg.seams, pose, squares)
  for at, length in seam_lengths(berg.seams[..berg.seams.size - 1], pose, squares) {
    if length - sewn[at] > 3 { return false }
  }

  true
}
