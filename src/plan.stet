// Rehearses many currents, and keeps those that make the best sampler. A plan is only a berg, the
// order in which it melts, and a sea with room for it. The berg does its own rolling when that's
// played.
import random
import ./berg { Berg, longest_sway }
import ./current { Current }
import ./hoop { Hoop }
import ./ice { Ice, Spot, carve }
import ./patch { is_solid }
import ./pose { Pose }
import ./sea { Sea }
import ./seam { Seam, on_top }

pub const rolls = 5
const least_roll = 0.8  // In radians, so just over 45 degrees.

// How many drafts are kept after each roll.
const drafts_kept = 8

// How many currents are tried for each roll. Large bergs are slow to rehearse, so they get fewer.
fn currents_tried(ice: Ice) -> Size {
  if ice.stitches.size < 600 { 96 } else { 48 }
}

pub type Plan { pub readonly start: Berg, pub readonly melt: List<Spot>, pub readonly sea: Sea }
  claim @start.is_at_rest

// A plan so far, with the berg that it leaves and the marks that its rolls have earned.
type Draft { berg: Berg, melt: List<Spot> = [], drama: F64 = 0.0 }

// One current's try at one draft's next roll.
type Trial { draft: Size, current: Current, outcome: Draft? = none }

pub type NoPlan {}

// Now and then no draft will do, and another berg is carved. It's rare to need a third.
pub fn Plan.new(hoop: Hoop, edit rng: random.Rng, most_bergs: Size = 20) -> Plan {
  // The prover can't show that the whole search ends, since its trials run on several cores. So it
  // counts them, and shows that each one ends.
  claim rehearse.calls.size <= most_bergs

  for _ in 0..most_bergs {
    var start = most_upright_berg(hoop.berg_radius(), edit rng)
    if not start.is_at_rest or not settles_well(hoop, edit start) { continue }
    for draft in rehearse(hoop, start, edit rng) {
      sea = Sea(hoop, draft.berg.squares())
      if sea.room() >= draft.melt.size { return Plan { start, melt: draft.melt, sea } }
    }
  }

  fail NoPlan {}
}

// Lets the berg come to rest, and returns whether that's fit to play. It has to look right all the
// way, gain a seam if and only if it's seen to go over, and then show between 85% and 95% of itself
// under the surface. In a small hoop, one row can spoil that.
//
// Every frame that's played shows a berg that has been through here.
fn settles_well(hoop: Hoop, edit berg: Berg) -> Bool {
  seams = berg.seams.size
  before = inspect(hoop, berg.ice, berg.shown_angle, berg.seams) else return false
  var went_over = false
  for _ in 0..longest_sway {
    if berg.is_at_rest { break }
    shown_angle = berg.shown_angle
    berg.sway()
    if berg.is_going_over() { went_over = true }
    if berg.shown_angle == shown_angle { continue }

    // A new seam doesn't show until the needle comes.
    after = inspect(hoop, berg.ice, berg.shown_angle, berg.seams[..seams]) else return false
    if not keeps_lengths(before, after) { return false }
  }

  if not berg.is_at_rest or went_over != (berg.seams.size > seams) { return false }
  if went_over and inspect(hoop, berg.ice, berg.shown_angle, berg.seams) is none { return false }
  pose = berg.pose()
  stitches = berg.ice.stitches
  under = stitches.count(stitch => pose.on_cloth(stitch).y < 0)
  85 * stitches.size <= 100 * under <= 95 * stitches.size
}

// Returns the length of each seam in a picture, or none if it doesn't look right. The berg has to
// be clear of the wood, be one piece with no holes, and show at least three stitches of every seam.
// The needle can't hide one of those, since it only passes over the row that the new seam covers.
fn inspect(hoop: Hoop, ice: Ice, angle: F64, seams: [Seam]) -> List<Int>? {
  pose = Pose(ice, angle)
  squares = ice.stitches.map(stitch => pose.on_cloth(stitch))
  if not (squares.all(square => hoop.holds(square)) and is_solid(squares)) { return none }
  lengths = seam_lengths(seams, pose, squares)
  if lengths.all(length => length >= 3) { lengths } else { none }
}

// How many of some squares each seam shows on.
fn seam_lengths(seams: [Seam], pose: Pose, squares: [Spot]) -> List<Int> {
  shown = squares.filter_map(square => on_top(seams, pose, square))
  List.filled_by(seams.size, at => shown.count(top => top == at))
}

// Whether each seam is about as long as it was before the berg turned. A diagonal takes three
// tenths fewer stitches than a level line, and a ragged edge may make a difference of four more.
fn keeps_lengths(before: [Int], after: [Int]) -> Bool {
  for at, length in after {
    if 10 * (min(length, before[at]) + 4) < 7 * max(length, before[at]) { return false }
  }

  true
}

// The drafts that roll the berg often enough, with the best first.
fn rehearse(hoop: Hoop, start: Berg, edit rng: random.Rng) -> List<Draft> {
  claim Current.random.calls.size <= 480

  var drafts: List<Draft> = [Draft { berg: start }]
  for _ in 0..rolls {
    var trials = List.filled_by(currents_tried(start.ice), index => {
      draft = index % drafts.size
      Trial { draft, current: Current.random(drafts[draft].berg, edit rng) }
    })

    trials.parallel_each((_, edit trial) => {
      trial.outcome = drafts[trial.draft].after_roll(hoop, trial.current)
    })

    drafts = trials.filter_map(trial => trial.outcome)
    if drafts.is_empty() { break }
    drafts.sort_by(draft => -(draft.drama + beauty(draft.berg) + draft.prospects()))
    drafts.truncate(drafts_kept)
  }

  drafts
}

// Carves a few bergs, and returns the one that floats with its peaks nearest to upright.
fn most_upright_berg(radius: F64, edit rng: random.Rng) -> Berg {
  claim terminates

  bergs = List.filled_by(12, _ => {
    var berg = Berg(carve(radius, edit rng))
    berg.settle()
    berg
  })

  bergs.min_by(berg => berg.angle.abs()) else never
}

// Lets a current work until the berg rests in a new position. Returns none if it only slumps there,
// if it looks wrong on the way, or if half of the original ice goes first.
fn Draft.after_roll(self, hoop: Hoop, current: Current) -> Draft? {
  claim terminates

  var next = copy self
  while next.melt.size < next.berg.ice.stitches.size {
    stitch = try current.next_stitch(next.berg)
    leaning = next.berg.angle

    // allow(slow-guard): the berg checks every stitch for itself, which costs little beside a sway.
    next.berg.unpick(stitch)
    if not settles_well(hoop, edit next.berg) { return none }
    next.melt.push(stitch)
    if next.berg.seams.size > @berg.seams.size {
      turn = (next.berg.angle - leaning).abs()
      if turn < least_roll { return none }
      next.drama += drama(turn)
      return next
    }
  }

  none
}

// The fewest stitches that any seam has on the cloth, apart from those that a later seam covers.
fn shortest_seam(berg: Berg) -> Int {
  pose = berg.pose()
  lengths = seam_lengths(berg.seams, pose, berg.ice.stitches.map(stitch => pose.on_cloth(stitch)))
  lengths.min() else panic("a berg that has rested has a seam")
}

// The marks for leaving room for more rolls, which a small berg soon runs out of. They go to a
// draft whose shortest seam can spare a few stitches, and that hasn't melted more than its rolls'
// share.
fn Draft.prospects(self) -> F64 {
  spent = F64(2 * @melt.size) / F64(@melt.size + @berg.ice.stitches.size)
  share = F64(@berg.seams.size - 1) / F64(rolls)
  F64(min(shortest_seam(@berg), 7)) - 30.0 * max(spent - share, 0.0)
}

// The marks for a roll through this many radians. Most of them are won by 75 degrees.
fn drama(turn: F64) -> F64 { 2.0 * min(turn, 1.3) + 0.5 * min(turn, 2.4) }

// The marks for how a berg looks: a stout body with a white top, and long seams that keep apart
// but cross.
fn beauty(berg: Berg) -> F64 {
  pose = berg.pose()
  squares = Set.of(berg.ice.stitches.map(stitch => pose.on_cloth(stitch)))
  white = squares.count(square => square.y >= 0 and berg.seam_at(pose, square) is none)
  25.0 * F64(white) / F64(squares.size)
    - 5.0 * sprawl(berg.ice)
    - 0.5 * outline(squares) / berg.ice.radius()
    + seam_marks(berg)
}

// This is 1 for a disc, and more for any other shape.
fn sprawl(ice: Ice) -> F64 {
  center = ice.center()
  spread = ice.stitches.keys().sum(stitch => (stitch.point() - center).length_squared())
  2.0 * spread / F64(ice.stitches.size) / ice.radius().powi(2)
}

// The length of the outline, which grows with every notch and crumb.
fn outline(squares: Set<Spot>) -> F64 {
  right_edges = squares.count(square => not squares.has(Spot { ..square, x: square.x + 1 }))
  top_edges = squares.count(square => not squares.has(Spot { ..square, y: square.y + 1 }))
  F64(2 * (right_edges + top_edges))
}

fn seam_marks(berg: Berg) -> F64 {
  stitches = berg.ice.stitches.keys()
  inner = stitches.filter(stitch => berg.ice.exposure(stitch) <= 1)
  radius = berg.ice.radius()
  var marks = 0.0
  for at, seam in berg.seams {
    length = F64(stitches.count(stitch => is_near(seam, stitch, 0.5))) / radius
    outside = stitches.count(stitch => seam.height_of(stitch.point()) >= 0.5)
    depth = 10.0 * F64(outside) / F64(stitches.size)
    along = inner.filter(stitch => is_near(seam, stitch, 0.6))
    alone = along.count(stitch => berg.seams.count(other => is_near(other, stitch, 1.3)) == 1)
    marks += (length * depth).sqrt() + (F64(alone) / radius).sqrt()

    // Seams that are within about 35 degrees of each other blur into one band.
    for other in berg.seams[..at] {
      likeness = (other.angle - seam.angle).cos()
      if likeness > 0.82 {
        marks -= 8.0 * (likeness - 0.82)
      } else if along.any(stitch => is_near(other, stitch, 0.6)) {
        marks += 0.5
      }
    }
  }

  marks
}

fn is_near(seam: Seam, stitch: Spot, distance: F64) -> Bool {
  seam.height_of(stitch.point()).abs() < distance
}
