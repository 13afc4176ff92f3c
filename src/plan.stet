// Rehearses many currents, and keeps those that make the best sampler. A plan is only some ice and
// the order in which it melts. The berg does its own rolling when that's played.
import random
import ./berg { Berg }
import ./current { Current }
import ./ice { Ice, Spot, carve }
import ./seam { Seam }

pub const rolls = 5
const least_roll = 0.8  // In radians, so just over 45 degrees.

// How many drafts are kept after each roll, and how many currents are tried on them in all.
const drafts_kept = 4
const currents_tried = 32

pub data Plan { ice: Ice, melt: List<Spot> }

// A plan so far, with the berg that it leaves and the marks that its rolls have earned.
type Draft { berg: Berg, melt: List<Spot> = [], drama: F64 = 0.0 }

// One current's try at one draft's next roll.
type Trial { draft: Size, current: Current, outcome: Draft? = none }

// Now and then a berg is too steady for any current, and another is carved in its place.
pub fn Plan.new(radius: F64, edit rng: random.Rng) -> Plan {
  loop {
    start = most_upright_berg(radius, edit rng)
    if rehearse(start, edit rng) is some(melt) { return Plan { ice: start.ice, melt } }
  }
}

// The best melt that was found, or none if nothing rolled the berg often enough.
fn rehearse(start: Berg, edit rng: random.Rng) -> List<Spot>? {
  var drafts: List<Draft> = [Draft { berg: start }]
  for _ in 0..rolls {
    var trials = List.filled_by(currents_tried, index => {
      draft = index % drafts.size
      Trial { draft, current: Current.random(drafts[draft].berg, edit rng) }
    })

    trials.parallel_each((_, edit trial) => {
      trial.outcome = drafts[trial.draft].after_roll(trial.current)
    })

    drafts = trials.filter_map(trial => trial.outcome)
    if drafts.is_empty() { return none }
    drafts.sort_by(draft => -(draft.drama + beauty(draft.berg)))
    drafts.truncate(drafts_kept)
  }

  drafts[0].melt
}

// Carves a few bergs, and returns the one that floats with its peaks nearest to upright.
fn most_upright_berg(radius: F64, edit rng: random.Rng) -> Berg {
  bergs = List.filled_by(12, _ => {
    var berg = Berg(carve(radius, edit rng))
    berg.settle()
    berg
  })

  bergs.min_by(berg => berg.angle.abs()) else never
}

// Lets a current work until the berg rests in a new position. Returns none if it only slumps there,
// if a seam is lost, or if half of the original ice goes first.
fn Draft.after_roll(self, current: Current) -> Draft? {
  var next = copy self
  while next.melt.size < next.berg.ice.stitches.size {
    stitch = try current.next_stitch(next.berg)
    leaning = next.berg.angle

    // allow(slow-guard): the berg checks every stitch for itself, which costs little beside a sway.
    next.berg.unpick(stitch)
    next.berg.settle()
    next.melt.push(stitch)
    if next.berg.seams.size > @berg.seams.size {
      turn = (next.berg.angle - leaning).abs()
      if turn < least_roll or not shows_every_seam(next.berg) { return none }
      next.drama += drama(turn)
      return next
    }
  }

  none
}

// Whether each seam has at least three stitches on the cloth that no later seam covers.
fn shows_every_seam(berg: Berg) -> Bool {
  pose = berg.pose()
  on_top = berg.ice.stitches.keys().filter_map(stitch => berg.seam_at(pose, pose.on_cloth(stitch)))
  List.filled_by(berg.seams.size, at => on_top.count(top => top == at)).all(count => count >= 3)
}

// The marks for a roll through this many radians. Most of them are won by 75 degrees.
fn drama(turn: F64) -> F64 { 2.0 * min(turn, 1.3) + 0.5 * min(turn, 2.4) }

// The marks for how a berg looks: a stout body, with long seams that keep apart but cross.
fn beauty(berg: Berg) -> F64 {
  center = berg.ice.center()
  radius = berg.ice.radius()
  points = berg.ice.stitches.map(stitch => stitch.point())
  inner = berg.ice.stitches.keys().filter(stitch => berg.ice.exposure(stitch) <= 1)

  // This is 1 for a disc, and more for any other shape.
  sprawl =
    2.0 * points.sum(point => (point - center).length_squared()) / F64(points.size) / radius.powi(2)
  var marks = -5.0 * sprawl
  for at, seam in berg.seams {
    length = points.count(point => seam.height_of(point).abs() < 0.5)
    outside = points.count(point => seam.height_of(point) >= 0.5)
    along = inner.filter(stitch => is_near(seam, stitch, 0.6))
    alone = along.count(stitch => berg.seams.count(other => is_near(other, stitch, 1.3)) == 1)
    crossings = berg.seams[..at].count(other => {
      (other.angle - seam.angle).sin().abs() > 0.4
        and along.any(stitch => is_near(other, stitch, 0.6))
    })

    depth = 10.0 * F64(outside) / F64(points.size)
    marks += (F64(length) / radius * depth).sqrt()
      + (F64(alone) / radius).sqrt()
      + 0.5 * F64(crossings)
  }

  marks
}

fn is_near(seam: Seam, stitch: Spot, distance: F64) -> Bool {
  seam.height_of(stitch.point()).abs() < distance
}
