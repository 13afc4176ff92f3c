// Rehearses many currents, and keeps those that make the best sampler. A plan is only a berg, the
// order in which it melts, and a sea with room for it. The berg does its own rolling when that's
// played.
import random
import ./berg { Berg }
import ./current { Current, Reach }
import ./hoop { Hoop }
import ./ice { Ice, Spot, carve }
import ./pose { is_underwater }
import ./rehearsal { Rehearsal, melts_only_wet, seam_lengths }
import ./sea { Sea }
import ./seam { Seam }

pub const rolls = 5
const least_roll = 0.8  // In radians, so just over 45 degrees.

// How many drafts are kept after each roll.
const drafts_kept = 8

// How many currents are tried for each roll. Large bergs are slow to rehearse, so they get fewer.
fn currents_tried(ice: Ice) -> Size {
  if ice.stitches.size < 600 { 96 } else { 48 }
}

pub type Plan { pub readonly rehearsal: Rehearsal, pub readonly sea: Sea }
  claim @rehearsal.end.seams.size == 6
  claim melts_only_wet(@rehearsal)
  claim @sea.threads.is_empty() and @sea.room() >= @rehearsal.melt.size
  claim @sea.hoop == @rehearsal.hoop and @sea.last_berg == @rehearsal.end.squares()

// A plan so far, with the marks that its rolls have earned.
type Draft { rehearsal: Rehearsal, drama: F64 = 0.0 }

// One current's try at one draft's next roll.
type Trial { draft: Size, current: Current, outcome: Draft? = none }

pub type NoPlan {}

// Now and then no draft will do, and another berg is carved. It's rare to need a third.
pub fn Plan.new(hoop: Hoop, edit rng: random.Rng, most_bergs: Size = 20) -> Plan {
  claim if succeeds { result.rehearsal.hoop == hoop }

  // The prover can't show that the whole search ends, since its trials run on several cores. So it
  // counts them, and shows that each one ends.
  claim rehearse.calls.size <= most_bergs

  // Currents that kept to wet stitches from the start would give kept titles other samplers. So
  // they only do once a draft has been turned down for a dry one.
  var reach = Reach.underside
  for _ in 0..most_bergs {
    start = Rehearsal(hoop, most_upright_berg(hoop.berg_radius(), edit rng)) else continue
    for draft in rehearse(start, reach, edit rng) {
      rehearsal = draft.rehearsal
      sea = Sea(hoop, rehearsal.end.squares())
      if sea.room() < rehearsal.melt.size { continue }
      if rehearsal.is_all_wet() { return Plan { rehearsal, sea } }
      reach = :wet_underside
    }
  }

  fail NoPlan {}
}

// The drafts that roll the berg often enough, with the best first.
fn rehearse(start: Rehearsal, reach: Reach, edit rng: random.Rng) -> List<Draft> {
  claim Current.random.calls.size <= 480
  claim every draft in result { has_rolled(draft, start, rolls) }

  var drafts: List<Draft> = [Draft { rehearsal: start }]
  for roll in 0..rolls {
    invariant every draft in drafts { has_rolled(draft, start, roll) }

    var trials = List.filled_by(currents_tried(start.end.ice), index => {
      draft = index % drafts.size
      Trial { draft, current: Current.random(drafts[draft].rehearsal.end, reach, edit rng) }
    })

    trials.parallel_each((_, edit trial) => {
      invariant every each in trials {
        if each.outcome is some(draft) { has_rolled(draft, start, roll + 1) }
      }

      trial.outcome = drafts[trial.draft].after_roll(trial.current)
    })

    drafts = trials.filter_map(trial => trial.outcome)
    if drafts.is_empty() { break }
    drafts.sort_by(draft => -(draft.drama + beauty(draft.rehearsal.end) + draft.prospects()))
    drafts.truncate(drafts_kept)
  }

  drafts
}

spec fn has_rolled(draft: Draft, start: Rehearsal, times: Int) -> Bool {
  draft.rehearsal.hoop == start.hoop
    and draft.rehearsal.end.seams.size == start.end.seams.size + times
}

// Carves a few bergs, and returns the one that floats with its peaks nearest to upright.
fn most_upright_berg(radius: F64, edit rng: random.Rng) -> Berg {
  claim terminates
  claim result.seams.size == Int(result.is_at_rest)

  bergs = List.filled_by(12, _ => {
    var berg = Berg(carve(radius, edit rng))
    berg.settle()
    berg
  })

  bergs.min_by(berg => berg.angle.abs()) else never
}

// Lets a current work until the berg rests in a new position. Returns none if it only slumps there,
// if it looks wrong on the way, or if half of the original ice goes first.
fn Draft.after_roll(self, current: Current) -> Draft? {
  claim terminates
  claim if result is some(draft) { has_rolled(draft, @rehearsal, 1) }

  var next = copy @rehearsal
  while next.melt.size < next.end.ice.stitches.size {
    stitch = try current.next_stitch(next.end)
    leaning = next.end.angle
    next = try next.after(stitch)
    if next.end.seams.size > @rehearsal.end.seams.size {
      turn = (next.end.angle - leaning).abs()
      if turn < least_roll { return none }
      return Draft { rehearsal: next, drama: @drama + drama(turn) }
    }
  }

  none
}

// The fewest stitches that any seam has on the cloth, apart from those that a later seam covers.
fn shortest_seam(berg: Berg) -> Int {
  lengths = seam_lengths(berg.seams, berg.pose(), berg.squares())
  lengths.min() else panic("a berg that has rested has a seam")
}

// The marks for leaving room for more rolls, which a small berg soon runs out of. They go to a
// draft whose shortest seam can spare a few stitches, and that hasn't melted more than its rolls'
// share.
fn Draft.prospects(self) -> F64 {
  spent = F64(2 * @rehearsal.melt.size) / F64(@rehearsal.start.ice.stitches.size)
  share = F64(@rehearsal.end.seams.size - 1) / F64(rolls)
  F64(min(shortest_seam(@rehearsal.end), 7)) - 30.0 * max(spent - share, 0.0)
}

// The marks for a roll through this many radians. Most of them are won by 75 degrees.
fn drama(turn: F64) -> F64 { 2.0 * min(turn, 1.3) + 0.5 * min(turn, 2.4) }

// The marks for how a berg looks: a stout body with a white top, and long seams that keep apart
// but cross.
fn beauty(berg: Berg) -> F64 {
  pose = berg.pose()
  squares = Set.of(berg.ice.stitches.map(stitch => pose.on_cloth(stitch)))
  white = squares.count(square => not is_underwater(square) and berg.seam_at(pose, square) is none)
  25.0 * F64(white) / F64(squares.size)
    - 5.0 * sprawl(berg.ice)
    - 0.5 * outline(squares) / berg.ice.radius()
    + seam_marks(berg)
}

// This is 1 for a disc, and more for any other shape.
fn sprawl(ice: Ice) -> F64 {
  center = ice.center()
  spread = ice.stitches.keys().sum(stitch => (stitch.point() - center).length_squared())
  2.0 * spread / F64(ice.stitches.size) / ice.radius().powi(2)
}

// The length of the outline, which grows with every notch and crumb.
fn outline(squares: Set<Spot>) -> F64 {
  right_edges = squares.count(square => not squares.has(Spot { ..square, x: square.x + 1 }))
  top_edges = squares.count(square => not squares.has(Spot { ..square, y: square.y + 1 }))
  F64(2 * (right_edges + top_edges))
}

fn seam_marks(berg: Berg) -> F64 {
  stitches = berg.ice.stitches.keys()
  inner = stitches.filter(stitch => berg.ice.exposure(stitch) <= 1)
  radius = berg.ice.radius()
  var marks = 0.0
  for at, seam in berg.seams {
    length = F64(stitches.count(stitch => is_near(seam, stitch, 0.5))) / radius
    outside = stitches.count(stitch => seam.height_of(stitch.point()) >= 0.5)
    depth = 10.0 * F64(outside) / F64(stitches.size)
    along = inner.filter(stitch => is_near(seam, stitch, 0.6))
    alone = along.count(stitch => berg.seams.count(other => is_near(other, stitch, 1.3)) == 1)
    marks += (length * depth).sqrt() + (F64(alone) / radius).sqrt()

    // Seams that are within about 35 degrees of each other blur into one band.
    for other in berg.seams[..at] {
      likeness = (other.angle - seam.angle).cos()
      if likeness > 0.82 {
        marks -= 8.0 * (likeness - 0.82)
      } else if along.any(stitch => is_near(other, stitch, 0.6)) {
        marks += 0.5
      }
    }
  }

  marks
}

fn is_near(seam: Seam, stitch: Spot, distance: F64) -> Bool {
  seam.height_of(stitch.point()).abs() < distance
}
