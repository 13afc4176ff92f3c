// The rules for how a printed berg gains its seams, and carries them as it turns.
import vectors { Vec2 }
import ./frames { Frame }
import ./melting { rest_frames }

// How many stitches a seam may gain or lose at a new slant.
const few = 4

// How many stitches of an old seam a new one may cover where they cross.
const crossing = 3

// Each rest leaves its seam on all of the ice at the surface, and changes nothing else. It may
// cross an old seam, but not run along it.
pub fn wrong_sewing(all: [Frame]) -> Text? {
  for frames in all.chunks_by(frame => frame.seams.size) {
    before = frames[0]
    latest = before.seams.size - 1
    after = frames.get(rest_frames - 1) else return "seam {latest + 1} has no rest"
    for (x, y), seam in before.ice {
      wanted = if y == before.surface { some(latest) } else { seam }
      if seam == latest or after.ice[(x, y)] != wanted {
        return "seam {latest + 1} isn't sewn along the surface"
      }
    }

    for seam in 0..latest {
      covered = before.seams[seam] - after.seams[seam]
      if covered > crossing {
        return "seam {latest + 1} covers {covered} stitches of seam {seam + 1}"
      }
    }
  }

  none
}

// Each picture of a turning berg is the one that it set off from, with its ice and its seams all
// turned by one angle.
pub fn slipped_seam(all: [Frame]) -> Text? {
  var start = 0, degrees = 0
  for number in 1..all.size {
    before = all[number - 1]
    frame = all[number]
    if frame.ice.size < before.ice.size {
      (start, degrees) = (number, 0)
    } else if frame.ice != before.ice and not before.caption.starts_with("It rests") {
      if not keeps_lengths(all[start], frame) {
        return "the seams go from {all[start].seams} to {frame.seams} stitches in frame {number}"
      }

      degrees = turn_between(all[start], frame, degrees)
        else return "the seams don't turn with the ice in frame {number}"
    }
  }

  none
}

// A diagonal takes three tenths fewer stitches than a level line of the same length.
fn keeps_lengths(from: Frame, to: Frame) -> Bool {
  for seam, length in from.seams {
    (shorter, longer) = (min(length, to.seams[seam]), max(length, to.seams[seam]))
    if 10 * (shorter + few) < 7 * longer { return false }
  }

  true
}

// An angle that turns one picture into the other. The search spreads out from a guess.
fn turn_between(from: Frame, to: Frame, guess: Int) -> Int? {
  for away in 0..=180 {
    for degrees in [guess + away, guess - away] {
      if covers(from, to, degrees) and covers(to, from, -degrees) { return degrees }
    }
  }

  none
}

// Whether one picture, turned about its middle, lies on another. All but a few stitches of the ice,
// and of each seam, have to come within a square of their like. A later seam may hide an older one.
fn covers(from: Frame, to: Frame, degrees: Int) -> Bool {
  angle = F64(degrees).to_radians()
  turn = Vec2 { x: angle.cos(), y: angle.sin() }
  (pivot, target) = (middle(from), middle(to))
  var strays = List.filled(from.seams.size, 0), overhang = 0
  for (x, y), seam in from.ice {
    point = (Vec2 { x: F64(x), y: F64(y) } - pivot).rotate(turn) + target

    // Each picture may move a stitch by a square, which can take the tip of a peak two away.
    if not is_near(to, point, _ => true) { overhang += 1 }
    if overhang > few { return false }
    if seam is some(own) and not is_near(to, point, other => other is some(top) and top >= own) {
      strays[own] += 1
    }
  }

  strays.all(count => count <= few)
}

fn middle(frame: Frame) -> Vec2<F64> {
  var total = Vec2<F64>.zero()
  for (x, y), _ in frame.ice { total += Vec2 { x: F64(x), y: F64(y) } }
  total / F64(frame.ice.size)
}

// Whether there's a stitch of some kind on the square that holds a point, or on one beside it.
fn is_near(frame: Frame, point: Vec2<F64>, is_wanted: fn(Int?) -> Bool) -> Bool {
  x = point.x.round().to_int() else panic("a point is off the cloth")
  y = point.y.round().to_int() else panic("a point is off the cloth")
  [0, -1, 1].any(across => [0, -1, 1].any(down => {
    frame.ice.get((x + across, y + down)) is some(seam) and is_wanted(seam)
  }))
}
