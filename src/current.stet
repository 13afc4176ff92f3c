// A current decides which stitch the water takes next, and that's all it can do to the berg.
//
// Melting at random wears the old seams away long before the berg rolls. So each current works on
// the ice that stands in the way of one particular roll, and spares the seams where it can.
import math { tau }
import random
import vectors { Vec2 }
import ./berg { Berg }
import ./buoyancy { skyward, trim }
import ./ice { Ice, Spot }

// The stitches that a current chooses from. Only wet ones may melt, so `underside` looks needless,
// but the samplers in kept titles were found with it. Without it, those titles would stitch other
// samplers. Plan.new says when each is used.
pub type Reach = underside | wet_underside

pub type Current {
  // The angle that the berg would roll toward if nothing stood in its way.
  goal: F64,
  // The side of the ice where the water is warmer, and by how much.
  warmth: Vec2<F64>,
  reach: Reach,
}

// A current that works toward a roll of between 57 and 160 degrees, one way or the other.
pub fn Current.random(berg: Berg, reach: Reach, edit rng: random.Rng) -> Current {
  way = if rng.chance(0.5) { 1.0 } else { -1.0 }
  goal = berg.angle + way * (1.0 + 1.8 * rng.float())
  Current { goal, warmth: skyward(tau * rng.float()) * rng.float(), reach }
}

// Returns none if the water can't reach any stitch.
pub fn Current.next_stitch(self, berg: Berg) -> Spot? {
  (foot, crest) = hardest_climb(berg.ice, berg.angle, @goal)
  center = berg.ice.center()
  radius = berg.ice.radius()
  choices = if @reach == :underside { berg.underside() } else { berg.wet_underside() }
  choices.max_by(stitch => {
    point = stitch.point()
    outward = (point - center) / radius
    easing = (crest.relief(point, center) - foot.relief(point, center)) / radius

    // Stitches that stick out go first, which keeps the berg stout and its outline smooth.
    sticking_out = 0.6 * F64(berg.ice.exposure(stitch)) + 0.7 * outward.length()
    easing + sticking_out + outward.dot(@warmth) - hold(berg, point)
  })
}

// How tightly the old seams hold a stitch. They hold the ice outside them best, since that's what
// keeps them off the edge.
fn hold(berg: Berg, point: Vec2<F64>) -> F64 {
  is_outside = berg.seams.any(seam => seam.height_of(point) >= 0.7)
  is_on = berg.seams.any(seam => seam.height_of(point).abs() < 0.7)
  (if is_outside { 0.8 } else { 0.0 }) + (if is_on { 0.3 } else { 0.0 })
}

// One of the angles that a roll has to pass through.
type Waypoint { up: Vec2<F64>, level: F64, energy: F64 }

// How much lower the energy at this angle would be without a stitch, in arbitrary units. A stitch
// in the air counts ten times over, since only a tenth of the ice is there.
fn Waypoint.relief(self, point: Vec2<F64>, center: Vec2<F64>) -> F64 {
  10.0 * max(point.dot(@up) - @level, 0.0) - (point - center).dot(@up)
}

const legs = 8

// The energy that a berg has to lose in each radian to keep rolling against the drag.
const least_slope = 0.0006

// The foot and the crest of the greatest rise in energy on the way from one angle to another.
fn hardest_climb(ice: Ice, from: F64, to: F64) -> (Waypoint, Waypoint) {
  way = List.filled_by(legs + 1, leg => {
    turn = (to - from) * F64(leg) / F64(legs)
    there = trim(ice, from + turn)
    energy = there.energy + least_slope * turn.abs()
    Waypoint { up: skyward(from + turn), level: there.level, energy }
  })

  var foot = way[0], crest = way[1]
  for at, start in way {
    for end in way[at + 1..] {
      if end.energy - start.energy > crest.energy - foot.energy { (foot, crest) = (start, end) }
    }
  }

  (foot, crest)
}
