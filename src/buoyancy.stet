// Archimedes for stitches: how deep the ice floats at an angle, and which way that twists it.
// Angles are in radians, counterclockwise. A stitch moves as the ice turns, but is always an
// upright square, as it is on the cloth.
import vectors { Vec2 }
import ./ice { Ice }

// Heights are whole numbers, with this many to a stitch.
const stitch_height = 1024

// Room for ice that's far larger than any hoop.
type Height = i32 where -1_000_000 <= it <= 1_000_000
type Level = Int where -2_000_000 <= it <= 2_000_000

// The direction of the sky in the ice's own coordinates, when the ice has turned by `angle`.
pub fn skyward(angle: F64) -> Vec2<F64> { Vec2 { x: angle.sin(), y: angle.cos() } }

// How much of some stitches is underwater, given the heights of their lower edges.
fn sunk(bottoms: [Height], level: Level) -> Int {
  bottoms.sum(bottom => (level - Int(bottom)).clamp(0, stitch_height))
}

// The lowest level of the sea that covers nine tenths of the stitches.
fn waterline(bottoms: [Height]) -> Level {
  require not bottoms.is_empty()
  claim 10 * sunk(bottoms, result) >= 9 * 1024 * bottoms.size
  claim 10 * sunk(bottoms, result - 1) < 9 * 1024 * bottoms.size

  var low: Level = Int(bottoms.min() else never)
  var high: Level = Int(bottoms.max() else never) + stitch_height
  while high - low > 1 {
    // The sea covers too little at `low`, and enough at `high`.
    invariant 10 * sunk(bottoms, low) < 9 * 1024 * bottoms.size <= 10 * sunk(bottoms, high)

    middle = low + (high - low) / 2
    if 10 * sunk(bottoms, middle) < 9 * stitch_height * bottoms.size {
      low = middle
    } else {
      high = middle
    }
  }

  high
}

// How the ice floats when it's held at one angle.
pub data Trim {
  // The height of the sea above the ice's origin, in stitches.
  level: F64,
  // How far the center of buoyancy is to the right of the center of gravity, in radii. The ice is
  // balanced if that's 0, and is twisted counterclockwise if it's positive.
  arm: F64,
  // How far the center of gravity is above the center of buoyancy, in radii. This is the ice's
  // potential energy, so it turns toward angles where that's lower.
  energy: F64,
}

pub fn trim(ice: Ice, angle: F64) -> Trim {
  up = skyward(angle)
  bottoms = ice.stitches.map(spot => height_of(spot.point().dot(up) - 0.5))
  level = waterline(bottoms)

  var moment = Vec2<F64>.zero(), displaced = 0.0, at = 0
  for spot in ice.stitches {
    share = F64((level - Int(bottoms[at])).clamp(0, stitch_height)) / F64(stitch_height)

    // The part of a stitch that's underwater has its middle below the stitch's own.
    moment += (spot.point() - up * ((1.0 - share) / 2.0)) * share
    displaced += share
    at += 1
  }

  offset = (moment / displaced - ice.center()) / ice.radius()
  Trim { level: F64(level) / F64(stitch_height), arm: offset.cross(up), energy: -offset.dot(up) }
}

fn height_of(stitches: F64) -> Height {
  Height(i32((stitches * F64(stitch_height)).to_int() else panic("a height is out of range")))
}
