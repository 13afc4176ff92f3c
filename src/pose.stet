// Lays the turned ice on the cloth, where stitches can only sit on whole squares. On the cloth,
// x = 0 is under the berg's center, rows from y = 0 up are air, and the rest are sea.
import math { pi }
import vectors { Vec2 }
import ./buoyancy { skyward }
import ./ice { Ice, Spot, nearest }

// The first row that's underwater, along which the sea's surface is stitched.
pub const surface_row = -1

pub fn is_underwater(square: Spot) -> Bool { square.y <= surface_row }

const slope_unit = 4096

// A rotation, as some quarter turns and then three shears. Each shear slides whole rows or columns,
// so stitches never collide, as they would if each were turned and then rounded. Neighbors can
// still land two squares apart, so a plan has to keep clear of the poses that tear its berg.
type Turn { quarters: Int, row_slope: Int, column_slope: Int }

fn Turn.by(angle: F64) -> Turn {
  quarters = nearest(angle / (pi / 2.0))
  rest = angle - F64(quarters) * pi / 2.0
  Turn {
    quarters,
    row_slope: nearest(-(rest / 2.0).tan() * F64(slope_unit)),
    column_slope: nearest(rest.sin() * F64(slope_unit)),
  }
}

fn Turn.apply(self, spot: Spot) -> Spot {
  (x, y) = match @quarters.floor_mod(4) {
    0 => (spot.x, spot.y)
    1 => (-spot.y, spot.x)
    2 => (-spot.x, -spot.y)
    else => (spot.y, -spot.x)
  }

  slid_x = x + slide(@row_slope, y)
  slid_y = y + slide(@column_slope, slid_x)
  Spot { x: slid_x + slide(@row_slope, slid_y), y: slid_y }
}

fn slide(slope: Int, distance: Int) -> Int {
  (slope * distance + slope_unit / 2).floor_div(slope_unit)
}

pub type Pose {
  pub readonly angle: F64,
  pub readonly up: Vec2<F64>,  // The direction of the sky, in the ice's own coordinates.
  turn: Turn,
  origin: Spot,
}
  // The stitches and the seams are turned by the same angle.
  claim @turn == Turn.by(@angle) and identical(@up, skyward(@angle))

pub fn Pose.new(ice: Ice, angle: F64) -> Pose {
  claim shows_nine_tenths(result, ice)

  turn = Turn.by(angle)
  x = nearest(ice.center().rotate(Vec2 { x: angle.cos(), y: angle.sin() }).x)
  rows = ice.stitches.map(spot => turn.apply(spot).y)
  y = first_dry_row(rows)
  pose = Pose { angle, up: skyward(angle), turn, origin: Spot { x, y } }
  spec drawn = ice.stitches.keys().map(stitch => row_of(pose, stitch))
  prove every at in 0..rows.size { drawn[at] == rows[at] - y }
  prove every other: Row { miss(drawn, 0) <= miss(drawn, other.y) } by {
    miss_moves_with_the_rows(rows, drawn, y, other.y)
  }

  pose
}

// The square of the cloth that holds a stitch of the ice.
pub fn Pose.on_cloth(self, stitch: Spot) -> Spot {
  claim result.y == row_of(self, stitch)

  turned = @turn.apply(stitch)
  Spot { x: turned.x - @origin.x, y: turned.y - @origin.y }
}

pub proof fn stitches_never_collide(pose: Pose, one: Spot, other: Spot) {
  claim if one != other { pose.on_cloth(one) != pose.on_cloth(other) }
}

// The exact point of the ice that's at the middle of a square of the cloth.
pub fn Pose.in_ice(self, square: Spot) -> Vec2<F64> {
  (square.point() + @origin.point()).rotate(Vec2 { x: @up.y, y: -@up.x })
}

// Any row at all, even one that an Int can't hold.
spec data Row { y: Int }

// Whether no other row for the sea would put nearer to nine tenths of the drawn stitches under it.
pub spec fn shows_nine_tenths(pose: Pose, ice: Ice) -> Bool {
  rows = ice.stitches.keys().map(stitch => row_of(pose, stitch))
  every other: Row { miss(rows, surface_row + 1) <= miss(rows, other.y) }
}

spec fn row_of(pose: Pose, stitch: Spot) -> Int { pose.turn.apply(stitch).y - pose.origin.y }

// How far the stitches below a row are from being nine tenths of them all, in tenths of a stitch.
spec fn miss(rows: [Int], dry: Int) -> Int {
  (10 * rows.count(row => row < dry) - 9 * rows.size).abs()
}

proof fn miss_moves_with_the_rows(rows: [Int], lowered: [Int], drop: Int, dry: Int) {
  require lowered.size == rows.size, every at in 0..rows.size { lowered[at] == rows[at] - drop }
  claim miss(lowered, dry) == miss(rows, dry + drop)
}

// Given the row of each stitch, returns the row below which the sea should stand.
fn first_dry_row(rows: [Int]) -> Int {
  require not rows.is_empty()
  claim every other: Row { miss(rows, result) <= miss(rows, other.y) }

  lowest = rows.min() else never
  highest = rows.max() else never
  var best = lowest, least_miss = 9 * rows.size
  for dry in lowest + 1..highest + 2 {
    invariant least_miss == miss(rows, best)
    invariant every other: Row {
      if other.y < dry { least_miss <= miss(rows, other.y) }
    }

    off_by = (10 * rows.count(row => row < dry) - 9 * rows.size).abs()
    if off_by < least_miss {
      best = dry
      least_miss = off_by
    }
  }

  best
}
