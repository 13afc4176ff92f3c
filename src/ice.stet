// The berg's shape, as a set of square stitches. Its coordinates turn with the berg.
import math { pi }
import random
import vectors { Vec2 }

// A square of the grid. y grows upward.
pub data Spot { x: Int, y: Int }

pub fn Spot.point(self) -> Vec2<F64> { Vec2 { x: F64(@x), y: F64(@y) } }

pub type Ice { pub readonly stitches: Set<Spot> }

pub fn Ice.of(spots: [Spot]) -> Ice { Ice { stitches: Set.of(spots) } }

// The center of gravity.
pub fn Ice.center(self) -> Vec2<F64> {
  var total = Vec2<F64>.zero()
  for spot in @stitches { total += spot.point() }
  total / F64(@stitches.size)
}

// The radius of a disc with as many stitches, which is the yardstick for lengths on this ice.
pub fn Ice.radius(self) -> F64 { (F64(@stitches.size) / pi).sqrt() }

// A spot's eight neighbors, in order around it. Those at even positions share a side with it.
const ring = [(1, 0), (1, 1), (0, 1), (-1, 1), (-1, 0), (-1, -1), (0, -1), (1, -1)]
const positions = [0, 1, 2, 3, 4, 5, 6, 7]

pub fn neighbors(spot: Spot) -> List<Spot> {
  ring.map(((across, up)) => Spot { x: spot.x + across, y: spot.y + up })
}

fn Ice.has_neighbor(self, spot: Spot, position: Int) -> Bool {
  (across, up) = ring[position]
  @stitches.has(Spot { x: spot.x + across, y: spot.y + up })
}

// How many of a spot's eight neighbors aren't ice.
pub fn Ice.exposure(self, spot: Spot) -> Int {
  positions.count(position => not @has_neighbor(spot, position))
}

// Whether a stitch is on the edge, and could go without splitting the ice. That's so when the ice
// around it forms a single run, which stays joined without it.
pub fn Ice.is_loose(self, spot: Spot) -> Bool {
  claim if result { @stitches.has(spot) and is_on_edge(self, spot) }

  if [0, 2, 4, 6].all(side => @has_neighbor(spot, side)) { return false }
  around = positions.map(position => @has_neighbor(spot, position))
  runs = positions.count(at => around[at] and not around[(at + 1) % 8])
  runs == 1 and @stitches.has(spot)
}

// Whether any of a spot's four sides is free of ice.
pub spec fn is_on_edge(ice: Ice, spot: Spot) -> Bool {
  not (has_stitch(ice, spot.x - 1, spot.y)
    and has_stitch(ice, spot.x + 1, spot.y)
    and has_stitch(ice, spot.x, spot.y - 1)
    and has_stitch(ice, spot.x, spot.y + 1))
}

spec fn has_stitch(ice: Ice, x: Int, y: Int) -> Bool {
  any stitch in ice.stitches { stitch.x == x and stitch.y == y }
}

pub fn Ice.remove(edit self, spot: Spot) {
  proved require @is_loose(spot)

  _ = @stitches.swap_remove(spot)
}

// The corners of a new berg's outline from left to right, in radii. The crown's wide shoulders are
// what let it float with its peaks up.
const crown = [
  (-0.93, 0.05),
  (-0.74, 0.56),
  (-0.56, 0.76),
  (-0.42, 0.62),
  (-0.14, 1.08),
  (0.14, 0.66),
  (0.26, 0.62),
  (0.44, 0.84),
  (0.74, 0.54),
  (0.93, 0.05),
]

const keel = [
  (-0.93, -0.15),
  (-0.72, -0.52),
  (-0.36, -0.74),
  (0.0, -0.96),
  (0.36, -0.8),
  (0.7, -0.5),
  (0.93, -0.2),
]

// Carves a new berg, which reaches about `radius` stitches from the origin.
pub fn carve(radius: F64, edit rng: random.Rng) -> Ice {
  top = roughen(crown, 0.04, edit rng)
  bottom = roughen(keel, 0.09, edit rng)
  facing = if rng.chance(0.5) { 1 } else { -1 }

  // Every column crosses y = 0, so the berg is one piece with no holes.
  var spots = List<Spot>()
  reach = nearest(0.92 * radius - 0.5)
  for x in -reach..=reach {
    low = nearest(height_at(bottom, F64(x) / radius) * radius + 0.5)
    high = nearest(height_at(top, F64(x) / radius) * radius - 0.5)
    for y in min(low, 0)..=max(high, 0) { spots.push(Spot { x: x * facing, y }) }
  }

  Ice.of(spots)
}

// Moves each corner at random by up to `amount`, though the two ends only move up or down.
fn roughen(corners: [(F64, F64)], amount: F64, edit rng: random.Rng) -> List<Vec2<F64>> {
  var outline = List<Vec2<F64>>()
  for at, (x, y) in corners {
    across = if 0 < at < corners.size - 1 { amount * (2.0 * rng.float() - 1.0) } else { 0.0 }
    outline.push(Vec2 { x: x + across, y: y + amount * (2.0 * rng.float() - 1.0) })
  }

  outline
}

fn height_at(outline: [Vec2<F64>], x: F64) -> F64 {
  next = outline.find_where(corner => corner.x > x) else panic("a column is outside the outline")
  (left, right) = (outline[next - 1], outline[next])
  left.mix(right, (x - left.x) / (right.x - left.x)).y
}

// The whole number that's nearest to a length.
pub fn nearest(length: F64) -> Int {
  length.round().to_int() else panic("a length is out of range")
}
