import random
import ./ice { carve }

test "a new seam lies exactly along the surface" (seed: u32, degrees: i16) {
  var rng = random.new(seed)
  pose = Pose(carve(12.0, edit rng), F64(degrees).to_radians())
  for y in -25..10 {
    for x in -15..15 {
      expect Seam(pose).crosses(pose, Spot { x, y }) == (y == surface_row)
    }
  }
}

test "an old seam stays with the stitches that it was sewn on" (seed: u32, from: i16, to: i16) {
  var rng = random.new(seed)
  ice = carve(12.0, edit rng)
  before = Pose(ice, F64(from).to_radians())
  after = Pose(ice, F64(to).to_radians())
  for stitch in ice.stitches {
    // Each pose may have moved the stitch by a square.
    if Seam(before).crosses(after, after.on_cloth(stitch)) {
      expect (before.on_cloth(stitch).y - surface_row).abs() <= 2
    }
  }
}

// The stitches of a row don't stay in a straight line as they turn, but the seam does. So it's this
// that a viewer could see it shift from.
test "at any slant, a seam is within a square of the row that it was sewn on" (
  seed: u32,
  from: i16,
  to: i16,
) {
  var rng = random.new(seed)
  ice = carve(7.0 + 13.0 * rng.float(), edit rng)
  before = Pose(ice, F64(from).to_radians())
  after = Pose(ice, F64(to).to_radians())

  // The row is followed past the edge of the ice, since a seam may gain a stitch there.
  var row = List<Spot>()
  for x in -25..=25 {
    for y in -25..=25 {
      if before.on_cloth(Spot { x, y }).y == surface_row { row.push(after.on_cloth(Spot { x, y })) }
    }
  }

  for square in ice.stitches.map(stitch => after.on_cloth(stitch)) {
    if not Seam(before).crosses(after, square) { continue }
    expect row.any(sewn => (sewn.x - square.x).abs() <= 1 and (sewn.y - square.y).abs() <= 1)
  }
}

test "a seam has no gaps and no lumps at any slant" (seed: u32, degrees: i16) {
  var rng = random.new(seed)
  ice = carve(12.0, edit rng)
  seam = Seam(Pose(ice, 0.0))
  pose = Pose(ice, F64(degrees).to_radians())
  is_steep = pose.angle.sin().abs() > pose.angle.cos().abs()
  for along in -10..10 {
    var squares = 0
    for across in -50..50 {
      square = if is_steep { Spot { x: across, y: along } } else { Spot { x: along, y: across } }
      if seam.crosses(pose, square) { squares += 1 }
    }

    expect squares == 1
  }
}
