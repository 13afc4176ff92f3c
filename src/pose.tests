import random
import ./buoyancy { trim }
import ./ice { carve }
import ./shapes { drawn }

test "a quarter turn counterclockwise lifts the right-hand end" {
  ice = drawn(["##########"])
  pose = Pose(ice, pi / 2.0)
  expect pose.on_cloth(Spot { x: 9, y: 0 }) == Spot { x: 0, y: 0 }
  expect pose.on_cloth(Spot { x: 0, y: 0 }) == Spot { x: 0, y: -9 }
}

test "at any angle, each stitch lies near its true place" (seed: u32, degrees: i16) {
  var rng = random.new(seed)
  ice = carve(12.0, edit rng)
  pose = Pose(ice, F64(degrees).to_radians())
  for stitch in ice.stitches {
    expect (pose.in_ice(pose.on_cloth(stitch)) - stitch.point()).length() < 1.5
  }
}

test "at any angle, the berg is centered and about nine tenths under" (seed: u32, degrees: i16) {
  var rng = random.new(seed)
  ice = carve(12.0, edit rng)
  pose = Pose(ice, F64(degrees).to_radians())
  squares = ice.stitches.map(stitch => pose.on_cloth(stitch))
  expect squares.sum(square => square.x).abs() < squares.size
  expect 87 <= 100 * squares.count(square => square.y <= surface_row) / squares.size <= 92
}

test "at any angle, the drawn sea is within a row of the one that floats the berg" (
  seed: u32,
  degrees: i16,
) {
  var rng = random.new(seed)
  ice = carve(12.0, edit rng)
  pose = Pose(ice, F64(degrees).to_radians())
  top_of_sea = pose.in_ice(Spot { x: 0, y: surface_row }).dot(pose.up) + 0.5
  expect top_of_sea.is_near(trim(ice, pose.angle).level, 1.0)
}
