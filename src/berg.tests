import math { pi }
import random
import ./ice { carve }
import ./pose { surface_row }
import ./shapes { drawn }

fn block(width: Size, height: Size) -> Berg {
  var berg = Berg(drawn(List.filled(height, "####################"[..width])))
  berg.settle()
  berg
}

test "a berg that doesn't melt never turns" {
  var berg = block(20, 10)
  for _ in 0..1000 { berg.sway() }
  expect berg.angle == 0.0
  expect berg.seams.size == 1
}

test "the water reaches the edge below the surface, and nothing else" {
  underside = block(20, 10).underside()
  expect underside.size == 20 + 2 * 8
  expect underside.all(spot => spot.y < 9 and (spot.y == 0 or spot.x == 0 or spot.x == 19))
}

test "a stitch in the surface's row is only wet if it has water at a side or a corner" {
  var berg = Berg(drawn(["####........####"] + List.filled(8, "################")))
  berg.settle()
  expect berg.pose().on_cloth(Spot { x: 8, y: 7 }).y == surface_row
  dry = Set.of(berg.underside()).difference(Set.of(berg.wet_underside()))
  expect dry == Set.of(List.filled_by(8, at => Spot { x: 4 + at, y: 7 }))
}

test "a pillar that loses a corner falls toward it, and lies flat" {
  var berg = block(8, 20)

  // The drag holds it through the first two stitches.
  for y in 0..3 {
    expect berg.angle == 0.0
    berg.unpick(Spot { x: 0, y })
    berg.settle()
  }

  expect berg.angle.is_near(pi / 2.0, 0.05)
  expect berg.pose().angle.is_near(berg.angle, 0.05)
  expect berg.seams.map(seam => seam.angle) == [0.0, berg.angle]
}

test "a small lean leaves no new seam" {
  var berg = block(14, 10)
  for y in 0..6 {
    berg.unpick(Spot { x: 0, y })
    berg.settle()
  }

  expect berg.angle > 0.0
  expect berg.seams.size == 1
}

test "whatever melts, the berg comes to rest, and never by climbing" (seed: u32) {
  var rng = random.new(seed)
  var berg = Berg(carve(7.0, edit rng))
  berg.settle()
  for _ in 0..50 {
    berg.unpick(rng.choice(berg.underside()) else never)
    energy = trim(berg.ice, berg.angle).energy
    for _ in 0..1000 { berg.sway() }
    expect berg.is_at_rest

    // The allowance is for the graininess of the stitches. A roll loses about 0.01.
    expect trim(berg.ice, berg.angle).energy < energy + 0.0005
  }
}
