import math { pi }
import random
import ./ice { Spot, carve }
import ./shapes { drawn }

fn plank() -> Ice { drawn(List.filled(10, "##############################")) }

test "a plank ten stitches thick floats with one of them in the air" {
  expect trim(plank(), 0.0).level == 8.5
  expect trim(plank(), 0.0).arm.abs() < 1e-9
}

test "a plank that lies flat rights itself, and one that stands on end falls over" {
  expect trim(plank(), 0.1).arm < 0.0
  expect trim(plank(), -0.1).arm > 0.0
  expect trim(plank(), pi / 2.0 + 0.1).arm > 0.0
  expect trim(plank(), pi / 2.0 - 0.1).arm < 0.0
  expect trim(plank(), 0.0).energy < trim(plank(), pi / 2.0).energy
}

test "ice floats, so the side that loses some underwater sinks" {
  var ice = plank()
  ice.remove(Spot { x: 0, y: 0 })
  expect trim(ice, 0.0).arm > 0.0
}

// The model turns the ice, makes each stitch a stack of 100 grains, and calls the lowest nine
// tenths of those wet.
fn expect_grains_to_agree(seed: u32, degrees: i16) {
  var rng = random.new(seed)
  ice = carve(9.0, edit rng)
  angle = F64(degrees).to_radians()
  var grains = List<Vec2<F64>>()
  for spot in ice.stitches {
    x = F64(spot.x) * angle.cos() - F64(spot.y) * angle.sin()
    y = F64(spot.x) * angle.sin() + F64(spot.y) * angle.cos()
    for grain in 0..100 { grains.push(Vec2 { x, y: y + (F64(grain) - 49.5) / 100.0 }) }
  }

  grains.sort_by(grain => grain.y)
  wet = grains.size * 9 / 10
  level = grains[wet].y

  // At a right angle, a whole row of grains lies on the surface, and each is equally wet.
  below = grains.filter(grain => grain.y < level - 1e-9)
  awash = grains.filter(grain => grain.y.is_near(level, 1e-9))
  buoyancy = (middle(below) * F64(below.size) + middle(awash) * F64(wet - below.size)) / F64(wet)
  offset = (buoyancy - middle(grains)) / ice.radius()

  found = trim(ice, angle)
  expect found.level.is_near(level, 0.03)
  expect found.arm.is_near(offset.x, 0.0003)
  expect found.energy.is_near(-offset.y, 0.0003)
}

fn middle(grains: [Vec2<F64>]) -> Vec2<F64> {
  Vec2 { x: grains.sum(grain => grain.x), y: grains.sum(grain => grain.y) } / F64(grains.size)
}

test "matches a model made of grains" (seed: u32, degrees: i16) {
  expect_grains_to_agree(seed, degrees)
}

test "matches the model where 36 grains were too few" { expect_grains_to_agree(1881042768, 5608) }

test "matches the model when whole rows or diagonals lie level" {
  expect_grains_to_agree(each(0, 1, 2), each(0, 45, 90, 180, 270, 6750, -12287))
}
