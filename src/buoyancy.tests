import math { pi }
import random
import ./ice { Spot, carve }
import ./shapes { drawn }

fn plank() -> Ice { drawn(List.filled(10, "##############################")) }

test "a plank ten stitches thick floats with one of them in the air" {
  expect trim(plank(), 0.0).level == 8.5
  expect trim(plank(), 0.0).arm.abs() < 1e-9
}

test "a plank that lies flat rights itself, and one that stands on end falls over" {
  expect trim(plank(), 0.1).arm < 0.0
  expect trim(plank(), -0.1).arm > 0.0
  expect trim(plank(), pi / 2.0 + 0.1).arm > 0.0
  expect trim(plank(), pi / 2.0 - 0.1).arm < 0.0
  expect trim(plank(), 0.0).energy < trim(plank(), pi / 2.0).energy
}

test "ice floats, so the side that loses some underwater sinks" {
  var ice = plank()
  ice.remove(Spot { x: 0, y: 0 })
  expect trim(ice, 0.0).arm > 0.0
}

// The model grinds each stitch into 36 grains, turns them, and calls the lowest nine tenths wet.
test "matches a model made of grains" (seed: u32, degrees: i16) {
  var rng = random.new(seed)
  ice = carve(9.0, edit rng)
  angle = F64(degrees).to_radians()
  var grains = List<(F64, F64)>()
  for spot in ice.stitches {
    for grain in 0..36 {
      x = F64(spot.x) + (F64(grain % 6) - 2.5) / 6.0
      y = F64(spot.y) + (F64(grain / 6) - 2.5) / 6.0
      grains.push((x * angle.cos() - y * angle.sin(), x * angle.sin() + y * angle.cos()))
    }
  }

  grains.sort_by(grain => (grain.1, grain.0.abs()))
  wet = grains[..grains.size * 9 / 10]
  across =
    wet.sum(grain => grain.0) / F64(wet.size) - grains.sum(grain => grain.0) / F64(grains.size)
  down = grains.sum(grain => grain.1) / F64(grains.size) - wet.sum(grain => grain.1) / F64(wet.size)

  found = trim(ice, angle)
  expect found.level.is_near(grains[wet.size].1, 0.1)
  expect found.arm.is_near(across / ice.radius(), 0.001)
  expect found.energy.is_near(down / ice.radius(), 0.001)
}
