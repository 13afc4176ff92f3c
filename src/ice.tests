import ./shapes { drawn, is_one_piece }

type Radius = Int where 7 <= it <= 18

test "a corner is loose, but not a stitch inside, a bridge or open water" {
  dumbbell = drawn(["###.##", "######", "###.##"])
  expect dumbbell.is_loose(Spot { x: 0, y: 0 })
  expect dumbbell.exposure(Spot { x: 0, y: 0 }) == 5
  expect not dumbbell.is_loose(Spot { x: 1, y: 1 })
  expect not dumbbell.is_loose(Spot { x: 3, y: 1 })
  expect not dumbbell.is_loose(Spot { x: -1, y: 1 })
}

expect drawn(["###", "###"]).center() == Vec2 { x: 1.0, y: 0.5 }

test "a new berg is one piece, of about the size that was asked for" (seed: u32, radius: Radius) {
  var rng = random.new(seed)
  ice = carve(F64(radius), edit rng)
  expect is_one_piece(ice.stitches)
  expect 0.7 < ice.radius() / F64(radius) < 1.0
}

test "whichever loose stitches go, the rest stay in one piece" (seed: u32) {
  var rng = random.new(seed)
  var ice = carve(5.0, edit rng)
  while rng.choice(ice.stitches.keys().filter(spot => ice.is_loose(spot))) is some(spot) {
    ice.remove(spot)
    expect is_one_piece(ice.stitches)
  }

  expect ice.stitches.size == 1
}
