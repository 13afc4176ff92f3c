import ./ice { carve }

// No current is sure to work, which is why a plan tries many. The ice that's in the way may be in
// the air and out of reach, or the side that loses ice may sink and take the berg the other way.
test "most currents roll the berg their own way, before a third of it has melted" {
  reach = each(Reach.all)
  var went_their_way = 0, thrifty = 0
  for seed in 0..20 {
    var rng = random.new(seed)
    var berg = Berg(carve(10.0, edit rng))
    berg.settle()
    (start, stitches) = (berg.angle, berg.ice.stitches.size)
    way = if seed % 2 == 0 { 1.0 } else { -1.0 }
    current = Current { goal: start + 2.0 * way, warmth: Vec2.zero(), reach }
    while berg.seams.size == 1 {
      berg.unpick(current.next_stitch(berg) else never)
      berg.settle()
    }

    if (berg.angle - start) * way > 0.0 { went_their_way += 1 }
    if berg.ice.stitches.size > stitches * 2 / 3 { thrifty += 1 }
  }

  expect went_their_way >= 15
  expect thrifty >= 15
}
