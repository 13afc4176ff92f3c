import ./buoyancy { trim }
import ./hoop { HoopSize }
import ./shapes { is_one_piece }

fn squares(sampler: Sampler) -> Set<Spot> {
  pose = sampler.berg.pose()
  Set.of(sampler.berg.ice.stitches.map(stitch => pose.on_cloth(stitch)))
}

// Plays a whole sampler, and passes each frame to `look` along with the one before it.
fn watch(size: HoopSize, seed: u32, look: fn(Sampler, Sampler)) -> Sampler {
  var sampler = Sampler(Hoop { size }, seed)
  while sampler.mood() != :finished {
    before = copy sampler
    sampler.advance()
    look(before, sampler)
    expect sampler.frame < 2500
  }

  sampler
}

test "every frame keeps the rules" {
  set_time_limit(120s)
  last = watch(each(21, 24, 31), each(1, 2), (before, after) => {
    shown = squares(after)
    expect shown.size == after.berg.ice.stitches.size
    expect shown.all(square => after.hoop.holds(square))
    if after.berg.is_at_rest {
      expect 85 <= 100 * shown.count(square => square.y < 0) / shown.size <= 95
    }

    for stitch in before.berg.ice.stitches.difference(after.berg.ice.stitches) {
      expect before.berg.pose().on_cloth(stitch).y < 0
      expect is_one_piece(after.berg.ice.stitches)
    }

    // A berg that was still only starts to turn the way that its buoyancy twists it.
    turn = after.berg.angle - before.berg.angle
    if before.berg.spin == 0.0 and turn != 0.0 {
      expect not before.berg.is_at_rest
      expect turn * trim(before.berg.ice, before.berg.angle).arm > 0.0
    }
  })

  expect last.berg.seams.size == 6
  expect last.sea.is_calm()
  expect in_air(last.berg).all(stitch => last.paleness(stitch) == 1.0)
}

test "a berg whose best draft would roll into the wood stays on the cloth" {
  set_time_limit(120s)
  (size, seed) = each((21, 40), (23, 11))
  _ = watch(HoopSize(size), u32(seed), (_, after) => {
    expect squares(after).all(square => after.hoop.holds(square))
  })
}

test "a belly comes up wet, and pales a little in each frame" {
  var wettest = 1.0
  _ = watch(21, 1, (before, after) => {
    for stitch in after.berg.ice.stitches {
      if after.berg.pose().on_cloth(stitch).y < 0 {
        expect after.paleness(stitch) == 0.0
      } else {
        expect 0.0 <= after.paleness(stitch) - before.paleness(stitch) < 0.02
        wettest = min(wettest, after.paleness(stitch))
      }
    }
  })

  expect wettest < 0.02
}

test "the berg leans and thinks about it before every roll" {
  set_time_limit(120s)
  var moods = List<Mood>()
  _ = watch(21, each(1, 2, 3), (_, after) => moods.push(after.mood()))
  moods.dedup()
  expect moods.count(mood => mood == :rolling) == 5
  for at, mood in moods {
    if mood == :rolling { expect moods[at - 2..at] == [Mood.leaning, :thinking] }
  }
}

test "a lean that swings far and comes back isn't played as a sixth roll" {
  set_time_limit(120s)
  var rolls = 0
  _ = watch(21, 42, (before, after) => {
    if after.mood() == :rolling and before.mood() != :rolling { rolls += 1 }
  })

  expect rolls == 5
}
