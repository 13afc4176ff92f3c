import /test/pictures { wrong_picture }
import ./png

fn file_of(sampler: Sampler) -> List<u8> { png.encode(paint(sampler)) }

fn fault_in(sampler: Sampler, file: [u8]) -> Text? {
  wrong_picture(sampler.hoop.size, picture.lines(sampler, :true_color).map(line => line[..]), file)
}

test "in every mood, a picture has just what its printed frame has, in the same colors" {
  set_time_limit(240s)
  var sampler = Sampler(Hoop { size: each(21, 22) }, 1), moods = Set<Text>()
  while not sampler.is_finished() {
    sampler.advance()
    if sampler.berg.seams.size > 1 and moods.add(sampler.mood().name) {
      expect fault_in(sampler, file_of(sampler)) == none
    }
  }

  expect moods.size == 7
}

test "wet ice is as pale as it is in the frame, and not as it is a second later" {
  set_time_limit(120s)
  var sampler = Sampler(Hoop { size: 21 }, 1)
  while sampler.berg.seams.size < 2 { sampler.advance() }
  wet = file_of(sampler)
  expect fault_in(sampler, wet) == none
  expect sampler.berg.ice.stitches.any(spot => 0.0 < sampler.paleness(spot) < 0.8)
  for _ in 0..10 { sampler.advance() }
  expect fault_in(sampler, wet) is some(fault) and fault.starts_with("no cross")
}

test "the needle is there as it crosses the cloth, with the seam sewn only behind it" {
  set_time_limit(120s)
  var sampler = Sampler(Hoop { size: 21 }, 1)
  for frame in [3, 4, 12, 20, 36, 38] {
    while sampler.frame < frame { sampler.advance() }
    expect fault_in(sampler, file_of(sampler)) == none
  }
}
