import random
import ./current { Current }
import ./ice { carve }
import ./shapes { drawn }

fn opens_with(rows: [Str]) -> Bool {
  var berg = Berg(drawn(rows))
  berg.settle()
  Rehearsal(Hoop { size: 30 }, berg) is not none
}

const row = "#############"

fn block(height: Size) -> List<Str> { List.filled(height, row) }

test "a berg has to be solid, and rest with 85% to 95% under" {
  expect opens_with(block(7))
  expect not opens_with(block(6))
  expect not opens_with(block(3) + ["######.######"] + block(3))
}

test keeps_lengths {
  [3, 26], [3, 15]  => true
  [3, 26], [3, 14]  => false
  [3, 26], [10, 26] => true
  [3, 26], [11, 26] => false
}

// This is rare: of about 10,000 random melts, only this one passed every other check. The kept
// example of No. 48 at size 38 depends on the same check, in a whole search.
test "a stitch isn't rehearsed if a seam's length would then jump as the berg turns" {
  set_time_limit(120s)
  hoop = Hoop { size: 34 }
  var rng = random.new(273)
  var berg = Berg(carve(hoop.berg_radius(), edit rng))
  berg.settle()
  var rehearsal = Rehearsal(hoop, berg) else never
  var current = Current.random(berg, :underside, edit rng)
  for _ in 0..105 {
    seams = rehearsal.end.seams.size
    stitch = current.next_stitch(rehearsal.end) else never
    rehearsal = rehearsal.after(stitch) else never
    if rehearsal.end.seams.size > seams {
      current = Current.random(rehearsal.end, :underside, edit rng)
    }
  }

  // The next stitch would take the first seam from 5 stitches to 13.
  stitch = current.next_stitch(rehearsal.end) else never
  berg = rehearsal.end.without(stitch)
  var lengths = List<Int>()
  while not berg.is_at_rest {
    lengths.push(seam_lengths(berg.seams, berg.pose(), berg.squares())[0])
    berg.sway()
  }

  expect lengths.first() == 5 and lengths.max() == 13
  expect rehearsal.after(stitch) is none
}
