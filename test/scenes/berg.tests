// Samplers that would look wrong without one of the planner's checks, read back from their frames.
import server/scenarios
import /test/frames
import /test/printed
import ./tool { run }

with scenarios

fn fault_in(seed: Int, size: Int) -> Text? {
  printed.fault(size, run("--seed {seed} --size {size}").stdout)
}

// Each of these tears if the planner stops asking is_solid.
test "no stitch comes away from the berg as it turns" {
  set_time_limit(240s)
  (seed, size) = each((6, 26), (9, 21))
  expect fault_in(seed, size) == none
}

// Without is_solid, the first thing to go wrong with No. 8 is a hole.
test "no hole opens in the berg as it turns" {
  set_time_limit(240s)
  (seed, size) = each((1, 34), (8, 21))
  expect fault_in(seed, size) == none
}

test "no stitch melts that's open only to the sky" {
  set_time_limit(240s)
  expect fault_in(17, 21) == none
}

// Four of this one's 37 threads once ended up behind the berg.
test "the last frame shows every freed thread, in its seam's color" {
  set_time_limit(240s)
  sampler = "--seed 4005368139 --size 21"
  last = run("{sampler} --last --color").stdout
  expect printed.fault_with_colors(21, run(sampler).stdout, last) == none
}

// This one's rose seam was once sewn over 7 of the violet seam's 11 stitches.
test "most of an old seam still shows when the last one has been sewn" {
  set_time_limit(240s)
  all = frames.read_all(21, run("--seed 118 --size 21").stdout)
  unsewn = all.first_where(frame => frame.seams.size == 6) else never
  sewn = all.last() else never
  for seam in 0..5 { expect 2 * sewn.seams[seam] >= unsewn.seams[seam] }
}
