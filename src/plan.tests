import ./shapes { is_one_piece }

test "a plan gives five real rolls, and leaves a smaller berg that shows its seams" {
  set_time_limit(120s)
  var rng = random.new(each(1..=3))
  plan = Plan(Hoop { size: each(21, 29) }, edit rng).rehearsal
  var berg = copy plan.start, turns = List<F64>()
  for stitch in plan.melt {
    (angle, seams) = (berg.angle, berg.seams.size)
    berg.unpick(stitch)
    berg.settle()
    if berg.seams.size > seams { turns.push((berg.angle - angle).abs().to_degrees()) }
  }

  expect turns.size == 5
  expect turns.all(turn => turn > 45.0)
  expect is_one_piece(berg.ice.stitches)
  expect 49 <= 100 * berg.ice.stitches.size / plan.start.ice.stitches.size <= 80
  for seam in berg.seams {
    expect berg.ice.stitches.count(stitch => is_near(seam, stitch, 0.5)) >= 3
  }
}

// Every draft of this number's first berg melts a dry stitch.
test "a berg whose drafts are all turned down for a dry stitch is followed by just one more" {
  set_time_limit(120s)
  var rng = random.new(252), same_rng = random.new(252)
  expect Plan(Hoop { size: 21 }, edit rng, most_bergs: 1) fails NoPlan {}
  expect Plan(Hoop { size: 21 }, edit same_rng, most_bergs: 2) succeeds
}

test "a berg that's too large for its hoop isn't rehearsed" {
  var rng = random.new(1)
  start = most_upright_berg(11.0, edit rng)
  expect Rehearsal(Hoop { size: 29 }, start) is not none
  expect Rehearsal(Hoop { size: 21 }, start) is none
}

// These numbers ran out of ice or of seam when the drafts were chosen only for drama and beauty.
test "the smallest berg has enough left for its last rolls, so that no other has to be carved" {
  set_time_limit(120s)
  hoop = Hoop { size: 21 }
  var rng = random.new(each(39, 50, 53))
  start = Rehearsal(hoop, most_upright_berg(hoop.berg_radius(), edit rng)) else never
  expect not rehearse(start, :underside, edit rng).is_empty()
}

test "the search carves another berg when one won't do, but no more than it may" {
  set_time_limit(120s)
  var rng = random.new(17), same_rng = random.new(17)
  expect Plan(Hoop { size: 22 }, edit rng, most_bergs: 1) fails NoPlan {}
  expect Plan(Hoop { size: 22 }, edit same_rng, most_bergs: 2) succeeds
}
