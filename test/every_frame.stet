// Plays samplers of many numbers and sizes with the built program, and reads every frame back.
// An argument makes it play that many times as many.
import io
import random
import ./charts { wrong_chart }
import ./frames
import ./pictures { wrong_picture }
import ./printed
import ./survey

// Each size, and how many numbers are drawn for it. Small hoops are the quickest to plan.
const draws = [(21, 16), (22, 6), (24, 4), (27, 4), (31, 2), (34, 2), (41, 1), (50, 1)]

// This one's last seam was once sewn over 8 of another's 14 stitches.
const covered_seam = (34, 48)

// Each of these once melted a stitch that the water didn't touch, and is now another sampler.
const dry_stitches: List<(Int, Int)> = [
  (21, 17),
  (21, 72),
  (26, 7),
  (34, 8),
  (34, 74),
  (50, 1012870687),
]

// The largest of these needs two searches, perhaps in a slow build that shares the machine.
const patience = 360s

fn report(size: Int, seed: Int) -> Text? {
  output = survey.output(size, seed, [], patience)
  picture = "picture-{100 * seed + size}"
  last = survey.output(size, seed, ["--last", "--color", "--picture", picture], patience)
  fault = printed.fault_with_colors(size, output, last)
    else wrong_picture(size, last.lines(), io.read("./{picture}"))
    else wrong_rest(size, seed, output)
  "--seed {seed} --size {size}: {try fault}"
}

// Charts one of a sampler's rests, and judges that by the frame that was played.
fn wrong_rest(size: Int, seed: Int, output: Str) -> Text? {
  rest = 1 + seed % 6
  frame = frames.read_all(size, output).last_where(frame => {
    frame.seams.size == rest and (rest == 6 or frame.caption.starts_with("It rests"))
  }) else return "rest {rest} is missing"

  wrong_chart(frame, survey.output(size, seed, ["--rest", "{rest}", "--chart"], patience))
}

fn main() -> u8 {
  var rng = random.new(1), samplers = [covered_seam] + dry_stitches
  for size in survey.sizes(draws) { samplers.push_unique((size, rng.below(1 << 32))) }
  survey.judge(samplers, ((size, seed)) => report(size, seed))
}
