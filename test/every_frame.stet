// Plays samplers of many numbers and sizes with the built program, and reads every frame back.
// An argument makes it play that many times as many.
import cores
import exec
import io
import random
import ./charts { wrong_chart }
import ./frames
import ./pictures { wrong_picture }
import ./printed

// Each size, and how many numbers are drawn for it. Small hoops are the quickest to plan.
const draws = [(21, 16), (22, 6), (24, 4), (27, 4), (31, 2), (34, 2), (41, 1), (50, 1)]

// This one's last seam was once sewn over 8 of another's 14 stitches.
const covered_seam = (34, 48)

// Each of these once melted a stitch that the water didn't touch, and is now another sampler.
const dry_stitches: List<(Int, Int)> = [
  (21, 17),
  (21, 72),
  (26, 7),
  (34, 8),
  (34, 74),
  (50, 1012870687),
]

// The largest of these needs two searches, perhaps in a slow build that shares the machine.
const patience = 360s

fn report(size: Int, seed: Int) -> Text? {
  program = Env.get("PROGRAM") else panic("stet test --scripts names the program")
  output = exec.output("{program} --seed {seed} --size {size}", timeout: patience)
  number = 100 * seed + size
  last = exec.output(
    "{program} --seed {seed} --size {size} --last --color --picture picture-{number}",
    timeout: patience,
  )
  fault = printed.fault_with_colors(size, output, last)
    else wrong_picture(size, last.lines(), io.read("./picture-{number}"))
    else wrong_rest("{program}", size, seed, output)
  "--seed {seed} --size {size}: {try fault}"
}

// Charts one of a sampler's rests, and judges that by the frame that was played.
fn wrong_rest(program: Path, size: Int, seed: Int, output: Str) -> Text? {
  rest = 1 + seed % 6
  frame = frames.read_all(size, output).last_where(frame => {
    frame.seams.size == rest and (rest == 6 or frame.caption.starts_with("It rests"))
  }) else return "rest {rest} is missing"

  chart =
    exec.output("{program} --seed {seed} --size {size} --rest {rest} --chart", timeout: patience)
  wrong_chart(frame, chart)
}

fn main() -> u8 {
  times = if Env.args() is [word] { word.to_int() else panic("not a number") } else { 1 }
  var rng = random.new(1), samplers: List<(Int, Int)> = [covered_seam] + dry_stitches
  for (size, count) in draws {
    for _ in 0..count * times { samplers.push_unique((size, rng.below(1 << 32))) }
  }

  faults = cores.map(samplers, ((size, seed)) => report(size, seed)).filter_map(fault => fault)
  for fault in faults { Console.print(fault) }
  if faults.is_empty() { 0 } else { 1 }
}
